// What the report lists under "Worth checking".
import server/scenarios
import /src/main { expect_report }

test "views that begin on one floor can't be separated from a band there" with scenarios {
  list = """
    unit,floor,plan,view,price
    101,1,A,,500000
    102,1,B,,700000
    201,2,A,,500000
    202,2,B,,700000
    301,3,A,,500000
    302,3,B,,700000
    401,4,A,sea,560000
    402,4,B,city,735000
    501,5,A,sea,560000
    502,5,B,city,735000
    601,6,A,sea,560000
    602,6,B,city,735000
    """

  report = """
    12 apartments: 12 priced by the tables, 0 exceptions, 0 sold at contract prices.
    There's no status column, so every apartment counts as for sale.

    Base prices
      Plan     Base     Fit
      A     500,000  6 of 6
      B     700,000  6 of 6

    Floor bands
      Floors  Premium       Fit
      1 to 6        0  12 of 12

    Feature premiums
      Feature     Premium     Fit
      view: city  +35,000  3 of 3
      view: sea   +60,000  3 of 3

    Worth checking
      - The list can't separate the amounts for view: city, view: sea from a new band at floor 4. Another split would fit too.
    """

  expect_report(list, report)
}

// The unused columns mention sales but don't record any, so they're accepted.
test "a plan that begins on one floor can't be separated from a band there" with scenarios {
  list = """
    unit,floor,plan,price,status,Contract Date,Sold By
    101,1,A,500000,available,,
    102,1,A,500000,available,,
    201,2,A,500000,available,,
    202,2,A,500000,available,,
    301,3,A,500000,available,,
    302,3,A,500000,available,,
    401,4,B,720000,available,,
    402,4,B,720000,available,,
    501,5,B,720000,available,,
    502,5,B,720000,available,,
    601,6,B,720000,available,,
    602,6,B,720000,available,,
    503,5,A,505000,sold,2026-11-03,in house
    """

  report = """
    13 apartments: 12 priced by the tables, 0 exceptions, 1 sold at contract prices.
    Columns that weren't used (see --feature): Contract Date, Sold By.

    Base prices
      Plan     Base     Fit
      A     500,000  6 of 6
      B     720,000  6 of 6

    Floor bands
      Floors  Premium       Fit
      1 to 6        0  12 of 12

    Worth checking
      - The list can't separate the amounts for plan B from a new band at floor 4. Another split would fit too.
    """

  expect_report(list, report)
}

test "a lone feature whose premium is 0 gets the line about a new band" with scenarios {
  list = """
    unit,floor,plan,features,price,status
    101,1,A,,500000,available
    102,1,A,,500000,available
    201,2,A,sea,500000,available
    202,2,A,sea,500000,available
    """

  report = """
    4 apartments: 4 priced by the tables, 0 exceptions, 0 sold at contract prices.

    Base prices
      Plan     Base     Fit
      A     500,000  4 of 4

    Floor bands
      Floors  Premium     Fit
      1 to 2        0  4 of 4

    Feature premiums
      Feature  Premium     Fit
      sea            0  2 of 2

    Worth checking
      - The list can't separate the amounts for sea from a new band at floor 2. Another split would fit too.
    """

  expect_report(list, report)
}

test "unconfirmed prices, a possible floor premium and misspellings are listed" with scenarios {
  list = """
    unit,floor,plan,features,price,status
    101,1,2B,,700000,available
    102,1,2B,,700000,available
    103,1,2B,parking,740000,available
    104,1,2B,parking,740000,available
    105,1,2B,parking,740000,available
    106,1,2B,parkng,740000,available
    107,1,2b,,700000,available
    201,2,2B,sea,725000,available
    202,2,2B,sea,725000,available
    """

  report = """
    9 apartments: 9 priced by the tables, 0 exceptions, 0 sold at contract prices.

    Base prices
      Plan     Base     Fit
      2B    700,000  8 of 8
      2b    700,000  1 of 1

    Floor bands
      Floors  Premium     Fit
      1 to 2        0  9 of 9

    Feature premiums
      Feature  Premium     Fit
      parking  +40,000  3 of 3
      parkng   +40,000  1 of 1
      sea      +25,000  2 of 2

    Worth checking
      - An amount rests on one price alone, so a typing error would go unseen in: 106, 107.
      - The amount for sea may be a floor premium, since every apartment on its floors has it.
      - The plan "2b" may be a typing error for "2B", which costs the same.
      - The feature "parkng" may be a typing error for "parking", which costs the same.
    """

  expect_report(list, report)
}
