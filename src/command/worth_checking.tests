// What the report lists under "Worth checking".
import server/scenarios
import /src/main { expect_report }

test "views that begin on one floor can't be separated from a band there" with scenarios {
  list = """
    unit,floor,plan,view,price
    101,1,A,,500000
    102,1,B,,700000
    201,2,A,,500000
    202,2,B,,700000
    301,3,A,,500000
    302,3,B,,700000
    401,4,A,sea,560000
    402,4,B,city,735000
    501,5,A,sea,560000
    502,5,B,city,735000
    601,6,A,sea,560000
    602,6,B,city,735000
    """

  report = """
    12 apartments: 12 priced by the tables, 0 exceptions, 0 sold at contract prices.
    There's no status column, so every apartment counts as for sale.

    Base prices
      Plan     Base     Fit
      A     500,000  6 of 6
      B     700,000  6 of 6

    Floor bands
      Floors  Premium       Fit
      1 to 6        0  12 of 12

    Feature premiums
      Feature     Premium     Fit
      view: city  +35,000  3 of 3
      view: sea   +60,000  3 of 3

    Worth checking
      - The list can't separate the amounts for view: city, view: sea from a new band at floor 4. Another split would fit too.
    """

  expect_report(list, report)
}

// The unused columns mention sales but don't record any, so they're accepted.
test "a plan that begins on one floor can't be separated from a band there" with scenarios {
  list = """
    unit,floor,plan,price,status,Contract Date,Sold By
    101,1,A,500000,available,,
    102,1,A,500000,available,,
    201,2,A,500000,available,,
    202,2,A,500000,available,,
    301,3,A,500000,available,,
    302,3,A,500000,available,,
    401,4,B,720000,available,,
    402,4,B,720000,available,,
    501,5,B,720000,available,,
    502,5,B,720000,available,,
    601,6,B,720000,available,,
    602,6,B,720000,available,,
    503,5,A,505000,sold,2026-11-03,in house
    """

  report = """
    13 apartments: 12 priced by the tables, 0 exceptions, 1 sold at contract prices.
    Columns that weren't used (see --feature): Contract Date, Sold By.

    Base prices
      Plan     Base     Fit
      A     500,000  6 of 6
      B     720,000  6 of 6

    Floor bands
      Floors  Premium       Fit
      1 to 6        0  12 of 12

    Worth checking
      - The list can't separate the amounts for plan B from a new band at floor 4. Another split would fit too.
    """

  expect_report(list, report)
}
