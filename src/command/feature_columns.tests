// Columns that hold features, and --feature.
import server/scenarios
import /src/main { expect_bad_list, expect_report, expect_wrong_command, other_tower }

test "N is north if it's the only view for sale" with scenarios {
  list = """
    unit,floor,plan,price,view,status
    101,1,A,500000,,
    102,1,A,500000,,
    103,1,A,500000,-,
    104,1,A,520000,N,
    105,1,A,520000,N,
    106,1,A,515000,Y,sold
    """

  report = """
    6 apartments: 5 priced by the tables, 0 exceptions, 1 sold at contract prices.

    Base prices
      Plan     Base     Fit
      A     500,000  5 of 5

    Floor bands
      Floors  Premium     Fit
      1             0  5 of 5

    Feature premiums
      Feature  Premium     Fit
      view: n  +20,000  2 of 2
    """

  expect_report(list, report)
}

test "N is no beside a yes, or if every apartment for sale has it" with scenarios {
  list = """
    unit,floor,plan,price,view,terrace,status
    101,1,A,500000,N,N,
    102,1,A,500000,N,N,
    103,1,A,500000,,N,
    104,1,A,520000,Y,N,
    105,1,A,520000,Y,N,
    106,1,A,560000,N,,sold
    """

  report = """
    6 apartments: 5 priced by the tables, 0 exceptions, 1 sold at contract prices.

    Base prices
      Plan     Base     Fit
      A     500,000  5 of 5

    Floor bands
      Floors  Premium     Fit
      1             0  5 of 5

    Feature premiums
      Feature  Premium     Fit
      view     +20,000  2 of 2
    """

  expect_report(list, report, "--feature terrace --feature terrace")
}

test "two feature columns with one heading are refused" with scenarios {
  list = """
    unit,floor,plan,price,View,View
    101,1,A,500000,no,no
    102,1,A,520000,yes,no
    103,1,A,540000,no,yes
    """

  expect_bad_list(list, "the feature columns \"View\" and \"View\" have the same heading")
}

test "--feature status is a wrong command" with scenarios {
  list = """
    unit,floor,plan,price,status
    101,1,A,500000,available
    102,1,A,500000,sold
    """

  expect_wrong_command(
    list,
    "--feature status",
    "--feature status: that column says what's sold, so it can't be a feature",
  )
}

test "a --feature that no list could satisfy is a wrong command, whatever the list holds"
    with scenarios {
  heading = each("Status", "availability", "SOLD", "Contract_Price", "sold_price")
  list = each("unit,floor,plan,price,deck,{heading}\n1,1,A,500,,", other_tower, "not a list")
  expect_wrong_command(
    list,
    "--feature deck --feature {heading}",
    "--feature {heading}: that column says what's sold, so it can't be a feature",
  )
}

test "a --feature for a column that the list lacks is the list's fault" with scenarios {
  expect_bad_list(other_tower, "there's no column for the feature \"deck\"", "--feature deck")
}
