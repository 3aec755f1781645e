// How sold apartments and their contract prices are read, and kept.
import server/scenarios
import /src/main { expect_bad_list, expect_report }

// The part of a report that's about two apartments for sale at 500,000.
const plain_tables = """
  Base prices
    Plan     Base     Fit
    A     500,000  2 of 2

  Floor bands
    Floors  Premium     Fit
    1             0  2 of 2
  """

test "a Sold Price column holds contract prices" with scenarios {
  list = """
    unit,floor,plan,price,Sold Price
    101,1,A,"$500,000",
    102,1,A,500000,
    103,1,A,450000,440000
    104,1,A,€450000,$440000
    105,1,A,SOLD,440000
    """

  report = """
    5 apartments: 2 priced by the tables, 0 exceptions, 3 sold at contract prices.

    {plain_tables}
    """

  expect_report(list, report, saved: [
    ("overrides.csv", "unit,price,reason\n103,440000,sold\n104,440000,sold\n105,440000,sold\n"),
  ])
}

test "the report names the sold apartments that have no contract price" with scenarios {
  list = """
    unit,floor,plan,price,status,contract price,agent
    101,1,A,500000,available,,
    102,1,A,500000,available,,
    106,1,A,505000,sold,,
    103,1,A,500000,sold,470000,in house
    104,1,A,500000,sold,,
    """

  report = """
    5 apartments: 2 priced by the tables, 0 exceptions, 3 sold at contract prices.
    Columns that weren't used (see --feature): agent.
    No contract price is given, so the list price is kept for: 106, 104.

    {plain_tables}
    """

  expect_report(list, report, saved: [
    ("overrides.csv", "unit,price,reason\n106,505000,sold\n103,470000,sold\n104,500000,sold\n"),
  ])
}

test "a list with both Contract Price and Sold Price is refused" with scenarios {
  list = """
    unit,floor,plan,price,Contract Price,Sold Price
    101,1,A,500000,,
    102,1,A,500000,470000,470000
    """

  expect_bad_list(list, "the columns \"Contract Price\" and \"Sold Price\" mean the same thing")
}

test "a sold row with no price is told that it needs its contract price" with scenarios {
  list = """
    unit,floor,plan,price,status
    101,1,A,500000,available
    102,1,A,500000,available
    103,1,A,SOLD,sold
    """

  expect_bad_list(
    list,
    "line 4: the price \"SOLD\" isn't an amount like 650000 or 650,000.50, above 0 and up to "
      + "10,000,000,000,000; a sold apartment needs its contract price",
  )
}

test "a contract price that can't be read is called a contract price" with scenarios {
  list = """
    unit,floor,plan,price,status,Contract Price
    101,1,A,500000,available,
    102,1,A,500000,available,-
    103,1,A,500000,sold,450000
    """

  expect_bad_list(
    list,
    "line 3: the contract price \"-\" isn't an amount like 650000 or 650,000.50, above 0 and up to "
      + "10,000,000,000,000",
  )
}

test "contract prices under an unfamiliar heading are refused" with scenarios {
  list = """
    unit,floor,plan,price,status,Contract Price (USD)
    101,1,A,500000,available,
    102,1,A,500000,available,
    103,1,A,500000,sold,450000
    """

  expect_bad_list(
    list,
    "the column \"Contract Price (USD)\" isn't used, but may hold contract prices: "
      + "if it does, rename it to \"contract price\", and otherwise remove it",
  )
}

test "sales under an unfamiliar heading are refused" with scenarios {
  list = """
    unit,floor,plan,price,Sale Status,Contract Price
    101,1,A,500000,Available,
    102,1,A,450000,Sold,
    103,1,A,450000,Sold,
    """

  expect_bad_list(
    list,
    "the column \"Sale Status\" isn't used, but may say what's sold: "
      + "if it does, rename it to \"status\", and otherwise remove it",
  )
}
