import ./sheet
import ./towers { list_of }

fn read_one(typed: Str) -> (Text, Int) {
  fixed = parse([typed])[0]
  (fixed.feature, fixed.amount)
}

// Returns "" if the options can be used with a list of these rows.
fn problem_with(options: [Text], rows: [Text]) -> Text {
  for_sale = apartments.for_sale(list_of(rows))
  check(parse(options), for_sale) catch e { return e.problem }
  ""
}

test "a feature is named as in the list, and its amount follows the last =" {
  expect read_one("View: Sea=25000") == ("view: sea", 25_000)
  expect read_one(" BY_lift =-15000") == ("by lift", -15_000)
  expect read_one("a=1=007") == ("a=1", 7)
  expect read_one(each("a=0", "a=-0")) == ("a", 0)
  expect read_one("a=10000000000000") == ("a", 10_000_000_000_000)
  expect read_one("a=-10000000000000") == ("a", -10_000_000_000_000)
}

const bad_amounts: List<Text> = [
  "", "-", "--5", "-+5", "+5", "5-", " 5", "5 ", "50k", "5.0", "5.50", "5,000", "5_000", "$5",
  "1e3", "0x10", "５", "−5", "10000000000001", "-10000000000001", "18446744073709551621",
]

test "an amount is plain digits with an optional minus, up to ten trillion" {
  amount = each(bad_amounts)
  expect problem_with(["a={amount}"], ["1,A,a,500"])
    == "--premium a={amount}: the amount isn't a whole number like 50000 or -15000, up to ten "
      + "trillion either way"
}

test "it needs a feature that's for sale, and an amount" {
  rows: List<Text> = ["1,A,sea;corner,500", "1,A,pool,500,sold"]
  expect problem_with(["sea"], rows) == "--premium sea: write it as FEATURE=AMOUNT"

  name = each("", "pool", "se", "corner + sea", "corner; sea")
  expect problem_with(["sea=5", "{name}=5"], rows)
    == "--premium {name}=5: no apartment for sale has the feature \"{name}\""
}

test "one row can be given the same amount twice, but not two amounts" {
  rows: List<Text> = ["1,A,sea;corner,500", "1,A,deck,500", "1,A,sea,500,sold"]
  expect problem_with(["sea=5", "deck=6", "SEA=05", "corner=5"], rows) == ""
  expect problem_with(["sea=5", "deck=6", "SEA=6"], rows)
    == "--premium sea=5 and --premium SEA=6: \"sea\" can't have two amounts"
  expect problem_with(["sea=5", "deck=6", "corner=0"], rows)
    == "--premium sea=5 and --premium corner=0: these features are always together, so they share "
      + "one premium"
}

test "any feature can be fixed by the name that the report gives it" (cell: Text, amount: Amount) {
  quoted = "\"{cell.replace("\"", "\"\"")}\""
  list = sheet.parse("unit,floor,plan,price,features,view\n1,1,A,5,{quoted},{quoted}").list
  for name in list["1"].features {
    expect read_one("{name}={amount}") == (name, amount)
    check(parse(["{name}={amount}"]), list.values())
  }
}
