import ./exceptions
import ./infer
import ./towers { list_of }

fn doubts_about(rows: [Text]) -> List<Text> {
  list = list_of(rows)
  pricing = infer.recast(list)
  find(pricing.tables, exceptions.fitting(list, pricing))
}

// With every row twice, each price is confirmed.
fn twice(rows: [Text]) -> List<Text> { rows + rows }

test "a well supported pattern raises no doubts" {
  expect doubts_about(["1,A,,500", "1,A,sea,530", "2,A,,510", "2,A,sea,540"]).is_empty()
}

test "names the amounts that can't be separated" {
  expect doubts_about(twice(["1,A,,500", "1,B,sea,730"]))
    == ["The list can't separate the amounts for sea, plan B. Another split would fit too."]
  expect doubts_about(twice(["1,A,east,500", "1,A,west,520"]))
    == ["The list can't separate the amounts for east, west, plan A. Another split would fit too."]
}

test "a feature of all the upper floors may be a floor premium" {
  expect doubts_about(twice(["1,A,,500", "2,A,sea,530", "3,A,sea,540"]))
    == ["The amount for sea may be a floor premium, since every apartment on its floors has it."]
}

test "names the prices that nothing confirms" {
  expect doubts_about(["1,A,,500", "1,A,,500", "1,A,deck,520", "1,PH,,900"])
    == ["An amount rests on one price alone, so a typing error would go unseen in: 3, 4."]
}

test "a feature that only an exception has is unpriced" {
  expect doubts_about(["1,A,,500", "1,A,,500", "1,A,deck,5000"])
    == ["No price that fits the pattern shows the amount for deck."]
}

test "a base that isn't positive is pointed out" {
  expect doubts_about(twice(["1,A,,500", "2,A,,600", "2,B,,90"]))
    == ["The base for plan B isn't above zero."]
}

test "spots a misspelled plan or feature" {
  usual = twice(twice(["1,2B,,500", "1,2B,sea view,530"]))
  expect doubts_about(usual + twice(["1,2b,,500", "1,2C,,500", "1,2B,sea veiw,530"])) == [
    "The plan \"2b\" may be a typing error for \"2B\", which costs the same.",
    "The feature \"sea veiw\" may be a typing error for \"sea view\", which costs the same.",
  ]
}
