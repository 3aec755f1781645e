import ./infer
import ./towers { list_of, summary }

// The tables by plan, and then the units that have overrides.
fn found(rows: [Text]) -> (Text, Text) {
  pricing = infer.recast(list_of(rows), is_by_plan: true)
  (summary(pricing.tables), pricing.overrides.keys().join(" "))
}

fn times(count: Size, rows: [Text]) -> List<Text> { rows.flat_map(row => List.filled(count, row)) }

test "one odd price stays an exception, but two that agree earn a premium" {
  rest = times(3, ["1,A,,500", "1,A,sea,530", "1,B,,700"])
  expect found(rest + ["1,B,sea,760"]) == ("A=500 B=700 | 1..1=0 | sea=30", "10")
  expect found(rest + times(2, ["1,B,sea,760"])) == ("A=500 B=700 | 1..1=0 | sea=30 (B 60)", "")
}

test "an own premium may be a discount or 0" {
  expect found(times(2, ["1,A,,500", "1,A,sea,530", "1,B,,700", "1,B,sea,690"]))
    == ("A=500 B=700 | 1..1=0 | sea=30 (B -10)", "")

  // A shared premium of 0 counts nothing, so it takes two plans to outweigh that.
  expect found(times(2, [
    "1,A,,500", "1,A,sea,500", "1,B,,700", "1,B,sea,730", "1,C,,900", "1,C,sea,930",
  ])) == ("A=500 B=700 C=900 | 1..1=0 | sea=30 (A 0)", "")
}

test "in a tie, the plan with the most for sale keeps the shared premium, and then the first" {
  rows = times(2, [
    "1,D,,900", "1,D,sea,930", "1,C,,800", "1,C,sea,860",
    "1,B,,700", "1,B,sea,760", "1,A,,500", "1,A,sea,530",
  ])

  bases = "A=500 B=700 C=800 D=900 | 1..1=0"
  expect found(rows).0 == "{bases} | sea=30 (B 60) (C 60)"
  expect found(rows + times(3, ["1,C,,800,sold"])).0 == "{bases} | sea=30 (B 60) (C 60)"
  expect found(rows + ["1,C,,800"]).0 == "{bases} | sea=60 (A 30) (D 30)"
}

test "a premium that saves no exception isn't given, even if it's simpler" {
  // Sharing takes a rise and a drop, for 55, where B's own premium counts 35.
  rows = times(2, ["1,A,,500", "1,A,sea,530", "1,B,,700", "2,B,sea,760", "3,A,,500"])
  expect found(rows) == ("A=500 B=700 | 1..1=0 2..2=30 3..3=0 | sea=30", "")
}
