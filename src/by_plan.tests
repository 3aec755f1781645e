import ./apartments
import ./fixed_premiums { Fixed }
import ./infer
import ./report
import ./sheet
import ./towers { Shape, fix, list_of, times }

fn found_by_plan(rows: [Text], fixed: [Fixed] = []) -> (Text, Text) {
  towers.found(rows, fixed, is_by_plan: true)
}

test "one odd price stays an exception, but two that agree earn a premium" {
  rest = times(3, ["1,A,,500", "1,A,sea,530", "1,B,,700"])
  expect found_by_plan(rest + ["1,B,sea,760"]) == ("A=500 B=700 | 1..1=0 | sea=30", "10")
  expect found_by_plan(rest + times(2, ["1,B,sea,760"]))
    == ("A=500 B=700 | 1..1=0 | sea=30 (B 60)", "")
}

test "an own premium may be a discount or 0" {
  expect found_by_plan(times(2, ["1,A,,500", "1,A,sea,530", "1,B,,700", "1,B,sea,690"]))
    == ("A=500 B=700 | 1..1=0 | sea=30 (B -10)", "")

  // A shared premium of 0 counts nothing, so it takes two plans to outweigh that.
  expect found_by_plan(times(2, [
    "1,A,,500", "1,A,sea,500", "1,B,,700", "1,B,sea,730", "1,C,,900", "1,C,sea,930",
  ])) == ("A=500 B=700 C=900 | 1..1=0 | sea=30 (A 0)", "")
}

test "in a tie, the plan with the most for sale keeps the shared premium, and then the first" {
  rows = times(2, [
    "1,D,,900", "1,D,sea,930", "1,C,,800", "1,C,sea,860",
    "1,B,,700", "1,B,sea,760", "1,A,,500", "1,A,sea,530",
  ])

  bases = "A=500 B=700 C=800 D=900 | 1..1=0"
  expect found_by_plan(rows).0 == "{bases} | sea=30 (B 60) (C 60)"
  expect found_by_plan(rows + times(3, ["1,C,,800,sold"])).0 == "{bases} | sea=30 (B 60) (C 60)"
  expect found_by_plan(rows + ["1,C,,800"]).0 == "{bases} | sea=60 (A 30) (D 30)"
}

test "a premium that saves no exception isn't given, even if it's simpler" {
  // Sharing takes a rise and a drop, for 55, where B's own premium counts 35.
  rows = times(2, ["1,A,,500", "1,A,sea,530", "1,B,,700", "2,B,sea,760", "3,A,,500"])
  expect found_by_plan(rows) == ("A=500 B=700 | 1..1=0 2..2=30 3..3=0 | sea=30", "")
}

test "own bands have their own boundaries, and each set spans the floors that use it" {
  expect found_by_plan(times(2, [
    "3,A,,500", "4,A,,500", "5,A,,510", "6,A,,510", "7,A,,510", "8,A,,510",
    "1,B,,700", "4,B,,700", "6,B,,700", "7,B,,733", "9,B,,733",
  ])) == ("A=500 B=700 | 3..4=0 5..8=10 (B 1..6=0 7..9=33) |", "")
}

test "a plan that doesn't rise with the rest has one band of its own" {
  rest = times(3, ["1,A,,500", "2,A,,510"]) + times(2, ["1,B,,700"])
  expect found_by_plan(rest + ["2,B,,700"]) == ("A=500 B=700 | 1..1=0 2..2=10 |", "9")
  expect found_by_plan(rest + times(2, ["2,B,,700"]))
    == ("A=500 B=700 | 1..1=0 2..2=10 (B 1..2=0) |", "")
}

test "two plans that agree keep the shared bands, and otherwise the one with the most for sale" {
  rows = times(3, ["1,B,,700", "2,B,,720", "1,A,,500", "2,A,,510"])
  expect found_by_plan(rows).0 == "A=500 B=700 | 1..1=0 2..2=10 (B 1..1=0 2..2=20) |"
  expect found_by_plan(rows + ["1,B,,700"]).0 == "A=500 B=700 | 1..1=0 2..2=20 (A 1..1=0 2..2=10) |"
  expect found_by_plan(rows + ["1,B,,700"] + times(2, ["1,C,,900", "2,C,,910"])).0
    == "A=500 B=700 C=900 | 1..1=0 2..2=10 (B 1..1=0 2..2=20) |"
}

test "a view, bands or a rise on every floor that's priced by plan leaves no exception" {
  set_time_limit(120s)
  usual = Shape { floors: 30, stacks: 8, plans: 4, scattered_features: 1, percent_sold: 20 }
  shape = each(
    Shape { ..usual, percent_own_premiums: 100 },
    Shape { ..usual, percent_own_bands: 100 },
    Shape { ..usual, percent_own_bands: 100, band_height: 1 },
  )

  list = towers.build(shape, each(0..10)).list
  pricing = infer.recast(list, is_by_plan: true)
  expect pricing.overrides.keys().all(unit => list[unit].is_sold)
  expect pricing.exceptions_without.by_plan is some(count) and count > 10
}

test "any list is reproduced exactly and can be reported, and never has more exceptions" (
  list: apartments.PriceList,
) {
  pricing = infer.recast(list, is_by_plan: true)
  for unit, apartment in list { expect pricing.quote(unit, apartment) == apartment.price }
  expect pricing.overrides.size <= infer.recast(list).overrides.size

  expect report.write(sheet.Sheet { list }, pricing).lines()[1].starts_with("Without --by-plan: ")
}

test "plans at the furthest floors can have their own bands" {
  low = Int.min_value()
  high = Int.max_value()
  expect found_by_plan(times(3, [
    "{low},A,,500",
    "0,A,,510",
    "1,A,,520",
    "0,B,,700",
    "1,B,,750",
    "{high},B,,790",
  ]))
    == (
      "A=500 B=700 | {low}..-1=0 0..0=10 1..1=20 (B 0..0=0 1..{high - 1}=50 {high}..{high}=90) |",
      "",
    )
}

test "a lone price with no premium can hand the shared one to its plan, at 0" {
  // That counts 35, against 10 for a shared premium and 30 for the exception.
  expect found_by_plan(times(3, ["1,A,,500", "1,A,sea,530", "1,B,,700"]) + ["1,B,sea,700"])
    == ("A=500 B=700 | 1..1=0 | sea=0 (A 30)", "")
}

test "every plan pays a fixed premium, and may still have its own for another feature" {
  rows = times(3, ["1,A,,500", "1,A,deck,550", "1,A,sea,530", "1,B,,700"])
    + times(2, ["1,B,sea,760", "1,B,deck,771"])
  expect found_by_plan(rows) == ("A=500 B=700 | 1..1=0 | deck=50 (B 71) sea=30 (B 60)", "")
  expect found_by_plan(rows, [fix("deck", 50)])
    == ("A=500 B=700 | 1..1=0 | deck=50 sea=30 (B 60)", "15 16")
  expect found_by_plan(rows, [fix("sea", 30)])
    == ("A=500 B=700 | 1..1=0 | deck=50 (B 71) sea=30", "13 14")
}

test "the count without --by-plan goes by the fixed premium too" {
  list = list_of(times(3, ["1,A,,500"]) + times(2, ["1,A,sea,530"]))
  expect infer.recast(list, true).exceptions_without.by_plan == 0
  expect infer.recast(list, true, [fix("sea", 25)]).exceptions_without.by_plan == 2
}
