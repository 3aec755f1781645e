import ./bands { Bands }
import ./exceptions
import ./fixed_premiums { Fixed }
import ./infer
import ./linear { Equation, Solver }
import ./modular
import ./towers { Shape, fix, list_of, times }

fn doubts_about(rows: [Text], is_by_plan: Bool = false, fixed: [Fixed] = []) -> List<Text> {
  list = list_of(rows)
  pricing = infer.recast(list, is_by_plan, fixed)
  find(pricing.tables, exceptions.fitting(list, pricing))
}

test "a well supported pattern raises no doubts" {
  expect doubts_about(["1,A,,500", "1,A,sea,530", "2,A,,510", "2,A,sea,540"]).is_empty()
}

test "names the amounts that can't be separated" {
  expect doubts_about(times(2, ["1,A,,500", "1,B,sea,730"]))
    == ["The list can't separate the amounts for sea, plan B. Another split would fit too."]
  expect doubts_about(times(2, ["1,A,east,500", "1,A,west,520"]))
    == ["The list can't separate the amounts for east, west, plan A. Another split would fit too."]
}

test "a feature of all the upper floors may be a floor premium" {
  expect doubts_about(times(2, ["1,A,,500", "2,A,sea,530", "3,A,sea,540"]))
    == ["The amount for sea may be a floor premium, since every apartment on its floors has it."]
}

test "names the prices that nothing confirms" {
  expect doubts_about(["1,A,,500", "1,A,,500", "1,A,deck,520", "1,PH,,900"])
    == ["An amount rests on one price alone, so a typing error would go unseen in: 3, 4."]
}

test "a feature that only an exception has is unpriced" {
  expect doubts_about(["1,A,,500", "1,A,,500", "1,A,deck,5000"])
    == ["No price that fits the pattern shows the amount for deck."]
}

test "a base that isn't positive is pointed out" {
  expect doubts_about(times(2, ["1,A,,500", "2,A,,600", "2,B,,90"]))
    == ["The base for plan B isn't above zero."]
}

test "spots a misspelled plan or feature" {
  usual = times(4, ["1,2B,,500", "1,2B,sea view,530"])
  expect doubts_about(usual + times(2, ["1,2b,,500", "1,2C,,500", "1,2B,sea veiw,530"])) == [
    "The plan \"2b\" may be a typing error for \"2B\", which costs the same.",
    "The feature \"sea veiw\" may be a typing error for \"sea view\", which costs the same.",
  ]
}

const plan_a: List<Text> = ["1,A,,500", "1,A,sea,530", "2,A,,510", "2,A,sea,540", "3,A,,510"]

// The doubts about a tower in which A has the shared amounts, and these rows are given as well.
fn doubts_by_plan(rows: [Text]) -> List<Text> {
  doubts_about(times(4, plan_a) + rows, is_by_plan: true)
}

// The search has no reason to choose these tables, so they're made by hand.
test "own amounts are named with their plan" {
  list = list_of(times(2, plan_a + ["1,B,,700", "2,B,sea,790"]))
  var tables = infer.recast(list_of(plan_a)).tables, own_bands = Bands.new()
  own_bands.add_floor(1, 0)
  own_bands.add_floor(2, 40)
  tables.bases["B"] = 700
  tables.own_bands["B"] = own_bands
  tables.extras[0].own["B"] = 50
  expect find(tables, list) == [
    "The list can't separate the amounts for sea (plan B), floor band 2 (plan B). Another split would fit too.",
    "The amount for sea (plan B) may be a floor premium, since every apartment on its floors has it.",
  ]
}

test "an own amount that rests on one price is pointed out" {
  expect doubts_by_plan(times(2, ["1,B,,700", "2,B,,750"]) + ["3,B,,790"])
    == ["An amount rests on one price alone, so a typing error would go unseen in: 25."]
}

test "a premium may be a floor premium if it fills whole floors of a plan with its own bands" {
  plan_b = times(2, ["1,B,,700", "2,B,,750"])
  expect doubts_by_plan(plan_b + times(2, ["3,B,deck,790"]))
    == ["The amount for deck may be a floor premium, since every apartment on its floors has it."]

  // A shows what the view is worth.
  expect doubts_by_plan(plan_b + times(2, ["3,B,sea,780"])) == []
}

test "a misspelling costs the same by the amounts that the plan really gets" {
  plan_b = times(4, ["1,B,,700", "1,B,sea,760", "2,B,,710", "2,B,sea,770"])
  expect doubts_by_plan(plan_b + times(2, ["1,b,sea,760"]))
    == ["The plan \"b\" may be a typing error for \"B\", which costs the same."]
  expect doubts_by_plan(plan_b + times(2, ["1,b,sea,730"])) == []
  expect doubts_by_plan(plan_b + times(2, ["1,B,seaa,760"]))
    == ["The feature \"seaa\" may be a typing error for \"sea\", which costs the same."]
  expect doubts_by_plan(plan_b + times(2, ["1,B,seaa,730"])) == []
}

test "a fixed premium is known, and so is what it settles" {
  rows: List<Text> = each(
    times(2, ["1,A,,500", "1,B,sea,730"]),     // It can't be separated from B's base.
    ["1,A,,500", "1,A,,500", "1,A,sea,5000"],  // No price shows it.
    ["1,A,,500", "1,A,,500", "1,A,sea,530"],   // It rests on one price.
    times(2, ["1,A,,500", "2,A,sea,530"]),     // It may be a floor premium.
  )

  is_by_plan = each(false, true)
  expect not doubts_about(rows, is_by_plan).is_empty()
  expect doubts_about(rows, is_by_plan, [fix("sea", 30)]) == []
}

test "the amounts beside a fixed premium can still be in doubt" {
  sea = [fix("sea", 30)]
  expect doubts_about(times(2, ["1,A,,500", "1,A,sea,530", "1,B,deck;sea,790"]), fixed: sea)
    == ["The list can't separate the amounts for deck, plan B. Another split would fit too."]
  expect doubts_about(["1,A,,500", "1,A,,500", "1,PH,sea,900"], fixed: sea)
    == ["An amount rests on one price alone, so a typing error would go unseen in: 3."]
  expect doubts_about(times(2, ["1,A,,500", "1,B,sea,20"]), fixed: sea)
    == ["The base for plan B isn't above zero."]
}

test "a misspelling of a fixed feature is still spotted" {
  rows = times(2, times(2, ["1,A,,500", "1,A,sea view,530"]) + ["1,A,sea veiw,530"])
  expect doubts_about(rows, fixed: [fix("sea view", 30)])
    == ["The feature \"sea veiw\" may be a typing error for \"sea view\", which costs the same."]
}

// Each amount that isn't fixed, under the report's name for it, with which apartments pay it.
fn payers(tables: Tables, fitting: [Apartment]) -> Map<Text, List<Bool>> {
  var found = Map<Text, List<Bool>>()
  for row in tables.premium_rows() {
    if not row.extra.is_fixed {
      found[row.name()] = fitting.map(each => row.applies_to(each))
    }
  }

  for set in tables.band_sets() {
    for band in set.bands.list[min(1, set.bands.list.size)..] {
      found[set.users.label("floor band {band.name()}")] =
        fitting.map(each => set.users.has(each.plan) and band.covers(each.floor))
    }
  }

  for plan, _ in tables.bases {
    found["plan {plan}"] = fitting.map(each => each.plan == plan)
  }

  found
}

// Whether moving just these amounts can raise the chosen prices by 1, and leave the others alone.
fn can_raise(chosen: [Bool], names: [Text], paid: Map<Text, List<Bool>>) -> Bool {
  equations = List.filled_by(chosen.size, index => Equation {
    plus: List.filled_by(names.size, at => at).filter(at => paid[names[at]][index]),
    target: modular.of(Int(chosen[index])),
  })

  var solver = Solver.new(names.size)
  for equation in equations { solver.accept(equation) }
  equations.all(equation => equation.shortfall(solver.values) == 0)
}

// Tries a new band at every floor, by solving for it afresh.
fn expect_every_split_reported(list: PriceList, is_by_plan: Bool, fixed: [Fixed]) {
  pricing = infer.recast(list, is_by_plan, fixed)
  doubts = find(pricing.tables, exceptions.fitting(list, pricing))
  fitting = exceptions.fitting(list, pricing).values()
  paid = payers(pricing.tables, fitting)
  bands = paid.keys().filter(name => name.starts_with("floor band"))
  suspects = paid.keys().filter(name => {
    doubts.any(doubt => doubt.starts_with("The amount for {name} may be a floor premium"))
  })

  var expected = List<Text>()
  for set in pricing.tables.band_sets() {
    floors = Set.of(fitting.filter(each => set.users.has(each.plan)).map(each => each.floor))
    for floor in floors.keys().sorted() {
      band = set.bands.list.first_where(each => each.covers(floor)) else panic("its price fits")
      if not floors.any(lower => band.from <= lower < floor) { continue }
      upper = fitting.map(each => set.users.has(each.plan) and floor <= each.floor <= band.to)
      if not can_raise(upper, paid.keys(), paid) { continue }

      ending =
        " from a new band at {set.users.label("floor {floor}")}. Another split would fit too."
      line = doubts.first_where(doubt => doubt.ends_with(ending)) else {
        expect suspects.any(name => can_raise(upper, bands + [name], paid))
        continue
      }

      // The amounts that it names are enough, and each of them has to move.
      listed = line.trim_prefix("The list can't separate the amounts for ").trim_suffix(ending)
      names = listed.split_text(", ").map(name => Text(name))
      expect names == paid.keys().filter(name => names.has(name)) and can_raise(upper, names, paid)
      expect not names.any(spare => can_raise(upper, names.filter(name => name != spare), paid))
      expect not (names.filter(name => not bands.has(name)) is [only] and suspects.has(only))
      expected.push(line)
    }
  }

  expect doubts.filter(doubt => doubt.contains("a new band")) == expected
}

test "every band that could as well begin inside another is reported, with what would move" {
  set_time_limit(120s)
  is_by_plan = each(false, true)
  shape = Shape {
    floors: 8,
    stacks: 3,
    plans: 2,
    stack_features: 4,
    band_height: 4,
    percent_odd: 5,
    percent_sold: each(10, 50),
    percent_own_bands: 50 * Int(is_by_plan),
  }

  list = towers.build(shape, each(0..40)).list
  features = apartments.for_sale(list).flat_map(each => each.features)
  fixed = features.first_items(each(0, 1)).map(name => fix(name, 20_000))
  expect_every_split_reported(list, is_by_plan, fixed)
}

type Few = Int where 0 <= it < 4

test "in any small list, every band that could begin inside another is reported" (
  rows: List<(Few, Few, Few, Few)>,
  is_by_plan: Bool,
) {
  if rows.is_empty() { return }
  list = list_of(rows.map(((floor, plan, view, price)) => "{floor},P{plan},v{view},{500 + price}"))
  expect_every_split_reported(list, is_by_plan, [])
}

fn new_band(moving: Str, start: Str) -> Text {
  "The list can't separate the amounts for {moving} from a new band at {start}. Another split would fit too."
}

test "a new band is named by its lowest price that fits, along with any band that would move" {
  rows = times(2, ["1,A,,500", "4,A,sea,560", "4,A,city,535", "5,A,sea,570", "5,A,city,545"])
  expect doubts_about(rows + ["2,A,sea,9,sold", "3,A,sea,5600"])
    == [new_band("city, sea, floor band 5", "floor 4")]
}

test "new bands go from the lowest floor up, just before the prices that nothing confirms" {
  expect doubts_about(["3,C,,900"] + times(2, ["2,B,,700", "1,A,,500", "1,D,deck,600"])) == [
    "The list can't separate the amounts for deck, plan D. Another split would fit too.",
    new_band("plan B, plan C", "floor 2"),
    new_band("plan C", "floor 3"),
    "An amount rests on one price alone, so a typing error would go unseen in: 1.",
  ]
}

test "a plan's own new band is named with the plan, after the shared ones" {
  plan_b = times(2, [
    "1,B,,700", "2,B,deck,720", "2,B,park,730", "3,B,deck,790", "3,B,park,800", "4,B,deck,790",
  ])
  expect doubts_by_plan(plan_b + times(2, ["4,C,,900"])) == [
    new_band("plan C", "floor 4"),
    new_band("deck, park, floor band 3 to 4 (plan B)", "floor 2 (plan B)"),
  ]
}

test "a fixed premium doesn't move to make room for a new band" {
  rows = times(2, ["1,A,,500", "2,A,sea,560", "2,A,city,535"])
  expect doubts_about(rows) == [new_band("city, sea", "floor 2")]
  expect doubts_about(rows, fixed: [fix("sea", 60)]) == []
}

test "one feature is named with a new band if a base would move too, or if nothing else says so" {
  expect doubts_about(times(2, ["1,A,garden,530", "2,A,,500"])) == [
    new_band("garden, plan A", "floor 2"),
    "The amount for garden may be a floor premium, since every apartment on its floors has it.",
  ]
  expect doubts_about(times(2, ["1,A,,500", "2,A,sea,500"])) == [new_band("sea", "floor 2")]
}
