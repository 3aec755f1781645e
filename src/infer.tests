import ./modular
import ./money { Money }
import ./towers { Shape, fix, found, list_of, summary }

test "finds bases, bands and a premium, and isolates an exception" {
  expect found([
    "1,A,,500", "1,A,sea,530", "1,B,,700",
    "2,A,,500", "2,A,sea,530", "2,B,,700",
    "3,A,,510", "3,A,sea,577", "3,B,,710",
    "5,A,,510", "5,A,sea,540", "5,B,,710",
  ]) == ("A=500 B=700 | 1..2=0 3..5=10 | sea=30", "8")
}

test "inseparable features share a premium, even if a sold apartment has just one of them" {
  expect found(["1,A,,500.25", "1,A,sea;corner,530", "1,A,sea,9,sold"])
    == ("A=500.25 | 1..1=0 | corner+sea=29.75", "3")
}

test "sold apartments don't outvote the rest, or add plans, floors or features" {
  expect found(["2,A,,500", "2,A,,450,sold", "2,A,,450,sold", "1,B,deck,900,sold"])
    == ("A=500 | 2..2=0 |", "2 3 4")
  expect found(["1,A,,500,sold"]) == ("|  |", "1")
}

test "recovers the exact tables of a full tower" {
  shape = Shape { floors: 30, stacks: 8, plans: 4, scattered_features: 3, percent_odd: 5 }
  tower = towers.build(shape, each(0..20))
  expect summary(recast(tower.list).tables) == summary(tower.tables)
}

test "neither sold apartments nor the order of the rows changes the tables" {
  seed = each(0..10)
  shape = Shape {
    floors: 9,
    stacks: 3,
    plans: 2,
    stack_features: 2,
    percent_odd: 30,
    percent_sold: 30,
  }

  list = towers.build(shape, seed).list
  var units = list.keys().filter(unit => not list[unit].is_sold), rng = random.new(seed)
  rng.shuffle(edit units)
  expect recast(Map.of(units, unit => (unit, list[unit]))).tables == recast(list).tables
}

test "any list is reproduced exactly" (list: PriceList) {
  pricing = recast(list)
  for unit, apartment in list { expect pricing.quote(unit, apartment) == apartment.price }
}

test "one odd price on a floor is an exception, but two that agree make a band" {
  expect found(["1,A,,500", "2,A,,500", "3,A,,508", "4,A,,500", "5,A,,500"])
    == ("A=500 | 1..5=0 |", "3")
  expect found(["1,A,,500", "2,A,,500", "3,A,,508", "3,A,,508", "4,A,,500", "5,A,,500"])
    == ("A=500 | 1..2=0 3..3=8 4..5=0 |", "")
}

test "a list that rises on every floor gets a band for each" {
  expect found(["1,A,,500", "2,A,,502", "3,A,,504", "4,A,,506"])
    == ("A=500 | 1..1=0 2..2=2 3..3=4 4..4=6 |", "")
}

test "a stray digit doesn't become a base, a band or a premium" {
  expect found(["1,A,,500", "1,A,,500", "2,A,,5000"]) == ("A=500 | 1..2=0 |", "3")
  expect found(["1,A,,500", "1,A,,500", "1,A,deck,5000"]) == ("A=500 | 1..1=0 | deck=0", "3")
  expect found(["1,A,,500", "1,A,,500", "1,B,,700", "1,B,,{each(70, 7000)}"])
    == ("A=500 B=700 | 1..1=0 |", "4")
}

test "the cheapest aspect is the one without a premium" {
  expect found(["1,A,n,500", "1,A,e,510", "1,A,s,510", "1,A,w,520"])
    == ("A=500 | 1..1=0 | e=10 n=0 s=10 w=20", "")
}

test "a penthouse's price goes in its base, with what only it has" {
  expect found(["1,A,,500", "2,A,,510", "3,PH,pool,4000"])
    == ("A=500 PH=3990 | 1..1=0 2..3=10 | pool=0", "")
}

test "a feature may lower the price" {
  expect found(["1,A,,500", "1,A,by lift,490"]) == ("A=500 | 1..1=0 | by lift=-10", "")
}

test "whole prices for sale give whole amounts, even if a contract price has cents" {
  expect found(["1,A,,500", "1,A,a;b,501", "1,A,b;c,501", "1,A,a;c,501", "1,A,,500.25,sold"]).0
    == found(["1,A,,500", "1,A,a;b,501", "1,A,b;c,501", "1,A,a;c,501"]).0
}

test "amounts stay whole when only fractions would fit every price" {
  pricing = recast(list_of(["1,A,,500", "1,A,a;b,501", "1,A,b;c,501", "1,A,a;c,501"]))
  expect pricing.overrides.size == 1
  expect pricing.tables.extras.all(extra => extra.premium.units % 100 == 0)
}

// The lower and the upper middle price, in cents.
fn middles(apartments: [Apartment]) -> (Int, Int) {
  var prices = apartments.map(each => each.price.units).sorted()
  while prices.size > 2 { prices = copy prices[1..prices.size - 1] }
  (prices[0], prices[prices.size - 1])
}

fn ratio(a: Int, b: Int) -> F64 { F64(max(a, b)) / F64(min(a, b)) }

fn median_of_plan(for_sale: [Apartment], plan: Str) -> Int {
  (tower, _) = middles(for_sale)
  (low, high) = middles(for_sale.filter(each => each.plan == plan))
  if ratio(high, tower) < ratio(low, tower) { high } else { low }
}

// The costs that NOTES.md gives, worked out from the finished tables. It shares no code with the
// search, which it checks.
fn complexity(tables: Tables, list: PriceList) -> Int {
  for_sale = apartments.for_sale(list)
  var total = 0
  for apartment in for_sale {
    if tables.price(apartment) != apartment.price {
      median = median_of_plan(for_sale, apartment.plan)
      total += if ratio(apartment.price.units, median) > 5.0 { 8 } else { 30 }
    }
  }

  for bands in tables.own_bands.values() + [tables.bands] {
    for i in 1..bands.list.size {
      total += if bands.list[i].premium > bands.list[i - 1].premium { 20 } else { 35 }
    }
  }

  total
    + tables.extras.sum(row => if row.premium > 0 { 10 } else if row.premium < 0 { 22 } else { 0 })
    + 35 * (tables.own_bands.size + tables.extras.sum(row => row.own.size))
}

test "a price is out of scale beyond five times its plan's median, whatever the tables say" {
  (price, cost) = each((99, 8), (100, 30), (2500, 30), (2501, 8))
  list = list_of(["1,A,,500", "1,A,,500", "1,A,,{price}", "1,B,,9000"])
  expect complexity(recast(list).tables, list) == cost

  // These tables miss the three other prices too.
  model = Model.new(apartments.for_sale(list))
  expect complexity(model.tables([1, 1]), list) == cost + 90
  expect Search.new(model).cost([1, 1]) == cost + 90
}

type Few = Int where 0 <= it < 3
type Amount = Int where -2 <= it <= 6
type SmallPrice = Int where 1 <= it <= 12

test "the search counts the costs that NOTES.md gives" (
  rows: List<(Few, Few, Few, SmallPrice)>,
  amounts: [Amount; 8],
) {
  if rows.is_empty() { return }
  list = list_of(rows.map(((floor, plan, view, price)) => "{floor},P{plan},v{view},{price}"))
  model = Model.new(apartments.for_sale(list))
  values = List.filled_by(model.unknowns(), unknown => modular.of(amounts[unknown]))
  expect Search.new(model).cost(values) == complexity(model.tables(values), list)
}

test "by plan too, the search counts the costs that NOTES.md gives" (
  rows: List<(Few, Few, Few, SmallPrice)>,
  amounts: [Amount; 24],
  has_own_bands: [Bool; 3],
) {
  list = list_of(
    ["0,P0,,5"] + rows.map(((floor, plan, view, price)) => "{floor},P{plan},v{view},{price}")
  )
  with_own_bands = rows.filter(row => has_own_bands[row.1]).map(row => apartments.Plan("P{row.1}"))
  model = Model.new(apartments.for_sale(list)).by_plan(Set.of(with_own_bands).keys())
  values = List.filled_by(model.unknowns(), unknown => modular.of(amounts[unknown]))
  expect Search.new(model).cost(values) == complexity(model.tables(values), list)
  expect model.values(model.tables(values)) == values
}

const hard_shapes: List<Shape> = [
  Shape { floors: 30, stacks: 8, plans: 5, stack_features: 4, percent_odd: 8, percent_sold: 30 },
  Shape { floors: 20, stacks: 6, plans: 6, stack_features: 5, percent_odd: 10, percent_sold: 60 },
  Shape { floors: 30, stacks: 6, plans: 3, stack_features: 3, band_height: 1, percent_odd: 15 },
  Shape { floors: 25, stacks: 8, plans: 4, stack_features: 2, percent_odd: 35 },
  Shape { floors: 30, stacks: 8, plans: 6, scattered_features: 10, percent_odd: 10 },
  Shape { floors: 30, stacks: 8, plans: 6, scattered_features: 20, percent_odd: 10 },
  Shape { floors: 30, stacks: 6, plans: 4, scattered_features: 12, band_height: 1 },
  Shape { floors: 30, stacks: 2, plans: 2, stack_features: 1, percent_odd: 10, percent_sold: 20 },
  Shape { floors: 20, stacks: 3, plans: 3, stack_features: 2, percent_odd: 5, percent_tenth: 10 },
]

test "the tables are at least as simple as those that a hard list was built from" {
  set_time_limit(120s)
  tower = towers.build(hard_shapes[each(0..hard_shapes.size)], each(0..15))
  expect complexity(recast(tower.list).tables, tower.list) <= complexity(tower.tables, tower.list)
}

const thin_shapes: List<Shape> = [
  Shape { floors: 6, stacks: 4, plans: 2, scattered_features: 10, band_height: 2, percent_odd: 12 },
  Shape { floors: 6, stacks: 4, plans: 2, scattered_features: 14, band_height: 3, percent_odd: 10 },
  Shape { floors: 20, stacks: 4, plans: 2, scattered_features: 12, percent_sold: 70 },
  Shape { floors: 10, stacks: 4, plans: 3, scattered_features: 16, percent_odd: 8 },
]

test "a small list with nearly as many amounts as prices gets tables as simple as its own" {
  set_time_limit(120s)
  tower = towers.build(thin_shapes[each(0..thin_shapes.size)], each(0..8))
  expect complexity(recast(tower.list).tables, tower.list) <= complexity(tower.tables, tower.list)
}

const shapes_by_plan: List<Shape> = [
  Shape { floors: 30, stacks: 8, plans: 4, stack_features: 3, percent_own_premiums: 50 },
  Shape { floors: 30, stacks: 8, plans: 8, stack_features: 2, percent_own_bands: 100 },
  Shape { floors: 20, stacks: 6, plans: 3, band_height: 1, percent_own_bands: 100 },
  Shape {
    floors: 20,
    stacks: 8,
    plans: 5,
    stack_features: 2,
    scattered_features: 3,
    percent_own_bands: 40,
    percent_own_premiums: 20,
  },
]

test "by plan, the tables are at least as simple as those that a hard list was built from" {
  set_time_limit(120s)
  shape = shapes_by_plan[each(0..shapes_by_plan.size)]
  tower = towers.build(Shape { ..shape, percent_odd: 8, percent_sold: 20 }, each(0..10))
  inferred = recast(tower.list, is_by_plan: true).tables
  expect complexity(inferred, tower.list) <= complexity(tower.tables, tower.list)
}

const shapes_with_one_stack_each: List<Shape> = [
  Shape { floors: 30, stacks: 8, plans: 8, scattered_features: 10 },
  Shape { floors: 10, stacks: 5, plans: 5, stack_features: 3, band_height: 3 },
]

test "by plan, the tables are as simple as a list's own, even with one stack for each plan" {
  set_time_limit(120s)
  shape = Shape {
    ..shapes_with_one_stack_each[each(0..shapes_with_one_stack_each.size)],
    percent_own_bands: 50,
    percent_own_premiums: 10,
    percent_odd: 5,
    percent_sold: 20,
  }

  tower = towers.build(shape, each(0..4))
  inferred = recast(tower.list, is_by_plan: true).tables
  expect complexity(inferred, tower.list) <= complexity(tower.tables, tower.list)
}

test "a fixed premium comes out of the base or the band that it can't be told from" {
  expect found(["1,A,,500", "1,PH,pool,4000"], [fix("pool", 80)])
    == ("A=500 PH=3920 | 1..1=0 | pool=80", "")
  expect found(["1,A,,500", "2,A,sea,540", "2,A,sea,540"], [fix("sea", 25)])
    == ("A=500 | 1..1=0 2..2=15 | sea=25", "")
}

test "a fixed premium stays, even if it fits no price" {
  rows: List<Text> = ["1,A,,500", "1,A,,500", "1,A,,500", "1,A,sea,530", "1,A,sea,530"]
  amount = each(-7, 0, 25)
  expect found(rows, [fix("sea", amount)]) == ("A=500 | 1..1=0 | sea={amount}", "4 5")
}

test "the other aspects follow one that's fixed" {
  expect found(["1,A,n,500", "1,A,e,510", "1,A,w,520.50"], [fix("e", 40)])
    == ("A=470 | 1..1=0 | e=40 n=30 w=50.50", "")
}

test "fixing one of two inseparable features fixes the premium that they share" {
  expect found(["1,A,,500", "1,B,corner;sea,730"], [fix(each("corner", "sea"), 30)])
    == ("A=500 B=700 | 1..1=0 | corner+sea=30", "")
}

test "the other amounts make up for fixed premiums that are far beyond any price" {
  most = each(-10_000_000_000_000, 10_000_000_000_000)
  rows: List<Text> = ["1,A,e,500", "1,A,e,500", "1,A,w,520", "1,B,pool;w,900"]
  expect found(rows, [fix("e", most), fix("pool", -most)])
    == ("A={500 - most} B=880 | 1..1=0 | e={most} pool={-most} w={most + 20}", "")
}

test "a price is out of scale by what's listed, and not by what a fixed premium leaves of it" {
  // All that's left of the last price is 10, but it isn't a slip, so it earns the deck a discount.
  expect found(["1,A,,500", "1,A,,500", "1,A,sea,990", "1,A,deck;sea,500"], [fix("sea", 490)])
    == ("A=500 | 1..1=0 | deck=-490 sea=490", "")
}

test "with a fixed premium too, the search counts the costs that NOTES.md gives" (
  rows: List<(Few, Few, Few, SmallPrice)>,
  amounts: [Amount; 24],
  view: Few,
  premium: Amount,
) {
  list = list_of(
    ["0,P0,v{view},5"] + rows.map(((floor, plan, has, price)) => "{floor},P{plan},v{has},{price}")
  )
  model = Model.new(apartments.for_sale(list), [fix("v{view}", premium)]).by_plan([])
  values = List.filled_by(model.unknowns(), unknown => modular.of(amounts[unknown]))

  // The search leaves out the fixed premium, which counts the same in any tables.
  fixed_cost = if premium > 0 { 10 } else if premium < 0 { 22 } else { 0 }
  expect Search.new(model).cost(values) + fixed_cost == complexity(model.tables(values), list)
}

// Fixes the tower's first premiums, each at so much more than its prices were built with.
fn expect_simple_tables_around(tower: towers.Tower, is_by_plan: Bool, errors: [Int]) {
  var planted = copy tower.tables, fixed = List<Fixed>()
  for index, edit extra in planted.extras {
    error = errors.get(index) else break
    extra.premium += Money(error)
    extra.own.clear()
    fixed.push(fix(extra.features[0], extra.premium.units / 100))
  }

  inferred = recast(tower.list, is_by_plan, fixed).tables
  expect complexity(inferred, tower.list) <= complexity(planted, tower.list)
}

test "around a fixed premium, right or wrong, the tables are as simple as a list's own" {
  set_time_limit(120s)
  is_by_plan = each(false, true)
  shapes = if is_by_plan { shapes_by_plan } else { hard_shapes }
  tower = towers.build(shapes[each(0..shapes.size)], each(0..3))
  expect_simple_tables_around(tower, is_by_plan, [each(0, 7000)])
}

test "by plan, the tables stay simple even if two wrong fixed premiums miss half the prices" {
  set_time_limit(120s)
  shape = Shape {
    floors: 30,
    stacks: 8,
    plans: 4,
    scattered_features: 12,
    percent_own_bands: 50,
    percent_own_premiums: 10,
    percent_odd: 8,
    percent_sold: 20,
  }

  expect_simple_tables_around(towers.build(shape, 13), true, [7000, 14_000])
}
