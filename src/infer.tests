import ./towers { Shape, list_of, summary }

// The tables, and then the units that have overrides.
fn found(rows: [Text]) -> (Text, Text) {
  pricing = recast(list_of(rows))
  (summary(pricing.tables), pricing.overrides.keys().join(" "))
}

test "finds bases, bands and a premium, and isolates an exception" {
  expect found([
    "1,A,,500", "1,A,sea,530", "1,B,,700",
    "2,A,,500", "2,A,sea,530", "2,B,,700",
    "3,A,,510", "3,A,sea,577", "3,B,,710",
    "5,A,,510", "5,A,sea,540", "5,B,,710",
  ]) == ("A=500 B=700 | 1..2=0 3..5=10 | sea=30", "8")
}

test "inseparable features share a premium, even if a sold apartment has just one of them" {
  expect found(["1,A,,500.25", "1,A,sea;corner,530", "1,A,sea,9,sold"])
    == ("A=500.25 | 1..1=0 | corner+sea=29.75", "3")
}

test "sold apartments don't outvote the rest, or add plans, floors or features" {
  expect found(["2,A,,500", "2,A,,450,sold", "2,A,,450,sold", "1,B,deck,900,sold"])
    == ("A=500 | 2..2=0 |", "2 3 4")
  expect found(["1,A,,500,sold"]) == ("|  |", "1")
}

test "recovers the exact tables of a full tower" {
  shape = Shape { floors: 30, stacks: 8, plans: 4, scattered_features: 3, percent_odd: 5 }
  tower = towers.build(shape, each(0..20))
  expect summary(recast(tower.list).tables) == summary(tower.tables)
}

test "neither sold apartments nor the order of the rows changes the tables" {
  seed = each(0..10)
  shape = Shape {
    floors: 9,
    stacks: 3,
    plans: 2,
    stack_features: 2,
    percent_odd: 30,
    percent_sold: 30,
  }

  list = towers.build(shape, seed).list
  var units = list.keys().filter(unit => not list[unit].is_sold), rng = random.new(seed)
  rng.shuffle(edit units)
  expect recast(Map.of(units, unit => (unit, list[unit]))).tables == recast(list).tables
}

test "any list is reproduced exactly" (list: PriceList) {
  pricing = recast(list)
  for unit, apartment in list { expect pricing.quote(unit, apartment) == apartment.price }
}
