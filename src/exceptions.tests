import random
import ./infer
import ./towers { Shape, list_of }

test "tells typing errors from other exceptions, and leaves sold apartments out" {
  list = list_of(
    List.filled(4, Text("1,A,,654000")) + List.filled(2, Text("1,A,sea,679000")) + [
      "1,B,,800000",
      "1,A,,645000", "1,A,,664000", "1,A,sea,689000", "1,A,,679000", "1,A,sea,654000",
      "1,A,,800000", "1,A,,6540000,sold",
    ]
  )

  found = find(list, infer.recast(list))
  expect found.map(each => "{each.unit} {each.is_likely_typo} {each.notes.join("; ")}") == [
    "8 true two digits swapped",
    "9 false differs in just one digit; same difference as 1 other",
    "10 false differs in just one digit; same difference as 1 other",
    "11 false would fit with sea",
    "12 false would fit without sea",
    "13 false would fit as plan B",
  ]
}

test "in a full tower, just the prices that gained or lost a zero are likely typing errors" {
  shape = Shape { floors: 20, stacks: 6, plans: 3, scattered_features: 2, percent_sold: 20 }
  tower = towers.build(shape, each(0..10))
  var list = copy tower.list, mistyped = List<Text>()
  for index, unit in tower.list.keys() {
    if index % 17 != 3 or list[unit].is_sold { continue }
    cents = list[unit].price.units
    list[unit].price = Money.units(if index % 2 == 0 { cents * 10 } else { cents / 10 })
    mistyped.push(unit)
  }

  found = find(list, infer.recast(list))
  expect found.map(each => each.unit) == mistyped
  for each in found {
    expect each.is_likely_typo and each.expected == tower.list[each.unit].price
  }
}

test "an extra zero is a likely typing error, even where the tables can't say what was meant" {
  // Nothing else on floor 3 shows that its premium is 10,000.
  list = list_of([
    "1,A,,500000", "1,A,,500000", "2,A,,505000", "2,A,,505000",
    "3,A,,5100000", "4,A,,515000", "4,A,,515000",
  ])

  expect find(list, infer.recast(list)).map(each => (each.unit, each.is_likely_typo))
    == [("5", true)]
}

// Here the tables often miss the price that was meant: it was an exception already, or nothing
// else is for sale on its floor.
test "in a sparse, uneven tower too, a digit too many or too few is a likely typing error" {
  shape = Shape {
    floors: 30,
    stacks: 3,
    plans: 2,
    scattered_features: 2,
    band_height: 1,
    percent_odd: 15,
    percent_sold: 40,
  }

  seed = each(0..20)
  tower = towers.build(shape, seed)
  var list = copy tower.list, mistyped = List<Text>(), rng = random.new(seed)
  for unit, edit apartment in list {
    // Some odd prices have gained a zero already, which a second slip could undo.
    planned = tower.tables.price(apartment) else panic("the tables cover the tower")
    if apartment.is_sold or apartment.price == planned * 10 or not rng.chance(0.1) { continue }
    var digits = money.plain(apartment.price).into_bytes()
    at = rng.between(1, digits.size - 1)
    if rng.chance(0.5) { digits.insert(at, u8('0' + rng.below(10))) } else { _ = digits.remove(at) }
    apartment.price = Money(digits.to_int() else panic("it's all digits"))
    mistyped.push(unit)
  }

  found = find(list, infer.recast(list))
  expect mistyped.filter(unit => not found.any(each => each.unit == unit and each.is_likely_typo))
    == []
}

test "other readings go by the amounts that each plan really gets" {
  usual: List<Text> = [
    "1,A,,500", "1,A,sea,525", "2,A,,512", "2,A,sea,537", "3,A,,512",
    "1,B,,710", "1,B,sea,773", "2,B,,743", "2,B,sea,806",
  ]

  (row, notes) = each(
    ("1,A,,525", "would fit with sea"),
    ("1,A,,563", ""),
    ("1,B,,773", "would fit with sea (plan B)"),
    ("2,B,sea,743", "would fit without sea (plan B)"),
    ("1,B,,735", ""),
    ("2,A,sea,806", "would fit as plan B"),
    ("2,B,sea,537", "would fit as plan A"),
    ("2,A,sea,747", ""),  // This is only B's base, with the shared amounts.
    ("3,A,,743", ""),     // B's bands don't reach this floor.
    ("2,B,sea,860", "two digits swapped"),
  )

  list = list_of(usual + usual + usual + [row])
  found = find(list, infer.recast(list, is_by_plan: true))
  expect found.map(each => each.notes.join("; ")) == [notes]
}
