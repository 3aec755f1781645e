import ./bands { Bands }
import ./tables { FeaturePremium }

fn small_tables() -> Tables {
  var bands = Bands.new()
  bands.add_floor(1, 0)
  bands.add_floor(5, 20)
  Tables {
    bases: Map.of_pairs([("A", Money(500))]),
    bands,
    extras: [FeaturePremium { features: ["corner", "sea view"], premium: 7 }],
  }
}

test "only exceptions and sold apartments get overrides" {
  var list = PriceList()
  list["fits"] = Apartment { floor: 5, plan: "A", features: ["corner", "sea view"], price: 527 }
  list["odd"] = Apartment { floor: 1, plan: "A", price: 501 }
  list["sold"] = Apartment { floor: 1, plan: "A", price: 500, is_sold: true }
  list["sold out"] = Apartment { floor: 9, plan: "B", price: 900, is_sold: true }

  pricing = with_overrides(small_tables(), list, ExceptionsWithout { by_plan: none, premium: 1 })
  expect pricing.overrides.keys() == ["odd", "sold", "sold out"]
  for unit, apartment in list { expect pricing.quote(unit, apartment) == apartment.price }
}

test "a plan's own bands and premiums stand in for the shared ones" {
  var tables = small_tables(), own_bands = Bands.new()
  own_bands.add_floor(2, 0)
  own_bands.add_floor(3, 40)
  tables.bases["B"] = 700
  tables.own_bands["B"] = own_bands
  tables.extras[0].own["B"] = -3

  both: List<Text> = ["corner", "sea view"]
  expect tables.price(Apartment { floor: 3, plan: "A", features: both, price: 1 }) == 507
  expect tables.price(Apartment { floor: 3, plan: "B", features: both, price: 1 }) == 737
  expect tables.price(Apartment { floor: 2, plan: "B", price: 1 }) == 700

  // The shared bands don't fill in for a floor that the plan's own don't reach.
  expect tables.price(Apartment { floor: each(1, 5), plan: "B", price: 1 }) is none
}
