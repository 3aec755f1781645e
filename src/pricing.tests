import ./bands { Bands }
import ./tables { FeaturePremium }

fn small_tables() -> Tables {
  var bands = Bands.new()
  bands.add_floor(1, 0)
  bands.add_floor(5, 20)
  Tables {
    bases: Map.of_pairs([("A", Money(500))]),
    bands,
    extras: [FeaturePremium { features: ["corner", "sea view"], premium: 7 }],
  }
}

test "only exceptions and sold apartments get overrides" {
  var list = PriceList()
  list["fits"] = Apartment { floor: 5, plan: "A", features: ["corner", "sea view"], price: 527 }
  list["odd"] = Apartment { floor: 1, plan: "A", price: 501 }
  list["sold"] = Apartment { floor: 1, plan: "A", price: 500, is_sold: true }
  list["sold out"] = Apartment { floor: 9, plan: "B", price: 900, is_sold: true }

  pricing = with_overrides(small_tables(), list)
  expect pricing.overrides.keys() == ["odd", "sold", "sold out"]
  for unit, apartment in list { expect pricing.quote(unit, apartment) == apartment.price }
}
