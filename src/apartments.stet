// The price list, once it has been read.
import ./money { Price }

// In the saved files, a blank plan marks an amount that's shared.
pub type Plan = Text where not it.is_empty()

pub data Apartment {
  floor: Int,
  plan: Plan,
  features: List<Text> = [],
  price: Price,  // If the apartment is sold, this is its contract price.
  is_sold: Bool = false,
}

// Semicolons separate the features in a saved row.
pub spec fn have_no_semicolon(names: [Text]) -> Bool {
  every name in names { not name.bytes.has(';') }
}

// Each apartment by its unit name, in the spreadsheet's order.
pub type PriceList = Map<Text, Apartment>

pub fn for_sale(list: PriceList) -> List<Apartment> {
  claim identical(result, list.values().filter(apartment => not apartment.is_sold))

  list.values().filter(apartment => not apartment.is_sold)
}
