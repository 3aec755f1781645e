// The apartments for sale that don't fit the pattern, and what might explain each.
import ./apartments { Apartment, PriceList }
import ./money { Money }
import ./pricing { Pricing }
import ./tables { Tables }
import ./typos

pub data Exception {
  unit: Text,
  listed: Money,
  expected: Money,
  is_likely_typo: Bool,
  notes: List<Text>,
}

pub fn Exception.difference(self) -> Money { @listed - @expected }

// The apartments for sale that the tables price by themselves.
pub fn fitting(list: PriceList, pricing: Pricing) -> PriceList {
  var rest = copy list
  rest.retain((unit, _) => not pricing.overrides.has(unit))
  rest
}

pub fn find(list: PriceList, pricing: Pricing) -> List<Exception> {
  step = typos.usual_step(fitting(list, pricing).map((_, apartment) => Money(apartment.price)))
  var found = List<Exception>(), by_difference = Map<Money, Int>()
  for unit, apartment in list {
    if apartment.is_sold or not pricing.overrides.has(unit) { continue }
    exception = explain(unit, apartment, pricing.tables, step)
    by_difference.increment(exception.difference())
    found.push(exception)
  }

  // A difference that recurs may be a feature that the spreadsheet doesn't record.
  for edit exception in found {
    others = by_difference[exception.difference()] - 1
    if others > 0 {
      exception.notes.push("same difference as {others.with_noun("other", "others")}")
    }
  }

  found
}

fn explain(unit: Str, apartment: Apartment, tables: Tables, step: Money) -> Exception {
  listed = apartment.price
  expected = tables.price(apartment) else panic("the tables cover every apartment for sale")
  var notes = List<Text>(), is_likely_typo = false
  if typos.find_slip(listed, expected) is some(slip) {
    is_likely_typo = slip.is_likely(listed, expected, step)
    notes.push(if is_likely_typo { slip.description } else { "differs in just one digit" })
  }

  notes.append(other_readings(apartment, tables, listed - expected))
  Exception { unit, listed, expected, is_likely_typo, notes }
}

// The price may be right, and the slip in another of the row's cells.
fn other_readings(apartment: Apartment, tables: Tables, difference: Money) -> List<Text> {
  var readings = List<Text>()
  for row in tables.premium_rows() {
    if not row.users.has(apartment.plan) { continue }
    has = row.applies_to(apartment)
    if has and difference == -row.premium { readings.push("would fit without {row.name()}") }
    if not has and difference == row.premium { readings.push("would fit with {row.name()}") }
  }

  var moved = copy apartment
  for plan, _ in tables.bases {
    moved.plan = plan
    if tables.price(moved) == apartment.price { readings.push("would fit as plan {plan}") }
  }

  readings
}
