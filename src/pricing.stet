// Tables together with the overrides that make them match a price list.
import ./apartments { Apartment, PriceList }
import ./money { Money }
import ./tables { Tables }

pub data Pricing {
  tables: Tables,
  overrides: Map<Text, Money>,
  exceptions_without: ExceptionsWithout,
}

// For the report: how many exceptions the same command would leave without each option.
pub data ExceptionsWithout {
  by_plan: Int?,  // This is only counted if the option was given.
  premium: Int,
}

// The price that the sales system would quote. An override replaces the whole price.
pub fn Pricing.quote(self, unit: Str, apartment: Apartment) -> Money? {
  @overrides.get(unit) else @tables.price(apartment)
}

// An apartment has an override exactly if it's sold or the tables miss its price.
pub spec fn Pricing.matches(self, list: PriceList) -> Bool {
  every unit, apartment in list {
    if apartment.is_sold or not @tables.adds_up(apartment) {
      @overrides.get(unit) == apartment.price
    } else {
      not @overrides.has(unit)
    }
  }
}

// This holds for any tables, so a poor search can only cost extra overrides.
pub fn with_overrides(
  take tables: Tables,
  list: PriceList,
  exceptions_without: ExceptionsWithout,
) -> Pricing {
  claim identical(result.tables, old tables) and result.exceptions_without == exceptions_without
  claim result.matches(list)
  claim every unit, apartment in list { result.quote(unit, apartment) == apartment.price }
  claim every unit, apartment in list {
    result.overrides.has(unit)
      == (apartment.is_sold or result.tables.price(apartment) != apartment.price)
  }

  claim every unit, _ in result.overrides { list.has(unit) }

  var overrides = Map<Text, Money>()
  for unit, apartment in list {
    // A contract price is fixed even if the tables match it today, since they may be edited later.
    if apartment.is_sold or tables.price(apartment) != apartment.price {
      overrides[unit] = apartment.price
    }
  }

  Pricing { tables, overrides, exceptions_without }
}
