// The premiums that the gallery already knows, which the rest of the pattern has to fit around.
import ./apartments { Apartment }
import ./columns
import ./features
import ./money { Money }
import ./tables { FeaturePremium }

// This counts whole currency units, up to ten trillion either way.
pub type Amount = Int where -10_000_000_000_000 <= it <= 10_000_000_000_000

pub data Fixed {
  typed: Text,  // the option's value, for messages
  feature: Text,
  amount: Amount,
}

pub data Unusable { problem: Text }

// Each feature is for sale, and two that would share a row have the same amount.
pub spec fn are_usable(fixed: [Fixed], for_sale: [Apartment]) -> Bool {
  every a in fixed {
    features.occurs(for_sale, a.feature) and every b in fixed {
      a.amount == b.amount or not features.always_together(for_sale, a.feature, b.feature)
    }
  }
}

// Each feature has a row, and any row that it's in charges every plan exactly its amount.
pub spec fn are_kept(fixed: [Fixed], extras: [FeaturePremium]) -> Bool {
  every each in fixed {
    (any extra in extras { extra.features.has(each.feature) }) and every extra in extras {
      if extra.features.has(each.feature) {
        extra.premium.units == each.amount * 100 and extra.own.is_empty()
      }
    }
  }
}

spec fn Fixed.is_read_from(self, option: Text) -> Bool {
  option.cut_last('=') is (name, some(number))
    and @feature == columns.normalized(name)
    and parsed_int(number) == @amount
}

// Reads each --premium, such as "View: Sea=25000".
pub fn parse(options: [Text]) -> List<Fixed> {
  claim if succeeds {
    result.size == options.size and every at, option in options { result[at].is_read_from(option) }
  }

  fixed = options.map(typed => parse_one(typed))
  for at, later in fixed {
    for earlier in fixed[..at] {
      if earlier.feature == later.feature and earlier.amount != later.amount {
        fail clash(earlier, later, "\"{later.feature}\" can't have two amounts")
      }
    }
  }

  fixed
}

fn parse_one(typed: Str) -> Fixed {
  (name, some(number)) = typed.cut_last('=') else fail unusable(typed, "write it as FEATURE=AMOUNT")
  amount = parse_amount(number) else fail unusable(
    typed,
    "the amount isn't a whole number like 50000 or -15000, up to ten trillion either way",
  )

  Fixed { typed, feature: columns.normalized(name), amount }
}

fn parse_amount(number: Str) -> Amount? {
  if number.starts_with("+") { return none }
  Amount.of(try number.to_int())
}

// Fails unless each premium has a row in this list's tables that no other amount is meant for.
pub fn check(fixed: [Fixed], for_sale: [Apartment]) {
  claim succeeds == are_usable(fixed, for_sale)

  for at, later in fixed {
    if not for_sale.any(apartment => apartment.features.has(later.feature)) {
      fail unusable(later.typed, "no apartment for sale has the feature \"{later.feature}\"")
    }

    for earlier in fixed[..at] {
      if earlier.amount != later.amount
          and features.are_inseparable(for_sale, earlier.feature, later.feature) {
        fail clash(earlier, later, "these features are always together, so they share one premium")
      }
    }
  }
}

fn unusable(typed: Str, reason: Str) -> Unusable {
  Unusable { problem: "--premium {typed}: {reason}" }
}

fn clash(earlier: Fixed, later: Fixed, reason: Str) -> Unusable {
  unusable("{earlier.typed} and --premium {later.typed}", reason)
}

// Inseparable features share one premium, so fixing any of them fixes it for the whole group.
pub fn amount_for(group: [Text], fixed: [Fixed]) -> Money? {
  Money((try fixed.first_where(each => group.has(each.feature))).amount)
}
