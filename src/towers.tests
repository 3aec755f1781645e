// Builds price lists from known tables, for the tests.
import random
import ./apartments { Apartment, PriceList }
import ./bands { Bands }
import ./fixed_premiums { Amount, Fixed }
import ./infer
import ./money { Money }
import ./sheet
import ./tables { FeaturePremium, Tables }

// Rows are "floor,plan,features,price", with ",sold" after any that are sold. Units count from 1.
pub fn list_of(rows: [Text]) -> PriceList {
  var text = "unit,floor,plan,features,price,status\n"
  for index, row in rows {
    text.add("{index + 1},{row}{if row.ends_with(",sold") { "" } else { "," }}\n")
  }

  sheet.parse(text).list
}

// Repeats each row. A price that's there at least twice is confirmed.
pub fn times(count: Size, rows: [Text]) -> List<Text> {
  rows.flat_map(row => List.filled(count, row))
}

// The summary of the tables that these rows get, and then the units that have overrides.
pub fn found(rows: [Text], fixed: [Fixed] = [], is_by_plan: Bool = false) -> (Text, Text) {
  pricing = infer.recast(list_of(rows), is_by_plan, fixed)
  (summary(pricing.tables), pricing.overrides.keys().join(" "))
}

pub fn fix(feature: Str, amount: Amount) -> Fixed {
  Fixed { typed: "{feature}={amount}", feature, amount }
}

// The tables on one line, as in "A=500 | 1..4=0 5..9=20 | corner+sea=7". A plan's own amounts
// follow the shared ones, as in "sea=7 (B 9)".
pub fn summary(tables: Tables) -> Text {
  [
    tables.bases.map((plan, base) => "{plan}={money.plain(base)}").join(" "),
    band_summary(tables.bands)
      + tables.own_bands.map((plan, bands) => " ({plan} {band_summary(bands)})").join(""),
    tables.extras.map(row => premium_summary(row)).join(" "),
  ].join(" | ").trim()
}

fn band_summary(bands: Bands) -> Text {
  bands.list.map(band => "{band.from}..{band.to}={money.plain(band.premium)}").join(" ")
}

fn premium_summary(row: FeaturePremium) -> Text {
  own = row.own.map((plan, premium) => " ({plan} {money.plain(premium)})")
  "{row.features.join("+")}={money.plain(row.premium)}{own.join("")}"
}

pub data Shape {
  floors: Int,
  stacks: Int,
  plans: Int,
  stack_features: Int = 0,  // Each of these belongs to some stacks, from a certain floor up.
  scattered_features: Int = 0,
  band_height: Int = 5,  // on average
  percent_odd: Int = 0,
  percent_tenth: Int = 0,  // These prices have lost a zero.
  percent_sold: Int = 0,
  percent_own_bands: Int = 0,  // The first plan always has the shared amounts.
  percent_own_premiums: Int = 0,
}

pub data Tower { list: PriceList, tables: Tables }

pub fn build(shape: Shape, seed: Int) -> Tower {
  var rng = random.new(seed), list = PriceList()
  tables = random_tables(shape, edit rng)
  for stack in 0..shape.stacks {
    first_floors = List.filled_by(shape.stack_features, _ => rng.below(shape.floors * 2) - 5)
    for floor in 1..=shape.floors {
      var apartment = Apartment { floor, plan: "P{stack % shape.plans}", price: 1 }
      for index, extra in tables.extras {
        has = if first_floors.get(index) is some(first) { floor >= first } else { rng.chance(0.3) }
        if has { apartment.features.extend(extra.features) }
      }

      apartment.price = tables.price(apartment) else panic("the tables cover the tower")
      apartment.is_sold = rng.below(100) < shape.percent_sold
      if apartment.is_sold or rng.below(100) < shape.percent_odd {
        apartment.price = odd_price(apartment.price, edit rng)
      } else if happens(shape.percent_tenth, edit rng) {
        apartment.price = Money.units(apartment.price.units / 10)
      }

      list["{floor}-{stack}"] = apartment
    }
  }

  Tower { list, tables }
}

fn random_tables(shape: Shape, edit rng: random.Rng) -> Tables {
  var bases = Map<Text, Money>()
  for plan in 0..shape.plans { bases["P{plan}"] = Money(rng.between(400, 1500) * 1000) }
  bands = random_bands(shape, edit rng)
  extras = List.filled_by(shape.stack_features + shape.scattered_features, index => FeaturePremium {
    features: ["f{index}"],
    premium: Money(rng.between(1, 60) * 1000),
  })

  var tables = Tables { bases, bands, extras }
  for plan in 1..shape.plans {
    if happens(shape.percent_own_bands, edit rng) {
      tables.own_bands["P{plan}"] = random_bands(shape, edit rng)
    }

    for edit extra in tables.extras {
      if happens(shape.percent_own_premiums, edit rng) {
        extra.own["P{plan}"] = extra.premium + Money(rng.between(1, 60) * 1000)
      }
    }
  }

  tables
}

fn random_bands(shape: Shape, edit rng: random.Rng) -> Bands {
  var bands = Bands.new(), premium: Money = 0
  for floor in 1..=shape.floors {
    bands.add_floor(floor, premium)
    if rng.below(shape.band_height) == 0 { premium += Money(rng.between(1, 8) * 2500) }
  }

  bands
}

// It draws no number for 0 percent, so a new kind of oddity leaves the other towers as they were.
fn happens(percent: Int, edit rng: random.Rng) -> Bool { percent > 0 and rng.below(100) < percent }

fn odd_price(price: Money, edit rng: random.Rng) -> Money {
  match rng.below(5) {
    0 => price * 10
    1 => price - Money(rng.between(1, 90) * 1000)
    else => price + Money(rng.between(1, 90) * 1000)
  }
}
