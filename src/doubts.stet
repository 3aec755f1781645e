// Finds the parts of the tables that the list doesn't establish, so that nobody trusts them
// blindly.
import unicode
import ./apartments { Apartment, PriceList }
import ./breakdown { Breakdown, Component, inferred_rows }
import ./linear
import ./money { Money }
import ./splits
import ./tables { PremiumRow, Tables }
import ./typos

// Returns a sentence for each doubt. `fitting` has the apartments that the tables price exactly.
pub fn find(tables: Tables, fitting: PriceList) -> List<Text> {
  prices = Breakdown.new(tables, fitting)
  inseparable_amounts(prices)
    + possible_bands(tables, prices)
    + unconfirmed_prices(prices)
    + odd_amounts(tables, prices.apartments)
    + misspellings(tables, prices.apartments)
}

// Amounts that can move together without changing any price could have been split another way.
fn inseparable_amounts(prices: Breakdown) -> List<Text> {
  prices.free.map(direction => {
    moving = direction.map(((unknown, _)) => prices.components[unknown])
    if moving is [only] {
      "No price that fits the pattern shows the amount for {only.name()}."
    } else {
      cannot_separate(names_of(moving))
    }
  })
}

fn possible_bands(tables: Tables, prices: Breakdown) -> List<Text> {
  var doubts = List<Text>()
  for set in tables.band_sets() {
    for split in splits.find(prices, set) {
      // A premium that's in doubt by itself has its own sentence.
      is_said = split.moving.filter(each => each is not :band(_, _)) is [:premium(only)]
        and may_be_floor_premium(only, tables, prices.apartments)
      if is_said { continue }

      start = set.users.label("floor {split.floor}")
      doubts.push(cannot_separate("{names_of(split.moving)} from a new band at {start}"))
    }
  }

  doubts
}

fn cannot_separate(amounts: Str) -> Text {
  "The list can't separate the amounts for {amounts}. Another split would fit too."
}

fn names_of(components: [Component]) -> Text { components.map(each => each.name()).join(", ") }

// If one price can change and the tables follow it without missing any other, nothing checks it.
fn unconfirmed_prices(prices: Breakdown) -> List<Text> {
  var units = List<Text>()
  for index, direction in prices.releases {
    rates = linear.dense(direction, prices.components.size)
    if prices.equations.count(equation => equation.total(rates) != 0) == 1 {
      units.push(prices.units[index])
    }
  }

  if units.is_empty() { return [] }
  ["An amount rests on one price alone, so a typing error would go unseen in: {units.join(", ")}."]
}

fn odd_amounts(tables: Tables, fitting: [Apartment]) -> List<Text> {
  var doubts = List<Text>()
  for row in inferred_rows(tables) {
    if may_be_floor_premium(row, tables, fitting) {
      doubts.push(
        "The amount for {row.name()} may be a floor premium, since every apartment on its floors has it."
      )
    }
  }

  for plan, base in tables.bases {
    if base <= 0 { doubts.push("The base for plan {plan} isn't above zero.") }
  }

  doubts
}

fn may_be_floor_premium(row: PremiumRow, tables: Tables, fitting: [Apartment]) -> Bool {
  row.premium != 0 and fills_whole_floors(row, tables, fitting)
}

fn fills_whole_floors(row: PremiumRow, tables: Tables, fitting: [Apartment]) -> Bool {
  floors = Set.of(fitting.filter(each => row.applies_to(each)).map(each => floor_of(each, tables)))
  not floors.is_empty()
    and fitting.all(each => row.extra.applies_to(each) or not floors.has(floor_of(each, tables)))
}

// A plan with its own bands has its floors to itself.
fn floor_of(apartment: Apartment, tables: Tables) -> (Int, Text?) {
  (apartment.floor, if tables.own_bands.has(apartment.plan) { apartment.plan } else { none })
}

// A plan or a feature, and the apartments that have it and fit.
data Entry { name: Text, amount: Money, users: List<Apartment> }

fn misspellings(tables: Tables, fitting: [Apartment]) -> List<Text> {
  plans = tables.bases.map((plan, base) => {
    Entry { name: plan, amount: base, users: fitting.filter(each => each.plan == plan) }
  })

  extras = tables.extras.map(extra => {
    Entry {
      name: extra.name(),
      amount: extra.premium,
      users: fitting.filter(each => extra.applies_to(each)),
    }
  })

  lookalikes("plan", plans, (apartment, _, common) => {
    tables.price(Apartment { ..apartment, plan: plans[common].name }) == apartment.price
  })
    + lookalikes("feature", extras, (apartment, rare, common) => {
      tables.extras[rare].premium_for(apartment.plan)
        == tables.extras[common].premium_for(apartment.plan)
    })
}

// `costs_the_same` says whether an apartment would keep its price with the second entry in place of
// the first.
fn lookalikes(
  kind: Str,
  entries: [Entry],
  costs_the_same: fn(Apartment, Int, Int) -> Bool,
) -> List<Text> {
  var doubts = List<Text>()
  for at, rare in entries {
    if rare.users.size > 2 { continue }
    for other, common in entries {
      if rare.users.size >= common.users.size { continue }
      is_same_amount = if rare.users.is_empty() {
        rare.amount == common.amount
      } else {
        rare.users.all(each => costs_the_same(each, at, other))
      }

      if is_same_amount and is_misspelling(rare.name, common.name) {
        doubts.push(
          "The {kind} \"{rare.name}\" may be a typing error for \"{common.name}\", which costs the same."
        )
        break
      }
    }
  }

  doubts
}

// Short names such as A1 and A2 are alike on purpose, so they may differ only in case.
fn is_misspelling(rare: Str, common: Str) -> Bool {
  typed = unicode.name_key(rare).char_list()
  meant = unicode.name_key(common).char_list()
  typed == meant or (typed.size >= 4 and typos.one_keystroke(typed, meant) is not none)
}
