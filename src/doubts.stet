// Finds the parts of the tables that the list doesn't establish, so that nobody trusts them
// blindly.
import unicode
import ./apartments { Apartment, PriceList }
import ./linear { Direction, Equation, Solver }
import ./money { Money }
import ./splits { Evidence }
import ./tables { BandSet, PremiumRow, Tables }
import ./typos

// Returns a sentence for each doubt. `fitting` has the apartments that the tables price exactly.
pub fn find(tables: Tables, fitting: PriceList) -> List<Text> {
  rows = fitting.values()
  unsettled_amounts(tables, fitting) + odd_amounts(tables, rows) + misspellings(tables, rows)
}

// A fixed premium is known, so the list doesn't have to establish it.
fn inferred_rows(tables: Tables) -> List<PremiumRow> {
  tables.premium_rows().filter(row => not row.extra.is_fixed)
}

fn unsettled_amounts(tables: Tables, fitting: PriceList) -> List<Text> {
  amounts = Amounts {
    premiums: inferred_rows(tables),
    sets: tables.band_sets(),
    plans: tables.bases.keys(),
  }

  names = amounts.names()
  units = fitting.keys()
  equations = fitting.values().map(apartment => amounts.equation_for(apartment))
  var solver = Solver.new(names.size), accepted = List<Int>(), doubts = List<Text>()
  for index, equation in equations {
    if solver.accept(equation) { accepted.push(index) }
  }

  // Amounts that can move together without changing any price could have been split another way.
  for direction in solver.free() {
    moving = direction.map(((unknown, _)) => names[unknown])
    doubts.push(
      if moving is [only] {
        "No price that fits the pattern shows the amount for {only}."
      } else {
        "The list can't separate the amounts for {moving.join(", ")}. Another split would fit too."
      }
    )
  }

  var releases = Map<Int, Direction>()
  for at, direction in solver.releases() { releases[accepted[at]] = direction }
  evidence = Evidence { apartments: fitting.values(), equations, unknowns: names.size, releases }
  doubts.append(possible_bands(amounts, tables, evidence))

  // If one price can change and the tables follow it without missing any other, nothing checks it.
  var unchecked = List<Text>()
  for index, direction in releases {
    rates = linear.dense(direction, names.size)
    if equations.count(equation => equation.total(rates) != 0) == 1 { unchecked.push(units[index]) }
  }

  if not unchecked.is_empty() {
    doubts.push(
      "An amount rests on one price alone, so a typing error would go unseen in: {unchecked.join(", ")}."
    )
  }

  doubts
}

fn possible_bands(amounts: Amounts, tables: Tables, evidence: Evidence) -> List<Text> {
  names = amounts.names()
  first_plan = names.size - amounts.plans.size
  var doubts = List<Text>()
  for set in amounts.sets {
    for split in evidence.splits(set) {
      // A premium that's in doubt by itself has its own sentence.
      premiums = split.moving.filter_map(unknown => amounts.premiums.get(unknown))
      is_said = split.moving.all(unknown => unknown < first_plan)
        and premiums is [only]
        and may_be_floor_premium(only, tables, evidence.apartments)
      if is_said { continue }

      moving = split.moving.map(unknown => names[unknown]).join(", ")
      start = set.users.label("floor {split.floor}")
      doubts.push(
        "The list can't separate the amounts for {moving} from a new band at {start}. Another split would fit too."
      )
    }
  }

  doubts
}

fn odd_amounts(tables: Tables, fitting: [Apartment]) -> List<Text> {
  var doubts = List<Text>()
  for row in inferred_rows(tables) {
    if may_be_floor_premium(row, tables, fitting) {
      doubts.push(
        "The amount for {row.name()} may be a floor premium, since every apartment on its floors has it."
      )
    }
  }

  for plan, base in tables.bases {
    if base <= 0 { doubts.push("The base for plan {plan} isn't above zero.") }
  }

  doubts
}

// Features go first, which makes the solver blame each tangle on a feature where it can. The lowest
// band of each set is left out, since it's always 0.
data Amounts { premiums: List<PremiumRow>, sets: List<BandSet>, plans: List<Text> }

fn Amounts.names(self) -> List<Text> {
  var names = @premiums.map(row => row.name())
  for set in @sets {
    for index, band in set.bands.list {
      if index > 0 { names.push(set.users.label("floor band {band.name()}")) }
    }
  }

  names + @plans.map(plan => "plan {plan}")
}

fn Amounts.equation_for(self, apartment: Apartment) -> Equation {
  var used = @premiums.map(row => row.applies_to(apartment))
  for set in @sets {
    is_user = set.users.has(apartment.plan)
    for index, band in set.bands.list {
      if index > 0 { used.push(is_user and band.covers(apartment.floor)) }
    }
  }

  used.append(@plans.map(plan => plan == apartment.plan))
  Equation { plus: List.filled_by(used.size, unknown => unknown).filter(unknown => used[unknown]) }
}

fn may_be_floor_premium(row: PremiumRow, tables: Tables, fitting: [Apartment]) -> Bool {
  row.premium != 0 and fills_whole_floors(row, tables, fitting)
}

fn fills_whole_floors(row: PremiumRow, tables: Tables, fitting: [Apartment]) -> Bool {
  floors = Set.of(fitting.filter(each => row.applies_to(each)).map(each => floor_of(each, tables)))
  not floors.is_empty()
    and fitting.all(each => row.extra.applies_to(each) or not floors.has(floor_of(each, tables)))
}

// A plan with its own bands has its floors to itself.
fn floor_of(apartment: Apartment, tables: Tables) -> (Int, Text?) {
  (apartment.floor, if tables.own_bands.has(apartment.plan) { apartment.plan } else { none })
}

// A plan or a feature, and the apartments that have it and fit.
data Entry { name: Text, amount: Money, users: List<Apartment> }

fn misspellings(tables: Tables, fitting: [Apartment]) -> List<Text> {
  plans = tables.bases.map((plan, base) => {
    Entry { name: plan, amount: base, users: fitting.filter(each => each.plan == plan) }
  })

  extras = tables.extras.map(extra => {
    Entry {
      name: extra.name(),
      amount: extra.premium,
      users: fitting.filter(each => extra.applies_to(each)),
    }
  })

  lookalikes("plan", plans, (apartment, _, common) => {
    tables.price(Apartment { ..apartment, plan: plans[common].name }) == apartment.price
  })
    + lookalikes("feature", extras, (apartment, rare, common) => {
      tables.extras[rare].premium_for(apartment.plan)
        == tables.extras[common].premium_for(apartment.plan)
    })
}

// `costs_the_same` says whether an apartment would keep its price with the second entry in place of
// the first.
fn lookalikes(
  kind: Str,
  entries: [Entry],
  costs_the_same: fn(Apartment, Int, Int) -> Bool,
) -> List<Text> {
  var doubts = List<Text>()
  for at, rare in entries {
    if rare.users.size > 2 { continue }
    for other, common in entries {
      if rare.users.size >= common.users.size { continue }
      is_same_amount = if rare.users.is_empty() {
        rare.amount == common.amount
      } else {
        rare.users.all(each => costs_the_same(each, at, other))
      }

      if is_same_amount and is_misspelling(rare.name, common.name) {
        doubts.push(
          "The {kind} \"{rare.name}\" may be a typing error for \"{common.name}\", which costs the same."
        )
        break
      }
    }
  }

  doubts
}

// Short names such as A1 and A2 are alike on purpose, so they may differ only in case.
fn is_misspelling(rare: Str, common: Str) -> Bool {
  typed = unicode.name_key(rare).char_list()
  meant = unicode.name_key(common).char_list()
  typed == meant or (typed.size >= 4 and typos.one_keystroke(typed, meant) is not none)
}
