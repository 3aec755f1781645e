// Finds the parts of the tables that the list doesn't establish, so that nobody trusts them
// blindly.
import unicode
import ./apartments { Apartment, PriceList }
import ./linear { Equation, Solver }
import ./money { Money }
import ./tables { FeaturePremium, Tables }
import ./typos

// Returns a sentence for each doubt. `fitting` has the apartments that the tables price exactly.
pub fn find(tables: Tables, fitting: PriceList) -> List<Text> {
  rows = fitting.values()
  unsettled_amounts(tables, fitting) + odd_amounts(tables, rows) + misspellings(tables, rows)
}

fn unsettled_amounts(tables: Tables, fitting: PriceList) -> List<Text> {
  names = amount_names(tables)
  units = fitting.keys()
  equations = fitting.values().map(apartment => equation_for(tables, apartment))
  var solver = Solver.new(names.size), accepted = List<Int>(), doubts = List<Text>()
  for index, equation in equations {
    if solver.accept(equation) { accepted.push(index) }
  }

  // Amounts that can move together without changing any price could have been split another way.
  for direction in solver.free() {
    moving = direction.map(((unknown, _)) => names[unknown])
    doubts.push(
      if moving is [only] {
        "No price that fits the pattern shows the amount for {only}."
      } else {
        "The list can't separate the amounts for {moving.join(", ")}. Another split would fit too."
      }
    )
  }

  // If one price can change and the tables follow it without missing any other, nothing checks it.
  var unchecked = List<Text>()
  for at, direction in solver.releases() {
    rates = linear.dense(direction, names.size)
    if equations.count(equation => equation.total(rates) != 0) == 1 {
      unchecked.push(units[accepted[at]])
    }
  }

  if not unchecked.is_empty() {
    doubts.push(
      "An amount rests on one price alone, so a typing error would go unseen in: {unchecked.join(", ")}."
    )
  }

  doubts
}

fn odd_amounts(tables: Tables, fitting: [Apartment]) -> List<Text> {
  var doubts = List<Text>()
  for extra in tables.extras {
    if extra.premium != 0 and fills_whole_floors(extra, fitting) {
      doubts.push(
        "The amount for {extra.name()} may be a floor premium, since every apartment on its floors has it."
      )
    }
  }

  for plan, base in tables.bases {
    if base <= 0 { doubts.push("The base for plan {plan} isn't above zero.") }
  }

  doubts
}

// Features go first, which makes the solver blame each tangle on a feature where it can. The lowest
// band is left out, since it's always 0.
fn amount_names(tables: Tables) -> List<Text> {
  var names = tables.extras.map(extra => extra.name())
  for index, band in tables.bands.list {
    if index > 0 { names.push("floor band {band.name()}") }
  }

  names + tables.bases.map((plan, _) => "plan {plan}")
}

fn equation_for(tables: Tables, apartment: Apartment) -> Equation {
  var used = tables.extras.map(extra => extra.applies_to(apartment))
  for index, band in tables.bands.list {
    if index > 0 { used.push(band.covers(apartment.floor)) }
  }

  used.append(tables.bases.map((plan, _) => plan == apartment.plan))
  Equation { plus: List.filled_by(used.size, unknown => unknown).filter(unknown => used[unknown]) }
}

fn fills_whole_floors(extra: FeaturePremium, fitting: [Apartment]) -> Bool {
  floors = Set.of(fitting.filter(each => extra.applies_to(each)).map(each => each.floor))
  not floors.is_empty() and fitting.all(each => extra.applies_to(each) == floors.has(each.floor))
}

data Entry { name: Text, amount: Money, uses: Int }

fn misspellings(tables: Tables, fitting: [Apartment]) -> List<Text> {
  plans = tables.bases.map((plan, base) => {
    Entry { name: plan, amount: base, uses: fitting.count(each => each.plan == plan) }
  })

  extras = tables.extras.map(extra => {
    Entry {
      name: extra.name(),
      amount: extra.premium,
      uses: fitting.count(each => extra.applies_to(each)),
    }
  })

  lookalikes("plan", plans) + lookalikes("feature", extras)
}

fn lookalikes(kind: Str, entries: [Entry]) -> List<Text> {
  entries.filter_map(rare => {
    common = try entries.first_where(other => is_misspelling(rare, other))
    "The {kind} \"{rare.name}\" may be a typing error for \"{common.name}\", which costs the same."
  })
}

// Short names such as A1 and A2 are alike on purpose, so they may differ only in case.
fn is_misspelling(rare: Entry, common: Entry) -> Bool {
  if rare.uses > 2 or rare.uses >= common.uses or rare.amount != common.amount { return false }
  typed = unicode.name_key(rare.name).char_list()
  meant = unicode.name_key(common.name).char_list()
  typed == meant or (typed.size >= 4 and typos.one_keystroke(typed, meant) is not none)
}
