// Breaks each price that fits down into the amounts that it pays, to see what those prices settle.
import ./apartments { Apartment, PriceList }
import ./bands { Band }
import ./linear { Direction, Equation, Solver }
import ./tables { PremiumRow, Tables, Users }

// One of the amounts in the tables that the list has to establish.
pub type Component = premium(PremiumRow) | band(Band, Users) | base(Text)

pub fn Component.name(self) -> Text {
  match self {
    :premium(row) => row.name()
    :band(band, users) => users.label("floor band {band.name()}")
    :base(plan) => "plan {plan}"
  }
}

fn Component.is_paid_by(self, apartment: Apartment) -> Bool {
  match self {
    :premium(row) => row.applies_to(apartment)
    :band(band, users) => band.covers(apartment.floor) and users.has(apartment.plan)
    :base(plan) => plan == apartment.plan
  }
}

// A fixed premium is known, so the list doesn't have to establish it.
pub fn inferred_rows(tables: Tables) -> List<PremiumRow> {
  tables.premium_rows().filter(row => not row.extra.is_fixed)
}

// Features go first, which makes the solver blame each tangle on a feature where it can.
fn components_of(tables: Tables) -> List<Component> {
  var components = inferred_rows(tables).map(row => Component.premium(row))
  for set in tables.band_sets() {
    for index, band in set.bands.list {
      if index > 0 { components.push(:band(band, set.users)) }  // The lowest band is always 0.
    }
  }

  components + tables.bases.map((plan, _) => Component.base(plan))
}

pub data Breakdown {
  components: List<Component>,  // by unknown
  // These three have an entry for each price that fits.
  units: List<Text>,
  apartments: List<Apartment>,
  equations: List<Equation>,
  // The ways to move the amounts that change none of the prices.
  free: List<Direction>,
  // Some of the prices are enough to fix the amounts. By index, each of those has a way to move the
  // amounts that changes it and none of the rest of them.
  releases: Map<Int, Direction>,
}

pub fn Breakdown.new(tables: Tables, fitting: PriceList) -> Breakdown {
  components = components_of(tables)
  unknowns = List.filled_by(components.size, unknown => unknown)
  equations = fitting.map((_, apartment) => Equation {
    plus: unknowns.filter(unknown => components[unknown].is_paid_by(apartment)),
  })

  var solver = Solver.new(components.size), accepted = List<Int>()
  for index, equation in equations {
    if solver.accept(equation) { accepted.push(index) }
  }

  var releases = Map<Int, Direction>()
  for at, direction in solver.releases() { releases[accepted[at]] = direction }
  Breakdown {
    components,
    units: fitting.keys(),
    apartments: fitting.values(),
    equations,
    free: solver.free(),
    releases,
  }
}
