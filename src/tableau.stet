// Holds just enough equations to fix the unknowns, and knows how far off that leaves the others,
// which are loose. Swapping a held one for a loose one is much quicker than solving them afresh.
import ./linear { Equation, Solver, Vector }
import ./modular { Residue }

pub type Tableau {
  // These have each equation's index.
  pub readonly held: List<Int>,
  pub readonly loose: List<Int>,
  pub readonly shortfalls: Vector,  // for each loose equation
  // For each held equation, how fast each loose one's left side follows its own, if the rest hold.
  pub readonly slopes: List<Vector>,
}

// Goes through the equations in this order, and holds each that the earlier ones leave open.
pub fn Tableau.new(equations: [Equation], order: [Int], unknowns: Size) -> Tableau {
  var solver = Solver.new(unknowns), held = List<Int>(), loose = List<Int>()
  for index in order {
    if solver.accept(equations[index]) { held.push(index) } else { loose.push(index) }
  }

  var slopes = List<Vector>()
  for at, direction in solver.releases() {
    rates = linear.dense(direction, unknowns)
    per_slope = modular.divide(1, equations[held[at]].total(rates))
    slopes.push(loose.map(index => modular.multiply(equations[index].total(rates), per_slope)))
  }

  shortfalls = loose.map(index => equations[index].shortfall(solver.values))
  Tableau { held, loose, shortfalls, slopes }
}

// The equations at these positions change places. The slope between them mustn't be 0.
pub fn Tableau.swap(edit self, held_at: Int, loose_at: Int) {
  per_slope = modular.divide(1, @slopes[held_at][loose_at])
  var pivot = @slopes[held_at].map(slope => modular.multiply(slope, per_slope))
  pivot[loose_at] = per_slope
  for edit row in @slopes { eliminate(edit row, pivot, loose_at) }
  eliminate(edit @shortfalls, pivot, loose_at)
  @slopes[held_at] = pivot
  swap(edit @held[held_at], edit @loose[loose_at])
}

fn eliminate(edit row: [Residue], pivot: [Residue], loose_at: Int) {
  times = replace(edit row[loose_at], 0)
  if times == 0 { return }
  for at, edit each in row {
    each = modular.subtract(each, modular.multiply(pivot[at], times))
  }
}
