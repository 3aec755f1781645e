// Solves linear equations exactly, one at a time, so that the most trusted can go first.
import random
import ./modular { Residue }

// A value for each unknown, or a direction in which those values can move.
pub type Vector = List<Residue>

// The unknowns in `plus`, less those in `minus`, add up to `target`.
pub data Equation { plus: List<Int>, minus: List<Int> = [], target: Residue = 0 }

// The left side at these values. For a direction, that's how fast the left side changes along it.
pub fn Equation.total(self, values: [Residue]) -> Residue {
  var total: Residue = 0
  for unknown in @plus { total = modular.add(total, values[unknown]) }
  for unknown in @minus { total = modular.subtract(total, values[unknown]) }
  total
}

pub fn Equation.shortfall(self, values: [Residue]) -> Residue {
  modular.subtract(@target, @total(values))
}

pub fn Equation.less(self, other: Equation) -> Equation {
  Equation {
    plus: @plus.filter(unknown => not other.plus.has(unknown)) + other.minus,
    minus: other.plus.filter(unknown => not @plus.has(unknown)) + @minus,
    target: modular.subtract(@target, other.target),
  }
}

pub fn advance(edit values: [Residue], direction: [Residue], distance: Residue) {
  if distance == 0 { return }
  for unknown, rate in direction {
    if rate != 0 {
      values[unknown] = modular.add(values[unknown], modular.multiply(rate, distance))
    }
  }
}

pub type Solver {
  // These satisfy every equation that was accepted.
  pub readonly values: Vector,
  // The directions in which the values can move without breaking any of those.
  pub readonly free: List<Vector>,
  // For each of those equations in turn, a direction that breaks it and none of the others.
  pub readonly releases: List<Vector> = [],
}

pub fn Solver.new(unknowns: Size) -> Solver {
  var free = List.filled(unknowns, Vector.filled(unknowns, 0))
  for unknown, edit direction in free { direction[unknown] = 1 }
  Solver { values: Vector.filled(unknowns, 0), free }
}

// Returns false and changes nothing if the earlier equations imply this one or contradict it.
pub fn Solver.accept(edit self, equation: Equation) -> ignorable Bool {
  at = @free.find_last_where(direction => equation.total(direction) != 0) else return false
  pivot = @free.remove(at)
  slope = equation.total(pivot)
  for edit direction in @free { cancel(edit direction, equation, pivot, slope) }
  for edit direction in @releases { cancel(edit direction, equation, pivot, slope) }
  advance(edit @values, pivot, modular.divide(equation.shortfall(@values), slope))
  @releases.push(pivot)
  true
}

// Tilts a direction by some of the pivot, so that moving along it no longer affects the equation.
fn cancel(edit direction: Vector, equation: Equation, pivot: Vector, slope: Residue) {
  excess = equation.total(direction)
  if excess == 0 { return }
  advance(edit direction, pivot, modular.divide(modular.subtract(0, excess), slope))
}

// A random mix of the free directions. Two equations have the same total along it when they're
// about the same unsettled amounts, and otherwise almost never. It's 0 for one that's settled.
pub fn Solver.fingerprint(self, edit rng: random.Rng) -> Vector {
  var mix = Vector.filled(@values.size, 0)
  for direction in @free {
    advance(edit mix, direction, modular.of(Int.wrap(rng.next())))
  }

  mix
}
