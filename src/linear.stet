// Solves linear equations exactly, one at a time, so that the most trusted can go first.
import random
import ./modular { Residue }

// A value for each unknown.
pub type Vector = List<Residue>

// The entries of a vector that aren't 0, each with its position. By plan there can be as many
// unknowns as apartments, and nearly all of a vector is 0.
pub type Sparse = List<(Int, Residue)>

// How fast each unknown moves.
pub type Direction = Sparse

// The unknowns in `plus`, less those in `minus`, add up to `target`.
pub data Equation { plus: List<Int>, minus: List<Int> = [], target: Residue = 0 }

// The left side at these values. For a direction, that's how fast the left side changes along it.
pub fn Equation.total(self, values: [Residue]) -> Residue {
  var total: Residue = 0
  for unknown in @plus { total = modular.add(total, values[unknown]) }
  for unknown in @minus { total = modular.subtract(total, values[unknown]) }
  total
}

pub fn Equation.shortfall(self, values: [Residue]) -> Residue {
  modular.subtract(@target, @total(values))
}

pub fn Equation.less(self, other: Equation) -> Equation {
  Equation {
    plus: @plus.filter(unknown => not other.plus.has(unknown)) + other.minus,
    minus: other.plus.filter(unknown => not @plus.has(unknown)) + @minus,
    target: modular.subtract(@target, other.target),
  }
}

pub fn advance(edit values: [Residue], direction: Direction, distance: Residue) {
  for (unknown, rate) in direction {
    values[unknown] = modular.add(values[unknown], modular.multiply(rate, distance))
  }
}

pub fn dense(entries: Sparse, size: Size) -> Vector {
  var vector = Vector.filled(size, 0)
  advance(edit vector, entries, 1)
  vector
}

// Adds up sparse vectors, in a time that doesn't depend on their full size.
pub type Adder { totals: Vector, used: List<Int> = [] }

pub fn Adder.new(size: Size) -> Adder { Adder { totals: Vector.filled(size, 0) } }

pub fn Adder.add(edit self, entries: Sparse, times: Residue) {
  for (at, amount) in entries {
    if @totals[at] == 0 { @used.push(at) }
    scaled = if times == 1 { amount } else { modular.multiply(amount, times) }
    @totals[at] = modular.add(@totals[at], scaled)
  }
}

// Returns the sum, in no special order, and starts again.
pub fn Adder.take_sum(edit self) -> Sparse {
  var sum = Sparse()
  sum.reserve(@used.size)
  for at in @used {
    if @totals[at] != 0 { sum.push((at, replace(edit @totals[at], 0))) }
  }

  @used.clear()
  sum
}

// It keeps as many directions as there are unknowns. Each is free until it releases an equation.
pub type Solver {
  // These satisfy every equation that was accepted.
  pub readonly values: Vector,
  // For each unknown, its rate in each direction.
  rates: List<Sparse>,
  // For each free direction, the unknowns that it may move.
  reach: List<List<Int>?>,
  released: List<Int> = [],
  adder: Adder,
}

pub fn Solver.new(unknowns: Size) -> Solver {
  Solver {
    values: Vector.filled(unknowns, 0),
    rates: List.filled_by(unknowns, unknown => Sparse.filled(1, (unknown, 1))),
    reach: List.filled_by(unknowns, unknown => some(List.filled(1, Int(unknown)))),
    adder: Adder.new(unknowns),
  }
}

pub fn Solver.is_settled(self) -> Bool { @released.size == @values.size }

// The directions in which the values can move without breaking any equation that was accepted.
pub fn Solver.free(self) -> List<Direction> {
  @directions(List.filled_by(@reach.size, at => at).filter(at => @reach[at] is not none))
}

// For each of those equations in turn, a direction that breaks it and none of the others.
pub fn Solver.releases(self) -> List<Direction> { @directions(@released) }

fn Solver.directions(self, wanted: [Int]) -> List<Direction> {
  if wanted.is_empty() { return [] }
  var all = List.filled(@values.size, Direction())
  for unknown, rates in @rates {
    for (at, rate) in rates { all[at].push((unknown, rate)) }
  }

  wanted.map(at => replace(edit all[at], []))
}

// Returns false and changes nothing if the earlier equations imply this one or contradict it.
pub fn Solver.accept(edit self, equation: Equation) -> ignorable Bool {
  if @is_settled() { return false }
  for unknown in equation.plus { @adder.add(@rates[unknown], 1) }
  for unknown in equation.minus { @adder.add(@rates[unknown], modular.of(-1)) }
  var slopes = @adder.take_sum()
  (chosen, slope) = slopes.filter(((at, _)) => @reach[at] is not none).max() else return false
  slopes.retain(((at, _)) => at != chosen)
  pivot = @release(chosen)

  // Each other direction is tilted by some of the pivot, so that it no longer affects the equation.
  per_slope = modular.divide(1, slope)
  for (unknown, rate) in pivot {
    @adder.add(@rates[unknown], 1)
    @adder.add(slopes, modular.multiply(modular.subtract(0, rate), per_slope))
    @rates[unknown] = @adder.take_sum()
  }

  for (at, _) in slopes {
    if edit @reach[at] is some(reach) { reach.extend(pivot.map(((unknown, _)) => unknown)) }
  }

  advance(edit @values, pivot, modular.multiply(equation.shortfall(@values), per_slope))
  true
}

fn Solver.release(edit self, chosen: Int) -> Direction {
  reach = @reach[chosen].take() else panic("it's free")
  @released.push(chosen)
  Set.of(reach).filter_map(unknown => {
    (unknown, (try @rates[unknown].first_where(((at, _)) => at == chosen)).1)
  })
}

// A random mix of the free directions. Two equations have the same total along it when they're
// about the same unsettled amounts, and otherwise almost never. It's 0 for one that's settled.
pub fn Solver.fingerprint(self, edit rng: random.Rng) -> Vector {
  var mix = Vector.filled(@values.size, 0)
  for direction in @free() {
    advance(edit mix, direction, modular.of(Int.wrap(rng.next())))
  }

  mix
}
