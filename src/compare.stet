// Estimates the amounts by comparing similar apartments. Two that differ only in a sea view vote
// for their price gap as its premium. Once that's settled, a pair that differs in the sea view and
// one other thing can vote on that thing, and so on, so the best supported amounts are settled
// first.
import random
import ./linear { Equation, Solver, Vector }
import ./model { Model }
import ./modular { Residue }

// How many of the next most similar apartments each one is compared with.
const floor_neighbors = 7
const stack_neighbors = 2

// What a comparison says: a fingerprint of the unsettled amounts that it's about, and their sum.
type Vote = (Residue, Residue)

// `rng` decides between comparisons that are equally well supported.
pub fn estimate(model: Model, edit rng: random.Rng) -> Vector {
  var solver = Solver.new(model.unknowns()), voters = comparisons(model)
  rng.shuffle(edit voters)
  while not solver.is_settled() {
    fingerprint = solver.fingerprint(edit rng)
    voters.retain(voter => voter.total(fingerprint) != 0)
    for winner in winners(voters.map(voter => vote(voter, fingerprint, solver.values))) {
      solver.accept(voters[winner])
    }
  }

  model.without_absurd_amounts(solver.values)
}

// Besides the pairs, each price votes by itself, and so does the simplest guess at each premium.
// Those alone would settle every unknown.
fn comparisons(model: Model) -> List<Equation> {
  prices = model.price_equations()
  by_floor = List.filled_by(prices.size, index => index)
  by_stack = by_floor.sorted_by(i => (model.apartments[i].plan, model.apartments[i].features))
  pairs(prices, by_floor, floor_neighbors)
    + pairs(prices, by_stack, stack_neighbors)
    + model.next_floor_equations()
    + prices
    + model.same_band_equations()
    + model.no_premium_equations()
    + model.shared_premium_equations()
}

fn pairs(prices: [Equation], order: [Int], neighbors: Int) -> List<Equation> {
  var found = List<Equation>()
  for at, first in order {
    for second in order[at + 1..].first_items(neighbors) {
      found.push(prices[second].less(prices[first]))
    }
  }

  found
}

fn vote(voter: Equation, fingerprint: Vector, values: Vector) -> Vote {
  subject = voter.total(fingerprint)
  amount = voter.shortfall(values)

  // Comparing two apartments the other way round says the same thing.
  if modular.to_int(subject) > 0 { return (subject, amount) }
  (modular.subtract(0, subject), modular.subtract(0, amount))
}

// Returns one voter for each vote that has over half the support of the strongest, strongest first.
fn winners(votes: [Vote]) -> List<Int> {
  var tally = Map<Vote, (Int, Int)>()
  for voter, each in votes { tally.get_or_insert(each, (voter, 0)).1 += 1 }
  strongest = tally.values().map(entry => entry.1).max() else panic("each unknown has a voter")
  tally.values()
    .filter(((_, support)) => support * 2 > strongest)
    .sorted_by(((_, support)) => -support)
    .map(((voter, _)) => voter)
}
