// Turns an estimate into the simplest account of the list that it can find. Every exception, new
// band and premium has a cost, and the amounts are moved for as long as that lowers the total.
part wander

import random
import ./apartments { Apartment }
import ./bands { Bands }
import ./linear { Adder, Direction, Equation, Solver, Sparse, Vector }
import ./model { Model }
import ./modular { Residue }
import ./tables { Tables }
import ./typos

// What a goal asks for, and what it costs if its left side is too high or too low.
table Kind           | if_over: Int | if_under: Int {
  // The tables give an apartment its price.
  price              | 30           | 30
  // This is less than anything else, so a stray digit doesn't earn a band or a premium.
  out_of_scale_price | 8            | 8
  // A floor that stands out from those on both sides makes a rise and a drop, for 55. So one odd
  // price there is an exception, but two that agree make a band.
  same_band          | 20           | 35
  // A discount is over twice a premium, so the cheapest of several aspects costs nothing.
  no_premium         | 10           | 22
  // A plan has the shared premium, or the shared bands. One odd price stays an exception, but two
  // that agree can earn their plan its own.
  sharing            | 35           | 35
}

fn Kind.cost(self, actual: Int, wanted: Int) -> Int {
  if actual == wanted { 0 } else if actual < wanted { @if_under } else { @if_over }
}

fn Kind.least(self) -> Int { min(@if_over, @if_under) }

fn Kind.is_price(self) -> Bool { self is :price | :out_of_scale_price }

// An equation that we'd like to hold.
data Goal { equation: Equation, kind: Kind }

fn Goal.cost(self, shortfall: Residue) -> Int {
  @kind.cost(actual: 0, wanted: modular.to_int(shortfall))
}

fn Goal.is_met(self, values: Vector) -> Bool { @equation.shortfall(values) == 0 }

// A cost, and then for each amount that a plan could share, whether it has its own. Those are in
// order of precedence, so the lowest score also settles which plan keeps a shared amount.
pub type Score = (Int, List<Bool>)

// The search ends after this many rounds in a row that find nothing better.
const patience = 6
const distances_tried = 8

pub type Search {
  goals: List<Goal>,
  prices: Size,
  plans: Size,
  premiums: Size,  // how many shared premiums there are to find
  // for each unknown, the goals that it's in, and its sign there
  terms: List<Sparse>,
  largest_amount: Int,
  has_own_bands: List<Bool>,  // for each plan, in order of precedence
}

pub fn Search.new(model: Model) -> Search {
  typical = typical_prices(model.apartments)
  var goals = List<Goal>()
  for index, equation in model.price_equations() {
    apartment = model.apartments[index]
    is_wild = typos.is_out_of_scale(apartment.price.units, typical[apartment.plan])
    goals.push(Goal { equation, kind: if is_wild { :out_of_scale_price } else { :price } })
  }

  for equation in model.same_band_equations() { goals.push(Goal { equation, kind: :same_band }) }
  for equation in model.no_premium_equations() { goals.push(Goal { equation, kind: :no_premium }) }
  for equation in model.shared_premium_equations() { goals.push(Goal { equation, kind: :sharing }) }

  plans = model.plans_by_precedence()
  terms = terms_of(goals, model.unknowns())
  Search {
    goals,
    prices: model.apartments.size,
    plans: plans.size,
    premiums: model.fixed.count(amount => amount is none),
    terms,
    largest_amount: model.largest_amount(),
    has_own_bands: plans.map(alike => model.has_own_bands(alike[0].plan)),
  }
}

fn terms_of(goals: [Goal], unknowns: Size) -> List<Sparse> {
  var terms = List.filled(unknowns, Sparse())
  for index, goal in goals {
    for unknown in goal.equation.plus { terms[unknown].push((index, 1)) }
    for unknown in goal.equation.minus { terms[unknown].push((index, modular.of(-1))) }
  }

  terms
}

// Each plan's median price. Of two middle prices it takes the one that's nearer the whole tower's,
// since a plan may have just two apartments, one of which is mistyped.
fn typical_prices(apartments: [Apartment]) -> Map<Text, Int> {
  var typical = Map<Text, Int>()
  if apartments.is_empty() { return typical }
  (overall, _) = middle_prices(apartments)
  for plan, alike in apartments.group_by(each => each.plan) {
    (low, high) = middle_prices(alike)
    is_low_nearer = i128(low) * i128(high) >= i128(overall) * i128(overall)
    typical[plan] = if is_low_nearer { low } else { high }
  }

  typical
}

fn middle_prices(apartments: [Apartment]) -> (Int, Int) {
  prices = apartments.map(each => each.price.units).sorted()
  (prices[(prices.size - 1) / 2], prices[prices.size / 2])
}

pub fn Search.cost(self, values: Vector) -> Int {
  @goals.sum(goal => goal.cost(goal.equation.shortfall(values)))
    + Kind.sharing.least() * @has_own_bands.count(has => has)
}

// Roughly the part of the cost that depends on one plan's amounts, given that plan's apartments.
// It counts a price that's out of scale like any other. It only compares two drafts of one plan's
// amounts, and both nearly always miss such a price, so its count cancels out. The drafts that it
// leads to are then judged by their full score.
pub fn plan_cost(tables: Tables, alike: [Apartment]) -> Int {
  plan = alike[0].plan
  own_cost = Kind.sharing.least()
  Kind.price.least() * tables.misses(alike)
    + own_cost * tables.extras.count(extra => extra.own.has(plan))
    + steps_cost(tables.bands)
    + (tables.own_bands.get(plan).map(bands => own_cost + steps_cost(bands)) else 0)
}

fn steps_cost(bands: Bands) -> Int {
  var cost = 0
  for upper in 1..bands.list.size {
    below = bands.list[upper - 1].premium.units
    cost += Kind.same_band.cost(actual: bands.list[upper].premium.units, wanted: below)
  }

  cost
}

pub fn Search.score(self, values: Vector) -> Score {
  sharing = @goals.filter(goal => goal.kind == :sharing)
  (@cost(values), @has_own_bands + sharing.map(goal => not goal.is_met(values)))
}

pub fn Search.improve(self, edit values: Vector, edit rng: random.Rng) {
  var shortfalls = @goals.map(goal => goal.equation.shortfall(values))
  var idle_rounds = 0, adder = Adder.new(@goals.size)
  while idle_rounds < patience {
    idle_rounds += 1
    for direction in @directions(shortfalls, edit rng) {
      for (unknown, rate) in direction { adder.add(@terms[unknown], rate) }
      slopes = adder.take_sum()
      if not @may_gain(shortfalls, slopes) { continue }
      distance = @best_distance(values, direction, shortfalls, slopes) else continue
      linear.advance(edit values, direction, distance)
      linear.advance(edit shortfalls, slopes, modular.subtract(0, distance))
      idle_rounds = 0
    }
  }
}

// A move gives up each goal that it affects and that's met, which mostly outweighs all the others.
fn Search.may_gain(self, shortfalls: Vector, slopes: Sparse) -> Bool {
  0 <= slopes.sum(((index, _)) => {
    shortfall = shortfalls[index]
    if shortfall == 0 { -@goals[index].kind.least() } else { @goals[index].cost(shortfall) }
  })
}

// Picks at random just enough of the goals that are met to fix the amounts, and returns the ways
// to give up one of those and keep the rest. Such a move changes every amount that depends on it.
fn Search.directions(self, shortfalls: Vector, edit rng: random.Rng) -> List<Direction> {
  var met = List.filled_by(@goals.size, index => index).filter(index => shortfalls[index] == 0)
  rng.shuffle(edit met)

  // With sharing and the cheap goals first, whole bands move, and for all the plans at once.
  // Otherwise it's mostly single floors, and one plan's premiums.
  if rng.chance(0.5) {
    met.sort_by_int(index => {
      kind = @goals[index].kind
      if kind == :sharing { 0 } else { kind.if_over }
    })
  }

  var solver = Solver.new(@terms.size)
  for index in met { solver.accept(@goals[index].equation) }
  solver.free() + solver.releases()
}

// Returns how far to move in this direction, or none if nothing there is better.
fn Search.best_distance(
  self,
  values: Vector,
  direction: Direction,
  shortfalls: Vector,
  slopes: Sparse,
) -> Residue? {
  // Each goal that the move affects is met at exactly one distance.
  var affected = slopes.map(((index, slope)) => (index, shortfalls[index], slope))
  affected.sort_by_int(((index, _, _)) => index)
  var savings = Map<Residue, Int>(), at_stake = 0
  for (index, shortfall, slope) in affected {
    savings.get_or_insert(modular.divide(shortfall, slope), 0) += @goals[index].kind.least()
    at_stake += @goals[index].kind.least()
  }

  var best: Residue? = none, best_score = @score_at(affected, 0)
  promising = savings.entry_list()
    .filter(entry => entry.key != 0 and at_stake - entry.value <= best_score.0)
    .sorted_by(entry => -entry.value)

  for entry in promising.first_items(distances_tried) {
    distance = entry.key
    score = @score_at(affected, distance)
    if score < best_score and @stays_in_range(values, direction, distance) {
      best = distance
      best_score = score
    }
  }

  best
}

// The score of just the goals that a move affects, each given by its index, shortfall and slope.
fn Search.score_at(self, affected: [(Int, Residue, Residue)], distance: Residue) -> Score {
  var cost = 0, has_own = List<Bool>()
  for (index, shortfall, slope) in affected {
    left = modular.subtract(shortfall, modular.multiply(slope, distance))
    cost += @goals[index].cost(left)
    if @goals[index].kind == :sharing { has_own.push(left != 0) }
  }

  (cost, has_own)
}

fn Search.stays_in_range(self, values: Vector, direction: Direction, distance: Residue) -> Bool {
  direction.all(((unknown, rate)) => {
    @is_in_range(modular.add(values[unknown], modular.multiply(rate, distance)))
  })
}

fn Search.is_in_range(self, amount: Residue) -> Bool {
  modular.to_int(amount).abs() <= @largest_amount
}
