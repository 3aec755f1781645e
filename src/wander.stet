// In a small list with many features, wrong amounts fit nearly as many prices as the right ones,
// and no single move from them is better. But any set of goals that fixes the amounts gives the
// right ones, so long as the pattern meets them all. So this wanders at random among such sets,
// for better or worse, and from each it looks one swap ahead.
part of simplify

import ./tableau { Tableau }

// In trials, wandering only improved on tables with under two fitting prices for each amount, and
// hardly ever in a list of more than this many.
const ample_prices_per_amount = 3
const most_prices = 200

// This counts the slopes that are looked at, and comes to about half a second.
const work_limit = 20_000_000
const work_per_step = 200

// How readily a floor is held to the band below, where a price is held with a weight of 1. A list
// may have more bands than odd prices or far fewer, so each of these gets a share of the steps.
const band_weights: List<F64> = [0.2, 1.0, 0.04]

// Hardly any feature is free, and hardly any price that's out of scale fits.
const unlikely_weight = 0.001

fn Kind.weight(self, band_weight: F64) -> F64 {
  match self {
    :price | :sharing => 1.0
    :same_band => band_weight
    :no_premium | :out_of_scale_price => unlikely_weight
  }
}

// Returns the same values, unless it finds some that cost less.
pub fn Search.wander(self, take values: Vector) -> Vector {
  if @prices > most_prices or @is_well_supported(values) { return values }
  var rng = random.new(0)
  equations = @goals.map(goal => goal.equation)
  met_first =
    List.filled_by(@goals.size, index => index).sorted_by(index => not @goals[index].is_met(values))
  var tableau = Tableau.new(equations, met_first, @terms.size), lowest = @cost(values)
  for band_weight in band_weights {
    weights = @goals.map(goal => goal.kind.weight(band_weight))
    for _ in 0..@steps_for(tableau) / band_weights.size {
      if @cheaper_neighbor(tableau, lowest) is some(better) {
        values = better
        @improve(edit values, edit rng)
        if @is_well_supported(values) { return values }
        lowest = @cost(values)
      }

      swap_at_random(edit tableau, weights, edit rng)
    }
  }

  values
}

fn Search.is_well_supported(self, values: Vector) -> Bool {
  fitting = @goals.count(goal => goal.kind.is_price() and goal.is_met(values))
  bands_and_premiums = @goals.count(goal => not goal.kind.is_price() and not goal.is_met(values))
  fitting >= ample_prices_per_amount * (@plans + bands_and_premiums)
}

// Each premium roughly doubles the steps that it takes, so a list with few is soon done.
fn Search.steps_for(self, tableau: Tableau) -> Int {
  affordable = work_limit / (tableau.held.size * tableau.loose.size + work_per_step)
  min(16 << min(@premiums, 16), affordable)
}

fn swap_at_random(edit tableau: Tableau, weights: [F64], edit rng: random.Rng) {
  held_at = rng.below(tableau.held.size)
  chances = List.filled_by(tableau.loose.size, at => {
    if tableau.slopes[held_at][at] == 0 { 0.0 } else { weights[tableau.loose[at]] }
  })

  // No other goal can stand in for the only price of a plan, for example.
  if rng.weighted(chances) is some(loose_at) { tableau.swap(held_at, loose_at) }
}

// Looks for values that cost less than `to_beat`, and give up just one of the goals that are held.
fn Search.cheaper_neighbor(self, tableau: Tableau, to_beat: Int) -> Vector? {
  costs = tableau.loose.map(index => @goals[index].kind.least())
  per_shortfall = modular.inverses(tableau.shortfalls)
  var unmet = 0, savings = Map<Residue, Int>()
  for at, shortfall in tableau.shortfalls {
    if shortfall != 0 { unmet += costs[at] }
  }

  for held_at, slopes in tableau.slopes {
    // Goals are met at the same distance if they have the same ratio of slope to shortfall.
    var at_stake = unmet + @goals[tableau.held[held_at]].kind.least(), best = (0, 0)
    savings.clear()
    for at, slope in slopes {
      if slope == 0 { continue }
      if tableau.shortfalls[at] == 0 {
        at_stake += costs[at]
      } else {
        edit saving = savings.get_or_insert(modular.multiply(slope, per_shortfall[at]), 0)
        saving += costs[at]
        if saving > best.0 { best = (saving, at) }
      }
    }

    (saving, loose_at) = best
    if saving == 0 or at_stake - saving >= to_beat { continue }
    if @values_if_cheaper(tableau, held_at, loose_at, to_beat) is some(values) { return values }
  }

  none
}

// The values after this swap. Most are fractions, so the quickest tests come first.
fn Search.values_if_cheaper(
  self,
  tableau: Tableau,
  held_at: Int,
  loose_at: Int,
  to_beat: Int,
) -> Vector? {
  slopes = tableau.slopes[held_at]
  distance = modular.divide(tableau.shortfalls[loose_at], slopes[loose_at])
  if not @is_in_range(distance) { return none }

  var affected =
    List.filled_by(slopes.size, at => (tableau.loose[at], tableau.shortfalls[at], slopes[at]))
  affected.push((tableau.held[held_at], 0, 1))
  if @score_at(affected, distance).0 >= to_beat { return none }

  is_whole = affected.all(((_, shortfall, slope)) => {
    @is_in_range(modular.subtract(shortfall, modular.multiply(slope, distance)))
  })

  if not is_whole { return none }

  var solver = Solver.new(@terms.size)
  for at, index in tableau.held {
    solver.accept(@goals[if at == held_at { tableau.loose[loose_at] } else { index }].equation)
  }

  if solver.values.all(value => @is_in_range(value)) { solver.values } else { none }
}
