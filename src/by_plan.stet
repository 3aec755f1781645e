// Looks for simpler tables in which some plans have amounts of their own. Given the plans that have
// their own bands, the usual search finds the rest, so the work here is to choose those plans.
import random
import ./apartments { Apartment }
import ./compare
import ./linear { Vector }
import ./model { Model }
import ./money { Money }
import ./rough_fit
import ./simplify { Score, Search, plan_cost }
import ./tables { Tables }

// A round ends when this many drafts, for each unit of effort, have led to nothing better.
const drafts_tried = 8

// A small list says less about each plan and is quick to search, so it gets more rounds and drafts.
table effort_for(apartments: Size) -> Int {
  0..=300   => 3
  301..=800 => 2
  else      => 1
}

data Found { tables: Tables, score: Score }

data Tower {
  model: Model,
  plans: List<List<Apartment>>,  // each plan's apartments, in order of precedence
  effort: Int,
}

// The search goes on from the best of `starts`, such as the tables with every amount shared.
pub fn simplest(model: Model, starts: [Tables]) -> Tables {
  claim model.is_served_by(result)

  tower = Tower {
    model,
    plans: model.plans_by_precedence(),
    effort: effort_for(model.apartments.size),
  }

  var rng = random.new(0)
  explored = starts.map(tables => tower.explore(tables, edit rng))
  var best = explored.min_by(found => found.score) else panic("there was a start")
  for _ in 0..tower.effort {
    // These show which bands each plan would have by itself.
    apart = tower.explore(tower.unshared(best.tables), edit rng).tables
    var drafts = tower.regroupings(apart) + tower.neighbors(best.tables, apart, edit rng)
    while tower.first_better(drafts, best.score, edit rng) is some(better) {
      best = better
      drafts = tower.neighbors(best.tables, apart, edit rng)
    }

    best = tower.explore(best.tables, edit rng)
  }

  best.tables
}

fn Tower.model_of(self, tables: Tables) -> Model { @model.by_plan(tables.own_bands.keys()) }

fn improve(model: Model, take values: Vector, edit rng: random.Rng) -> Found {
  search = Search.new(model)
  search.improve(edit values, edit rng)
  Found { tables: model.tables(values), score: search.score(values) }
}

// Searches from these tables, and from fresh estimates in which the same plans have own bands.
fn Tower.explore(self, tables: Tables, edit rng: random.Rng) -> Found {
  claim @model.is_served_by(result.tables)

  model = @model_of(tables)
  starts = [model.values(tables), compare.estimate(model, edit rng), rough_fit.estimate(model)]
  results = starts.map(values => improve(model, values, edit rng))
  results.min_by(found => found.score) else panic("there was an attempt")
}

fn Tower.first_better(self, drafts: [Tables], to_beat: Score, edit rng: random.Rng) -> Found? {
  // Some plan has to use the shared bands.
  scored = drafts.filter(tables => tables.own_bands.size < @plans.size).map(tables => {
    model = @model_of(tables)
    Found { tables, score: Search.new(model).score(model.values(tables)) }
  })

  var tried = Set<List<Text>>()
  for draft in scored.sorted_by(each => each.score) {
    if tried.size == drafts_tried * @effort { break }
    if not tried.add(draft.tables.own_bands.keys().sorted()) { continue }
    model = @model_of(draft.tables)
    found = improve(model, model.values(draft.tables), edit rng)
    if found.score < to_beat { return found }
  }

  none
}

// One plan changes between shared and own bands, or all those do that gain by it, or the shared
// bands go to another group of plans.
fn Tower.neighbors(self, tables: Tables, apart: Tables, edit rng: random.Rng) -> List<Tables> {
  var settled = copy tables
  for alike in @plans {
    other = switched(settled, alike, apart)
    if plan_cost(other, alike) < plan_cost(settled, alike) { settled = other }
  }

  unshared = @unshared(tables)
  @plans.map(alike => switched(tables, alike, apart))
    + [settled]
    + @regroupings(unshared)
    + List.filled_by(drafts_tried * @effort, _ => @random_regrouping(unshared, edit rng))
}

// Gives every plan its own copy of the bands that it uses.
fn Tower.unshared(self, tables: Tables) -> Tables {
  model = @model.by_plan(@plans.map(alike => alike[0].plan))
  model.tables(model.values(tables))
}

// In each of these, one plan's bands are shared, with every other plan that loses nothing by it.
fn Tower.regroupings(self, unshared: Tables) -> List<Tables> {
  var drafts = List<Tables>()
  for leader in @plans {
    if drafts.any(earlier => not earlier.own_bands.has(leader[0].plan)) { continue }
    var tables = with_shared_bands(unshared, leader)
    for alike in @plans {
      if alike[0].plan == leader[0].plan { continue }
      other = with_shared_bands(tables, alike)
      if plan_cost(other, alike) <= plan_cost(tables, alike) { tables = other }
    }

    drafts.push(tables)
  }

  drafts
}

// Plans may belong together even if that only shows once their premiums have changed too.
fn Tower.random_regrouping(self, take tables: Tables, edit rng: random.Rng) -> Tables {
  for alike in @plans {
    if rng.chance(0.5) { tables = with_shared_bands(tables, alike) }
  }

  tables
}

fn switched(tables: Tables, alike: [Apartment], apart: Tables) -> Tables {
  if tables.own_bands.has(alike[0].plan) {
    with_shared_bands(tables, alike)
  } else {
    with_own_bands(tables, alike, apart)
  }
}

fn with_own_bands(take tables: Tables, alike: [Apartment], apart: Tables) -> Tables {
  plan = alike[0].plan
  tables.own_bands[plan] = apart.own_bands[plan]

  // Its own premiums may only have been making up for the wrong bands.
  for index, edit extra in tables.extras {
    _ = extra.own.swap_remove(plan)
    if apart.extras[index].own.get(plan) is some(premium) { extra.own[plan] = premium }
  }

  fit_base(edit tables, alike)
  tables
}

fn with_shared_bands(take tables: Tables, alike: [Apartment]) -> Tables {
  own = tables.own_bands.swap_remove(alike[0].plan) else panic("the plan has its own bands")
  tables.bands = tables.bands.extended_like(own)
  fit_base(edit tables, alike)
  tables
}

// Moves a plan's base to where it fits the most prices.
fn fit_base(edit tables: Tables, alike: [Apartment]) {
  var votes = Map<Money, Int>()
  for each in alike {
    votes.increment(each.price - (tables.price(each) else panic("the tables cover the plan")))
  }

  winner = votes.entry_list().max_by(entry => entry.value) else panic("a plan has apartments")
  tables.bases[alike[0].plan] += winner.key
}
