// Finds the pattern behind a price list.
import random
import ./apartments { Apartment, PriceList }
import ./by_plan
import ./compare
import ./features
import ./fixed_premiums { Fixed, are_kept, are_usable }
import ./linear { Vector }
import ./model { Model }
import ./pricing { ExceptionsWithout, Pricing }
import ./rough_fit
import ./simplify { Search }
import ./tables { Tables }

pub fn recast(list: PriceList, is_by_plan: Bool = false, fixed: [Fixed] = []) -> Pricing {
  claim result.matches(list)
  claim every unit, apartment in list { result.quote(unit, apartment) == apartment.price }
  claim every unit, apartment in list {
    if apartment.is_sold { result.overrides.get(unit) == apartment.price }
  }

  claim every unit, apartment in list {
    if not apartment.is_sold {
      result.overrides.has(unit) == (result.tables.price(apartment) != apartment.price)
    }
  }

  // Otherwise empty tables would do, with an override for every apartment.
  claim every _, apartment in list { apartment.is_sold or result.tables.covers(apartment) }
  claim every unit, _ in result.overrides { list.has(unit) }

  claim features.is_grouping(
    apartments.for_sale(list),
    result.tables.extras.map(extra => extra.features),
  )
  claim if every _, apartment in list { apartments.have_no_semicolon(apartment.features) } {
    tables.has_plain_names(result.tables.extras)
  }

  claim tables.are_disjoint(result.tables.extras)
  claim if are_usable(fixed, apartments.for_sale(list)) { are_kept(fixed, result.tables.extras) }
  claim (result.exceptions_without.by_plan is not none) == is_by_plan
  claim is_by_plan or result.tables.is_all_shared()
  claim identical(
    Choice { tables: result.tables, exceptions_without: result.exceptions_without },
    choose_tables(apartments.for_sale(list), is_by_plan, fixed),
  )

  choice = choose_tables(apartments.for_sale(list), is_by_plan, fixed)
  pricing.with_overrides(choice.tables, list, choice.exceptions_without)
}

// Two lists that differ only in their sold apartments get the same tables.
pub proof fn sold_apartments_have_no_influence(
  a: PriceList,
  b: PriceList,
  is_by_plan: Bool,
  fixed: [Fixed],
) {
  require identical(
    a.values().filter(each => not each.is_sold),
    b.values().filter(each => not each.is_sold),
  )

  claim if recast(a, is_by_plan, fixed) returns first {
    if recast(b, is_by_plan, fixed) returns second { identical(first.tables, second.tables) }
  }
}

// Going by plan either leaves fewer exceptions, or changes no amount.
pub proof fn by_plan_is_better_or_the_same(list: PriceList, fixed: [Fixed]) {
  spec for_sale = list.values().filter(each => not each.is_sold)
  claim if recast(list, false, fixed) returns shared {
    if recast(list, true, fixed) returns own {
      own.exceptions_without.by_plan == shared.tables.miss_count(for_sale)
        and (own.tables.miss_count(for_sale) < shared.tables.miss_count(for_sale)
          or identical(own.tables, shared.tables))
    }
  }
}

// The report's count for a run without --premium is the one that such a run gets.
pub proof fn count_without_fixed_is_true(list: PriceList, is_by_plan: Bool, fixed: [Fixed]) {
  spec for_sale = list.values().filter(each => not each.is_sold)
  claim if recast(list, is_by_plan, fixed) returns with_fixed {
    if recast(list, is_by_plan, []) returns without {
      with_fixed.exceptions_without.premium == without.tables.miss_count(for_sale)
    }
  }
}

// The tables are complete for these apartments, and charge the fixed premiums.
spec fn suits(tables: Tables, for_sale: [Apartment], fixed: [Fixed]) -> Bool {
  features.is_grouping(for_sale, tables.extras.map(extra => extra.features))
    and (every apartment in for_sale { tables.covers(apartment) })
    and if are_usable(fixed, for_sale) { are_kept(fixed, tables.extras) }
}

data Choice { tables: Tables, exceptions_without: ExceptionsWithout }

fn choose_tables(for_sale: [Apartment], is_by_plan: Bool, fixed: [Fixed]) -> Choice {
  claim suits(result.tables, for_sale, fixed)
  claim (result.exceptions_without.by_plan is not none) == is_by_plan
  claim is_by_plan or result.tables.is_all_shared()

  // A fixed premium that many prices disagree with misleads the estimates. So the search with fixed
  // premiums also goes on from the tables that the list gets by itself.
  unfixed = find_candidates(for_sale, is_by_plan, [], none)
  candidates = if fixed.is_empty() {
    copy unfixed
  } else {
    find_candidates(for_sale, is_by_plan, fixed, unfixed)
  }

  Choice {
    tables: candidates.best(for_sale),
    exceptions_without: ExceptionsWithout {
      by_plan: if is_by_plan { candidates.shared.misses(for_sale) } else { none },
      premium: unfixed.best(for_sale).misses(for_sale),
    },
  }
}

// The simplest tables with every amount shared, and the simplest by plan if that was asked for.
data Candidates { shared: Tables, by_plan: Tables? }

// The tables by plan are only used if they leave fewer exceptions.
fn Candidates.best(self, for_sale: [Apartment]) -> Tables {
  if @by_plan is some(own) and own.misses(for_sale) < @shared.misses(for_sale) { return own }
  @shared
}

// Each search also goes on from the tables of its kind in `draft`.
fn find_candidates(
  for_sale: [Apartment],
  is_by_plan: Bool,
  fixed: [Fixed],
  draft: Candidates?,
) -> Candidates {
  claim suits(result.shared, for_sale, fixed) and result.shared.is_all_shared()
  claim if result.by_plan is some(own) { is_by_plan and suits(own, for_sale, fixed) }

  model = Model.new(for_sale, fixed)
  shared = simplest(model, if draft is some(earlier) { [earlier.shared] } else { [] })
  if not is_by_plan { return Candidates { shared, by_plan: none } }

  var starts: List<Tables> = [shared]
  if draft is some(earlier) and earlier.by_plan is some(own) { starts.push(own) }
  Candidates { shared, by_plan: by_plan.simplest(model, starts) }
}

// Where a search begins. A rough fit works where there are too few similar apartments to compare.
type Start = comparison | rough_fit | draft(Tables)

// Comparisons break their ties at random, so each gives another estimate.
const comparisons = 5

fn Start.values(self, model: Model, edit rng: random.Rng) -> Vector {
  match self {
    :comparison => compare.estimate(model, edit rng)
    :rough_fit => rough_fit.estimate(model)
    :draft(tables) => model.values(tables)
  }
}

// The search can end at tables that aren't the simplest, so it's run from several starts.
fn simplest(model: Model, drafts: [Tables]) -> Tables {
  claim model.is_served_by(result)
  claim if model.is_all_shared() { result.is_all_shared() }

  var starts = List.filled(comparisons, Start.comparison)
  starts.push(:rough_fit)
  for draft in drafts { starts.push(:draft(draft)) }

  search = Search.new(model)
  var results = List<Vector>()
  for seed, start in starts {
    var rng = random.new(seed)  // Fixed seeds give a list the same tables on every run.
    var values = start.values(model, edit rng)
    search.improve(edit values, edit rng)
    results.push(values)
  }

  best = results.min_by(values => search.cost(values)) else panic("there was a start")
  model.tables(search.wander(best))
}
