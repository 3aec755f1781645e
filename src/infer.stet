// Finds the pattern behind a price list.
import random
import ./apartments { Apartment, PriceList }
import ./by_plan
import ./compare
import ./features
import ./fixed_premiums { Fixed, are_kept, are_usable }
import ./model { Model }
import ./pricing { Pricing }
import ./rough_fit
import ./simplify { Search }
import ./tables { Tables }

pub fn recast(list: PriceList, is_by_plan: Bool = false, fixed: [Fixed] = []) -> Pricing {
  claim result.matches(list)
  claim every unit, apartment in list { result.quote(unit, apartment) == apartment.price }
  claim every unit, apartment in list {
    if apartment.is_sold { result.overrides.get(unit) == apartment.price }
  }

  claim every unit, apartment in list {
    if not apartment.is_sold {
      result.overrides.has(unit) == (result.tables.price(apartment) != apartment.price)
    }
  }

  // Otherwise empty tables would do, with an override for every apartment.
  claim every _, apartment in list { apartment.is_sold or result.tables.covers(apartment) }
  claim every unit, _ in result.overrides { list.has(unit) }

  claim features.is_grouping(
    apartments.for_sale(list),
    result.tables.extras.map(extra => extra.features),
  )
  claim if every _, apartment in list { apartments.have_no_semicolon(apartment.features) } {
    tables.has_plain_names(result.tables.extras)
  }

  claim tables.are_disjoint(result.tables.extras)
  claim if are_usable(fixed, apartments.for_sale(list)) { are_kept(fixed, result.tables.extras) }
  claim (result.exceptions_if_shared is not none) == is_by_plan
  claim is_by_plan or result.tables.is_all_shared()
  claim identical(
    (result.tables, result.exceptions_if_shared, result.exceptions_if_unfixed),
    choose_tables(apartments.for_sale(list), is_by_plan, fixed),
  )

  (chosen, exceptions_if_shared, exceptions_if_unfixed) =
    choose_tables(apartments.for_sale(list), is_by_plan, fixed)
  Pricing { ..pricing.with_overrides(chosen, list), exceptions_if_shared, exceptions_if_unfixed }
}

// Two lists that differ only in their sold apartments get the same tables.
pub proof fn sold_apartments_have_no_influence(
  a: PriceList,
  b: PriceList,
  is_by_plan: Bool,
  fixed: [Fixed],
) {
  require identical(
    a.values().filter(each => not each.is_sold),
    b.values().filter(each => not each.is_sold),
  )

  claim if recast(a, is_by_plan, fixed) returns first {
    if recast(b, is_by_plan, fixed) returns second { identical(first.tables, second.tables) }
  }
}

// Going by plan either leaves fewer exceptions, or changes no amount.
pub proof fn by_plan_is_better_or_the_same(list: PriceList, fixed: [Fixed]) {
  spec for_sale = list.values().filter(each => not each.is_sold)
  claim if recast(list, false, fixed) returns shared {
    if recast(list, true, fixed) returns own {
      own.exceptions_if_shared == shared.tables.miss_count(for_sale)
        and (own.tables.miss_count(for_sale) < shared.tables.miss_count(for_sale)
          or identical(own.tables, shared.tables))
    }
  }
}

// The report's count for a run without --premium is the one that such a run gets.
pub proof fn count_without_fixed_is_true(list: PriceList, is_by_plan: Bool, fixed: [Fixed]) {
  spec for_sale = list.values().filter(each => not each.is_sold)
  claim if recast(list, is_by_plan, fixed) returns with_fixed {
    if recast(list, is_by_plan, []) returns without {
      with_fixed.exceptions_if_unfixed == without.tables.miss_count(for_sale)
    }
  }
}

// Returns the tables, the number of exceptions that shared amounts alone would leave if it's by
// plan, and the number that there would be with nothing fixed.
fn choose_tables(for_sale: [Apartment], is_by_plan: Bool, fixed: [Fixed]) -> (Tables, Int?, Int?) {
  claim features.is_grouping(for_sale, result.0.extras.map(extra => extra.features))
  claim every apartment in for_sale { result.0.covers(apartment) }
  claim if are_usable(fixed, for_sale) { are_kept(fixed, result.0.extras) }
  claim (result.1 is not none) == is_by_plan
  claim is_by_plan or result.0.is_all_shared()

  // A fixed premium that many prices disagree with misleads the estimates. So each search with
  // fixed premiums also goes on from the tables that the list gets by itself.
  unfixed = find_tables(for_sale, [], [])
  shared = if fixed.is_empty() { unfixed } else { find_tables(for_sale, fixed, [unfixed]) }
  if not is_by_plan { return (shared, none, unfixed.misses(for_sale)) }

  own_unfixed = find_by_plan(for_sale, [], [unfixed])
  own = if fixed.is_empty() {
    own_unfixed
  } else {
    find_by_plan(for_sale, fixed, [shared, own_unfixed])
  }

  (
    if own.misses(for_sale) < shared.misses(for_sale) { own } else { shared },
    shared.misses(for_sale),
    min(own_unfixed.misses(for_sale), unfixed.misses(for_sale)),
  )
}

fn find_by_plan(for_sale: [Apartment], fixed: [Fixed], starts: [Tables]) -> Tables {
  claim features.is_grouping(for_sale, result.extras.map(extra => extra.features))
  claim every apartment in for_sale { result.covers(apartment) }
  claim if are_usable(fixed, for_sale) { are_kept(fixed, result.extras) }

  by_plan.simplest(Model.new(for_sale, fixed), starts)
}

fn find_tables(for_sale: [Apartment], fixed: [Fixed], drafts: [Tables]) -> Tables {
  claim features.is_grouping(for_sale, result.extras.map(extra => extra.features))
  claim every apartment in for_sale { result.covers(apartment) }
  claim if are_usable(fixed, for_sale) { are_kept(fixed, result.extras) }
  claim result.is_all_shared()

  simplest(Model.new(for_sale, fixed), drafts)
}

// The search can end at tables that aren't the simplest, so it's run from several estimates.
// The last is a rough fit, which works where there are too few similar apartments to compare.
const estimates = 6

fn simplest(model: Model, drafts: [Tables]) -> Tables {
  claim model.is_served_by(result)
  claim if model.is_all_shared() { result.is_all_shared() }

  search = Search.new(model)
  results = List.filled_by(estimates + drafts.size, attempt => {
    var rng = random.new(attempt)  // Fixed seeds give a list the same tables on every run.
    var values = if attempt < estimates - 1 {
      compare.estimate(model, edit rng)
    } else if attempt < estimates {
      rough_fit.estimate(model)
    } else {
      model.values(drafts[attempt - estimates])
    }

    search.improve(edit values, edit rng)
    values
  })

  best = results.min_by(values => search.cost(values)) else panic("there was an attempt")
  model.tables(search.wander(best))
}
