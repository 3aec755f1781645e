// Looks for simpler tables in which some plans have amounts of their own.
import random
import ./compare
import ./model { Model }
import ./rough_fit
import ./simplify { Search }
import ./tables { Tables }

// `shared` has the tables that the list gets when every amount is shared.
pub fn simplest(plain: Model, shared: Tables) -> Tables {
  model = plain.by_plan()
  search = Search.new(model)
  var rng = random.new(0)
  var results = [model.values(shared), compare.estimate(model, edit rng), rough_fit.estimate(model)]
  for edit values in results { search.improve(edit values, edit rng) }
  model.tables(results.min_by(values => search.score(values)) else panic("there was an attempt"))
}
