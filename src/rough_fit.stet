// A second way to estimate the amounts, for lists with so many features that few apartments are
// alike. It fits all the prices approximately, and then trusts those that came closest.
import ./linear { Equation, Solver, Vector }
import ./model { Model }
import ./modular

const sweeps = 400

pub fn estimate(model: Model) -> Vector {
  equations = model.price_equations()
    + model.next_floor_equations()
    + model.same_band_equations()
    + model.no_premium_equations()
    + model.shared_premium_equations()
  errors = least_absolute_errors(equations, model.unknowns())
  var solver = Solver.new(model.unknowns())
  for index in List.filled_by(equations.size, i => i).sorted_by(i => errors[i].abs()) {
    solver.accept(equations[index])
  }

  model.without_absurd_amounts(solver.values)
}

// Returns each equation's error at amounts that roughly minimize the sum of the errors' sizes,
// which a few wild prices can't pull far. This is reweighted least squares, one unknown at a time.
fn least_absolute_errors(equations: [Equation], unknowns: Size) -> List<F64> {
  var uses = List.filled(unknowns, List<(Int, F64)>())
  for index, equation in equations {
    for unknown in equation.plus { uses[unknown].push((index, 1.0)) }
    for unknown in equation.minus { uses[unknown].push((index, -1.0)) }
  }

  var errors = equations.map(equation => F64(modular.to_int(equation.target)))
  for _ in 0..sweeps {
    // Errors below the median count alike, or the first exact fits would freeze their amounts.
    sizes = errors.map(error => error.abs()).sorted_by(size => size)
    median = sizes.get(sizes.size / 2) else break
    weights = errors.map(error => 1.0 / max(error.abs(), max(median, 0.001)))
    for terms in uses {
      pull = terms.sum(((index, sign)) => weights[index] * errors[index] * sign)
      step = pull / terms.sum(((index, _)) => weights[index])
      for (index, sign) in terms { errors[index] -= step * sign }
    }
  }

  errors
}
