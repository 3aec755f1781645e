test "solves equations that no single comparison separates, and ignores a later contradiction" {
  var solver = Solver.new(3)
  expect solver.accept(Equation { plus: [0, 1], target: 30 })
  expect solver.accept(Equation { plus: [1, 2], target: 15 })
  expect solver.free().size == 1
  expect solver.accept(Equation { plus: [0, 2], target: 5 })
  expect not solver.accept(Equation { plus: [0], target: 99 })
  expect solver.values.map(value => modular.to_int(value)) == [10, 20, -5]
}

type Unknown = Int where 0 <= it < 5

test "each direction breaks only what it should" (
  sides: List<(List<Unknown>, List<Unknown>, i32)>,
) {
  var solver = Solver.new(5), accepted = List<Equation>()
  for (plus, minus, target) in sides {
    equation = Equation {
      plus: plus.map(unknown => Int(unknown)),
      minus: minus.map(unknown => Int(unknown)),
      target: modular.of(target),
    }

    if solver.accept(equation) { accepted.push(equation) }
  }

  var rng = random.new(1)
  fingerprint = solver.fingerprint(edit rng)
  expect solver.free().size + accepted.size == 5
  for i, equation in accepted {
    expect equation.shortfall(solver.values) == 0 and equation.total(fingerprint) == 0
    expect solver.free().all(direction => equation.total(dense(direction, 5)) == 0)
    for j, direction in solver.releases() {
      expect (equation.total(dense(direction, 5)) != 0) == (i == j)
    }
  }
}

test "sparse vectors add up as dense ones do" (parts: List<(List<(Unknown, i8)>, i8)>) {
  var adder = Adder.new(5), expected = Vector.filled(5, 0)
  for (entries, times) in parts {
    sparse: Sparse = entries.map(((at, amount)) => (Int(at), modular.of(amount)))
    adder.add(sparse, modular.of(times))
    advance(edit expected, sparse, modular.of(times))
  }

  sum = adder.take_sum()
  expect dense(sum, 5) == expected and sum.size == expected.count(total => total != 0)
  expect adder.take_sum().is_empty()
}
