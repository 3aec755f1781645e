type Unknown = Int where 0 <= it < 5

test "swapping gives what solving afresh would" (
  sums: List<(List<Unknown>, i16)>,
  swaps: List<(u8, u8)>,
) {
  // The last five fix any unknown that the others leave open.
  equations = sums.map(((plus, target)) => {
    Equation { plus: plus.map(unknown => Int(unknown)), target: modular.of(target) }
  }) + List.filled_by(5, unknown => Equation { plus: [unknown] })

  var tableau = Tableau.new(equations, List.filled_by(equations.size, index => index), 5)
  if tableau.loose.is_empty() { return }
  for (held, loose) in swaps {
    held_at = Int(held) % tableau.held.size
    loose_at = Int(loose) % tableau.loose.size
    if tableau.slopes[held_at][loose_at] == 0 { continue }
    entering = tableau.loose[loose_at]
    tableau.swap(held_at, loose_at)
    expect tableau.held[held_at] == entering
    expect tableau == Tableau.new(equations, tableau.held + tableau.loose, 5)
  }
}
