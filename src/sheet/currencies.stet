// Checks that the prices are all in one currency.
part of sheet

// Names the first sign, and the first that differs from it.
fn Grid.currency_problem(self) -> Text? {
  claim if result is none and @rows.all(row => @columns.has_cell_for_each(row.cells)) {
    @is_in_one_currency()
  }

  var first: (Int, Text)? = none
  for index, row in @rows {
    invariant every earlier in @rows[..index] {
      if @columns.has_cell_for_each(earlier.cells) and @sign_of(earlier) is some(seen) {
        first is some((_, only)) and seen == only
      }
    }

    if not @columns.has_cell_for_each(row.cells) { continue }
    sign = money.currency_sign(SaleCells.new(row.cells, @columns).price_cell()) else continue
    if first is none { first = (row.line, sign) }
    if first is some((first_line, first_sign)) and sign != first_sign {
      return "the prices aren't in one currency: "
        + "line {first_line} has {first_sign}, and line {row.line} has {sign}"
    }
  }

  none
}
