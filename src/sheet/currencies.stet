// Checks that the prices are all in one currency.
part of sheet

// Names the first sign, and the first that differs from it.
fn currency_problem(rows: [Row], width: Int, found: Columns) -> Text? {
  claim if result is none and rows.all(row => row.1.size == width) {
    is_in_one_currency(rows, found)
  }

  var first: (Int, Text)? = none
  for index, (line, row) in rows {
    invariant every earlier in rows[..index] {
      if earlier.1.size == width
          and money.currency_sign(price_cell(earlier.1, found)) is some(seen) {
        first is some((_, only)) and seen == only
      }
    }

    if row.size != width { continue }
    sign = money.currency_sign(price_cell(row, found)) else continue
    if first is none { first = (line, sign) }
    if first is some((first_line, first_sign)) and sign != first_sign {
      return "the prices aren't in one currency: "
        + "line {first_line} has {first_sign}, and line {line} has {sign}"
    }
  }

  none
}
