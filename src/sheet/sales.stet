// Reads whether a row is sold, and which of its cells has its price.
part of sheet

fn is_sold(row: [Text], found: Columns) -> Bool {
  claim if succeeds { result == says_sold(row, found) }

  parse_sale(found.cell(row, :status), found.cell(row, :sold), found.cell(row, :contract))
}

// Any of the three cells may say whether it's sold, and those that aren't blank have to agree.
fn parse_sale(status: Str, sold: Str, contract: Str) -> Bool {
  var answers = List<Bool>()
  if not status.is_empty() {
    answers.push(means_sold(normalized(status))
      else fail BadRow { problem: "the status \"{status}\" isn't known: write sold or available" })
  }

  if not sold.is_empty() {
    answers.push(yes_or_no(normalized(sold))
      else fail BadRow { problem: "the sold column has \"{sold}\": write yes or no" })
  }

  if not contract.is_empty() { answers.push(true) }
  if answers.has(true) and answers.has(false) {
    fail BadRow { problem: "one cell says that it's sold, and another that it isn't" }
  }

  answers.has(true)
}

table means_sold(status: Str) -> Bool? {
  "sold" or "contracted" or "under contract" or "closed" or "settled" => true
  "available" or "for sale" or "unsold" or "reserved" or "held" => false
  else => none
}

// A bad row is left out here, and reported when it's parsed.
fn is_for_sale(row: [Text], width: Int, found: Columns) -> Bool {
  row.size == width and not (is_sold(row, found) catch _ { true })
}

fn rows_for_sale(rows: [Row], width: Int, found: Columns) -> List<List<Text>> {
  claim result.size == count_for_sale(rows, rows.size, width, found)
  claim every i, row in rows {
    if is_for_sale(row.1, width, found) {
      at = count_for_sale(rows, i, width, found)
      at < result.size and identical(result[at], row.1)
    }
  }

  var kept = List<List<Text>>()
  for (_, row) in rows {
    if is_for_sale(row, width, found) { kept.push(row) }
  }

  kept
}

fn price_cell(row: [Text], found: Columns) -> Str {
  from row

  contract = found.cell(row, :contract)
  if contract.is_empty() { found.cell(row, :price) } else { contract }
}

fn price_problem(row: [Text], found: Columns) -> Text {
  cell = price_cell(row, found)
  has_contract = not found.cell(row, :contract).is_empty()
  column = if has_contract { "contract price" } else { "price" }
  problem = "the {column} \"{cell}\" isn't an amount like 650000 or 650,000.50, above 0 and up to "
    + money.pretty(money.max_price)

  // A row whose status is unclear is refused for that once its price is mended.
  needs_contract = not has_contract and (is_sold(row, found) catch _ { false })
  if needs_contract { "{problem}; a sold apartment needs its contract price" } else { problem }
}

fn units_missing_contracts(rows: [Row], found: Columns, list: PriceList) -> List<Text> {
  var units = List<Text>()
  if not found.by_role.has(:contract) { return units }
  for (_, row) in rows {
    unit = found.cell(row, :unit)
    if list[unit].is_sold and found.cell(row, :contract).is_empty() { units.push(unit) }
  }

  units
}
