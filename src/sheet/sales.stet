// Reads whether a row is sold, and its price, which depends on that.
part of sheet

// The cells of one row that say whether it's sold, and for how much.
data SaleCells { status: Str, sold: Str, contract: Str, list_price: Str }

fn SaleCells.new(cells: [Text], found: Columns) -> SaleCells {
  from cells
  claim if result.is_sold() returns is_sold { is_sold == says_sold(cells, found) }

  SaleCells {
    status: found.cell(cells, :status),
    sold: found.cell(cells, :sold),
    contract: found.cell(cells, :contract),
    list_price: found.cell(cells, :price),
  }
}

// Any of three cells may say whether it's sold, and those that aren't blank have to agree.
fn SaleCells.is_sold(self) -> Bool {
  var answers = List<Bool>()
  if not @status.is_empty() {
    answers.push(means_sold(normalized(@status))
      else fail BadRow { problem: "the status \"{@status}\" isn't known: write sold or available" })
  }

  if not @sold.is_empty() {
    answers.push(yes_or_no(normalized(@sold))
      else fail BadRow { problem: "the sold column has \"{@sold}\": write yes or no" })
  }

  if @has_contract() { answers.push(true) }
  if answers.has(true) and answers.has(false) {
    fail BadRow { problem: "one cell says that it's sold, and another that it isn't" }
  }

  answers.has(true)
}

table means_sold(status: Str) -> Bool? {
  "sold" or "contracted" or "under contract" or "closed" or "settled" => true
  "available" or "for sale" or "unsold" or "reserved" or "held" => false
  else => none
}

fn SaleCells.has_contract(self) -> Bool { not @contract.is_empty() }

fn SaleCells.price_cell(self) -> Str {
  if @has_contract() { @contract } else { @list_price }
}

fn SaleCells.price(self) -> money.Price {
  money.parse_price(@price_cell()) else fail BadRow { problem: @price_problem() }
}

fn SaleCells.price_problem(self) -> Text {
  cell = @price_cell()
  column = if @has_contract() { "contract price" } else { "price" }
  problem = "the {column} \"{cell}\" isn't an amount like 650000 or 650,000.50, above 0 and up to "
    + money.pretty(money.max_price)

  // A row whose status is unclear is refused for that once its price is mended.
  needs_contract = not @has_contract() and (@is_sold() catch _ { false })
  if needs_contract { "{problem}; a sold apartment needs its contract price" } else { problem }
}

// A bad row is left out here, and reported when it's parsed.
fn Grid.is_for_sale(self, row: Row) -> Bool {
  @columns.has_cell_for_each(row.cells)
    and not (SaleCells.new(row.cells, @columns).is_sold() catch _ { true })
}

// The cells of each row that's for sale.
fn Grid.rows_for_sale(self) -> List<List<Text>> {
  claim result.size == @count_for_sale(@rows.size)
  claim every i, row in @rows {
    if @is_for_sale(row) {
      at = @count_for_sale(i)
      at < result.size and identical(result[at], row.cells)
    }
  }

  var kept = List<List<Text>>()
  for row in @rows {
    if @is_for_sale(row) { kept.push(row.cells) }
  }

  kept
}

fn Grid.units_missing_contracts(self, list: PriceList) -> List<Text> {
  var units = List<Text>()
  if not @columns.by_role.has(:contract) { return units }
  for row in @rows {
    unit = @columns.cell(row.cells, :unit)
    if list[unit].is_sold and @columns.cell(row.cells, :contract).is_empty() { units.push(unit) }
  }

  units
}
