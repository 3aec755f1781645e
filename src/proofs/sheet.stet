// What the claims about a spreadsheet mean, and why a sold row has no influence on the tables. The
// rules are stated afresh here, so that a slip in the code that reads the rows can't change both.
part of sheet

import /src/fixed_premiums { Fixed }
import /src/infer

spec fn describes(row: [Text], found: Columns, unit: Str, apartment: Apartment) -> Bool {
  floor = found.cell(row, :floor)
  unit == found.cell(row, :unit)
    and (parsed_int(floor) == apartment.floor
      or (apartment.floor == 0 and normalized(floor) is "g" | "ground"))
    and apartment.plan == found.cell(row, :plan)
    and apartment.is_sold == says_sold(row, found)
    and money.parse_price(found.cell(row, price_source(row, found))) == apartment.price
}

// Any one of these cells is enough to mark a sale.
spec fn says_sold(row: [Text], found: Columns) -> Bool {
  status = found.cell(row, :status)
  sold = found.cell(row, :sold)
  found.cell(row, :contract) != ""
    or (status != ""
      and normalized(status) is "sold" | "contracted" | "under contract" | "closed" | "settled")
    or (sold != "" and normalized(sold) is "yes" | "y" | "true" | "1" | "x")
}

// An apartment's price comes from its own row, and from the contract price if there is one.
spec fn price_source(row: [Text], found: Columns) -> columns.Role {
  if found.cell(row, :contract) == "" { :price } else { :contract }
}

spec fn Grid.sign_of(self, row: Row) -> Text? {
  money.currency_sign(@columns.cell(row.cells, price_source(row.cells, @columns)))
}

// No two of the prices that are used have different signs.
spec fn Grid.is_in_one_currency(self) -> Bool {
  every a in @rows {
    every b in @rows {
      first = @sign_of(a)
      second = @sign_of(b)
      first is none or second is none or first == second
    }
  }
}

// Each column is read, or doesn't look like the only record of sales.
spec fn Grid.overlooks_no_sale(self) -> Bool {
  every position in 0..@columns.headings.size {
    @columns.reads(position) or not @may_hide_sales(position)
  }
}

spec fn Grid.may_hide_sales(self, position: Int) -> Bool {
  heading = normalized(@columns.headings[position])
  may_hold_contracts = heading.contains("price")
    and (heading.contains("contract") or heading.contains("sold") or heading.contains("sale"))
  may_mark_sales = any row in @rows {
    row.cells.get(position) is some(cell) and normalized(cell) == "sold"
  }

  (may_hold_contracts and not @columns.by_role.has(:contract))
    or (may_mark_sales and not @columns.by_role.has(:status) and not @columns.by_role.has(:sold))
}

// Two spreadsheets with the same headings and the same rows for sale have the same apartments for
// sale, and get the same tables.
pub proof fn sold_rows_have_no_influence(
  a: Str,
  b: Str,
  feature_headings: [Text],
  is_by_plan: Bool,
  fixed: [Fixed],
) {
  claim if parse(a, feature_headings) returns first and parse(b, feature_headings) returns second {
    if Grid.read(a, feature_headings) returns grid_a
        and Grid.read(b, feature_headings) returns grid_b {
      are_alike = identical(grid_a.columns.headings, grid_b.columns.headings)
        and identical(grid_a.rows_for_sale(), grid_b.rows_for_sale())

      if are_alike {
        identical(
          first.list.values().filter(each => not each.is_sold),
          second.list.values().filter(each => not each.is_sold),
        )
          and if infer.recast(first.list, is_by_plan, fixed) returns x
              and infer.recast(second.list, is_by_plan, fixed) returns y {
                identical(x.tables, y.tables)
              }
      }
    }
  }
}

// How many of the first `count` rows are for sale.
spec fn Grid.count_for_sale(self, count: Int) -> Int {
  claim result >= 0

  if count <= 0 or count > @rows.size { return 0 }
  @count_for_sale(count - 1) + Int(@is_for_sale(@rows[count - 1]))
}

fn RowParser.apartment_in(self, cells: [Text]) -> Apartment? {
  @parse(cells).1 catch _ { none }
}

// The rows for sale are read as they would be by themselves.
spec fn Grid.ignores_sold_rows(self, list: PriceList) -> Bool {
  unsold = @rows_for_sale()
  parser = RowParser.new(@columns, unsold)
  offered = list.values().filter(each => not each.is_sold)
  offered.size == unsold.size
    and every i, cells in unsold { identical(parser.apartment_in(cells), some(offered[i])) }
}
