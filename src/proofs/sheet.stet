// Why a sold row has no influence on how the others are read, and so none on the tables.
part of sheet

import /src/fixed_premiums { Fixed }
import /src/infer

// Two spreadsheets with the same headings and the same rows for sale have the same apartments for
// sale, and get the same tables.
pub proof fn sold_rows_have_no_influence(
  a: Str,
  b: Str,
  feature_headings: [Text],
  is_by_plan: Bool,
  fixed: [Fixed],
) {
  claim if parse(a, feature_headings) returns first and parse(b, feature_headings) returns second {
    if filled_rows(a) returns rows_a and filled_rows(b) returns rows_b {
      header = rows_a[0].1
      are_alike = identical(header, rows_b[0].1)
        and identical(
          rows_for_sale(rows_a[1..], header.size, first.columns),
          rows_for_sale(rows_b[1..], header.size, second.columns),
        )

      if are_alike {
        identical(
          first.list.values().filter(each => not each.is_sold),
          second.list.values().filter(each => not each.is_sold),
        )
          and if infer.recast(first.list, is_by_plan, fixed) returns x
              and infer.recast(second.list, is_by_plan, fixed) returns y {
                identical(x.tables, y.tables)
              }
      }
    }
  }
}

// How many of the first `count` rows are for sale.
spec fn count_for_sale(rows: [Row], count: Int, width: Int, found: Columns) -> Int {
  claim result >= 0

  if count <= 0 or count > rows.size { return 0 }
  count_for_sale(rows, count - 1, width, found) + Int(is_for_sale(rows[count - 1].1, width, found))
}

fn apartment_in(row: [Text], width: Int, found: Columns, flag_columns: Set<Int>) -> Apartment? {
  parse_row(row, width, found, flag_columns).1 catch _ { none }
}

// The rows for sale are read as they would be by themselves.
spec fn ignores_sold_rows(rows: [Row], width: Int, found: Columns, list: PriceList) -> Bool {
  unsold = rows_for_sale(rows, width, found)
  flags = find_flag_columns(unsold, found)
  offered = list.values().filter(each => not each.is_sold)
  offered.size == unsold.size and every i, cells in unsold {
    identical(apartment_in(cells, width, found, flags), some(offered[i]))
  }
}
