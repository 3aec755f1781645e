// The tables and overrides as CSV files for the sales system.
part proofs/export

import csv
import system
import ./apartments { Apartment, PriceList, have_no_semicolon }
import ./money { Money, cents_in, plain }
import ./pricing { Pricing }
import ./sales_system { Saved, amount, cell, rows_in }
import ./tables { FeaturePremium, Tables, Users, has_plain_names }
import ./bands { Bands }

pub data File { name: Text, contents: Text }

pub fn files(list: PriceList, pricing: Pricing, report: Str) -> List<File> {
  proved require pricing.matches(list), has_plain_names(pricing.tables.extras)
  claim sales_system.load(result).is_right_for(list)

  tables = pricing.tables
  has_plans = pricing.exceptions_if_shared is not none
  written: List<File> = [
    File { name: "base_prices.csv", contents: bases_csv(tables.bases) },
    File { name: "floor_bands.csv", contents: bands_csv(tables, has_plans) },
    File { name: "feature_premiums.csv", contents: extras_csv(tables, has_plans) },
    File { name: "overrides.csv", contents: overrides_csv(pricing.overrides, list) },
    File { name: "report.txt", contents: report },
  ]

  proof faithful_files_are_right(sales_system.load(written), pricing, list)
  written
}

fn bases_csv(bases: Map<Text, Money>) -> Text {
  claim shows_amounts(rows_in(result), bases)

  csv_text(["plan", "base_price"], bases.map((plan, base) => cells([plan, plain(base)])))
}

fn bands_csv(tables: Tables, has_plans: Bool) -> Text {
  rows = tables.band_sets().flat_map(set => set.bands.list.map(band => {
    cells(["{band.from}", "{band.to}", plain(band.premium), set.users.plan_cell()])
  }))

  csv_by_plan(["from_floor", "to_floor", "premium", "plan"], rows, has_plans)
}

fn extras_csv(tables: Tables, has_plans: Bool) -> Text {
  rows = tables.premium_rows().map(row => {
    cells([row.extra.features.join("; "), plain(row.premium), row.users.plan_cell()])
  })

  csv_by_plan(["features", "premium", "plan"], rows, has_plans)
}

// The last column is the plan's, which is only saved by plan.
fn csv_by_plan(header: [Text], rows: [List<Text>], has_plans: Bool) -> Text {
  width = if has_plans { header.size } else { header.size - 1 }
  csv_text(header[..width], rows.map(row => cells(row[..width])))
}

fn overrides_csv(overrides: Map<Text, Money>, list: PriceList) -> Text {
  claim shows_amounts(rows_in(result), overrides) and shows_reasons(rows_in(result), list)

  rows = overrides.map((unit, price) => {
    cells([unit, plain(price), if list[unit].is_sold { "sold" } else { "exception" }])
  })

  csv_text(["unit", "price", "reason"], rows)
}

fn cells(take row: List<Text>) -> List<Text> { row }

fn csv_text(take header: List<Text>, take rows: List<List<Text>>) -> Text {
  proved require 0 < header.size <= 4, every row in rows { row.size == header.size }
  claim csv.is_table(result, ',', system.no_limit)
  claim rows_in(result).size == (old rows).size
  claim every i, row in old rows {
    every j, text in row { cell(rows_in(result)[i], j) == text }
  }

  // The sales system has to match names exactly, so none is escaped for a spreadsheet.
  var writer = csv.Writer.for_programs(',', line_ending: :lf)
  rows.insert(0, header)
  for index, row in rows {
    // Each row is written the same way, with commas and with its names as they are.
    invariant not writer.escapes_formulas() and writer.separator_byte() == ','

    // What has been written so far reads back as the rows before this one.
    invariant csv.is_written_table(writer.pending_text(), rows[..index], ',', false)

    spec before = writer
    writer.write_row(row)
    proof csv.written_table_grows(writer.pending_text(), before.pending_text(), rows, index, writer)
  }

  proof csv.written_table_reads_back(writer.pending_text(), rows, ',', false)
  writer.take_text()
}
