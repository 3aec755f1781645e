// The tables and overrides as CSV files for the sales system.
import csv
import ./apartments { PriceList }
import ./money { plain }
import ./pricing { Pricing }

pub data File { name: Text, contents: Text }

pub fn files(list: PriceList, pricing: Pricing) -> List<File> {
  tables = pricing.tables
  bases = tables.bases.map((plan, base) => cells([plan, plain(base)]))
  bands = tables.bands.list.map(band => cells(["{band.from}", "{band.to}", plain(band.premium)]))
  extras = tables.extras.map(extra => cells([extra.features.join("; "), plain(extra.premium)]))
  overrides = pricing.overrides.map((unit, price) => {
    cells([unit, plain(price), if list[unit].is_sold { "sold" } else { "exception" }])
  })

  [
    csv_file("base_prices.csv", ["plan", "base_price"], bases),
    csv_file("floor_bands.csv", ["from_floor", "to_floor", "premium"], bands),
    csv_file("feature_premiums.csv", ["features", "premium"], extras),
    csv_file("overrides.csv", ["unit", "price", "reason"], overrides),
  ]
}

fn cells(take row: List<Text>) -> List<Text> { row }

fn csv_file(name: Str, header: [Text], rows: [List<Text>]) -> File {
  // The sales system has to match names exactly, so none is escaped for a spreadsheet.
  var writer = csv.Writer.for_programs(',', line_ending: :lf)
  writer.write_row(header)
  for row in rows { writer.write_row(row) }
  File { name, contents: writer.take_text() }
}
