// The tables and overrides as CSV files for the sales system.
part proofs/export

import csv
import system
import ./apartments { Apartment, PriceList, have_no_semicolon }
import ./bands { Band, Bands }
import ./money { Money, cents_in, plain }
import ./pricing { Pricing }
import ./sales_system { Saved, amount, cell, rows_in }
import ./tables { FeaturePremium, Tables, are_disjoint, has_plain_names }

pub data File { name: Text, contents: Text }

// With `has_plans`, the bands and premiums have a plan column, even if no plan has its own.
pub fn files(list: PriceList, pricing: Pricing, report: Str, has_plans: Bool) -> List<File> {
  proved require pricing.matches(list), has_plain_names(pricing.tables.extras)
  proved require are_disjoint(pricing.tables.extras)
  proved require every _, apartment in list {
    apartment.is_sold or pricing.tables.covers(apartment)
  }

  proved require has_plans or pricing.tables.is_all_shared()
  claim sales_system.load(result).is_right_for(list)
  claim shows_shared_premiums(sales_system.load(result), pricing.tables.extras)

  tables = pricing.tables
  bands = band_rows(tables)
  extras = extra_rows(tables.extras)
  written: List<File> = [
    File { name: "base_prices.csv", contents: bases_csv(tables.bases) },
    File { name: "floor_bands.csv", contents: bands_csv(bands, has_plans) },
    File { name: "feature_premiums.csv", contents: extras_csv(extras, tables.extras, has_plans) },
    File { name: "overrides.csv", contents: overrides_csv(pricing.overrides, list) },
    File { name: "report.txt", contents: report },
  ]

  proof faithful_files_are_right(sales_system.load(written), pricing, bands, extras, list)
  proof shared_premiums_read_back(sales_system.load(written), extras, tables.extras)
  written
}

fn bases_csv(bases: Map<Text, Money>) -> Text {
  claim shows_amounts(rows_in(result), bases)

  csv_text(["plan", "base_price"], bases.map((plan, base) => cells([plan, plain(base)])))
}

// The plan is blank in a shared row.
data BandRow { band: Band, plan: Text }
data ExtraRow { group: Int, premium: Money, plan: Text }

fn band_rows(tables: Tables) -> List<BandRow> {
  claim lists_bands(result, tables)

  var rows = tables.bands.list.map(band => BandRow { band, plan: "" })
  for plan, bands in tables.own_bands {
    invariant are_in_order(rows) and every row in rows { not _rest.has(row.plan) }

    rows.append(bands.list.map(band => BandRow { band, plan }))
  }

  rows
}

fn extra_rows(extras: [FeaturePremium]) -> List<ExtraRow> {
  claim lists_extras(result, extras) and lists_shared_premiums(result, extras)
  claim every apartment: Apartment {
    result.sum(row => row.charge(extras, apartment)) == tables.cents_for_features(extras, apartment)
  }

  var rows = List<ExtraRow>()
  for group, extra in extras {
    invariant every apartment: Apartment {
      rows.sum(row => row.charge(extras, apartment))
        == tables.cents_for_features(extras[..group], apartment)
    }

    rows.push(ExtraRow { group, premium: extra.premium, plan: "" })
    for plan, premium in extra.own {
      // The group has been charged to every plan but those whose own rows are still to come.
      invariant every apartment: Apartment {
        rows.sum(row => row.charge(extras, apartment)) == tables.cents_for_features(
          extras[..if _rest.has(apartment.plan) { group } else { group + 1 }],
          apartment,
        )
      }

      rows.push(ExtraRow { group, premium, plan })
    }
  }

  rows
}

fn bands_csv(bands: [BandRow], has_plans: Bool) -> Text {
  proved require has_plans or every row in bands { row.plan.is_empty() }
  claim shows_bands(rows_in(result), bands)

  rows = bands.map(row => {
    cells(["{row.band.from}", "{row.band.to}", plain(row.band.premium), row.plan])
  })

  csv_by_plan(["from_floor", "to_floor", "premium", "plan"], rows, has_plans)
}

fn extras_csv(premiums: [ExtraRow], extras: [FeaturePremium], has_plans: Bool) -> Text {
  proved require has_plans or every row in premiums { row.plan.is_empty() }
  claim shows_extras(rows_in(result), premiums, extras)

  rows = premiums.map(row => {
    cells([extras[row.group].features.join("; "), plain(row.premium), row.plan])
  })

  csv_by_plan(["features", "premium", "plan"], rows, has_plans)
}

// The last column is the plan's, which is only saved by plan.
fn csv_by_plan(header: [Text], rows: [List<Text>], has_plans: Bool) -> Text {
  proved require 1 < header.size <= 4, every row in rows { row.size == header.size }
  proved require has_plans or every row in rows { row[header.size - 1].is_empty() }
  claim rows_in(result).size == rows.size
  claim every i, row in rows {
    every j, text in row { cell(rows_in(result)[i], j) == text }
  }

  width = if has_plans { header.size } else { header.size - 1 }
  csv_text(header[..width], rows.map(row => cells(row[..width])))
}

fn overrides_csv(overrides: Map<Text, Money>, list: PriceList) -> Text {
  claim shows_amounts(rows_in(result), overrides) and shows_reasons(rows_in(result), list)

  rows = overrides.map((unit, price) => {
    cells([unit, plain(price), if list[unit].is_sold { "sold" } else { "exception" }])
  })

  csv_text(["unit", "price", "reason"], rows)
}

fn cells(take row: List<Text>) -> List<Text> { row }

fn csv_text(take header: List<Text>, take rows: List<List<Text>>) -> Text {
  proved require 0 < header.size <= 4, every row in rows { row.size == header.size }
  claim csv.is_table(result, ',', system.no_limit)
  claim rows_in(result).size == (old rows).size
  claim every row in rows_in(result) { row.size == (old header).size }
  claim every i, row in old rows {
    every j, text in row { cell(rows_in(result)[i], j) == text }
  }

  // The sales system has to match names exactly, so none is escaped for a spreadsheet.
  var writer = csv.Writer.for_programs(',', line_ending: :lf)
  rows.insert(0, header)
  for index, row in rows {
    // Each row is written the same way, with commas and with its names as they are.
    invariant not writer.escapes_formulas() and writer.separator_byte() == ','

    // What has been written so far reads back as the rows before this one.
    invariant csv.is_written_table(writer.pending_text(), rows[..index], ',', false)

    spec before = writer
    writer.write_row(row)
    proof csv.written_table_grows(writer.pending_text(), before.pending_text(), rows, index, writer)
  }

  proof csv.written_table_reads_back(writer.pending_text(), rows, ',', false)
  writer.take_text()
}
