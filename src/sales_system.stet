// What the sales system makes of the saved files, following README.md. Only claims use this, and it
// shares no code with the functions that add up a price or write the files.
import csv
import ./apartments { Apartment, PriceList }
import ./export { File }
import ./money { cents_in }

pub spec data Saved {
  bases: List<List<List<u8>>>,      // plan, base_price
  bands: List<List<List<u8>>>,      // from_floor, to_floor, premium
  extras: List<List<List<u8>>>,     // features, premium
  overrides: List<List<List<u8>>>,  // unit, price, reason
}

// The rows below the headings of a CSV file.
pub spec fn rows_in(text: [u8]) -> List<List<List<u8>>> {
  rows = csv.table_of(text, ',')
  if rows.size == 0 { [] } else { rows[1..] }
}

spec fn rows_of(files: [File], name: Str) -> List<List<List<u8>>> {
  if files.first_where(file => file.name == name) is some(file) {
    rows_in(file.contents)
  } else {
    []
  }
}

pub spec fn load(files: [File]) -> Saved {
  Saved {
    bases: rows_of(files, "base_prices.csv"),
    bands: rows_of(files, "floor_bands.csv"),
    extras: rows_of(files, "feature_premiums.csv"),
    overrides: rows_of(files, "overrides.csv"),
  }
}

pub spec fn cell(row: [List<u8>], column: Int) -> List<u8> { row.get(column) else [] }

pub spec fn amount(row: [List<u8>], column: Int) -> Int { cents_in(cell(row, column)) else 0 }

pub spec fn covers(band: [List<u8>], floor: Int) -> Bool {
  parsed_int(cell(band, 0)) is some(from)
    and parsed_int(cell(band, 1)) is some(to)
    and from <= floor <= to
}

pub spec fn charge(extra: [List<u8>], apartment: Apartment) -> Int {
  applies = every name in cell(extra, 0).text_parts("; ") {
    any own in apartment.features { own == name }
  }

  if applies { amount(extra, 1) } else { 0 }
}

// The tables have the apartment's plan and floor, and any rows that match add up to its price.
pub spec fn Saved.adds_up(self, apartment: Apartment) -> Bool {
  (any base in @bases { cell(base, 0) == apartment.plan })
    and (any band in @bands { covers(band, apartment.floor) })
    and every base in @bases {
      every band in @bands {
        if cell(base, 0) == apartment.plan and covers(band, apartment.floor) {
          amount(base, 1) + amount(band, 2) + @extras.sum(extra => charge(extra, apartment))
            == apartment.price.units
        }
      }
    }
}

pub spec fn Saved.has_override(self, unit: Str) -> Bool {
  any row in @overrides { cell(row, 0) == unit }
}

// An apartment has an override exactly if it's sold or the tables miss its price, and then the
// override has that price.
pub spec fn Saved.reproduces(self, unit: Str, apartment: Apartment) -> Bool {
  @has_override(unit) == (apartment.is_sold or not @adds_up(apartment))
    and every row in @overrides {
      if cell(row, 0) == unit {
        amount(row, 1) == apartment.price.units and (cell(row, 2) == "sold") == apartment.is_sold
      }
    }
}

pub spec fn Saved.has_no_overlap(self) -> Bool {
  every floor: Int {
    every upper in 0..@bands.size {
      every lower in 0..upper {
        not (covers(@bands[lower], floor) and covers(@bands[upper], floor))
      }
    }
  }
}

pub spec fn Saved.is_right_for(self, list: PriceList) -> Bool {
  @has_no_overlap() and every unit, apartment in list { @reproduces(unit, apartment) }
}
