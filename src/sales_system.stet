// What the sales system makes of the saved files, following README.md. Only claims use this, and it
// shares no code with the functions that add up a price or write the files.
import csv
import ./apartments { Apartment, PriceList }
import ./export { File }
import ./money { cents_in }

pub spec data Saved {
  bases: List<List<List<u8>>>,      // plan, base_price
  bands: List<List<List<u8>>>,      // from_floor, to_floor, premium, and perhaps plan
  extras: List<List<List<u8>>>,     // features, premium, and perhaps plan
  overrides: List<List<List<u8>>>,  // unit, price, reason
}

// The rows below the headings of a CSV file.
pub spec fn rows_in(text: [u8]) -> List<List<List<u8>>> {
  rows = csv.table_of(text, ',')
  if rows.size == 0 { [] } else { rows[1..] }
}

spec fn rows_of(files: [File], name: Str) -> List<List<List<u8>>> {
  if files.first_where(file => file.name == name) is some(file) {
    rows_in(file.contents)
  } else {
    []
  }
}

pub spec fn load(files: [File]) -> Saved {
  Saved {
    bases: rows_of(files, "base_prices.csv"),
    bands: rows_of(files, "floor_bands.csv"),
    extras: rows_of(files, "feature_premiums.csv"),
    overrides: rows_of(files, "overrides.csv"),
  }
}

pub spec fn cell(row: [List<u8>], column: Int) -> List<u8> { row.get(column) else [] }

pub spec fn amount(row: [List<u8>], column: Int) -> Int { cents_in(cell(row, column)) else 0 }

pub spec fn covers(band: [List<u8>], floor: Int) -> Bool {
  parsed_int(cell(band, 0)) is some(from)
    and parsed_int(cell(band, 1)) is some(to)
    and from <= floor <= to
}

// A plan that has bands with its name gets just those. Any other gets the ones with no plan.
pub spec fn Saved.gives_band(self, plan: [u8], band: [List<u8>]) -> Bool {
  has_own = any row in @bands { cell(row, 3) == plan }
  if has_own { cell(band, 3) == plan } else { cell(band, 3).size == 0 }
}

// The same goes for the rows of each group of features.
pub spec fn Saved.gives_extra(self, plan: [u8], extra: [List<u8>]) -> Bool {
  has_own = any row in @extras { cell(row, 0) == cell(extra, 0) and cell(row, 2) == plan }
  if has_own { cell(extra, 2) == plan } else { cell(extra, 2).size == 0 }
}

pub spec fn Saved.charge(self, extra: [List<u8>], apartment: Apartment) -> Int {
  applies = every name in cell(extra, 0).text_parts("; ") {
    any own in apartment.features { own == name }
  }

  if applies and @gives_extra(apartment.plan, extra) { amount(extra, 1) } else { 0 }
}

pub spec fn Saved.is_in_band(self, apartment: Apartment, band: [List<u8>]) -> Bool {
  @gives_band(apartment.plan, band) and covers(band, apartment.floor)
}

// The tables have the apartment's plan and floor, and any rows that match add up to its price.
pub spec fn Saved.adds_up(self, apartment: Apartment) -> Bool {
  (any base in @bases { cell(base, 0) == apartment.plan })
    and (any band in @bands { @is_in_band(apartment, band) })
    and every base in @bases {
      every band in @bands {
        if cell(base, 0) == apartment.plan and @is_in_band(apartment, band) {
          amount(base, 1) + amount(band, 2) + @extras.sum(extra => @charge(extra, apartment))
            == apartment.price.units
        }
      }
    }
}

pub spec fn Saved.has_override(self, unit: Str) -> Bool {
  any row in @overrides { cell(row, 0) == unit }
}

// An apartment has an override exactly if it's sold or the tables miss its price, and then the
// override has that price.
pub spec fn Saved.reproduces(self, unit: Str, apartment: Apartment) -> Bool {
  @has_override(unit) == (apartment.is_sold or not @adds_up(apartment))
    and every row in @overrides {
      if cell(row, 0) == unit {
        amount(row, 1) == apartment.price.units and (cell(row, 2) == "sold") == apartment.is_sold
      }
    }
}

// For any one plan, no floor is in two bands.
pub spec fn Saved.has_no_overlap(self) -> Bool {
  every plan: List<u8> {
    every floor: Int {
      every upper in 0..@bands.size {
        every lower in 0..upper {
          if @gives_band(plan, @bands[lower]) and @gives_band(plan, @bands[upper]) {
            not (covers(@bands[lower], floor) and covers(@bands[upper], floor))
          }
        }
      }
    }
  }
}

pub spec fn name_a_feature_in_common(a: [List<u8>], b: [List<u8>]) -> Bool {
  any name in cell(a, 0).text_parts("; ") { cell(b, 0).text_parts("; ").has(name) }
}

// For any one plan, no feature is in two rows.
pub spec fn Saved.charges_nothing_twice(self) -> Bool {
  every plan: List<u8> {
    every later in 0..@extras.size {
      every earlier in 0..later {
        if @gives_extra(plan, @extras[earlier]) and @gives_extra(plan, @extras[later]) {
          not name_a_feature_in_common(@extras[earlier], @extras[later])
        }
      }
    }
  }
}

pub spec fn Saved.is_right_for(self, list: PriceList) -> Bool {
  @has_no_overlap()
    and @charges_nothing_twice()
    and every unit, apartment in list { @reproduces(unit, apartment) }
}

// The feature has a row, and any row that names it is for every plan and has exactly this amount.
pub spec fn Saved.charges_exactly(self, feature: [u8], cents: Int) -> Bool {
  (any extra in @extras { cell(extra, 0).text_parts("; ").has(feature) })
    and every extra in @extras {
      if cell(extra, 0).text_parts("; ").has(feature) {
        cents_in(cell(extra, 1)) == cents and cell(extra, 2).size == 0
      }
    }
}
