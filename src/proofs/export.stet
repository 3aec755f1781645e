// Why files whose cells show the tables and overrides give the sales system the right prices.
part of export

spec fn shows_amounts(rows: [List<List<u8>>], amounts: Map<Text, Money>) -> Bool {
  rows.size == amounts.size and every i, entry in amounts.entry_list() {
    cell(rows[i], 0) == entry.key and cents_in(cell(rows[i], 1)) == entry.value.units
  }
}

spec fn shows_reasons(rows: [List<List<u8>>], list: PriceList) -> Bool {
  every unit, apartment in list {
    every row in rows {
      if cell(row, 0) == unit { (cell(row, 2) == "sold") == apartment.is_sold }
    }
  }
}

spec fn shows_bands(rows: [List<List<u8>>], bands: [BandRow]) -> Bool {
  rows.size == bands.size and every i, row in bands {
    parsed_int(cell(rows[i], 0)) == row.band.from
      and parsed_int(cell(rows[i], 1)) == row.band.to
      and cents_in(cell(rows[i], 2)) == row.band.premium.units
      and cell(rows[i], 3) == row.plan
  }
}

spec fn shows_extras(
  rows: [List<List<u8>>],
  premiums: [ExtraRow],
  extras: [FeaturePremium],
) -> Bool {
  rows.size == premiums.size and every i, row in premiums {
    0 <= row.group < extras.size
      and cell(rows[i], 0) == extras[row.group].features.join("; ")
      and cents_in(cell(rows[i], 1)) == row.premium.units
      and cell(rows[i], 2) == row.plan
  }
}

spec fn has_rows_for(rows: [BandRow], plan: Text, bands: Bands) -> Bool {
  every band in bands.list {
    any row in rows { row.plan == plan and row.band == band }
  }
}

// The rows are just the tables' bands, and those of each set are in order.
spec fn lists_bands(rows: [BandRow], tables: Tables) -> Bool {
  has_rows_for(rows, "", tables.bands)
    and (every plan, bands in tables.own_bands { has_rows_for(rows, plan, bands) })
    and (every row in rows {
      (row.plan.is_empty() or tables.own_bands.has(row.plan))
        and tables.bands_for(row.plan).list.has(row.band)
    })
    and are_in_order(rows)
}

spec fn are_in_order(rows: [BandRow]) -> Bool {
  every upper in 0..rows.size {
    every lower in 0..upper {
      rows[lower].plan != rows[upper].plan or rows[lower].band.to < rows[upper].band.from
    }
  }
}

// A plan has a row for a group exactly if it has its own premium, and no row is there twice.
spec fn lists_extras(rows: [ExtraRow], extras: [FeaturePremium]) -> Bool {
  (every row in rows {
    0 <= row.group < extras.size and (row.plan.is_empty() or extras[row.group].own.has(row.plan))
  })
    and (every group, extra in extras {
      every plan, _ in extra.own {
        any row in rows { row.group == group and row.plan == plan }
      }
    })
    and every later in 0..rows.size {
      every earlier in 0..later {
        rows[earlier].group != rows[later].group or rows[earlier].plan != rows[later].plan
      }
    }
}

// Each group has a shared row, and that has its shared premium.
spec fn lists_shared_premiums(rows: [ExtraRow], extras: [FeaturePremium]) -> Bool {
  (every group in 0..extras.size {
    any row in rows { row.group == group }
  })
    and every row in rows {
      if row.plan.is_empty() { extras.get(row.group)?.premium == row.premium }
    }
}

// Where no plan has its own premium, the saved file charges every plan the shared one.
pub spec fn shows_shared_premiums(saved: Saved, extras: [FeaturePremium]) -> Bool {
  every extra in extras {
    if extra.own.is_empty() {
      every name in extra.features { saved.charges_exactly(name, extra.premium.units) }
    }
  }
}

spec fn ExtraRow.charge(self, extras: [FeaturePremium], apartment: Apartment) -> Int {
  extra = extras.get(@group) else return 0
  is_for_plan = if extra.own.has(apartment.plan) {
    @plan == apartment.plan
  } else {
    @plan.is_empty()
  }

  applies = every name in extra.features { apartment.features.has(name) }
  if is_for_plan and applies { @premium.units } else { 0 }
}

proof fn names_read_back(names: [Text]) {
  require names.size > 0, have_no_semicolon(names)
  claim names.join("; ").text_parts("; ").size == names.size
  claim every i, name in names { names.join("; ").text_parts("; ")[i] == name }
}

// Two groups have no feature in common, so neither do their cells, which therefore differ.
proof fn groups_stay_apart(extras: [FeaturePremium]) {
  require has_plain_names(extras), are_disjoint(extras)
  claim every i, a in extras {
    every j, b in extras {
      i == j
        or (a.features.join("; ") != b.features.join("; ")
          and not any name in a.features.join("; ").text_parts("; ") {
            b.features.join("; ").text_parts("; ").has(name)
          })
    }
  }
}

proof fn same_charges(
  saved: Saved,
  premiums: [ExtraRow],
  extras: [FeaturePremium],
  apartment: Apartment,
) {
  require shows_extras(saved.extras, premiums, extras), lists_extras(premiums, extras)
  require has_plain_names(extras), are_disjoint(extras)
  claim saved.extras.sum(row => saved.charge(row, apartment))
    == premiums.sum(row => row.charge(extras, apartment))

  prove every i, row in premiums {
    saved.charge(saved.extras[i], apartment) == row.charge(extras, apartment)
  } by {
    names_read_back(extras[row.group].features)  // This is why no name may have a semicolon.
  }
}

proof fn shared_premiums_read_back(saved: Saved, premiums: [ExtraRow], extras: [FeaturePremium]) {
  require shows_extras(saved.extras, premiums, extras), lists_extras(premiums, extras)
  require lists_shared_premiums(premiums, extras), has_plain_names(extras), are_disjoint(extras)
  claim shows_shared_premiums(saved, extras)
}

proof fn same_bands(saved: Saved, bands: [BandRow], tables: Tables, apartment: Apartment) {
  require shows_bands(saved.bands, bands), lists_bands(bands, tables), tables.covers(apartment)
  claim any row in saved.bands { saved.is_in_band(apartment, row) }
  claim every row in saved.bands {
    if saved.is_in_band(apartment, row) {
      any band in tables.bands_for(apartment.plan).list {
        band.from <= apartment.floor <= band.to and amount(row, 2) == band.premium.units
      }
    }
  }
}

proof fn faithful_files_are_right(
  saved: Saved,
  pricing: Pricing,
  bands: [BandRow],
  premiums: [ExtraRow],
  list: PriceList,
) {
  spec extras = pricing.tables.extras

  require pricing.matches(list), has_plain_names(extras), are_disjoint(extras)
  require every _, apartment in list { apartment.is_sold or pricing.tables.covers(apartment) }
  require shows_amounts(saved.bases, pricing.tables.bases)
  require shows_bands(saved.bands, bands), lists_bands(bands, pricing.tables)
  require shows_extras(saved.extras, premiums, extras), lists_extras(premiums, extras)
  require every apartment: Apartment {
    premiums.sum(row => row.charge(extras, apartment))
      == tables.cents_for_features(extras, apartment)
  }

  require shows_amounts(saved.overrides, pricing.overrides), shows_reasons(saved.overrides, list)

  claim saved.is_right_for(list)

  prove saved.has_no_overlap()
  prove saved.charges_nothing_twice() by { groups_stay_apart(extras) }
  prove every _, apartment in list {
    if not apartment.is_sold {
      saved.adds_up(apartment) == pricing.tables.adds_up(apartment)
    }
  } by {
    same_charges(saved, premiums, extras, apartment)
    same_bands(saved, bands, pricing.tables, apartment)
  }
}
