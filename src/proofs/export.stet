// Why files whose cells show the tables and overrides give the sales system the right prices.
part of export

spec fn shows_amounts(rows: [List<List<u8>>], amounts: Map<Text, Money>) -> Bool {
  rows.size == amounts.size and every i, entry in amounts.entry_list() {
    cell(rows[i], 0) == entry.key and cents_in(cell(rows[i], 1)) == entry.value.units
  }
}

spec fn shows_reasons(rows: [List<List<u8>>], list: PriceList) -> Bool {
  every unit, apartment in list {
    every row in rows {
      if cell(row, 0) == unit { (cell(row, 2) == "sold") == apartment.is_sold }
    }
  }
}

spec fn shows_bands(rows: [List<List<u8>>], bands: Bands) -> Bool {
  rows.size == bands.list.size and every i, band in bands.list {
    parsed_int(cell(rows[i], 0)) == band.from
      and parsed_int(cell(rows[i], 1)) == band.to
      and cents_in(cell(rows[i], 2)) == band.premium.units
  }
}

spec fn shows_extras(rows: [List<List<u8>>], extras: [FeaturePremium]) -> Bool {
  rows.size == extras.size and every i, extra in extras {
    cell(rows[i], 0) == extra.features.join("; ")
      and cents_in(cell(rows[i], 1)) == extra.premium.units
  }
}

proof fn names_read_back(names: [Text]) {
  require names.size > 0, have_no_semicolon(names)
  claim names.join("; ").text_parts("; ").size == names.size
  claim every i, name in names { names.join("; ").text_parts("; ")[i] == name }
}

proof fn same_charges(rows: [List<List<u8>>], extras: [FeaturePremium], apartment: Apartment) {
  require shows_extras(rows, extras), has_plain_names(extras)
  claim rows.sum(row => sales_system.charge(row, apartment))
    == tables.cents_for_features(extras, apartment)

  if extras.size > 0 {
    last = extras.size - 1
    same_charges(rows[..last], extras[..last], apartment)
    names_read_back(extras[last].features)  // This is why no name may have a semicolon.
  }
}

proof fn faithful_files_are_right(saved: Saved, pricing: Pricing, list: PriceList) {
  require pricing.matches(list), has_plain_names(pricing.tables.extras)
  require shows_amounts(saved.bases, pricing.tables.bases),
    shows_bands(saved.bands, pricing.tables.bands)
  require shows_extras(saved.extras, pricing.tables.extras)
  require shows_amounts(saved.overrides, pricing.overrides), shows_reasons(saved.overrides, list)
  claim saved.is_right_for(list)

  prove every unit, apartment in list { saved.reproduces(unit, apartment) } by {
    same_charges(saved.extras, pricing.tables.extras, apartment)
    prove saved.adds_up(apartment) == pricing.tables.adds_up(apartment)
  }
}
