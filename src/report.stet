// The account of the pattern that a person reads.
import unicode { Align }
import ./apartments { Apartment }
import ./bands { Band }
import ./doubts
import ./exceptions { Exception }
import ./money { pretty, signed }
import ./pricing { Pricing }
import ./sheet { Sheet }
import ./tables { BandSet, FeaturePremium, Tables, Users }

// The apartments for sale, and those of them that the tables price exactly.
data Evidence { for_sale: List<Apartment>, fitting: List<Apartment> }

fn Evidence.support(self, is_relevant: fn(Apartment) -> Bool) -> Text {
  "{@fitting.count(each => is_relevant(each))} of {@for_sale.count(each => is_relevant(each))}"
}

fn Evidence.among(self, users: Users) -> Evidence {
  Evidence {
    for_sale: @for_sale.filter(each => users.has(each.plan)),
    fitting: @fitting.filter(each => users.has(each.plan)),
  }
}

pub fn write(parsed: Sheet, pricing: Pricing) -> Text {
  fitting = exceptions.fitting(parsed.list, pricing)
  evidence = Evidence { for_sale: apartments.for_sale(parsed.list), fitting: fitting.values() }
  odd = exceptions.find(parsed.list, pricing)
  sections = [
    summary(parsed, evidence, pricing),
    base_section(pricing.tables, evidence),
    pricing.tables.band_sets().map(set => band_section(set, evidence.among(set.users))).join("\n"),
    feature_section(pricing.tables, evidence),
    exception_section(
      "Likely typing errors (kept as listed)",
      odd.filter(each => each.is_likely_typo),
    ),
    exception_section("Exceptions", odd.filter(each => not each.is_likely_typo)),
    doubt_section(doubts.find(pricing.tables, fitting)),
  ]

  sections.filter(section => not section.is_empty()).join("\n")
}

fn summary(parsed: Sheet, evidence: Evidence, pricing: Pricing) -> Text {
  fitting = evidence.fitting.size
  odd = evidence.for_sale.size - fitting
  sold = parsed.list.size - evidence.for_sale.size
  var lines: List<Text> = [
    "{parsed.list.size.with_noun("apartment", "apartments")}: {fitting.with_commas()} priced by the tables, "
      + "{odd.with_noun("exception", "exceptions")}, {sold.with_commas()} sold at contract prices.",
  ]

  if pricing.exceptions_without.by_plan is some(count) {
    lines.push("Without --by-plan: {count.with_noun("exception", "exceptions")}.")
  }

  unfixed = pricing.exceptions_without.premium
  if unfixed < odd {
    lines.push("Without --premium: {unfixed.with_noun("exception", "exceptions")}.")
  }

  if evidence.for_sale.is_empty() {
    lines.push("Nothing is for sale, so there's no pattern to find.")
  }

  if odd > fitting {
    lines.push("Most prices are exceptions, so don't rely on this pattern.")
  }

  if not parsed.can_mark_sales {
    lines.push("There's no status column, so every apartment counts as for sale.")
  }

  if not parsed.unused_columns.is_empty() {
    lines.push("Columns that weren't used (see --feature): {parsed.unused_columns.join(", ")}.")
  }

  if not parsed.missing_contracts.is_empty() {
    units = parsed.missing_contracts.join(", ")
    lines.push("No contract price is given, so the list price is kept for: {units}.")
  }

  paragraph(lines)
}

fn base_section(tables: Tables, evidence: Evidence) -> Text {
  var rows = List<List<Text>>()
  for plan, base in tables.bases {
    rows.push([plan, pretty(base), evidence.support(each => each.plan == plan)])
  }

  section("Base prices", ["Plan", "Base", "Fit"], [:left, :right, :right], rows)
}

fn band_section(set: BandSet, evidence: Evidence) -> Text {
  var rows = List<List<Text>>()
  for band in set.bands.list {
    support = evidence.support(each => band.covers(each.floor))
    rows.push([band.name(), signed(band.premium), support, boundary_note(band, evidence)])
  }

  title: Text = if set.users is :only(plan) { "Floor bands for plan {plan}" } else { "Floor bands" }
  section(title, ["Floors", "Premium", "Fit"], [:left, :right, :right], rows)
}

// The floors at either end of a band may have only sold apartments or exceptions, or not exist.
fn boundary_note(band: Band, evidence: Evidence) -> Text {
  floors = evidence.fitting.map(each => each.floor).filter(floor => band.covers(floor))
  var gaps = List<Text>()
  if floors.min() is some(lowest) and lowest > band.from { gaps.push("below floor {lowest}") }
  if floors.max() is some(highest) and highest < band.to { gaps.push("above floor {highest}") }
  if gaps.is_empty() { "" } else { "no evidence {gaps.join(" or ")}" }
}

fn feature_section(tables: Tables, evidence: Evidence) -> Text {
  var rows = List<List<Text>>()
  for row in tables.premium_rows() {
    rows.push([
      row.name(),
      signed(row.premium),
      evidence.support(each => row.applies_to(each)),
      premium_note(row.extra),
    ])
  }

  section("Feature premiums", ["Feature", "Premium", "Fit"], [:left, :right, :right], rows)
}

fn premium_note(extra: FeaturePremium) -> Text {
  var notes = List<Text>()
  if extra.is_fixed { notes.push("fixed") }
  if extra.features.size > 1 { notes.push("inseparable: always together, so one premium") }
  notes.join("; ")
}

fn exception_section(title: Str, odd: [Exception]) -> Text {
  var rows = List<List<Text>>()
  for each in odd {
    rows.push([
      each.unit,
      pretty(each.listed),
      pretty(each.expected),
      signed(each.difference()),
      each.notes.join("; "),
    ])
  }

  section(title, ["Unit", "Listed", "Tables", "Difference"], [:left, :right, :right, :right], rows)
}

fn doubt_section(sentences: [Text]) -> Text {
  if sentences.is_empty() { return "" }
  "Worth checking\n" + paragraph(sentences.map(sentence => "  - {sentence}"))
}

fn section(
  title: Str,
  take header: List<Text>,
  alignments: [Align],
  take rows: List<List<Text>>,
) -> Text {
  if rows.is_empty() { return "" }
  rows.insert(0, header)
  lines = unicode.format_table(rows, alignments).lines().map(line => "  {line.trim_end()}\n")
  paragraph([title]) + lines.join("")
}

// Names come from the spreadsheet, so they may hold characters that a terminal would act on.
fn paragraph(lines: [Text]) -> Text {
  var text = ""
  for line in lines {
    for char in line.chars {
      text.push_char(
        if char.is_unsafe_to_print() or char is '\n' | '\t' { '\u{fffd}' } else { char }
      )
    }

    text.push('\n')
  }

  text
}
