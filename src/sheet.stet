// Reads the sales gallery's spreadsheet. It refuses a cell that it would have to guess at.
part proofs/sheet

import csv
import unicode
import ./apartments { Apartment, PriceList, have_no_semicolon }
import ./columns { Columns, Unreadable, normalized }
import ./money

pub data Sheet {
  list: PriceList,
  columns: Columns,
  unused_columns: List<Text>,
  missing_contracts: List<Text>,  // The sold units that are blank in a column of contract prices.
}

type BadRow { problem: Text }

// A row's line number, and its cells.
type Row = (Int, List<Text>)

pub fn parse(text: Str, feature_headings: [Text] = []) -> Sheet {
  claim if succeeds {
    every _, apartment in result.list { have_no_semicolon(apartment.features) }
  }

  claim if succeeds {
    filled_rows(text) returns all
      and all.size > 0
      and identical(result.columns, columns.find(all[0].1, feature_headings))
      and identical(result.list, parse_rows(all[1..], all[0].1.size, result.columns))
      and ignores_sold_rows(all[1..], all[0].1.size, result.columns, result.list)
  }

  claim if succeeds {
    filled_rows(text) returns all and overlooks_no_sale(all, result.columns)
  }

  rows = filled_rows(text) catch e { fail Unreadable { problems: ["{e}"] } }
  (_, header) = rows.first() else fail Unreadable { problems: ["it's empty"] }
  found = columns.find(header, feature_headings)
  problems = overlooked_sales(rows, found)
  list = parse_rows(rows[1..], header.size, found) catch e {
    fail Unreadable { problems: problems + e.problems }
  }

  if not problems.is_empty() { fail Unreadable { problems } }
  unused_columns = found.ignored.filter_map(position => column_name(rows, position))
  missing_contracts = units_missing_contracts(rows[1..], found, list)
  Sheet { list, columns: found, unused_columns, missing_contracts }
}

// Each column is read, or doesn't look like the only record of sales.
spec fn overlooks_no_sale(rows: [Row], found: Columns) -> Bool {
  every position in 0..rows[0].1.size {
    found.reads(position) or not may_hide_sales(rows, found, position)
  }
}

spec fn may_hide_sales(rows: [Row], found: Columns, position: Int) -> Bool {
  heading = normalized(rows[0].1[position])
  may_hold_contracts = heading.contains("price")
    and (heading.contains("contract") or heading.contains("sold") or heading.contains("sale"))
  may_mark_sales = any row in rows {
    row.1.get(position) is some(cell) and normalized(cell) == "sold"
  }

  (may_hold_contracts and not found.by_role.has(:contract))
    or (may_mark_sales and not found.by_role.has(:status) and not found.by_role.has(:sold))
}

// Names each unused column that may hold the only record of a sale or a contract price.
fn overlooked_sales(rows: [Row], found: Columns) -> List<Text> {
  claim result.is_empty()
    == every position in found.ignored { not may_hide_sales(rows, found, position) }

  has_status = found.by_role.has(:status) or found.by_role.has(:sold)
  var problems = List<Text>()
  for done, position in found.ignored {
    invariant problems.is_empty()
      == every earlier in found.ignored[..done] { not may_hide_sales(rows, found, earlier) }

    written = rows[0].1[position]
    if not found.by_role.has(:contract) and suggests_contract_prices(normalized(written)) {
      problems.push(advice(position, written, "hold contract prices", "contract price"))
    }

    if not has_status
        and rows.any(((_, row)) => row.get(position) is some(cell) and normalized(cell) == "sold") {
      problems.push(advice(position, written, "say what's sold", "status"))
    }
  }

  problems
}

fn suggests_contract_prices(heading: Str) -> Bool {
  heading.contains("price") and ["contract", "sold", "sale"].any(word => heading.contains(word))
}

fn advice(position: Int, written: Str, job: Str, heading: Str) -> Text {
  column = if written.is_blank() { unheaded(position) } else { "the column \"{written}\"" }
  "{column} isn't used, but may {job}: if it does, rename it to \"{heading}\", and otherwise remove it"
}

fn unheaded(position: Int) -> Text { "column {position + 1} (no heading)" }

fn units_missing_contracts(rows: [Row], found: Columns, list: PriceList) -> List<Text> {
  var units = List<Text>()
  if not found.by_role.has(:contract) { return units }
  for (_, row) in rows {
    unit = found.cell(row, :unit)
    if list[unit].is_sold and found.cell(row, :contract).is_empty() { units.push(unit) }
  }

  units
}

// Returns none for a column that's blank from its heading down, as an export's last ones often are.
fn column_name(rows: [Row], position: Int) -> Text? {
  cells = rows.map(((_, row)) => row[position])
  if cells.all(cell => cell.is_blank()) { return none }
  if cells[0].is_blank() { unheaded(position) } else { cells[0] }
}

fn parse_rows(rows: [Row], width: Int, found: Columns) -> PriceList {
  // Each row is one apartment, so none is lost or overwritten.
  claim if succeeds {
    result.size == rows.size and every i, entry in result.entry_list() {
      describes(rows[i].1, found, entry.key, entry.value)
    }
  }

  claim if succeeds and found.has_plain_headings() {
    every _, apartment in result { have_no_semicolon(apartment.features) }
  }

  claim if succeeds {
    every row in rows {
      is_for_sale(row.1, width, found) == not says_sold(row.1, found)
    }
  }

  claim if succeeds { is_in_one_currency(rows, found) }

  claim if succeeds { ignores_sold_rows(rows, width, found, result) }

  for_sale = rows_for_sale(rows, width, found)
  flag_columns = find_flag_columns(for_sale, found)
  var list = PriceList(), first_lines = Map<Text, Int>(), problems = List<Text>()
  for index, (line, row) in rows {
    invariant every unit, _ in list { first_lines.has(unicode.name_key(unit)) }
    invariant not problems.is_empty()
      or (list.size == index and every i, entry in list.entry_list() {
        describes(rows[i].1, found, entry.key, entry.value)
      })

    invariant not problems.is_empty() or every i, entry in list.entry_list() {
      identical(apartment_in(rows[i].1, width, found, flag_columns), some(entry.value))
        and is_for_sale(rows[i].1, width, found) == not entry.value.is_sold
    }

    spec offered = list.values().filter(each => not each.is_sold)

    invariant not problems.is_empty() or offered.size == count_for_sale(rows, index, width, found)
    invariant not problems.is_empty() or every k, each in offered {
      k < for_sale.size
        and identical(apartment_in(for_sale[k], width, found, flag_columns), some(each))
    }

    (unit, apartment) = parse_row(row, width, found, flag_columns) catch bad {
      problems.push("line {line}: {bad.problem}")

      // A later row that repeats this one's unit has to be mended too.
      if row.size == width {
        _ = first_lines.get_or_insert(unicode.name_key(found.cell(row, :unit)), line)
      }

      continue
    }

    key = unicode.name_key(unit)
    if first_lines.get(key) is some(first_line) {
      problems.push("line {line}: unit {unit} is also on line {first_line}")
    } else {
      first_lines[key] = line
      prove identical(apartment_in(row, width, found, flag_columns), some(apartment))
      prove is_for_sale(row, width, found) == not apartment.is_sold
      spec grown = list.values() + [apartment]
      list[unit] = apartment
      prove not problems.is_empty() or identical(list.values(), grown)
    }
  }

  if currency_problem(rows, width, found) is some(problem) { problems.push(problem) }
  if rows.is_empty() { problems.push("it has no apartments") }
  if not problems.is_empty() { fail Unreadable { problems } }
  list
}

// Names the first sign, and the first that differs from it.
fn currency_problem(rows: [Row], width: Int, found: Columns) -> Text? {
  claim if result is none and rows.all(row => row.1.size == width) {
    is_in_one_currency(rows, found)
  }

  var first: (Int, Text)? = none
  for index, (line, row) in rows {
    invariant every earlier in rows[..index] {
      if earlier.1.size == width
          and money.currency_sign(price_cell(earlier.1, found)) is some(seen) {
        first is some((_, only)) and seen == only
      }
    }

    if row.size != width { continue }
    sign = money.currency_sign(price_cell(row, found)) else continue
    if first is none { first = (line, sign) }
    if first is some((first_line, first_sign)) and sign != first_sign {
      return "the prices aren't in one currency: "
        + "line {first_line} has {first_sign}, and line {line} has {sign}"
    }
  }

  none
}

// Any one of these cells is enough to mark a sale.
spec fn says_sold(row: [Text], found: Columns) -> Bool {
  status = found.cell(row, :status)
  sold = found.cell(row, :sold)
  found.cell(row, :contract) != ""
    or (status != ""
      and normalized(status) is "sold" | "contracted" | "under contract" | "closed" | "settled")
    or (sold != "" and normalized(sold) is "yes" | "y" | "true" | "1" | "x")
}

// An apartment's price comes from its own row, and from the contract price if there is one.
spec fn price_source(row: [Text], found: Columns) -> columns.Role {
  if found.cell(row, :contract) == "" { :price } else { :contract }
}

// No two of the prices that are used have different signs.
spec fn is_in_one_currency(rows: [Row], found: Columns) -> Bool {
  every a in rows {
    every b in rows {
      first = money.currency_sign(found.cell(a.1, price_source(a.1, found)))
      second = money.currency_sign(found.cell(b.1, price_source(b.1, found)))
      first is none or second is none or first == second
    }
  }
}

spec fn describes(row: [Text], found: Columns, unit: Str, apartment: Apartment) -> Bool {
  floor = found.cell(row, :floor)
  unit == found.cell(row, :unit)
    and (parsed_int(floor) == apartment.floor
      or (apartment.floor == 0 and normalized(floor) is "g" | "ground"))
    and apartment.plan == found.cell(row, :plan)
    and apartment.is_sold == says_sold(row, found)
    and money.parse_price(found.cell(row, price_source(row, found))) == apartment.price
}

// Returns each row that isn't blank, with its line number.
fn filled_rows(text: Str) -> List<Row> {
  var reader = csv.reader(text, separator_of(text)), rows = List<Row>()
  while reader.next() {
    if is_filled(reader.row) { rows.push((reader.line, reader.row)) }
  }

  rows
}

const separators: List<csv.Separator> = [',', ';', '\t', '|']

// Only the headings decide, since a guess from the rows could be swayed by a sold one.
fn separator_of(text: Str) -> csv.Separator {
  for separator in separators {
    if (starts_with_headings(text, separator) catch _ { false }) { return separator }
  }

  csv.guess_separator(text)  // The list will be refused, so this only helps to say why.
}

fn starts_with_headings(text: Str, separator: csv.Separator) -> Bool {
  var reader = csv.reader(text, separator)
  while reader.next() {
    if is_filled(reader.row) { return columns.has_required_headings(reader.row) }
  }

  false
}

fn is_filled(row: [Text]) -> Bool { not row.all(cell => cell.is_blank()) }

fn parse_row(row: [Text], width: Int, found: Columns, flag_columns: Set<Int>) -> (Text, Apartment) {
  claim if succeeds { describes(row, found, result.0, result.1) }

  // A price with an unquoted comma spills into the next cell, and mustn't be read as its first
  // part.
  if row.size != width {
    fail BadRow {
      problem: "it has {row.size.with_noun("cell", "cells")}, but there are {width} headings",
    }
  }

  unit = found.cell(row, :unit)
  plan = found.cell(row, :plan)
  if unit.is_empty() { fail BadRow { problem: "the unit is blank" } }
  if plan.is_empty() { fail BadRow { problem: "the plan is blank" } }

  floor = parse_floor(found.cell(row, :floor))
  price = money.parse_price(price_cell(row, found))
    else fail BadRow { problem: price_problem(row, found) }
  features = parse_features(row, found, flag_columns)
  (unit, Apartment { floor, plan, features, price, is_sold: is_sold(row, found) })
}

fn parse_floor(cell: Str) -> Int {
  if normalized(cell) is "g" | "ground" { return 0 }
  cell.to_int() else fail BadRow { problem: "the floor \"{cell}\" isn't a whole number or G" }
}

fn price_cell(row: [Text], found: Columns) -> Str {
  from row

  contract = found.cell(row, :contract)
  if contract.is_empty() { found.cell(row, :price) } else { contract }
}

fn price_problem(row: [Text], found: Columns) -> Text {
  cell = price_cell(row, found)
  has_contract = not found.cell(row, :contract).is_empty()
  column = if has_contract { "contract price" } else { "price" }
  problem = "the {column} \"{cell}\" isn't an amount like 650000 or 650,000.50, above 0 and up to "
    + money.pretty(money.max_price)

  // A row whose status is unclear is refused for that once its price is mended.
  needs_contract = not has_contract and (is_sold(row, found) catch _ { false })
  if needs_contract { "{problem}; a sold apartment needs its contract price" } else { problem }
}

table yes_or_no(word: Str) -> Bool? {
  "yes" or "y" or "true" or "1" or "x" => true
  "" or "no" or "n" or "false" or "0" or "-" or "none" or "n/a" => false
  else                                 => none
}

table means_sold(status: Str) -> Bool? {
  "sold" or "contracted" or "under contract" or "closed" or "settled" => true
  "available" or "for sale" or "unsold" or "reserved" or "held" => false
  else => none
}

// Any of the three cells may say whether it's sold, and those that aren't blank have to agree.
fn parse_sale(status: Str, sold: Str, contract: Str) -> Bool {
  var answers = List<Bool>()
  if not status.is_empty() {
    answers.push(means_sold(normalized(status))
      else fail BadRow { problem: "the status \"{status}\" isn't known: write sold or available" })
  }

  if not sold.is_empty() {
    answers.push(yes_or_no(normalized(sold))
      else fail BadRow { problem: "the sold column has \"{sold}\": write yes or no" })
  }

  if not contract.is_empty() { answers.push(true) }
  if answers.has(true) and answers.has(false) {
    fail BadRow { problem: "one cell says that it's sold, and another that it isn't" }
  }

  answers.has(true)
}

fn is_sold(row: [Text], found: Columns) -> Bool {
  claim if succeeds { result == says_sold(row, found) }

  parse_sale(found.cell(row, :status), found.cell(row, :sold), found.cell(row, :contract))
}

// A bad row is left out here, and reported when it's parsed.
fn is_for_sale(row: [Text], width: Int, found: Columns) -> Bool {
  row.size == width and not (is_sold(row, found) catch _ { true })
}

fn rows_for_sale(rows: [Row], width: Int, found: Columns) -> List<List<Text>> {
  claim result.size == count_for_sale(rows, rows.size, width, found)
  claim every i, row in rows {
    if is_for_sale(row.1, width, found) {
      at = count_for_sale(rows, i, width, found)
      at < result.size and identical(result[at], row.1)
    }
  }

  var kept = List<List<Text>>()
  for (_, row) in rows {
    if is_for_sale(row, width, found) { kept.push(row) }
  }

  kept
}

// The yes-or-no columns. Any other feature column holds kinds, and there N may well be north. Sold
// rows have no say, or they could rename the features in the tables.
fn find_flag_columns(for_sale: [List<Text>], found: Columns) -> Set<Int> {
  var flags = Set.of(found.feature_columns.map(column => column.0))
  flags.retain(position => are_flags(Set.of(for_sale.map(row => normalized(row[position])))))
  flags
}

fn are_flags(words: Set<Text>) -> Bool {
  // An N that sets some apartments apart, with no yes beside it, is taken for north.
  has_yes = words.any(word => yes_or_no(word) == true)
  has_north = words.has("n") and words.size > 1 and not has_yes
  not has_north and words.all(word => yes_or_no(word) is not none)
}

fn means_nothing(word: Str) -> Bool { word is "" | "no" | "none" | "n/a" | "-" | "0" }

fn parse_features(row: [Text], found: Columns, flag_columns: Set<Int>) -> List<Text> {
  claim if found.has_plain_headings() { have_no_semicolon(result) }

  var features = Set.of(words_in(found.cell(row, :features)))
  for (position, heading) in found.feature_columns {
    // The proof only just passes without this.
    invariant if found.has_plain_headings() {
      every name in features { not name.bytes.has(';') }
    }

    if not flag_columns.has(position) {
      for word in words_in(row[position]) { features.add("{heading}: {word}") }
    } else if yes_or_no(normalized(row[position])) == true {
      features.add(heading)
    }
  }

  features.keys().sorted()
}

// Semicolons separate the features in the saved files, so no name may have one. Normalizing turns a
// Greek question mark into a semicolon, and so it comes before the split.
fn words_in(cell: Str) -> List<Text> {
  claim have_no_semicolon(result)

  listed = normalized(with_semicolons(cell))
  var words = List<Text>()
  for part in listed.split(';') {
    word = unicode.trim(part)
    if not means_nothing(word) { words.push(word) }
  }

  words
}

const digits = ascii_set("0123456789")

// Turns each separator into a semicolon. The comma in a number such as 1,200 isn't one.
fn with_semicolons(cell: Str) -> Text {
  var text = ""
  for index, part in cell.replace("\n", ";").replace("|", ";").split(',').list() {
    is_in_number = text.bytes.last() is some('0'..='9') and part.skip(0, digits) == 3
    if index > 0 {
      text.push(if is_in_number { ',' } else { ';' })
    }

    text.add(part)
  }

  text
}
