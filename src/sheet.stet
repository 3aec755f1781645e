// Reads the sales gallery's spreadsheet. It refuses a cell that it would have to guess at.
part sheet/rows, sheet/sales, sheet/currencies, sheet/feature_cells, sheet/unused_columns
part proofs/sheet

import csv
import unicode
import ./apartments { Apartment, PriceList, have_no_semicolon }
import ./columns { Columns, Unreadable, normalized }
import ./money

pub data Sheet {
  list: PriceList,
  columns: Columns,
  unused_columns: List<Text>,
  missing_contracts: List<Text>,  // The sold units that are blank in a column of contract prices.
}

type BadRow { problem: Text }

pub fn parse(text: Str, feature_headings: [Text] = []) -> Sheet {
  claim if succeeds {
    every _, apartment in result.list { have_no_semicolon(apartment.features) }
  }

  claim if succeeds {
    filled_rows(text) returns all
      and all.size > 0
      and identical(result.columns, columns.find(all[0].1, feature_headings))
      and identical(result.list, parse_rows(all[1..], all[0].1.size, result.columns))
      and ignores_sold_rows(all[1..], all[0].1.size, result.columns, result.list)
  }

  claim if succeeds {
    filled_rows(text) returns all and overlooks_no_sale(all, result.columns)
  }

  rows = filled_rows(text) catch e { fail Unreadable { problems: ["{e}"] } }
  (_, header) = rows.first() else fail Unreadable { problems: ["it's empty"] }
  found = columns.find(header, feature_headings)
  problems = overlooked_sales(rows, found)
  list = parse_rows(rows[1..], header.size, found) catch e {
    fail Unreadable { problems: problems + e.problems }
  }

  if not problems.is_empty() { fail Unreadable { problems } }
  unused_columns = found.ignored.filter_map(position => column_name(rows, position))
  missing_contracts = units_missing_contracts(rows[1..], found, list)
  Sheet { list, columns: found, unused_columns, missing_contracts }
}

fn parse_rows(rows: [Row], width: Int, found: Columns) -> PriceList {
  // Each row is one apartment, so none is lost or overwritten.
  claim if succeeds {
    result.size == rows.size and every i, entry in result.entry_list() {
      describes(rows[i].1, found, entry.key, entry.value)
    }
  }

  claim if succeeds and found.has_plain_headings() {
    every _, apartment in result { have_no_semicolon(apartment.features) }
  }

  claim if succeeds {
    every row in rows {
      is_for_sale(row.1, width, found) == not says_sold(row.1, found)
    }
  }

  claim if succeeds { is_in_one_currency(rows, found) }

  claim if succeeds { ignores_sold_rows(rows, width, found, result) }

  for_sale = rows_for_sale(rows, width, found)
  flag_columns = find_flag_columns(for_sale, found)
  var list = PriceList(), first_lines = Map<Text, Int>(), problems = List<Text>()
  for index, (line, row) in rows {
    invariant every unit, _ in list { first_lines.has(unicode.name_key(unit)) }
    invariant not problems.is_empty()
      or (list.size == index and every i, entry in list.entry_list() {
        describes(rows[i].1, found, entry.key, entry.value)
      })

    invariant not problems.is_empty() or every i, entry in list.entry_list() {
      identical(apartment_in(rows[i].1, width, found, flag_columns), some(entry.value))
        and is_for_sale(rows[i].1, width, found) == not entry.value.is_sold
    }

    spec offered = list.values().filter(each => not each.is_sold)

    invariant not problems.is_empty() or offered.size == count_for_sale(rows, index, width, found)
    invariant not problems.is_empty() or every k, each in offered {
      k < for_sale.size
        and identical(apartment_in(for_sale[k], width, found, flag_columns), some(each))
    }

    (unit, apartment) = parse_row(row, width, found, flag_columns) catch bad {
      problems.push("line {line}: {bad.problem}")

      // A later row that repeats this one's unit has to be mended too.
      if row.size == width {
        _ = first_lines.get_or_insert(unicode.name_key(found.cell(row, :unit)), line)
      }

      continue
    }

    key = unicode.name_key(unit)
    if first_lines.get(key) is some(first_line) {
      problems.push("line {line}: unit {unit} is also on line {first_line}")
    } else {
      first_lines[key] = line
      prove identical(apartment_in(row, width, found, flag_columns), some(apartment))
      prove is_for_sale(row, width, found) == not apartment.is_sold
      spec grown = list.values() + [apartment]
      list[unit] = apartment
      prove not problems.is_empty() or identical(list.values(), grown)
    }
  }

  if currency_problem(rows, width, found) is some(problem) { problems.push(problem) }
  if rows.is_empty() { problems.push("it has no apartments") }
  if not problems.is_empty() { fail Unreadable { problems } }
  list
}

fn parse_row(row: [Text], width: Int, found: Columns, flag_columns: Set<Int>) -> (Text, Apartment) {
  claim if succeeds { describes(row, found, result.0, result.1) }

  // A price with an unquoted comma spills into the next cell, and mustn't be read as its first
  // part.
  if row.size != width {
    fail BadRow {
      problem: "it has {row.size.with_noun("cell", "cells")}, but there are {width} headings",
    }
  }

  unit = found.cell(row, :unit)
  plan = found.cell(row, :plan)
  if unit.is_empty() { fail BadRow { problem: "the unit is blank" } }
  if plan.is_empty() { fail BadRow { problem: "the plan is blank" } }

  floor = parse_floor(found.cell(row, :floor))
  price = money.parse_price(price_cell(row, found))
    else fail BadRow { problem: price_problem(row, found) }
  features = parse_features(row, found, flag_columns)
  (unit, Apartment { floor, plan, features, price, is_sold: is_sold(row, found) })
}

fn parse_floor(cell: Str) -> Int {
  if normalized(cell) is "g" | "ground" { return 0 }
  cell.to_int() else fail BadRow { problem: "the floor \"{cell}\" isn't a whole number or G" }
}

table yes_or_no(word: Str) -> Bool? {
  "yes" or "y" or "true" or "1" or "x" => true
  "" or "no" or "n" or "false" or "0" or "-" or "none" or "n/a" => false
  else                                 => none
}
