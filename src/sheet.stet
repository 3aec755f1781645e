// Reads the sales gallery's spreadsheet. It refuses a cell that it would have to guess at.
part sheet/rows, sheet/sales, sheet/currencies, sheet/feature_cells, sheet/unused_columns
part proofs/sheet

import csv
import unicode
import ./apartments { Apartment, PriceList, have_no_semicolon }
import ./columns { Columns, Unreadable, normalized }
import ./money

// The price list, and what the report has to say about how it was read.
pub data Sheet {
  list: PriceList,
  can_mark_sales: Bool = false,
  unused_columns: List<Text> = [],
  // The sold units that are blank in a column of contract prices.
  missing_contracts: List<Text> = [],
}

type BadRow { problem: Text }

pub fn parse(text: Str, feature_headings: [Text] = []) -> Sheet {
  claim if succeeds {
    every _, apartment in result.list { have_no_semicolon(apartment.features) }
  }

  claim if succeeds {
    Grid.read(text, feature_headings) returns grid
      and identical(result.list, grid.parse_rows())
      and grid.ignores_sold_rows(result.list)
  }

  claim if succeeds {
    Grid.read(text, feature_headings) returns grid and grid.overlooks_no_sale()
  }

  grid = Grid.read(text, feature_headings)
  problems = grid.overlooked_sales()
  list = grid.parse_rows() catch e { fail Unreadable { problems: problems + e.problems } }
  if not problems.is_empty() { fail Unreadable { problems } }
  missing_contracts = grid.units_missing_contracts(list)
  Sheet {
    list,
    can_mark_sales: grid.columns.can_mark_sales(),
    unused_columns: grid.unused_columns(),
    missing_contracts,
  }
}

fn Grid.parse_rows(self) -> PriceList {
  // Each row is one apartment, so none is lost or overwritten.
  claim if succeeds {
    result.size == @rows.size and every i, entry in result.entry_list() {
      describes(@rows[i].cells, @columns, entry.key, entry.value)
    }
  }

  claim if succeeds and @columns.has_plain_headings() {
    every _, apartment in result { have_no_semicolon(apartment.features) }
  }

  claim if succeeds {
    every row in @rows { @is_for_sale(row) == not says_sold(row.cells, @columns) }
  }

  claim if succeeds { @is_in_one_currency() }

  claim if succeeds { @ignores_sold_rows(result) }

  for_sale = @rows_for_sale()
  parser = RowParser.new(@columns, for_sale)
  var list = PriceList(), first_lines = Map<Text, Int>(), problems = List<Text>()
  for index, row in @rows {
    invariant every unit, _ in list { first_lines.has(unicode.name_key(unit)) }
    invariant not problems.is_empty()
      or (list.size == index and every i, entry in list.entry_list() {
        describes(@rows[i].cells, @columns, entry.key, entry.value)
      })

    invariant not problems.is_empty() or every i, entry in list.entry_list() {
      identical(parser.apartment_in(@rows[i].cells), some(entry.value))
        and @is_for_sale(@rows[i]) == not entry.value.is_sold
    }

    spec offered = list.values().filter(each => not each.is_sold)

    invariant not problems.is_empty() or offered.size == @count_for_sale(index)
    invariant not problems.is_empty() or every k, each in offered {
      k < for_sale.size and identical(parser.apartment_in(for_sale[k]), some(each))
    }

    (unit, apartment) = parser.parse(row.cells) catch bad {
      problems.push("line {row.line}: {bad.problem}")

      // A later row that repeats this one's unit has to be mended too.
      if @columns.has_cell_for_each(row.cells) {
        _ = first_lines.get_or_insert(unicode.name_key(@columns.cell(row.cells, :unit)), row.line)
      }

      continue
    }

    key = unicode.name_key(unit)
    if first_lines.get(key) is some(first_line) {
      problems.push("line {row.line}: unit {unit} is also on line {first_line}")
    } else {
      first_lines[key] = row.line
      prove identical(parser.apartment_in(row.cells), some(apartment))
      prove @is_for_sale(row) == not apartment.is_sold
      spec grown = list.values() + [apartment]
      list[unit] = apartment
      prove not problems.is_empty() or identical(list.values(), grown)
    }
  }

  if @currency_problem() is some(problem) { problems.push(problem) }
  if @rows.is_empty() { problems.push("it has no apartments") }
  if not problems.is_empty() { fail Unreadable { problems } }
  list
}

// All that's needed to read one row by itself.
data RowParser {
  columns: Columns,
  flag_columns: Set<Int>,  // the positions of the feature columns that hold yes or no
}

// Sold rows have no say in how a column is read, or they could rename the features in the tables.
fn RowParser.new(found: Columns, for_sale: [List<Text>]) -> RowParser {
  RowParser { columns: found, flag_columns: find_flag_columns(for_sale, found) }
}

// Returns the unit and its apartment.
fn RowParser.parse(self, cells: [Text]) -> (Text, Apartment) {
  claim if succeeds { describes(cells, @columns, result.0, result.1) }

  // A price with an unquoted comma spills into the next cell, and mustn't be read as its first
  // part.
  if not @columns.has_cell_for_each(cells) {
    count = cells.size.with_noun("cell", "cells")
    fail BadRow { problem: "it has {count}, but there are {@columns.headings.size} headings" }
  }

  unit = @columns.cell(cells, :unit)
  plan = @columns.cell(cells, :plan)
  if unit.is_empty() { fail BadRow { problem: "the unit is blank" } }
  if plan.is_empty() { fail BadRow { problem: "the plan is blank" } }

  floor = parse_floor(@columns.cell(cells, :floor))
  sale = SaleCells.new(cells, @columns)
  price = sale.price()
  (unit, Apartment { floor, plan, features: @features(cells), price, is_sold: sale.is_sold() })
}

fn parse_floor(cell: Str) -> Int {
  if normalized(cell) is "g" | "ground" { return 0 }
  cell.to_int() else fail BadRow { problem: "the floor \"{cell}\" isn't a whole number or G" }
}

table yes_or_no(word: Str) -> Bool? {
  "yes" or "y" or "true" or "1" or "x" => true
  "" or "no" or "n" or "false" or "0" or "-" or "none" or "n/a" => false
  else                                 => none
}
