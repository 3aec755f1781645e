// Splits the text into rows of cells.
part of sheet

data Row { line: Int, cells: List<Text> }

// What each column holds, and the rows below the headings.
data Grid { columns: Columns, rows: List<Row> }

fn Grid.read(text: Str, feature_headings: [Text]) -> Grid {
  claim if succeeds {
    filled_rows(text) returns all
      and all.size > 0
      and identical(result.columns, columns.find(all[0].cells, feature_headings))
      and identical(result.rows, all[1..])
  }

  var rows = filled_rows(text) catch e { fail Unreadable { problems: ["{e}"] } }
  if rows.is_empty() { fail Unreadable { problems: ["it's empty"] } }
  header = rows.remove(0)
  Grid { columns: columns.find(header.cells, feature_headings), rows }
}

fn filled_rows(text: Str) -> List<Row> {
  var reader = csv.reader(text, separator_of(text)), rows = List<Row>()
  while reader.next() {
    if is_filled(reader.row) { rows.push(Row { line: reader.line, cells: reader.row }) }
  }

  rows
}

const separators: List<csv.Separator> = [',', ';', '\t', '|']

// Only the headings decide, since a guess from the rows could be swayed by a sold one.
fn separator_of(text: Str) -> csv.Separator {
  for separator in separators {
    if (starts_with_headings(text, separator) catch _ { false }) { return separator }
  }

  csv.guess_separator(text)  // The list will be refused, so this only helps to say why.
}

fn starts_with_headings(text: Str, separator: csv.Separator) -> Bool {
  var reader = csv.reader(text, separator)
  while reader.next() {
    if is_filled(reader.row) { return columns.has_required_headings(reader.row) }
  }

  false
}

fn is_filled(row: [Text]) -> Bool { not row.all(cell => cell.is_blank()) }
