// Splits the text into rows of cells.
part of sheet

// A row's line number, and its cells.
type Row = (Int, List<Text>)

// Returns each row that isn't blank, with its line number.
fn filled_rows(text: Str) -> List<Row> {
  var reader = csv.reader(text, separator_of(text)), rows = List<Row>()
  while reader.next() {
    if is_filled(reader.row) { rows.push((reader.line, reader.row)) }
  }

  rows
}

const separators: List<csv.Separator> = [',', ';', '\t', '|']

// Only the headings decide, since a guess from the rows could be swayed by a sold one.
fn separator_of(text: Str) -> csv.Separator {
  for separator in separators {
    if (starts_with_headings(text, separator) catch _ { false }) { return separator }
  }

  csv.guess_separator(text)  // The list will be refused, so this only helps to say why.
}

fn starts_with_headings(text: Str, separator: csv.Separator) -> Bool {
  var reader = csv.reader(text, separator)
  while reader.next() {
    if is_filled(reader.row) { return columns.has_required_headings(reader.row) }
  }

  false
}

fn is_filled(row: [Text]) -> Bool { not row.all(cell => cell.is_blank()) }
