// Reads which features a row has.
part of sheet

// The yes-or-no columns. Any other feature column holds kinds, and there N may well be north.
fn find_flag_columns(for_sale: [List<Text>], found: Columns) -> Set<Int> {
  var flags = Set.of(found.feature_columns.map(column => column.0))
  flags.retain(position => are_flags(Set.of(for_sale.map(row => normalized(row[position])))))
  flags
}

fn are_flags(words: Set<Text>) -> Bool {
  // An N that sets some apartments apart, with no yes beside it, is taken for north.
  has_yes = words.any(word => yes_or_no(word) == true)
  has_north = words.has("n") and words.size > 1 and not has_yes
  not has_north and words.all(word => yes_or_no(word) is not none)
}

fn RowParser.features(self, cells: [Text]) -> List<Text> {
  claim if @columns.has_plain_headings() { have_no_semicolon(result) }

  var features = Set.of(words_in(@columns.cell(cells, :features)))
  for (position, heading) in @columns.feature_columns {
    // The proof only just passes without this.
    invariant if @columns.has_plain_headings() {
      every name in features { not name.bytes.has(';') }
    }

    if not @flag_columns.has(position) {
      for word in words_in(cells[position]) { features.add("{heading}: {word}") }
    } else if yes_or_no(normalized(cells[position])) == true {
      features.add(heading)
    }
  }

  features.keys().sorted()
}

// Semicolons separate the features in the saved files, so no name may have one. Normalizing turns a
// Greek question mark into a semicolon, and so it comes before the split.
fn words_in(cell: Str) -> List<Text> {
  claim have_no_semicolon(result)

  listed = normalized(with_semicolons(cell))
  var words = List<Text>()
  for part in listed.split(';') {
    word = unicode.trim(part)
    if not means_nothing(word) { words.push(word) }
  }

  words
}

fn means_nothing(word: Str) -> Bool { word is "" | "no" | "none" | "n/a" | "-" | "0" }

const digits = ascii_set("0123456789")

// Turns each separator into a semicolon. The comma in a number such as 1,200 isn't one.
fn with_semicolons(cell: Str) -> Text {
  var text = ""
  for index, part in cell.replace("\n", ";").replace("|", ";").split(',').list() {
    is_in_number = text.bytes.last() is some('0'..='9') and part.skip(0, digits) == 3
    if index > 0 {
      text.push(if is_in_number { ',' } else { ';' })
    }

    text.add(part)
  }

  text
}
