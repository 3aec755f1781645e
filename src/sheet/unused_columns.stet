// Names the columns that aren't read, and objects to any that may hold sales.
part of sheet

// Returns none for a column that's blank from its heading down, as an export's last ones often are.
fn column_name(rows: [Row], position: Int) -> Text? {
  cells = rows.map(((_, row)) => row[position])
  if cells.all(cell => cell.is_blank()) { return none }
  if cells[0].is_blank() { unheaded(position) } else { cells[0] }
}

// Names each unused column that may hold the only record of a sale or a contract price.
fn overlooked_sales(rows: [Row], found: Columns) -> List<Text> {
  claim result.is_empty()
    == every position in found.ignored { not may_hide_sales(rows, found, position) }

  has_status = found.by_role.has(:status) or found.by_role.has(:sold)
  var problems = List<Text>()
  for done, position in found.ignored {
    invariant problems.is_empty()
      == every earlier in found.ignored[..done] { not may_hide_sales(rows, found, earlier) }

    written = rows[0].1[position]
    if not found.by_role.has(:contract) and suggests_contract_prices(normalized(written)) {
      problems.push(advice(position, written, "hold contract prices", "contract price"))
    }

    if not has_status
        and rows.any(((_, row)) => row.get(position) is some(cell) and normalized(cell) == "sold") {
      problems.push(advice(position, written, "say what's sold", "status"))
    }
  }

  problems
}

fn suggests_contract_prices(heading: Str) -> Bool {
  heading.contains("price") and ["contract", "sold", "sale"].any(word => heading.contains(word))
}

fn advice(position: Int, written: Str, job: Str, heading: Str) -> Text {
  column = if written.is_blank() { unheaded(position) } else { "the column \"{written}\"" }
  "{column} isn't used, but may {job}: if it does, rename it to \"{heading}\", and otherwise remove it"
}

fn unheaded(position: Int) -> Text { "column {position + 1} (no heading)" }
