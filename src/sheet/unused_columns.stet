// Names the columns that aren't read, and objects to any that may hold sales.
part of sheet

// A column that's blank from its heading down is left out, as an export's last ones often are.
fn Grid.unused_columns(self) -> List<Text> {
  var names = List<Text>()
  for position in @columns.ignored {
    heading = @columns.headings[position]
    if not heading.is_blank() {
      names.push(heading)
    } else if @rows.any(row => not row.cells[position].is_blank()) {
      names.push(unheaded(position))
    }
  }

  names
}

// Names each unused column that may hold the only record of a sale or a contract price.
fn Grid.overlooked_sales(self) -> List<Text> {
  claim result.is_empty() == every position in @columns.ignored { not @may_hide_sales(position) }

  has_contracts = @columns.by_role.has(:contract)
  has_status = @columns.by_role.has(:status) or @columns.by_role.has(:sold)
  var problems = List<Text>()
  for position in @columns.ignored {
    written = @columns.headings[position]
    if not has_contracts and suggests_contract_prices(normalized(written)) {
      problems.push(advice(position, written, "hold contract prices", "contract price"))
    }

    if not has_status
        and @rows.any(row => row.cells.get(position) is some(cell) and normalized(cell) == "sold") {
      problems.push(advice(position, written, "say what's sold", "status"))
    }
  }

  problems
}

fn suggests_contract_prices(heading: Str) -> Bool {
  heading.contains("price") and ["contract", "sold", "sale"].any(word => heading.contains(word))
}

fn advice(position: Int, written: Str, job: Str, heading: Str) -> Text {
  column = if written.is_blank() { unheaded(position) } else { "the column \"{written}\"" }
  "{column} isn't used, but may {job}: if it does, rename it to \"{heading}\", and otherwise remove it"
}

fn unheaded(position: Int) -> Text { "column {position + 1} (no heading)" }
