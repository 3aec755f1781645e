// Finds what each of a spreadsheet's columns holds, from its heading.
import unicode

// Everything that has to be mended in a spreadsheet before it can be used.
pub data Unreadable { problems: List<Text> }

pub table Role | headings: Str {
  unit         | "unit, apartment, apt, flat, unit no, unit number"
  floor        | "floor, level, storey"
  plan         | "plan, floor plan, floorplan, layout, type"
  price        | "price, list price"
  status       | "status, availability"
  sold         | "sold"
  contract     | "contract price, sold price"
  features     | "features"
}

const required_roles: List<Role> = [:unit, :floor, :plan, :price]

pub type Columns {
  pub readonly headings: List<Text>,  // as they were written
  pub readonly by_role: Map<Role, Int>,
  pub readonly feature_columns: List<(Int, Text)>,  // Each one's position and heading.
  pub readonly ignored: List<Int>,
}
  claim every _, position in @by_role { 0 <= position < @headings.size }

pub spec fn Columns.has_plain_headings(self) -> Bool {
  every column in @feature_columns { not column.1.bytes.has(';') }
}

pub spec fn Columns.reads(self, position: Int) -> Bool {
  (any role: Role { @by_role.get(role) == position })
    or any column in @feature_columns { column.0 == position }
}

pub spec fn Columns.accounts_for(self, width: Int) -> Bool {
  every position in 0..width { @reads(position) or @ignored.has(position) }
}

spec fn Columns.has_distinct_headings(self) -> Bool {
  every i, column in @feature_columns {
    every j in 0..i { @feature_columns[j].1 != column.1 }
  }
}

// Case, underscores and extra spaces don't matter in a heading, a status or a feature.
pub fn normalized(text: Str) -> Text {
  unicode.words(unicode.name_key(text).replace("_", " ")).join(" ")
}

// A column called "view" holds features, and so does each one that's in `feature_headings`.
pub fn find(header: [Text], feature_headings: [Text]) -> Columns {
  claim if succeeds { identical(result.headings, header) }
  claim if succeeds { result.has_plain_headings() }

  // Two feature columns with one heading would be merged.
  claim if succeeds { result.has_distinct_headings() }

  claim if succeeds { result.accounts_for(header.size) }

  // A role's column has one of that role's headings.
  claim if succeeds {
    every role, position in result.by_role {
      0 <= position < header.size and role_of(normalized(header[position])) == role
    }
  }

  // No column that says what's sold is overlooked, whichever features are asked for.
  claim if succeeds {
    every position, written in header {
      if role_of(normalized(written)) is some(role) and role is :status | :sold | :contract {
        result.by_role.get(role) == position
      }
    }
  }

  wanted = feature_headings.map(heading => normalized(heading))
  var columns = Columns { headings: header, by_role: Map(), feature_columns: [], ignored: [] }
  var problems = List<Text>()
  for position, written in header {
    invariant not problems.is_empty() or columns.has_plain_headings()
    invariant not problems.is_empty() or columns.has_distinct_headings()
    invariant not problems.is_empty() or columns.accounts_for(position)

    invariant not problems.is_empty() or every at in 0..position {
      if role_of(normalized(header[at])) is some(role) and role is :status | :sold | :contract {
        columns.by_role.get(role) == at
      }
    }

    heading = normalized(written)
    if (wanted.has(heading) or heading == "view") and can_be_feature(written) {
      if heading.is_empty() or heading.has(';') {
        problems.push("a feature's heading can't be blank or have a semicolon: \"{written}\"")
      }

      if columns.feature_columns.first_where(column => column.1 == heading) is some((other, _)) {
        problems.push(
          "the feature columns \"{header[other]}\" and \"{written}\" have the same heading"
        )
      }

      columns.feature_columns.push((position, heading))
    } else if role_of(heading) is some(role) {
      if columns.by_role.get(role) is some(other) {
        problems.push("the columns \"{header[other]}\" and \"{written}\" mean the same thing")
      }

      columns.by_role[role] = position
    } else {
      columns.ignored.push(position)
    }
  }

  for role in required_roles {
    if not columns.by_role.has(role) {
      problems.push("there's no {role.name} column (its heading may be: {role.headings})")
    }
  }

  for heading in wanted {
    if not columns.feature_columns.any(column => column.1 == heading) {
      problems.push("there's no column for the feature \"{heading}\"")
    }
  }

  if not problems.is_empty() { fail Unreadable { problems } }
  columns
}

// Without a column that says what's sold, sold apartments would count as for sale, or lose their
// contract prices.
pub fn can_be_feature(heading: Str) -> Bool {
  role_of(normalized(heading)) is not some(:status | :sold | :contract)
}

pub fn has_required_headings(header: [Text]) -> Bool {
  required_roles.all(role => header.any(written => role_of(normalized(written)) == role))
}

fn role_of(heading: Str) -> Role? {
  for role in Role.all {
    if role.headings.split(',').any(each => each.trim() == heading) { return role }
  }

  none
}

pub fn Columns.has_cell_for_each(self, row: [Text]) -> Bool { row.size == @headings.size }

// A column that the spreadsheet doesn't have reads as blank.
pub fn Columns.cell(self, row: [Text], role: Role) -> Str {
  from row
  claim if @by_role.get(role) is some(at) { result == unicode.trim(row[at]) } else { result == "" }

  if @by_role.get(role) is some(position) { unicode.trim(row[position]) } else { "" }
}

pub fn Columns.can_mark_sales(self) -> Bool {
  @by_role.has(:status) or @by_role.has(:sold) or @by_role.has(:contract)
}
