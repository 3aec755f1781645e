import ./infer
import ./towers { Shape }

fn report_for(text: Str, is_by_plan: Bool = false) -> Text {
  parsed = sheet.parse(text)
  write(parsed, infer.recast(parsed.list, is_by_plan))
}

test "reports the pattern, inseparable features, typing errors and exceptions" {
  list = """
    unit,floor,plan,price,status,features,Agent
    101,1,A,540000,,,
    102,1,A,570000,,sea;corner,
    103,1,A,450000,,,
    201,2,A,500000,sold,sea,
    301,3,A,552000,,,
    302,3,A,582000,,sea;corner,
    303,3,A,569000,,,
    """

  expect report_for(list).trim_end() == """
    7 apartments: 4 priced by the tables, 2 exceptions, 1 sold at contract prices.
    Columns that weren't used (see --feature): Agent.

    Base prices
      Plan     Base     Fit
      A     540,000  4 of 6

    Floor bands
      Floors  Premium     Fit
      1 to 2        0  2 of 3  no evidence above floor 1
      3       +12,000  2 of 3

    Feature premiums
      Feature       Premium     Fit
      corner + sea  +30,000  2 of 2  inseparable: always together, so one premium

    Likely typing errors (kept as listed)
      Unit   Listed   Tables  Difference
      103   450,000  540,000     -90,000  two digits swapped

    Exceptions
      Unit   Listed   Tables  Difference
      303   569,000  552,000     +17,000
    """
}

test "features are reported as inseparable exactly when the same apartments for sale have them" {
  // Each feature's bits say which of three apartments for sale have it.
  owners: List<(Text, Int)> = [("f", each(1..8)), ("g", each(1..8)), ("h", each(1..8))]
  var text = "unit,floor,plan,price,status,features\nsold,1,A,450,sold,f\n"
  for unit in 0..3 {
    names = owners.filter(((_, bits)) => (bits >> unit) % 2 == 1).map(owner => owner.0)
    text.add("{unit},1,A,{500 + 10 * names.size},,{names.join(";")}\n")
  }

  expected = owners
    .group_by(owner => owner.1)
    .values()
    .filter(group => group.size > 1)
    .map(group => group.map(owner => owner.0).join(" + "))
  report = report_for(text)
  lines = report.lines().filter(line => line.contains("inseparable"))
  expect lines.map(line => "{line.trim().cut_text("  ").0}") == expected
}

test "says so when there's no pattern, or no way to mark a sale" {
  expect report_for("unit,floor,plan,price,sold\n1,1,A,5,yes").contains("Nothing is for sale")
  noise = report_for("unit,floor,plan,price\n1,1,A,51\n2,1,A,62\n3,1,A,73")
  expect noise.contains("don't rely on this pattern") and noise.contains("no status column")
}

test "control characters don't reach the terminal" {
  expect not report_for("unit,floor,plan,price,x\u{1b}\n1,1,A\u{1b}[2J,5,").contains("\u{1b}")
}

test "any list can be reported" (list: apartments.PriceList) {
  expect write(Sheet { list }, infer.recast(list)).starts_with(list.size.with_commas())
}

test "a column with no heading is named if it holds anything" {
  list = "unit,floor,plan,price,status,,\n1,1,A,500,,,\n2,1,A,450,,SOLD,\n3,1,A,450,,SOLD,"
  expect report_for(list).lines()[1]
    == "Columns that weren't used (see --feature): column 6 (no heading)."
}

test "a cell that holds anything is either read, or in a column that the report names" {
  heading = each("", " ", "\u{a0}", "_", "Agent", "Sold Price", "features", "view")
  filling = if heading == "Sold Price" { "440" } else { "x" }
  position = each(0..=5)
  filled_row = each(1..=2)
  plain: List<Text> = ["unit,floor,plan,price,status", "1,1,A,500,", "2,1,A,450,sold"]
  var wider = ""
  for index, line in plain {
    var cells = line.split(',').map(cell => Text(cell))
    cells.insert(
      position,
      if index == 0 { heading } else if index == filled_row { filling } else { "" },
    )
    wider.add("{cells.join(",")}\n")
  }

  is_read = sheet.parse(wider).list != sheet.parse(plain.join("\n")).list
  is_named = report_for(wider).contains("Columns that weren't used")
  expect is_read != is_named
}

test "a band that begins on a floor with only an exception says so" {
  list = "unit,floor,plan,price\n101,1,A,4800\n201,2,A,500\n301,3,A,500"
  expect report_for(list).lines().first_where(line => line.starts_with("  1 to 3"))
    == "  1 to 3        0  2 of 3  no evidence below floor 2"
}

test "a band has a warning exactly if no price that fits shows where it begins or ends" {
  shape = Shape {
    floors: 12,
    stacks: 2,
    plans: 1,
    band_height: 3,
    percent_odd: 25,
    percent_sold: 40,
  }

  list = towers.build(shape, each(0..40)).list
  pricing = infer.recast(list)
  report = write(Sheet { list }, pricing)
  lines = report.lines().split_where(line => line == "Floor bands")[1]
  for index, band in pricing.tables.bands.list {
    are_ends_shown = [band.from, band.to].all(floor => {
      list.any((unit, apartment) => apartment.floor == floor and not pricing.overrides.has(unit))
    })

    expect lines[index + 1].contains("no evidence") == not are_ends_shown
  }
}

table Marks     | cells: Str {
  unsold        | ",,"
  available     | "available,no, "
  by_status     | "Closed,,"
  by_flag       | ",yes,\u{a0}"
  by_contract   | ",,450"
  by_everything | "sold,yes,450"
}

test "where contract prices are given, each sale that's kept at its list price is named" (
  rows: List<Marks>,
) {
  heading = each("Contract Price", "Sold Price", "Notes")
  var text = "unit,floor,plan,price,status,sold,{heading}\nfirst,1,A,500,,,\n"
  for index, marks in rows { text.add("{rows.size - index},1,A,500,{marks.cells}\n") }

  var kept = List<Text>()
  for unit, apartment in sheet.parse(text).list {
    if apartment.is_sold and apartment.price == 500 { kept.push(unit) }
  }

  opening = report_for(text).cut_text("\n\n").0
  if heading == "Notes" or kept.is_empty() {
    expect not opening.contains("No contract price")
  } else {
    expect opening.ends_with(
      "\nNo contract price is given, so the list price is kept for: {kept.join(", ")}."
    )
  }
}

test "by plan, each row counts only the apartments that use it" {
  rows: List<Text> = [
    "1,A,,500", "1,A,sea,525", "2,A,,500", "3,A,,512", "3,A,sea,537",
    "1,B,,710", "1,B,sea,773", "3,B,,743", "3,B,sea,806",
  ]

  list = towers.list_of(rows + rows + ["2,B,,999"])
  parsed = Sheet { list, can_mark_sales: true, unused_columns: ["Agent"] }
  expect write(parsed, infer.recast(list, is_by_plan: true)).trim_end() == """
    19 apartments: 18 priced by the tables, 1 exception, 0 sold at contract prices.
    Without --by-plan: 7 exceptions.
    Columns that weren't used (see --feature): Agent.

    Base prices
      Plan  Base       Fit
      A      500  10 of 10
      B      710    8 of 9

    Floor bands
      Floors  Premium     Fit
      1 to 2        0  6 of 6
      3           +12  4 of 4

    Floor bands for plan B
      Floors  Premium     Fit
      1 to 2        0  4 of 5  no evidence above floor 1
      3           +33  4 of 4

    Feature premiums
      Feature       Premium     Fit
      sea               +25  4 of 4
      sea (plan B)      +63  4 of 4

    Exceptions
      Unit  Listed  Tables  Difference
      19       999     710        +289
    """
}

test "control characters in the name of a plan with its own amounts don't reach the terminal" {
  var text = "unit,floor,plan,price,view\n"
  for index, row in [
    "1,A,5,",
    "2,A,6,",
    "2,A,7,y",
    "1,B\u{1b},5,",
    "2,B\u{1b},8,",
    "2,B\u{1b},15,y",
  ] {
    for again in 0..3 { text.add("{index}-{again},{row}\n") }
  }

  report = report_for(text, is_by_plan: true)
  expect report.contains("Floor bands for plan B") and report.contains("view (plan B")
  expect not report.contains("\u{1b}")
}

test "a fixed premium's row says so, and still says if it's inseparable" {
  list = towers.list_of(["1,A,,500", "1,A,corner;sea,530", "1,A,deck,510", "1,A,park,520"])
  parsed = Sheet { list }
  report = write(parsed, infer.recast(list, fixed: [towers.fix("sea", 30), towers.fix("park", 20)]))
  expect report.cut_text("Feature premiums\n").1 == """
      Feature       Premium     Fit
      corner + sea      +30  1 of 1  fixed; inseparable: always together, so one premium
      deck              +10  1 of 1
      park              +20  1 of 1  fixed

    Worth checking
      - An amount rests on one price alone, so a typing error would go unseen in: 3.

    """
}

test "the exceptions without --premium are given exactly if there would be fewer" {
  shape = Shape {
    floors: 8,
    stacks: 4,
    plans: 2,
    stack_features: 1,
    scattered_features: 2,
    percent_odd: 10,
    percent_sold: 10,
    percent_own_premiums: 30,
  }

  tower = towers.build(shape, each(0..8))
  is_by_plan = each(false, true)
  extra = tower.tables.extras[1]
  fixed = [towers.fix(extra.features[0], extra.premium.units / 100 * each(0, 1, 10))]
  with_premium = infer.recast(tower.list, is_by_plan, fixed)
  without = infer.recast(tower.list, is_by_plan)
  count = exceptions.find(tower.list, without).size

  parsed = Sheet { list: tower.list }
  report = write(parsed, with_premium)
  if count < exceptions.find(tower.list, with_premium).size {
    expect report.lines()[1 + Int(is_by_plan)]
      == "Without --premium: {count.with_noun("exception", "exceptions")}."
  } else {
    expect not report.contains("Without --premium")
  }

  expect not write(parsed, without).contains("Without --premium")
}
