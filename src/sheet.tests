fn problems_in(text: Str, feature_headings: [Text] = []) -> List<Text> {
  _ = parse(text, feature_headings) catch e { return e.problems }
  []
}

test "reads a spreadsheet's export" {
  sheet = parse(
    "\u{feff}Apartment,Level,Floor_Plan, List Price ,Features,Notes\r\n"
      + "G01,G,Studio,\"$650,000\",\"Sea  View; corner, sea view\",hi\r\n,,,,,\r\n"
      + "B1,-1,2B,700000.50,none,\r\n"
  )

  expect sheet.list.keys() == ["G01", "B1"]
  expect sheet.list.values() == [
    Apartment { floor: 0, plan: "Studio", features: ["corner", "sea view"], price: 650_000 },
    Apartment { floor: -1, plan: "2B", price: 700_000.50 },
  ]
  expect sheet.unused_columns == ["Notes"] and not sheet.can_mark_sales
}

test "the headings decide the separator, whatever a sold row holds" {
  list = """
    ~~
    unit~floor~plan~price~status~notes, if any
    1~1~A~5~sold~"Lee, Ann
    Lee, Bo
    Lee, Cy"
    2~1~A~6~~x, y
    """

  expect parse(list.replace("~", each(";", "\t", "|"))).list.keys() == ["1", "2"]
  expect problems_in("unit;floor;plan;cost\n\"1\";1;A;5")
    == ["there's no price column (its heading may be: price, list price)"]
}

test "features may have columns of their own" {
  sheet = parse("unit;floor;plan;price;View;Balcony\n1;1;A;5;Sea;Y\n2;1;A;5;-;no", ["balcony"])
  expect sheet.list["1"].features == ["balcony", "view: sea"]
  expect sheet.list["2"].features.is_empty()
}

test "no feature's name has a separator, even one that's spelled another way" {
  separator = each(";", " ,", "|\u{a0}", "\r\n", "\u{37e} ", "_;;")
  sheet = parse("unit,floor,plan,price,features\n1,1,A,5,\"Sea_View{separator}deck\"")
  expect sheet.list["1"].features == ["deck", "sea view"]
}

test "N is no beside yes, and north beside another kind" {
  sheet = parse(
    "unit,floor,plan,price,sold,features,view,deck\n"
      + "1,1,A,5,,N,N,N\n2,1,A,5,,,S,Y\n3,1,A,5,y,,S,big",
    ["deck"],
  )

  expect sheet.list["1"].features == ["n", "view: n"]
  expect sheet.list["2"].features == ["deck", "view: s"]
}

test "a sold apartment's price is its contract price" {
  sheet = parse(
    "unit,floor,plan,price,status,sold,contract price\n"
      + "1,1,A,500,Sold,,480\n2,1,A,500,,yes,\n3,1,A,,,,470\n4,1,A,500,reserved,no,\n5,1,A,500,,,"
  )

  expect sheet.list.values().map(each => (each.is_sold, money.plain(each.price)))
    == [(true, "480"), (true, "500"), (true, "470"), (false, "500"), (false, "500")]
}

test "the contract price is found under its heading, wherever that is" {
  cells: List<(Text, Text)> = [
    (each("unit", "Apartment", "apt", "flat", "Unit No", "unit_number"), "7"),
    (each("floor", "level", "storey"), "3"),
    (each("plan", "floor plan", "floorplan", "layout", "type"), "A"),
    (each("price", "List Price"), "500"),
  ]

  var all = copy cells
  all.insert(each(0..5), (" Contract  Price", "480"))
  text = "{all.map(cell => cell.0).join(",")}\n{all.map(cell => cell.1).join(",")}"
  expect parse(text).list["7"] == Apartment { floor: 3, plan: "A", price: 480, is_sold: true }
}

test "each word for a sale is understood, and a doubtful cell is refused" {
  header = "unit,floor,plan,price,availability,sold,contract price\n1,1,A,500,"
  sold = each("Sold,,", "contracted,,", "Under Contract,,", "closed,,", "settled,,", ",Y,", ",x,")
  expect parse(header + sold).list["1"].is_sold
  unsold = each(",,", "available,,", "For Sale,,", "unsold,,", "reserved,,", "held,n,", ",-, ")
  expect not parse(header + unsold).list["1"].is_sold
  expect problems_in(header + ",maybe,")
    == ["line 2: the sold column has \"maybe\": write yes or no"]

  // The list price never stands in for a contract price that can't be read.
  for cells in ["sold,,TBC", "sold,,0", ",no,480", "sold,no,"] {
    expect problems_in(header + cells).size == 1
  }
}

test "a column that says what's sold can't be taken for a feature" {
  heading = each("Status", "availability", "Sold", "Contract_Price")
  expect problems_in("unit,floor,plan,price,{heading}\n1,1,A,500,", [heading])
    == ["there's no column for the feature \"{normalized(heading)}\""]
  expect parse("unit,floor,plan,price,type\n1,1,A,500,loft", ["type"]).list["1"].features
    == ["type: loft"]
}

table Scrap  | text: Str {
  yes        | "yes"
  n          | "N"
  sea        | "Sea"
  comma      | ","
  semicolon  | ";"
  bar        | "|"
  tab        | "\t"
  quote      | "\""
  line_break | "\r\n"
}

type Cell = List<Scrap> where it.size <= 3
type Sale = unsold | by_status | by_flag | by_contract
data Draft { sale: Sale, features: Cell, view: Cell, deck: Cell, notes: List<Scrap> }

fn written(drafts: [Draft], separator: csv.Separator) -> Text {
  var writer = csv.Writer.for_programs(separator)
  writer.write_row([
    "unit",
    "floor",
    "plan",
    "price",
    "status",
    "sold",
    "contract price",
    "features",
    "view",
    "deck",
    "notes, if any; or|and",
  ])

  for index, draft in drafts {
    marks: List<Text> = match draft.sale {
      :unsold => ["", "", ""]
      :by_status => ["sold", "", ""]
      :by_flag => ["", "yes", ""]
      :by_contract => ["", "", "450"]
    }

    for cell in ["{index}", "1", "A", "500"] { writer.write_cell(cell) }
    for cell in marks { writer.write_cell(cell) }
    for cell in [draft.features[..], draft.view, draft.deck, draft.notes] {
      writer.write_cell(cell.map(scrap => scrap.text).join(""))
    }

    writer.end_row()
  }

  writer.take_text()
}

// The proof of this starts from the cells. This starts from the text, and expects it to be read.
test "sold rows never change how the others are read" (drafts: List<Draft>) {
  unsold = drafts.filter(draft => draft.sale == :unsold)
  if unsold.is_empty() { return }
  all = parse(written(drafts, separators[each(0..4)]), ["deck"]).list
  expect apartments.for_sale(all) == parse(written(unsold, ','), ["deck"]).list.values()
  expect all.values().map(each => each.price == 450)
    == drafts.map(each => each.sale == :by_contract)
}

test "every bad row is reported, with its line" {
  expect problems_in(
    "unit,floor,plan,price,status,contract price\n1a,1,A,5,,\n1A,1,A,5,,\n,1,A,5,,\n4,PH,A,5,,\n"
      + "5,1,,5,,\n6,1,A,650,000,,\n7,1,A,5,sodl,\n8,1,A,5,available,4\n9,1,A,POA,,"
  )
    == [
      "line 3: unit 1A is also on line 2",
      "line 4: the unit is blank",
      "line 5: the floor \"PH\" isn't a whole number or G",
      "line 6: the plan is blank",
      "line 7: it has 7 cells, but there are 6 headings",
      "line 8: the status \"sodl\" isn't known: write sold or available",
      "line 9: one cell says that it's sold, and another that it isn't",
      "line 10: the price \"POA\" isn't an amount like 650000 or 650,000.50, above 0 and up to "
        + "10,000,000,000,000",
    ]
}

test "a file without the right headings or any apartments is refused" {
  expect problems_in("") == ["it's empty"]
  expect problems_in("unit,floor,plan,price\n") == ["it has no apartments"]
  expect problems_in("unit,floor,plan,price\n\"1,1,A,5").size == 1
  expect problems_in("unit,floor,level,plan,a;b", ["deck", "a;b"]) == [
    "the columns \"floor\" and \"level\" mean the same thing",
    "a feature's heading can't be blank or have a semicolon: \"a;b\"",
    "there's no price column (its heading may be: price, list price)",
    "there's no column for the feature \"deck\"",
  ]
}

test "damaged input is read or refused, and never panics" (position: u16, new_char: Char?) {
  var chars =
    "unit,floor,plan,price,status,view\n1,G,A,\"$5,000.5\",sold,sea\n2,2,B,6,,y".char_list()
  index = Int(position) % chars.size
  if new_char is some(char) { chars[index] = char } else { chars.truncate(index) }
  _ = problems_in(chars.map(char => "{char}").join(""))
}

test "a no-break space, as in text that was pasted from a page, is a space" {
  sheet = parse(
    "unit,floor,plan,price,features,Contract\u{a0}Price\n"
      + "1,1,A,500,sea view,\n2,1,A,500,Sea\u{a0}view,450"
  )

  expect sheet.list["2"]
    == Apartment { floor: 1, plan: "A", features: ["sea view"], price: 450, is_sold: true }
}

test "a comma that groups a number's thousands doesn't separate features" {
  sheet = parse("unit,floor,plan,price,sq ft\n1,1,A,500,\"1,200\"\n2,1,A,900,\"2,200\"", ["sq ft"])
  expect sheet.list.values().map(each => each.features) == [["sq ft: 1,200"], ["sq ft: 2,200"]]
}

const phrases: List<Text> = ["sea view", "level 2", "3 cars", "1500 sq ft", "7"]

test "a list of features reads back as it was meant, whatever numbers are in it" (number: u32) {
  amount = (Int(number) + 1).with_commas()
  measured = each("{amount}", "{amount}.5 sq ft deck", "deck of {amount}")
  meant: List<Text> = [phrases[each(0..phrases.size)], measured, "2 baths", "lift 1", "12 m pool"]

  // Nobody could tell "level 2,100" from one feature, so there the comma gets a space.
  leading_digits = measured.bytes.find_where(byte => not byte.is_digit()) else measured.size
  separator = each(if leading_digits == 3 { ", " } else { "," }, ";", "|", "\n")
  sheet = parse("unit,floor,plan,price,features\n1,1,A,5,\"{meant.join(separator)}\"")
  expect sheet.list["1"].features == Set.of(meant).keys().sorted()
}

test "a repeated unit is named even if its first row is bad" {
  expect problems_in("unit,floor,plan,price\n101,1,,500\n101,1,A,500")
    == ["line 2: the plan is blank", "line 3: unit 101 is also on line 2"]
}

type FewUnits = Int where 0 <= it < 4
type Mistake = no_mistake | bad_floor | no_plan | bad_price | bad_status

test "the rows that are named are just those that have a mistake or repeat a unit" (
  rows: List<(FewUnits, Mistake)>,
) {
  var text = "unit,floor,plan,price,status\nfirst,1,A,5,\n", bad_lines = List<Text>()
  for index, (unit, mistake) in rows {
    text.add(match mistake {
      :no_mistake => "{unit},1,A,5,\n"
      :bad_floor => "{unit},PH,A,5,\n"
      :no_plan => "{unit},1,,5,\n"
      :bad_price => "{unit},1,A,POA,sold\n"
      :bad_status => "{unit},1,A,5,sodl\n"
    })

    if mistake != :no_mistake or rows[..index].any(earlier => earlier.0 == unit) {
      bad_lines.push("line {index + 3}")
    }
  }

  expect problems_in(text).map(problem => Text(problem.cut(':').0)) == bad_lines
}

data Deal { listed: money.Price, sold_for: money.Price?, has_status: Bool }

test "what an apartment sold for is its price, and takes it off sale, under either heading" (
  deals: List<Deal>,
) {
  heading = each("contract price", "sold price", "Sold Price", " SOLD_PRICE", "Sold\u{a0} price")
  var text = "unit,floor,plan,{heading},price,status\n"
  for index, deal in deals {
    sold_for = deal.sold_for.map(price => money.plain(price)) else ""
    status = if not deal.has_status { "" } else if sold_for == "" { "available" } else { "sold" }
    text.add("{index},1,A,{sold_for},{money.plain(deal.listed)},{status}\n")
  }

  if deals.is_empty() { return }
  expect parse(text).list.values().map(each => (each.price, each.is_sold))
    == deals.map(deal => (deal.sold_for else deal.listed, deal.sold_for is not none))
  expect problems_in(text, [heading])
    == ["there's no column for the feature \"{normalized(heading)}\""]
}

table Word   | text: Str | means: Str {
  capital_n  | "N"       | "n"
  small_n    | " n "     | "n"
  blank      | ""        | "no"
  no         | "No"      | "no"
  zero       | "0"       | "no"
  false_word | "FALSE"   | "no"
  y          | "Y"       | "yes"
  one        | "1"       | "yes"
  south      | "S"       | "a kind"
}

// The features of each row, in a list whose last apartment is sold.
fn features_from(cells: [Str]) -> List<List<Text>> {
  var text = "unit,floor,plan,price,sold,aspect\n"
  for index, cell in cells { text.add("{index},1,A,5,{index == cells.size - 1},{cell}\n") }
  parse(text, ["aspect"]).list.values().map(each => each.features)
}

test "N is read as if north or no had been spelled out, as the apartments for sale decide" {
  for_sale: List<Word> = [each(Word.all), each(Word.all), each(Word.all)]
  words = for_sale + [each(Word.capital_n, Word.blank, Word.y, Word.south)]
  meanings = Set.of(for_sale.map(word => Text(word.means)))
  is_north = meanings.has("a kind") or meanings == Set.of(["n", "no"])
  spelled_out = words.map(word => {
    if word.means != "n" { word.text } else if is_north { "north" } else { "no" }
  })

  expect features_from(words.map(word => word.text))
    == features_from(spelled_out).map(names => names.map(name => name.replace("north", "n")))
}

const signs: List<Text> = ["", "$", "€", "£", "¥", "₹", "₩", "₪", "฿", "₱", "₫"]

test "a list is refused exactly if two of the prices that are used have different signs" {
  first = signs[each(0..signs.size)]
  second = signs[each(0..signs.size)]

  // The sign on a list price doesn't count if a contract price replaces it.
  row = each("{second}500,,", " {second} 500,sold,", "¥500,,{second}450", "500,sold,{second}450")
  text = "unit,floor,plan,price,status,sold price\n1,1,A,500,,\n2,1,A,{first}500,,\n"
    + "3,1,A,500,,\n\n4,1,A,{row}\n5,1,A,{first}500,,"
  if first == "" or second == "" or first == second {
    expect problems_in(text).is_empty()
  } else {
    expect problems_in(text)
      == ["the prices aren't in one currency: line 3 has {first}, and line 6 has {second}"]
  }
}

test "mixed currencies are reported along with bad rows, even one that's cut short" {
  expect problems_in("unit,floor,plan,price\n1,1,,$5\n2,1\n3,1,A,£5\n4,1,A,€5") == [
    "line 2: the plan is blank",
    "line 3: it has 2 cells, but there are 4 headings",
    "the prices aren't in one currency: line 2 has $, and line 4 has £",
  ]
}

table Heading | text: Str   | feature: Str {
  view        | "View"      | "view"
  padded_view | " VIEW "    | "view"
  deck        | "roof deck" | "roof deck"
  joined_deck | "Roof_Deck" | "roof deck"
  unused      | "Notes"     | ""
}

test "columns are refused exactly if two that hold features have one heading, whatever's in them" {
  headings: List<Heading> = [each(Heading.all), each(Heading.all), each(Heading.all)]
  cells = each(",,", "yes,no,yes", "sea,park,")
  text = "unit,floor,plan,price,{headings.map(heading => heading.text).join(",")}\n1,1,A,5,{cells}"

  named = headings.map(heading => Text(heading.feature)).filter(name => name != "")
  problems = problems_in(text, named + named)  // Asking for a feature twice is fine.
  expect problems.size == named.size - Set.of(named).size
  expect problems.all(problem => problem.ends_with("have the same heading"))
}

test "a bad price asks for a contract price exactly if the row is sold and has none" {
  price = each("", "SOLD", "POA", "0", "650.000")
  sold = each(false, true)
  marks = if sold { each("sold,", "Closed,", ",yes") } else { each(",", "held,no", "sodl,") }
  (heading, contract) = each(("notes", "450"), ("contract price", ""), ("sold price", "TBC"))
  problems =
    problems_in("unit,floor,plan,price,status,sold,{heading}\n1,1,A,{price},{marks},{contract}")
  expect problems.size == 1 and problems[0].contains("isn't an amount")
  expect problems[0].contains("needs its contract price") == (sold and contract != "TBC")
}

// Renames the columns as a refusal says to, and reads the list again.
fn read_as_advised(headings: [Text], rows: Str) -> PriceList {
  var renamed = copy headings
  for problem in problems_in("{headings.join(",")}\n{rows}") {
    [_, column, _, advice, _] = problem.split('"').list() else panic("it names two headings")
    renamed[headings.find(column) else panic("it names a column")] = advice
  }

  parse("{renamed.join(",")}\n{rows}").list
}

test "whatever the headings, a sale is kept, or the refusal says how to keep it" (
  deals: List<Deal>,
) {
  status = each("status", "Sale Status", "STATE", "Status (January)")
  contract = each("sold price", "Contract Price (USD)", "PRICE_WHEN_SOLD", "Saleprice")
  sold = each("sold", " SOLD\u{a0}")
  var rows = ""
  for index, deal in deals {
    sold_for = deal.sold_for.map(price => money.plain(price)) else ""
    rows.add(
      "{if deal.has_status { sold } else { "" }},{index},1,A,{money.plain(deal.listed)},{sold_for}\n"
    )
  }

  if deals.is_empty() { return }
  list = read_as_advised([status, "unit", "floor", "plan", "price", contract], rows)
  expect list.values().map(each => (each.price, each.is_sold)) == deals.map(deal => {
    (deal.sold_for else deal.listed, deal.has_status or deal.sold_for is not none)
  })
}

test "an unused column is accepted if it doesn't look like sales, or another column has them" {
  (headings, cells) = each(
    ("Contract Date,Sold By", "2026-11-03,sold by Ann"),
    ("Price per m2,For Sale", "9000,unsold"),
    ("sold price,Contract Price (EUR)", ",450"),
    ("{each("availability", "sold")},Notes", ",sold"),
  )

  expect parse("unit,floor,plan,price,{headings}\n1,1,A,500,{cells}").list["1"]
    == Apartment { floor: 1, plan: "A", price: 500 }
}

test "unread sales are named even with no heading, along with each other and any bad rows" {
  expect problems_in("unit,floor,plan,price,,Sale Price\n1,1,A,500,Sold,450\n2,1") == [
    "column 5 (no heading) isn't used, but may say what's sold: "
      + "if it does, rename it to \"status\", and otherwise remove it",
    "the column \"Sale Price\" isn't used, but may hold contract prices: "
      + "if it does, rename it to \"contract price\", and otherwise remove it",
    "line 3: it has 2 cells, but there are 6 headings",
  ]
}

test "a cell that can't be read is blamed under its own column's name" {
  headings: List<Text> = ["floor", "price", "status", "sold", "contract price"]
  var cells: List<Text> = each(
    ["1", "500", "available", "no", ""],
    ["1", "500", "sold", "yes", ""],
    ["1", "500", "", "", ""],
  )

  spoiled = each(0..headings.size)
  cells[spoiled] = each("?", "TBC", "1.2.3")
  problems = problems_in("unit,plan,{headings.join(",")}\n1,A,{cells.join(",")}")
  expect problems.size == 1 and problems[0].starts_with("line 2: the {headings[spoiled]} ")
  expect problems[0].contains("\"{cells[spoiled]}\"")
}
