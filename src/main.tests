// These tests run the real main on a simulated machine.
import server/scenarios { CommandResult, read_file, run_command, write_file }

pub const tower = """
  unit,floor,plan,price,status,features,deck
  101,1,"A, large",500000,,,
  102,1,"A, large",530000.50,,sea;corner,
  103,1,"A, large",450000,sold,sea,
  201,2,"A, large",510000,,,
  202,2,"A, large",540000.50,,sea;corner,
  203,2,"A, large",510000,,,
  204,2,"A, large",5100000,,,
  301,3,"A, large",514000,,,yes
  302,3,"A, large",510000,,,no
  """

pub const other_tower = "unit,floor,plan,price\n1,1,B,7\n"

pub fn with_tool(scene: fn()) {
  scenarios.run(main, autostart: false, files: [("in", tower), ("other", other_tower)], scene)
}

pub fn refusal(exit_code: u8, message: Str) -> CommandResult {
  CommandResult { exit_code, stderr: "premiums: {message}\n" }
}

// Runs the command on a list, asking it to save to the folder o.
fn run_on(list: Str, options: Str = "") -> CommandResult {
  write_file("list.csv", list)
  run_command("list.csv --out o {options}")
}

// `saved` has the name and contents of each file in the results that should be checked.
pub fn expect_report(list: Str, report: Str, options: Str = "", saved: [(Text, Text)] = []) {
  with_tool(() => {
    expect run_on(list, options) == CommandResult { stdout: "{report}\n" }
    for (name, contents) in saved { expect read_file("o/{name}") == contents }
  })
}

pub fn expect_bad_list(list: Str, problem: Str, options: Str = "") {
  expect_nothing_saved(list, options, refusal(1, "list.csv: {problem}"))
}

pub fn expect_wrong_command(list: Str, options: Str, problem: Str) {
  expect_nothing_saved(list, options, refusal(2, problem))
}

fn expect_nothing_saved(list: Str, options: Str, outcome: CommandResult) {
  with_tool(() => {
    expect run_on(list, options) == outcome
    expect read_file("o/overrides.csv") is none
  })
}

test "views that begin on one floor can't be separated from a band there" with scenarios {
  list = """
    unit,floor,plan,view,price
    101,1,A,,500000
    102,1,B,,700000
    201,2,A,,500000
    202,2,B,,700000
    301,3,A,,500000
    302,3,B,,700000
    401,4,A,sea,560000
    402,4,B,city,735000
    501,5,A,sea,560000
    502,5,B,city,735000
    601,6,A,sea,560000
    602,6,B,city,735000
    """

  report = """
    12 apartments: 12 priced by the tables, 0 exceptions, 0 sold at contract prices.
    There's no status column, so every apartment counts as for sale.

    Base prices
      Plan     Base     Fit
      A     500,000  6 of 6
      B     700,000  6 of 6

    Floor bands
      Floors  Premium       Fit
      1 to 6        0  12 of 12

    Feature premiums
      Feature     Premium     Fit
      view: city  +35,000  3 of 3
      view: sea   +60,000  3 of 3

    Worth checking
      - The list can't separate the amounts for view: city, view: sea from a new band at floor 4. Another split would fit too.
    """

  expect_report(list, report)
}

test "nor can a plan that begins on one floor, and other unused columns are accepted"
    with scenarios {
  list = """
    unit,floor,plan,price,status,Contract Date,Sold By
    101,1,A,500000,available,,
    102,1,A,500000,available,,
    201,2,A,500000,available,,
    202,2,A,500000,available,,
    301,3,A,500000,available,,
    302,3,A,500000,available,,
    401,4,B,720000,available,,
    402,4,B,720000,available,,
    501,5,B,720000,available,,
    502,5,B,720000,available,,
    601,6,B,720000,available,,
    602,6,B,720000,available,,
    503,5,A,505000,sold,2026-11-03,in house
    """

  report = """
    13 apartments: 12 priced by the tables, 0 exceptions, 1 sold at contract prices.
    Columns that weren't used (see --feature): Contract Date, Sold By.

    Base prices
      Plan     Base     Fit
      A     500,000  6 of 6
      B     720,000  6 of 6

    Floor bands
      Floors  Premium       Fit
      1 to 6        0  12 of 12

    Worth checking
      - The list can't separate the amounts for plan B from a new band at floor 4. Another split would fit too.
    """

  expect_report(list, report)
}

test "three odd prices don't bend a small list with many features" with scenarios {
  list = """
    unit,floor,plan,features,price
    101,1,A,corner;terrace,590000
    102,1,B,corner;balcony;ensuite,855000
    103,1,A,balcony;ensuite,597000
    104,1,B,sea;fireplace;study,843000
    201,2,A,corner;parking;storage,601000
    202,2,B,sea;park;corner;terrace;fireplace;ensuite,984000
    203,2,A,corner;fireplace;study,625000
    204,2,B,park;corner;parking;storage;fireplace;ensuite,954000
    301,3,A,park;terrace;study,679000
    302,3,B,corner;fireplace;study,862000
    303,3,A,sea;balcony;terrace;storage;fireplace,718000
    304,3,B,sea;balcony;parking;storage;fireplace,918000
    401,4,A,sea,543000
    402,4,B,sea;storage,794000
    403,4,A,,512000
    404,4,B,sea,763000
    501,5,A,park;terrace;ensuite,654000
    502,5,B,corner;balcony,845000
    503,5,A,corner;balcony;terrace;storage;fireplace,743000
    504,5,B,park;corner;terrace;parking,930000
    601,6,A,sea;park;balcony;study;ensuite,773000
    602,6,B,sea;corner;balcony;terrace,928000
    603,6,A,sea;corner;balcony;storage;fireplace,722000
    604,6,B,corner;fireplace;ensuite,863000
    """

  report = """
    24 apartments: 21 priced by the tables, 3 exceptions, 0 sold at contract prices.
    There's no status column, so every apartment counts as for sale.

    Base prices
      Plan     Base       Fit
      A     500,000  10 of 12
      B     720,000  11 of 12

    Floor bands
      Floors  Premium     Fit
      1 to 2        0  6 of 8
      3 to 4  +12,000  8 of 8
      5 to 6  +30,000  7 of 8

    Feature premiums
      Feature    Premium       Fit
      balcony    +57,000    9 of 9
      corner     +38,000  11 of 13
      ensuite    +40,000    5 of 7
      fireplace  +35,000   8 of 10
      park       +58,000    4 of 6
      parking    +32,000    4 of 4
      sea        +31,000   9 of 10
      storage    +31,000    7 of 7
      study      +57,000    4 of 5
      terrace    +52,000    6 of 8

    Exceptions
      Unit   Listed   Tables  Difference
      202   984,000  974,000     +10,000  differs in just one digit
      203   625,000  630,000      -5,000
      501   654,000  680,000     -26,000
    """

  expect_report(list, report)
}

test "a small list with many features and no odd price has no exception" with scenarios {
  list = """
    unit,floor,plan,features,price
    101,1,A,south;balcony;parking,551000
    102,1,B,city;loggia,789000
    201,2,A,west;loggia;parking,571000
    204,2,B,park;balcony,776000
    301,3,A,park;south;parking,571000
    302,3,B,south;terrace;parking,773000
    401,4,A,terrace,550000
    402,4,B,sea;west;parking,777000
    403,4,A,city;south;balcony;garage,641000
    503,5,A,park;east;parking,571000
    602,6,B,sea;east;loggia;parking,815000
    804,8,B,park;east;terrace;parking,831000
    903,9,A,sea;east;balcony;garage,644000
    1002,10,B,park;west;terrace;garage,880000
    1102,11,B,park;east;terrace;garage,880000
    1104,11,B,sea;balcony;parking,802000
    1301,13,A,loggia,558000
    1402,14,B,sea;south;garage,826000
    1501,15,A,sea;east;balcony;garage,654000
    1504,15,B,city;east;parking,794000
    1604,16,B,sea;terrace;garage,873000
    1703,17,A,park;south;garage,640000
    1804,18,B,sea;east;loggia,825000
    2004,20,B,park;east,791000
    """

  report = """
    24 apartments: 24 priced by the tables, 0 exceptions, 0 sold at contract prices.
    There's no status column, so every apartment counts as for sale.

    Base prices
      Plan     Base       Fit
      A     500,000  10 of 10
      B     700,000  14 of 14

    Floor bands
      Floors    Premium       Fit
      1 to 5          0  10 of 10
      6 to 10   +10,000    4 of 4
      11 to 15  +20,000    6 of 6
      16 to 20  +30,000    4 of 4

    Feature premiums
      Feature  Premium       Fit
      balcony  +28,000    6 of 6
      city     +51,000    3 of 3
      east     +13,000    9 of 9
      garage   +49,000    8 of 8
      loggia   +38,000    5 of 5
      park     +48,000    8 of 8
      parking  +10,000  10 of 10
      sea      +44,000    8 of 8
      south    +13,000    6 of 6
      terrace  +50,000    6 of 6
      west     +23,000    3 of 3
    """

  expect_report(list, report)
}
