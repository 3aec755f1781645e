// What --out saves, and what it may replace.
import server/scenarios { CommandResult, check_all_or_nothing, read_file, run_command, write_file }
import /src/main { expect_report, refusal, tower, with_tool }

test "writes the tables and overrides" with scenarios {
  with_tool(() => {
    expect run_command("in --feature Deck --out o").exit_code == 0
    expect read_file("o/base_prices.csv") == "plan,base_price\n\"A, large\",500000\n"
    expect read_file("o/floor_bands.csv") == "from_floor,to_floor,premium\n1,1,0\n2,3,10000\n"
    expect read_file("o/feature_premiums.csv")
      == "features,premium\ncorner; sea,30000.50\ndeck,4000\n"
    expect read_file("o/overrides.csv")
      == "unit,price,reason\n103,450000,sold\n204,5100000,exception\n"
  })
}

test "prints the report, and saves it with the tables" with scenarios {
  with_tool(() => {
    printed = run_command("in").stdout
    expect printed.starts_with("9 apartments: 6 priced by the tables, 2 exceptions, 1 sold")
    expect run_command("in -o o") == CommandResult { stdout: printed }
    expect read_file("o/report.txt") == printed
  })
}

test "replaces only its own results, and only when asked" with scenarios {
  with_tool(() => {
    expect run_command("other -o o").exit_code == 0
    expect run_command("in -o o") == refusal(
      3,
      "can't save to o: the folder holds earlier results; add --replace to replace them",
    )
    expect read_file("o/base_prices.csv") == "plan,base_price\nB,7\n"
    expect run_command("in -o o --replace").exit_code == 0
    expect read_file("o/base_prices.csv") == "plan,base_price\n\"A, large\",500000\n"

    write_file("o/overrides.csv", tower)
    expect run_command("o/overrides.csv -o o --replace")
      == refusal(3, "can't save to o: the folder holds the price list; choose another folder")

    write_file("o/notes.txt", "mine")
    expect run_command("in -o o --replace") == refusal(
      3,
      "can't save to o: the folder holds notes.txt, which isn't a result; choose another folder",
    )
    expect read_file("o/notes.txt") == "mine" and read_file("o/overrides.csv") == tower
  })
}

test "someone's own file isn't taken for a result because of its name" with scenarios {
  with_tool(() => {
    write_file("o/overrides.csv", "mine")
    expect run_command("in -o o --replace") == refusal(
      3,
      "can't save to o: the folder holds overrides.csv but no base_prices.csv, so it may not be a "
        + "result; choose another folder",
    )
    expect read_file("o/overrides.csv") == "mine"
  })
}

test "whatever fails, the folder has the old results or the new ones" with scenarios {
  has_old_results = each(false, true)
  with_tool(() => {
    if has_old_results { expect run_command("other -o o").exit_code == 0 }
    check_all_or_nothing("in -o o --replace")
  })
}

test "two runs at once never mix their results" with scenarios {
  // A run gives way if another is saving, or if a folder that it hasn't looked in has appeared.
  busy: List<Text> = ["it's busy", "it already exists"]
  with_tool(
    () => scenarios.check_concurrent("in -o o --replace", "other -o o --replace", busy: busy)
  )
}

const studios = """
  Apt;Level;Layout;List Price;Availability
  B1;-1;Studio;$300,000.50;For Sale
  B2;-1;Studio;300000.50;
  G1;G;Studio;$310,000.75;Reserved
  G2;G;Studio;310000.75;Held
  101;1;Studio;299000;Under Contract
  201;2;Studio;325000.50;Available
  202;2;Studio;325000.50;Unsold
  """

test "a list with semicolons, other headings, cents and a basement is saved exactly"
    with scenarios {
  report = """
    7 apartments: 6 priced by the tables, 0 exceptions, 1 sold at contract prices.

    Base prices
      Plan          Base     Fit
      Studio  300,000.50  6 of 6

    Floor bands
      Floors     Premium     Fit
      -1               0  2 of 2
      0 to 1  +10,000.25  2 of 2  no evidence above floor 0
      2          +25,000  2 of 2
    """

  expect_report(studios, report, saved: [
    ("base_prices.csv", "plan,base_price\nStudio,300000.50\n"),
    ("overrides.csv", "unit,price,reason\n101,299000,sold\n"),
  ])
}

test "even a run on the same list needs --replace, which leaves no old row" with scenarios {
  with_tool(() => {
    write_file("studios", studios)
    expect run_command("studios -o o").exit_code == 0
    expect run_command("studios -o o") == refusal(
      3,
      "can't save to o: the folder holds earlier results; add --replace to replace them",
    )
    expect read_file("o/base_prices.csv") == "plan,base_price\nStudio,300000.50\n"
    expect read_file("o/overrides.csv") == "unit,price,reason\n101,299000,sold\n"

    expect run_command("other -o o --replace").exit_code == 0
    expect read_file("o/base_prices.csv") == "plan,base_price\nB,7\n"
    expect read_file("o/overrides.csv") == "unit,price,reason\n"
  })
}
