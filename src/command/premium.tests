// --premium, which fixes a feature's premium.
import server/scenarios { read_file, run_command, write_file }
import /src/main { expect_report, expect_wrong_command, with_tool }

const penthouses = """
  unit,floor,plan,features,price,status
  101,1,A,,500000,available
  102,1,A,,500000,available
  201,2,A,,500000,available
  202,2,A,,500000,available
  301,3,A,,512000,available
  302,3,A,,512000,available
  303,3,PH,terrace,1292000,available
  401,4,A,,512000,available
  402,4,PH,terrace,1292000,available
  403,4,PH,pool; terrace,1400000,sold
  """

test "a fixed premium separates a terrace from the penthouse's base" with scenarios {
  report = """
    10 apartments: 9 priced by the tables, 0 exceptions, 1 sold at contract prices.

    Base prices
      Plan       Base     Fit
      A       500,000  7 of 7
      PH    1,200,000  2 of 2

    Floor bands
      Floors  Premium     Fit
      1 to 2        0  4 of 4
      3 to 4  +12,000  5 of 5

    Feature premiums
      Feature  Premium     Fit
      terrace  +80,000  2 of 2  fixed
    """

  expect_report(penthouses, report, "--premium terrace=80000", saved: [
    ("feature_premiums.csv", "features,premium\nterrace,80000\n"),
    ("base_prices.csv", "plan,base_price\nA,500000\nPH,1200000\n"),
  ])
}

test "a fixed premium leaves the rest of a rise to the floor band" with scenarios {
  list = """
    unit,floor,plan,features,price,status
    101,1,A,,500000,available
    102,1,B,,720000,available
    201,2,A,,500000,available
    202,2,B,,720000,available
    301,3,A,sea,540000,available
    302,3,B,sea,760000,available
    401,4,A,sea,540000,available
    402,4,B,sea,760000,available
    """

  report = """
    8 apartments: 8 priced by the tables, 0 exceptions, 0 sold at contract prices.

    Base prices
      Plan     Base     Fit
      A     500,000  4 of 4
      B     720,000  4 of 4

    Floor bands
      Floors  Premium     Fit
      1 to 2        0  4 of 4
      3 to 4  +15,000  4 of 4

    Feature premiums
      Feature  Premium     Fit
      sea      +25,000  4 of 4  fixed
    """

  expect_report(list, report, "--premium sea=25000")
}

const parking = """
  unit,floor,plan,features,price,status
  101,1,A,,500000,available
  102,1,A,,500000,available
  103,1,A,parking,538500,available
  104,1,A,,500000,available
  201,2,A,,500000,available
  202,2,A,parking,538500,available
  203,2,A,,500000,available
  204,2,A,parking,550000,available
  """

test "a fixed premium stays, even where another would fit more prices" with scenarios {
  report = """
    8 apartments: 6 priced by the tables, 2 exceptions, 0 sold at contract prices.
    Without --premium: 1 exception.

    Base prices
      Plan     Base     Fit
      A     500,000  6 of 8

    Floor bands
      Floors  Premium     Fit
      1 to 2        0  6 of 8

    Feature premiums
      Feature  Premium     Fit
      parking  +50,000  1 of 3  fixed

    Exceptions
      Unit   Listed   Tables  Difference
      103   538,500  550,000     -11,500  same difference as 1 other
      202   538,500  550,000     -11,500  same difference as 1 other
    """

  expect_report(parking, report, "--premium parking=50000", saved: [
    ("overrides.csv", "unit,price,reason\n103,538500,exception\n202,538500,exception\n"),
  ])
}

const readme_tower: [u8] = embed "../../examples/tower.csv"

test "a mistyped --premium is shown up by the exceptions that it adds" with scenarios {
  with_tool(() => {
    write_file("tower.csv", readme_tower)
    expect run_command("tower.csv --premium sea_view=450000").stdout.starts_with(
      "45 apartments: 30 priced by the tables, 10 exceptions, 5 sold at contract prices.\n"
        + "Without --premium: 3 exceptions.\n"
    )
    expect not run_command("tower.csv --premium sea_view=45000").stdout.contains("Without")
  })
}

test "a fixed premium may be a discount or 0, in any case, and be given twice" with scenarios {
  list = """
    unit,floor,plan,features,price,status
    101,1,A,road,485000,available
    102,1,A,,500000,available
    103,1,A,storage,500000,available
    104,1,A,view: sea,530000,available
    201,2,A,,500000,available
    202,2,A,view: sea,530000,available
    """

  report = """
    6 apartments: 6 priced by the tables, 0 exceptions, 0 sold at contract prices.

    Base prices
      Plan     Base     Fit
      A     500,000  6 of 6

    Floor bands
      Floors  Premium     Fit
      1 to 2        0  6 of 6

    Feature premiums
      Feature    Premium     Fit
      road       -15,000  1 of 1  fixed
      storage          0  1 of 1  fixed
      view: sea  +30,000  2 of 2
    """

  expect_report(list, report, "--premium ROAD=-15000 --premium storage=0 --premium road=-15000")
}

test "by plan, every plan pays a fixed premium" with scenarios {
  list = """
    unit,floor,plan,features,price,status
    101,1,A,,500000,available
    102,1,A,sea,525000,available
    103,1,A,parking,550000,available
    104,1,A,sea,525000,available
    105,1,A,,500000,available
    106,1,A,parking,550000,available
    107,1,A,sea,525000,available
    108,1,B,,800000,available
    109,1,B,,800000,available
    110,1,B,sea,863000,available
    111,1,B,sea,863000,available
    112,1,B,parking,871500,available
    113,1,B,parking,871500,available
    114,1,B,,800000,available
    115,1,A,,500000,available
    """

  report = """
    15 apartments: 13 priced by the tables, 2 exceptions, 0 sold at contract prices.
    Without --by-plan: 4 exceptions.
    Without --premium: 0 exceptions.

    Base prices
      Plan     Base     Fit
      A     500,000  8 of 8
      B     800,000  5 of 7

    Floor bands
      Floors  Premium       Fit
      1             0  13 of 15

    Feature premiums
      Feature       Premium     Fit
      parking       +50,000  2 of 4  fixed
      sea           +25,000  3 of 3
      sea (plan B)  +63,000  2 of 2

    Exceptions
      Unit   Listed   Tables  Difference
      112   871,500  850,000     +21,500  same difference as 1 other
      113   871,500  850,000     +21,500  same difference as 1 other
    """

  expect_report(list, report, "--by-plan --premium parking=50000", saved: [
    ("feature_premiums.csv", "features,premium,plan\nparking,50000,\nsea,25000,\nsea,63000,B\n"),
  ])
}

test "a --premium that can't be used is a wrong command, and saves nothing" with scenarios {
  (list, options, problem) = each(
    (penthouses, "--premium pool=60000", "no apartment for sale has the feature \"pool\""),
    (
      parking,
      "--premium parking=50k",
      "the amount isn't a whole number like 50000 or -15000, up to ten trillion either way",
    ),
    (parking, "--premium parking", "write it as FEATURE=AMOUNT"),
  )

  expect_wrong_command(list, options, "{options}: {problem}")
}

test "two amounts for one feature are a wrong command, whatever the list holds" with scenarios {
  expect_wrong_command(
    each(parking, "not a list"),
    "--premium parking=50000 --premium parking=45000",
    "--premium parking=50000 and --premium parking=45000: \"parking\" can't have two amounts",
  )
}

test "a refused --premium leaves the earlier results in place" with scenarios {
  with_tool(() => {
    expect run_command("in -o o --premium sea=30000").exit_code == 0
    expect run_command("in -o o --replace --premium sea=20000 --premium corner=10000").exit_code
      == 2
    expect read_file("o/feature_premiums.csv") == "features,premium\ncorner; sea,30000\n"
  })
}

test "a fixed premium may push a base below zero, and the report says so" with scenarios {
  list = """
    unit,floor,plan,features,price,status
    101,1,A,,500000,available
    102,1,A,,500000,available
    103,1,B,terrace,700000,available
    104,1,B,terrace,700000,available
    """

  report = """
    4 apartments: 4 priced by the tables, 0 exceptions, 0 sold at contract prices.

    Base prices
      Plan      Base     Fit
      A      500,000  2 of 2
      B     -100,000  2 of 2

    Floor bands
      Floors  Premium     Fit
      1             0  4 of 4

    Feature premiums
      Feature   Premium     Fit
      terrace  +800,000  2 of 2  fixed

    Worth checking
      - The base for plan B isn't above zero.
    """

  expect_report(list, report, "--premium terrace=800000")
}
