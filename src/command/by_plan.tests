// --by-plan, which lets a plan have its own bands and premiums.
import server/scenarios
import /src/main { expect_report }

const view_by_plan = """
  unit,floor,plan,features,price,status
  101,1,A,,480000,available
  102,1,A,,480000,available
  103,1,A,sea,505000,available
  104,1,A,sea,505000,available
  105,1,B,,710000,available
  106,1,B,,710000,available
  107,1,B,sea,773000,available
  201,2,A,,492000,available
  202,2,A,,492000,available
  203,2,A,sea,517000,available
  204,2,B,,722000,available
  205,2,B,sea,785000,available
  """

test "by plan, a plan has its own premium" with scenarios {
  report = """
    12 apartments: 12 priced by the tables, 0 exceptions, 0 sold at contract prices.
    Without --by-plan: 2 exceptions.

    Base prices
      Plan     Base     Fit
      A     480,000  7 of 7
      B     710,000  5 of 5

    Floor bands
      Floors  Premium     Fit
      1             0  7 of 7
      2       +12,000  5 of 5

    Feature premiums
      Feature       Premium     Fit
      sea           +25,000  3 of 3
      sea (plan B)  +63,000  2 of 2
    """

  expect_report(view_by_plan, report, "--by-plan", saved: [
    ("floor_bands.csv", "from_floor,to_floor,premium,plan\n1,1,0,\n2,2,12000,\n"),
    ("feature_premiums.csv", "features,premium,plan\nsea,25000,\nsea,63000,B\n"),
  ])
}

test "without --by-plan, a plan's own premium makes its prices exceptions" with scenarios {
  report = """
    12 apartments: 10 priced by the tables, 2 exceptions, 0 sold at contract prices.

    Base prices
      Plan     Base     Fit
      A     480,000  7 of 7
      B     710,000  3 of 5

    Floor bands
      Floors  Premium     Fit
      1             0  6 of 7
      2       +12,000  4 of 5

    Feature premiums
      Feature  Premium     Fit
      sea      +25,000  3 of 5

    Exceptions
      Unit   Listed   Tables  Difference
      107   773,000  735,000     +38,000  same difference as 1 other
      205   785,000  747,000     +38,000  same difference as 1 other
    """

  expect_report(view_by_plan, report)
}

test "by plan, a plan has its own bands" with scenarios {
  list = """
    unit,floor,plan,features,price,status
    101,1,A,,480000,available
    102,1,A,,480000,available
    103,1,A,,480000,available
    104,1,B,,655000,sold
    201,2,A,,480000,available
    202,2,A,,480000,available
    203,2,A,,480000,available
    204,2,B,,710000,available
    205,2,B,,710000,available
    206,2,C,,350000,available
    301,3,A,,492000,available
    302,3,A,,492000,available
    303,3,A,,492000,available
    304,3,B,,710000,available
    305,3,B,,710000,available
    306,3,C,,362000,available
    401,4,A,,492000,available
    402,4,A,,492000,available
    403,4,A,,492000,available
    404,4,B,,743000,available
    405,4,B,,743000,available
    501,5,A,,492000,available
    502,5,A,,492000,available
    503,5,A,,492000,available
    504,5,B,,743000,available
    505,5,B,,734000,available
    """

  report = """
    26 apartments: 24 priced by the tables, 1 exception, 1 sold at contract prices.
    Without --by-plan: 5 exceptions.

    Base prices
      Plan     Base       Fit
      A     480,000  15 of 15
      B     710,000    7 of 8
      C     350,000    2 of 2

    Floor bands
      Floors  Premium       Fit
      1 to 2        0    7 of 7
      3 to 5  +12,000  10 of 10

    Floor bands for plan B
      Floors  Premium     Fit
      2 to 3        0  4 of 4
      4 to 5  +33,000  3 of 4

    Likely typing errors (kept as listed)
      Unit   Listed   Tables  Difference
      505   734,000  743,000      -9,000  two digits swapped
    """

  expect_report(list, report, "--by-plan", saved: [
    (
      "floor_bands.csv",
      "from_floor,to_floor,premium,plan\n1,2,0,\n3,5,12000,\n2,3,0,B\n4,5,33000,B\n",
    ),
    ("overrides.csv", "unit,price,reason\n104,655000,sold\n505,734000,exception\n"),
  ])
}

test "by plan, one odd price stays an exception, even if sold ones agree with it" with scenarios {
  list = """
    unit,floor,plan,features,price,status
    101,1,A,,480000,available
    102,1,A,,480000,available
    103,1,A,sea,505000,available
    104,1,A,sea,505000,available
    105,1,A,sea,505000,available
    106,1,B,,710000,available
    107,1,B,,710000,available
    108,1,B,sea,773000,available
    109,1,B,sea,773000,sold
    110,1,B,sea,773000,sold
    """

  report = """
    10 apartments: 7 priced by the tables, 1 exception, 2 sold at contract prices.
    Without --by-plan: 1 exception.

    Base prices
      Plan     Base     Fit
      A     480,000  5 of 5
      B     710,000  2 of 3

    Floor bands
      Floors  Premium     Fit
      1             0  7 of 8

    Feature premiums
      Feature  Premium     Fit
      sea      +25,000  3 of 4

    Exceptions
      Unit   Listed   Tables  Difference
      108   773,000  735,000     +38,000
    """

  expect_report(list, report, "--by-plan", saved: [
    ("feature_premiums.csv", "features,premium,plan\nsea,25000,\n"),
  ])
}

test "by plan, an own premium is for a whole group of inseparable features" with scenarios {
  list = """
    unit,floor,plan,features,price,status
    101,1,B,,710000,available
    102,1,B,,710000,available
    103,1,B,corner; wrap,751000,available
    104,1,B,corner; wrap,751000,available
    105,1,A,,480000,available
    106,1,A,,480000,available
    107,1,A,corner; wrap,498000,available
    108,1,A,corner; wrap,498000,available
    109,1,C,corner; wrap,990000,available
    110,1,C,corner; wrap,990000,available
    """

  report = """
    10 apartments: 10 priced by the tables, 0 exceptions, 0 sold at contract prices.
    Without --by-plan: 2 exceptions.

    Base prices
      Plan     Base     Fit
      A     480,000  4 of 4
      B     710,000  4 of 4
      C     972,000  2 of 2

    Floor bands
      Floors  Premium       Fit
      1             0  10 of 10

    Feature premiums
      Feature                 Premium     Fit
      corner + wrap           +18,000  4 of 4  inseparable: always together, so one premium
      corner + wrap (plan B)  +41,000  2 of 2  inseparable: always together, so one premium
    """

  expect_report(list, report, "--by-plan")
}

test "by plan, a shared premium may be 0, and an own band may rest on one price" with scenarios {
  list = """
    unit,floor,plan,features,price,status
    101,1,A,,480000,available
    102,1,A,,480000,available
    103,1,A,park,495000,available
    104,1,B,,710000,available
    105,1,B,,710000,available
    106,1,B,park,710000,available
    201,2,A,,480000,available
    202,2,A,,480000,available
    203,2,A,park,495000,available
    204,2,B,,710000,available
    205,2,B,park,710000,available
    301,3,A,,492000,available
    302,3,A,,492000,available
    303,3,A,park,507000,available
    304,3,B,,741000,available
    305,3,B,,741000,available
    306,3,B,park,741000,available
    401,4,A,,492000,available
    402,4,A,,492000,available
    403,4,B,,767000,available
    """

  report = """
    20 apartments: 20 priced by the tables, 0 exceptions, 0 sold at contract prices.
    Without --by-plan: 6 exceptions.

    Base prices
      Plan     Base       Fit
      A     480,000  11 of 11
      B     710,000    9 of 9

    Floor bands
      Floors  Premium     Fit
      1 to 2        0  6 of 6
      3 to 4  +12,000  5 of 5

    Floor bands for plan B
      Floors  Premium     Fit
      1 to 2        0  5 of 5
      3       +31,000  3 of 3
      4       +57,000  1 of 1

    Feature premiums
      Feature        Premium     Fit
      park                 0  3 of 3
      park (plan A)  +15,000  3 of 3

    Worth checking
      - An amount rests on one price alone, so a typing error would go unseen in: 403.
    """

  expect_report(list, report, "--by-plan")
}

test "by plan, an exception may fit with its plan's own premium" with scenarios {
  list = """
    unit,floor,plan,features,price,status
    101,1,A,,480000,available
    102,1,A,,480000,available
    103,1,A,,480000,available
    104,1,A,,505000,available
    105,1,A,sea,505000,available
    106,1,A,sea,505000,available
    107,1,B,,710000,available
    108,1,B,,710000,available
    109,1,B,,710000,available
    110,1,B,,710000,available
    111,1,B,sea,773000,available
    112,1,B,sea,773000,available
    113,1,B,sea,773000,available
    """

  report = """
    13 apartments: 12 priced by the tables, 1 exception, 0 sold at contract prices.
    Without --by-plan: 3 exceptions.

    Base prices
      Plan     Base     Fit
      A     480,000  5 of 6
      B     710,000  7 of 7

    Floor bands
      Floors  Premium       Fit
      1             0  12 of 13

    Feature premiums
      Feature       Premium     Fit
      sea           +63,000  3 of 3
      sea (plan A)  +25,000  2 of 2

    Exceptions
      Unit   Listed   Tables  Difference
      104   505,000  480,000     +25,000  would fit with sea (plan A)
    """

  expect_report(list, report, "--by-plan")
}

test "by plan, a list with nothing for sale still has both lines and the plan column"
    with scenarios {
  list = """
    unit,floor,plan,price,status
    101,1,A,480000,sold
    """

  report = """
    1 apartment: 0 priced by the tables, 0 exceptions, 1 sold at contract prices.
    Without --by-plan: 0 exceptions.
    Nothing is for sale, so there's no pattern to find.
    """

  expect_report(list, report, "--by-plan", saved: [
    ("floor_bands.csv", "from_floor,to_floor,premium,plan\n"),
    ("feature_premiums.csv", "features,premium,plan\n"),
  ])
}
