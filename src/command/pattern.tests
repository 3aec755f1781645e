// Telling the pattern from the exceptions and typing errors.
import server/scenarios
import /src/main { expect_report }

test "three odd prices don't bend a small list with many features" with scenarios {
  list = """
    unit,floor,plan,features,price
    101,1,A,corner;terrace,590000
    102,1,B,corner;balcony;ensuite,855000
    103,1,A,balcony;ensuite,597000
    104,1,B,sea;fireplace;study,843000
    201,2,A,corner;parking;storage,601000
    202,2,B,sea;park;corner;terrace;fireplace;ensuite,984000
    203,2,A,corner;fireplace;study,625000
    204,2,B,park;corner;parking;storage;fireplace;ensuite,954000
    301,3,A,park;terrace;study,679000
    302,3,B,corner;fireplace;study,862000
    303,3,A,sea;balcony;terrace;storage;fireplace,718000
    304,3,B,sea;balcony;parking;storage;fireplace,918000
    401,4,A,sea,543000
    402,4,B,sea;storage,794000
    403,4,A,,512000
    404,4,B,sea,763000
    501,5,A,park;terrace;ensuite,654000
    502,5,B,corner;balcony,845000
    503,5,A,corner;balcony;terrace;storage;fireplace,743000
    504,5,B,park;corner;terrace;parking,930000
    601,6,A,sea;park;balcony;study;ensuite,773000
    602,6,B,sea;corner;balcony;terrace,928000
    603,6,A,sea;corner;balcony;storage;fireplace,722000
    604,6,B,corner;fireplace;ensuite,863000
    """

  report = """
    24 apartments: 21 priced by the tables, 3 exceptions, 0 sold at contract prices.
    There's no status column, so every apartment counts as for sale.

    Base prices
      Plan     Base       Fit
      A     500,000  10 of 12
      B     720,000  11 of 12

    Floor bands
      Floors  Premium     Fit
      1 to 2        0  6 of 8
      3 to 4  +12,000  8 of 8
      5 to 6  +30,000  7 of 8

    Feature premiums
      Feature    Premium       Fit
      balcony    +57,000    9 of 9
      corner     +38,000  11 of 13
      ensuite    +40,000    5 of 7
      fireplace  +35,000   8 of 10
      park       +58,000    4 of 6
      parking    +32,000    4 of 4
      sea        +31,000   9 of 10
      storage    +31,000    7 of 7
      study      +57,000    4 of 5
      terrace    +52,000    6 of 8

    Exceptions
      Unit   Listed   Tables  Difference
      202   984,000  974,000     +10,000  differs in just one digit
      203   625,000  630,000      -5,000
      501   654,000  680,000     -26,000
    """

  expect_report(list, report)
}

test "a small list with many features and no odd price has no exception" with scenarios {
  list = """
    unit,floor,plan,features,price
    101,1,A,south;balcony;parking,551000
    102,1,B,city;loggia,789000
    201,2,A,west;loggia;parking,571000
    204,2,B,park;balcony,776000
    301,3,A,park;south;parking,571000
    302,3,B,south;terrace;parking,773000
    401,4,A,terrace,550000
    402,4,B,sea;west;parking,777000
    403,4,A,city;south;balcony;garage,641000
    503,5,A,park;east;parking,571000
    602,6,B,sea;east;loggia;parking,815000
    804,8,B,park;east;terrace;parking,831000
    903,9,A,sea;east;balcony;garage,644000
    1002,10,B,park;west;terrace;garage,880000
    1102,11,B,park;east;terrace;garage,880000
    1104,11,B,sea;balcony;parking,802000
    1301,13,A,loggia,558000
    1402,14,B,sea;south;garage,826000
    1501,15,A,sea;east;balcony;garage,654000
    1504,15,B,city;east;parking,794000
    1604,16,B,sea;terrace;garage,873000
    1703,17,A,park;south;garage,640000
    1804,18,B,sea;east;loggia,825000
    2004,20,B,park;east,791000
    """

  report = """
    24 apartments: 24 priced by the tables, 0 exceptions, 0 sold at contract prices.
    There's no status column, so every apartment counts as for sale.

    Base prices
      Plan     Base       Fit
      A     500,000  10 of 10
      B     700,000  14 of 14

    Floor bands
      Floors    Premium       Fit
      1 to 5          0  10 of 10
      6 to 10   +10,000    4 of 4
      11 to 15  +20,000    6 of 6
      16 to 20  +30,000    4 of 4

    Feature premiums
      Feature  Premium       Fit
      balcony  +28,000    6 of 6
      city     +51,000    3 of 3
      east     +13,000    9 of 9
      garage   +49,000    8 of 8
      loggia   +38,000    5 of 5
      park     +48,000    8 of 8
      parking  +10,000  10 of 10
      sea      +44,000    8 of 8
      south    +13,000    6 of 6
      terrace  +50,000    6 of 6
      west     +23,000    3 of 3
    """

  expect_report(list, report)
}

test "each kind of typing error is named, and so is a plan or feature that would fit"
    with scenarios {
  list = """
    unit,floor,plan,features,price,status
    101,1,A,,512000,available
    102,1,A,,512000,available
    103,1,A,,512000,available
    104,1,A,,512000,available
    105,1,A,sea,547000,available
    106,1,A,sea,547000,available
    107,1,A,sea,547000,available
    108,1,B,,738000,available
    109,1,B,,738000,available
    110,1,B,,738000,available
    111,1,A,,5120000,available
    112,1,B,,78000,available
    113,1,A,sea,5447000,available
    114,1,A,,738000,available
    115,1,A,sea,512000,available
    116,1,B,,138000,available
    """

  report = """
    16 apartments: 10 priced by the tables, 6 exceptions, 0 sold at contract prices.

    Base prices
      Plan     Base      Fit
      A     512,000  7 of 11
      B     738,000   3 of 5

    Floor bands
      Floors  Premium       Fit
      1             0  10 of 16

    Feature premiums
      Feature  Premium     Fit
      sea      +35,000  3 of 5

    Likely typing errors (kept as listed)
      Unit     Listed   Tables  Difference
      111   5,120,000  512,000  +4,608,000  a wrong number of zeros, or a misplaced decimal point
      112      78,000  738,000    -660,000  a missing digit
      113   5,447,000  547,000  +4,900,000  an extra digit
      116     138,000  738,000    -600,000  one wrong digit

    Exceptions
      Unit   Listed   Tables  Difference
      114   738,000  512,000    +226,000  would fit as plan B
      115   512,000  547,000     -35,000  would fit without sea
    """

  expect_report(list, report)
}

test "if most prices are exceptions, the report says not to rely on the pattern" with scenarios {
  list = """
    unit,floor,plan,features,price,status
    101,1,A,,500000,available
    102,1,A,,500000,available
    103,1,A,,483000,available
    104,1,A,,527000,available
    105,1,A,deck,5000000,available
    """

  report = """
    5 apartments: 2 priced by the tables, 3 exceptions, 0 sold at contract prices.
    Most prices are exceptions, so don't rely on this pattern.

    Base prices
      Plan     Base     Fit
      A     500,000  2 of 5

    Floor bands
      Floors  Premium     Fit
      1             0  2 of 5

    Feature premiums
      Feature  Premium     Fit
      deck           0  0 of 1

    Likely typing errors (kept as listed)
      Unit     Listed   Tables  Difference
      105   5,000,000  500,000  +4,500,000  a wrong number of zeros, or a misplaced decimal point

    Exceptions
      Unit   Listed   Tables  Difference
      103   483,000  500,000     -17,000
      104   527,000  500,000     +27,000

    Worth checking
      - No price that fits the pattern shows the amount for deck.
    """

  expect_report(list, report)
}
