# premiums

This command is for a sales gallery that has set each apartment's price by hand, and now needs those
prices as tables for its sales system. It reads the price list, and finds a base price for each
floor plan, bands of floor premiums, and premiums for features such as a view. A price that doesn't
fit the pattern is kept as an override, so no apartment's price changes.

## An example
The file examples/small.csv is a price list of twelve apartments:

    Unit,Floor,Plan,Features,Status,Price
    101,1,1B,,sold,465000
    102,1,1B,sea view,available,505000
    103,1,2B,,available,710000
    201,2,1B,,available,480000
    202,2,1B,sea view,available,505000
    203,2,2B,,available,710000
    301,3,1B,,available,492000
    302,3,1B,sea view,available,571000
    303,3,2B,,available,722000
    401,4,1B,,available,492000
    402,4,1B,sea view,available,517000
    403,4,2B,,available,760000

In the project's folder, build the program and run it on that list:

    stet build
    tmp/main examples/small.csv --out tmp/pricing

It prints this report:

    12 apartments: 9 priced by the tables, 2 exceptions, 1 sold at contract prices.

    Base prices
      Plan     Base     Fit
      1B    480,000  6 of 7
      2B    710,000  3 of 4

    Floor bands
      Floors  Premium     Fit
      1 to 2        0  5 of 5
      3 to 4  +12,000  4 of 6

    Feature premiums
      Feature   Premium     Fit
      sea view  +25,000  3 of 4

    Likely typing errors (kept as listed)
      Unit   Listed   Tables  Difference
      302   571,000  517,000     +54,000  two digits swapped

    Exceptions
      Unit   Listed   Tables  Difference
      403   760,000  722,000     +38,000

So unit 402 costs 480,000 for its plan, 12,000 for its floor and 25,000 for its view. "Fit" counts
the apartments for sale that the tables price exactly. Unit 302 was probably meant to be 517,000,
and 403 has a price of its own. Unit 101 is sold, so it has no influence on the tables. All three
keep their prices in tmp/pricing/overrides.csv:

    unit,price,reason
    101,465000,sold
    302,571000,exception
    403,760000,exception

The tables and the report are saved in the same folder. If you mend a price and run the command
again, add `--replace` to replace them. Leave out `--out` to print the report and save nothing.

## The price list
Save the spreadsheet as CSV in UTF-8, with headings in the first row. Their case and order don't
matter, and the report names any column that wasn't used. Two columns that mean the same are
refused, and so are two feature columns with one heading.

| Heading | Other headings for it | What it holds |
|-|-|-|
| unit | apartment, apt, flat, unit no, unit number | a name that no other row has |
| floor | level, storey | a whole number, or G for 0 |
| plan | floor plan, floorplan, layout, type | the floor plan's name |
| price | list price | `650000`, `650000.50` or `$650,000` |
| features (optional) | | a list, such as `sea view; corner` |
| view (optional) | any column named by `--feature COLUMN` | yes or no, or a kind, such as `sea` |
| status (optional) | availability | `sold` or `available` |
| sold (optional) | | yes or no |
| contract price (optional) | sold price | a sold apartment's price, if it isn't the one under price |

A sold apartment with no contract price keeps its list price. If the list has a contract price
column, the report names each such unit.

So that a sale isn't lost under an unfamiliar heading, a list is refused, and told what to rename
the column to, if either of these is true. Case doesn't matter.
- It has no contract price column, and an unused column's heading contains `price` and also
  `contract`, `sold` or `sale`, as `Contract Price (USD)` does.
- It has no status or sold column, and an unused column has a cell that's just `sold`.

That check has limits. A sale is still missed under a heading such as `Agreed Price`, if an unused
column only says `closed` or `yes`, or if the list has a recognized column that doesn't record it.
A column that's named by `--feature` counts as used. So check the report's line about unused
columns.

A list whose prices have different currency signs is refused. A price with no sign goes with any,
and only the price that's used for a row counts, whether it's sold or not.

In a feature column, N can mean no or north. If some of the apartments for sale have N there, but
not all, and none has a word for yes, it's read as north. So a yes-or-no column of only N and blanks
shows up as a feature, such as `view: n`. To avoid that, write no in place of N.

## The results
A price is its plan's base, plus its floor's premium, plus each feature premium that applies, unless
the unit has an override. The lowest band's premium is 0. If every price for sale is a whole amount,
so is every base and premium. The order of the list's rows makes no difference to the tables.

`--out` saves five files:

| File | What it holds |
|-|-|
| base_prices.csv | plan, base_price |
| floor_bands.csv | from_floor, to_floor (both included), premium |
| feature_premiums.csv | features, premium |
| overrides.csv | unit, price (the whole price), reason (`sold` or `exception`) |
| report.txt | the report |

Features that always occur together are inseparable. They share a row, which is charged once.

The CSV files are what the sales system imports, so names are saved as they are. Take care if you
open them in a spreadsheet, which may run a name such as `=1+1` as a formula.

The folder's parent has to exist. `--replace` replaces a folder only if it holds these five files
and nothing else. It swaps the whole folder, so nothing else may write to the folder during a save,
and the new files don't keep the old ones' permissions.

The exit code is 1 if the list needs mending, 2 for a wrong command or a file that can't be read,
and 3 if the results couldn't be saved or printed.

### What's worth checking
A report may end with a section called "Worth checking". It names amounts that the list can't
separate, and prices that nothing else confirms. A band also gets a note if its first or last floors
have no price that fits.

If a new band could start inside a band, with other amounts moved so that every price that fits
still fits, the report says so:

    The list can't separate the amounts for view: city, view: sea from a new band at floor 4. Another split would fit too.

Both parts of the band have a price that fits, and the floor is the upper part's lowest with one.
Fixed premiums never move. The line is left out if it would name no plan and just one feature, and
the report already says that the feature may be a floor premium.

## A plan's own bands and premiums
A gallery may charge more for a view or for height on a bigger apartment. With `--by-plan`, a plan
may have its own bands in place of all the shared ones, and its own premium for a feature in place
of the shared one. In examples/by_plan.csv the largest plan has both:

    $ tmp/main examples/by_plan.csv --by-plan --out tmp/by_plan
    36 apartments: 36 priced by the tables, 0 exceptions, 0 sold at contract prices.
    Without --by-plan: 10 exceptions.
    ...
    Floor bands
      Floors  Premium       Fit
      1 to 3        0  12 of 12
      4 to 6  +12,000  12 of 12

    Floor bands for plan 3B
      Floors  Premium     Fit
      1 to 2        0  4 of 4
      3 to 4  +20,000  4 of 4
      5 to 6  +45,000  4 of 4

    Feature premiums
      Feature             Premium       Fit
      sea view            +25,000  12 of 12
      sea view (plan 3B)  +63,000    6 of 6

With the option, floor_bands.csv and feature_premiums.csv always have a last column, `plan`, which
is blank on shared rows. Shared bands come first, and then each plan's. Own premiums follow their
feature's shared row. Plans go in the order of the base prices.

    from_floor,to_floor,premium,plan        features,premium,plan
    1,3,0,                                  sea view,25000,
    4,6,12000,                              sea view,63000,3B
    1,2,0,3B
    3,4,20000,3B
    5,6,45000,3B

A plan gets its own amounts only where that makes the tables simpler, as NOTES.md counts it, and
every shared amount is used by some plan. If own amounts leave no fewer exceptions, the amounts are
the ones that the list gets without the option.

## A premium that you already know
`--premium FEATURE=AMOUNT` fixes a feature's premium, and can be repeated in any order. In
examples/tower.csv only the penthouse has a roof terrace, so the list can't separate that from its
base, which takes all 2,375,000. If you know that the terrace is 150,000, say so:

    $ tmp/main examples/tower.csv --premium "roof terrace=150000"
    ...
      Penthouse  2,225,000    1 of 1
    ...
    Feature premiums
      Feature                 Premium       Fit
      corner + wrap balcony   +18,000    8 of 8  inseparable: always together, so one premium
      roof terrace           +150,000    1 of 1  fixed
      sea view                +45,000  11 of 12

FEATURE is a feature's name, such as `parking` or `view: sea`, in any case. AMOUNT follows the last
`=`. It's whole, in plain digits with an optional minus, and at most ten trillion either way. It may
be 0.

The feature's row has exactly that amount, even where another would fit more prices, and the other
amounts are found around it. Inseparable features share a row, so `corner=20000` would fix the one
premium for corner and wrap balcony together. With `--by-plan`, every plan pays the fixed amount,
and the count "Without --by-plan" uses it too. "Worth checking" takes a fixed amount as known.

If the same command with no `--premium` would leave fewer exceptions, the report says how many, so
that a mistyped amount shows:

    $ tmp/main examples/tower.csv --premium "sea view=450000"
    45 apartments: 30 priced by the tables, 10 exceptions, 5 sold at contract prices.
    Without --premium: 3 exceptions.

It's a wrong command, and nothing is saved, if an amount is bad, if no apartment for sale has the
feature, or if a feature or a row is given two different amounts. The same amount twice is fine.

## How long it takes
A list of 4,000 apartments takes under a second, and one of 100,000 about 15 seconds. A small list
with many features can take up to about half a second more than its size suggests. With `--premium`,
a run takes two to four times as long. With `--by-plan`, 2,000 apartments in 20 plans take about a
second with 4 features, 7 seconds with 10, and 20 seconds with 20.

## Where the pattern can be wrong
The program looks for the simplest tables, which are those with the fewest exceptions, bands and
premiums. The overrides keep every price right whichever tables it finds, but the simplest aren't
always the true ones.
- A steady rise on every floor can come out as bands of two floors, with false premiums or
  exceptions, and the report may not warn.
- In a plan of two apartments, one of which is mistyped, the right price can be called the typing
  error, while the mistyped one is only listed as resting on one price.

Nor is the search sure to find the simplest tables, and the report may not warn when it hasn't.
slow/measure_search.py builds 100 lists of each shape from known tables, with up to four bands, and
each feature in about a third of the apartments. A miss is a list whose saved tables are less simple
than those. Where a list has still simpler tables by chance, missing them isn't counted.

| Apartments | Floors | Features | Odd prices | Missed, of 100 |
|-:|-:|-:|-:|-:|
| 24 | 6 | 10 | 3 | 0 |
| 24 | 20 | 11 | 0 | 0 |
| 24 | 6 | 14 | 3 or 6 | 0 |
| 33 | 20 | 14 | 3 | 0 |
| 33 | 20 | 14 | 7 | 29 |
| 40 | 10 | 14 | 8 | 0 |
| 40 | 10 | 20 | 4 | 0 |
| 40 | 10 | 20 | 8 | 61 |
| 60 | 15 | 20 | 6 | 0 |
| 60 | 15 | 20 | 15 | 86 |
| 60 | 15 | 30 | 6 | 4 |
| 100 | 25 | 30 | 10 | 1 |
| 100 | 25 | 40 | 15 | 94 |
| 240 | 30 | 20 | 24 | 0 |
| 240 | 30 | 20 | 96 | 9 |

So it mostly misses with 14 or more features where a fifth or more of the prices are odd, or with 30
or more where a tenth are. None of those runs took over a second.

With `--by-plan` it can miss with no odd price, if each plan has its own bands and just one
apartment on a floor. For three such plans on 20 floors, it missed none of 100 lists with 12
features, 11 with 16 features, and 58 with 20.

## What's proved
Stet's compiler proves the statements below. They hold for every list that's accepted, in each run
that finishes, with `--by-plan` and `--premium` or without. None of them says that the pattern is
the right one: tables with wrong amounts and many overrides would meet them too.

### The saved files
These statements go by src/sales_system.stet, a separate description of how a sales system reads the
files and adds up a price.
- The tables and overrides give every apartment exactly its listed price, to the cent.
- For any one plan, no floor is in two bands and no feature is in two rows of the premiums.
- Every sold apartment has an override with the reason `sold`, at its contract price, or at its list
  price if no contract price was read. One that's for sale has an override only if the tables miss
  its price.
- The feature in each `--premium` has a row, at exactly the amount that was typed, and no plan has a
  row of its own for it.

The files' headings, the order of their rows, and putting them on the disk are only tested. So is
ignoring the case and spacing of a `--premium`'s feature.

### The tables
- The tables have the plan of every apartment for sale, and its floor is in the bands that its plan
  gets.
- Each feature of an apartment for sale is in one shared row of the premiums, and no other feature
  is. Two share a row exactly when the same apartments for sale have them.
- Without `--by-plan`, no plan has an amount of its own. With it, the tables either miss fewer
  prices for sale than those without, or are the very same.
- The count for "Without --premium" is the number of prices for sale that the tables miss with
  nothing fixed. When it's printed is only tested.
- Two spreadsheets with the same headings, and the same rows for sale in the same order, get the
  same tables from the same options, whatever their sold rows hold. A bad sold row can still have a
  list refused.

These are proved of the step that finds the tables. That the command passes `--by-plan` on to that
step, and saves its tables unchanged, is only tested.

### The price list's rows
- Each row is one apartment, with that row's unit, floor and plan.
- It's sold exactly when its status or sold cell says so, or it has a contract price. No column that
  is recognized as one of those three is overlooked.
- Its price is read from its contract price if it has one, and otherwise from its price.
- No two of the prices that are read have different currency signs.
- No two feature columns have the same heading.
- No unused column looks like the list's only record of sales, by the rule under "The price list".

The proofs about rows start once the text has been split into cells. Splitting it, skipping blank
rows, recognizing a heading, ignoring a word's case and spacing, turning `$650,000` into a sign and
an amount, and reading which features a row has are only tested. So is that a good list is accepted.

### Other files
The only thing that a run writes is the results, and only after it has accepted the price list and
checked that it isn't in their folder. It replaces a folder only if it saw just the five results'
names there. The folder is checked and then swapped, so a file that another program puts there in
between is lost.

## What's only tested
- The steps that the proofs above leave out are tested. Two scripts rebuild every price from the
  saved files, with Python's own CSV reader and arithmetic. One has 4,000 apartments. The other has
  400 small lists with cents, discounts and awkward names, half of them by plan, and runs each again
  without its sold rows, and with some premiums fixed. A third compares the files for 2,000
  apartments in 20 plans with the pattern that they came from.
- Nothing proves that the pattern is the right one. The search is tested on towers that were
  generated from known tables, and its costs against the counts in NOTES.md.
- Tests check that every shared amount is used by some plan, which plan keeps it in a tie, and that
  each set of bands starts at 0 and spans just the floors that use it.
- They check that the order of the rows or the `--premium`s doesn't matter, and that whole prices
  give whole amounts.
- They check which ways of writing an AMOUNT are accepted, and the message and exit code for a bad
  `--premium`.
- The report is only tested, including which features it calls inseparable or fixed, which prices
  typing errors, which columns unused, which contract prices missing and where a new band could
  start.
- Tests check that nothing is replaced without `--replace`, and that a crash, a full disk or a
  second run leaves the old results or the new ones.
- Nothing proves that the program never panics. The search's indexes and sums are checked as it
  runs. They would overflow, and nothing would be saved, if one apartment had many thousands of
  premiums fixed at trillions.

## How it finds the pattern
Pairs of similar apartments vote on what their difference is worth (src/compare.stet), and a rough
fit of all the prices gives a second opinion (src/rough_fit.stet). From those estimates the search
moves the amounts for as long as the tables get simpler (src/simplify.stet).

A small list with many features gives those estimates little to go on. So if there are at most 200
apartments for sale, and under three prices fit for each amount, it also tries many other sets of
prices to fix the amounts by (src/wander.stet).

With `--by-plan` it goes on from those tables, and tries different sets of plans with their own
bands (src/by_plan.stet). With `--premium` it also searches with nothing fixed, and goes on from
there, since an amount that many prices disagree with would hide the pattern (src/infer.stet).

## Changing the program
`stet prove` checks the proofs, and `stet test --scripts` runs the tests. Each module's tests are
beside it. The tests of the whole command are in src/command/, with a file for each subject, and the
scripts in test/ run the built program. NOTES.md has the rules that must always hold, and the finer
ones that this page leaves out.
