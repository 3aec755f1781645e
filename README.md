# premiums

Recasts a tower's individually priced apartments as a base price for each floor plan, bands of floor
premiums and feature premiums. What doesn't fit the pattern is kept as an override, and likely typing
errors are pointed out.

    stet build                                     # writes tmp/main
    tmp/main examples/tower.csv                    # prints the report
    tmp/main examples/tower.csv --out tmp/pricing  # saves the tables and the report too
    tmp/main examples/tower.csv --out tmp/pricing --replace
    tmp/main examples/by_plan.csv --by-plan        # lets a plan have its own bands and premiums
    tmp/main examples/tower.csv --premium "roof terrace=150000"  # fixes a premium that you know

## The price list
Save the spreadsheet as CSV in UTF-8, with headings in the first row. Their case and order don't
matter, and the report names any column that wasn't used. Two columns that mean the same are
refused, and so are two feature columns with one heading.

| Column | Or | Holds |
|-|-|-|
| unit | apartment, apt, flat, unit no, unit number | a name that no other row has |
| floor | level, storey | a whole number, or G for 0 |
| plan | floor plan, floorplan, layout, type | the floor plan's name |
| price | list price | `650000`, `650000.50` or `$650,000` |
| features (optional) | | a list, such as `sea view; corner` |
| view (optional) | any column named by `--feature COLUMN` | yes or no, or a kind, such as `sea` |
| status (optional) | availability | `sold` or `available` |
| sold (optional) | | yes or no |
| contract price (optional) | sold price | a sold apartment's price, if it isn't the one under price |

A sold apartment with no contract price keeps its list price. If the list has a contract price
column, the report names each such unit.

So that a sale isn't lost under an unfamiliar heading, a list is refused, and told what to rename
the column to, if either of these is true. Case doesn't matter.
- It has no contract price column, and an unused column's heading contains `price` and also
  `contract`, `sold` or `sale`, as `Contract Price (USD)` does.
- It has no status or sold column, and an unused column has a cell that's just `sold`.

That's the rule's limit. A sale is still missed under a heading such as `Agreed Price`, if an unused
column only says `closed` or `yes`, or if the list has a recognized column that doesn't record it.
A column that's named by `--feature` counts as used. So check the report's line about unused
columns.

A list whose prices have different currency signs is refused. A price with no sign goes with any,
and only the price that's used for a row counts, whether it's sold or not.

N can be no or north. If some of the apartments for sale have N in a feature column, but not all,
and none has a word for yes there, it's read as a kind. So a yes-or-no column of only N and blanks
shows up as a feature, such as `view: n`. To avoid that, write no in place of N.

## The results
A price is its plan's base, plus its floor's premium, plus each feature premium that applies, unless
the unit has an override. The lowest band's premium is 0.

| File | Columns |
|-|-|
| base_prices.csv | plan, base_price |
| floor_bands.csv | from_floor, to_floor (both included), premium |
| feature_premiums.csv | features, premium. Inseparable features share a row, which is charged once |
| overrides.csv | unit, price (the whole price), reason (`sold` or `exception`) |
| report.txt | The report. "Fit" counts the apartments for sale that the tables price exactly |

The CSV files are what the sales system imports, so names are saved as they are. Take care if you
open them in a spreadsheet, which may run a name such as `=1+1` as a formula.

The report also names amounts that the list can't separate, prices that nothing else confirms, and
bands whose first or last floors have no price that fits. If a new band could start inside a band,
with other amounts moved so that every price that fits still fits, it says so:

    The list can't separate the amounts for view: city, view: sea from a new band at floor 4. Another split would fit too.

Both parts of the band have a price that fits, and the floor is the upper part's lowest with one.
Fixed premiums never move. The line is left out if it would name no plan and just one feature, which
the report already says may be a floor premium.

The folder's parent has to exist. `--replace` replaces a folder only if it holds these five files and
nothing else. It swaps the whole folder, so nothing else may write to the folder during a save, and
the new files don't keep the old ones' permissions.

The exit code is 1 if the list needs mending, 2 for a wrong command or a file that can't be read,
and 3 if the results couldn't be saved or printed.

## A plan's own bands and premiums
A gallery may charge more for a view or for height on a bigger apartment. With `--by-plan`, a plan
may have its own bands in place of all the shared ones, and its own premium for a feature in place
of the shared one. In examples/by_plan.csv the largest plan has both:

    $ tmp/main examples/by_plan.csv --by-plan --out tmp/by_plan
    36 apartments: 36 priced by the tables, 0 exceptions, 0 sold at contract prices.
    Without --by-plan: 10 exceptions.
    ...
    Floor bands
      Floors  Premium       Fit
      1 to 3        0  12 of 12
      4 to 6  +12,000  12 of 12

    Floor bands for plan 3B
      Floors  Premium     Fit
      1 to 2        0  4 of 4
      3 to 4  +20,000  4 of 4
      5 to 6  +45,000  4 of 4

    Feature premiums
      Feature             Premium       Fit
      sea view            +25,000  12 of 12
      sea view (plan 3B)  +63,000    6 of 6

With the option, floor_bands.csv and feature_premiums.csv always have a last column, `plan`, which
is blank on shared rows. Shared bands come first, and then each plan's. Own premiums follow their
feature's shared row. Plans go in the order of the base prices.

    from_floor,to_floor,premium,plan        features,premium,plan
    1,3,0,                                  sea view,25000,
    4,6,12000,                              sea view,63000,3B
    1,2,0,3B
    3,4,20000,3B
    5,6,45000,3B

A plan gets its own amounts only where that makes the tables simpler, as NOTES.md counts it. If that
leaves no fewer exceptions, the amounts are the ones that the list gets without the option.

## A premium that you already know
`--premium FEATURE=AMOUNT` fixes a feature's premium, and can be repeated. In examples/tower.csv only
the penthouse has a roof terrace, so the list can't separate that from its base, which takes all
2,375,000. If you know that the terrace is 150,000:

    $ tmp/main examples/tower.csv --premium "roof terrace=150000"
    ...
      Penthouse  2,225,000    1 of 1
    ...
    Feature premiums
      Feature                 Premium       Fit
      corner + wrap balcony   +18,000    8 of 8  inseparable: always together, so one premium
      roof terrace           +150,000    1 of 1  fixed
      sea view                +45,000  11 of 12

FEATURE is a feature's name, such as `parking` or `view: sea`, in any case. AMOUNT follows the last
`=`. It's whole, in plain digits with an optional minus, and at most ten trillion either way. It may
be 0.

The feature's row has exactly that amount, even where another would fit more prices, and the other
amounts are found around it. Inseparable features share a row, so `corner=20000` would fix the one
premium for corner and wrap balcony together. With `--by-plan`, every plan pays the fixed amount,
and the count "Without --by-plan" uses it too. "Worth checking" takes a fixed amount as known.

If the same command with no `--premium` would leave fewer exceptions, the report says how many, so
that a mistyped amount shows:

    $ tmp/main examples/tower.csv --premium "sea view=450000"
    45 apartments: 30 priced by the tables, 10 exceptions, 5 sold at contract prices.
    Without --premium: 3 exceptions.

It's a wrong command, and nothing is saved, if an amount is bad, if no apartment for sale has the
feature, or if a feature or a row is given two different amounts. The same amount twice is fine.

## How it finds the pattern
Pairs of similar apartments vote on what their difference is worth (src/compare.stet), and a rough
fit of all the prices gives a second opinion (src/rough_fit.stet). From those estimates it looks for
the tables with the fewest exceptions, bands and premiums (src/simplify.stet). A list of 4,000
apartments takes under a second, and one of 100,000 about 15.

A small list with many features gives those estimates little to go on. So if there are at most 200
apartments for sale, and under three prices fit for each amount, it also tries many other sets of
prices to fix the amounts by (src/wander.stet). That adds up to about half a second.

With `--by-plan` it goes on from those tables, and tries different sets of plans with their own
bands (src/by_plan.stet). For 2,000 apartments in 20 plans, that takes about a second with 4
features, 7 seconds with 10, and 20 with 20.

With `--premium` it also searches with nothing fixed, and goes on from there, since an amount that
many prices disagree with would hide the pattern. So it takes two to four times as long.

### Where it still misses
The search isn't sure to find the simplest tables, and the report may not warn when it hasn't.
slow/measure_search.py builds 100 lists of each shape from known tables, with up to four bands, and
each feature in about a third of the apartments. A miss is a list whose saved tables are less simple
than those. Where a list has still simpler tables by chance, missing them isn't counted.

| Apartments | Floors | Features | Odd prices | Missed, of 100 |
|-:|-:|-:|-:|-:|
| 24 | 6 | 10 | 3 | 0 |
| 24 | 20 | 11 | 0 | 0 |
| 24 | 6 | 14 | 3 or 6 | 0 |
| 33 | 20 | 14 | 3 | 0 |
| 33 | 20 | 14 | 7 | 29 |
| 40 | 10 | 14 | 8 | 0 |
| 40 | 10 | 20 | 4 | 0 |
| 40 | 10 | 20 | 8 | 61 |
| 60 | 15 | 20 | 6 | 0 |
| 60 | 15 | 20 | 15 | 86 |
| 60 | 15 | 30 | 6 | 4 |
| 100 | 25 | 30 | 10 | 1 |
| 100 | 25 | 40 | 15 | 94 |
| 240 | 30 | 20 | 24 | 0 |
| 240 | 30 | 20 | 96 | 9 |

So it mostly misses with 14 or more features where a fifth or more of the prices are odd, or with 30
or more where a tenth are. None of those runs took over a second.

With `--by-plan` it can miss with no odd price, if each plan has its own bands and just one apartment
on a floor. For three such plans on 20 floors, it missed none of 100 lists with 12 features, 11 with
16 features, and 58 with 20.

The simplest tables aren't always the true ones, either.
- A steady rise on every floor can come out as bands of two floors, with false premiums or
  exceptions, and the report may not warn.
- In a plan of two apartments, one of which is mistyped, the right price can be called the typing
  error, while the mistyped one is only listed as resting on one price.

## What's proved
These hold for every list that's accepted, in each run that finishes, with `--by-plan` and
`--premium` or without. None of them says that the pattern is the right one: tables with wrong
amounts and many overrides would meet them too.

**The saved files.** These go by src/sales_system.stet, a separate description of how a sales system
reads the files and adds up a price.
- The tables and overrides give every apartment exactly its listed price, to the cent.
- For any one plan, no floor is in two bands and no feature is in two rows of the premiums.
- Every sold apartment has an override with the reason `sold`, at its contract price, or at its list
  price if no contract price was read. One that's for sale has an override only if the tables miss
  its price.
- The feature in each `--premium` has a row, at exactly the amount that was typed, and no plan has a
  row of its own for it.

The files' headings, the order of their rows, and putting them on the disk are only tested. So is
ignoring the case and spacing of a `--premium`'s feature.

**The tables.**
- They have the plan of every apartment for sale, and its floor is in the bands that its plan gets.
- Each feature of an apartment for sale is in one shared row of the premiums, and no other feature
  is. Two share a row exactly when the same apartments for sale have them.
- Without `--by-plan`, no plan has an amount of its own. With it, the tables either miss fewer
  prices for sale than those without, or are the very same.
- The count for "Without --premium" is the number of prices for sale that the tables miss with
  nothing fixed. When it's printed is only tested.
- Two spreadsheets with the same headings, and the same rows for sale in the same order, get the
  same tables from the same options, whatever their sold rows hold. A bad sold row can still have a
  list refused.

These are proved of the step that finds the tables. That the command passes `--by-plan` on to that
step, and saves its tables unchanged, is only tested.

**The price list's rows.**
- Each row is one apartment, with that row's unit, floor and plan.
- It's sold exactly when its status or sold cell says so, or it has a contract price. No column that
  is recognized as one of those three is overlooked.
- Its price is read from its contract price if it has one, and otherwise from its price.
- No two of the prices that are read have different currency signs.
- No two feature columns have the same heading.
- No unused column looks like the list's only record of sales, by the rule under "The price list".

The proofs about rows start once the text has been split into cells. Splitting it, skipping blank
rows, recognizing a heading, ignoring a word's case and spacing, turning `$650,000` into a sign and
an amount, and reading which features a row has are only tested. So is that a good list is accepted.

**Other files.** The only thing that a run writes is the results, and only after it has accepted the
price list and checked that it isn't in their folder. It replaces a folder only if it saw just the
five results' names there. The folder is checked and then swapped, so a file that another program
puts there in between is lost.

## What's only tested
- Where the proofs above stop. Two scripts rebuild every price from the saved files, with Python's
  own CSV reader and arithmetic. One has 4,000 apartments. The other has 400 small lists with cents,
  discounts and awkward names, half of them by plan, and runs each again without its sold rows, and
  with some premiums fixed. A third compares the files for 2,000 apartments in 20 plans with the
  pattern that they came from.
- That the pattern is the right one. The search is tested on towers that were generated from known
  tables, and its costs against those in NOTES.md. "Where it still misses" has its limits.
- That every shared amount is used by some plan, which plan keeps it in a tie, and that each set of
  bands starts at 0 and spans just the floors that use it.
- That the order of the rows or the `--premium`s doesn't matter, and that whole prices give whole
  amounts.
- Which ways of writing an AMOUNT are accepted, and the message and exit code for a bad `--premium`.
- The report, including which features it calls inseparable or fixed, which prices typing errors,
  which columns unused, which contract prices missing and where a new band could start.
- That nothing is replaced without `--replace`, and that a crash, a full disk or a second run leaves
  the old results or the new ones.
- That it doesn't panic. The search's indexes and sums are checked as it runs. They would overflow,
  and nothing would be saved, if one apartment had many thousands of premiums fixed at trillions.
