# premiums

Recasts a tower's individually priced apartments as a base price for each floor plan, bands of floor
premiums and feature premiums. What doesn't fit the pattern is kept as an override, and likely typing
errors are pointed out.

    stet build                                     # writes tmp/main
    tmp/main examples/tower.csv                    # prints the report
    tmp/main examples/tower.csv --out tmp/pricing  # saves the tables and the report too
    tmp/main examples/tower.csv --out tmp/pricing --replace

## The price list
Save the spreadsheet as CSV in UTF-8, with headings in the first row. Their case and order don't
matter, and the report names any column that wasn't used.

| Column | Or | Holds |
|-|-|-|
| unit | apartment, apt, flat, unit no, unit number | a name that no other row has |
| floor | level, storey | a whole number, or G for 0 |
| plan | floor plan, floorplan, layout, type | the floor plan's name |
| price | list price | `650000`, `650000.50` or `$650,000` |
| features (optional) | | a list, such as `sea view; corner` |
| view (optional) | any column named by `--feature COLUMN` | yes or no, or a kind, such as `sea` |
| status (optional) | availability | `sold` or `available` |
| sold (optional) | | yes or no |
| contract price (optional) | | a sold apartment's price, if it isn't the one under price |

## The results
A price is its plan's base, plus its floor's premium, plus each feature premium that applies, unless
the unit has an override. The lowest band's premium is 0.

| File | Columns |
|-|-|
| base_prices.csv | plan, base_price |
| floor_bands.csv | from_floor, to_floor (both included), premium |
| feature_premiums.csv | features, premium. Inseparable features share a row, which is charged once |
| overrides.csv | unit, price (the whole price), reason (`sold` or `exception`) |
| report.txt | The report. "Fit" counts the apartments for sale that the tables price exactly |

The report also names amounts that the list can't separate, and prices that nothing else confirms.

The folder's parent has to exist. `--replace` replaces a folder only if it holds these five files and
nothing else. The exit code is 1 if the list needs mending, 2 for a wrong command or a file that
can't be read, and 3 if the results couldn't be saved or printed.

## How it finds the pattern
Pairs of similar apartments vote on what their difference is worth (src/compare.stet), and a rough
fit of all the prices gives a second opinion (src/rough_fit.stet). From those estimates it looks for
the tables with the fewest exceptions, bands and premiums (src/simplify.stet). A list of 4,000
apartments takes about 2 seconds, and one of 100,000 about 90.

## What's proved
These hold for every list, in each run that finishes:
- The tables and overrides give every apartment exactly its listed price.
- No floor is in two bands.
- Every sold apartment has an override at its contract price. One that's for sale has an override
  only if the tables miss its price.
- Two lists that differ only in their sold apartments get the same tables.
- Each feature of an apartment for sale is in one row of the premiums, and two features share a row
  exactly when the same apartments for sale have them.

## What's only tested
- Reading the spreadsheet, adding up a price from the tables, and writing the files. A script
  rebuilds 4,000 prices from the saved files by its own arithmetic.
- That the pattern is the right one. The search isn't sure to find the simplest tables, so it's
  tested on towers that were generated from known ones.
- The report, including which prices it calls typing errors.
- That a crash or a full disk leaves the old results or the new ones, and that other files are safe.
- That it doesn't panic. The search's indexes and sums are checked as it runs.
