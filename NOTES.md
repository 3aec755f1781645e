# Notes

## Rules that always hold
1. The tables and overrides give every apartment exactly its listed price. So a typing error is
   pointed out, and never corrected.
2. For any one plan, no floor is in two bands and no feature is charged twice.
3. A sold apartment keeps its contract price, under either heading, whatever the tables say.
4. Adding, removing or changing sold apartments never changes the tables, or how N is read. That
   includes which plans get their own amounts, and what those are.
5. Features that always occur together share one premium, and are reported as inseparable. Sold
   apartments don't count toward "always together". It's decided over the whole tower, and a plan's
   own premium is for the whole group.
6. An apartment for sale has an override only if the tables miss its price, and a few odd prices
   don't bend the pattern that the rest follow.
7. A run never destroys the price list or anyone's other files, and never leaves a mix of old and
   new tables. The limit is that `--replace` swaps the whole folder: nothing else may write to the
   folder during a save, and the new files don't keep the old ones' permissions.
8. A refused list saves nothing.
9. `--by-plan` either leaves fewer exceptions, or changes no amount.
10. A premium that's fixed by `--premium` is saved at exactly that amount, and every plan pays it.
    A `--premium` that can't be used saves nothing.

## Other rules
These are the ones that neither SPEC.md nor README.md gives.

### Reading the list
- Cells are separated by commas, semicolons, tabs or bars, and the row of headings decides which.
- A list with any bad row, even a sold one, is refused whole. Once the headings are right, the
  refusal names each unused column that looks like a record of sales, then every bad row, and then
  the first currency sign and the first that differs from it, each with its line. The headings come
  first since a lone `Sale Price` may be the list price. A stray quote or carriage return stops the
  reading, so then only that line is named.
- A price is above 0 and at most ten trillion. Its currency sign is dropped, and a decimal comma is
  refused.
- Contracted, under contract, closed and settled also mean sold. For sale, unsold, reserved, held
  and a blank mean for sale, though a contract price marks a sale even if the status is blank. Any
  other status is refused, and so are cells that disagree. `SOLD` under price doesn't mark a sale.
- A contract price that can't be read is refused, and the list price doesn't stand in for it. A sold
  row with none, and no readable price, is told that a sold apartment needs its contract price.
- Semicolons, commas, bars and line breaks separate the features in a cell. A comma between a digit
  and exactly three more, as in `1,200`, is part of a number. One as in `12,5` isn't.
- A plan's case matters, and two units that differ only in case are duplicates. A feature's case,
  underscores and extra spaces don't matter, in the list or in a `--premium`, and features are
  written in lower case.
- Unless N is read as north, a feature column is a yes-or-no column if every apartment for sale has
  yes, no or a blank there (or y, n, x, true, false, 1, 0, none, n/a or -). In any other feature
  column each value is a kind, as in `view: sea`.

### Choosing the tables
- Of the tables that it finds, it takes the simplest. An exception counts 30, a band that rises 20,
  one that drops 35, a premium 10 and a discount 22. A plan's own premium counts 35, whatever its
  amount, and its own bands count 35 plus their rises and drops.
- An exception counts only 8 if its listed price is over five times its plan's median, or under a
  fifth of it. That's the median of the prices for sale. Of two middle prices, it's the one that's
  nearer by ratio to the whole tower's lower middle price, and in a tie the lower.
- The counts decide even for a lone price with no premium. Say that plan A pays 25,000 for a view,
  and the only other apartment with one, in plan B, pays nothing. A shared premium of 0 with A's own
  counts 35, against 40 for a shared 25,000 and an exception. The report points that price out.
- The same counts decide the amounts around a fixed premium. A base may go below zero to make room
  for one, and the report then says so.
- If it's equally simple for one plan or another to keep a shared amount, the plan with more
  apartments for sale keeps it, and in a tie the first in the base prices. Between two sets of
  plans, the set with the foremost such plan keeps it.
- Where amounts can't be separated, a premium goes into the plan's base before a feature, and into a
  feature before a new band. Of aspects that cover every apartment, the cheapest usually costs 0.
- A band is one flat amount, so a list that rises on every floor gets a band for each floor, unless
  other tables count less.
- The tables have only the plans, features and floors of the apartments for sale. Each set of bands
  runs from the lowest such floor that uses it to the highest, and a floor between them with no such
  apartment joins the band below.

### The report
- A likely typing error differs from the tables' price by its zeros, an extra or missing digit, or
  two neighboring digits swapped. One wrong digit counts only if it moves the price by a tenth or
  more, or makes it less round than the prices that fit. A price that's over five times the tables'
  price, or under a fifth of it, counts whatever its digits are.
- A plan or a feature, even a fixed one, is called a possible misspelling if one or two apartments
  have it, and a more common one has the same amount and a name that differs only in case or, from
  four letters up, by one keystroke. Where plans have their own amounts, "the same amount" means
  that the apartments that fit would cost the same under the other name.
- A row's Fit, and its "no evidence" note, count only the apartments that use that row. A fixed row
  of inseparable features has both notes, with `fixed` first.
- "Would fit as plan A" goes by A's base, bands and premiums, so it isn't said on a floor that A's
  bands don't reach.
- A premium "may be a floor premium" if it isn't 0, and every apartment that fits on its floors has
  the feature. An apartment that uses another set of bands doesn't count as being on those floors.
  A lone feature whose premium is 0 gets the line about a new band instead.
- A line about a new band also names any band whose amount would move, such as the one above. If
  several sets of amounts could make up for it, it names one set with none to spare, and prefers
  bases to features. Lines about plans' own bands go plan by plan, in the order of the base prices.

### The command
- A `--feature` with any heading of the status, sold or contract price column is a wrong command,
  and is refused before the list is read. Giving the same `--feature` twice is fine.
- A `--premium` names one feature, and not a row, such as `corner + wrap`. Only the first that can't
  be used is named. A bad amount, or two amounts for one feature, is refused before the list is
  read.
- If two runs save to one folder at once, one of them may be refused.
