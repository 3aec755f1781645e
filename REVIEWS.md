# Reviews

## 2027-01-09, at 3f39097
One bug was found. In no run did the saved files give a wrong price or a wrong fixed premium, and
nothing panicked or lost a file.

### What was tried
- Over 10,000 generated towers, with and without `--by-plan` and `--premium`, whose tables were
  compared with the patterns that they came from, by the counts in NOTES.md. With up to 8 features,
  they only did worse where a fixed feature was inseparable from another (question 4).
- 3,500 tiny lists with cents, prices and fixed amounts at the limits, the furthest floors and odd
  names. Each was rebuilt from the saved files, and run again with its rows shuffled.
- Ways to write a `--premium`, odd headings and cells, a list cut short or pasted twice, pipes,
  links, a list inside the results' folder, a full output, and six runs saving to one folder.
- Up to 1,000 apartments with no pattern, with rises by percent, or with a plan for each apartment.
  The slowest took 12 seconds.
- The gap that README.md names for `--by-plan`, on four towers with 16 features. It didn't show.
  Thousands of premiums fixed at trillions, and a write to the folder during a save, weren't tried.

### Bug: three odd prices bend the whole pattern, without a warning
Run this list with no options:

    unit,floor,plan,features,price
    101,1,A,corner;terrace,590000
    102,1,B,corner;balcony;ensuite,855000
    103,1,A,balcony;ensuite,597000
    104,1,B,sea;fireplace;study,843000
    201,2,A,corner;parking;storage,601000
    202,2,B,sea;park;corner;terrace;fireplace;ensuite,984000
    203,2,A,corner;fireplace;study,625000
    204,2,B,park;corner;parking;storage;fireplace;ensuite,954000
    301,3,A,park;terrace;study,679000
    302,3,B,corner;fireplace;study,862000
    303,3,A,sea;balcony;terrace;storage;fireplace,718000
    304,3,B,sea;balcony;parking;storage;fireplace,918000
    401,4,A,sea,543000
    402,4,B,sea;storage,794000
    403,4,A,,512000
    404,4,B,sea,763000
    501,5,A,park;terrace;ensuite,654000
    502,5,B,corner;balcony,845000
    503,5,A,corner;balcony;terrace;storage;fireplace,743000
    504,5,B,park;corner;terrace;parking,930000
    601,6,A,sea;park;balcony;study;ensuite,773000
    602,6,B,sea;corner;balcony;terrace,928000
    603,6,A,sea;corner;balcony;storage;fireplace,722000
    604,6,B,corner;fireplace;ensuite,863000

**The right answer** is A 500,000 and B 720,000, with floors 3 to 4 at +12,000 and 5 to 6 at
+30,000. Balcony is 57,000, corner 38,000, ensuite 40,000, fireplace 35,000, park 58,000, parking
32,000, sea 31,000, storage 31,000, study 57,000 and terrace 52,000. The exceptions are 202
(+10,000), 203 (-5,000) and 501 (-26,000), and it all counts 230. SPEC.md asks for the true
exceptions, and rule 6 in NOTES.md says that a few odd prices don't bend the pattern that the rest
follow. The program finds this pattern once those three prices are put right.

**The program** gives A 507,000 and B 727,000, with floor 5 at +9,000 and 6 at +11,000. Eight of the
ten premiums are wrong, such as park at 86,000 and ensuite at 19,000. It has 8 exceptions,
of which 6 are regular prices, and 203 is taken to fit. That counts 380. "Worth checking" only says
that 103, 104 and 203 are unconfirmed, and nothing says not to rely on the pattern.

It takes many scattered features for the size of the list. With 3 odd prices, it happened in 2 of
200 such towers of 24 apartments and 10 features, in 142 of 200 with 14 features, and in 2 of 200
with 40 apartments and 14 features. Once, 2 odd prices among 40 gave 20 exceptions, again with no
warning. README.md allowed that the search may miss the simplest tables, but gave a case only for
`--by-plan`.

### For the owner to decide
These follow README.md and NOTES.md, but could hurt a user.

1. **A heading that isn't recognized can lose a sale or a contract price.** With `status` sold,
   `price` 500000 and `Contract Price (USD)` 450000, the saved override is `500000,sold`. With `sold`
   under `Sale Status`, the apartment is for sale, and if there's a contract price column the line
   "There's no status column" isn't printed either. Both exit 0, and the only sign is "Columns that
   weren't used (see --feature)". Should such a list be refused?
2. **`--by-plan` invents premiums for a plan that rises on every floor.** Take floors 1 to 6, each
   with an A at 500,000, an A with sea at 525,000, and a B. B is 800,000 plus 5,000 for each floor
   above the first, plus the same 25,000 for sea on even floors. The tables give B its own sea
   premium of 30,000, and bands of two floors, since that counts less. The report says that it may
   be a floor premium. A flawless tower of 300, whose plans each rose on every floor, got 19 own
   premiums and 3 exceptions that way. Should a steady rise count less than a band for each floor?
3. **A mistyped `--premium` bends the other amounts.** On examples/tower.csv, `sea view=450000` for
   45000 gives corner + wrap balcony +423,000 and floors 9 to 14 -375,000. There are 10 exceptions
   in place of 3, but "Worth checking" has nothing new, and the fixed row fits 10 of 12. Should the
   report say how many exceptions there would be with nothing fixed?
4. **Fixed premiums for inseparable features aren't added up** (the open question in NOTES.md). On
   examples/tower.csv, `corner=9000` with `wrap balcony=9000` adds up to the true 18,000, but saves
   one row of 9,000, and leaves 10 exceptions. 10000 with 8000 is refused. And `corner=9000` alone
   leaves nothing for the balcony.
5. **One stray word changes how a yes-or-no column is read.** With `--feature parking`, a column of
   Y, Yes, N and one TBD gives the premiums `parking: y`, `parking: yes`, `parking: n` and
   `parking: tbd`, and `--premium parking=50000` is then refused. A view column of N and blanks gives
   `view: n`.
6. **Saving can expose or run what's in the list.** `--replace` turned files that only their owner
   could read into ones that anyone can, and a unit named `=1+1` is saved as it is, for a
   spreadsheet to run.
