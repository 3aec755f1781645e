# Reviews

## 2027-01-09, at 3f39097
One bug was found. In no run did the saved files give a wrong price or a wrong fixed premium, and
nothing panicked or lost a file.

### What was tried
- Over 10,000 generated towers, with and without `--by-plan` and `--premium`, whose tables were
  compared with the patterns that they came from, by the counts in NOTES.md. With up to 8 features,
  they only did worse where a fixed feature was inseparable from another (question 4).
- 3,500 tiny lists with cents, prices and fixed amounts at the limits, the furthest floors and odd
  names. Each was rebuilt from the saved files, and run again with its rows shuffled.
- Ways to write a `--premium`, odd headings and cells, a list cut short or pasted twice, pipes,
  links, a list inside the results' folder, a full output, and six runs saving to one folder.
- Up to 1,000 apartments with no pattern, with rises by percent, or with a plan for each apartment.
  The slowest took 12 seconds.
- The gap that README.md names for `--by-plan`, on four towers with 16 features. It didn't show.
  Thousands of premiums fixed at trillions, and a write to the folder during a save, weren't tried.

### Bug: three odd prices bend the whole pattern, without a warning
Run this list with no options:

    unit,floor,plan,features,price
    101,1,A,corner;terrace,590000
    102,1,B,corner;balcony;ensuite,855000
    103,1,A,balcony;ensuite,597000
    104,1,B,sea;fireplace;study,843000
    201,2,A,corner;parking;storage,601000
    202,2,B,sea;park;corner;terrace;fireplace;ensuite,984000
    203,2,A,corner;fireplace;study,625000
    204,2,B,park;corner;parking;storage;fireplace;ensuite,954000
    301,3,A,park;terrace;study,679000
    302,3,B,corner;fireplace;study,862000
    303,3,A,sea;balcony;terrace;storage;fireplace,718000
    304,3,B,sea;balcony;parking;storage;fireplace,918000
    401,4,A,sea,543000
    402,4,B,sea;storage,794000
    403,4,A,,512000
    404,4,B,sea,763000
    501,5,A,park;terrace;ensuite,654000
    502,5,B,corner;balcony,845000
    503,5,A,corner;balcony;terrace;storage;fireplace,743000
    504,5,B,park;corner;terrace;parking,930000
    601,6,A,sea;park;balcony;study;ensuite,773000
    602,6,B,sea;corner;balcony;terrace,928000
    603,6,A,sea;corner;balcony;storage;fireplace,722000
    604,6,B,corner;fireplace;ensuite,863000

**The right answer** is A 500,000 and B 720,000, with floors 3 to 4 at +12,000 and 5 to 6 at
+30,000. Balcony is 57,000, corner 38,000, ensuite 40,000, fireplace 35,000, park 58,000, parking
32,000, sea 31,000, storage 31,000, study 57,000 and terrace 52,000. The exceptions are 202
(+10,000), 203 (-5,000) and 501 (-26,000), and it all counts 230. SPEC.md asks for the true
exceptions, and rule 6 in NOTES.md says that a few odd prices don't bend the pattern that the rest
follow. The program finds this pattern once those three prices are put right.

**The program** gives A 507,000 and B 727,000, with floor 5 at +9,000 and 6 at +11,000. Eight of the
ten premiums are wrong, such as park at 86,000 and ensuite at 19,000. It has 8 exceptions,
of which 6 are regular prices, and 203 is taken to fit. That counts 380. "Worth checking" only says
that 103, 104 and 203 are unconfirmed, and nothing says not to rely on the pattern.

It takes many scattered features for the size of the list. With 3 odd prices, it happened in 2 of
200 such towers of 24 apartments and 10 features, in 142 of 200 with 14 features, and in 2 of 200
with 40 apartments and 14 features. Once, 2 odd prices among 40 gave 20 exceptions, again with no
warning. README.md allowed that the search may miss the simplest tables, but gave a case only for
`--by-plan`.

### For the owner to decide
These follow README.md and NOTES.md, but could hurt a user.

1. **A heading that isn't recognized can lose a sale or a contract price.** With `status` sold,
   `price` 500000 and `Contract Price (USD)` 450000, the saved override is `500000,sold`. With `sold`
   under `Sale Status`, the apartment is for sale, and if there's a contract price column the line
   "There's no status column" isn't printed either. Both exit 0, and the only sign is "Columns that
   weren't used (see --feature)". Should such a list be refused?
2. **`--by-plan` invents premiums for a plan that rises on every floor.** Take floors 1 to 6, each
   with an A at 500,000, an A with sea at 525,000, and a B. B is 800,000 plus 5,000 for each floor
   above the first, plus the same 25,000 for sea on even floors. The tables give B its own sea
   premium of 30,000, and bands of two floors, since that counts less. The report says that it may
   be a floor premium. A flawless tower of 300, whose plans each rose on every floor, got 19 own
   premiums and 3 exceptions that way. Should a steady rise count less than a band for each floor?
3. **A mistyped `--premium` bends the other amounts.** On examples/tower.csv, `sea view=450000` for
   45000 gives corner + wrap balcony +423,000 and floors 9 to 14 -375,000. There are 10 exceptions
   in place of 3, but "Worth checking" has nothing new, and the fixed row fits 10 of 12. Should the
   report say how many exceptions there would be with nothing fixed?
4. **Fixed premiums for inseparable features aren't added up** (the open question in NOTES.md). On
   examples/tower.csv, `corner=9000` with `wrap balcony=9000` adds up to the true 18,000, but saves
   one row of 9,000, and leaves 10 exceptions. 10000 with 8000 is refused. And `corner=9000` alone
   leaves nothing for the balcony.
5. **One stray word changes how a yes-or-no column is read.** With `--feature parking`, a column of
   Y, Yes, N and one TBD gives the premiums `parking: y`, `parking: yes`, `parking: n` and
   `parking: tbd`, and `--premium parking=50000` is then refused. A view column of N and blanks gives
   `view: n`.
6. **Saving can expose or run what's in the list.** `--replace` turned files that only their owner
   could read into ones that anyone can, and a unit named `=1+1` is saved as it is, for a
   spreadsheet to run.

## 2027-01-09, at ddc4a55
Two bugs were found. This review looked mostly at the report, at lists with no odd price, and at the
gaps that the last one left. Its bug and six questions aren't repeated.

### What was tried
- 10,000 towers laid out in stacks, with plans and features that change with height, up to 70% sold,
  and either typing errors or none. Another 13,000 had scattered kinds of view, aspect and so on.
- 5,000 more, most with `--by-plan` and some with `--premium`. A separate calculation agreed with
  each report on which prices are unconfirmed, and on how many of the saved amounts can't be
  separated. Every shared amount was used, and going by plan never counted more.
- Odd ways to name the folder, such as `.` and `o/../o`, and the list piped in from the folder that
  was to be replaced. Odd line endings, floors, headings and names. None lost a file or panicked.
- Up to 2,000 apartments with a parking bay, an area or a plan for each. The slowest took 34
  seconds. By plan, 4,000 apartments in 100 plans took 85.
- 2,000 premiums fixed at ten trillion took 27 seconds. With 9,400, it was stopped after two
  minutes, so the overflow that README.md names wasn't reached. No gallery would have such a list.

### Bug 1: a list with no odd price gets wrong amounts and exceptions, without a warning
Run this list with no options:

    unit,floor,plan,features,price
    101,1,A,south;balcony;parking,551000
    102,1,B,city;loggia,789000
    201,2,A,west;loggia;parking,571000
    204,2,B,park;balcony,776000
    301,3,A,park;south;parking,571000
    302,3,B,south;terrace;parking,773000
    401,4,A,terrace,550000
    402,4,B,sea;west;parking,777000
    403,4,A,city;south;balcony;garage,641000
    503,5,A,park;east;parking,571000
    602,6,B,sea;east;loggia;parking,815000
    804,8,B,park;east;terrace;parking,831000
    903,9,A,sea;east;balcony;garage,644000
    1002,10,B,park;west;terrace;garage,880000
    1102,11,B,park;east;terrace;garage,880000
    1104,11,B,sea;balcony;parking,802000
    1301,13,A,loggia,558000
    1402,14,B,sea;south;garage,826000
    1501,15,A,sea;east;balcony;garage,654000
    1504,15,B,city;east;parking,794000
    1604,16,B,sea;terrace;garage,873000
    1703,17,A,park;south;garage,640000
    1804,18,B,sea;east;loggia,825000
    2004,20,B,park;east,791000

**The right answer** has no exceptions. A is 500,000 and B 700,000, with 10,000 more from each of
floors 6, 11 and 16. Balcony is 28,000, city 51,000, east 13,000, garage 49,000, loggia 38,000, park
48,000, parking 10,000, sea 44,000, south 13,000, terrace 50,000 and west 23,000. That counts 170.
SPEC.md asks for the pattern and the true exceptions. The program finds these very tables with
`--premium garage=49000`.

**The program** gives A 505,000 and B 715,000, and bands that start at floors 4, 8, 16 and 18. Eight
of the eleven premiums are wrong, such as garage at 64,000 and park at 33,000, and 301, 903 and 1703
are exceptions. That counts 280. "Worth checking" only says that 1104 and 1604 are unconfirmed.

This is like the last review's bug, but that one needed odd prices, and so does README.md's warning
for a run without `--by-plan`. It's rare: 1 of 2,000 lists of this shape, and 14 of the other 11,000
with scattered kinds, all with 9 or more features. One had 33 regular prices for sale and 14
features. It got 15 exceptions, one of them a "likely typing error".

### Bug 2: the report doesn't say that two premiums can't be separated from a floor band
Here the views begin on floor 4, where they clear the building next door. Run it with no options:

    unit,floor,plan,view,price
    101,1,A,,500000
    102,1,B,,700000
    201,2,A,,500000
    202,2,B,,700000
    301,3,A,,500000
    302,3,B,,700000
    401,4,A,sea,560000
    402,4,B,city,735000
    501,5,A,sea,560000
    502,5,B,city,735000
    601,6,A,sea,560000
    602,6,B,city,735000

**The right answer** says that the views can't be separated from a premium for floors 4 to 6. The
list was made from sea 40,000, city 15,000 and 20,000 for those floors, and any other split fits
too. README.md says that the report "names amounts that the list can't separate". If both stacks
have a sea view, it does say that the view "may be a floor premium".

**The program** gives sea +60,000, city +35,000, and one band of 0 that fits "12 of 12". There's no
"Worth checking" at all. NOTES.md allows that split, but the gallery isn't told that it's a guess.

It's the same for plans: with only A on floors 1 to 3 and only B on 4 to 6, any floor premium goes
into B's base, and nothing is said. Of 4,000 towers in stacks with no odd price, 57 got other bands
than they were made from, with no exception, no "can't separate" and no "may be a floor premium". In
one, with 108 apartments, a premium of 40,000 came out as 10,000, and fit "72 of 72".

### For the owner to decide
These follow README.md and NOTES.md, but could hurt a user.

1. **A steady rise can turn regular prices into exceptions, even without `--by-plan`.** Take floors
   1 to 8, with an A at 500,000 and a B at 700,000, plus 5,000 for each floor above the first. On
   even floors A has a balcony for 20,000, and B a terrace for 30,000, except on floor 8. The tables
   give 25,000 and 35,000, bands of two floors, and 802 as an exception, since that counts less.
   There's no "Worth checking". Of those 4,000 towers, 75 got exceptions, and one got 10 among 99
   prices with no warning. This widens the last review's question 2.
2. **The gap that README.md names for `--by-plan` is real, and can be silent.** Take 20 floors of
   three plans, each with its own four bands, and 20 scattered features. With no odd price, 11 of 12
   such towers got 14 to 36 exceptions. Six of those didn't say not to rely on the pattern, and one,
   with 18 exceptions, had no "Worth checking" either. With 16 features it was 1 of 12, and with 12
   none. Should that warning come before half the prices are exceptions?
3. **In a plan of two, the right price can be called the typing error.** With three A at 700,000,
   and two PH at 2,450,000 and 245,000, PH's base is 245,000, and 2,450,000 has "a wrong number of
   zeros". The mistyped unit is only listed as unconfirmed. Should the report name both?
4. **A feature's saved name may not be the list's in lower case,** which matters if the sales system
   matches names. `sea_view` is saved as `sea view`, `Straße` as `strasse`, and `θάλασσας` as
   `θάλασσασ`. `terrace (north, covered)` becomes the two features `terrace (north` and `covered)`.
5. **A save can lose a file, or a folder's sharing.** A file that was written to the folder within
   20 ms of starting `--replace` was lost in 24 of 200 runs, as README.md warns. And saving into an
   empty folder that a group could write to (mode 2770) left it read-only for the group (750).
