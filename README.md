# Furniture parts breakdown

A nested bill of materials with buyer variations and dated changeovers, as a library for a C program.
It answers what an order needs, which products use a part, and what stock a design change would
strand. The C program keeps the names, orders, stock and storage.

## Try it

    stet build --lib c bom.stet -o dist/c
    cc -O2 -iquote dist/c hosts/c/planner.c dist/c/libbom.a -pthread -o dist/planner
    dist/planner

[planner.c](hosts/c/planner.c) is a small caller to start from. Its output begins:

    Oslo orders 10 wardrobes and 5 beds, for today:
      level  part          required  from stock
          0  wardrobe            10           0  make 10
          0  bed                  5           0  make 5
          1  drawer              40          15  make 25
          2  screw bag           45           5  make 40
          2  panel               95           0  buy 95
          2  brass handle        50          20  buy 30
          3  screw              320         100  buy 220

## How a design is written

You choose the numbers of parts, buyers and lines. Quantities are whole numbers, so count edge banding
in millimeters and glue in grams. A date is a number too: 1 March 2027 is 20270301.

A *part* is made or bought, and is a *product* if it's sold. A made part has *lines*, and an *entry*
says what a line holds from a date on, in the standard design or for one buyer. These are the entries
of a drawer's line for its handle:

| Buyer | From | Content | |
|-|-|-|-|
| none | `bom_first_date` | 1 steel handle | The standard design |
| none | 20270301 | 1 zinc handle | A changeover is a later entry on the same line |
| Oslo | `bom_first_date` | 2 brass handles | A variation takes the standard's place, even past a changeover |
| Oslo | 20270601 | `standard` | From June, Oslo gets what everyone does |
| Osaka | 20270401 | `nothing` | Osaka fits its own handles |

## Calls

dist/c/bom.h describes each of them, and [edits.h](hosts/c/edits.h) has short ways to write edits.

| `bom_Bom_…` | What it does |
|-|-|
| `new` | Makes an empty bill. Free it with `bom_drop_Bom` |
| `apply` | Defines parts, and puts, erases or reschedules entries. It makes all of the edits or none |
| `remove_part` | Removes a part that no entry names |
| `parts`, `entries` | List what to store. To load it, define the parts and put the entries in one `apply` |
| `needs` | Expands an order for a buyer and date into parts to take from stock, make and buy |
| `products_using` | Lists the products that a part goes into during a period, for one buyer or any |
| `substitution` | Writes the edits that change one part over to another everywhere, from a date |
| `stranded_by` | Lists the stock that some edits would leave useless, and from when, without making them |

A bad date, quantity or part number comes back as a `bom_Problem`, which needs no freeing. Free each
list that you get with its `bom_drop_…`. Running out of memory, or passing a `kind` or `source` that
isn't in the header, aborts the process unless the call is inside `bom_TRY`. Nothing else may use a
bill while a call edits it.

With 20,000 parts, 127,000 entries and 200 buyers, loading takes about 0.2 s, an edit 0.4 ms, an order
for 100 products 7 ms, the widest `products_using` 60 ms and the widest `stranded_by` 0.3 s.

## What's proved

These hold for every call that returns an answer.

- No assembly contains itself, at any depth, for any buyer on any date.
- On a changeover date a line has the new part in place of the old, and earlier dates are left alone.
  A standard changeover reaches every buyer who has no variation of that line, and an entry for one
  buyer changes nothing for the others.
- A refused `apply` or `remove_part` changes nothing.
- `needs` has one row for each part that it requires. That takes as much stock as it can use and never
  more than there is, and is short of just the rest.
- The search behind `products_using` misses no product, and the one behind `stranded_by` never calls a
  part useless from a date if some product has it, for some buyer, then or later.

## What's checked on every call

`needs` requires of each part exactly what was ordered, plus what goes into the assemblies that are
still to be made. The sums are proved, but they rest on a check that no part was planned too early,
which would stop the call.

## What's only tested

Examples cover the rest, and so do random edits that are compared with a plain model:

- That each edit reaches the right line, and that a line picks rightly between a buyer's variation and
  the standard design. The proofs above take a line's answer as given.
- That calls are refused only for the reasons given, so that a loop that's reported is a real one, and
  that they end and don't stop the process.
- That `products_using` lists no extra product, that `stranded_by` misses nothing and gives the
  earliest date, and that both hand the right period and edits to their searches.
- Levels, the order of rows, substitutions, and listing for storage.

test/hosts.sh runs the planner, C tests of each call, and the large catalog above.
