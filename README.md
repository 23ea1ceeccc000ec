# Furniture parts breakdown

This library helps a furniture factory's planning program, written in C, work out what to make and what to
buy. It holds a *bill* of materials, which says what each product and subassembly is made of, how that differs
for each buyer, and on what dates it changes. Your program keeps the names, orders and stock, and stores the bill.

Its main job is to expand an order into the parts that it needs, using finished subassemblies in stock first.
It also finds the products that use a part, and the stock that a design change would *strand*, or leave useless.

The library is written in Stet, whose compiler proves its main rules for every input. For example, no assembly
can contain itself, and no stock is deducted twice. Its speed, and passing values to and from C, are only tested.
[What's proved](#whats-proved) and [what's only tested](#whats-only-tested) are listed in full below. Read the
[limits](#limits) before you plan real orders with it.

## Expand an order

This program is [hosts/c/example.c](hosts/c/example.c). It loads a small bill, and asks what an order needs.
Its short ways to write edits come from [edits.h](hosts/c/edits.h), which you can copy into your own program.

```c
#include <inttypes.h>
#include <stdio.h>

#include "edits.h"

enum { WARDROBE, DRAWER, HANDLE };
static const char *const names[] = {"wardrobe", "drawer", "handle"};

int main(void) {
  // Line 1 of a wardrobe holds 3 drawers, and line 1 of a drawer holds 2 handles.
  bom_Edit design[] = {
      product(WARDROBE), made(DRAWER), bought(HANDLE),
      put(standard(WARDROBE, 1, bom_first_date), DRAWER, 3),
      put(standard(DRAWER, 1, bom_first_date), HANDLE, 2),
  };
  bom_Bom bom;
  bom_Bom_new(&bom);
  if (bom_Bom_apply(&bom, (bom_EditSlice){ALL(design)}).kind != bom_NothingOrProblem_ok) return 1;

  // Buyer 1 orders 10 wardrobes for 1 March 2027, and 5 drawers are in stock.
  bom_Amount order[] = {{WARDROBE, 10}}, stock[] = {{DRAWER, 5}};
  bom_NeedListOrProblem needs =
      bom_Bom_needs(&bom, 1, 20270301, (bom_AmountSlice){ALL(order)}, (bom_AmountSlice){ALL(stock)});
  if (needs.kind != bom_NeedListOrProblem_ok) return 1;

  for (size_t i = 0; i < needs.ok.size; i++) {
    bom_Need need = needs.ok.data[i];
    printf("%s: take %" PRId64 " from stock, and %s %" PRId64 "\n", names[need.part], need.from_stock,
           need.source == bom_Source_made ? "make" : "buy", need.shortfall);
  }
  bom_drop_NeedList(&needs.ok);
  bom_drop_Bom(&bom);
}
```

To build the library and run the example, you need `stet` and a C compiler. Run these commands in this folder:

```sh
stet build --lib c bom.stet -o dist/c
cc -O2 -iquote dist/c hosts/c/example.c dist/c/libbom.a -pthread -o dist/example
dist/example
```

The order needs 30 drawers, and only the 25 that aren't in stock need handles. So the example prints:

```text
wardrobe: take 0 from stock, and make 10
drawer: take 5 from stock, and make 25
handle: take 0 from stock, and buy 50
```

[planner.c](hosts/c/planner.c) is a longer example that's built in the same way. It asks about lots, shipments
and design changes too. When you ship the library, write `release` in place of `build`, which also proves its
rules. To check a change to it, run `stet prove --thorough` and then `stet test --thorough --scripts`.

## How a design is written

You choose the numbers of parts, buyers and lines. Quantities are whole numbers, so count edge banding
in millimeters and glue in grams. A date is a number too: 1 March 2027 is 20270301.

Every call refuses a date before 19000101 as a `bad_date`, so 270301 can't pass for 20270301. The one
exception is `bom_first_date`, 10101, which means "always". A stored entry with any other date before
1900 no longer loads: the whole `apply` is refused with that number, until you correct the entry.

A *part* is made or bought, and is a *product* if it's sold. A made part has *lines*, and an *entry*
says what a line holds from a date on, in the standard design or for one buyer. These are the entries
of a drawer's line for its handle:

| Buyer | From | Content | |
|-|-|-|-|
| none | `bom_first_date` | 1 steel handle | The standard design |
| none | 20270301 | 1 zinc handle | A changeover is a later entry on the same line |
| Oslo | `bom_first_date` | 2 brass handles | A variation takes the standard's place, even past a changeover |
| Oslo | 20270601 | `standard` | From June, Oslo gets what everyone does |
| Osaka | 20270401 | `nothing` | Osaka fits its own handles |

An entry can't be rescheduled past another of the same line and buyer, or past another standard one
if it's standard. That's refused as `entry_in_the_way`, with the key of the one nearest the old date.
Each move meets the entries as the edits before it left them, so to put off two changeovers, move the
later one first. If you do want a new order, erase the entry and put it again.

## Calls

The build writes dist/c/bom.h, which describes each call in full. [Lots](#lots) and [shipments](#shipments) are
explained below, and so are the calls' [costs](#costs).

| `bom_Bom_…` | What it does |
|-|-|
| `new` | Makes an empty bill. Free it with `bom_drop_Bom` |
| `apply` | Defines parts, and puts, erases or reschedules entries. It makes all of the edits or none |
| `remove_part` | Removes a part that's no entry's component, along with its own entries |
| `parts`, `entries` | List what to store. To load it, define the parts and put the entries in one `apply` |
| `needs` | Expands an order for a buyer and date into parts to take from stock, make and buy |
| `needs_from_lots` | Does the same from the lots that suit the order, and says how much to take from each |
| `needs_by_shipment` | Does that for each shipment of an order, by its own date, from what earlier ones left |
| `products_using` | Lists the products that a part goes into during a period, for one buyer or any |
| `substitution` | Writes the edits that change one part over to another everywhere, from a date |
| `stranded_by` | Lists the stock that some edits would leave useless, and from when, without making them |
| `lots_stranded_by` | Does the same for lots, and lists those whose marks the edits would make untrue |

A bad date, quantity or part number comes back as a `bom_Problem`, which needs no freeing. Free each
list, `bom_Plan` or `bom_Impact` that you get with its `bom_drop_…`. Running out of memory, or passing
a `kind` or `source` that isn't in the header, aborts the process unless the call is inside `bom_TRY`.
Even there, treat the bill as lost, and load it again with a new heap. Nothing else may use a bill while a
call edits it.

## Lots

A *lot* is some stock of one part, known by its position in your list, counting from 0. Its *mark*, if it
has one, says which design it was built to: a buyer's or the standard one, on a date, which may be in the
future. An unmarked lot suits any buyer and date. A marked lot suits if its part matches:

- A part that the order would buy always matches.
- A made part matches if it holds the same total of each component under the mark as for the order's buyer
  and date, and each component matches in turn. It doesn't matter which lines or entries put them there.

`needs_from_lots` counts only the lots that suit, and takes a part's lots in list order, each in full
before the next. It returns the same kind of rows as `needs`, and a pick for every lot of a part that has
a row, which says whether it suits and how much to take.

`lots_stranded_by` returns two lists. One has the lots whose last use a change would bring forward. A
marked lot has a use while one design, a buyer's or the standard one, both uses its part and is suited by
it. The other, `untrue_marks`, has the lots that would no longer suit their own mark. For both, what a lot
holds is judged by the bill before the change.

A mark is also untrue if the lot's part is, or holds at any depth, a made part that has no components for
the mark's buyer and date. That's judged by the bill after the change. The usual cause is a mark from before
a part's first entry, and orders for the real design pass such a lot over. **To find these marks, call
`lots_stranded_by` with no edits,** and then correct each mark that it lists, or move the entry back. It can't
find a mark that's merely wrong, such as one that names the wrong buyer or date but a complete design.

Both calls refuse a bad date in any mark, a negative quantity, and a total of one part's lots that doesn't
fit in 64 bits. Otherwise a lot of 0, or of an unknown part, is in no list.

## Shipments

A *shipment* is a date, and the parts and quantities of an order that leave then. `needs_by_shipment` takes
one buyer's shipments and your lots, and expands each as `needs_from_lots` would for its date. It answers
earliest date first, and in list order where dates are equal, with each one's position in your list, its
date, its rows and its picks. Levels and totals are each shipment's own, and an empty one is still listed.

**The shipments share the lots.** Each takes only from what those before it in the answer left, so no stock
is promised twice. With a lot of 40 drawers and two shipments that need 30 each, the first takes 30, and the
second takes 10 and makes 20. A lot that's been used up is still in later picking lists, with 0 to take.

A fault in any shipment has the whole call refused. So does a mistake in the lots, even with no shipments.

## Limits

- **Stock with no mark suits any buyer and date,** and that's all the stock that `needs` and `stranded_by`
  are given: a finished drawer is used whichever handle it has, and changing the handle doesn't strand it.
  Where that matters, give it as marked lots.
- **Marks are read from the bill as it stands,** so a change can make one untrue, as when you put off a
  changeover that you've already built for. Ask `lots_stranded_by` first, and once you make the change,
  correct the mark of each lot in `untrue_marks` to a buyer and date whose design it does have. Until then,
  it's taken to hold what its mark now says. If no design is left that it has, keep it out of your list.
- **A shipment takes lots in list order,** even one that a later shipment has no other lot to replace. So list
  the lots of an outgoing design before unmarked ones, or they may be left over while more are made.
- **A mistyped buyer gets the standard design.** Buyers aren't declared, so the library takes any number that
  no entry names for a buyer with no variations.
- **Putting off a line's first entry leaves the line empty until then.** A line holds nothing before its first
  entry, so an earlier order makes the assembly without that part. It's refused only if every line is empty.
- **An old part isn't used on or after its changeover date,** even if it's in stock. To use it up, put
  the changeover off. If it came from a substitution, then put back each entry that it replaced before the new
  date. That includes one on the substitution's own date, and not only later ones.
- **A substitution doesn't reach edits that are made after it.** If you then add a bed with the old handle, the
  bed keeps that handle past the changeover. Ask for the same substitution again, and apply it.
- **Making an assembly bought has no date, and makes all of its lots suit every buyer.** It changes earlier orders
  too, and `lots_stranded_by` doesn't warn of it. To avoid both, define a new, bought part, and substitute it for
  the assembly from a date.
- **Nothing warns of the stock that `remove_part` strands.** Before you remove a product, ask `stranded_by` or
  `lots_stranded_by` about an edit that makes it no longer a product.
- **All the stock of a stranded part is reported,** since the library isn't told of any orders. Subtract
  what your open orders will take before the row's date.
- **A product's standard design keeps its parts in use,** whether or not anyone orders it, so they
  aren't reported as stranded. For a product that's sold to one buyer alone, write its lines as that
  buyer's entries.
- **A substitution keeps each quantity,** so 16 screws become 16 bags unless you correct its edits. One by
  a part that's made from the old one is also refused as a loop, by `apply` and the questions about a
  change. To change loose screws to bags of them:
  1. See that the bag holds the same for every buyer, on every date from the changeover on. If it doesn't,
     define one that does. `needs` for 1 bag, with no stock, lists its parts and how many screws it has.
  2. Call `substitution` with the screw, the bag and the date. Don't apply its edits yet.
  3. Drop each edit whose assembly is the bag, or a part within the bag. Those make the loop.
  4. In each other edit, divide the quantity by the screws in a bag. With 8 in a bag, 16 becomes 2. If it
     doesn't divide exactly, drop that edit, so that its entry keeps its loose screws.
  5. `apply` the edits that are left, in one call. Every product then has as many screws in it as before.

## What's proved

These rules are proved of the calls in bom.stet, taking Stet's own library as correct. `needs` is also
proved to end. That the other calls end is only tested, and so is passing values to and from C.

**No call aborts your program,** unless it runs out of memory, or is given a `kind` or `source` that
isn't in the header.

**No call accepts a date before 1900,** other than the first date.

**The bill**

- No assembly contains itself, at any depth, for any buyer on any date.
- An entry names only parts that are defined.
- A line holds what the buyer's own latest entry says. If that says `standard`, or none has begun, it
  holds what the standard design's latest entry says.
- `parts` and `entries` list all that's there and nothing else, each once and in order.

**Edits**

- An accepted `apply` makes its edits in order, and leaves every other part and entry as it was.
- A changeover that's put or rescheduled applies from its date until the next entry. Where one is
  erased or put off, the content of the day before carries on. A standard one reaches every buyer whose
  variation is absent, hasn't begun or has gone back to `standard`. If a call has several edits to one
  line for one buyer, or for the standard design, the entries that they leave decide.
- Other assemblies, other lines, other buyers and earlier dates get what they did before.
- No move changes the order of a line's entries, for any buyer or for the standard design. A move that
  would pass another of them is refused. `entry_in_the_way` names the one nearest the old date, and is
  given only for a move that has no other fault.
- `apply` is refused just when an edit is faulty or the result would have a loop, and the reason that
  it gives is true. If a loop names no buyer, buyers in general would have it, though some might not.
- `remove_part` is refused just when the part is unknown or is some entry's component. Otherwise it
  removes the part and its own entries, and nothing else.
- A refused `apply` or `remove_part` changes nothing.

**Answers**

- `needs` requires of each part exactly what was ordered, plus what goes into the assemblies that are
  still to be made. Each required part has one row, which takes as much stock as it can use and never
  more than there is, and is short of just the rest. Its level and source are right, the rows are in
  order, and no assembly with no components is to be made.
- `needs` is refused just for a bad date, an unknown part in the order, a negative quantity, a total that
  doesn't fit, or an empty assembly that would have to be made.
- `products_using` lists every product that uses the part for that buyer and period, and no other,
  each once and in order.
- `stranded_by` lists all the stock that a change would strand, and no other, in order. Each row has the
  earliest date, from today on, from which no product would ever use it. It's refused just for a bad date,
  bad stock or edits that `apply` would refuse.
- Stock or a lot counts as stranded only if the change brings its *last* use forward. So it isn't listed if
  it was already useless, or if it would lie idle, however long, and then be used as late as before.
- Applying the edits from `substitution` puts the new part wherever the old one was from that date on,
  in the same quantity, and changes nothing else that a line holds. They redefine no part and give no
  buyer a new variation. Only a loop can have them refused.
- `entries`, `products_using` and `substitution` are refused just for an unknown part, a bad date or a
  backward period.
- The reason that any of these calls gives for a refusal is true.

**Lots**

Here and for shipments, a lot suits by [its mark](#lots), read from the bill as it stands. So a lot that's
unmarked, or whose mark has become untrue, can be taken for a design that it wasn't built to.

- An order never takes a lot that doesn't suit it, and never makes or buys a part while a suitable lot of
  it has some left. Its rows follow the rules for `needs`, with the suitable lots as stock.
- A part's picks add up to what its row takes from stock, and none exceeds its lot. The picking list has
  just the lots, other than those of 0, whose part has a row. They're listed and taken in list order, and
  each says truly whether it suits.
- `lots_stranded_by` lists every lot that a change would strand, and no other, in list order, with its whole
  quantity and the earliest date. It lists just the marks that would be untrue, in list order too. Those
  include every mark under which a lot would be, or hold, an empty assembly.
- `needs_from_lots` is refused just when the lots have a mistake, or `needs` would refuse the order with
  the suitable lots as stock. `lots_stranded_by` is refused just for a mistake in the lots, a bad date, or
  edits that `apply` would refuse. The reason that either gives is true.

**Shipments**

- `needs_by_shipment` lists each shipment once, with its date, earliest first and then in list order.
- Each shipment gets the design of its own date, at every level. Its rows and picks follow the rules for an
  order from lots, with what the shipments before it left of each lot.
- A lot's picks over all the shipments never come to more than the lot has.
- An order of one shipment gets the same rows and picks as from `needs_from_lots`, or is refused by both.
- The call is refused just when the lots have a mistake, or `needs` would refuse one of the shipments with
  the suitable stock that's left for it. The reason that it gives is true.

## What's only tested

The tests run worked examples, including ones for the [limits](#limits). They also compare the library with a
plain model, on random edits, lots and shipments. Those include the first and last dates, bad dates and bad
quantities, and check each level and each reason for refusing an edit. These things are tested and not proved:

- Calls other than `needs` come to an end.
- On 99 deep or wide bills, the memory that each search asks for keeps in proportion to the bill. The test,
  hosts/c/growth.c, gives the calls on lots one marked lot that they need, and also gives shipments many that
  they don't.
- With 5,000 lots, on the three catalogs in the [table of costs](#costs), an order takes under a second of the
  processor's time and a question about a change under ten, with the program under 1 GB. On the third without
  its labels, 365 shipments take under a second too.
- The steps for changing screws to bags leave every product with as many screws.
- When a loop names no buyer, every buyer with no variations would have it.
- What `parts` and `entries` list loads again.
- Values pass correctly to and from C. test/hosts.sh runs C tests of each call, the large catalogs below, the
  planner, and the example above with the commands shown.

## Costs

With 20,000 parts, 127,000 entries and 200 buyers, loading takes about 0.2 s, an edit 0.6 ms, an order
for 100 products 7 ms, the widest `products_using` 70 ms and `stranded_by` 0.35 s. That catalog is mostly
standard designs. If every product is designed for one buyer alone, `stranded_by` takes about 1.5 s
and 370 MB, however small the change. A search's time and memory grow with the entries that it follows,
times the buyers and separate periods for which it reaches each. Where assemblies nest in opposite ways,
it may visit a part many times. Every `apply` searches all that's below the assemblies that it edits, so
make many edits in one call.

These are the costs of the calls on lots, with a marked lot of each of 5,000 products. Memory is the whole
program's peak, which is mostly from loading the bill.

| Catalog | Order of one product | Order of all | `lots_stranded_by` | Memory |
|-|-|-|-|-|
| The one above, with few marks alike | under 0.01 s | 0.2 s | 1.5 s | 120 MB |
| 603,000 entries, with 40 lines, 30 buyers and 50 changeovers in each product | under 0.01 s | 0.3 s | 1.5 s | 350 MB |
| 10,000 assemblies that share a bag, with a label for each of 1,000 buyers | under 0.01 s | 0.1 s | 0.6 s | 90 MB |

An order or a shipment compares only the lots of parts in its own design. With those 5,000 lots, 365 shipments
of one product take 0.04 s and a few MB, and 24 shipments of 500 products from the first catalog take 0.8 s.
`lots_stranded_by` does the work of `stranded_by`, and then searches below each different mark's lots, however
small the change. So 100,000 such lots on the first catalog take about 25 s and 150 MB.

Each assembly that's compared costs time and memory for its entries. Some shapes cost more:

- Its changeovers are read again for each different content that a call asks about. If one bag has changed every
  day for ten years and your lots have every version, `lots_stranded_by` takes 2.5 s.
- A buyer's own lines are listed again for each date in that buyer's own entries. If all of the second catalog's
  products are written as one buyer's entries, an order of all takes 0.9 s and a change 2.7 s, in 570 MB.
- A line's standard changeovers are multiplied by the buyers who vary that line. If the second catalog has both on
  one line, loading it takes 790 MB, and a change 2.6 s and 830 MB.
