# Notes

## Open questions
- **Is a finished subassembly in stock good for every buyer and date?** SPEC.md doesn't say. Stock is
  counted by part number alone, so a drawer in stock is used whichever handle it was built with. The
  caller has to pass only the stock that suits the order, or give drawers that differ their own
  numbers.
- **May old parts be used up after their changeover date?** Taken as no, since exactly one of the old
  and new parts applies. To use them up, move the date.
- **Do open orders save stock from being stranded?** The library keeps no orders, so it reports all
  the stock of a part and the date from which nothing uses it. The caller subtracts what its orders
  will take before then.

## Rules that must always hold
1. No assembly contains itself, at any depth, for any buyer on any date.
2. On a changeover date I get the new part and not the old one, and on the day before I get the old
   one and not the new.
3. Stock of a shared part is deducted only once, however many branches of my order need it.
4. My order is never short and never padded. Finished subassemblies in stock are used first, and
   only those still to be made need parts.
5. One buyer's variation never changes what another buyer gets.
6. An edit that's refused changes nothing.
7. No product that uses a part is missed, and stock that a product can still use is never called
   useless.
