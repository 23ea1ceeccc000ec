# Notes

## Open questions
None.

## Rules that must always hold
1. No assembly contains itself, at any depth, for any buyer on any date.
2. Each order or shipment gets the design of its own date, at every level. On a changeover date I get
   the new part and not the old one, and on the day before I get the old one and not the new.
3. Stock is deducted only once, however many branches or shipments of my order need it. A part's picks
   add up to what its row takes from stock, and a lot's picks over all the shipments never exceed it.
4. My order is never short and never padded. It never takes a lot that doesn't suit it, and never makes
   or buys a part while suitable stock of it is left. Only the assemblies still to be made need parts.
5. An order of one shipment gets the same rows and picks as `needs_from_lots` gives.
6. One buyer's variation never changes what another buyer gets.
7. An edit that's accepted is made, and changes no other part or entry. One that's refused changes nothing.
8. Moving a changeover never changes the order of its line's entries for that buyer, or for the
   standard design.
9. No product that uses a part is missed.
10. I'm told of all the stock and every lot that a change would strand, and never too late a date. I'm
    told of no other, so what a product can still use is never called useless.
11. I'm told of every mark under which a lot is, or holds, an empty assembly.
12. No mistake in my parts, dates or quantities aborts my program.
13. No call accepts a date before 1900, other than the first date.
14. On the three catalogs in README.md's table of costs, an order from 5,000 lots takes under a second, and
    asking about a change under ten, within 1 GB.

## Other rules
Edits
- Only a loop whose links all apply to one buyer on one date is refused. Two assemblies may nest in
  opposite ways for different buyers, or on different dates.
- A loop is reported only if no edit has a fault.
- A part may be on several lines, which add up.
- Putting an entry replaces the one with the same key, but rescheduling onto another's date is refused.
- A part can't become bought while it has entries. Erase them first, in the same call if you like.

Orders
- Any known part can be ordered, even if it isn't a product. Stock of an ordered part is used first too.
- There are no lead times.
- A part's level counts every branch of the design, even one through an assembly that's all in stock
  or has a row of 0 in the order.
- A row of 0 in an order or in stock is allowed, and stock of an unknown part is passed over. But a
  mistake in stock or a lot has the call refused, even if its part is unknown or isn't needed, or it doesn't suit.
- The library doesn't reserve stock. Subtract each `from_stock` before you expand the next order.
- No lot is taken apart, even if it doesn't suit and its components would.
- Only each shipment's own totals have to fit in 64 bits, and not the whole order's. The totals that decide
  whether a lot suits needn't fit at all, and are compared exactly.

Uses and stranded stock
- A product isn't listed as using itself, but its stock has a use for as long as it's a product.
- Whether a lot's part is bought is judged by the bill after a change. A marked lot of a bought part holds
  nothing, so it stops suiting once that part is made of something.
- A mark that would be untrue after a change is reported even if its date is past, or the lot has no use.
- A lot of an unknown part is passed over even if the proposed change defines that part.
