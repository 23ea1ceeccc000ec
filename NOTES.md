# Notes

## Open questions
None.

## Rules that must always hold
1. No assembly contains itself, at any depth, for any buyer on any date.
2. On a changeover date I get the new part and not the old one, and on the day before I get the old
   one and not the new.
3. Stock of a shared part is deducted only once, however many branches or shipments of my order need it.
4. My order is never short and never padded. Finished subassemblies in stock that suit it are used
   first, and only those still to be made need parts.
5. One buyer's variation never changes what another buyer gets.
6. An edit that's refused changes nothing.
7. No product that uses a part is missed, and stock that a product can still use is never called
   useless.
8. I'm told of all the stock that a change would strand, and never too late a date.
9. An edit that's accepted is made, and changes no other part or entry.
10. No mistake in my parts, dates or quantities aborts my program.
11. Moving a changeover never changes the order of its line's entries for that buyer, or for the
    standard design.
12. No call accepts a date before 1900, other than the first date.
13. An order never takes a lot that doesn't suit it, and never makes or buys a part while a suitable
    lot of it has some left.
14. A part's picks add up to what its row takes from stock, and none exceeds its lot. Nor do a lot's
    picks over all of an order's shipments.
15. I'm told of every lot that a change would strand, and of no other.
16. Each shipment gets the design of its own date, at every level.
17. An order of one shipment gets the same rows and picks as `needs_from_lots` gives.
18. I'm told of every mark under which a lot is, or holds, an empty assembly.
19. On the three catalogs in README.md's table of costs, an order from 5,000 lots takes under a second, and
    asking about a change under ten, within 1 GB.

## Other rules
- Only a loop whose links all apply to one buyer on one date is refused. Two assemblies may nest in
  opposite ways for different buyers, or on different dates.
- A buyer needn't be declared. One who has no variations gets the standard design.
- A line holds nothing before its first entry. A part may be on several lines, which add up.
- Putting an entry replaces the one with the same key, but rescheduling onto another's date is refused.
- A move past another entry of the same line and buyer is refused, and names the one nearest its old
  date. Any other fault of that move is reported first, and a loop only if no edit has a fault.
- A part can't become bought while it has entries. Erase them first, in the same call if you like.
- Any known part can be ordered, even if it isn't a product. Stock of an ordered part is used first too.
- One date decides the design at every level of an order, or of a shipment. There are no lead times.
- A part's level counts every branch of the design, even one through an assembly that's all in stock
  or has a row of 0 in the order.
- An order is refused if it needs an assembly made that has no components for that buyer and date.
- A row of 0 in an order or in stock is allowed, and stock of an unknown part is passed over. But a
  negative row of stock has the call refused, even if its part is unknown or isn't needed.
- The library doesn't reserve stock. Subtract each `from_stock` before you expand the next order.
- A total that doesn't fit in 64 bits is refused.
- A product isn't listed as using itself, but its stock has a use for as long as it's a product.
- A change strands a part only if it brings the part's last use forward. Stock that was already useless
  isn't reported, and nor is a part that comes back into use for good at a later date.
- A substitution also replaces the old part in entries that begin after its date.
- Stock that's given as a part number and a quantity suits any buyer and date, as an unmarked lot does.
- An old part isn't used on or after its changeover date.
- When the library isn't told of any orders, it reports all the stock of a stranded part.
- A product's standard design keeps its parts in use, whether or not anyone orders it.
- No lot is taken apart, even if it doesn't suit and its components would.
- What a lot holds is judged by the bill before a change, and whether its part is bought by the bill
  after. So a marked lot of a bought part holds nothing, and stops suiting once that part is made of
  something.
- A mark that would be untrue after a change is reported even if its date is past, or the lot has no use.
- A mistake in a lot has the call refused, even if its part is unknown or isn't needed, or it doesn't suit.
- A lot of 0 or of an unknown part is in no list, even if the proposed change defines that part.
- The totals that decide a match are compared exactly, even where they don't fit in 64 bits.
- A lot that earlier shipments used up is still in a later one's picking list, with 0 to take and whether
  it suits that date.
- A shipment takes its suitable lots in list order, even one that a later shipment has no other lot to replace.
- Only each shipment's own totals have to fit in 64 bits, and not the whole order's.
- An order is refused if a shipment has to make an empty assembly because earlier ones used up its lots.
