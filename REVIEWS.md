# Reviews

## 2027-01-08, at 8c1b79b: no bug found

**Tried**
- Every call through the C header, against a separate model written from the spec, the tickets and NOTES.md.
  They agreed on 3.5 million calls over 14,555 random bills, refusals included. Those had 64-bit extremes,
  the first, last and bad dates, null slices, up to 40 shipments with tied dates, used-up lots, and
  reloading the stored entries in shuffled order.
- Memory. The C tests are clean under valgrind, and 200,000 shipment calls, two thirds of them refused
  partway, leaked nothing.
- Times on a catalog like scale.c's, changing one thing at a time: part numbers 2^32 apart, ten years of
  changeovers, one buyer for each product, and a variation for every buyer. Slow cases are 5 and 6 below.

**For the owner to decide.** Each follows the written rules, but could hurt. The bill is the one in
TICKET.md's cases, with zinc from 20270301 only where it's mentioned. Today is 20270108.

1. **Shipments can leave old stock behind and make more.** Zinc is due. Osaka ships 10 wardrobes on 20270228
   and 10 on 20270301. A is 30 unmarked drawers, and B is 30 marked standard on 20270101. February takes A,
   March makes 30 drawers, and B is never used. With B listed first, no drawer is made. Should a shipment
   take first the lots that later ones can't use? This goes with the open question in NOTES.md.
2. **An untrue mark is reported only before the change.** A lot of 30 drawers is marked standard on 20270310,
   so it has zinc handles. Put zinc off to 20270401 without asking `lots_stranded_by`, and `apply` accepts it.
   An order for 20270315, which needs steel, takes all 30. Asking afterward reports nothing.
3. **Stock can go idle with no warning.** With 700 steel handles in stock:
   - `remove_part` of the wardrobe is accepted, drops its entries, and ends the handles' use. No call asks
     about a removal. Asking `stranded_by` first about making it no longer a product does report them.
   - If the handle line has a steel entry from 20720301, a slip for 20270301, changing to zinc on 20270301
     strands nothing, though the handles would wait 45 years.
4. **Two slips give the wrong parts and no refusal.** Oslo's order with a mistyped buyer number gets steel
   handles. Moving the handle line's first entry to 20270301 has Osaka's February drawers made with no handle.
5. **One shared part that varies for every buyer slows the calls on lots,** by more than README.md's costs
   suggest. Put a bag of screws in place of the screw in all 10,000 assemblies, and give the bag a label for
   each of the 200 buyers, from dates scattered over two years. With 5,000 lots of products marked standard on
   such dates, `lots_stranded_by` goes from 2 s to 15 s, and a shipment from 0.11 s to 0.36 s. With 1,000 buyers
   it's 76 s and 1.6 s. The ticket on lots asked for under 10 s, on the catalog without that bag.
6. **Every shipment pays for every marked lot.** With 5,000 lots, 365 shipments of one product take 38 s, and
   as long if they're all empty. Given only that product's lot, they take 0.05 s.
