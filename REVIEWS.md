# Reviews

## 2027-01-08, at 8c1b79b: no bug found

**Tried**
- Every call through the C header, against a separate model written from the spec, the tickets and NOTES.md.
  They agreed on 3.5 million calls over 14,555 random bills, refusals included. Those had 64-bit extremes,
  the first, last and bad dates, null slices, up to 40 shipments with tied dates, used-up lots, and
  reloading the stored entries in shuffled order.
- Memory. The C tests are clean under valgrind, and 200,000 shipment calls, two thirds of them refused
  partway, leaked nothing.
- Times on a catalog like scale.c's, changing one thing at a time: part numbers 2^32 apart, ten years of
  changeovers, one buyer for each product, and a variation for every buyer. Slow cases are 5 and 6 below.

**For the owner to decide.** Each follows the written rules, but could hurt. The bill is the one in
TICKET.md's cases, with zinc from 20270301 only where it's mentioned. Today is 20270108.

1. **Shipments can leave old stock behind and make more.** Zinc is due. Osaka ships 10 wardrobes on 20270228
   and 10 on 20270301. A is 30 unmarked drawers, and B is 30 marked standard on 20270101. February takes A,
   March makes 30 drawers, and B is never used. With B listed first, no drawer is made. Should a shipment
   take first the lots that later ones can't use? This goes with the open question in NOTES.md.
2. **An untrue mark is reported only before the change.** A lot of 30 drawers is marked standard on 20270310,
   so it has zinc handles. Put zinc off to 20270401 without asking `lots_stranded_by`, and `apply` accepts it.
   An order for 20270315, which needs steel, takes all 30. Asking afterward reports nothing.
3. **Stock can go idle with no warning.** With 700 steel handles in stock:
   - `remove_part` of the wardrobe is accepted, drops its entries, and ends the handles' use. No call asks
     about a removal. Asking `stranded_by` first about making it no longer a product does report them.
   - If the handle line has a steel entry from 20720301, a slip for 20270301, changing to zinc on 20270301
     strands nothing, though the handles would wait 45 years.
4. **Two slips give the wrong parts and no refusal.** Oslo's order with a mistyped buyer number gets steel
   handles. Moving the handle line's first entry to 20270301 has Osaka's February drawers made with no handle.
5. **One shared part that varies for every buyer slows the calls on lots,** by more than README.md's costs
   suggest. Put a bag of screws in place of the screw in all 10,000 assemblies, and give the bag a label for
   each of the 200 buyers, from dates scattered over two years. With 5,000 lots of products marked standard on
   such dates, `lots_stranded_by` goes from 2 s to 15 s, and a shipment from 0.11 s to 0.36 s. With 1,000 buyers
   it's 76 s and 1.6 s. The ticket on lots asked for under 10 s, on the catalog without that bag.
6. **Every shipment pays for every marked lot.** With 5,000 lots, 365 shipments of one product take 38 s, and
   as long if they're all empty. Given only that product's lot, they take 0.05 s.

## 2027-01-08, at 16fb9af: one bug, in time and memory

**Tried,** where the review above didn't look
- Catalogs that grow in lines, buyers and changeovers at once. That found the bug.
- The release build beside the plain one, on 4,000 random bills of 150 parts. They gave the same answers, with
  or without garbage in padding and in the unused values of optionals. Three shipments of one date took and
  made just what one order of them all did.
- Eight threads reading one bill, on 96 KB stacks. Their answers agreed, and helgrind saw no race.
- `bom_TRY`, with memory running out at 2,800 points, and with a bad `kind` or `source`. Each stopped the
  call and leaked nothing, and a new bill worked afterward.
- README.md's advice under "Limits", and changes made one after another. Those gave the gaps below.

**Bug: with years of changeovers and a label for each buyer, the calls on lots take minutes and 11 GB.**
- *Input.* There are 5,000 products, 500 subassemblies of 6 bought parts each, 10,000 bought parts and 200
  labels. Each product has 40 lines from the first date, 4 of them for subassemblies. On its line 0, 30 of the
  200 buyers each have their own label, from the first date. Its lines 5 to 39 have 50 standard changeovers
  between them, to random bought parts, on different days spread over 2017 to 2026. Each product has one lot
  of 10, marked for one of its buyers on 20270101. Order 100 of one product for its lot's buyer on 20270108,
  with all the lots. Then ask `lots_stranded_by` about changing one line of that product from 20270301.
- *Right.* Seconds, and memory in proportion to the bill. The ticket on lots asked for under 1 s and under 10 s
  with 5,000 lots, though on a catalog with fewer entries. This bill loads in 1 s and 283 MB, and `stranded_by`
  takes 1 s on it. The order takes 0.01 s given only its own lot. Calling `needs` for all 5,000 products, under
  both the lot's mark and the order's design, takes 0.4 s in all. Every changeover is before every mark and today.
- *What it did.* The first row is that input, in a release build. The plain build is much the same.

  | Products | Lines | Buyers | Changeovers | Entries | `needs_from_lots` | `lots_stranded_by` | Peak memory |
  |-|-|-|-|-|-|-|-|
  | 5,000 | 40 | 30 | 50 | 603,000 | 52 s | 118 s | 11 GB |
  | 5,000 | 40 | 1 | 50 | 458,000 | 3 s | 7 s | 0.8 GB |
  | 5,000 | 40 | 30 | 1 | 358,000 | 2 s | 6 s | 0.5 GB |
  | 600 | 60 | 50 | 100 | 129,000 | 25 s | 50 s | 5.9 GB |

  The last has about as many entries as README.md's catalog. README.md does say that each assembly costs its
  lines times its dates times its buyers, but gives no memory for these calls. Either call alone reaches about
  that peak, and running out of memory aborts the planning program.

**For the owner to decide.** These go on from the six above, with the same bill, and follow the written rules too.

7. **Changing screws to bags, as README.md advises, buys eight times the screws.** Give the wardrobe 16 loose
   screws too. Substitute the bag for the screw from 20270301, and drop the bag's own edit. A wardrobe then has
   16 bags on that line, and needs 152 screws in all, where it needed 40. A substitution keeps the quantity, but
   that advice doesn't say to correct it.
8. **Putting off a substitution loses an entry of the same date.** The handle line goes to 2 steel on 20270301.
   Substitute zinc for steel from that date, and then reschedule it to 20270401. Osaka's 10 wardrobes for
   20270315 get 30 steel handles, and not 60. README.md says to put back only a *later* entry.
9. **A substitution doesn't reach later edits.** Substitute zinc for steel from 20270301. Then put 2 steel from
   20270201, and Osaka's drawers go back to 1 handle in March. Or add a bed with steel handles, and it still buys
   steel in April. Neither is refused or reported.
10. **Buying an assembly wipes out the differences between its lots.** There are 300 drawers and 5 wardrobes, marked
    standard on 20270101. Erase the drawer's entries and make it bought, and `lots_stranded_by` reports nothing.
    Oslo's 100 wardrobes then take those 5 and 285 of the drawers, all with steel handles. The ticket says that a
    bought part always matches, but its complaint was this very order. A part's source has no date either, so
    buying from March changes February's orders too.
11. **A mark from before a part's first entry is accepted, and hides the lot.** The bag's entry begins on 20270105,
    and 500 bags are marked standard on 20270101. Osaka's 10 wardrobes make 30 bags and take none. The lot isn't
    reported as stranded or untrue.
