// The catalog of 20,000 parts whose costs README.md gives, which scale.c and lots.c both load.
#ifndef TIERS_H
#define TIERS_H

#include "large.h"

enum { PRODUCTS = 5000 };

// The parts are numbered by tier: products, three tiers of subassemblies, and then what's bought.
static const int64_t tiers[] = {0, PRODUCTS, 8000, 9500, 10000, 20000};
enum { BOUGHT_TIER = 4, SCREW = 20000, NEW_SCREW, PARTS, BUYERS = 200 };

static inline void add_tiered_assembly(int64_t id, int tier) {
  add(put(standard(id, 0, ALWAYS), SCREW, 8));
  for (int line = 1; line < 10; line++) {
    int from = line < 4 ? tier + 1 : BOUGHT_TIER;
    int64_t first = tiers[from], count = tiers[from + 1] - first;
    int64_t date = any_day_from(2027);
    add(put(standard(id, line, ALWAYS), first + below(count), 1 + below(4)));
    if (below(10) == 0) add(put(standard(id, line, date), first + below(count), 1));
    if (below(5) == 0) add(put(variation(below(BUYERS), id, line, date), first + below(count), 1));
  }
}

static inline void load_tiers(bom_Bom *bom) {
  for (int64_t id = 0; id < PARTS; id++) {
    add(id < PRODUCTS ? product(id) : id < tiers[BOUGHT_TIER] ? made(id) : bought(id));
  }
  for (int tier = 0; tier < BOUGHT_TIER; tier++) {
    for (int64_t id = tiers[tier]; id < tiers[tier + 1]; id++) add_tiered_assembly(id, tier);
  }
  apply_all(bom);
  report("load 20,000 parts and 127,000 entries for 200 buyers");
}

static inline void edit_many_products(bom_Bom *bom) {
  for (int64_t id = 0; id < 1000; id++) {
    add(put(standard(id, 10, MARCH), SCREW, 2));
    apply_all(bom);
  }
  report("1,000 edits of products, one at a time");
}

// Returns the edits that replace the screw that's in every assembly, from March.
static inline bom_EditList new_screws(const bom_Bom *bom) {
  bom_EditListOrProblem change = bom_Bom_substitution(bom, SCREW, NEW_SCREW, MARCH);
  EXPECT(change.kind == bom_EditListOrProblem_ok);
  return change.ok;
}

#endif
