// Runs the calls on a large catalog, and on shapes that would defeat a naive search. It checks the
// answers, and prints how long each step took. lots.c times the calls on lots.
#include "tiers.h"

static size_t count_products(const bom_Bom *bom, int64_t part) {
  bom_IntOrNone anyone = {.is_some = false};
  bom_IntListOrProblem found = bom_Bom_products_using(bom, part, anyone, TODAY, bom_last_date);
  EXPECT(found.kind == bom_IntListOrProblem_ok);
  size_t count = found.ok.size;
  bom_drop_IntList(&found.ok);
  return count;
}

static void large_catalog(bom_Bom *bom) {
  static bom_Amount stock[PARTS];
  for (int64_t id = 0; id < PARTS; id++) stock[id] = (bom_Amount){.part = id, .quantity = 1 + below(50)};
  load_tiers(bom);
  edit_many_products(bom);

  bom_Amount ordered[100];
  for (size_t i = 0; i < COUNT(ordered); i++) ordered[i] = (bom_Amount){below(PRODUCTS), 500};
  bom_AmountSlice all_stock = {ALL(stock)};
  bom_NeedListOrProblem needs = bom_Bom_needs(bom, 7, MARCH, (bom_AmountSlice){ALL(ordered)}, all_stock);
  EXPECT(needs.kind == bom_NeedListOrProblem_ok && needs.ok.size > 1000);
  bom_drop_NeedList(&needs.ok);
  report("an order for 100 products");

  EXPECT(count_products(bom, SCREW) == PRODUCTS);
  report("where a screw that's in everything is used");

  bom_EditList change = new_screws(bom);
  bom_EditSlice proposal = {change.data, change.size};
  bom_StrandedListOrProblem stranded = bom_Bom_stranded_by(bom, proposal, TODAY, all_stock);
  EXPECT(stranded.kind == bom_StrandedListOrProblem_ok && stranded.ok.size == 1);
  EXPECT(stranded.ok.data[0].part == SCREW && stranded.ok.data[0].from == MARCH);
  bom_drop_StrandedList(&stranded.ok);
  bom_drop_EditList(&change);
  report("what replacing that screw would strand");
}

// Each assembly has the next one, `ways` times over, so there are ways^depth branches.
static void ladder(bom_Bom *bom, int64_t depth, int ways, int64_t expected) {
  for (int64_t id = 0; id <= depth; id++) add(id == 0 ? product(id) : id < depth ? made(id) : bought(id));
  for (int64_t id = 0; id < depth; id++) {
    for (int line = 0; line < ways; line++) add(put(standard(id, line, ALWAYS), id + 1, 1));
  }
  apply_all(bom);

  bom_Amount one = {.part = 0, .quantity = 1}, last = {.part = depth, .quantity = 1};
  bom_NeedListOrProblem needs =
      bom_Bom_needs(bom, 1, TODAY, (bom_AmountSlice){&one, 1}, (bom_AmountSlice){&last, 1});
  EXPECT(needs.kind == bom_NeedListOrProblem_ok && needs.ok.size == (size_t)depth + 1);
  EXPECT(needs.ok.data[depth].level == depth && needs.ok.data[depth].shortfall == expected - 1);
  bom_drop_NeedList(&needs.ok);
  EXPECT(count_products(bom, depth) == 1);

  bom_Edit closing = put(variation(1, depth - 1, 9, MARCH), 0, 1);
  bom_NothingOrProblem refused = bom_Bom_apply(bom, (bom_EditSlice){&closing, 1});
  EXPECT(refused.kind == bom_NothingOrProblem_failed);
  EXPECT(refused.failed.kind == bom_Problem_contains_itself);

  bom_Edit retiring = made(0);
  bom_StrandedListOrProblem stranded =
      bom_Bom_stranded_by(bom, (bom_EditSlice){&retiring, 1}, TODAY, (bom_AmountSlice){&last, 1});
  EXPECT(stranded.kind == bom_StrandedListOrProblem_ok && stranded.ok.size == 1);
  bom_drop_StrandedList(&stranded.ok);

  bom_Lot top = built_standard(0, 1, MARCH);
  bom_PlanOrProblem plan =
      bom_Bom_needs_from_lots(bom, 1, TODAY, (bom_AmountSlice){&one, 1}, (bom_LotSlice){&top, 1});
  EXPECT(plan.kind == bom_PlanOrProblem_ok && plan.ok.needs.size == 1);
  bom_drop_Plan(&plan.ok);

  bom_Edit lowest = put(standard(depth - 1, 0, MARCH), depth, 2);
  bom_ImpactOrProblem impact =
      bom_Bom_lots_stranded_by(bom, (bom_EditSlice){&lowest, 1}, TODAY, (bom_LotSlice){&top, 1});
  EXPECT(impact.kind == bom_ImpactOrProblem_ok && impact.ok.untrue_marks.size == 1);
  EXPECT(impact.ok.stranded.size == 1 && impact.ok.stranded.data[0].from == MARCH);
  bom_drop_Impact(&impact.ok);
}

static void many_branches(bom_Bom *bom) {
  ladder(bom, 60, 2, INT64_C(1) << 60);
  report("each call on 2^60 branches");
}

static void deep_nesting(bom_Bom *bom) {
  ladder(bom, 100000, 1, 1);
  report("each call on 100,000 levels");
}

int main(void) {
  Test *tests[] = {large_catalog, many_branches, deep_nesting};
  run_tests(ALL(tests), NULL);
}
