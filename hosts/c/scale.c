// Runs each call on a large catalog, and on shapes that would defeat a naive search. It checks the
// answers, and prints how long each step took.
#include "large.h"

enum { TODAY = 20270107, MARCH = 20270301 };

static bom_Amount stock[100000];

static size_t count_products(const bom_Bom *bom, int64_t part) {
  bom_IntOrNone anyone = {.is_some = false};
  bom_IntListOrProblem found = bom_Bom_products_using(bom, part, anyone, TODAY, bom_last_date);
  EXPECT(found.kind == bom_IntListOrProblem_ok);
  size_t count = found.ok.size;
  bom_drop_IntList(&found.ok);
  return count;
}

// The parts are numbered by tier: products, three tiers of subassemblies, and then what's bought.
static const int64_t tiers[] = {0, 5000, 8000, 9500, 10000, 20000};
enum { PRODUCTS = 5000, ASSEMBLIES = 10000, SCREW = 20000, NEW_SCREW, PARTS, BUYERS = 200 };

static void add_assembly(int64_t id, int tier) {
  add(put(standard(id, 0, bom_first_date), SCREW, 8));
  for (int line = 1; line < 10; line++) {
    int from = line < 4 ? tier + 1 : 4;
    int64_t first = tiers[from], count = tiers[from + 1] - first;
    int64_t date = any_day_from(2027);
    add(put(standard(id, line, bom_first_date), first + below(count), 1 + below(4)));
    if (below(10) == 0) add(put(standard(id, line, date), first + below(count), 1));
    if (below(5) == 0) add(put(variation(below(BUYERS), id, line, date), first + below(count), 1));
  }
}

// Each shipment has the same 500 products, and the four of 1 March want more than their lots have.
static void many_shipments(const bom_Bom *bom, bom_LotSlice lots) {
  static int64_t taken[PRODUCTS];
  bom_Amount ordered[500];
  bom_Shipment shipments[24];
  for (size_t i = 0; i < COUNT(ordered); i++) ordered[i] = (bom_Amount){(int64_t)i, 3};
  for (size_t i = 0; i < COUNT(shipments); i++) {
    shipments[i] = (bom_Shipment){i % 6 == 0 ? MARCH : any_day_from(2027), {ALL(ordered)}};
  }

  bom_ShipmentPlanListOrProblem plans = bom_Bom_needs_by_shipment(bom, 7, (bom_ShipmentSlice){ALL(shipments)}, lots);
  EXPECT(plans.kind == bom_ShipmentPlanListOrProblem_ok && plans.ok.size == COUNT(shipments));
  for (size_t i = 0; i < plans.ok.size; i++) {
    bom_PickList picks = plans.ok.data[i].plan.picks;
    EXPECT(picks.size == COUNT(ordered));
    for (size_t j = 0; j < picks.size; j++) taken[picks.data[j].lot] += picks.data[j].quantity;
  }
  for (size_t i = 0; i < COUNT(ordered); i++) EXPECT(i % 100 == 0 ? taken[i] == 10 : taken[i] <= 10);
  bom_drop_ShipmentPlanList(&plans.ok);
  report("24 shipments of 500 products, from those lots");
}

// Every product has a lot, since products have the most to compare, and few lots share a mark.
static void many_marks(const bom_Bom *bom, bom_EditSlice new_screws) {
  static bom_Lot lots[PRODUCTS];
  static bom_Amount ordered[PRODUCTS];
  for (int64_t id = 0; id < PRODUCTS; id++) {
    lots[id] = id % 100 == 0 ? built_for(7, id, 10, MARCH) : built_for(below(BUYERS), id, 10, any_day_from(2027));
    ordered[id] = (bom_Amount){id, 500};
  }

  bom_LotSlice all_lots = {ALL(lots)};
  bom_PlanOrProblem plan = bom_Bom_needs_from_lots(bom, 7, MARCH, (bom_AmountSlice){ALL(ordered)}, all_lots);
  EXPECT(plan.kind == bom_PlanOrProblem_ok && plan.ok.picks.size == PRODUCTS);
  size_t suitable = 0;
  for (size_t i = 0; i < PRODUCTS; i++) {
    bom_Pick pick = plan.ok.picks.data[i];
    EXPECT((pick.suits || i % 100 != 0) && pick.quantity == (pick.suits ? 10 : 0));
    suitable += pick.suits;
  }
  EXPECT(suitable < PRODUCTS / 2);
  bom_drop_Plan(&plan.ok);
  report_within(ORDER_SECONDS, "an order for every product, from 5,000 lots of many marks");

  // Every lot has the old screw, so each mark from March on becomes untrue.
  bom_ImpactOrProblem impact = bom_Bom_lots_stranded_by(bom, new_screws, TODAY, all_lots);
  EXPECT(impact.kind == bom_ImpactOrProblem_ok);
  size_t late = 0;
  for (size_t i = 0; i < PRODUCTS; i++) late += lots[i].mark.value.date >= MARCH;
  EXPECT(impact.ok.untrue_marks.size == late && impact.ok.stranded.size >= late);
  for (size_t i = 0; i < impact.ok.stranded.size; i++) EXPECT(impact.ok.stranded.data[i].from <= MARCH);
  bom_drop_Impact(&impact.ok);
  report_within(CHANGE_SECONDS, "which of those lots replacing that screw would strand");

  many_shipments(bom, all_lots);
}

static void large_catalog(bom_Bom *bom) {
  for (int64_t id = 0; id < PARTS; id++) {
    add(id < PRODUCTS ? product(id) : id < ASSEMBLIES ? made(id) : bought(id));
    stock[id] = (bom_Amount){.part = id, .quantity = 1 + below(50)};
  }
  for (int tier = 0; tier < 4; tier++) {
    for (int64_t id = tiers[tier]; id < tiers[tier + 1]; id++) add_assembly(id, tier);
  }
  apply_all(bom);
  report("load 20,000 parts and 127,000 entries for 200 buyers");

  for (int64_t id = 0; id < 1000; id++) {
    add(put(standard(id, 10, MARCH), SCREW, 2));
    apply_all(bom);
  }
  report("1,000 edits of products, one at a time");

  bom_Amount ordered[100];
  for (size_t i = 0; i < COUNT(ordered); i++) ordered[i] = (bom_Amount){below(PRODUCTS), 500};
  bom_AmountSlice all_stock = {stock, PARTS};
  bom_NeedListOrProblem needs = bom_Bom_needs(bom, 7, MARCH, (bom_AmountSlice){ALL(ordered)}, all_stock);
  EXPECT(needs.kind == bom_NeedListOrProblem_ok && needs.ok.size > 1000);
  bom_drop_NeedList(&needs.ok);
  report("an order for 100 products");

  EXPECT(count_products(bom, SCREW) == PRODUCTS);
  report("where a screw that's in everything is used");

  bom_EditListOrProblem change = bom_Bom_substitution(bom, SCREW, NEW_SCREW, MARCH);
  EXPECT(change.kind == bom_EditListOrProblem_ok);
  bom_EditSlice proposal = {change.ok.data, change.ok.size};
  bom_StrandedListOrProblem stranded = bom_Bom_stranded_by(bom, proposal, TODAY, all_stock);
  EXPECT(stranded.kind == bom_StrandedListOrProblem_ok && stranded.ok.size == 1);
  EXPECT(stranded.ok.data[0].part == SCREW && stranded.ok.data[0].from == MARCH);
  bom_drop_StrandedList(&stranded.ok);
  report("what replacing that screw would strand");

  many_marks(bom, proposal);
  bom_drop_EditList(&change.ok);
}

// Each assembly has the next one, `ways` times over, so there are ways^depth branches.
static void ladder(bom_Bom *bom, int64_t depth, int ways, int64_t expected) {
  for (int64_t id = 0; id <= depth; id++) add(id == 0 ? product(id) : id < depth ? made(id) : bought(id));
  for (int64_t id = 0; id < depth; id++) {
    for (int line = 0; line < ways; line++) add(put(standard(id, line, bom_first_date), id + 1, 1));
  }
  apply_all(bom);

  bom_Amount one = {.part = 0, .quantity = 1}, last = {.part = depth, .quantity = 1};
  bom_NeedListOrProblem needs =
      bom_Bom_needs(bom, 1, TODAY, (bom_AmountSlice){&one, 1}, (bom_AmountSlice){&last, 1});
  EXPECT(needs.kind == bom_NeedListOrProblem_ok && needs.ok.size == (size_t)depth + 1);
  EXPECT(needs.ok.data[depth].level == depth && needs.ok.data[depth].shortfall == expected - 1);
  bom_drop_NeedList(&needs.ok);
  EXPECT(count_products(bom, depth) == 1);

  bom_Edit closing = put(variation(1, depth - 1, 9, MARCH), 0, 1);
  bom_NothingOrProblem refused = bom_Bom_apply(bom, (bom_EditSlice){&closing, 1});
  EXPECT(refused.kind == bom_NothingOrProblem_failed);
  EXPECT(refused.failed.kind == bom_Problem_contains_itself);

  bom_Edit retiring = made(0);
  bom_StrandedListOrProblem stranded =
      bom_Bom_stranded_by(bom, (bom_EditSlice){&retiring, 1}, TODAY, (bom_AmountSlice){&last, 1});
  EXPECT(stranded.kind == bom_StrandedListOrProblem_ok && stranded.ok.size == 1);
  bom_drop_StrandedList(&stranded.ok);

  bom_Lot top = built_standard(0, 1, MARCH);
  bom_PlanOrProblem plan =
      bom_Bom_needs_from_lots(bom, 1, TODAY, (bom_AmountSlice){&one, 1}, (bom_LotSlice){&top, 1});
  EXPECT(plan.kind == bom_PlanOrProblem_ok && plan.ok.needs.size == 1);
  bom_drop_Plan(&plan.ok);

  bom_Edit lowest = put(standard(depth - 1, 0, MARCH), depth, 2);
  bom_ImpactOrProblem impact =
      bom_Bom_lots_stranded_by(bom, (bom_EditSlice){&lowest, 1}, TODAY, (bom_LotSlice){&top, 1});
  EXPECT(impact.kind == bom_ImpactOrProblem_ok && impact.ok.untrue_marks.size == 1);
  EXPECT(impact.ok.stranded.size == 1 && impact.ok.stranded.data[0].from == MARCH);
  bom_drop_Impact(&impact.ok);
}

static void many_branches(bom_Bom *bom) {
  ladder(bom, 60, 2, INT64_C(1) << 60);
  report("each call on 2^60 branches");
}

static void deep_nesting(bom_Bom *bom) {
  ladder(bom, 100000, 1, 1);
  report("each call on 100,000 levels");
}

int main(void) {
  Test *tests[] = {large_catalog, many_branches, deep_nesting};
  run_tests(ALL(tests), NULL);
}
