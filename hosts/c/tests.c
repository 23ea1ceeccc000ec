// Calls each export from C. The tests in Stet cover the rules in more depth.
#include "edits.h"
#include "expect.h"

enum { WARDROBE = 1, BED, DRAWER, SCREW, STEEL_HANDLE, ZINC_HANDLE, BRASS_HANDLE };
enum { OSLO = 1, OSAKA };
enum { TODAY = 20270107, MARCH = 20270301 };

static void apply(bom_Bom *bom, bom_Edit edit) {
  EXPECT(bom_Bom_apply(bom, (bom_EditSlice){&edit, 1}).kind == bom_NothingOrProblem_ok);
}

static bom_Problem refusal(bom_Bom *bom, bom_Edit edit) {
  bom_NothingOrProblem result = bom_Bom_apply(bom, (bom_EditSlice){&edit, 1});
  EXPECT(result.kind == bom_NothingOrProblem_failed);
  return result.failed;
}

static void load_furniture(bom_Bom *bom) {
  bom_Edit edits[] = {
      product(WARDROBE), product(BED), made(DRAWER), bought(SCREW),
      bought(STEEL_HANDLE), bought(ZINC_HANDLE), bought(BRASS_HANDLE),
      put(standard(WARDROBE, 1, bom_first_date), DRAWER, 3),
      put(standard(WARDROBE, 2, bom_first_date), SCREW, 20),
      put(standard(BED, 1, bom_first_date), DRAWER, 2),
      put(standard(DRAWER, 1, bom_first_date), SCREW, 8),
      put(standard(DRAWER, 2, bom_first_date), STEEL_HANDLE, 1),
      put(variation(OSLO, DRAWER, 2, bom_first_date), BRASS_HANDLE, 2),
  };
  EXPECT(bom_Bom_apply(bom, (bom_EditSlice){ALL(edits)}).kind == bom_NothingOrProblem_ok);
}

static void test_listing(bom_Bom *bom) {
  apply(bom, put(standard(DRAWER, 2, MARCH), ZINC_HANDLE, 1));

  bom_PartList parts = bom_Bom_parts(bom);
  EXPECT(parts.size == 7 && parts.data[1].id == BED && parts.data[1].is_product);
  bom_drop_PartList(&parts);

  bom_EntryListOrProblem entries = bom_Bom_entries(bom, DRAWER);
  EXPECT(entries.kind == bom_EntryListOrProblem_ok && entries.ok.size == 4);
  EXPECT(entries.ok.data[2].key.from == MARCH && !entries.ok.data[2].key.buyer.is_some);
  EXPECT(entries.ok.data[2].content.component.part == ZINC_HANDLE);
  EXPECT(entries.ok.data[3].key.buyer.is_some && entries.ok.data[3].key.buyer.value == OSLO);
  bom_drop_EntryList(&entries.ok);
}

static void test_mistyped_values_are_failures(bom_Bom *bom) {
  bom_Problem problem = refusal(bom, put(standard(DRAWER, 1, 20270230), SCREW, 1));
  EXPECT(problem.kind == bom_Problem_bad_date && problem.bad_date == 20270230);

  problem = refusal(bom, put(standard(DRAWER, 1, 270301), SCREW, 1));
  EXPECT(problem.kind == bom_Problem_bad_date && problem.bad_date == 270301);

  problem = refusal(bom, put(standard(DRAWER, 1, MARCH), SCREW, INT64_MIN));
  EXPECT(problem.kind == bom_Problem_bad_quantity && problem.bad_quantity.part == SCREW);
}

static void test_a_loop_is_refused(bom_Bom *bom) {
  bom_Problem problem = refusal(bom, put(variation(OSAKA, DRAWER, 3, MARCH), BED, 1));
  EXPECT(problem.kind == bom_Problem_contains_itself);

  bom_Loop loop = problem.contains_itself;
  EXPECT(loop.assembly == DRAWER && loop.through == BED && loop.date == MARCH);
  EXPECT(loop.buyer.is_some && loop.buyer.value == OSAKA);
}

static void test_a_move_past_another_entry_is_refused(bom_Bom *bom) {
  apply(bom, put(variation(OSLO, DRAWER, 2, MARCH), ZINC_HANDLE, 2));
  bom_Reschedule move = {.key = variation(OSLO, DRAWER, 2, bom_first_date), .to = 20270701};
  bom_Problem problem = refusal(bom, (bom_Edit){.kind = bom_Edit_reschedule, .reschedule = move});
  EXPECT(problem.kind == bom_Problem_entry_in_the_way);

  bom_EntryKey key = problem.entry_in_the_way;
  EXPECT(key.assembly == DRAWER && key.line == 2 && key.from == MARCH);
  EXPECT(key.buyer.is_some && key.buyer.value == OSLO);
}

static bool is_need(bom_Need need, int64_t part, int64_t from_stock, int64_t shortfall) {
  return need.part == part && need.from_stock == from_stock && need.shortfall == shortfall;
}

static void test_an_order(bom_Bom *bom) {
  bom_Amount ordered[] = {{WARDROBE, 10}, {BED, 5}}, stock[] = {{DRAWER, 15}, {SCREW, 100}};
  bom_NeedListOrProblem needs = bom_Bom_needs(bom, OSLO, TODAY, (bom_AmountSlice){ALL(ordered)},
                                              (bom_AmountSlice){ALL(stock)});
  EXPECT(needs.kind == bom_NeedListOrProblem_ok && needs.ok.size == 5);
  EXPECT(is_need(needs.ok.data[2], DRAWER, 15, 25) && needs.ok.data[2].source == bom_Source_made);
  EXPECT(is_need(needs.ok.data[3], SCREW, 100, 300) && needs.ok.data[3].level == 2);
  EXPECT(is_need(needs.ok.data[4], BRASS_HANDLE, 0, 50));
  bom_drop_NeedList(&needs.ok);

  bom_Amount huge = {WARDROBE, INT64_MAX};
  needs = bom_Bom_needs(bom, OSLO, TODAY, (bom_AmountSlice){&huge, 1}, (bom_AmountSlice){NULL, 0});
  EXPECT(needs.kind == bom_NeedListOrProblem_failed && needs.failed.kind == bom_Problem_too_large);
}

static void test_stranded_stock(bom_Bom *bom) {
  bom_Edit change = put(standard(DRAWER, 2, MARCH), ZINC_HANDLE, 1);
  bom_Amount stock[] = {{STEEL_HANDLE, 700}, {BRASS_HANDLE, 40}};
  bom_StrandedListOrProblem stranded =
      bom_Bom_stranded_by(bom, (bom_EditSlice){&change, 1}, TODAY, (bom_AmountSlice){ALL(stock)});
  EXPECT(stranded.kind == bom_StrandedListOrProblem_ok && stranded.ok.size == 1);

  bom_Stranded row = stranded.ok.data[0];
  EXPECT(row.part == STEEL_HANDLE && row.quantity == 700 && row.from == MARCH);
  bom_drop_StrandedList(&stranded.ok);
}

static bool is_pick(bom_Pick pick, int64_t lot, bool suits, int64_t quantity) {
  return pick.lot == lot && pick.suits == suits && pick.quantity == quantity;
}

static void test_an_order_from_lots(bom_Bom *bom) {
  bom_AmountSlice order = {&(bom_Amount){WARDROBE, 100}, 1};
  bom_Lot lots[] = {built_standard(DRAWER, 300, TODAY), unmarked(BED, 1), built_for(OSLO, DRAWER, 40, TODAY)};
  bom_PlanOrProblem plan = bom_Bom_needs_from_lots(bom, OSLO, MARCH, order, (bom_LotSlice){ALL(lots)});
  EXPECT(plan.kind == bom_PlanOrProblem_ok && is_need(plan.ok.needs.data[1], DRAWER, 40, 260));
  EXPECT(plan.ok.picks.size == 2 && plan.ok.picks.data[0].part == DRAWER);
  EXPECT(is_pick(plan.ok.picks.data[0], 0, false, 0) && is_pick(plan.ok.picks.data[1], 2, true, 40));
  bom_drop_Plan(&plan.ok);

  lots[1] = built_standard(99, 0, 270101);
  plan = bom_Bom_needs_from_lots(bom, OSLO, MARCH, order, (bom_LotSlice){ALL(lots)});
  EXPECT(plan.kind == bom_PlanOrProblem_failed && plan.failed.kind == bom_Problem_bad_date);
  EXPECT(plan.failed.bad_date == 270101);
}

static void test_shipments(bom_Bom *bom) {
  apply(bom, put(standard(DRAWER, 2, MARCH), ZINC_HANDLE, 1));
  bom_Amount wardrobes[] = {{WARDROBE, 10}}, beds[] = {{BED, 5}};
  bom_Shipment shipments[] = {{MARCH, {ALL(wardrobes)}}, {TODAY, {ALL(beds)}}, {MARCH, {NULL, 0}}};
  bom_ShipmentSlice order = {ALL(shipments)};
  bom_LotSlice lots = {(bom_Lot[]){built_standard(DRAWER, 4, TODAY), unmarked(SCREW, 100)}, 2};
  bom_ShipmentPlanListOrProblem plans = bom_Bom_needs_by_shipment(bom, OSAKA, order, lots);
  EXPECT(plans.kind == bom_ShipmentPlanListOrProblem_ok && plans.ok.size == 3);

  bom_ShipmentPlan first = plans.ok.data[0], second = plans.ok.data[1], empty = plans.ok.data[2];
  EXPECT(first.shipment == 1 && first.date == TODAY && is_need(first.plan.needs.data[3], STEEL_HANDLE, 0, 6));
  EXPECT(is_pick(first.plan.picks.data[0], 0, true, 4) && is_pick(first.plan.picks.data[1], 1, true, 48));
  EXPECT(second.shipment == 0 && second.date == MARCH && is_need(second.plan.needs.data[3], ZINC_HANDLE, 0, 30));
  EXPECT(is_pick(second.plan.picks.data[0], 0, false, 0) && is_pick(second.plan.picks.data[1], 1, true, 52));
  EXPECT(empty.shipment == 2 && empty.plan.needs.size == 0 && empty.plan.picks.size == 0);
  bom_drop_ShipmentPlanList(&plans.ok);

  plans = bom_Bom_needs_by_shipment(bom, OSAKA, (bom_ShipmentSlice){NULL, 0}, lots);
  EXPECT(plans.kind == bom_ShipmentPlanListOrProblem_ok && plans.ok.size == 0);
  bom_drop_ShipmentPlanList(&plans.ok);

  shipments[2].date = 20270229;
  plans = bom_Bom_needs_by_shipment(bom, OSAKA, order, lots);
  EXPECT(plans.kind == bom_ShipmentPlanListOrProblem_failed && plans.failed.kind == bom_Problem_bad_date);
  EXPECT(plans.failed.bad_date == 20270229);
}

static void test_stranded_lots(bom_Bom *bom) {
  bom_EditSlice change = {(bom_Edit[]){put(standard(DRAWER, 2, MARCH), ZINC_HANDLE, 1)}, 1};
  bom_Lot lots[] = {built_for(OSLO, DRAWER, 40, MARCH), built_standard(DRAWER, 300, MARCH)};
  bom_ImpactOrProblem impact = bom_Bom_lots_stranded_by(bom, change, TODAY, (bom_LotSlice){ALL(lots)});
  EXPECT(impact.kind == bom_ImpactOrProblem_ok && impact.ok.stranded.size == 1);

  bom_StrandedLot row = impact.ok.stranded.data[0];
  EXPECT(row.lot == 1 && row.part == DRAWER && row.quantity == 300 && row.from == MARCH);
  EXPECT(impact.ok.untrue_marks.size == 1 && impact.ok.untrue_marks.data[0] == 1);
  bom_drop_Impact(&impact.ok);

  lots[0].quantity = INT64_MAX;
  impact = bom_Bom_lots_stranded_by(bom, change, TODAY, (bom_LotSlice){ALL(lots)});
  EXPECT(impact.kind == bom_ImpactOrProblem_failed && impact.failed.kind == bom_Problem_too_large);
}

static void test_where_used(bom_Bom *bom) {
  bom_IntOrNone anyone = {.is_some = false}, osaka = {.is_some = true, .value = OSAKA};
  bom_IntListOrProblem found = bom_Bom_products_using(bom, BRASS_HANDLE, anyone, TODAY, bom_last_date);
  EXPECT(found.kind == bom_IntListOrProblem_ok && found.ok.size == 2);
  EXPECT(found.ok.data[0] == WARDROBE && found.ok.data[1] == BED);
  bom_drop_IntList(&found.ok);

  found = bom_Bom_products_using(bom, BRASS_HANDLE, osaka, TODAY, bom_last_date);
  EXPECT(found.kind == bom_IntListOrProblem_ok && found.ok.size == 0);
  bom_drop_IntList(&found.ok);
}

static void test_a_substitution(bom_Bom *bom) {
  bom_EditListOrProblem edits = bom_Bom_substitution(bom, BRASS_HANDLE, ZINC_HANDLE, MARCH);
  EXPECT(edits.kind == bom_EditListOrProblem_ok && edits.ok.size == 1);
  EXPECT(edits.ok.data[0].put.key.buyer.value == OSLO);
  EXPECT(edits.ok.data[0].put.content.component.quantity == 2);
  apply(bom, edits.ok.data[0]);
  bom_drop_EditList(&edits.ok);
}

static void test_removing_a_part(bom_Bom *bom) {
  bom_NothingOrProblem result = bom_Bom_remove_part(bom, STEEL_HANDLE);
  EXPECT(result.kind == bom_NothingOrProblem_failed && result.failed.kind == bom_Problem_named_by);
  EXPECT(result.failed.named_by == DRAWER);
  EXPECT(bom_Bom_remove_part(bom, ZINC_HANDLE).kind == bom_NothingOrProblem_ok);
}

int main(void) {
  Test *tests[] = {
      test_listing,
      test_mistyped_values_are_failures,
      test_a_loop_is_refused,
      test_a_move_past_another_entry_is_refused,
      test_an_order,
      test_stranded_stock,
      test_an_order_from_lots,
      test_shipments,
      test_stranded_lots,
      test_where_used,
      test_a_substitution,
      test_removing_a_part,
  };

  run_tests(ALL(tests), load_furniture);
}
