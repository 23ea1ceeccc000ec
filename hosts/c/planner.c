// A small planning program. It keeps the names, the stock and the order, and asks the library what
// the order needs, which lots to pick, where a part is used and what a design change would strand.
#include <inttypes.h>
#include <stdio.h>
#include <stdlib.h>

#include "edits.h"

enum { WARDROBE, BED, DRAWER, SCREW_BAG, PANEL, SCREW, STEEL_HANDLE, ZINC_HANDLE, BRASS_HANDLE };
static const char *const names[] = {"wardrobe", "bed",          "drawer",      "screw bag",   "panel",
                                    "screw",    "steel handle", "zinc handle", "brass handle"};

enum { OSLO = 1, OSAKA };
enum { ALWAYS = bom_first_date, TODAY = 20270107, FEBRUARY = 20270201, MARCH = 20270301 };

static const bom_Amount stock[] = {
    {DRAWER, 15}, {SCREW_BAG, 5}, {SCREW, 100}, {STEEL_HANDLE, 700}, {BRASS_HANDLE, 20},
};

// A failure owns no memory, so only a call's `ok` has to be dropped.
static void give_up(bom_Problem problem) {
  fprintf(stderr, "Refused, with problem %d of bom.h\n", problem.kind);
  exit(1);
}

static void apply(bom_Bom *bom, bom_EditSlice edits) {
  bom_NothingOrProblem result = bom_Bom_apply(bom, edits);
  if (result.kind == bom_NothingOrProblem_failed) give_up(result.failed);
}

static void load_design(bom_Bom *bom) {
  bom_Edit edits[] = {
      product(WARDROBE), product(BED), made(DRAWER), made(SCREW_BAG), bought(PANEL), bought(SCREW),
      bought(STEEL_HANDLE), bought(ZINC_HANDLE), bought(BRASS_HANDLE),
      put(standard(WARDROBE, 1, ALWAYS), PANEL, 5),
      put(standard(WARDROBE, 2, ALWAYS), DRAWER, 3),
      put(standard(WARDROBE, 3, ALWAYS), SCREW_BAG, 2),
      put(standard(BED, 1, ALWAYS), PANEL, 4),
      put(standard(BED, 2, ALWAYS), DRAWER, 2),
      put(standard(DRAWER, 1, ALWAYS), PANEL, 1),
      put(standard(DRAWER, 2, ALWAYS), SCREW_BAG, 1),
      put(standard(DRAWER, 3, ALWAYS), STEEL_HANDLE, 1),
      put(variation(OSLO, DRAWER, 3, ALWAYS), BRASS_HANDLE, 2),
      put(standard(SCREW_BAG, 1, ALWAYS), SCREW, 8),
  };
  apply(bom, (bom_EditSlice){ALL(edits)});
}

static void print_rows(bom_NeedList needs) {
  printf("  level  part          required  from stock\n");
  for (size_t i = 0; i < needs.size; i++) {
    bom_Need need = needs.data[i];
    printf("  %5" PRId64 "  %-12s  %8" PRId64 "  %10" PRId64, need.level, names[need.part],
           need.required, need.from_stock);
    if (need.shortfall > 0) {
      printf("  %s %" PRId64, need.source == bom_Source_made ? "make" : "buy", need.shortfall);
    }
    printf("\n");
  }
}

static void print_needs(const bom_Bom *bom, int64_t buyer, int64_t date, bom_AmountSlice order) {
  bom_NeedListOrProblem needs = bom_Bom_needs(bom, buyer, date, order, (bom_AmountSlice){ALL(stock)});
  if (needs.kind == bom_NeedListOrProblem_failed) give_up(needs.failed);

  print_rows(needs.ok);
  bom_drop_NeedList(&needs.ok);
}

static void print_picks(bom_PickList picks) {
  for (size_t i = 0; i < picks.size; i++) {
    bom_Pick pick = picks.data[i];
    printf("  lot %" PRId64 ": take %" PRId64 " x %s%s\n", pick.lot, pick.quantity, names[pick.part],
           pick.suits ? "" : ", as it doesn't suit");
  }
}

static void print_plan(const bom_Bom *bom, int64_t buyer, bom_AmountSlice order, bom_LotSlice lots) {
  bom_PlanOrProblem plan = bom_Bom_needs_from_lots(bom, buyer, TODAY, order, lots);
  if (plan.kind == bom_PlanOrProblem_failed) give_up(plan.failed);

  print_rows(plan.ok.needs);
  print_picks(plan.ok.picks);
  bom_drop_Plan(&plan.ok);
}

static void print_shipments(const bom_Bom *bom, int64_t buyer, bom_ShipmentSlice order, bom_LotSlice lots) {
  bom_ShipmentPlanListOrProblem plans = bom_Bom_needs_by_shipment(bom, buyer, order, lots);
  if (plans.kind == bom_ShipmentPlanListOrProblem_failed) give_up(plans.failed);

  for (size_t i = 0; i < plans.ok.size; i++) {
    bom_ShipmentPlan row = plans.ok.data[i];
    printf("Shipment %" PRId64 ", on %" PRId64 ":\n", row.shipment, row.date);
    print_rows(row.plan.needs);
    print_picks(row.plan.picks);
  }
  bom_drop_ShipmentPlanList(&plans.ok);
}

static void print_impact(const bom_Bom *bom, bom_Edit change, bom_LotSlice lots) {
  bom_ImpactOrProblem impact = bom_Bom_lots_stranded_by(bom, (bom_EditSlice){&change, 1}, TODAY, lots);
  if (impact.kind == bom_ImpactOrProblem_failed) give_up(impact.failed);

  for (size_t i = 0; i < impact.ok.stranded.size; i++) {
    bom_StrandedLot row = impact.ok.stranded.data[i];
    printf("  lot %" PRId64 ": %" PRId64 " x %s stranded, from %" PRId64 "\n", row.lot, row.quantity,
           names[row.part], row.from);
  }
  for (size_t i = 0; i < impact.ok.untrue_marks.size; i++) {
    printf("  lot %" PRId64 ": its mark would have to be corrected\n", impact.ok.untrue_marks.data[i]);
  }
  bom_drop_Impact(&impact.ok);
}

static void print_products_using(const bom_Bom *bom, int64_t part) {
  bom_IntOrNone any_buyer = {.is_some = false};
  bom_IntListOrProblem found = bom_Bom_products_using(bom, part, any_buyer, TODAY, bom_last_date);
  if (found.kind == bom_IntListOrProblem_failed) give_up(found.failed);

  for (size_t i = 0; i < found.ok.size; i++) printf("  %s\n", names[found.ok.data[i]]);
  bom_drop_IntList(&found.ok);
}

// Shows what a changeover would strand, and then makes it.
static void change_over(bom_Bom *bom, int64_t old_part, int64_t new_part, int64_t date) {
  bom_EditListOrProblem edits = bom_Bom_substitution(bom, old_part, new_part, date);
  if (edits.kind == bom_EditListOrProblem_failed) give_up(edits.failed);

  bom_EditSlice change = {edits.ok.data, edits.ok.size};
  bom_StrandedListOrProblem stranded = bom_Bom_stranded_by(bom, change, TODAY, (bom_AmountSlice){ALL(stock)});
  if (stranded.kind == bom_StrandedListOrProblem_failed) give_up(stranded.failed);

  for (size_t i = 0; i < stranded.ok.size; i++) {
    bom_Stranded row = stranded.ok.data[i];
    printf("  %" PRId64 " x %s, from %" PRId64 "\n", row.quantity, names[row.part], row.from);
  }
  bom_drop_StrandedList(&stranded.ok);

  apply(bom, change);
  bom_drop_EditList(&edits.ok);
}

int main(void) {
  bom_Bom bom;
  bom_Bom_new(&bom);
  load_design(&bom);

  printf("Oslo orders 10 wardrobes and 5 beds, for today:\n");
  bom_Amount order[] = {{WARDROBE, 10}, {BED, 5}};
  print_needs(&bom, OSLO, TODAY, (bom_AmountSlice){ALL(order)});

  bom_Lot lots[] = {
      built_standard(DRAWER, 300, TODAY),
      built_for(OSLO, DRAWER, 25, TODAY),
      built_for(OSAKA, WARDROBE, 5, MARCH),
      unmarked(SCREW, 100),
  };
  printf("\nThe same order, from lots that are marked with their designs:\n");
  print_plan(&bom, OSLO, (bom_AmountSlice){ALL(order)}, (bom_LotSlice){ALL(lots)});

  printf("\nWhat zinc handles from 1 March would do to those lots:\n");
  print_impact(&bom, put(standard(DRAWER, 3, MARCH), ZINC_HANDLE, 1), (bom_LotSlice){ALL(lots)});

  printf("\nProducts with a steel handle:\n");
  print_products_using(&bom, STEEL_HANDLE);

  printf("\nStranded by changing to zinc handles on 1 March:\n");
  change_over(&bom, STEEL_HANDLE, ZINC_HANDLE, MARCH);
  lots[2].mark.value.date = TODAY;  // Those wardrobes have steel handles, so their mark has to be corrected.

  printf("\nOsaka orders the same, for 1 March:\n");
  print_needs(&bom, OSAKA, MARCH, (bom_AmountSlice){ALL(order)});

  printf("\nOsaka orders 200 wardrobes from the lots, half for February and half for March:\n");
  bom_Amount half[] = {{WARDROBE, 100}};
  bom_Shipment shipments[] = {{FEBRUARY, {ALL(half)}}, {MARCH, {ALL(half)}}};
  print_shipments(&bom, OSAKA, (bom_ShipmentSlice){ALL(shipments)}, (bom_LotSlice){ALL(lots)});

  bom_drop_Bom(&bom);
}
