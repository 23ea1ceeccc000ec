// Runs the calls on lots on the owner's heaviest catalogs, with a lot of each product. It checks
// their answers, their time and the program's memory.
#include "tiers.h"

// The owner's limits.
enum { ORDER_SECONDS = 1, CHANGE_SECONDS = 10, MAX_MEGABYTES = 1000 };

// The catalogs that are built here number their products and their screw as tiers.h does. Each other
// kind of part starts from its own number.
enum { BOUGHT_PARTS = 10000 };
enum { SUBASSEMBLY = 10000, BOUGHT = 30000, LABEL = 40000, UNUSED = 50000, BAG };

static bom_Lot lots[PRODUCTS];

static void report_within(double max_seconds, const char *step) {
  EXPECT(report(step) < max_seconds);
  EXPECT(peak_megabytes() < MAX_MEGABYTES);
}

// Each shipment has the same 500 products, and the four of 1 March want more than their lots have.
static void many_shipments(const bom_Bom *bom) {
  static int64_t taken[PRODUCTS];
  bom_Amount ordered[500];
  bom_Shipment shipments[24];
  for (size_t i = 0; i < COUNT(ordered); i++) ordered[i] = (bom_Amount){(int64_t)i, 3};
  for (size_t i = 0; i < COUNT(shipments); i++) {
    shipments[i] = (bom_Shipment){i % 6 == 0 ? MARCH : any_day_from(2027), {ALL(ordered)}};
  }

  bom_ShipmentPlanListOrProblem plans =
      bom_Bom_needs_by_shipment(bom, 7, (bom_ShipmentSlice){ALL(shipments)}, (bom_LotSlice){ALL(lots)});
  EXPECT(plans.kind == bom_ShipmentPlanListOrProblem_ok && plans.ok.size == COUNT(shipments));
  for (size_t i = 0; i < plans.ok.size; i++) {
    bom_PickList picks = plans.ok.data[i].plan.picks;
    EXPECT(picks.size == COUNT(ordered));
    for (size_t j = 0; j < picks.size; j++) taken[picks.data[j].lot] += picks.data[j].quantity;
  }
  for (size_t i = 0; i < COUNT(ordered); i++) EXPECT(i % 100 == 0 ? taken[i] == 10 : taken[i] <= 10);
  bom_drop_ShipmentPlanList(&plans.ok);
  report("24 shipments of 500 products");
}

// Every product has a lot, since products have the most to compare, and few lots share a mark.
static void many_marks(bom_Bom *bom) {
  load_tiers(bom);
  edit_many_products(bom);

  static bom_Amount ordered[PRODUCTS];
  for (int64_t id = 0; id < PRODUCTS; id++) {
    lots[id] = id % 100 == 0 ? built_for(7, id, 10, MARCH) : built_for(below(BUYERS), id, 10, any_day_from(2027));
    ordered[id] = (bom_Amount){id, 500};
  }

  bom_LotSlice all_lots = {ALL(lots)};
  bom_PlanOrProblem plan = bom_Bom_needs_from_lots(bom, 7, MARCH, (bom_AmountSlice){ALL(ordered)}, all_lots);
  EXPECT(plan.kind == bom_PlanOrProblem_ok && plan.ok.picks.size == PRODUCTS);
  size_t suitable = 0;
  for (size_t i = 0; i < PRODUCTS; i++) {
    bom_Pick pick = plan.ok.picks.data[i];
    EXPECT((pick.suits || i % 100 != 0) && pick.quantity == (pick.suits ? 10 : 0));
    suitable += pick.suits;
  }
  EXPECT(suitable < PRODUCTS / 2);
  bom_drop_Plan(&plan.ok);
  report_within(ORDER_SECONDS, "an order for every product, from lots of many marks");

  // Every lot has the old screw, so each mark from March on becomes untrue.
  bom_EditList change = new_screws(bom);
  bom_ImpactOrProblem impact =
      bom_Bom_lots_stranded_by(bom, (bom_EditSlice){change.data, change.size}, TODAY, all_lots);
  EXPECT(impact.kind == bom_ImpactOrProblem_ok);
  size_t late = 0;
  for (size_t i = 0; i < PRODUCTS; i++) late += lots[i].mark.value.date >= MARCH;
  EXPECT(impact.ok.untrue_marks.size == late && impact.ok.stranded.size >= late);
  for (size_t i = 0; i < impact.ok.stranded.size; i++) EXPECT(impact.ok.stranded.data[i].from <= MARCH);
  bom_drop_Impact(&impact.ok);
  bom_drop_EditList(&change);
  report_within(CHANGE_SECONDS, "a change to the screw that's in everything");

  many_shipments(bom);
}

// Returns a number below the limit that isn't taken yet, and takes it.
static int64_t draw(bool *taken, int64_t limit) {
  int64_t number = below(limit);
  while (taken[number]) number = below(limit);
  taken[number] = true;
  return number;
}

static int64_t any_bought(void) { return BOUGHT + below(BOUGHT_PARTS); }
static int64_t buyer_of(bom_Lot lot) { return lot.mark.value.buyer.value; }

static void define_parts(int subassemblies, int labels) {
  for (int i = 0; i < PRODUCTS; i++) add(product(i));
  for (int i = 0; i < subassemblies; i++) add(made(SUBASSEMBLY + i));
  for (int i = 0; i < BOUGHT_PARTS; i++) add(bought(BOUGHT + i));
  for (int i = 0; i < labels; i++) add(bought(LABEL + i));
  add(bought(UNUSED));
}

// Orders 100 each of the first few products for today, from the first few lots.
static bom_Plan order(const bom_Bom *bom, int64_t buyer, size_t products, size_t lot_count) {
  static bom_Amount ordered[PRODUCTS];
  for (size_t i = 0; i < products; i++) ordered[i] = (bom_Amount){(int64_t)i, 100};
  bom_PlanOrProblem plan = bom_Bom_needs_from_lots(bom, buyer, TODAY, (bom_AmountSlice){ordered, products},
                                                   (bom_LotSlice){lots, lot_count});
  EXPECT(plan.kind == bom_PlanOrProblem_ok && plan.ok.picks.size == products);
  return plan.ok;
}

static void expect_pick(bom_Plan plan, int64_t id, bool suits) {
  bom_Pick pick = plan.picks.data[id];
  bom_Need need = plan.needs.data[id];
  EXPECT(pick.lot == id && pick.suits == suits && pick.quantity == (suits ? 10 : 0));
  EXPECT(need.part == id && need.shortfall == (suits ? 90 : 100));
}

static void expect_same_rows(bom_NeedList rows, bom_NeedList expected) {
  EXPECT(rows.size == expected.size);
  for (size_t i = 0; i < rows.size; i++) {
    bom_Need a = rows.data[i], b = expected.data[i];
    EXPECT(a.part == b.part && a.source == b.source && a.level == b.level);
    EXPECT(a.required == b.required && a.from_stock == b.from_stock && a.shortfall == b.shortfall);
  }
}

// The edits that were added would strand just the first few lots, from March, and leave every mark true.
static void expect_stranded(const bom_Bom *bom, size_t count) {
  bom_ImpactOrProblem impact = bom_Bom_lots_stranded_by(bom, take_edits(), TODAY, (bom_LotSlice){ALL(lots)});
  EXPECT(impact.kind == bom_ImpactOrProblem_ok);
  EXPECT(impact.ok.stranded.size == count && impact.ok.untrue_marks.size == 0);
  for (size_t i = 0; i < count; i++) {
    EXPECT(impact.ok.stranded.data[i].lot == (int64_t)i && impact.ok.stranded.data[i].from == MARCH);
  }
  bom_drop_Impact(&impact.ok);
}

static void add_product_with_a_past(int64_t id) {
  for (int line = 0; line < 40; line++) {
    add(put(standard(id, line, ALWAYS), 1 <= line && line <= 4 ? SUBASSEMBLY + below(500) : any_bought(), 1));
  }

  bool buyers[200] = {false}, days[3652] = {false};
  for (int i = 0; i < 30; i++) {
    int64_t buyer = draw(buyers, COUNT(buyers));
    add(put(variation(buyer, id, 0, ALWAYS), LABEL + buyer, 1));
    if (i == 0) lots[id] = built_for(buyer, id, 10, NEW_YEAR);
  }
  for (int i = 0; i < 50; i++) {
    int64_t line = 5 + below(35), date = day_of(2017, draw(days, COUNT(days)));
    add(put(standard(id, line, date), any_bought(), 1));
  }
}

static void years_of_changeovers(bom_Bom *bom) {
  define_parts(500, 200);
  for (int i = 0; i < 500; i++) {
    for (int line = 0; line < 6; line++) add(put(standard(SUBASSEMBLY + i, line, ALWAYS), any_bought(), 1));
  }
  for (int id = 0; id < PRODUCTS; id++) add_product_with_a_past(id);
  apply_all(bom);
  report("load 603,000 entries, with ten years of changeovers");

  int64_t buyer = buyer_of(lots[0]);
  bom_Plan plan = order(bom, buyer, 1, PRODUCTS), alone = order(bom, buyer, 1, 1);
  expect_pick(plan, 0, true);
  expect_same_rows(plan.needs, alone.needs);
  bom_drop_Plan(&plan);
  bom_drop_Plan(&alone);
  report_within(ORDER_SECONDS, "an order for one product");

  plan = order(bom, buyer, PRODUCTS, PRODUCTS);
  for (int id = 0; id < PRODUCTS; id++) expect_pick(plan, id, buyer_of(lots[id]) == buyer);
  bom_drop_Plan(&plan);
  report_within(ORDER_SECONDS, "an order for every product");

  add(put(standard(0, 5, MARCH), UNUSED, 1));
  expect_stranded(bom, 1);
  report_within(CHANGE_SECONDS, "a change to one product");

  for (int i = 0; i < 500; i++) add(put(standard(SUBASSEMBLY + i, 0, MARCH), UNUSED, 1));
  expect_stranded(bom, PRODUCTS);
  report_within(CHANGE_SECONDS, "a change to every subassembly");

  for (int id = 0; id < PRODUCTS; id++) add(put(standard(id, 5, MARCH), UNUSED, 1));
  expect_stranded(bom, PRODUCTS);
  report_within(CHANGE_SECONDS, "a change to every product");
}

// Every product and subassembly has the same bag. Buyers from 0 up to `labels` have their own in it.
static void load_shared_bag(bom_Bom *bom, int labels) {
  define_parts(5000, labels);
  add(made(BAG));
  add(bought(SCREW));
  add(put(standard(BAG, 0, ALWAYS), SCREW, 8));
  for (int buyer = 0; buyer < labels; buyer++) {
    add(put(variation(buyer, BAG, 1, any_day_from(2025)), LABEL + buyer, 1));
  }
  for (int id = 0; id < PRODUCTS; id++) {
    for (int line = 0; line < 11; line++) {
      add(put(standard(id, line, ALWAYS), line < 4 ? SUBASSEMBLY + below(5000) : any_bought(), 1));
      add(put(standard(SUBASSEMBLY + id, line, ALWAYS), any_bought(), 1));
    }
    add(put(standard(id, 11, ALWAYS), BAG, 1));
    add(put(standard(SUBASSEMBLY + id, 11, ALWAYS), BAG, 1));
    lots[id] = built_standard(id, 10, any_day_from(2025));
  }
  apply_all(bom);
}

static void a_label_for_each_buyer(bom_Bom *bom) {
  enum { LABELS = 1000, LABELED = 7, UNLABELED = LABELS };
  load_shared_bag(bom, LABELS);
  report("load 10,000 assemblies that share a bag with 1,000 labels");

  size_t sizes[] = {1, PRODUCTS};
  for (size_t i = 0; i < COUNT(sizes); i++) {
    bom_Plan plan = order(bom, UNLABELED, sizes[i], PRODUCTS);
    for (size_t id = 0; id < sizes[i]; id++) expect_pick(plan, (int64_t)id, true);
    bom_drop_Plan(&plan);
    report_within(ORDER_SECONDS, i == 0 ? "an order for one product" : "an order for every product");

    plan = order(bom, LABELED, sizes[i], PRODUCTS);
    for (size_t id = 0; id < sizes[i]; id++) expect_pick(plan, (int64_t)id, false);
    bom_drop_Plan(&plan);
    report_within(ORDER_SECONDS, "the same for a buyer with a label");
  }

  add(put(standard(0, 4, MARCH), UNUSED, 1));
  expect_stranded(bom, 1);
  report_within(CHANGE_SECONDS, "a change to one product");

  add(put(standard(BAG, 0, MARCH), SCREW, 10));
  expect_stranded(bom, PRODUCTS);
  report_within(CHANGE_SECONDS, "a change to the bag");
}

static void daily_shipments(bom_Bom *bom) {
  load_shared_bag(bom, 0);
  report("load the same without the labels");

  bom_Amount first = {0, 1};
  bom_Shipment days[365];
  bom_ShipmentSlice shipments = {ALL(days)};
  for (size_t rows = 0; rows <= 1; rows++) {
    for (size_t i = 0; i < COUNT(days); i++) days[i] = (bom_Shipment){day_of(2027, (int64_t)i), {&first, rows}};

    lots[PRODUCTS - 1].quantity = -1;
    bom_ShipmentPlanListOrProblem plans = bom_Bom_needs_by_shipment(bom, 1, shipments, (bom_LotSlice){ALL(lots)});
    EXPECT(plans.kind == bom_ShipmentPlanListOrProblem_failed && plans.failed.kind == bom_Problem_bad_quantity);

    lots[PRODUCTS - 1].quantity = 10;
    plans = bom_Bom_needs_by_shipment(bom, 1, shipments, (bom_LotSlice){ALL(lots)});
    EXPECT(plans.kind == bom_ShipmentPlanListOrProblem_ok && plans.ok.size == COUNT(days));
    for (size_t i = 0; i < COUNT(days); i++) {
      bom_Plan plan = plans.ok.data[i].plan;
      EXPECT(plans.ok.data[i].date == days[i].date && plan.picks.size == rows);
      if (rows == 0) {
        EXPECT(plan.needs.size == 0);
      } else {
        EXPECT(plan.picks.data[0].lot == 0 && plan.picks.data[0].suits);
        EXPECT(plan.picks.data[0].quantity == (i < 10 ? 1 : 0));
      }
    }
    bom_drop_ShipmentPlanList(&plans.ok);
    report_within(ORDER_SECONDS, rows == 0 ? "365 empty shipments" : "365 shipments of one product");
  }
}

int main(void) {
  Test *tests[] = {many_marks, years_of_changeovers, a_label_for_each_buyer, daily_shipments};
  run_tests(ALL(tests), NULL);
}
