// Checks that the work of each call grows no faster than the bill. Work is counted in the bytes that
// the library asks for, since a clock would make the test depend on the machine.
#include "large.h"

// Every bill has these. Its other parts are numbered from 0.
enum { WARDROBE = -1, SCREW = -2, NEW_SCREW = -3 };
enum { SMALL = 256, LARGE = 4 * SMALL };

// Between those sizes, linear work grows 4 times and quadratic work 16 times.
enum { MAX_GROWTH = 6 };

static size_t bytes_asked;

static void *counted_resize(void *block, size_t size) {
  bytes_asked += size;
  return realloc(block, size);
}

static void *counted_allocate(size_t size) { return counted_resize(NULL, size); }

static void *counted_zeros(size_t size) {
  bytes_asked += size;
  return calloc(1, size);
}

static int64_t day(int i) { return day_of(2027, i); }

// A search can be fast for one order of the parts or dates and slow for another, so each is tried.
typedef enum { RISING, FALLING, SCATTERED, ORDERS } Order;
static const char *const orders[] = {"rising", "falling", "scattered"};

// The size is a power of two, so an odd stride meets each number once.
static int nth(Order order, int i, int size) {
  return order == RISING ? i : order == FALLING ? size - 1 - i : (i * 389 + size / 2) % size;
}

// Each level goes into the one above, from the screw up to the wardrobe.
static void nest(int size, Order listing) {
  for (int i = 0; i < size; i++) add(made(nth(listing, i, size)));
  for (int i = 0; i < size; i++) add(put(standard(i, 0, ALWAYS), i == 0 ? SCREW : i - 1, 1));
  add(put(standard(WARDROBE, 0, ALWAYS), size - 1, 1));
}

// Each level goes straight into the wardrobe too, from its own date.
static void shortcuts_to_the_top(int size, Order listing, Order dates) {
  nest(size, listing);
  for (int i = 0; i < size; i++) {
    int level = nth(listing, i, size);
    add(put(standard(WARDROBE, 1 + level, day(nth(dates, level, size))), level, 1));
  }
}

// Each level has a screw of its own too, from its own date, which is before the lowest level's.
static void shortcuts_to_the_bottom(int size, Order listing, Order dates) {
  nest(size, listing);
  add((bom_Edit){.kind = bom_Edit_reschedule, .reschedule = {standard(0, 0, ALWAYS), day(size)}});
  for (int i = 1; i < size; i++) add(put(standard(i, 1, day(nth(dates, i, size))), SCREW, 1));
}

// One buyer nests the same levels in an order of its own.
static void two_nestings(int size, Order listing, Order nesting) {
  nest(size, listing);
  int64_t component = SCREW;
  for (int i = 0; i <= size; i++) {
    int64_t assembly = i < size ? nth(nesting, i, size) : WARDROBE;
    add(put(variation(1, assembly, 0, ALWAYS), component, 1));
    component = assembly;
  }
}

// Every buyer has its own number of screws in the wardrobe.
static void many_buyers(int size, Order listing, Order dates) {
  add(put(standard(WARDROBE, 0, ALWAYS), NEW_SCREW, 1));
  for (int i = 0; i < size; i++) {
    int buyer = nth(listing, i, size);
    add(put(variation(buyer, WARDROBE, 0, day(nth(dates, buyer, size))), SCREW, 1 + buyer));
  }
}

// The wardrobe has a bag of screws on every other day, and loose screws on the rest.
static void many_changeovers(int size, Order listing, Order dates) {
  add(made(0));
  add(put(standard(0, 0, ALWAYS), SCREW, 8));
  for (int i = 0; i < size; i++) {
    int date = nth(dates, nth(listing, i, size), size);
    add(put(standard(WARDROBE, 0, day(date)), date % 2 == 0 ? 0 : SCREW, 1));
  }
}

// Every buyer has its own number of bags in the wardrobe, and of screws in a bag.
static void buyers_at_two_levels(int size, Order upper, Order lower) {
  add(made(0));
  for (int i = 0; i < size; i++) {
    add(put(variation(nth(upper, i, size), WARDROBE, 0, ALWAYS), 0, 1 + i));
    add(put(variation(nth(lower, i, size), 0, 0, ALWAYS), SCREW, 1 + i));
  }
}

// The same for every other day, each on a line of its own.
static void dates_at_two_levels(int size, Order upper, Order lower) {
  add(made(0));
  for (int i = 0; i < size; i++) {
    int bags = 2 * nth(upper, i, size), screws = 2 * nth(lower, i, size);
    add(put(standard(WARDROBE, i, day(bags)), 0, 1 + i));
    add(leave_out(standard(WARDROBE, i, day(bags + 1))));
    add(put(standard(0, i, day(screws)), SCREW, 1 + i));
    add(leave_out(standard(0, i, day(screws + 1))));
  }
}

// The wardrobe's lines, changeovers and buyers grow together. There are fewer of each, so that a call
// which multiplies them fails the test before it runs out of memory.
static void add_busy_wardrobe(int size, Order listing, Order dates, bool is_one_line_varied) {
  int count = size / 8;
  add(made(0));
  add(put(standard(0, 0, ALWAYS), SCREW, 8));
  add(put(standard(WARDROBE, count, ALWAYS), 0, 1));
  for (int id = 1; id <= 3 * count; id++) add(bought(id));
  for (int i = 0; i < count; i++) {
    int line = nth(listing, i, count);
    add(put(standard(WARDROBE, line, ALWAYS), 1 + 3 * line, 1));
    add(put(standard(WARDROBE, line, day(nth(dates, line, count))), 2 + 3 * line, 1));
    add(put(variation(line, WARDROBE, is_one_line_varied ? 0 : line, ALWAYS), 3 + 3 * line, 1));
  }
}

static void buyers_on_one_line(int size, Order listing, Order dates) {
  add_busy_wardrobe(size, listing, dates, true);
}

static void buyers_on_every_line(int size, Order listing, Order dates) {
  add_busy_wardrobe(size, listing, dates, false);
}

// The wardrobe has many drawers, which all have the same bag.
static void share_a_bag(int size, Order listing) {
  add(made(0));
  add(put(standard(0, 0, ALWAYS), SCREW, 8));
  for (int i = 0; i < size; i++) {
    int drawer = 1 + nth(listing, i, size);
    add(made(drawer));
    add(put(standard(drawer, 0, ALWAYS), 0, 1));
    add(put(standard(WARDROBE, drawer, ALWAYS), drawer, 1));
  }
}

// Every buyer but the one who orders has its own number of screws in that bag.
static void buyers_in_a_shared_part(int size, Order listing, Order dates) {
  share_a_bag(size, listing);
  for (int i = 0; i < size; i++) add(put(variation(1 + i, 0, 0, day(nth(dates, i, size))), SCREW, 9 + i));
}

// That bag has an extra screw on every other day.
static void dates_in_a_shared_part(int size, Order listing, Order dates) {
  share_a_bag(size, listing);
  for (int i = 0; i < size; i++) {
    int date = nth(dates, i, size);
    add(put(standard(0, 0, day(date)), SCREW, 8 + date % 2));
  }
}

typedef struct {
  const char *name;
  void (*build)(int size, Order listing, Order other);
} Shape;

static const Shape shapes[] = {
    {"shortcuts to the top", shortcuts_to_the_top},
    {"shortcuts to the bottom", shortcuts_to_the_bottom},
    {"two nestings", two_nestings},
    {"many buyers", many_buyers},
    {"many changeovers", many_changeovers},
    {"buyers at two levels", buyers_at_two_levels},
    {"dates at two levels", dates_at_two_levels},
    {"changeovers, and buyers on one line", buyers_on_one_line},
    {"changeovers, and buyers on every line", buyers_on_every_line},
    {"buyers in a shared part", buyers_in_a_shared_part},
    {"dates in a shared part", dates_in_a_shared_part},
};

// One bill under test, with the answers that later calls use.
typedef struct {
  bom_Bom bom;
  int size;
  size_t row_count;
  bom_EditList new_screws;
} Trial;

static const bom_Amount wardrobe = {WARDROBE, 1}, screw = {SCREW, 1};
static const bom_AmountSlice one_wardrobe = {&wardrobe, 1}, one_screw = {&screw, 1};

static bom_EditSlice proposal(const Trial *trial) {
  return (bom_EditSlice){trial->new_screws.data, trial->new_screws.size};
}

// A wardrobe that suits an order for the last day, and a screw. The slice is good until the next call.
static bom_LotSlice two_lots(const Trial *trial) {
  static bom_Lot lots[2];
  lots[0] = built_for(0, WARDROBE, 1, day(trial->size));
  lots[1] = unmarked(SCREW, 1);
  return (bom_LotSlice){ALL(lots)};
}

static void load(Trial *trial) {
  bom_Bom_new(&trial->bom);
  apply_all(&trial->bom);
}

static void order_from_stock(Trial *trial) {
  bom_NeedListOrProblem needs = bom_Bom_needs(&trial->bom, 0, day(trial->size), one_wardrobe, one_screw);
  EXPECT(needs.kind == bom_NeedListOrProblem_ok && needs.ok.data[needs.ok.size - 1].part == SCREW);
  trial->row_count = needs.ok.size;
  bom_drop_NeedList(&needs.ok);
}

static void find_products(Trial *trial) {
  bom_IntOrNone anyone = {.is_some = false};
  bom_IntListOrProblem users = bom_Bom_products_using(&trial->bom, SCREW, anyone, ALWAYS, bom_last_date);
  EXPECT(users.kind == bom_IntListOrProblem_ok && users.ok.size == 1 && users.ok.data[0] == WARDROBE);
  bom_drop_IntList(&users.ok);
}

static void propose_new_screws(Trial *trial) {
  bom_EditListOrProblem change = bom_Bom_substitution(&trial->bom, SCREW, NEW_SCREW, day(9));
  EXPECT(change.kind == bom_EditListOrProblem_ok);
  trial->new_screws = change.ok;
}

static void find_stranded_stock(Trial *trial) {
  bom_StrandedListOrProblem stranded = bom_Bom_stranded_by(&trial->bom, proposal(trial), day(0), one_screw);
  EXPECT(stranded.kind == bom_StrandedListOrProblem_ok && stranded.ok.size == 1);
  EXPECT(stranded.ok.data[0].from == day(9));
  bom_drop_StrandedList(&stranded.ok);
}

static void order_from_lots(Trial *trial) {
  bom_PlanOrProblem plan = bom_Bom_needs_from_lots(&trial->bom, 0, day(trial->size), one_wardrobe, two_lots(trial));
  EXPECT(plan.kind == bom_PlanOrProblem_ok && plan.ok.needs.size == 1);
  bom_drop_Plan(&plan.ok);
}

static void ship_two_wardrobes(Trial *trial) {
  bom_Shipment shipment = {day(trial->size), one_wardrobe}, both[] = {shipment, shipment};
  bom_ShipmentPlanListOrProblem plans =
      bom_Bom_needs_by_shipment(&trial->bom, 0, (bom_ShipmentSlice){ALL(both)}, two_lots(trial));
  EXPECT(plans.kind == bom_ShipmentPlanListOrProblem_ok && plans.ok.data[0].plan.needs.size == 1);
  EXPECT(plans.ok.data[1].plan.needs.size == trial->row_count);
  bom_drop_ShipmentPlanList(&plans.ok);
}

// The shipments and the lots grow with the bill, but each shipment needs one lot or none.
static void ship_screws(Trial *trial) {
  static bom_Shipment days[LARGE];
  static bom_Lot lots[LARGE];
  for (int i = 0; i < trial->size; i++) {
    days[i] = (bom_Shipment){day(i), {&screw, (size_t)i % 2}};
    lots[i] = built_for(0, SCREW + i, 1, day(i));
  }

  size_t size = (size_t)trial->size;
  bom_ShipmentPlanListOrProblem plans =
      bom_Bom_needs_by_shipment(&trial->bom, 0, (bom_ShipmentSlice){days, size}, (bom_LotSlice){lots, size});
  EXPECT(plans.kind == bom_ShipmentPlanListOrProblem_ok && plans.ok.size == size);
  for (size_t i = 0; i < plans.ok.size; i++) EXPECT(plans.ok.data[i].plan.picks.size == i % 2);
  bom_drop_ShipmentPlanList(&plans.ok);
}

static void find_stranded_lots(Trial *trial) {
  bom_ImpactOrProblem impact = bom_Bom_lots_stranded_by(&trial->bom, proposal(trial), day(0), two_lots(trial));
  EXPECT(impact.kind == bom_ImpactOrProblem_ok && impact.ok.untrue_marks.size == 1);
  bom_drop_Impact(&impact.ok);
}

static void close_a_loop(Trial *trial) {
  bom_Edit closing[] = {made(SCREW), put(standard(SCREW, 0, day(9)), WARDROBE, 1)};
  bom_NothingOrProblem refused = bom_Bom_apply(&trial->bom, (bom_EditSlice){ALL(closing)});
  EXPECT(refused.kind == bom_NothingOrProblem_failed);
  EXPECT(refused.failed.kind == bom_Problem_contains_itself);
}

typedef struct {
  const char *name;
  void (*make)(Trial *trial);
} Call;

// These are made in turn on one bill, and each checks its answer.
static const Call calls[] = {
    {"loading", load},
    {"needs", order_from_stock},
    {"products_using", find_products},
    {"substitution", propose_new_screws},
    {"stranded_by", find_stranded_stock},
    {"needs_from_lots", order_from_lots},
    {"two shipments from lots", ship_two_wardrobes},
    {"shipments that need few of the lots", ship_screws},
    {"lots_stranded_by", find_stranded_lots},
    {"refusing a loop", close_a_loop},
};

// Records the work of each call on one bill.
static void measure(Shape shape, int size, Order listing, Order other, size_t work[COUNT(calls)]) {
  add(product(WARDROBE));
  add(bought(SCREW));
  add(bought(NEW_SCREW));
  shape.build(size, listing, other);

  Trial trial = {.size = size};
  for (size_t i = 0; i < COUNT(calls); i++) {
    bytes_asked = 0;
    calls[i].make(&trial);
    work[i] = bytes_asked;
  }
  bom_drop_EditList(&trial.new_screws);
  bom_drop_Bom(&trial.bom);
}

static int count_slow_calls(Shape shape, Order listing, Order other) {
  size_t small[COUNT(calls)], large[COUNT(calls)];
  measure(shape, SMALL, listing, other, small);
  measure(shape, LARGE, listing, other, large);

  int slow = 0;
  for (size_t i = 0; i < COUNT(calls); i++) {
    EXPECT(small[i] > 0);
    if (large[i] <= MAX_GROWTH * small[i]) continue;
    fprintf(stderr, "%s, %s and %s: %s grew %zu times\n", shape.name, orders[listing], orders[other],
            calls[i].name, large[i] / small[i]);
    slow++;
  }
  return slow;
}

int main(void) {
  static const bom_Allocator counted = {
      .allocate = counted_allocate,
      .allocate_zeros = counted_zeros,
      .resize = counted_resize,
      .release = free,
  };
  bom_use_allocator(&counted);

  int slow = 0;
  for (size_t i = 0; i < COUNT(shapes); i++) {
    for (Order listing = 0; listing < ORDERS; listing++) {
      for (Order other = 0; other < ORDERS; other++) slow += count_slow_calls(shapes[i], listing, other);
    }
  }
  EXPECT(slow == 0);
}
