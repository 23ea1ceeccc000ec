// Checks that the work of each call grows no faster than the bill. Work is counted in the bytes that
// the library asks for, since a clock would make the test depend on the machine.
#include "edits.h"
#include "expect.h"

// Every bill has these. Its other parts are numbered from 0.
enum { WARDROBE = -1, SCREW = -2, NEW_SCREW = -3 };
enum { ALWAYS = bom_first_date, SMALL = 256, LARGE = 4 * SMALL };

// Between those sizes, linear work grows 4 times and quadratic work 16 times.
enum { MAX_GROWTH = 6 };

static size_t bytes_asked;

static void *counted_resize(void *block, size_t size) {
  bytes_asked += size;
  return realloc(block, size);
}

static void *counted_allocate(size_t size) { return counted_resize(NULL, size); }

static void *counted_zeros(size_t size) {
  bytes_asked += size;
  return calloc(1, size);
}

static size_t work_since_last(void) {
  size_t work = bytes_asked;
  bytes_asked = 0;
  return work;
}

static bom_Edit edits[8 * LARGE];
static size_t edit_count;

static void add(bom_Edit edit) {
  EXPECT(edit_count < COUNT(edits));
  edits[edit_count++] = edit;
}

static int64_t day(int i) { return 20270101 + i / (12 * 28) * 10000 + i / 28 % 12 * 100 + i % 28; }

// Each level goes into the one above. It goes straight into the wardrobe too, from its own date.
static void dated_shortcuts(int size) {
  for (int i = 0; i < size; i++) add(made(i));
  for (int i = 0; i < size; i++) {
    add(put(standard(i, 0, ALWAYS), i == 0 ? SCREW : i - 1, 1));
    add(put(standard(WARDROBE, i, day(size - 1 - i)), i, 1));
  }
}

static const char *const calls[] = {
    "loading", "needs", "products_using", "substitution", "stranded_by", "refusing a loop",
};

// Makes each of those calls, checks its answer and records its work.
static void measure(int size, size_t *work) {
  edit_count = 0;
  add(product(WARDROBE));
  add(bought(SCREW));
  add(bought(NEW_SCREW));
  dated_shortcuts(size);

  bom_Bom bom;
  bom_Bom_new(&bom);
  EXPECT(bom_Bom_apply(&bom, (bom_EditSlice){edits, edit_count}).kind == bom_NothingOrProblem_ok);
  *work++ = work_since_last();

  bom_AmountSlice order = {&(bom_Amount){WARDROBE, 1}, 1}, stock = {&(bom_Amount){SCREW, 1}, 1};
  bom_NeedListOrProblem needs = bom_Bom_needs(&bom, 0, day(0), order, stock);
  EXPECT(needs.kind == bom_NeedListOrProblem_ok && needs.ok.data[needs.ok.size - 1].part == SCREW);
  *work++ = work_since_last();

  bom_IntOrNone anyone = {.is_some = false};
  bom_IntListOrProblem users = bom_Bom_products_using(&bom, SCREW, anyone, ALWAYS, bom_last_date);
  EXPECT(users.kind == bom_IntListOrProblem_ok && users.ok.size == 1 && users.ok.data[0] == WARDROBE);
  *work++ = work_since_last();

  bom_EditListOrProblem change = bom_Bom_substitution(&bom, SCREW, NEW_SCREW, day(9));
  EXPECT(change.kind == bom_EditListOrProblem_ok);
  *work++ = work_since_last();

  bom_EditSlice proposal = {change.ok.data, change.ok.size};
  bom_StrandedListOrProblem stranded = bom_Bom_stranded_by(&bom, proposal, day(0), stock);
  EXPECT(stranded.kind == bom_StrandedListOrProblem_ok && stranded.ok.size == 1);
  EXPECT(stranded.ok.data[0].from == day(9));
  *work++ = work_since_last();

  bom_Edit closing[] = {made(SCREW), put(standard(SCREW, 0, day(9)), WARDROBE, 1)};
  bom_NothingOrProblem refused = bom_Bom_apply(&bom, (bom_EditSlice){ALL(closing)});
  EXPECT(refused.kind == bom_NothingOrProblem_failed);
  EXPECT(refused.failed.kind == bom_Problem_contains_itself);
  *work++ = work_since_last();

  bom_drop_NeedList(&needs.ok);
  bom_drop_IntList(&users.ok);
  bom_drop_EditList(&change.ok);
  bom_drop_StrandedList(&stranded.ok);
  bom_drop_Bom(&bom);
}

static int count_slow_calls(void) {
  size_t small[COUNT(calls)], large[COUNT(calls)];
  measure(SMALL, small);
  measure(LARGE, large);

  int slow = 0;
  for (size_t i = 0; i < COUNT(calls); i++) {
    EXPECT(small[i] > 0);
    if (large[i] <= MAX_GROWTH * small[i]) continue;
    fprintf(stderr, "%s grew %zu times\n", calls[i], large[i] / small[i]);
    slow++;
  }
  return slow;
}

int main(void) {
  static const bom_Allocator counted = {
      .allocate = counted_allocate,
      .allocate_zeros = counted_zeros,
      .resize = counted_resize,
      .release = free,
  };
  bom_use_allocator(&counted);
  EXPECT(count_slow_calls() == 0);
}
