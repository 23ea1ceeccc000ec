// Builds large catalogs and measures the calls on them, for the C tests in this folder.
#ifndef LARGE_H
#define LARGE_H

#include <sys/resource.h>
#include <time.h>

#include "edits.h"
#include "expect.h"

enum { ALWAYS = bom_first_date, NEW_YEAR = 20270101, TODAY = 20270108, MARCH = 20270301 };

static bom_Edit edits[700000];
static size_t edit_count;

static inline void add(bom_Edit edit) {
  EXPECT(edit_count < COUNT(edits));
  edits[edit_count++] = edit;
}

// The slice is good until the next `add`.
static inline bom_EditSlice take_edits(void) {
  bom_EditSlice all = {edits, edit_count};
  edit_count = 0;
  return all;
}

static inline void apply_all(bom_Bom *bom) {
  EXPECT(bom_Bom_apply(bom, take_edits()).kind == bom_NothingOrProblem_ok);
}

static inline int64_t below(int64_t limit) {
  static uint64_t state = 1;
  state = state * 6364136223846793005u + 1442695040888963407u;
  return (int64_t)(state >> 33) % limit;
}

// Returns the date that's so many days after a year begins.
static inline int64_t day_of(int year, int64_t days) {
  struct tm date = {.tm_year = year - 1900, .tm_mday = 1 + (int)days};
  timegm(&date);
  return (date.tm_year + 1900) * 10000 + (date.tm_mon + 1) * 100 + date.tm_mday;
}

// Returns a date in this year or the next.
static inline int64_t any_day_from(int year) { return day_of(year, below(730)); }

static inline long peak_megabytes(void) {
  struct rusage usage;
  EXPECT(getrusage(RUSAGE_SELF, &usage) == 0);
#ifdef __APPLE__
  return usage.ru_maxrss / 1000000;
#else
  return usage.ru_maxrss * 1024 / 1000000;
#endif
}

// Prints and returns the processor's time since the last report, which leaves out other programs.
static inline double report(const char *step) {
  static clock_t last;
  clock_t now = clock();
  double seconds = (double)(now - last) / CLOCKS_PER_SEC;
  printf("%8.1f ms %5ld MB  %s\n", 1000 * seconds, peak_megabytes(), step);
  last = now;
  return seconds;
}

#endif
