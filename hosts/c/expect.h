// Checks and runs the C tests in this folder.
#ifndef EXPECT_H
#define EXPECT_H

#include <stdio.h>
#include <stdlib.h>

#include "bom.h"

#define EXPECT(condition)                                             \
  do {                                                                \
    if (!(condition)) {                                               \
      fprintf(stderr, "%s:%d: %s\n", __FILE__, __LINE__, #condition); \
      exit(1);                                                        \
    }                                                                 \
  } while (0)

typedef void Test(bom_Bom *bom);

// Gives each test a new bill, which is empty unless there's a `load` to fill it.
static inline void run_tests(Test *const tests[], size_t count, Test *load) {
  for (size_t i = 0; i < count; i++) {
    bom_Bom bom;
    bom_Bom_new(&bom);
    if (load != NULL) load(&bom);
    tests[i](&bom);
    bom_drop_Bom(&bom);
  }
}

#endif
