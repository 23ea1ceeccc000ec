#include <inttypes.h>
#include <stdio.h>

#include "edits.h"

enum { WARDROBE, DRAWER, HANDLE };
static const char *const names[] = {"wardrobe", "drawer", "handle"};

int main(void) {
  // Line 1 of a wardrobe holds 3 drawers, and line 1 of a drawer holds 2 handles.
  bom_Edit design[] = {
      product(WARDROBE), made(DRAWER), bought(HANDLE),
      put(standard(WARDROBE, 1, bom_first_date), DRAWER, 3),
      put(standard(DRAWER, 1, bom_first_date), HANDLE, 2),
  };
  bom_Bom bom;
  bom_Bom_new(&bom);
  if (bom_Bom_apply(&bom, (bom_EditSlice){ALL(design)}).kind != bom_NothingOrProblem_ok) return 1;

  // Buyer 1 orders 10 wardrobes for 1 March 2027, and 5 drawers are in stock.
  bom_Amount order[] = {{WARDROBE, 10}}, stock[] = {{DRAWER, 5}};
  bom_NeedListOrProblem needs =
      bom_Bom_needs(&bom, 1, 20270301, (bom_AmountSlice){ALL(order)}, (bom_AmountSlice){ALL(stock)});
  if (needs.kind != bom_NeedListOrProblem_ok) return 1;

  for (size_t i = 0; i < needs.ok.size; i++) {
    bom_Need need = needs.ok.data[i];
    printf("%s: take %" PRId64 " from stock, and %s %" PRId64 "\n", names[need.part], need.from_stock,
           need.source == bom_Source_made ? "make" : "buy", need.shortfall);
  }
  bom_drop_NeedList(&needs.ok);
  bom_drop_Bom(&bom);
}
