// Short ways to write the library's edits and lots, for the C programs in this folder.
#ifndef EDITS_H
#define EDITS_H

#include "bom.h"

#define COUNT(array) (sizeof(array) / sizeof *(array))

// An array and its size, for a slice's initializer.
#define ALL(array) array, COUNT(array)

static inline bom_Edit define_part(int64_t id, bom_Source source, bool is_product) {
  return (bom_Edit){.kind = bom_Edit_define,
                    .define = {.id = id, .source = source, .is_product = is_product}};
}

static inline bom_Edit product(int64_t id) { return define_part(id, bom_Source_made, true); }
static inline bom_Edit made(int64_t id) { return define_part(id, bom_Source_made, false); }
static inline bom_Edit bought(int64_t id) { return define_part(id, bom_Source_bought, false); }

// The key of an entry in the standard design.
static inline bom_EntryKey standard(int64_t assembly, int64_t line, int64_t from) {
  return (bom_EntryKey){.assembly = assembly, .line = line, .from = from};
}

// The key of an entry in one buyer's variation.
static inline bom_EntryKey variation(int64_t buyer, int64_t assembly, int64_t line, int64_t from) {
  bom_EntryKey key = standard(assembly, line, from);
  key.buyer = (bom_IntOrNone){.is_some = true, .value = buyer};
  return key;
}

static inline bom_Edit put(bom_EntryKey key, int64_t part, int64_t quantity) {
  bom_Content content = {.kind = bom_Content_component,
                         .component = {.part = part, .quantity = quantity}};
  return (bom_Edit){.kind = bom_Edit_put, .put = {.key = key, .content = content}};
}

static inline bom_Edit leave_out(bom_EntryKey key) {
  bom_Content content = {.kind = bom_Content_nothing};
  return (bom_Edit){.kind = bom_Edit_put, .put = {.key = key, .content = content}};
}

static inline bom_Lot unmarked(int64_t part, int64_t quantity) {
  return (bom_Lot){.part = part, .quantity = quantity};
}

// A lot that was built to the standard design of a date.
static inline bom_Lot built_standard(int64_t part, int64_t quantity, int64_t date) {
  bom_MarkOrNone mark = {.is_some = true, .value = {.date = date}};
  return (bom_Lot){.part = part, .quantity = quantity, .mark = mark};
}

// A lot that was built to one buyer's design of a date.
static inline bom_Lot built_for(int64_t buyer, int64_t part, int64_t quantity, int64_t date) {
  bom_Lot lot = built_standard(part, quantity, date);
  lot.mark.value.buyer = (bom_IntOrNone){.is_some = true, .value = buyer};
  return lot;
}

#endif
