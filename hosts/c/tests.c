// Tests the library through its C header, as the game would call it.

#include "blueprint.h"

#include <stdio.h>
#include <stdlib.h>
#include <string.h>

#define CHECK(condition)                                                      \
  do {                                                                        \
    if (!(condition)) {                                                       \
      fprintf(stderr, "%s:%d: failed: %s\n", __FILE__, __LINE__, #condition); \
      exit(1);                                                                \
    }                                                                         \
  } while (0)

static const blueprint_Limits no_limits = {.max_cells = INT64_MAX, .max_work = INT64_MAX};

static blueprint_PartOrNone part(uint32_t kind, blueprint_Facing facing) {
  return (blueprint_PartOrNone){.is_some = true, .value = {.kind = kind, .facing = facing}};
}

static blueprint_Bytes bytes_of(blueprint_Text text) {
  return (blueprint_Bytes){(const uint8_t *)text.data, text.size};
}

static blueprint_Bytes literal(const char *text) {
  return (blueprint_Bytes){(const uint8_t *)text, strlen(text)};
}

static blueprint_Refusal refusal(blueprint_Bytes pasted, blueprint_Limits limits) {
  blueprint_DecodedOrRefusal decoded = blueprint_decode(pasted, &limits);
  CHECK(decoded.kind == blueprint_DecodedOrRefusal_failed);
  return decoded.failed;
}

static void check_same(const blueprint_Building *a, const blueprint_Building *b) {
  CHECK(a->width == b->width && a->height == b->height);
  CHECK(a->cells.size == b->cells.size && a->wires.size == b->wires.size);
  for (size_t i = 0; i < a->cells.size; i++) {
    blueprint_PartOrNone x = a->cells.data[i], y = b->cells.data[i];
    CHECK(x.is_some == y.is_some);
    CHECK(!x.is_some || (x.value.kind == y.value.kind && x.value.facing == y.value.facing));
  }

  for (size_t i = 0; i < a->wires.size; i++) {
    CHECK(memcmp(&a->wires.data[i], &b->wires.data[i], sizeof(blueprint_Wire)) == 0);
  }
}

// Returns the building's code, having checked that it decodes to the same building.
static blueprint_Text round_trip(const blueprint_Building *building) {
  blueprint_TextOrFlaw code = blueprint_encode(building);
  CHECK(code.kind == blueprint_TextOrFlaw_ok);
  blueprint_DecodedOrRefusal decoded = blueprint_decode(bytes_of(code.ok), &no_limits);
  CHECK(decoded.kind == blueprint_DecodedOrRefusal_ok);
  check_same(building, &decoded.ok.building);
  blueprint_drop_Decoded(&decoded.ok);
  return code.ok;
}

static void test_small_building(void) {
  blueprint_PartOrNone cells[4] = {part(0, blueprint_Facing_west), {.is_some = false},
                                   part(UINT32_MAX, blueprint_Facing_south),
                                   part(0, blueprint_Facing_east)};
  blueprint_Wire wires[2] = {{.from = {1, 1}, .to = {0, 0}}, {.from = {0, 0}, .to = {0, 1}}};
  blueprint_Building building = {
      .width = 2, .height = 2, .cells = {cells, 4, 0}, .wires = {wires, 2, 0}};

  blueprint_Text code = round_trip(&building);
  blueprint_Bytes pasted = bytes_of(code);
  CHECK(refusal(pasted, (blueprint_Limits){.max_cells = 3, .max_work = INT64_MAX}) ==
        blueprint_Refusal_too_many_cells);
  CHECK(refusal(pasted, (blueprint_Limits){.max_cells = 4, .max_work = code.size}) ==
        blueprint_Refusal_too_much_work);
  pasted.size--;
  CHECK(refusal(pasted, no_limits) == blueprint_Refusal_damaged);
  blueprint_drop_Text(&code);

  wires[1].to = (blueprint_Point){.x = 1, .y = 0};
  blueprint_TextOrFlaw flawed = blueprint_encode(&building);
  CHECK(flawed.kind == blueprint_TextOrFlaw_failed);
  CHECK(flawed.failed.kind == blueprint_Flaw_loose_wire && flawed.failed.loose_wire == 1);
}

static void test_null_lists(void) {
  blueprint_Text code = round_trip(&(blueprint_Building){0});
  blueprint_drop_Text(&code);
  CHECK(refusal((blueprint_Bytes){NULL, 0}, no_limits) == blueprint_Refusal_not_a_code);
}

static void test_clipboard_that_is_not_utf8(void) {
  CHECK(refusal(literal("\xff\xfe"), no_limits) == blueprint_Refusal_not_a_code);
  CHECK(refusal(literal("BP1\xff\xfe\xff\xfe\xff\xfe\xff"), no_limits) == blueprint_Refusal_damaged);
}

int main(void) {
  test_small_building();
  test_null_lists();
  test_clipboard_that_is_not_utf8();
  puts("The C tests passed.");
}
