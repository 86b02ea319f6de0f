// Tests the library through its C header, as the game would call it.

#include "checks.h"
#include "grids.h"

#include <pthread.h>
#include <signal.h>
#include <sys/resource.h>
#include <sys/wait.h>
#include <unistd.h>

static const blueprint_Limits no_limits = {.max_cells = INT64_MAX, .max_work = INT64_MAX};

static blueprint_PartOrNone part(uint32_t kind, blueprint_Facing facing) {
  return (blueprint_PartOrNone){.is_some = true, .value = {.kind = kind, .facing = facing}};
}

static blueprint_Bytes literal(const char *text) {
  return (blueprint_Bytes){(const uint8_t *)text, strlen(text)};
}

static blueprint_Refusal refusal(blueprint_Bytes pasted, blueprint_Limits limits) {
  blueprint_DecodedOrRefusal decoded = blueprint_decode(pasted, &limits);
  CHECK(decoded.kind == blueprint_DecodedOrRefusal_failed);
  return decoded.failed;
}

// Returns the building's code, having checked that it decodes to the same building.
static blueprint_Text round_trip(const blueprint_Building *building) {
  blueprint_TextOrFlaw code = blueprint_encode(building);
  CHECK(code.kind == blueprint_TextOrFlaw_ok);
  blueprint_DecodedOrRefusal decoded = blueprint_decode(bytes_of(code.ok), &no_limits);
  CHECK(decoded.kind == blueprint_DecodedOrRefusal_ok);
  check_same(building, &decoded.ok.building);
  blueprint_drop_Decoded(&decoded.ok);
  return code.ok;
}

static void test_small_building(void) {
  blueprint_PartOrNone cells[4] = {part(0, blueprint_Facing_west), {.is_some = false},
                                   part(UINT32_MAX, blueprint_Facing_south),
                                   part(0, blueprint_Facing_east)};
  blueprint_Wire wires[2] = {{.from = {1, 1}, .to = {0, 0}}, {.from = {0, 0}, .to = {0, 1}}};
  blueprint_Building building = {
      .width = 2, .height = 2, .cells = {cells, 4, 0}, .wires = {wires, 2, 0}};

  blueprint_Text code = round_trip(&building);
  blueprint_Bytes pasted = bytes_of(code);
  CHECK(refusal(pasted, (blueprint_Limits){.max_cells = 3, .max_work = INT64_MAX}) ==
        blueprint_Refusal_too_many_cells);
  CHECK(refusal(pasted, (blueprint_Limits){.max_cells = 4, .max_work = code.size}) ==
        blueprint_Refusal_too_much_work);
  pasted.size--;
  CHECK(refusal(pasted, no_limits) == blueprint_Refusal_damaged);
  blueprint_drop_Text(&code);

  wires[1].to = (blueprint_Point){.x = 1, .y = 0};
  blueprint_TextOrFlaw flawed = blueprint_encode(&building);
  CHECK(flawed.kind == blueprint_TextOrFlaw_failed);
  CHECK(flawed.failed.kind == blueprint_Flaw_loose_wire && flawed.failed.loose_wire == 1);
}

static const char barracks[] = "BP1Phn2KF2h1NaaaaldJBdrqvhb3xcjqtfirl1gcftcg3lcezd1Tkvn1kch2jcocb1kc"
                               "b2ji1Hm3occcplfjaXuhPad3X4M4N6Bb6dbEjFyg";

// A chat with the barracks' four pieces from last to first, a damaged word, and piece 2 of 2.
static blueprint_Bytes sample_chat(void) {
  static char chat[512];
  blueprint_TextListOrRefusal four = blueprint_split(literal(barracks), 64);
  blueprint_TextListOrRefusal two = blueprint_split(literal(barracks), 107);
  CHECK(four.kind == blueprint_TextListOrRefusal_ok && four.ok.size == 4);
  CHECK(two.kind == blueprint_TextListOrRefusal_ok && two.ok.size == 2);
  CHECK(refusal(bytes_of(two.ok.data[0]), no_limits) == blueprint_Refusal_only_a_piece);

  char *end = chat;
  for (int i = 3; i >= 0; i--) {
    end += sprintf(end, "%.*s\xff", (int)four.ok.data[i].size, four.ok.data[i].data);
  }

  sprintf(end, "BP1 `%.*s`", (int)two.ok.data[1].size, two.ok.data[1].data);
  blueprint_drop_TextList(&four.ok);
  blueprint_drop_TextList(&two.ok);
  return literal(chat);
}

static void test_splitting_and_gathering(void) {
  blueprint_GatheredOrRefusal gathered = blueprint_gather(sample_chat(), INT64_MAX);
  CHECK(gathered.kind == blueprint_GatheredOrRefusal_ok);
  CHECK(gathered.ok.entries.size == 2 && gathered.ok.damaged_words == 1);

  blueprint_Entry whole = gathered.ok.entries.data[0], half = gathered.ok.entries.data[1];
  CHECK(whole.kind == blueprint_Entry_code && whole.code.size == strlen(barracks));
  CHECK(memcmp(whole.code.data, barracks, whole.code.size) == 0);
  CHECK(half.kind == blueprint_Entry_unfinished && half.unfinished.count == 2);
  CHECK(half.unfinished.missing.size == 1);
  CHECK(half.unfinished.missing.data[0].first == 1 && half.unfinished.missing.data[0].last == 1);
  blueprint_drop_Gathered(&gathered.ok);

  blueprint_TextListOrRefusal messages = blueprint_split(literal(barracks), 63);
  CHECK(messages.kind == blueprint_TextListOrRefusal_failed);
  CHECK(messages.failed == blueprint_Refusal_limit_too_low);
}

static void test_browsing(void) {
  blueprint_BrowsedOrRefusal browsed = blueprint_browse(sample_chat(), &no_limits);
  CHECK(browsed.kind == blueprint_BrowsedOrRefusal_ok);
  CHECK(browsed.ok.entries.size == 2 && browsed.ok.damaged_words == 1);

  blueprint_BrowsedEntry whole = browsed.ok.entries.data[0], half = browsed.ok.entries.data[1];
  CHECK(whole.entry.kind == blueprint_Entry_code && whole.entry.code.size == strlen(barracks));
  CHECK(whole.contents.kind == blueprint_Contents_summary);
  CHECK(half.entry.kind == blueprint_Entry_unfinished);
  CHECK(half.contents.kind == blueprint_Contents_no_code);

  blueprint_Summary summary = whole.contents.summary;
  CHECK(summary.width == 41 && summary.height == 7 && summary.wire_count == 3);
  CHECK(summary.parts.size == 10);
  CHECK(summary.parts.data[0].kind == 35 && summary.parts.data[0].count == 135);
  blueprint_drop_Browsed(&browsed.ok);

  browsed = blueprint_browse(literal(barracks), &(blueprint_Limits){286, INT64_MAX});
  CHECK(browsed.kind == blueprint_BrowsedOrRefusal_ok && browsed.ok.entries.size == 1);
  blueprint_Contents contents = browsed.ok.entries.data[0].contents;
  CHECK(contents.kind == blueprint_Contents_refused);
  CHECK(contents.refused == blueprint_Refusal_too_many_cells);
  blueprint_drop_Browsed(&browsed.ok);
}

static void test_null_lists(void) {
  blueprint_Text code = round_trip(&(blueprint_Building){0});
  blueprint_drop_Text(&code);
  CHECK(refusal((blueprint_Bytes){NULL, 0}, no_limits) == blueprint_Refusal_not_a_code);
  CHECK(blueprint_split((blueprint_Bytes){NULL, 0}, 64).kind == blueprint_TextListOrRefusal_failed);

  blueprint_GatheredOrRefusal gathered = blueprint_gather((blueprint_Bytes){NULL, 0}, 0);
  CHECK(gathered.kind == blueprint_GatheredOrRefusal_ok && gathered.ok.entries.size == 0);
  blueprint_drop_Gathered(&gathered.ok);

  blueprint_BrowsedOrRefusal browsed = blueprint_browse((blueprint_Bytes){NULL, 0}, &no_limits);
  CHECK(browsed.kind == blueprint_BrowsedOrRefusal_ok && browsed.ok.entries.size == 0);
  blueprint_drop_Browsed(&browsed.ok);
}

static void test_clipboard_that_is_not_utf8(void) {
  CHECK(refusal(literal("\xff\xfe"), no_limits) == blueprint_Refusal_not_a_code);
  CHECK(refusal(literal("BP1\xff\xfe\xff\xfe\xff\xfe\xff"), no_limits) == blueprint_Refusal_damaged);
}

static blueprint_Building one_part(blueprint_Facing facing) {
  static blueprint_PartOrNone cell;
  cell = part(7, facing);
  return (blueprint_Building){.width = 1, .height = 1, .cells = {&cell, 1, 0}};
}

static void test_bad_facing_aborts(void) {
  pid_t child = fork();
  CHECK(child >= 0);
  if (child == 0) {
    // The abort is expected, so it should leave no core file and no message.
    setrlimit(RLIMIT_CORE, &(struct rlimit){0, 0});
    close(STDERR_FILENO);
    blueprint_Building building = one_part(4);
    blueprint_encode(&building);
    _exit(0);
  }

  int status;
  CHECK(waitpid(child, &status, 0) == child);
  CHECK(WIFSIGNALED(status) && WTERMSIG(status) == SIGABRT);
}

static blueprint_TryStatus try_encode(blueprint_Heap *heap, const blueprint_Building *building) {
  static blueprint_TextOrFlaw code;
  blueprint_TryStatus status = blueprint_TRY(heap, code = blueprint_encode(building));
  if (status != blueprint_RETURNED) return status;
  CHECK(code.kind == blueprint_TextOrFlaw_ok);
  return blueprint_TRY(heap, blueprint_drop_Text(&code.ok));
}

static blueprint_TryStatus try_decode(blueprint_Heap *heap, blueprint_Bytes pasted) {
  static blueprint_DecodedOrRefusal decoded;
  blueprint_TryStatus status = blueprint_TRY(heap, decoded = blueprint_decode(pasted, &no_limits));
  if (status != blueprint_RETURNED) return status;
  CHECK(decoded.kind == blueprint_DecodedOrRefusal_ok);
  return blueprint_TRY(heap, blueprint_drop_Decoded(&decoded.ok));
}

static blueprint_TryStatus try_split(blueprint_Heap *heap, blueprint_Bytes code) {
  static blueprint_TextListOrRefusal messages;
  blueprint_TryStatus status = blueprint_TRY(heap, messages = blueprint_split(code, 64));
  if (status != blueprint_RETURNED) return status;
  CHECK(messages.kind == blueprint_TextListOrRefusal_ok);
  return blueprint_TRY(heap, blueprint_drop_TextList(&messages.ok));
}

static blueprint_TryStatus try_gather(blueprint_Heap *heap, blueprint_Bytes pasted) {
  static blueprint_GatheredOrRefusal gathered;
  blueprint_TryStatus status = blueprint_TRY(heap, gathered = blueprint_gather(pasted, INT64_MAX));
  if (status != blueprint_RETURNED) return status;
  CHECK(gathered.kind == blueprint_GatheredOrRefusal_ok);
  return blueprint_TRY(heap, blueprint_drop_Gathered(&gathered.ok));
}

static blueprint_TryStatus try_browse(blueprint_Heap *heap, blueprint_Bytes pasted) {
  static blueprint_BrowsedOrRefusal browsed;
  blueprint_TryStatus status = blueprint_TRY(heap, browsed = blueprint_browse(pasted, &no_limits));
  if (status != blueprint_RETURNED) return status;
  CHECK(browsed.kind == blueprint_BrowsedOrRefusal_ok);
  return blueprint_TRY(heap, blueprint_drop_Browsed(&browsed.ok));
}

static void test_game_survives_every_bad_facing(void) {
  for (int facing = 0; facing <= UINT8_MAX; facing++) {
    blueprint_Building building = one_part(facing);
    CHECK(try_encode(NULL, &building) == (facing < 4 ? blueprint_RETURNED : blueprint_PANICKED));
  }

  CHECK(strlen(blueprint_stopped()) > 0);
  test_small_building();
}

static void test_empty_cell_may_hold_any_facing(void) {
  blueprint_Building building = one_part(UINT8_MAX);
  building.cells.data[0].is_some = false;
  blueprint_Text code = round_trip(&building);
  blueprint_drop_Text(&code);
}

static void test_refusals_keep_their_numbers(void) {
  CHECK(blueprint_Refusal_not_a_code == 0 && blueprint_Refusal_unknown_version == 1);
  CHECK(blueprint_Refusal_damaged == 2 && blueprint_Refusal_malformed == 3);
  CHECK(blueprint_Refusal_too_many_cells == 4 && blueprint_Refusal_too_much_work == 5);
  CHECK(blueprint_Refusal_only_a_piece == 6 && blueprint_Refusal_limit_too_low == 7);
  CHECK(blueprint_Refusal_other_text == 8);
}

static void test_game_survives_bad_refusal(void) {
  CHECK(blueprint_TRY(NULL, blueprint_explain(blueprint_Refusal_other_text + 1)) ==
        blueprint_PANICKED);
}

// Raises a heap's limit until each call fits, so that the calls stop at many different points.
static void test_game_survives_lack_of_memory(void) {
  blueprint_PartOrNone cells[64];
  blueprint_Wire wires[16];
  for (int i = 0; i < 64; i++) cells[i] = part(i % 8 + i / 16, i % 4);
  for (int x = 0; x < 16; x++) wires[x] = (blueprint_Wire){.from = {x, 0}, .to = {x, 3}};
  blueprint_Building building = {
      .width = 16, .height = 4, .cells = {cells, 64, 0}, .wires = {wires, 16, 0}};
  blueprint_Text code = round_trip(&building);
  size_t held_for_code = bytes_held;
  blueprint_Bytes chat = sample_chat();

  enum { ENCODE, DECODE, SPLIT, GATHER, BROWSE };
  for (int call = ENCODE; call <= BROWSE; call++) {
    for (size_t limit = 1;; limit += 64) {
      blueprint_Heap heap = {.limit = limit};
      blueprint_TryStatus status = call == ENCODE   ? try_encode(&heap, &building)
                                   : call == DECODE ? try_decode(&heap, bytes_of(code))
                                   : call == SPLIT  ? try_split(&heap, literal(barracks))
                                   : call == GATHER ? try_gather(&heap, chat)
                                                    : try_browse(&heap, chat);
      CHECK(heap.size == 0 && bytes_held == held_for_code);
      if (limit > 1 && status == blueprint_RETURNED) break;
      CHECK(status == blueprint_OUT_OF_MEMORY && limit < 1 << 20);
    }
  }

  blueprint_drop_Text(&code);
}

// Its settings are the number of designs.
static uint32_t town(Cell at) {
  const int *designs = at.settings;
  uint32_t roll = scramble(scramble(at.x / 8, at.y / 8) % *designs, at.y % 8 * 8 + at.x % 8) % 40;
  return at.x % 8 == 0 || at.y % 8 == 0 ? 0 : roll < 8 ? 2 + roll : 1;
}

// A town of 8 by 8 rooms can always be written with a letter for each cell of each design, and a
// repeat of at most 8 characters for each room.
static void check_town_uses_repeats(int side, int designs) {
  Grid grid = {.side = side, .kind_at = town, .settings = &designs};
  size_t characters = cost_of(grid).characters;
  printf("A town of side %d with %d designs takes %zu characters.\n", side, designs, characters);
  CHECK(characters <= 64 * designs + 8 * ((size_t)side * side / 64));
}

static void test_large_towns_keep_their_repeats(void) {
  for (int side = 128; side <= 320; side += 64) {
    for (int designs = 5; designs <= 45; designs *= 3) check_town_uses_repeats(side, designs);
  }
}

static void *run_each_call(void *unused) {
  test_small_building();
  test_splitting_and_gathering();
  test_browsing();
  return unused;
}

static void test_thread_with_small_stack(void) {
  long least = sysconf(_SC_THREAD_STACK_MIN), size = 64 << 10;
  pthread_attr_t attributes;
  pthread_t thread;
  CHECK(pthread_attr_init(&attributes) == 0);
  CHECK(pthread_attr_setstacksize(&attributes, size < least ? least : size) == 0);
  CHECK(pthread_create(&thread, &attributes, run_each_call, NULL) == 0);
  CHECK(pthread_join(thread, NULL) == 0);
  pthread_attr_destroy(&attributes);
}

#define RUN(test)           \
  do {                      \
    test();                 \
    CHECK(bytes_held == 0); \
  } while (0)

int main(void) {
  blueprint_use_allocator(&counting_allocator);
  RUN(test_small_building);
  CHECK(peak_bytes > 0);  // If the library didn't use this allocator, no leak would show.
  RUN(test_splitting_and_gathering);
  RUN(test_browsing);
  RUN(test_null_lists);
  RUN(test_clipboard_that_is_not_utf8);
  RUN(test_bad_facing_aborts);
  RUN(test_game_survives_every_bad_facing);
  RUN(test_empty_cell_may_hold_any_facing);
  RUN(test_refusals_keep_their_numbers);
  RUN(test_game_survives_bad_refusal);
  RUN(test_game_survives_lack_of_memory);
  RUN(test_thread_with_small_stack);
  RUN(test_large_towns_keep_their_repeats);
  puts("The C tests passed.");
}
