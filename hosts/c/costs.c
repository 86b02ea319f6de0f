// Pastes hostile codes, and checks what each one costs the game. A code that's refused before its
// grid is built may cost only in proportion to its length, and any other in proportion to its work.
// A hostile chat may cost only in proportion to its length, and to the work limit if it's browsed.

#include "checks.h"

#include <time.h>

// README.md gives the bound on memory. The one on time is loose enough for a slow, busy machine,
// and the codes are large enough that anything quadratic would still be far over it.
enum { BASE_BYTES = 8192, BYTES_PER_UNIT = 100, BASE_NS = 20000000, NS_PER_UNIT = 1000 };

enum { VAST = UINT16_MAX, SIDE = 513, AREA = SIDE * SIDE, MANY = (1 << 18) + 1, COATS = 100 };
enum { MEGABYTE = 1 << 20, BUDGET_FACTOR = 16 };

static const char letters[] = "abcdefghijklmnopqrstuvwxyzABCDEFGHIJKLMNOPQRSTUVWXYZ";

// The code that's being forged, as FORMAT.md describes.
static char code[1 << 22] = "BP1";
static size_t code_size = 3;

static void write_numbers(size_t times, const int64_t *numbers, size_t count) {
  for (size_t i = 0; i < times * count; i++) {
    long long number = numbers[i % count];
    CHECK(code_size + 32 < sizeof code);
    if (number >= 52) code_size += sprintf(code + code_size, "%lld", number / 52);
    code[code_size++] = letters[number % 52];
  }
}

#define REPEAT(times, ...) \
  write_numbers(times, (int64_t[]){__VA_ARGS__}, sizeof(int64_t[]){__VA_ARGS__} / sizeof(int64_t))
#define WRITE(...) REPEAT(1, __VA_ARGS__)

// Adds the checksum. The next number that's written starts a new code.
static blueprint_Bytes seal(void) {
  uint32_t crc = UINT32_MAX;
  for (size_t i = 0; i < code_size; i++) {
    crc ^= (uint8_t)code[i];
    for (int bit = 0; bit < 8; bit++) crc = crc >> 1 ^ (crc & 1 ? 0xedb88320 : 0);
  }

  crc = ~crc;
  for (int i = 0; i < 6; i++, crc /= 52) code[code_size++] = letters[crc % 52];
  blueprint_Bytes sealed = {(const uint8_t *)code, code_size};
  code_size = 3;
  return sealed;
}

enum { ACCEPTED = -1 };

// Checks that a call, whose result has been freed, cost no more than these units.
static void check_cost(const char *name, bool is_accepted, size_t units, double ns) {
  bool is_small = peak_bytes <= BASE_BYTES + BYTES_PER_UNIT * units;
  bool is_quick = ns <= BASE_NS + NS_PER_UNIT * (double)units;
  if (units >= MANY || !is_small || !is_quick) {
    printf("%-16s %-8s %9zu units %9zu bytes %10.0f ns\n", name,
           is_accepted ? "accepted" : "refused", units, peak_bytes, ns);
  }

  CHECK(bytes_held == 0);
  CHECK(is_small);
  CHECK(is_quick);
}

// Returns the refusal, or ACCEPTED, having checked that the call cost no more than these units.
static int decode_within(const char *name, blueprint_Bytes pasted, blueprint_Limits limits,
                         size_t units) {
  peak_bytes = 0;
  clock_t started = clock();
  blueprint_DecodedOrRefusal decoded = blueprint_decode(pasted, &limits);
  double ns = 1e9 * (clock() - started) / CLOCKS_PER_SEC;
  bool is_accepted = decoded.kind == blueprint_DecodedOrRefusal_ok;
  if (is_accepted) blueprint_drop_Decoded(&decoded.ok);
  check_cost(name, is_accepted, units, ns);
  return is_accepted ? ACCEPTED : decoded.failed;
}

// Pastes the forged code with each limit just too low. `work` leaves out the code's own length.
static blueprint_Bytes check_refusals(const char *name, int64_t cells, int64_t work) {
  blueprint_Bytes pasted = seal();
  int64_t size = pasted.size;
  CHECK(decode_within(name, pasted, (blueprint_Limits){cells - 1, INT64_MAX}, size) ==
        blueprint_Refusal_too_many_cells);
  CHECK(decode_within(name, pasted, (blueprint_Limits){cells, size + work - 1}, size) ==
        blueprint_Refusal_too_much_work);
  CHECK(decode_within(name, pasted, (blueprint_Limits){cells, size - 1}, 0) ==
        blueprint_Refusal_too_much_work);
  CHECK(peak_bytes == 0);
  return pasted;
}

// Does the same, and then pastes it with limits that just let it be built.
static void check_building(const char *name, int64_t cells, int64_t work, int outcome) {
  blueprint_Bytes pasted = check_refusals(name, cells, work);
  int64_t units = pasted.size + work;
  CHECK(decode_within(name, pasted, (blueprint_Limits){cells, units}, units) == outcome);
}

static void check_malformed(const char *name) {
  blueprint_Bytes pasted = seal();
  CHECK(decode_within(name, pasted, (blueprint_Limits){INT64_MAX, INT64_MAX}, pasted.size) ==
        blueprint_Refusal_malformed);
}

static void test_short_codes_for_vast_buildings(void) {
  int64_t area = (int64_t)VAST * VAST, most = INT64_C(1) << 40;
  WRITE(VAST, VAST, 1, 0, 1, 4, VAST, VAST, 1, 1, 0, VAST, VAST, 0, 0, 0);
  check_refusals("vast grid", area, 3 * area);

  WRITE(1, 1, 1, 0, 1, 1, 0, 2, 1, 0, 0, 1, most);
  check_refusals("endless wires", 1, 3 + most);

  // Each of the four lists in turn says that it's huge, and then the code ends.
  for (int lists_before = 0; lists_before < 4; lists_before++) {
    WRITE(VAST, VAST);
    REPEAT(lists_before, 0);
    WRITE(area);
    check_malformed("false count");
  }
}

static void test_long_codes(int64_t count) {
  int64_t side = 1;
  while (side * side <= count) side++;
  int64_t area = side * side;

  WRITE(side, side, count);
  REPEAT(count, 0);
  WRITE(0, 0, 0);
  check_building("long palette", area, area, ACCEPTED);

  WRITE(side, side, 1, 0, count);
  REPEAT(count, 1);
  WRITE(0, 0);
  check_building("tiny fills", area, area + count, ACCEPTED);

  // The kinds are shuffled, so that the parts list has to be sorted.
  WRITE(side, side, count);
  REPEAT(count, 3);
  WRITE(count);
  for (int64_t cell = 0; cell < count; cell++) WRITE(1 + cell * 100003 % count);
  WRITE(0, 0);
  check_building("unique kinds", area, area + count, ACCEPTED);

  WRITE(side, side, 0, 0, count);
  REPEAT(count, 3, 1, 1, 0, 0);
  WRITE(0);
  check_building("tiny stamps", area, area + count, ACCEPTED);

  WRITE(1, 1, 1, 0, 1, 1, 0, count);
  REPEAT(count, 1, 0);
  check_building("single wires", 1, 2 + count, ACCEPTED);

  WRITE(1, 1, 1, 0, 1, 1, 0, count, 1, 0);
  REPEAT(count - 1, 0, 1, 0);
  check_building("empty repeats", 1, 3, ACCEPTED);

  WRITE(side, side, 1, 0, INT64_C(1) << 40);
  REPEAT(count, 1);
  check_malformed("too few fills");

  memset(code + code_size, '0', count);
  code_size += count;
  check_malformed("endless numeral");
}

static void test_fills_that_just_outgrow_their_list(void) {
  int64_t count = 13057;
  WRITE(SIDE, SIDE, 1, 0, count);
  REPEAT(count, 1);
  WRITE(0, 0);
  check_refusals("outgrown fills", AREA, AREA + count);
}

static void test_short_codes_with_much_work(void) {
  WRITE(SIDE, SIDE, 0, 0, 0, 0);
  check_building("empty grid", AREA, AREA, ACCEPTED);

  WRITE(SIDE, SIDE, 1, 0, COATS);
  REPEAT(COATS, 4, SIDE - COATS, SIDE, 1);
  WRITE(0, 0);
  check_building("repainted", AREA, AREA + COATS * (SIDE - COATS) * SIDE, ACCEPTED);

  WRITE(4, VAST, 0, 0, COATS);
  REPEAT(COATS, 2, 1, VAST, 2, 0);
  WRITE(0);
  check_building("thin mirrors", 4 * VAST, (4 + COATS) * VAST, ACCEPTED);
}

static void test_short_codes_with_many_wires(int64_t count) {
  WRITE(1, 1, 1, 0, 1, 1, 0, 2, 1, 0, 0, 1, count - 1);
  check_building("repeated wires", 1, 2 + count, ACCEPTED);

  WRITE(1, 1, 0, 0, 0, 2, 1, 0, 0, 1, count - 1);
  check_building("loose wires", 1, 1 + count, blueprint_Refusal_malformed);
}

// A list takes the most memory just after it has grown, and only the runtime knows when that is.
static void test_lists_of_all_lengths(void) {
  for (int64_t count = MANY; count > 0; count -= 1 + count / (count > 20000 ? 2 : 64)) {
    test_long_codes(count);
    test_short_codes_with_many_wires(count);
  }
}

// The chat that's being forged.
static uint8_t chat[1 << 22];
static size_t chat_size;

static void post(blueprint_Bytes word) {
  CHECK(chat_size + word.size < sizeof chat);
  memcpy(chat + chat_size, word.data, word.size);
  chat_size += word.size;
  chat[chat_size++] = ' ';
}

static void write_letters(int count, int64_t number) {
  for (int i = 0; i < count; i++, number /= 52) code[code_size++] = letters[number % 52];
}

// Posts a piece that carries nothing, which is the shortest kind.
static void post_piece(int64_t fingerprint, int64_t count, int64_t number) {
  code[2] = '0';
  write_letters(11, fingerprint);
  write_letters(6, count);
  write_letters(6, number);
  post(seal());
  code[2] = '1';
}

// Returns how many codes had summaries, having checked that the call gave this many entries, and
// cost no more than these units.
static size_t browse_within(const char *name, blueprint_Bytes pasted, blueprint_Limits limits,
                            size_t entries, size_t units) {
  peak_bytes = 0;
  clock_t started = clock();
  blueprint_BrowsedOrRefusal browsed = blueprint_browse(pasted, &limits);
  double ns = 1e9 * (clock() - started) / CLOCKS_PER_SEC;
  CHECK(browsed.kind == blueprint_BrowsedOrRefusal_ok && browsed.ok.entries.size == entries);

  size_t summaries = 0;
  for (size_t i = 0; i < entries; i++) {
    summaries += browsed.ok.entries.data[i].contents.kind == blueprint_Contents_summary;
  }

  blueprint_drop_Browsed(&browsed.ok);
  check_cost(name, true, units, ns);
  return summaries;
}

// Gathers and browses the chat under a limit that's just too low, and then one that's just enough.
// It should give this many entries, all of one kind, and none that describes a building. The next
// word that's posted starts a new chat.
static void check_chat(const char *name, size_t entries, int kind) {
  blueprint_Bytes pasted = {chat, chat_size};
  chat_size = 0;
  peak_bytes = 0;
  blueprint_GatheredOrRefusal gathered = blueprint_gather(pasted, pasted.size - 1);
  CHECK(gathered.kind == blueprint_GatheredOrRefusal_failed);
  CHECK(gathered.failed == blueprint_Refusal_too_much_work && peak_bytes == 0);

  blueprint_BrowsedOrRefusal browsed =
      blueprint_browse(pasted, &(blueprint_Limits){INT64_MAX, pasted.size - 1});
  CHECK(browsed.kind == blueprint_BrowsedOrRefusal_failed);
  CHECK(browsed.failed == blueprint_Refusal_too_much_work && peak_bytes == 0);

  clock_t started = clock();
  gathered = blueprint_gather(pasted, pasted.size);
  double ns = 1e9 * (clock() - started) / CLOCKS_PER_SEC;
  CHECK(gathered.kind == blueprint_GatheredOrRefusal_ok && gathered.ok.entries.size == entries);
  for (size_t i = 0; i < entries; i++) CHECK(gathered.ok.entries.data[i].kind == kind);
  blueprint_drop_Gathered(&gathered.ok);
  check_cost(name, true, pasted.size, ns);
  CHECK(pasted.size > MEGABYTE || ns < 1e9);

  blueprint_Limits limits = {INT64_MAX, pasted.size};
  CHECK(browse_within(name, pasted, limits, entries, pasted.size) == 0);

  // Decoding searches a chat too, to say why it's refused.
  CHECK(decode_within(name, pasted, limits, pasted.size) != ACCEPTED);
}

static void test_chats_of_words(int64_t size) {
  memset(chat, ' ', chat_size = size);
  check_chat("only spaces", 0, blueprint_Entry_code);

  for (int64_t i = 0; i < size / 4; i++) post((blueprint_Bytes){(const uint8_t *)"BP1", 3});
  check_chat("damaged words", 0, blueprint_Entry_code);

  for (int64_t i = 0; i < size / 14; i++) {
    write_letters(4, i);
    post(seal());
  }
  check_chat("tiny codes", size / 14, blueprint_Entry_code);
}

static void test_chats_of_pieces(int64_t count) {
  int64_t most = INT64_C(52) * 52 * 52 * 52 * 52 * 52 - 1;
  for (int64_t i = 0; i < count; i++) post_piece(i, most, 1);
  check_chat("vast sets", count, blueprint_Entry_unfinished);

  for (int64_t i = 0; i < count; i++) post_piece(i, 1, 1);
  check_chat("spoiled sets", count, blueprint_Entry_spoiled);

  for (int64_t i = 0; i < count; i++) post_piece(0, most, 2 + 2 * (i * 100003 % count));
  check_chat("many gaps", 1, blueprint_Entry_unfinished);

  for (int64_t i = 0; i < count; i++) post_piece(0, 2, 1);
  check_chat("one piece", 1, blueprint_Entry_unfinished);
}

static void test_long_code_in_short_pieces(int64_t size) {
  REPEAT(size, 1);
  blueprint_TextListOrRefusal messages = blueprint_split(seal(), 64);
  CHECK(messages.kind == blueprint_TextListOrRefusal_ok);
  for (size_t i = messages.ok.size; i-- > 0;) {
    post((blueprint_Bytes){(const uint8_t *)messages.ok.data[i].data, messages.ok.data[i].size});
  }

  blueprint_drop_TextList(&messages.ok);
  check_chat("short pieces", 1, blueprint_Entry_code);
}

static void test_chats_of_all_lengths(void) {
  for (int64_t size = MEGABYTE; size >= 33; size -= 1 + size / (size > 50000 ? 2 : 64)) {
    test_chats_of_words(size);
    test_chats_of_pieces(size / 33);
    test_long_code_in_short_pieces(size);
  }
}

// These forge short codes that take just under the work limit, or for the mirrors a quarter of it.
// The key makes each differ from the others in its chat.
static void write_wires(int64_t key) { WRITE(1, 1, 1, key, 1, 1, 0, 2, 1, 0, 0, 1, MEGABYTE - 64); }
static void write_loose(int64_t key) { WRITE(1, 1, 1, key, 0, 0, 2, 1, 0, 0, 1, MEGABYTE - 64); }
static void write_mirrors(int64_t key) {
  WRITE(256, 255, 1, key, 1, 4, 256, 255, 1, 2, 1, 256, 255, 0, 0, 2, 256, 255, 0, 0, 0);
}

// Browses a megabyte of such codes. Expanding them all would hang the game.
static void check_flood(const char *name, void write_code(int64_t key), size_t summaries) {
  size_t count = 0;
  for (; chat_size < MEGABYTE - 64; count++) {
    write_code(count);
    post(seal());
  }

  blueprint_Bytes pasted = {chat, chat_size};
  chat_size = 0;
  blueprint_Limits limits = {256 * 256, MEGABYTE};
  size_t units = pasted.size + BUDGET_FACTOR * limits.max_work;
  CHECK(browse_within(name, pasted, limits, count, units) == summaries);

  // Only one grid is held at a time.
  CHECK(peak_bytes <= BASE_BYTES + BYTES_PER_UNIT * (size_t)limits.max_work);

  // Codes that are over a limit cost only what it takes to read them.
  limits.max_cells = 0;
  CHECK(browse_within(name, pasted, limits, count, pasted.size) == 0);
}

static void test_floods_of_costly_codes(void) {
  check_flood("wire flood", write_wires, BUDGET_FACTOR);
  check_flood("loose flood", write_loose, 0);
  check_flood("mirror flood", write_mirrors, 4 * BUDGET_FACTOR);
}

int main(void) {
  blueprint_use_allocator(&counting_allocator);
  test_short_codes_for_vast_buildings();
  test_lists_of_all_lengths();
  test_fills_that_just_outgrow_their_list();
  test_short_codes_with_much_work();
  test_chats_of_all_lengths();
  test_floods_of_costly_codes();
  puts("The costs are within their bounds.");
}
