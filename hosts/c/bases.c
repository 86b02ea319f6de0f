// Encodes large bases of repeated blocks, and checks how long each code is and how long it took.

#include "checks.h"

#include <time.h>

typedef struct {
  size_t characters;
  double seconds;
} Cost;

// Returns what a square base costs, having checked that its code decodes to the same grid.
static Cost cost_of(const char *name, int side, uint32_t kind_at(int x, int y)) {
  size_t area = (size_t)side * side;
  blueprint_PartOrNone *cells = malloc(area * sizeof *cells);
  CHECK(cells);
  for (size_t i = 0; i < area; i++) {
    cells[i] = (blueprint_PartOrNone){true, {.kind = kind_at(i % side, i / side)}};
  }

  blueprint_Building building = {.width = side, .height = side, .cells = {cells, area, 0}};
  clock_t started = clock();
  blueprint_TextOrFlaw code = blueprint_encode(&building);
  double seconds = (double)(clock() - started) / CLOCKS_PER_SEC;
  CHECK(code.kind == blueprint_TextOrFlaw_ok);
  Cost cost = {code.ok.size, seconds};
  if (name) printf("%-12s side %3d %7zu characters %6.2f s\n", name, side, code.ok.size, seconds);

  blueprint_Limits limits = {.max_cells = area, .max_work = 11 * area + code.ok.size};
  blueprint_Bytes pasted = {(const uint8_t *)code.ok.data, code.ok.size};
  blueprint_DecodedOrRefusal decoded = blueprint_decode(pasted, &limits);
  CHECK(decoded.kind == blueprint_DecodedOrRefusal_ok);
  CHECK(decoded.ok.building.width == side && decoded.ok.building.height == side);
  for (size_t i = 0; i < area; i++) {
    blueprint_PartOrNone cell = decoded.ok.building.cells.data[i];
    CHECK(cell.is_some && cell.value.kind == cells[i].value.kind);
    CHECK(cell.value.facing == blueprint_Facing_north);
  }

  blueprint_drop_Decoded(&decoded.ok);
  blueprint_drop_Text(&code.ok);
  free(cells);
  return cost;
}

static uint32_t crowded(int x, int y) { return scramble(x, y) % 12; }

// Time is counted in yardsticks, so that the bounds hold on a slow machine too. One is the time
// that it takes to encode 256 by 256 cells with nothing to repeat. A busy machine's speed drifts,
// so that's measured again each time.
static double yardsticks(Cost cost) {
  double seconds = 0;
  for (int run = 0; run < 4; run++) seconds += cost_of(NULL, 256, crowded).seconds;
  return cost.seconds / (seconds / 4);
}

static uint32_t cube_mod(uint64_t number, uint32_t modulus) {
  return number * number * number % modulus;
}

static uint32_t small_blocks(int x, int y) {
  uint32_t design = cube_mod(64 * (y / 4) + x / 4, 4099) % 8;
  return 65 + cube_mod(16 * design + 4 * (y % 4) + x % 4, 4099) % 26;
}

static void test_small_blocks_keep_their_repeats(void) {
  int sides[] = {224, 256, 320};
  size_t most_characters[] = {8500, 11000, 17000};
  for (int i = 0; i < 3; i++) {
    Cost cost = cost_of("small blocks", sides[i], small_blocks);
    CHECK(cost.characters <= most_characters[i]);
    CHECK(yardsticks(cost) <= 20);
  }
}

static uint32_t changed_blocks(int x, int y) {
  uint32_t design = cube_mod(16 * (y / 5) + x / 16 + 1000, 65537) % 3;
  uint32_t kind = cube_mod(80 * design + 16 * (y % 5) + x % 16 + 200, 65537) % 2;
  return cube_mod(256 * y + x, 65537) % 40 == 1 ? 1 - kind : kind;
}

static void test_blocks_with_scattered_changes_are_quick(void) {
  Cost cost = cost_of("changed", 256, changed_blocks);
  CHECK(cost.characters <= 22000);
  CHECK(yardsticks(cost) <= 25);
}

// What `random_blocks` lays out. It picks each block's design, and each design's cells, at random.
typedef struct {
  uint32_t width, height, designs, kinds, changes_per_1000;
} Blocks;

static Blocks blocks;

static uint32_t random_blocks(int x, int y) {
  if (scramble(2000 + x, y) % 1000 < blocks.changes_per_1000) return scramble(x, y) % blocks.kinds;
  uint32_t design = scramble(x / blocks.width, y / blocks.height) % blocks.designs;
  uint32_t cell = y % blocks.height * blocks.width + x % blocks.width;
  return scramble(1000 + design, cell) % blocks.kinds;
}

static void check_code_grows_as_the_area_does(void) {
  size_t quarter = cost_of("any blocks", 160, random_blocks).characters;
  size_t whole = cost_of("any blocks", 320, random_blocks).characters;
  CHECK(whole <= 4 * quarter * 9 / 8);

  // It can be written with a letter for each cell of each design, and a repeat for each block.
  size_t block_area = blocks.width * blocks.height;
  CHECK(whole <= blocks.designs * block_area + 8 * (320 * 320 / block_area));
}

static void test_codes_of_any_blocks_grow_as_the_area_does(void) {
  for (uint32_t draw = 0; draw < 9; draw++) {
    blocks = (Blocks){.width = 3 + draw % 3,
                      .height = 3 + draw / 3,
                      .designs = 3 + scramble(draw, 1) % 30,
                      .kinds = 4 + scramble(draw, 2) % 30};
    check_code_grows_as_the_area_does();
  }
}

// With so few kinds, rectangles do nearly as well as any one repeat, but not as well as them all.
static void test_blocks_of_two_kinds_keep_their_repeats(void) {
  blocks = (Blocks){.width = 3, .height = 3, .designs = 8, .kinds = 2};
  check_code_grows_as_the_area_does();
}

static void test_no_changed_blocks_take_long(void) {
  for (int draw = 0; draw < 6; draw++) {
    blocks.width = 4 + scramble(draw, 3) % 13;
    blocks.height = 4 + scramble(draw, 4) % 5;
    blocks.designs = 1 + scramble(draw, 5) % 5;
    blocks.kinds = 2 + draw % 3;
    blocks.changes_per_1000 = 20 + scramble(draw, 6) % 60;
    CHECK(yardsticks(cost_of("any changed", 256, random_blocks)) <= 45);
  }
}

int main(void) {
  test_small_blocks_keep_their_repeats();
  test_codes_of_any_blocks_grow_as_the_area_does();
  test_blocks_of_two_kinds_keep_their_repeats();
  test_blocks_with_scattered_changes_are_quick();
  test_no_changed_blocks_take_long();
  puts("The bases are within their bounds.");
}
