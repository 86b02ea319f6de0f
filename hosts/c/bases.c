// Encodes large bases of repeated blocks, and checks how long each code is and how long it took.

#include "checks.h"
#include "grids.h"

// Prints what a base costs, and returns it.
static Cost report(const char *name, int side, uint32_t kind_at(Cell), const void *settings) {
  Cost cost = cost_of((Grid){.side = side, .kind_at = kind_at, .settings = settings});
  printf("%-12s side %3d %7zu characters %6.2f s\n", name, side, cost.characters,
         cost.seconds_to_encode);
  return cost;
}

// Time is counted in yardsticks, so that the bounds hold on a slow machine too. One is the time
// that it takes to encode 256 by 256 cells with nothing to repeat. A busy machine's speed drifts,
// so that's measured again each time.
static double yardsticks(Cost cost) {
  double seconds = 0;
  for (int run = 0; run < 4; run++) {
    seconds += cost_of((Grid){.side = 256, .kind_at = crowded}).seconds_to_encode;
  }

  return cost.seconds_to_encode / (seconds / 4);
}

static uint32_t cube_mod(uint64_t number, uint32_t modulus) {
  return number * number * number % modulus;
}

static uint32_t small_blocks(Cell at) {
  int x = at.x, y = at.y;
  uint32_t design = cube_mod(64 * (y / 4) + x / 4, 4099) % 8;
  return 65 + cube_mod(16 * design + 4 * (y % 4) + x % 4, 4099) % 26;
}

static void test_small_blocks_keep_their_repeats(void) {
  int sides[] = {224, 256, 320};
  size_t most_characters[] = {8500, 11000, 17000};
  for (int i = 0; i < 3; i++) {
    Cost cost = report("small blocks", sides[i], small_blocks, NULL);
    CHECK(cost.characters <= most_characters[i]);
    CHECK(yardsticks(cost) <= 20);
  }
}

static uint32_t changed_blocks(Cell at) {
  int x = at.x, y = at.y;
  uint32_t design = cube_mod(16 * (y / 5) + x / 16 + 1000, 65537) % 3;
  uint32_t kind = cube_mod(80 * design + 16 * (y % 5) + x % 16 + 200, 65537) % 2;
  return cube_mod(256 * y + x, 65537) % 40 == 1 ? 1 - kind : kind;
}

static void test_blocks_with_scattered_changes_are_quick(void) {
  Cost cost = report("changed", 256, changed_blocks, NULL);
  CHECK(cost.characters <= 22000);
  CHECK(yardsticks(cost) <= 25);
}

// The settings of `random_blocks`, which picks each block's design, and each design's cells,
// at random.
typedef struct {
  uint32_t width, height, designs, kinds, changes_per_1000;
} Blocks;

static uint32_t random_blocks(Cell at) {
  Blocks blocks = *(const Blocks *)at.settings;
  int x = at.x, y = at.y;
  if (scramble(2000 + x, y) % 1000 < blocks.changes_per_1000) return scramble(x, y) % blocks.kinds;
  uint32_t design = scramble(x / blocks.width, y / blocks.height) % blocks.designs;
  uint32_t cell = y % blocks.height * blocks.width + x % blocks.width;
  return scramble(1000 + design, cell) % blocks.kinds;
}

static void check_code_grows_as_the_area_does(Blocks blocks) {
  size_t quarter = report("any blocks", 160, random_blocks, &blocks).characters;
  size_t whole = report("any blocks", 320, random_blocks, &blocks).characters;
  CHECK(whole <= 4 * quarter * 9 / 8);

  // It can be written with a letter for each cell of each design, and a repeat for each block.
  size_t block_area = blocks.width * blocks.height;
  CHECK(whole <= blocks.designs * block_area + 8 * (320 * 320 / block_area));
}

static void test_codes_of_any_blocks_grow_as_the_area_does(void) {
  for (uint32_t draw = 0; draw < 9; draw++) {
    check_code_grows_as_the_area_does((Blocks){.width = 3 + draw % 3,
                                               .height = 3 + draw / 3,
                                               .designs = 3 + scramble(draw, 1) % 30,
                                               .kinds = 4 + scramble(draw, 2) % 30});
  }
}

// With so few kinds, rectangles do nearly as well as any one repeat, but not as well as them all.
static void test_blocks_of_two_kinds_keep_their_repeats(void) {
  check_code_grows_as_the_area_does((Blocks){.width = 3, .height = 3, .designs = 8, .kinds = 2});
}

static void test_no_changed_blocks_take_long(void) {
  for (int draw = 0; draw < 6; draw++) {
    Blocks blocks = {.width = 4 + scramble(draw, 3) % 13,
                     .height = 4 + scramble(draw, 4) % 5,
                     .designs = 1 + scramble(draw, 5) % 5,
                     .kinds = 2 + draw % 3,
                     .changes_per_1000 = 20 + scramble(draw, 6) % 60};
    CHECK(yardsticks(report("any changed", 256, random_blocks, &blocks)) <= 45);
  }
}

int main(void) {
  test_small_blocks_keep_their_repeats();
  test_codes_of_any_blocks_grow_as_the_area_does();
  test_blocks_of_two_kinds_keep_their_repeats();
  test_blocks_with_scattered_changes_are_quick();
  test_no_changed_blocks_take_long();
  puts("The bases are within their bounds.");
}
