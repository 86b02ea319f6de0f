// Round-trips large grids of several kinds, and prints each code's size and how long it took.

#include "checks.h"
#include "grids.h"

enum { EMPTY, WALL, FLOOR, DOOR, FURNITURE };

static int smaller(int a, int b) { return a < b ? a : b; }

// The cell in the north-west quarter that this one mirrors.
static Cell folded(Cell at) {
  at.x = smaller(at.x, at.side - 1 - at.x);
  at.y = smaller(at.y, at.side - 1 - at.y);
  return at;
}

static uint32_t room(Cell at, uint32_t design) {
  int x = at.x % 8, y = at.y % 8;
  if (x == 0 || y == 0) return x == 4 ? DOOR : WALL;
  uint32_t roll = scramble(design, y * 8 + x) % 40;
  return roll < 8 ? FURNITURE + roll : FLOOR;
}

static uint32_t hotel(Cell at) { return room(at, 1); }
static uint32_t town(Cell at) { return room(at, scramble(at.x / 8, at.y / 8) % 5); }
static uint32_t suburb(Cell at) { return room(at, scramble(at.x / 8, at.y / 8)); }
static uint32_t palace(Cell at) { return suburb(folded(at)); }
static uint32_t rings(Cell at) { return 1 + smaller(folded(at).x, folded(at).y); }
static uint32_t wedge(Cell at) { return at.x + at.y < at.side ? WALL : EMPTY; }
static uint32_t checks(Cell at) { return (at.x + at.y) % 2; }
static uint32_t sparse(Cell at) { return scramble(at.x, at.y) % 200 == 0; }
static uint32_t maze(Cell at) { return scramble(at.x, at.y) % 2; }
static uint32_t unique(Cell at) { return scramble(at.x, at.y); }

// This is the slowest base of 256 by 256 that we've found.
static uint32_t patched(Cell at) {
  if (scramble(2000 + at.x, at.y) % 6 == 0) return 1 + scramble(at.x, at.y) % 8;
  return 1 + scramble(1000 + scramble(at.x / 3, at.y / 5) % 4, at.y % 5 * 3 + at.x % 3) % 8;
}

static void report(const char *name, int side, uint32_t kind_at(Cell)) {
  Cost cost = cost_of((Grid){.side = side, .kind_at = kind_at, .is_zero_empty = true});
  printf("%-8s %9zu characters, encoded in %8.1f ms, decoded in %7.2f ms\n", name, cost.characters,
         1000 * cost.seconds_to_encode, 1000 * cost.seconds_to_decode);
}

#define REPORT(formula, side) report(#formula, side, formula)

int main(int argc, char **argv) {
  int side = argc == 2 ? atoi(argv[1]) : 0;
  if (side < 1 || side > UINT16_MAX) {
    fputs("usage: bench SIDE\n", stderr);
    return 1;
  }

  REPORT(hotel, side);
  REPORT(town, side);
  REPORT(suburb, side);
  REPORT(palace, side);
  REPORT(rings, side);
  REPORT(wedge, side);
  REPORT(checks, side);
  REPORT(sparse, side);
  REPORT(maze, side);
  REPORT(crowded, side);
  REPORT(unique, side);
  REPORT(patched, side);
}
