// Round-trips large grids of several kinds, and prints each code's size and how long it took.

#include "blueprint.h"

#include <stdio.h>
#include <stdlib.h>
#include <time.h>

enum { EMPTY, WALL, FLOOR, DOOR, FURNITURE };

static int side;

static uint32_t scramble(uint32_t a, uint32_t b) {
  uint64_t bits = ((uint64_t)a << 32 | b) * 0x9e3779b97f4a7c15;
  return (bits ^ bits >> 29) * 0xbf58476d1ce4e5b9 >> 32;
}

static int smaller(int a, int b) { return a < b ? a : b; }
static int folded(int at) { return smaller(at, side - 1 - at); }

static uint32_t room(int x, int y, uint32_t design) {
  if (x == 0 || y == 0) return x == 4 ? DOOR : WALL;
  uint32_t roll = scramble(design, y * 8 + x) % 40;
  return roll < 8 ? FURNITURE + roll : FLOOR;
}

static uint32_t hotel(int x, int y) { return room(x % 8, y % 8, 1); }
static uint32_t town(int x, int y) { return room(x % 8, y % 8, scramble(x / 8, y / 8) % 5); }
static uint32_t suburb(int x, int y) { return room(x % 8, y % 8, scramble(x / 8, y / 8)); }
static uint32_t palace(int x, int y) { return suburb(folded(x), folded(y)); }
static uint32_t rings(int x, int y) { return 1 + smaller(folded(x), folded(y)); }
static uint32_t wedge(int x, int y) { return x + y < side ? WALL : EMPTY; }
static uint32_t checks(int x, int y) { return (x + y) % 2; }
static uint32_t sparse(int x, int y) { return scramble(x, y) % 200 == 0; }
static uint32_t maze(int x, int y) { return scramble(x, y) % 2; }
static uint32_t crowded(int x, int y) { return scramble(x, y) % 12; }
static uint32_t unique(int x, int y) { return scramble(x, y); }

// This is the slowest base of 256 by 256 that we've found.
static uint32_t patched(int x, int y) {
  if (scramble(2000 + x, y) % 6 == 0) return 1 + scramble(x, y) % 8;
  return 1 + scramble(1000 + scramble(x / 3, y / 5) % 4, y % 5 * 3 + x % 3) % 8;
}

static double now_ms(void) { return 1000.0 * clock() / CLOCKS_PER_SEC; }

static void measure(const char *name, uint32_t kind_at(int x, int y)) {
  size_t area = (size_t)side * side;
  blueprint_PartOrNone *cells = malloc(area * sizeof *cells);
  if (!cells) abort();
  for (size_t i = 0; i < area; i++) {
    uint32_t kind = kind_at(i % side, i / side);
    cells[i] = (blueprint_PartOrNone){.is_some = kind != EMPTY, .value = {.kind = kind}};
  }

  blueprint_Building building = {.width = side, .height = side, .cells = {cells, area, 0}};
  double started = now_ms();
  blueprint_TextOrFlaw code = blueprint_encode(&building);
  double encoded = now_ms();
  if (code.kind != blueprint_TextOrFlaw_ok) abort();

  // This is the bound that README.md gives.
  blueprint_Limits limits = {.max_cells = area, .max_work = 11 * area + code.ok.size};
  blueprint_Bytes pasted = {(const uint8_t *)code.ok.data, code.ok.size};
  blueprint_DecodedOrRefusal decoded = blueprint_decode(pasted, &limits);
  if (decoded.kind != blueprint_DecodedOrRefusal_ok) abort();
  printf("%-8s %9zu characters, encoded in %8.1f ms, decoded in %7.2f ms\n", name, code.ok.size,
         encoded - started, now_ms() - encoded);

  for (size_t i = 0; i < area; i++) {
    blueprint_PartOrNone cell = decoded.ok.building.cells.data[i];
    if ((cell.is_some ? cell.value.kind : EMPTY) != cells[i].value.kind) abort();
  }

  blueprint_drop_Decoded(&decoded.ok);
  blueprint_drop_Text(&code.ok);
  free(cells);
}

#define MEASURE(pattern) measure(#pattern, pattern)

int main(int argc, char **argv) {
  side = argc == 2 ? atoi(argv[1]) : 0;
  if (side < 1 || side > UINT16_MAX) {
    fputs("usage: bench SIDE\n", stderr);
    return 1;
  }

  MEASURE(hotel);
  MEASURE(town);
  MEASURE(suburb);
  MEASURE(palace);
  MEASURE(rings);
  MEASURE(wedge);
  MEASURE(checks);
  MEASURE(sparse);
  MEASURE(maze);
  MEASURE(crowded);
  MEASURE(unique);
  MEASURE(patched);
}
