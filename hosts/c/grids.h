// Builds square grids from formulas, and measures their round trips.

#pragma once

#include "checks.h"

#include <time.h>

// What a formula is told about a cell: where it is, and its grid's side and settings.
typedef struct {
  int x, y, side;
  const void *settings;
} Cell;

typedef struct {
  int side;
  uint32_t (*kind_at)(Cell);
  const void *settings;
  bool is_zero_empty;  // Otherwise 0 is a kind like any other.
} Grid;

typedef struct {
  size_t characters;
  double seconds_to_encode, seconds_to_decode;
} Cost;

static inline double seconds_since(clock_t started) {
  return (double)(clock() - started) / CLOCKS_PER_SEC;
}

// Returns what a grid costs, having checked that its code decodes to the same grid.
static inline Cost cost_of(Grid grid) {
  int side = grid.side;
  size_t area = (size_t)side * side;
  blueprint_PartOrNone *cells = malloc(area * sizeof *cells);
  CHECK(cells);
  for (size_t i = 0; i < area; i++) {
    uint32_t kind = grid.kind_at((Cell){i % side, i / side, side, grid.settings});
    cells[i] = (blueprint_PartOrNone){.is_some = kind != 0 || !grid.is_zero_empty,
                                      .value = {.kind = kind, .facing = blueprint_Facing_north}};
  }

  blueprint_Building building = {.width = side, .height = side, .cells = {cells, area, 0}};
  clock_t started = clock();
  blueprint_TextOrFlaw code = blueprint_encode(&building);
  Cost cost = {.seconds_to_encode = seconds_since(started)};
  CHECK(code.kind == blueprint_TextOrFlaw_ok);
  cost.characters = code.ok.size;

  // This is the bound that README.md gives.
  blueprint_Limits limits = {.max_cells = area, .max_work = 11 * area + code.ok.size};
  started = clock();
  blueprint_DecodedOrRefusal decoded = blueprint_decode(bytes_of(code.ok), &limits);
  cost.seconds_to_decode = seconds_since(started);
  CHECK(decoded.kind == blueprint_DecodedOrRefusal_ok);
  check_same(&building, &decoded.ok.building);

  blueprint_drop_Decoded(&decoded.ok);
  blueprint_drop_Text(&code.ok);
  free(cells);
  return cost;
}

// A grid with nothing to repeat.
static inline uint32_t crowded(Cell at) { return scramble(at.x, at.y) % 12; }
