// A stand-in for the game. Its world is a drawing, and its clipboard is standard input.
//
// In a drawing, "." is empty, and "^", ">", "v" and "<" are a belt that faces that way. Any other
// printable ASCII character is a part of its own kind. A line such as "wire 1,2 3,4" joins two
// cells.

#include "blueprint.h"

#include <ctype.h>
#include <inttypes.h>
#include <stdio.h>
#include <stdlib.h>
#include <string.h>

enum { MAX_SIDE = 256, MAX_WIRES = 4096, MAX_WORK = 1 << 20, BELT = '^' };

static const char arrows[4] = {'^', '>', 'v', '<'};  // In the order of blueprint_Facing.
static const blueprint_Limits limits = {.max_cells = MAX_SIDE * MAX_SIDE, .max_work = MAX_WORK};

static _Noreturn void quit(const char *why) {
  fprintf(stderr, "%s\n", why);
  exit(1);
}

static blueprint_PartOrNone cell_for(unsigned char symbol) {
  if (symbol == '.') return (blueprint_PartOrNone){.is_some = false};
  const char *arrow = memchr(arrows, symbol, sizeof arrows);
  blueprint_Part part = {.kind = symbol, .facing = blueprint_Facing_north};
  if (arrow) part = (blueprint_Part){.kind = BELT, .facing = arrow - arrows};
  return (blueprint_PartOrNone){.is_some = true, .value = part};
}

// A pasted code can name any kind, so a game has to be ready for ones that it doesn't know.
static char symbol_for(blueprint_Part part) {
  if (part.kind == BELT) return arrows[part.facing];
  if (part.kind > 127 || !isprint(part.kind)) return '?';
  return part.kind == '.' || memchr(arrows, part.kind, sizeof arrows) ? '?' : part.kind;
}

// The lists' capacities stay 0, which tells the library that their memory is the game's.
static blueprint_Building read_drawing(void) {
  static blueprint_PartOrNone cells[MAX_SIDE * MAX_SIDE];
  static blueprint_Wire wires[MAX_WIRES];
  blueprint_Building building = {.cells = {.data = cells}, .wires = {.data = wires}};

  char *line = NULL;
  size_t capacity = 0;
  for (ssize_t size; (size = getline(&line, &capacity, stdin)) > 0;) {
    size_t width = size;
    if (line[width - 1] == '\n') width--;
    if (width > 0 && line[width - 1] == '\r') width--;
    for (size_t x = 0; x < width; x++) {
      if (!isprint((unsigned char)line[x])) quit("a drawing can only have printable ASCII");
    }

    blueprint_Wire wire;
    char extra;
    if (sscanf(line, "wire %3hu,%3hu %3hu,%3hu %c", &wire.from.x, &wire.from.y, &wire.to.x,
               &wire.to.y, &extra) == 4) {
      if (building.wires.size == MAX_WIRES) quit("the drawing has too many wires");
      wires[building.wires.size++] = wire;
    } else if (width > 0) {
      if (width > MAX_SIDE || building.height == MAX_SIDE) quit("the drawing is too large");
      if (building.height > 0 && width != building.width) quit("the rows differ in length");
      building.width = width;
      building.height++;
      for (size_t x = 0; x < width; x++) cells[building.cells.size++] = cell_for(line[x]);
    }
  }

  if (!feof(stdin)) quit("couldn't read the drawing");
  free(line);
  return building;
}

static void draw(const blueprint_Building *building) {
  for (size_t i = 0; i < building->cells.size; i++) {
    blueprint_PartOrNone cell = building->cells.data[i];
    putchar(cell.is_some ? symbol_for(cell.value) : '.');
    if ((i + 1) % building->width == 0) putchar('\n');
  }

  for (size_t i = 0; i < building->wires.size; i++) {
    blueprint_Wire wire = building->wires.data[i];
    printf("wire %d,%d %d,%d\n", wire.from.x, wire.from.y, wire.to.x, wire.to.y);
  }
}

static void copy(void) {
  blueprint_Building building = read_drawing();
  blueprint_TextOrFlaw code = blueprint_encode(&building);
  if (code.kind != blueprint_TextOrFlaw_ok) {
    quit(code.failed.kind == blueprint_Flaw_loose_wire ? "a wire needs a part at each end"
                                                       : "the grid has the wrong number of cells");
  }

  printf("%.*s\n", (int)code.ok.size, code.ok.data);
  blueprint_drop_Text(&code.ok);
}

static void paste(void) {
  // There's one byte more than the limit allows, so a longer paste is refused and not cut short.
  static uint8_t clipboard[MAX_WORK + 1];
  blueprint_Bytes pasted = {clipboard, fread(clipboard, 1, sizeof clipboard, stdin)};
  if (ferror(stdin)) quit("couldn't read the code");

  blueprint_DecodedOrRefusal decoded = blueprint_decode(pasted, &limits);
  if (decoded.kind != blueprint_DecodedOrRefusal_ok) {
    blueprint_Str why = blueprint_explain(decoded.failed);
    fprintf(stderr, "%.*s\n", (int)why.size, why.data);
    exit(1);
  }

  draw(&decoded.ok.building);
  for (size_t i = 0; i < decoded.ok.parts.size; i++) {
    blueprint_PartCount line = decoded.ok.parts.data[i];
    printf("needs %" PRId64 " of %c\n", line.count, symbol_for((blueprint_Part){.kind = line.kind}));
  }

  blueprint_drop_Decoded(&decoded.ok);
}

int main(int argc, char **argv) {
  if (argc == 2 && strcmp(argv[1], "copy") == 0) {
    copy();
  } else if (argc == 2 && strcmp(argv[1], "paste") == 0) {
    paste();
  } else {
    quit("usage: demo copy < DRAWING, or demo paste < CODE");
  }

  if (fflush(stdout) != 0 || ferror(stdout)) quit("couldn't write the answer");
}
