// A stand-in for the game. Its world is a drawing, and its clipboard is standard input.
//
// In a drawing, "." is empty, and "^", ">", "v" and "<" are a belt that faces that way. Any other
// printable ASCII character is a part of its own kind. A line such as "wire 1,2 3,4" joins two
// cells.

#include "blueprint.h"

#include <ctype.h>
#include <errno.h>
#include <inttypes.h>
#include <stdio.h>
#include <stdlib.h>
#include <string.h>

enum { MAX_SIDE = 256, MAX_WIRES = 4096, MAX_WORK = 1 << 20, BELT = '^' };

static const char arrows[4] = {'^', '>', 'v', '<'};  // In the order of blueprint_Facing.
static const blueprint_Limits limits = {.max_cells = MAX_SIDE * MAX_SIDE, .max_work = MAX_WORK};

static _Noreturn void quit(const char *why) {
  fprintf(stderr, "%s\n", why);
  exit(1);
}

static _Noreturn void refuse(blueprint_Refusal refusal) {
  blueprint_Str why = blueprint_explain(refusal);
  fprintf(stderr, "%.*s\n", (int)why.size, why.data);
  exit(1);
}

static int64_t number_in(const char *argument) {
  char *end;
  errno = 0;
  long long number = strtoll(argument, &end, 10);
  if (errno != 0 || end == argument || *end != '\0') quit("that isn't a number");
  return number;
}

static blueprint_PartOrNone cell_for(unsigned char symbol) {
  if (symbol == '.') return (blueprint_PartOrNone){.is_some = false};
  const char *arrow = memchr(arrows, symbol, sizeof arrows);
  blueprint_Part part = {.kind = symbol, .facing = blueprint_Facing_north};
  if (arrow) part = (blueprint_Part){.kind = BELT, .facing = arrow - arrows};
  return (blueprint_PartOrNone){.is_some = true, .value = part};
}

// A pasted code can name any kind, so a game has to be ready for ones that it doesn't know.
static char symbol_for(blueprint_Part part) {
  if (part.kind == BELT) return arrows[part.facing];
  if (part.kind > 127 || !isprint(part.kind)) return '?';
  return part.kind == '.' || memchr(arrows, part.kind, sizeof arrows) ? '?' : part.kind;
}

// The lists' capacities stay 0, which tells the library that their memory is the game's.
static blueprint_Building read_drawing(void) {
  static blueprint_PartOrNone cells[MAX_SIDE * MAX_SIDE];
  static blueprint_Wire wires[MAX_WIRES];
  blueprint_Building building = {.cells = {.data = cells}, .wires = {.data = wires}};

  char *line = NULL;
  size_t capacity = 0;
  for (ssize_t size; (size = getline(&line, &capacity, stdin)) > 0;) {
    size_t width = size;
    if (line[width - 1] == '\n') width--;
    if (width > 0 && line[width - 1] == '\r') width--;
    for (size_t x = 0; x < width; x++) {
      if (!isprint((unsigned char)line[x])) quit("a drawing can only have printable ASCII");
    }

    blueprint_Wire wire;
    char extra;
    if (sscanf(line, "wire %3hu,%3hu %3hu,%3hu %c", &wire.from.x, &wire.from.y, &wire.to.x,
               &wire.to.y, &extra) == 4) {
      if (building.wires.size == MAX_WIRES) quit("the drawing has too many wires");
      wires[building.wires.size++] = wire;
    } else if (width > 0) {
      if (width > MAX_SIDE || building.height == MAX_SIDE) quit("the drawing is too large");
      if (building.height > 0 && width != building.width) quit("the rows differ in length");
      building.width = width;
      building.height++;
      for (size_t x = 0; x < width; x++) cells[building.cells.size++] = cell_for(line[x]);
    }
  }

  if (!feof(stdin)) quit("couldn't read the drawing");
  free(line);
  return building;
}

static void draw(const blueprint_Building *building) {
  for (size_t i = 0; i < building->cells.size; i++) {
    blueprint_PartOrNone cell = building->cells.data[i];
    putchar(cell.is_some ? symbol_for(cell.value) : '.');
    if ((i + 1) % building->width == 0) putchar('\n');
  }

  for (size_t i = 0; i < building->wires.size; i++) {
    blueprint_Wire wire = building->wires.data[i];
    printf("wire %d,%d %d,%d\n", wire.from.x, wire.from.y, wire.to.x, wire.to.y);
  }
}

static void copy(void) {
  blueprint_Building building = read_drawing();
  blueprint_TextOrFlaw code = blueprint_encode(&building);
  if (code.kind != blueprint_TextOrFlaw_ok) {
    quit(code.failed.kind == blueprint_Flaw_loose_wire ? "a wire needs a part at each end"
                                                       : "the grid has the wrong number of cells");
  }

  printf("%.*s\n", (int)code.ok.size, code.ok.data);
  blueprint_drop_Text(&code.ok);
}

static blueprint_Bytes read_clipboard(void) {
  // There's one byte more than the limit allows, so a longer paste is refused and not cut short.
  static uint8_t clipboard[MAX_WORK + 1];
  blueprint_Bytes pasted = {clipboard, fread(clipboard, 1, sizeof clipboard, stdin)};
  if (ferror(stdin)) quit("couldn't read the code");
  if (pasted.size > MAX_WORK) refuse(blueprint_Refusal_too_much_work);
  return pasted;
}

static void paste(blueprint_Bytes pasted) {
  blueprint_DecodedOrRefusal decoded = blueprint_decode(pasted, &limits);
  if (decoded.kind != blueprint_DecodedOrRefusal_ok) refuse(decoded.failed);

  draw(&decoded.ok.building);
  for (size_t i = 0; i < decoded.ok.parts.size; i++) {
    blueprint_PartCount line = decoded.ok.parts.data[i];
    printf("needs %" PRId64 " of %c\n", line.count, symbol_for((blueprint_Part){.kind = line.kind}));
  }

  blueprint_drop_Decoded(&decoded.ok);
}

static void split(int64_t limit) {
  blueprint_TextListOrRefusal messages = blueprint_split(read_clipboard(), limit);
  if (messages.kind != blueprint_TextListOrRefusal_ok) refuse(messages.failed);
  for (size_t i = 0; i < messages.ok.size; i++) {
    printf("%.*s\n", (int)messages.ok.data[i].size, messages.ok.data[i].data);
  }

  blueprint_drop_TextList(&messages.ok);
}

static void describe(FILE *out, const blueprint_Entry *entry) {
  if (entry->kind == blueprint_Entry_code) {
    fprintf(out, "a code of %zu characters", entry->code.size);
  } else if (entry->kind == blueprint_Entry_spoiled) {
    fputs("a spoiled set, whose pieces don't belong together", out);
  } else {
    fprintf(out, "a set of %" PRId64 " pieces that lacks", entry->unfinished.count);
    for (size_t i = 0; i < entry->unfinished.missing.size; i++) {
      blueprint_Gap gap = entry->unfinished.missing.data[i];
      fprintf(out, "%s %" PRId64, i > 0 ? "," : "", gap.first);
      if (gap.last > gap.first) fprintf(out, " to %" PRId64, gap.last);
    }
  }
}

static const char *plural(int64_t count) { return count == 1 ? "" : "s"; }

static void print_contents(const blueprint_Contents *contents) {
  if (contents->kind == blueprint_Contents_summary) {
    const blueprint_Summary *summary = &contents->summary;
    int64_t parts = 0;
    for (size_t i = 0; i < summary->parts.size; i++) parts += summary->parts.data[i].count;
    printf(": %d by %d, %" PRId64 " part%s and %" PRId64 " wire%s", summary->width, summary->height,
           parts, plural(parts), summary->wire_count, plural(summary->wire_count));
  } else if (contents->kind == blueprint_Contents_refused) {
    blueprint_Str why = blueprint_explain(contents->refused);
    printf(": %.*s", (int)why.size, why.data);
  }
}

static void gather(void) {
  blueprint_BrowsedOrRefusal result = blueprint_browse(read_clipboard(), &limits);
  if (result.kind != blueprint_BrowsedOrRefusal_ok) refuse(result.failed);

  blueprint_Browsed browsed = result.ok;
  if (browsed.entries.size == 0) puts("no codes or pieces");
  for (size_t i = 0; i < browsed.entries.size; i++) {
    printf("%zu: ", i + 1);
    describe(stdout, &browsed.entries.data[i].entry);
    print_contents(&browsed.entries.data[i].contents);
    putchar('\n');
  }

  if (browsed.damaged_words > 0) printf("damaged words: %" PRId64 "\n", browsed.damaged_words);
  blueprint_drop_Browsed(&browsed);
}

// Pastes the entry that `gather` lists under this number.
static void pick(int64_t number) {
  blueprint_GatheredOrRefusal result = blueprint_gather(read_clipboard(), limits.max_work);
  if (result.kind != blueprint_GatheredOrRefusal_ok) refuse(result.failed);

  blueprint_Gathered gathered = result.ok;
  if (number < 1 || (uint64_t)number > gathered.entries.size) quit("the chat has no such entry");
  const blueprint_Entry *entry = &gathered.entries.data[number - 1];
  if (entry->kind != blueprint_Entry_code) {
    fputs("that's ", stderr);
    describe(stderr, entry);
    fputc('\n', stderr);
    exit(1);
  }

  paste((blueprint_Bytes){(const uint8_t *)entry->code.data, entry->code.size});
  blueprint_drop_Gathered(&gathered);
}

int main(int argc, char **argv) {
  if (argc == 2 && strcmp(argv[1], "copy") == 0) {
    copy();
  } else if (argc == 2 && strcmp(argv[1], "paste") == 0) {
    paste(read_clipboard());
  } else if (argc == 3 && strcmp(argv[1], "split") == 0) {
    split(number_in(argv[2]));
  } else if (argc == 2 && strcmp(argv[1], "gather") == 0) {
    gather();
  } else if (argc == 3 && strcmp(argv[1], "pick") == 0) {
    pick(number_in(argv[2]));
  } else {
    quit("usage: demo copy < DRAWING, demo paste < CODE, demo split LIMIT < CODE,\n"
         "       demo gather < CHAT, or demo pick NUMBER < CHAT");
  }

  if (fflush(stdout) != 0 || ferror(stdout)) quit("couldn't write the answer");
}
