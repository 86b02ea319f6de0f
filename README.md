# Base Blueprint Codes
This is a library for a building game that's written in C. It lets players swap their buildings
through chat. It turns a building into a short *code* of letters and digits, and it safely turns a
code that a friend pastes back into exactly that building. The game keeps the world and the
clipboard, and the library keeps nothing between calls.

A *building* is a grid of cells and a list of wires. Each cell is empty or holds a *part*, which has
a *kind* (the game's own number for a wall, a lamp and so on) and one of four *facings*. A *wire*
runs from one part to another. The code is short because it draws the grid with filled rectangles,
with *repeats* that copy an earlier block, and with *mirrors* that copy one the other way around.

For example, these are the barracks in hosts/c/barracks.txt, which also have three wires:

    #########################################
    #b__l#b__l#b__l#>>v___v<<#l__b#l__b#l__b#
    #b___#b___#b___#^_v_G_v_^#___b#___b#___b#
    #c__t#c__t#c__t#^<<___>>^#t__c#t__c#t__c#
    ##+####+####+#####_____#####+####+####+##
    #___________________s___________________#
    ###################+++###################

This is their code:

    BP1Phn2KF2h1NaaaaldJBdrqvhb3xcjqtfirl1gcftcg3lcezd1Tkvn1kch2jcocb1kcb2ji1Hm3occcplfjaXuhPad3X4M4N6Bb6dbEjFyg

## Copy and paste a building
To copy a building, *encode* it. To paste a code, *decode* it, which gives the building and its
*parts list*, the number of parts of each kind. A code that can't be used gets a *refusal*, which
says why. For example, `too_much_work` means that it's too costly to expand, and `other_text` that
something else was pasted with it.

A stranger's short code could describe a vast building, so decoding takes two limits:
- **`max_cells`** limits the width times the height.
- **`max_work`** limits the code's *work*. That's the sum of the bytes pasted, the cells in the
  grid, the cells that each rectangle, repeat and mirror covers, and the wires. A code from this
  library needs at most 11 for each cell, plus its length and its wires.

Save this program as example.c, at the top of this project.
```c
#include "blueprint.h"
#include <stdio.h>

int main(void) {
  // A switch, an empty cell and a lamp. The kinds are the game's own numbers.
  blueprint_PartOrNone cells[3] = {
      {true, {.kind = 7, .facing = blueprint_Facing_east}},
      {.is_some = false},
      {true, {.kind = 9, .facing = blueprint_Facing_north}},
  };
  blueprint_Wire wire = {.from = {0, 0}, .to = {2, 0}};
  blueprint_Building building = {.width = 3, .height = 1,
                                 .cells = {.data = cells, .size = 3},
                                 .wires = {.data = &wire, .size = 1}};

  blueprint_TextOrFlaw code = blueprint_encode(&building);
  if (code.kind != blueprint_TextOrFlaw_ok) return 1;
  printf("%.*s\n", (int)code.ok.size, code.ok.data);  // No zero byte follows it.

  blueprint_Limits limits = {.max_cells = 256 * 256, .max_work = 1 << 20};
  blueprint_Bytes pasted = {(const uint8_t *)code.ok.data, code.ok.size};
  blueprint_DecodedOrRefusal decoded = blueprint_decode(pasted, &limits);
  if (decoded.kind == blueprint_DecodedOrRefusal_ok) {
    printf("%d by %d\n", decoded.ok.building.width, decoded.ok.building.height);
    for (size_t i = 0; i < decoded.ok.parts.size; i++) {
      blueprint_PartCount line = decoded.ok.parts.data[i];
      printf("%lld of kind %u\n", (long long)line.count, line.kind);
    }

    blueprint_drop_Decoded(&decoded.ok);
  } else {
    blueprint_Str why = blueprint_explain(decoded.failed);
    printf("%.*s\n", (int)why.size, why.data);
  }

  blueprint_drop_Text(&code.ok);
}
```
Then build the library, and compile and run the program.
```sh
stet build blueprint.stet --lib c -o dist
cc -O2 -iquote dist example.c dist/libblueprint.a -pthread -o dist/example
dist/example
```
It prints the code, and then what was pasted.
```text
BP1dbcDgdbacabbeKHKhAe
3 by 1
1 of kind 7
1 of kind 9
```

Three more calls deal with the chat itself:
- *Splitting* cuts a code that's too long for one message into a *set* of numbered *pieces*. Each
  piece carries a *fingerprint*, which says what code it's from.
- *Gathering* takes a whole pasted chat, and lists an *entry* for each code or set in it. An entry
  is a whole code, an *unfinished* set that lacks pieces, or a *spoiled* set whose pieces don't make
  their code.
- *Browsing* lists the same entries, and gives each code a *summary* of its size, its number of
  wires and its parts list. The codes in one paste share a *budget* of 16 times `max_work` for that.

## What's proved, and what's only tested
In short, it's proved that a friend whose limits allow it gets exactly the building that was copied,
that no paste can crash the library or make it loop forever, and that no grid is built for a code
that's over a limit. It's only tested that the encoder finds the repeats that you'd expect, that the
calls are quick, and that a mistyped code is noticed.

The lists below use a few more terms. A *word* is a longest run of ASCII letters and digits. Every
code and piece ends in a checksum. One is *intact* if it's a single word that begins with `BP` and a
digit, and its checksum is right. A word that begins that way with a wrong checksum is *damaged*.
Anyone can work out a checksum, so a *forged* code or piece, which this library didn't write, can be
intact too.

The proofs assume that C passes valid values, that memory and stack don't run out, and that Stet's
standard library does what it claims. Their main claims are in blueprint.stet and proved.stet.

**Proved of encoding,** for any building with fewer than 2^32 wires:
- It ends, and doesn't abort. It refuses a building exactly when the number of cells is wrong or a
  wire lacks a part at one end, and the reason that it gives is true.
- The code has only letters and digits. Decoding it gives back every part, facing and wire, with
  the wires in the same order, under any limits that allow its cells and the work given above.
- Each repeat or mirror shortens the code, and so do all of them together, compared with the
  rectangles that this encoder would draw instead. Those aren't always the best.
- The code is no longer than a *plain list*, which writes out every cell in turn and has the same
  wires. If it has a repeat or a mirror, it's shorter.
- A run of wires can be written as a repeat too, and the code would be longer with any one of those
  spelled out.

**Proved of decoding,** for any pasted bytes and any limits:
- It ends, and doesn't abort.
- The grid is built only for a code that's within both limits, and a well-formed code that's within
  them is never refused as too large. The game never gets more cells than `max_cells`, or more cells
  and wires than `max_work`.
- A decoded grid has width times height cells, and a part at both ends of every wire.
- The parts list has each kind in the grid once, in order, with its exact count.
- An intact piece that's by itself, and within the work limit, is refused as a piece.
- A paste that's within the work limit is refused as `other_text` exactly when one of its words is
  an intact code or piece, and it has more than ASCII spaces around that word. A paste with such a
  word is never called cut short, mistyped or not a code.

**Proved of splitting,** for any bytes and any limit on a message's length:
- It ends, and doesn't abort. It refuses a limit under 64 and anything but an intact code, and takes
  any other code of up to 600 GB.
- Under a limit of 64 or more, the rule for `other_text` is the same as in decoding.
- No message is longer than the limit, and each has only letters and digits.
- A code that fits is one message, unchanged. Any other, of L characters, takes L / (limit - 32)
  pieces, rounded up, and they're numbered from 1.

**Proved of gathering,** for any pasted bytes and any work limit:
- It ends, and doesn't abort. It refuses just the pastes that are longer than the limit, and doesn't
  search those.
- If all of a code's messages are pasted, in any order and among any talk, that exact code is
  listed. The one exception is a paste that also has a forged piece of that code.
- Each intact code in the paste is listed, and no code twice.
- A set with two different pieces of the same number is listed as spoiled. Any other that lacks
  pieces is listed as unfinished, with its count and exactly the missing numbers, as rising ranges.

Those rules cover only a code or a piece that's on one line, with no ASCII letter or digit touching
either end. Any other isn't found, so put a space or a newline between pastes.

**Proved of browsing,** for any pasted bytes and any limits:
- It ends, and doesn't abort. It refuses just the pastes that gathering does, and doesn't search
  those. Otherwise it gives gathering's entries in the same order, and its count of damaged words.
- A summary has exactly the width, height, number of wires and parts list that decoding that code
  gives under those limits. Each whole code has a summary or a refusal, and no other entry does.
- A refusal is the one that decoding gives, unless the budget runs out. A code may be listed as
  `too_much_work` if it and the others that cost no more are over the budget together. So even a
  small code can lose its summary to a flood of smaller ones.
- The work of the codes that have a summary, or that were refused for a bad wire, adds up to no more
  than the budget.

**These are checked on every call:**
- `blueprint_encode` aborts on a facing above 3, or on 2^32 wires or more. `blueprint_explain`
  aborts on a number that isn't a refusal.
- A set's pieces have to join into an intact code with the fingerprint that they carry, or else the
  set is spoiled. So a mix of pieces can give a wrong building only if it matches 62 bits of the
  right one's SHA-256.

**These are only tested:**
- The encoder finds the rectangles, repeats and mirrors that you'd expect, within the limits
  below. The tests have the rooms of towns, small blocks up to 320 by 320, and the copied or
  mirrored halves of floor plans and of floors that a curved wall or a river crosses.
- Encoding is quick. hosts/c/bases.c holds bases of small blocks, with and without scattered
  changes, to a multiple of the time that a grid with nothing to repeat takes.
- A code with a changed, missing, doubled or swapped character, or one that's cut short, is
  refused. The checksum is a CRC-32, which catches accidents and not forgery.
- A mistyped or cut piece isn't used, and other buildings' pieces get other fingerprints.
- The entries are in order, no set is listed twice, two spoiled or unfinished sets never share an
  entry, and the damaged words are counted. That's tested against a plain model on random chats.
- Codes mean what FORMAT.md says. That's tested against a second, plain decoder, and a piece's
  layout is tested against one that was worked out by hand.
- A code over a limit takes time and memory only in proportion to its length, and any other in
  proportion to its work. hosts/c/costs.c holds hostile codes of many lengths to 100 bytes for each
  unit of work plus 8 KB, and to a loose 1,000 ns a unit plus 20 ms.
- Gathering takes time and memory only in proportion to the paste's length. Hostile chats are
  held to the same bounds, with a unit for each byte.
- Browsing takes time only in proportion to the paste's length plus the budget, and holds one
  grid at a time, on megabytes of short and costly codes. Which of several equally costly codes get
  the last of the budget is only tested too.
- All five calls work on a thread with 64 KB of stack.
- Calls from C leak nothing, and a game can survive a bad facing, a bad refusal or a lack of memory,
  as the next section shows.

## Advice on calling it
The build writes dist/blueprint.h, which documents each type. Each side of a grid can be up to
65,535.
- **Decode and split take a code by itself.** With a full stop, backticks or a zero byte, it's
  refused as `other_text`. Pass such a paste to `blueprint_gather`, which finds the code in it.
- **A pasted code can name any kind of part,** so check the parts list before you build.
- **Give one fixed facing to parts that don't turn,** such as floors and walls. A mirror turns any
  kind that the building has facing both ways. So one floor tile that faces south, among floors that
  face north, spoils a top-to-bottom mirror, and can double the code.
- **List the wires in a regular order,** such as room by room. Their order is kept, so repeated
  wiring is found only if it repeats in the list too.
- **Encode large selections away from the frame loop.** That can take seconds, and the game can't
  cancel it.
- **A part whose facing is above 3 aborts the game** in `blueprint_encode`, so wrap a facing when
  you turn it. So does passing `blueprint_explain` a number that isn't a refusal, and so does
  running out of memory.

To survive an abort, make the call inside `blueprint_TRY`:
```c
blueprint_TextOrFlaw code;
if (blueprint_TRY(NULL, code = blueprint_encode(&building)) != blueprint_RETURNED) {
  puts(blueprint_stopped());  // There's no code to use or to free.
}
```
A bad argument leaks nothing. For a lack of memory to leak nothing either, pass a zeroed
`blueprint_Heap` in place of `NULL`, and free the result inside a `blueprint_TRY` with that heap.

### Send a long code, and paste a chat
`blueprint_split` gives the messages to post, for a chat that allows at least 64 characters. A code
that fits is one message, unchanged. Otherwise each is a numbered piece, which spends 32 characters
on its number, its code's fingerprint and its own checksum.
```c
blueprint_TextListOrRefusal messages = blueprint_split(code_bytes, 2000);
if (messages.kind == blueprint_TextListOrRefusal_ok) {
  for (size_t i = 0; i < messages.ok.size; i++) post(messages.ok.data[i]);
  blueprint_drop_TextList(&messages.ok);
}
```
`blueprint_gather` takes whatever the player pasted, and lists the codes in it, whether they came
whole or in pieces. It builds no grid, so decode the one that the player picks, under your usual
limits. When they paste more, gather again from all that they've pasted.
```c
blueprint_GatheredOrRefusal gathered = blueprint_gather(pasted, limits.max_work);
if (gathered.kind == blueprint_GatheredOrRefusal_ok) {
  for (size_t i = 0; i < gathered.ok.entries.size; i++) {
    const blueprint_Entry *entry = &gathered.ok.entries.data[i];
    switch (entry->kind) {
      case blueprint_Entry_code: offer(entry->code); break;
      case blueprint_Entry_unfinished: ask_for(entry->unfinished.missing); break;
      case blueprint_Entry_spoiled: warn(); break;
    }
  }

  blueprint_drop_Gathered(&gathered.ok);
}
```
- **A forged piece can claim a set of 19 billion,** so show the missing ranges, and don't loop over
  their numbers. Anyone who sees a set can also spoil it with a forged piece, until that's left out.
- **`damaged_words`** counts what began like a code or a piece, but was cut short or mistyped.
- **`blueprint_explain`** has words for these calls' refusals too.

### Say what each code holds
Pass `blueprint_browse` the limits that you decode with. A summary has no cells or wires, so still
decode the code that the player picks.
```c
blueprint_BrowsedOrRefusal browsed = blueprint_browse(pasted, &limits);
if (browsed.kind == blueprint_BrowsedOrRefusal_ok) {
  for (size_t i = 0; i < browsed.ok.entries.size; i++) {
    const blueprint_BrowsedEntry *listed = &browsed.ok.entries.data[i];
    show_entry(&listed->entry);  // This is just as in gathering.
    switch (listed->contents.kind) {
      case blueprint_Contents_summary: show_summary(&listed->contents.summary); break;
      case blueprint_Contents_refused: show(blueprint_explain(listed->contents.refused)); break;
      case blueprint_Contents_no_code: break;  // It's an unfinished or spoiled set.
    }
  }

  blueprint_drop_Browsed(&browsed.ok);
}
```
Browsing has a budget because each code has to be expanded, and a chat can hold thousands that each
take the whole work limit. Under the example's limits, the budget is enough for about a hundred
towns of 256 by 256. Past it, the costliest codes are listed as `too_much_work`. Let the player pick
those anyway, since decoding one alone may succeed.

## How short, and how quick?
A 64 by 64 town of five room designs takes 361 characters, 5 ms to encode and 0.1 ms to decode. At
256 by 256 it's 2,684 characters, 60 ms and 0.8 ms. hosts/c/bench.c measures these.

**The slowest 256 by 256 building that we found takes 5 or 6 s to encode.** It's `patched` in
bench.c, which has 3 by 5 blocks in four designs, with one cell in six redrawn. It was the slowest
of 400 such bases, so there may be slower ones. A random maze takes under a second at that size, and
9 s at 1,024 by 1,024.

The costliest hostile codes that we tried took about 110 ns to decode for each unit of work, and
under 100 bytes a unit plus 8 KB. For a code that's over a limit, only the bytes pasted count toward
those costs. A hostile megabyte of chat took about 10 ms to gather, or 0.3 s to browse under the
example's limits, and up to 50 MB for either.

The encoder spends a fixed effort on weighing the most promising repeats and mirrors, and the game
can't change that. It doesn't find everything, and these are its limits:
- **A base can have more repeats than there's time to weigh.** Then it loses most of them at once,
  and its code can be as long as a plain list of its cells. Blocks of 4 by 4 in eight designs take
  58,000 characters and 4 s at 640 by 640, but are a plain list at 768 by 768. A town of rooms keeps
  its repeats at 1,024 by 1,024, but not at 65,535 by 16, since the limit is lower for long rows.
- **Scattered changes, tiny blocks and many designs bring that limit down.** These keep their
  repeats at 256 by 256, but not at 320 by 320: those blocks with one cell in 12 redrawn, and 3 by 3
  blocks in 300 designs. These have lost them at 256 by 256: those blocks with one cell in eight
  redrawn, and 2 by 2 blocks in 16 designs.
- **Thousands of repeats are given up if they seem to save little,** since they take seconds to
  weigh. So 4 by 4 blocks of just two kinds, in 40 designs, take 55,000 characters at 320 by 320,
  where 43,000 would do.
- **A large grid with many repeats is painted in bands of rows,** and no rectangle crosses from one
  to the next. That costs some bases of rooms nearly 7% in length, and it may cost others more.
- **A block that's rare can be missed among many that look like it,** since the search remembers
  only the last 16 places where it saw each corner of a block.

## Try the demo
hosts/c/demo.c is a small caller that reads and prints buildings as text.
```sh
hosts/c/build.sh dist demo
dist/demo copy < hosts/c/barracks.txt     # Prints the code.
dist/demo paste < hosts/c/barracks.code   # Prints the grid, the wires and the parts list.

dist/demo split 64 < hosts/c/barracks.code > dist/chat.txt   # Prints four pieces.
dist/demo gather < dist/chat.txt   # Says what each code in a chat log holds, and what's missing.
dist/demo pick 1 < dist/chat.txt   # Pastes the first of them.
```

## Find your way around
FORMAT.md describes the code itself, and NOTES.md has the finer rules. blueprint.stet has the calls.
To follow a paste through src/, start at envelope.stet, and to follow a copy, start at encoder.stet.
`stet prove` proves the claims, and `stet test --scripts` runs the tests, including those in C.
