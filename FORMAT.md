# The format of a code
A code is `BP`, the version `1`, a body and a checksum. It has only ASCII letters and digits.

## Numbers
The body is a series of numbers. The letters `a` to `z` and `A` to `Z` are 0 to 51, and decimal
digits before a letter add that many 52s. So `c` is 2, and `10c` is 522. None is above 2^40.
A *signed* number 0, -1, 1, -2, 2… is written as 0, 1, 2, 3, 4…

The checksum is zlib's CRC-32 of all that comes before it, as six letters in base 52, lowest first.

## The body
1. The width and the height, each up to 65,535.
2. The palette.
3. The fills.
4. The stamps, which are the repeats and mirrors.
5. The wires.

Each list starts with how many entries it has. Cell (x, y) has the number `y * width + x`.

### The palette
Each entry is a part's key, `kind * 4 + facing`, where north, east, south and west are 0 to 3. The
keys rise, and each is written as how many keys it skips. There are no more entries than cells.

A *tile* is 0 for an empty cell, 1 for the palette's first entry, and so on.

### Fills
The grid starts empty. Each fill paints a rectangle with one tile, over whatever was there. Fills
are in order of their first cells, and `skip` is how many cells lie between one's first cell and
that of the fill before.

    placement = skip * 4 + (1 if the width is given) + (2 if the height is given)

If that's 0, the fill is just its tile. Otherwise it's the palette's size plus the placement, the
width and the height if they're given, and the tile. A side that isn't given is 1.

### Stamps
A stamp copies a source rectangle to a target of the same size. Both are inside the grid, and there
are no more stamps than cells. A stamp is five numbers:
- `distance * 3 + style`. The distance is to the target's first cell, from that of the stamp before
  (or from cell 0). Style 0 repeats, 1 swaps left and right, and 2 swaps top and bottom.
- The width and the height.
- The source's x and y, less the target's. These are signed.

After all the fills, cells are visited in order, and each is copied by the last stamp that covers
it, from whatever its source cell holds by then. So one repeat that overlaps its own source makes a
whole row of rooms.

Style 1 also swaps east and west facings, and style 2 north and south, but only for a part that the
palette has both ways. So a wall that always faces north is mirrored as it is.

### Wires
A wire is two signed differences between cell numbers. Its `offset` is from the start of the wire
before (or from cell 0) to its own start, and its `span` is from there to its end. Both ends have to
be on parts.

Each entry in the list is one of these:
- One wire: its offset as a signed number plus 1, and then its span.
- A repeat: 0, a `distance` and a `count`. That's `count` more wires, each with the offset and the
  span of the wire that's `distance` before it.

## Pieces
A code that's too long for one message is sent as a set of pieces. A piece has only letters and
digits, and is 32 characters longer than the stretch of the code that it carries.

| Characters | What they are |
|-|-|
| 3 | `BP0`. No code will ever have the version 0. |
| 11 | The code's *fingerprint*: the first 11 bytes of its SHA-256, each modulo 52, as letters. |
| 6 | How many pieces the set has, in base 52, lowest letter first. |
| 6 | This piece's number, written the same way. It's from 1 to that count. |
| any | The stretch of the code. |
| 6 | The checksum of all that comes before it in the piece. |

A code of L characters, for messages of up to `limit`, has L / (limit - 32) pieces. Each carries the
next L / count characters, and the last carries what's left. Both divisions round up. So the cuts
depend only on the code and the count, and pieces with the same fingerprint and count are one *set*.
