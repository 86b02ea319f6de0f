# Reviews

## 2027-01-08, at 9fa5af5
### What was tried
All of it went through the C library, under README's limits unless it says otherwise.
- 20,000 random buildings, decoded at the tightest limits that README promises, and 200,000 altered
  codes with mended checksums.
- 20,000 shuffled chats with missing, cut, doubled, forged and nested pieces, against a separate
  model of gathering. Each summary and refusal was compared with decoding, under limits from -1 up.
- Browsing megabytes of costly codes, cheap codes and codes with thousands of evenly spaced kinds.
  None took over 0.3 s. The budget covered 102 towns of 256 by 256, as README says.
- Encoding about 35 patterns, at sizes up to 1,024 by 1,024 and 65,535 by 16. The slowest took 10 s.

Nothing gave a wrong building, parts list or summary, and no paste crashed or hung.

### Bugs, worst first
**1. A base of small repeated blocks loses most of its repeats, well below 320 by 320.**
- Input: a square grid of 4 by 4 blocks in eight designs, with no wires and every part facing north.
  `demo copy` gives the same code for this drawing:
  ```python
  n = 256
  for y in range(n):
      designs = [(y // 4 * 64 + x // 4) ** 3 % 4099 % 8 for x in range(n)]
      print("".join(chr(65 + (16 * d + y % 4 * 4 + x % 4) ** 3 % 4099 % 26)
                    for x, d in enumerate(designs)))
  ```
- Right answer: a code that grows about as the area does, so about 10,000 characters at 256. SPEC.md
  says that repeated blocks are found, and NOTES.md that the effort is "enough for about 320 by 320".
  Even one repeat for each block, from the last block of its design, is far shorter than what the
  program gives. That's the last column, and those codes decode to the same grids.
- What it did:

  | n | Characters | Repeats and mirrors | Time | Messages of 2,000 | One repeat a block |
  |-|-|-|-|-|-|
  | 208 | 6,322 | 936 | 0.4 s | 4 | 15,044 |
  | 224 | 29,524 | 468 | 4.7 s | 16 | 17,419 |
  | 256 | 51,416 | 279 | 5.7 s | 27 | 22,685 |

  Walled rooms do it too. A town of 4 by 4 rooms in eight random designs went from 8,907 characters
  at 256 to 67,571 at 288. One of 5 by 5 rooms went from 7,657 at 288 to 83,402 at 320.

**2. Minor: a code that's refused before its grid is built can use browsing's budget, and lose its
own refusal.** Only forged codes do this.
- Input: browse 17 codes whose bodies are the numbers 1, 1, 1, k, 1, 1, 0, 1, 0, 1, 1000000, for k
  from 0 to 16. The first is `BP1bbbabbabab19230OUommUf`, and the last `BP1bbbqbbabab19230OqVSxjc`.
  Each has a repeat of wires with no wire before it, and decoding refuses it at once as malformed.
- Right answer: all 17 are malformed. NOTES.md says that "a code that's refused before its grid is
  built keeps its own refusal, and uses none of the budget".
- What it did: it listed the 17th as too much work.

### Known gaps, for the owner to decide
- **A cheap flood takes away a small code's summary.** After 44,000 codes for empty 20 by 20 grids
  (874 KB), the barracks are listed as "that code would take too much work to expand", yet picking
  them works. A game can't tell that refusal from a real one without decoding. The ticket gives every
  code its summary or decoding's refusal. NOTES.md has the budget as its open question.
- **Rule 2's gap is wider than the 4 characters in NOTES.md.** A crowded building's code can have
  repeats, and still be longer than listing every cell with no repeat or rectangle at all. A random
  16 by 16 grid with one copied block took 321 characters against 280. A 256 by 256 grid of 4 by 4
  blocks took 71,807, against about 65,600.
- **A code or piece that touches other letters or digits is lost.** After a bare time, as in
  `20:15BP1…`, it's ignored without even counting as damaged. Pieces that are pasted end to end are
  one damaged word, so a game has to put a space between pastes. A code that the chat wraps onto two
  lines is damaged too.
- **One forged piece spoils a set,** even when all of its real pieces are there.
- **One turned floor tile spoils a mirror.** A mirrored 32 by 32 plan went from 244 characters to 448.
- **A facing of 4 aborts the game** in `blueprint_encode`, outside `blueprint_TRY`.
- **Wires have no limit but work.** `BP1bbbabbacbaab19230OXXSauh` gives one part and 1,000,001 wires.

## 2027-01-08, second review, at 636f45d
The code hasn't changed since the review above, so its two bugs are still open.

### What was tried
All of it went through the C library or the demo, looking where that review didn't.
- Copied and mirrored halves of twelve patterns, villages of repeated houses on empty, plain and
  checkered ground, and walls, lamps and rivers across tiled floors and rooms, up to 256 by 256.
- 1,400 random tilings up to 65,536 cells, both square and thin, and 18 larger ones, for time.
- Repeated wiring in several orders, and lists of a million wires. None took over 0.4 s.
- Eight threads at once, each encoding, splitting, browsing, decoding and surviving a bad facing in
  `blueprint_TRY`, with the caller under AddressSanitizer. Each chat was freed straight after.
- Null lists, sides of 0, garbage in empty cells, the largest kind, the lowest and highest limits,
  and every prefix of the barracks beside an unreadable page. The header as C99, C11, C17 and C++.
- Codes inside links, markup, color escapes and Unicode spaces, and odd wire lines in the demo.

Every grid came back exactly, and nothing crashed, hung or leaked.

### Bug
**A curved wall or a river across a repeating floor loses the repeats and mirrors below it, even an
exactly mirrored half, from 97 by 97.** Unlike bug 1 above, these codes have only dozens of repeats,
and the round walls encode in under a second.
- Input: give `demo copy` this round wall on a checkered floor. It's symmetric both ways.
  ```python
  n = 211
  r = n // 2
  for y in range(n):
      print("".join("#" if round(((x - r) ** 2 + (y - r) ** 2) ** 0.5) == r else "ab"[(x + y) % 2]
                    for x in range(n)))
  ```
- Right answer: about the code of its top r + 1 rows, plus one mirror. SPEC.md says that mirrored
  halves and repeated blocks are found, and NOTES.md that the effort is "enough for about 320 by
  320". README allows that some are missed, but warns of a large loss only for thousands of small
  blocks. The last column is the program's own code for the top rows with that mirror added by hand,
  and those codes decode to the same grids.
- What it did: the codes were over 1.5 times that long for 63 of the 112 odd sizes from 33 to 255.

  | n | Characters | Messages of 2,000 | Top rows and one mirror |
  |-|-|-|-|
  | 97 | 706 | 1 | 281 |
  | 161 | 1,935 | 1 | 345 |
  | 211 | 3,520 | 2 | 383 |
  | 253 | 4,548 | 3 | 572 |

- Ordinary rooms do it too. This base's bottom half is an exact copy of its top, which takes 4,159
  characters alone. With one repeat added that's 4,171, but the program gave 6,820. With the bottom
  mirrored it gave 8,000.
  ```python
  room = "####+### #bb___l_ #_______ #_______ #___t___ #_______ #c______ #c_____s".split()
  from math import sin
  for y in [*range(128)] * 2:
      print("".join("~" if abs(x - 128 - 85 * sin(y / 28)) < 3 else room[y % 8][x % 8]
                    for x in range(256)))
  ```
- So do 43 identical 9 by 9 houses along a diagonal road, at 256 by 256. They took 415 characters on
  a plain floor and 10,717 on a checkered one. Scattered at random on that floor, 50 took 673.

### Known gaps, for the owner to decide
- **Repeated wiring is found only if the game lists the wires in a regular order.** 1,024 identical
  rooms with six wires each took 172 characters room by room, and 41,286 with the list shuffled, as
  a hash table would give it. README says that the order is kept, but not to sort the wires first.
- **Copying can take 20 s at 256 by 256,** and the game can't cancel it. That was three designs of
  16 by 5 blocks, in two kinds of part, with one cell in 20 redrawn at random. README says "seconds".
- **Decoding blames the code for what follows it.** The barracks with a full stop, a no-break space
  or C's zero byte after them were "cut short or mistyped", so a player would ask for the code
  again. NOTES.md says only that they're refused. Gathering finds the code in all three.
