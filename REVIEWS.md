# Reviews

## 2027-01-08, at 9fa5af5
### What was tried
All of it went through the C library, under README's limits unless it says otherwise.
- 20,000 random buildings, decoded at the tightest limits that README promises, and 200,000 altered
  codes with mended checksums.
- 20,000 shuffled chats with missing, cut, doubled, forged and nested pieces, against a separate
  model of gathering. Each summary and refusal was compared with decoding, under limits from -1 up.
- Browsing megabytes of costly codes, cheap codes and codes with thousands of evenly spaced kinds.
  None took over 0.3 s. The budget covered 102 towns of 256 by 256, as README says.
- Encoding about 35 patterns, at sizes up to 1,024 by 1,024 and 65,535 by 16. The slowest took 10 s.

Nothing gave a wrong building, parts list or summary, and no paste crashed or hung.

### Bugs, worst first
**1. A base of small repeated blocks loses most of its repeats, well below 320 by 320.**
- Input: a square grid of 4 by 4 blocks in eight designs, with no wires and every part facing north.
  `demo copy` gives the same code for this drawing:
  ```python
  n = 256
  for y in range(n):
      designs = [(y // 4 * 64 + x // 4) ** 3 % 4099 % 8 for x in range(n)]
      print("".join(chr(65 + (16 * d + y % 4 * 4 + x % 4) ** 3 % 4099 % 26)
                    for x, d in enumerate(designs)))
  ```
- Right answer: a code that grows about as the area does, so about 10,000 characters at 256. SPEC.md
  says that repeated blocks are found, and NOTES.md that the effort is "enough for about 320 by 320".
  Even one repeat for each block, from the last block of its design, is far shorter than what the
  program gives. That's the last column, and those codes decode to the same grids.
- What it did:

  | n | Characters | Repeats and mirrors | Time | Messages of 2,000 | One repeat a block |
  |-|-|-|-|-|-|
  | 208 | 6,322 | 936 | 0.4 s | 4 | 15,044 |
  | 224 | 29,524 | 468 | 4.7 s | 16 | 17,419 |
  | 256 | 51,416 | 279 | 5.7 s | 27 | 22,685 |

  Walled rooms do it too. A town of 4 by 4 rooms in eight random designs went from 8,907 characters
  at 256 to 67,571 at 288. One of 5 by 5 rooms went from 7,657 at 288 to 83,402 at 320.

**2. Minor: a code that's refused before its grid is built can use browsing's budget, and lose its
own refusal.** Only forged codes do this.
- Input: browse 17 codes whose bodies are the numbers 1, 1, 1, k, 1, 1, 0, 1, 0, 1, 1000000, for k
  from 0 to 16. The first is `BP1bbbabbabab19230OUommUf`, and the last `BP1bbbqbbabab19230OqVSxjc`.
  Each has a repeat of wires with no wire before it, and decoding refuses it at once as malformed.
- Right answer: all 17 are malformed. NOTES.md says that "a code that's refused before its grid is
  built keeps its own refusal, and uses none of the budget".
- What it did: it listed the 17th as too much work.

### Known gaps, for the owner to decide
- **A cheap flood takes away a small code's summary.** After 44,000 codes for empty 20 by 20 grids
  (874 KB), the barracks are listed as "that code would take too much work to expand", yet picking
  them works. A game can't tell that refusal from a real one without decoding. The ticket gives every
  code its summary or decoding's refusal. NOTES.md has the budget as its open question.
- **Rule 2's gap is wider than the 4 characters in NOTES.md.** A crowded building's code can have
  repeats, and still be longer than listing every cell with no repeat or rectangle at all. A random
  16 by 16 grid with one copied block took 321 characters against 280. A 256 by 256 grid of 4 by 4
  blocks took 71,807, against about 65,600.
- **A code or piece that touches other letters or digits is lost.** After a bare time, as in
  `20:15BP1…`, it's ignored without even counting as damaged. Pieces that are pasted end to end are
  one damaged word, so a game has to put a space between pastes. A code that the chat wraps onto two
  lines is damaged too.
- **One forged piece spoils a set,** even when all of its real pieces are there.
- **One turned floor tile spoils a mirror.** A mirrored 32 by 32 plan went from 244 characters to 448.
- **A facing of 4 aborts the game** in `blueprint_encode`, outside `blueprint_TRY`.
- **Wires have no limit but work.** `BP1bbbabbacbaab19230OXXSauh` gives one part and 1,000,001 wires.
