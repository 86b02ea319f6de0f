# Notes

## Open questions
None.

## Rules that must always hold
1. My friend gets exactly what I built: every part, every direction and every wire.
2. A repeat or a mirror is in my code only if the code would be longer without it.
3. A code that's over my cell limit or my work limit is refused before any grid is built, and costs
   only the time and memory that it takes to read.
4. Nothing that I paste, whether a code or a whole chat, can crash or hang my game, and nor can
   copying any valid building.
5. A code that was mistyped or cut short in the chat is refused.
6. The parts list says exactly how many of each part the building takes.
7. No message is longer than my chat allows, and once my friend has pasted them all, in any order
   and among any talk, they get exactly my code. Only a forged piece of my set can spoil that.
8. A missing, mistyped or cut piece, or a piece of another building, never gives my friend a wrong
   building.
9. When the list shows a summary, that's exactly the size, the number of wires and the parts that I
   get by picking that code.
10. Browsing lists everything that gathering does, in the same order.
11. I'm never told that a paste was cut short or mistyped, or isn't a code, when an intact code or
    piece is one of its words.
12. My code is never longer than a plain list of my building's cells and its wires.

## Other rules
### Buildings and codes
- A grid is flat, with four facings. A game with floors can lay them side by side.
- A grid may have no cells. Empty margins are kept, and not trimmed.
- A wire is just its two ends, with no color or socket. It may be doubled, or join a part to itself.
- The *plain list* has one tile for each cell in turn, even an empty one. It wins a tie.
- Rule 2 is judged against the encoder's own rectangles and the plain list, since the best
  rectangles are costly to find. So `BP1gjcedhndecgajecb1zccbmfc1ecckcbIbidaacaglSj` has a mirror,
  though other rectangles alone would draw it in 4 fewer characters.
- The encoder weighs only the most promising repeats and mirrors, as many as a fixed effort allows.
  The game can't set that effort, or cancel a call. It's enough for most bases of small blocks up to
  320 by 320, and README.md gives the limits. Empty cells count toward the size.
- Repeats and mirrors are found as well at the bottom of a base as at the top.
- A building's code may change from one release to the next, but an old code decodes as it did.

### Decoding
- ASCII spaces, tabs, form feeds and newlines around a pasted code are ignored, but count as work.
- A paste that has an intact code or piece as one of its words, and anything else besides those
  spaces, is refused for its other text, whatever that code holds. A second code is other text too.
- A paste that's longer than the work limit is refused unread, as too much work. Otherwise, a code
  that's over both limits is refused for its cells.
- Wires have no limit but work. So under README's limits, a forged code of 27 characters gives one
  part with a million wires, which takes 30 MB to decode.
- A forged code whose wire ends on an empty cell is refused as malformed. That's found only once its
  grid is built, so only for a code that's within the limits.

### Splitting
- A code is *intact* if it begins with `BP` and a digit, has only letters and digits, passes its
  check and isn't a piece. It may be of any version, and needn't describe a building.
- A limit under 64 is refused first, even for a code that would fit. Spaces around the code are
  ignored, and other text is refused, as in decoding.
- Decoding and splitting refuse two sorts of paste in different words. If `BP` has no digit after
  it, splitting says that it isn't a code, while decoding says that it's damaged or, if its check is
  right, from another version. If it has the digit and a right check, but isn't one word, splitting
  says that it's damaged, while decoding says that it's malformed or from another version.
- The same code and limit always give the same messages.
- A set can have up to 52^6 - 1 pieces, which is enough for a code of 600 GB under any limit. A code
  that needs more is refused as too much work.

### Gathering
- A *word* is a longest run of ASCII letters and digits. One that begins with `BP` and a digit is a
  code, a piece or, if it fails its check, damaged. Damaged words are counted each time they come,
  and all other words are ignored.
- A word that passes its check, but isn't laid out as a piece, is a code. So one that calls itself
  piece 6 of 5 is listed, and decoding says that it's from another version.
- The pieces of one code, cut into the same number, are a *set*, even if the limits differed. They
  may come in any order, more than once, and among other sets.
- A set is spoiled if two different intact pieces claim one place in it, even while others are
  missing. So is one whose pieces are all there, but don't make the code that they were cut from.
- Entries are in order of their first intact word. A code that's found twice, whole or in pieces, is
  listed once, at the earlier place. An unfinished or spoiled set is listed even if its code is too.
- A paste that's longer than the work limit is refused unread, as too much work. Any other takes
  time and memory only in proportion to its length, whatever its pieces claim.

### Browsing
- Each code is judged by itself, as decoding would judge it. The talk around it isn't its work.
- The codes that one call expands share a *budget* of 16 times the work limit. They're taken from
  the least work to the most, and the earlier of two that tie comes first. So costly codes never
  crowd out a cheaper one, but pasting more can take a costly code's summary away.
- The owner has settled that 16 times is right. Expanding every code of a hostile chat would hang
  the game for minutes, and rule 4 outranks giving each a summary.
- A code that the budget doesn't reach is listed as too much work, though picking it may succeed.
- A code that's over a limit, or can't be read, keeps its own refusal and uses none of the budget.
- The owner has settled that a code with any bad wire may use its share. That includes a loose wire,
  and a repeat of wires that reaches back too far.
