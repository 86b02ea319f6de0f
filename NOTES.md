# Notes

## Open questions
None.

## Rules that must always hold
1. My friend gets exactly what I built: every part, every direction and every wire.
2. My code is never longer than a plain list of my building's cells and its wires. A repeat or a
   mirror is in it only if it would be longer without, using the encoder's own rectangles.
3. A code that's over my cell limit or my work limit is refused before any grid is built, and costs
   only the time and memory that it takes to read.
4. Nothing that I paste, whether a code or a whole chat, can crash or hang my game, and nor can
   copying any valid building. This outranks giving every code in a chat its summary.
5. A code that was mistyped or cut short is refused. A missing, mistyped or cut piece, or a piece of
   another building, never gives my friend a wrong building.
6. I'm never told that a paste was cut short or mistyped, or isn't a code, when an intact code or
   piece is one of its words.
7. The parts list says exactly how many of each part the building takes.
8. No message is longer than my chat allows, and once my friend has pasted them all, in any order
   and among any talk, they get exactly my code. Only a forged piece of my set can spoil that.
9. Browsing lists everything that gathering does, in the same order. A summary there is exactly the
   size, the number of wires and the parts that I get by picking that code.

## Other rules
### Buildings and codes
- A grid is flat, so a game with floors lays them side by side. It may have no cells.
- Empty margins are kept, and empty cells count toward the sizes at which repeats are lost.
- A wire is just its two ends, with no color or socket. It may be doubled, or join a part to itself.
- The plain list wins a tie with any other code.
- Repeats and mirrors are found as well at the bottom of a base as at the top.
- A building's code may change from one release to the next, but an old code decodes as it did. The
  same code and limit always split into the same messages.

### Refusals
- ASCII spaces, tabs, form feeds and newlines around a code are ignored, but count as work. Anything
  else is other text, even a vertical tab or a second code.
- A paste that's longer than the work limit is refused unread, as too much work. Otherwise, a code
  that's over both limits is refused for its cells.
- Wires have no limit but work. So under README's limits, a forged code of 27 characters gives one
  part with a million wires, which takes 30 MB to decode.
- A forged code whose wire ends on an empty cell is refused as malformed, but only if it's within
  the limits, since that's found once its grid is built.
- Splitting refuses a limit under 64 before it looks at the code. It refuses a code that needs more
  than 52^6 - 1 pieces as too much work.
- Decoding and splitting refuse two sorts of paste in different words. If `BP` has no digit after
  it, splitting says that it isn't a code, while decoding says that it's damaged or, if its check is
  right, from another version. If it has the digit and a right check, but isn't one word, splitting
  says that it's damaged, while decoding says that it's malformed or from another version.

### Chats
- An intact word that isn't laid out as a piece is a code to splitting and gathering, even if it's
  of another version or describes no building. So one that calls itself piece 6 of 5 is listed, and
  decoding says that it's from another version.
- A damaged word is counted each time that it comes.
- The pieces of one code, cut into the same number, are one set, even if the limits differed. They
  may come more than once, and among other sets.
- Entries are in order of their first intact word. A code that's found twice, whole or in pieces, is
  listed at the earlier place. An unfinished or spoiled set is listed even if its code is too.
- Browsing judges each code by itself, so the talk around it isn't part of its work.
- The budget goes to the codes from the least work to the most, and to the earlier of two that tie.
  So costly codes never crowd out a cheaper one, but pasting more can take a summary away.
- A code that's over a limit, or can't be read, keeps its own refusal and uses none of the budget.
  One with a bad wire may use its share, whether that's a loose wire or a repeat of wires that
  reaches back too far.
