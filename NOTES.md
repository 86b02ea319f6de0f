# Notes

## Open questions
- Is the grid flat? The spec speaks of rectangles, so it has two dimensions and four facings. A game
  with floors can lay them side by side.
- Does a wire have a color or a socket? The spec names none, so a wire is just its two ends.
- What is "work"? It's taken to be one unit for each byte pasted, each cell of the grid, each cell
  that a rectangle, repeat or mirror covers, and each wire.

## Rules that must always hold
1. My friend gets exactly what I built: every part, every direction and every wire.
2. A repeat or a mirror is in my code only if the code would be longer without it.
3. A code that's over my cell limit or my work limit is refused before any grid is built, and costs
   only the time and memory that it takes to read.
4. Nothing that I paste can crash or hang my game, and nor can copying any valid building.
5. A code that was mistyped or cut short in the chat is refused.
6. The parts list says exactly how many of each part the building takes.

## Other rules
- A wire may be doubled, or join a part to itself.
- A grid may have no cells. Empty margins are kept, and not trimmed.
- ASCII spaces and newlines around a pasted code are ignored, but count as work. Any other text
  around it, or a space inside it, gets it refused.
- A paste that's longer than the work limit is refused unread, as too much work. Otherwise, a code
  that's over both limits is refused for its cells.
- A forged code whose wire ends on an empty cell is refused as malformed. That's found only once its
  grid is built, so only for a code that's within the limits.
- The encoder weighs only the most promising repeats and mirrors, as many as a fixed effort allows.
  A building whose code is far too long for a chat may lose some that would have shortened it.
