# Notes

## Open questions
- Is the grid flat? The spec speaks of rectangles, so it has two dimensions and four facings. A game
  with floors can lay them side by side.
- Does a wire have a color or a socket? The spec names none, so a wire is just its two ends.
- What is "work"? It's taken to be one unit for each byte pasted, each cell of the grid, each cell
  that a rectangle, repeat or mirror covers, and each wire.
- Should a facing above 3 be refused as a flaw? Today it aborts the game, unless the call is inside
  `blueprint_TRY`. Refusing it would make a facing a plain byte in the C header, and add a flaw.
- Is "shortens the code" to be judged against the encoder's own rectangles? It's taken that way,
  since the best rectangles are costly to find. So `BP1gjcedhndecgajecb1zccbmfc1ecckcbIbidaacaglSj`
  has a mirror, though other rectangles alone would draw it in 4 fewer characters.
- Should the game say which kinds of part can turn? Today a mirror turns a part only if the building
  has it facing both ways. So one floor tile that faces south, among floors that face north, spoils
  a top-to-bottom mirror, and can double the code. Changing that needs a new version of the format.
- How large can a selection be? The encoder's effort is set for up to about 320 by 320. A town of
  five room designs takes 5,600 characters at 384 by 384, but at 448 by 448 it loses most of its
  repeats, and takes 45,000 and 8 s. The game can't set the effort, or cancel a call.
- Should wires have a limit of their own? They only count as work, so under README's limits a forged
  code of 27 characters gives one part with a million wires, which takes 30 MB to decode.

## Rules that must always hold
1. My friend gets exactly what I built: every part, every direction and every wire.
2. A repeat or a mirror is in my code only if the code would be longer without it.
3. A code that's over my cell limit or my work limit is refused before any grid is built, and costs
   only the time and memory that it takes to read.
4. Nothing that I paste can crash or hang my game, and nor can copying any valid building.
5. A code that was mistyped or cut short in the chat is refused.
6. The parts list says exactly how many of each part the building takes.

## Other rules
- A wire may be doubled, or join a part to itself.
- A grid may have no cells. Empty margins are kept, and not trimmed.
- ASCII spaces and newlines around a pasted code are ignored, but count as work. Any other text
  around it, or a space inside it, gets it refused.
- A paste that's longer than the work limit is refused unread, as too much work. Otherwise, a code
  that's over both limits is refused for its cells.
- A forged code whose wire ends on an empty cell is refused as malformed. That's found only once its
  grid is built, so only for a code that's within the limits.
- The encoder weighs only the most promising repeats and mirrors, as many as a fixed effort allows.
  So a building may lose some that would have shortened it, if its code is far too long for a chat
  or its grid has millions of cells, counting the empty ones.
