// Turns the words that were found in a chat into a list for the player to pick from.

import ./words { Word }

pub type Entry =
  // A whole code, which is intact but hasn't been decoded.
  | code(Text)

pub fn list(found: [Word]) -> List<Entry> {
  var entries = List<Entry>(), listed = Set<Text>()
  for word in found {
    if word is :code(code) and listed.add(code) { entries.push(:code(code)) }
  }

  entries
}
