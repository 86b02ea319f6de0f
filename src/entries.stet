// Turns the words that were found in a chat into a list for the player to pick from.
//
// A set's count is only what a stranger says, so nothing may take time or memory by it.

import ./pieces { Count, Piece, SetId }
import ./words { Word }

// The pieces from `first` to `last`, including both.
pub data Gap { first: Int, last: Int }

pub data Unfinished {
  // How many pieces the set has in all.
  count: Int,
  // These rise, and there's a piece between each and the next.
  missing: List<Gap>,
}

pub type Entry =
  // A whole code, which is intact but hasn't been decoded.
  | code(Text)
  // A set that lacks some of its pieces.
  | unfinished(Unfinished)
  // A set with two different pieces in one place, or whose pieces don't make its code.
  | spoiled

pub fn list(found: [Word]) -> List<Entry> {
  var sets = found.filter_map(word => word.as_piece()).group_by(piece => piece.set)
  var entries = List<Entry>(), listed = Set<Text>()
  for word in found {
    entry: Entry = match word {
      :code(code) => :code(code)
      :piece(piece) => {
        // A set is listed at its first piece, and is gone by its second.
        members = sets.swap_remove(piece.set) else continue
        assemble(piece.set, members)
      }
      :damaged => continue
    }

    if entry is :code(code) and not listed.add(code) { continue }
    entries.push(entry)
  }

  entries
}

fn assemble(set: SetId, members: [Piece]) -> Entry {
  var texts = Map<Int, [u8]>()
  for piece in members {
    if texts.get_or_insert(piece.number, piece.text) != piece.text { return :spoiled }
  }

  missing = gaps(texts.keys().sorted(), set.count)
  if not missing.is_empty() { return :unfinished(Unfinished { count: set.count, missing }) }

  var joined = List<u8>()
  for number in 1..=set.count { joined.extend(texts[number]) }
  if pieces.fingerprint(joined) != set.fingerprint { return :spoiled }
  if words.classify(joined) is some(:code(code)) { :code(code) } else { :spoiled }
}

// Returns what some rising numbers leave out, from 1 to `count`.
fn gaps(numbers: [Int], count: Count) -> List<Gap> {
  var missing = List<Gap>(), next = 1
  for number in numbers {
    if next < number { missing.push(Gap { first: next, last: number - 1 }) }
    next = number + 1
  }

  if next <= count { missing.push(Gap { first: next, last: count }) }
  missing
}
