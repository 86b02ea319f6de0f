// Turns the words that were found in a chat into a list for the player to pick from.
//
// A set's count is only what a stranger says, so nothing may take time or memory by it.

import ./listing {
  are_all_of, are_rising, covers, describes, describes_set, has_number, is_list_for, members_of,
}
import ./pieces { Count, Piece, SetId }
import ./words { Word }

// The pieces from `first` to `last`, including both.
pub data Gap { first: Int, last: Int }

pub data Unfinished {
  // How many pieces the set has in all.
  count: Int,
  // These rise, and there's a piece between each and the next.
  missing: List<Gap>,
}

pub type Entry =
  // A whole code, which is intact but hasn't been decoded.
  | code(Text)
  // A set that lacks some of its pieces.
  | unfinished(Unfinished)
  // A set with two different pieces in one place, or whose pieces don't make its code.
  | spoiled

pub fn list(found: [Word]) -> List<Entry> {
  claim is_list_for(result, found)
  claim every i, entry in result {
    if entry is :code(_) { not result[..i].has(entry) }
  }

  var sets = found.filter_map(word => word.as_piece()).group_by(piece => piece.set)
  var entries = List<Entry>(), listed = Set<Text>()
  for at, word in found {
    invariant every set, members in sets { members == members_of(found, set) }
    invariant every other in found {
      if other is :piece(piece) {
        sets.has(piece.set) or entries.any(entry => describes(entry, other, found))
      }
    }

    invariant every entry in entries { found.any(other => describes(entry, other, found)) }
    invariant every other in found[..at] {
      other is :damaged or entries.any(entry => describes(entry, other, found))
    }

    invariant every code: Text { listed.has(code) == entries.has(:code(code)) }
    invariant every i, entry in entries {
      if entry is :code(_) { not entries[..i].has(entry) }
    }

    entry: Entry = match word {
      :code(code) => :code(code)
      :piece(piece) => {
        // A set is listed at its first piece, and is gone by its second.
        members = sets.swap_remove(piece.set) else continue
        assemble(piece.set, members)
      }
      :damaged => continue
    }

    // One entry stands for all the pieces of its set.
    prove describes(entry, word, found) by { unfold describes(entry, word, found) }
    prove every other in found {
      if word is :piece(a) and other is :piece(b) and a.set == b.set {
        describes(entry, other, found)
      }
    } by {
      unfold describes(entry, word, found)
      unfold describes(entry, other, found)
    }

    if entry is :code(code) and not listed.add(code) { continue }
    entries.push(entry)
  }

  entries
}

fn assemble(set: SetId, members: [Piece]) -> Entry {
  proved require every piece in members { piece.set == set }

  claim describes_set(result, set, members)

  var texts = Map<Int, [u8]>()
  for at, piece in members {
    invariant every other in members[..at] { texts.get(other.number) == other.text }
    invariant every number, text in texts {
      members[..at].any(other => other.number == number and other.text == text)
    }

    if texts.get_or_insert(piece.number, piece.text) != piece.text { return :spoiled }
  }

  missing = gaps(texts.keys().sorted(), set.count)
  if not missing.is_empty() {
    prove covers(missing, missing[0].first) and not has_number(members, missing[0].first)
    return :unfinished(Unfinished { count: set.count, missing })
  }

  var joined = List<u8>()
  for done in 0..set.count {
    invariant every code: Text {
      if are_all_of(members, set, code) {
        joined == code.bytes[..pieces.cut_point(code, done, set.count)]
      }
    }

    joined.extend(texts[done + 1])
  }

  if pieces.fingerprint(joined) != set.fingerprint { return :spoiled }
  if words.classify(joined) is some(:code(code)) { :code(code) } else { :spoiled }
}

// Returns what some rising numbers leave out, from 1 to `count`.
fn gaps(numbers: [Int], count: Count) -> List<Gap> {
  proved require every number in numbers { 1 <= number <= count }
  proved require every i in 0..numbers.size {
    every j in 0..i { numbers[j] < numbers[i] }
  }

  claim are_rising(result, count)
  claim every number in 1..=count { covers(result, number) == not numbers.has(number) }

  var missing = List<Gap>(), next = 1
  for at, number in numbers {
    invariant next == if at == 0 { 1 } else { numbers[at - 1] + 1 }
    invariant are_rising(missing, next - 2)
    invariant every n in 1..next { covers(missing, n) == not numbers.has(n) }

    if next < number { missing.push(Gap { first: next, last: number - 1 }) }
    next = number + 1
  }

  if next <= count { missing.push(Gap { first: next, last: count }) }
  missing
}
