// Says which entries are right for the words of a chat. Only claims use this.

import ./entries { Entry, Gap }
import ./pieces { Piece, SetId }
import ./words { Word }

// This leaves out the entries' order.
pub spec fn is_list_for(entries: [Entry], found: [Word]) -> Bool {
  (every entry in entries { found.any(word => describes(entry, word, found)) })
    and (every word in found {
      word is :damaged or entries.any(entry => describes(entry, word, found))
    })
}

pub spec fn describes(entry: Entry, word: Word, found: [Word]) -> Bool {
  opaque

  match word {
    :code(code) => entry is :code(listed) and listed == code
    :piece(piece) => describes_set(entry, piece.set, members_of(found, piece.set))
    :damaged => false
  }
}

pub spec fn members_of(found: [Word], set: SetId) -> List<Piece> {
  found.filter_map(word => word.as_piece()).filter(piece => piece.set == set)
}

pub spec fn describes_set(entry: Entry, set: SetId, members: [Piece]) -> Bool {
  (every code: Text {
    if are_all_of(members, set, code) { entry == :code(code) }
  })
    and match entry {
      :code(code) => has_all(members, set.count)
        and not have_clash(members)
        and words.is_intact_code(code)
        and pieces.fingerprint(code) == set.fingerprint
      :unfinished(unfinished) => not has_all(members, set.count)
        and not have_clash(members)
        and unfinished.count == set.count
        and are_rising(unfinished.missing, set.count)
        and every number in 1..=set.count {
          covers(unfinished.missing, number) == not has_number(members, number)
        }
      :spoiled => have_clash(members) or has_all(members, set.count)
    }
}

pub spec fn has_number(members: [Piece], number: Int) -> Bool {
  members.any(piece => piece.number == number)
}

spec fn has_all(members: [Piece], count: Int) -> Bool {
  every number in 1..=count { has_number(members, number) }
}

spec fn have_clash(members: [Piece]) -> Bool {
  members.any(a => members.any(b => a.number == b.number and a.text != b.text))
}

// Whether these are all the pieces of this code, with no forgery among them.
pub spec fn are_all_of(members: [Piece], set: SetId, code: Str) -> Bool {
  words.is_intact_code(code)
    and pieces.fingerprint(code) == set.fingerprint
    and has_all(members, set.count)
    and members.all(piece => piece.is_cut_from(code))
}

pub spec fn covers(missing: [Gap], number: Int) -> Bool {
  missing.any(gap => gap.first <= number <= gap.last)
}

pub spec fn are_rising(missing: [Gap], count: Int) -> Bool {
  (every gap in missing { 1 <= gap.first <= gap.last <= count })
    and (every i in 1..missing.size { missing[i - 1].last + 1 < missing[i].first })
}

pub proof fn whole_set_is_listed(entries: [Entry], found: [Word], first: Piece, code: Text) {
  require is_list_for(entries, found), found.has(:piece(first))
  require words.is_intact_code(code), pieces.fingerprint(code) == first.set.fingerprint
  require every number in 1..=first.set.count {
    found.any(word => word is :piece(piece) and piece.set == first.set and piece.number == number)
  }

  require every word in found {
    if word is :piece(piece) and piece.set == first.set { piece.is_cut_from(code) }
  }

  claim entries.has(:code(code))

  prove has_all(members_of(found, first.set), first.set.count)
  prove are_all_of(members_of(found, first.set), first.set, code)
}
