import random
import /blueprint {
  Browsed, BrowsedEntry, Contents, Limits, Summary, browse, decode, encode, gather, split,
}
import /src/building { PartCount }
import /src/entries { Gap, Unfinished }
import ./forge { checked, forged_code }
import ./samples { barracks, factory_code, roomy }
import ./towns { town }

const unknown = "BP9bbqYcEGk"
const loose_wire = "BP1cbbabbabbcdDKFob"
const vast = "BP11260p1260paaaadPKXcj"

fn summary(width: u16, height: u16, wire_count: Int, lines: [(Int, Int)]) -> Contents {
  parts = lines.map(((kind, count)) => PartCount { kind: u32(kind), count })
  :summary(Summary { width, height, wire_count, parts })
}

fn listed_barracks() -> BrowsedEntry {
  lines = [
    (35, 135),
    (43, 9),
    (71, 1),
    (94, 16),
    (95, 95),
    (98, 12),
    (99, 6),
    (108, 6),
    (115, 1),
    (116, 6),
  ]
  BrowsedEntry { entry: :code(barracks), contents: summary(41, 7, 3, lines) }
}

fn contents_of(words: [Text], limits: Limits = roomy) -> List<Contents> {
  browse(words.join(" "), limits).entries.map(listed => listed.contents)
}

// A row of this many parts of one kind. Its work is twice that, plus its length.
fn row(width: Int, kind: Int) -> Text {
  forged_code([width, 1, 1, 4 * kind, 1, 2, width, 1, 0, 0]).utf8_lossy()
}

test "a code among talk has its size, wires and parts" {
  expect browse("[20:14] try `{barracks}`. BP1 oops", roomy)
    == Browsed { entries: [listed_barracks()], damaged_words: 1 }
}

test "a code that came in pieces has a summary too" {
  code = factory_code()
  sent = split(code, 1000)
  chat = [sent[4], barracks, sent[3], sent[2], sent[1], sent[0], barracks].join("\n")
  [first, second] = browse(chat, roomy).entries else panic("there should be two entries")
  expect first.entry == :code(code) and second == listed_barracks()

  :summary(factory) = first.contents else panic("the factory should have a summary")
  expect (factory.width, factory.height, factory.wire_count) == (64, 64, 0)
  expect factory.parts.size == 40 and factory.parts.sum(line => line.count) == 4096
  expect factory.parts[0] == PartCount { kind: 0, count: 121 }
  expect factory.parts[39] == PartCount { kind: 39, count: 105 }
}

test "an unfinished set has no summary" {
  sent = split(factory_code(), 1000)
  chat = [sent[4], barracks, sent[3], sent[1], sent[0], barracks].join("\n")
  unfinished = Unfinished { count: 5, missing: [Gap { first: 3, last: 3 }] }
  expect browse(chat, roomy).entries
    == [BrowsedEntry { entry: :unfinished(unfinished), contents: :no_code }, listed_barracks()]
}

test "a spoiled set has no summary" {
  piece = split(barracks, 107)[0]
  expect browse("{piece} {checked(piece[..30])}", roomy).entries
    == [BrowsedEntry { entry: :spoiled, contents: :no_code }]
}

test "empty margins and doubled wires count" {
  expect contents_of(["BP1fbdDbedhbcdaddebedaWnocUk"]) == [summary(5, 1, 3, [(7, 2), (9, 1)])]
}

test "an empty grid has a size and no parts" {
  expect contents_of(["BP1dcaaaahGOokg", "BP1aaaaaaOBNZrh"])
    == [summary(3, 2, 0, []), summary(0, 0, 0, [])]
}

test "a code that decoding refuses is listed in its place, with the refusal" {
  expect browse("{unknown} {loose_wire} {vast} {barracks}", roomy).entries == [
    BrowsedEntry { entry: :code(unknown), contents: :refused(:unknown_version) },
    BrowsedEntry { entry: :code(loose_wire), contents: :refused(:malformed) },
    BrowsedEntry { entry: :code(vast), contents: :refused(:too_many_cells) },
    listed_barracks(),
  ]
}

test "a code has a summary exactly up to the cell limit" {
  expect browse(barracks, Limits { ..roomy, max_cells: 287 }).entries == [listed_barracks()]
  expect contents_of([barracks], Limits { ..roomy, max_cells: each(286, Int.min_value()) })
    == [:refused(:too_many_cells)]
}

test "a paste is browsed exactly up to the work limit" {
  expect browse(barracks, Limits {
    ..roomy,
    max_work: each(107, -1, Int.min_value()),
  }) fails :too_much_work

  expect contents_of([barracks], Limits { ..roomy, max_work: 108 }) == [:refused(:too_much_work)]
  expect browse(barracks, Limits { ..roomy, max_work: Int.max_value() }).entries
    == [listed_barracks()]
}

test "browsing finds nothing in plain talk" {
  expect browse(each("hello BPM", ""), roomy) == Browsed { entries: [], damaged_words: 0 }
}

test "the talk around a code isn't part of its work" {
  code = row(100, 7)
  limits = Limits { ..roomy, max_work: code.size + 200 }
  expect contents_of(["see", code, "later"], limits) == [summary(100, 1, 0, [(7, 100)])]
}

test "sixteen codes at the work limit have summaries, and a seventeenth doesn't" {
  codes = List.filled_by(17, at => row(500, 20 + at))
  limits = Limits { ..roomy, max_work: codes[0].size + 1000 }
  expect contents_of(codes, limits)
    == List.filled_by(16, at => summary(500, 1, 0, [(20 + at, 500)])) + [:refused(:too_much_work)]
  expect decode(codes[16], limits).parts == [PartCount { kind: 36, count: 500 }]
}

test "a flood of costly codes doesn't crowd out a cheap one, or hide another's refusal" {
  flood = List.filled_by(100, kind => row(2000, kind))
  contents = contents_of(flood + [unknown, vast, barracks], Limits { ..roomy, max_work: 4100 })
  expect contents[16..100].all(one => one == :refused(:too_much_work))
  expect contents[100..]
    == [:refused(:unknown_version), :refused(:too_many_cells), listed_barracks().contents]
}

test "codes that are over a limit use none of the budget" {
  flood = List.filled_by(100, kind => row(300, kind))
  contents = contents_of(flood + [barracks], Limits { max_cells: 287, max_work: 2700 })
  expect contents
    == List.filled(100, Contents.refused(:too_many_cells)) + [listed_barracks().contents]
}

test "codes with a repeat of wires that reaches back too far use their share of the budget" {
  codes =
    List.filled_by(17, key => forged_code([1, 1, 1, key, 1, 1, 0, 1, 0, 1, 1_000_000]).utf8_lossy())
  expect codes[0] == "BP1bbbabbabab19230OUommUf" and codes[16] == "BP1bbbqbbabab19230OqVSxjc"
  for code in codes { expect decode(code, roomy) fails :malformed }
  expect contents_of(codes)
    == List.filled(16, Contents.refused(:malformed)) + [:refused(:too_much_work)]
}

test "a chat of towns is listed as it's gathered, with what picking each gives" (seed: u64) {
  var rng = random.new(seed), words = List<Text>()
  for _ in 0..rng.below(6) {
    words.extend(split(encode(town(u64(rng.below(1000)))), 64 + rng.below(200)))
  }

  words.extend([unknown, loose_wire, vast, "BP1", "hello"])
  rng.shuffle(edit words)
  chat = words[1..].join("\n")
  limits = Limits { max_cells: rng.below(500), max_work: chat.size + rng.below(1000) }

  (browsed, gathered) = (browse(chat, limits), gather(chat, limits.max_work))
  expect browsed.entries.map(listed => listed.entry) == gathered.entries
  expect browsed.damaged_words == gathered.damaged_words
  for listed in browsed.entries {
    :code(code) = listed.entry else {
      expect listed.contents == :no_code
      continue
    }

    picked = decode(code, limits) catch refusal {
      expect listed.contents == :refused(refusal)
      continue
    }

    lines = picked.parts.map(line => (Int(line.kind), line.count))
    expect listed.contents
      == summary(picked.building.width, picked.building.height, picked.building.wires.size, lines)
  }
}
