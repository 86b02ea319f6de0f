import random
import /blueprint { Gathered, Limits, decode, encode, gather, split }
import /src/entries { Entry, Gap, Unfinished }
import /src/numerals { max_six_letters }
import ./forge { checked, forged_piece }
import ./samples { barracks, factory, factory_code, roomy }

const max_work = roomy.max_work

fn chat_of(messages: [Text]) -> Text { messages.map(message => "[20:15] {message}\n").join("") }

fn entries_in(messages: [Text]) -> List<Entry> { gather(chat_of(messages), max_work).entries }

fn lacking(count: Int, gaps: [(Int, Int)]) -> Entry {
  :unfinished(Unfinished { count, missing: gaps.map(((first, last)) => Gap { first, last }) })
}

test "codes are found among talk, each once, and damaged words are counted" {
  chat = "[20:14] try `{barracks}`. 120 BPM, BP1 oops BP9bbqYcEGk\u{a0}{barracks}"
  expect gather(chat, max_work)
    == Gathered { entries: [:code(barracks), :code("BP9bbqYcEGk")], damaged_words: 1 }
  expect decode("BP9bbqYcEGk", roomy) fails :unknown_version
}

test "finding nothing gives an empty list" {
  expect gather(each("hello BPM", "", "BP", "bp1"), max_work)
    == Gathered { entries: [], damaged_words: 0 }
}

test "every byte but a letter or a digit separates words" {
  byte = u8(each(0..256))
  gathered = gather(concat(["BP1 x", [byte], barracks, " BP1"]), max_work)
  joins = byte is 'a'..='z' | 'A'..='Z' | '0'..='9'
  expect gathered
    == Gathered { entries: if joins { [] } else { [:code(barracks)] }, damaged_words: 2 }
}

test "a paste is read exactly up to the work limit" {
  expect gather(barracks, 108).entries == [:code(barracks)]
  expect gather(barracks, each(107, -1, Int.min_value())) fails :too_much_work
  expect gather("", 0).entries.is_empty()
}

test "a code for a vast grid is listed, and refused only when it's decoded" {
  vast = "BP11260p1260paaaadPKXcj"
  expect gather(vast, max_work).entries == [:code(vast)]
  expect decode(vast, roomy) fails :too_many_cells
}

test "pieces are joined in any order, and listed where the first one came" {
  code = factory_code()
  sent = split(code, 1000)
  chat = chat_of([sent[4], barracks, sent[3], sent[2], sent[2], sent[1], sent[0]])
  expect gather(chat, max_work)
    == Gathered { entries: [:code(code), :code(barracks)], damaged_words: 0 }
  expect decode(code, roomy).building == factory()
  expect decode(code, Limits { ..roomy, max_cells: 4095 }) fails :too_many_cells
  expect gather(chat, chat.size - 1) fails :too_much_work
}

test "missing and cut pieces are named, and can be pasted later" {
  code = factory_code()
  sent = split(code, 1000)
  chat = chat_of([sent[0], sent[3], sent[4][..sent[4].size - 1]])
  expect gather(chat, max_work)
    == Gathered { entries: [lacking(5, [(2, 3), (5, 5)])], damaged_words: 1 }
  expect gather(chat + chat_of([sent[1], sent[2], sent[4]]), max_work)
    == Gathered { entries: [:code(code)], damaged_words: 1 }
}

test "a piece of a building that differs in one cell is of another set" {
  var other = factory()
  other.cells[4095] = none
  expect encode(other).size == 4155
  expect entries_in(split(factory_code(), 1000)[..4] + split(encode(other), 1000)[4..])
    == [lacking(5, [(5, 5)]), lacking(5, [(1, 4)])]
}

test "pieces that were made under different limits don't spoil each other" (seed: u64) {
  code = factory_code()
  var sent = split(code, 1000) + split(code, 1001) + split(code, 2000), rng = random.new(seed)
  rng.shuffle(edit sent)
  expect gather(chat_of(sent), max_work) == Gathered { entries: [:code(code)], damaged_words: 0 }
}

test "a code that comes both whole and in pieces is listed at the earlier place" {
  (halves, other) = (split(barracks, 107), "BP9bbqYcEGk")
  expect entries_in([halves[1], other, barracks, halves[0]]) == [:code(barracks), :code(other)]
  expect entries_in([barracks, other] + halves) == [:code(barracks), :code(other)]
  expect entries_in([halves[1], other, barracks])
    == [lacking(2, [(1, 1)]), :code(other), :code(barracks)]
}

test "a forged piece spoils its set, beside the real one or in its place" {
  code = factory_code()
  sent = split(code, 1000)
  forgery = forged_piece(code, 5, 2, "x".repeat(831))
  expect entries_in(sent + [forgery]) == [:spoiled]
  expect entries_in([forgery] + sent) == [:spoiled]
  expect entries_in([sent[0], forgery] + sent[2..]) == [:spoiled]
  expect entries_in([sent[1], forgery]) == [:spoiled]
}

// "plumless" and "buckeroo" have the same CRC-32, so one can replace the other in any code.
fn code_with(first: Str, second: Str) -> Text { checked("BP1{first}{"a".repeat(43)}{second}") }

test "pieces of codes with the same checksum never make a third code" {
  (mine, theirs) = (code_with("plumless", "plumless"), code_with("buckeroo", "buckeroo"))
  expect mine.last_bytes(6) == theirs.last_bytes(6)
  expect entries_in([split(mine, 66)[0], split(theirs, 66)[1]])
    == [lacking(2, [(2, 2)]), lacking(2, [(1, 1)])]
  expect entries_in([split(mine, 66)[0], forged_piece(mine, 2, 2, theirs[34..])]) == [:spoiled]
}

test "a set that spells anything but an intact code is spoiled" {
  text = each("hello", barracks[..107] + "h", split(barracks, 107)[0], checked("BPM120"))
  expect entries_in([forged_piece(text, 2, 1, text[..3]), forged_piece(text, 2, 2, text[3..])])
    == [:spoiled]
}

test "a piece that claims the largest set has one missing range" {
  most = max_six_letters
  expect entries_in([forged_piece(barracks, most, 1, "BP")]) == [lacking(most, [(2, most)])]
  expect entries_in([forged_piece(barracks, most, most, "BP")]) == [lacking(most, [(1, most - 1)])]
}
