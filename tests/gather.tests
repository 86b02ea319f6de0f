import /blueprint { Gathered, Limits, decode, gather }
import ./samples { barracks }

const max_work = 1 << 20
const roomy = Limits { max_cells: 1 << 16, max_work }

test "codes are found among talk, each once, and damaged words are counted" {
  chat = "[20:14] try `{barracks}`. 120 BPM, BP1 oops BP9bbqYcEGk\u{a0}{barracks}"
  expect gather(chat, max_work)
    == Gathered { entries: [:code(barracks), :code("BP9bbqYcEGk")], damaged_words: 1 }
  expect decode("BP9bbqYcEGk", roomy) fails :unknown_version
}

test "finding nothing gives an empty list" {
  expect gather(each("hello BPM", "", "BP", "bp1"), max_work)
    == Gathered { entries: [], damaged_words: 0 }
}

test "every byte but a letter or a digit separates words" {
  byte = u8(each(0..256))
  gathered = gather(concat(["BP1 x", [byte], barracks, " BP1"]), max_work)
  joins = byte is 'a'..='z' | 'A'..='Z' | '0'..='9'
  expect gathered
    == Gathered { entries: if joins { [] } else { [:code(barracks)] }, damaged_words: 2 }
}

test "a paste is read exactly up to the work limit" {
  expect gather(barracks, 108).entries == [:code(barracks)]
  expect gather(barracks, each(107, -1, Int.min_value())) fails :too_much_work
  expect gather("", 0).entries.is_empty()
}

test "a code for a vast grid is listed, and refused only when it's decoded" {
  vast = "BP11260p1260paaaadPKXcj"
  expect gather(vast, max_work).entries == [:code(vast)]
  expect decode(vast, roomy) fails :too_many_cells
}
