import ./envelope { seal }
import /tests/forge { checked }

// The checksum here was worked out with zlib.
const sample = "BP1hello42aIgjyi"

test "a body is sealed, and opened again despite space around it" {
  expect seal("hello42") == sample.bytes
  expect open(each(sample, " \t{sample}\r\n")) == "hello42".bytes
}

test "every change of one byte is refused" {
  for at in 0..sample.size {
    for byte in 0..256 {
      if byte == sample[at] { continue }
      var typo = copy sample.bytes
      typo[at] = u8(byte)
      if at < prefix.size {
        expect open(typo) fails :not_a_code
      } else {
        expect open(typo) fails :damaged
      }
    }
  }
}

test "a code that's cut short, loses a character or has two swapped is damaged" {
  at = each(prefix.size..sample.size)
  expect open(sample[..at]) fails :damaged
  expect open(sample[..at] + sample[at + 1..]) fails :damaged

  var swapped = copy sample.bytes
  swapped.swap(at, each(prefix.size..sample.size))
  if swapped != sample.bytes { expect open(swapped) fails :damaged }
}

test "other text and other versions are told apart from damage" {
  expect open(each("", "B", "see you at 8")) fails :not_a_code
  expect open(checked("BP2hello")) fails :unknown_version
}
