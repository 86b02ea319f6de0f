import /tests/forge { checked }

// This was worked out with Python's hashlib and zlib.
const sample = "BP0PIHajgWVpKobbaaaacaaaaallo4EatRXd"
const set = SetId { fingerprint: fingerprint("BP1hello42aIgjyi"), count: 53 }

test "a piece, worked by hand" {
  piece = Piece { set, number: 2, text: "llo4".bytes }
  expect write(piece) == sample.bytes
  expect read(sample) == piece
}

test "any place in any set is read back" (a: Count, b: Count) {
  piece = Piece { set: SetId { ..set, count: max(a, b) }, number: min(a, b), text: "x".bytes }
  expect read(write(piece)) == piece
}

test "a piece that's cut short or has one byte changed isn't read" {
  for at in 0..sample.size {
    expect read(sample[..at]) is none
    for byte in 0..256 {
      var typo = copy sample.bytes
      typo[at] = u8(byte)
      expect (read(typo) is none) == (typo != sample.bytes)
    }
  }
}

test "a right check doesn't make a piece of a word that's laid out wrongly" {
  expect read(checked("BP0fingerprintcaaaaacaaaaa")) is not none

  expect read(checked("BP1fingerprintcaaaaacaaaaa")) is none   // Another version.
  expect read(checked("BP0fingerprintcaaaaacaaaa")) is none    // Too short.
  expect read(checked("BP0fingerprintcaaaaadaaaaa")) is none   // Piece 3 of 2.
  expect read(checked("BP0fingerprintcaaaaaaaaaaa")) is none   // Piece 0 of 2.
  expect read(checked("BP0fingerprintaaaaaaaaaaaa")) is none   // Piece 0 of 0.
  expect read(checked("BP0fingerprintcaaaa1caaaaa")) is none   // A digit in the count.
  expect read(checked("BP0fingerprintcaaaaacaaaaa-")) is none  // Not one word.
}
