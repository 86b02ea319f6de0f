// Codes and pieces that the library never wrote, as a hostile friend could make them.

import /src/envelope
import /src/numerals
import /src/pieces { Piece, SetId }

// Any text, with a right check after it.
pub fn checked(text: Str) -> Text { text + envelope.checksum(text).utf8_lossy() }

// Returns a code with a good checksum, whose body is these numbers.
pub fn forged_code(numbers: [Int]) -> List<u8> {
  var body = List<u8>()
  for number in numbers { numerals.write(edit body, number) }
  envelope.seal(body)
}

// A piece with a right check, which claims a place in a set of this code.
pub fn forged_piece(code: Str, count: Int, number: Int, text: Str) -> Text {
  set = SetId { fingerprint: pieces.fingerprint(code), count }
  pieces.write(Piece { set, number, text: text.bytes }).utf8_lossy()
}

// Changes a character that a piece carries, and mends the piece's check.
pub fn tampered_piece(piece: Str) -> Text {
  checked(piece[..26] + (if piece[26] == 'x' { "y" } else { "x" }) + piece[27..piece.size - 6])
}
