// The outside of a code: "BP", a version, the body, and a checksum of all three.

import crc
import ./numerals { is_alphanumeric, six_letters }
import ./pieces
import ./refusal { Refusal }
import ./words

pub const prefix = "BP"
const header = "{prefix}1"
pub const checksum_size = 6

pub fn seal(body: [u8]) -> List<u8> {
  claim result.size == header.size + body.size + checksum_size
  claim if is_alphanumeric(body) { is_alphanumeric(result) and open(result) == body }

  var code = concat([header.bytes, body])
  code.extend(checksum(code))
  code
}

// Returns a code's body. Chats often add spaces or a newline around a code, so those are ignored.
pub fn open(pasted: [u8]) -> [u8] fails Refusal {
  if words.is_among_other_text(pasted) { fail :other_text }
  code = pasted.trim()
  if not code.starts_with(prefix) { fail :not_a_code }

  // The checksum comes before the version, so that a typo there isn't blamed on the friend's game.
  if not passes_check(code) { fail :damaged }
  code[..code.size - checksum_size].strip_prefix(header) else {
    // A piece is laid out like a code of the version 0.
    fail if pieces.read(code) is none { :unknown_version } else { :only_a_piece }
  }
}

// Whether a code or a piece ends in the checksum of all that comes before.
pub fn passes_check(text: [u8]) -> Bool {
  end = text.size - checksum_size
  end >= header.size and text[end..] == checksum(text[..end])
}

pub fn checksum(text: [u8]) -> [u8; checksum_size] {
  claim is_alphanumeric(result)

  six_letters(crc.crc32(0, text))
}
