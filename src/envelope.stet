// The outside of a code: "BP", a version, the body, and a checksum of all three.
//
// Read this first. pieces.stet puts part of a code in the same kind of envelope, words.stet finds
// codes and pieces in a chat, and paste.stet decides whether a paste is one code by itself.

import crc
import ./numerals { is_alphanumeric, six_letters }

pub const prefix = "BP"
pub const header = "{prefix}1"
pub const checksum_size = 6

pub fn seal(body: [u8]) -> List<u8> {
  claim result.size == header.size + body.size + checksum_size
  claim if is_alphanumeric(body) { is_alphanumeric(result) }

  var code = concat([header.bytes, body])
  code.extend(checksum(code))
  code
}

// Whether a code or a piece ends in the checksum of all that comes before.
pub fn passes_check(text: [u8]) -> Bool {
  end = text.size - checksum_size
  end >= header.size and text[end..] == checksum(text[..end])
}

pub fn checksum(text: [u8]) -> [u8; checksum_size] {
  claim is_alphanumeric(result)

  six_letters(crc.crc32(0, text))
}
