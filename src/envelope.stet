// The outside of a code: "BP", a version, the body, and a checksum of all three.

import crc
import ./numerals { is_alphanumeric, letter, letter_count }
import ./refusal { Refusal }

const prefix = "BP"
const header = "{prefix}1"
const checksum_size = 6

pub fn seal(body: [u8]) -> List<u8> {
  claim result.size == header.size + body.size + checksum_size
  claim if is_alphanumeric(body) { is_alphanumeric(result) and open(result) == body }

  var code = concat([header.bytes, body])
  code.extend(checksum(code))
  code
}

// Returns a code's body. Chats often add spaces or a newline around a code, so those are ignored.
pub fn open(pasted: [u8]) -> [u8] fails Refusal {
  code = pasted.trim()
  if not code.starts_with(prefix) { fail :not_a_code }

  // The checksum comes before the version, so that a typo there isn't blamed on the friend's game.
  end = code.size - checksum_size
  if end < header.size or code[end..] != checksum(code[..end]) { fail :damaged }
  code[..end].strip_prefix(header) else fail :unknown_version
}

// A CRC-32 in base 52, lowest letter first. Six letters hold all of its bits.
fn checksum(text: [u8]) -> [u8; checksum_size] {
  claim is_alphanumeric(result)

  var letters = [u8(0); checksum_size], rest = crc.crc32(0, text)
  for edit place in letters {
    place = letter(rest % letter_count)
    rest /= letter_count
  }

  letters
}
