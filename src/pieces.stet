// One piece of a code that's too long for a message. FORMAT.md describes the layout.

import sha256
import ./envelope { checksum_size }
import ./numerals {
  is_letter_or_digit, letter, letter_count, max_six_letters, read_six_letters, six_letters,
}

const header = "{envelope.prefix}0"
const fingerprint_size = 11
const count_at = header.size + fingerprint_size
const number_at = count_at + 6
const text_at = number_at + 6

// How many of a piece's characters aren't from the code.
pub const overhead = text_at + checksum_size

pub type Count = Int where 1 <= it <= max_six_letters

// A code and a count settle where the cuts are, so two honest pieces never clash.
pub data SetId { fingerprint: [u8; fingerprint_size], count: Count }

// `text` is the stretch of the code that this piece carries.
pub data Piece { set: SetId, number: Count, text: [u8] } where number <= set.count

// A CRC wouldn't do here. Pieces of two codes with the same CRC can join into a third that has it.
pub fn fingerprint(code: [u8]) -> [u8; fingerprint_size] {
  digest = sha256.sha256(code)
  var letters = [u8(0); fingerprint_size]
  for at in 0..fingerprint_size { letters[at] = letter(digest[at] % letter_count) }
  letters
}

pub fn write(piece: Piece) -> List<u8> {
  count = six_letters(piece.set.count)
  number = six_letters(piece.number)
  var word = concat([header.bytes, piece.set.fingerprint, count, number, piece.text])
  word.extend(envelope.checksum(word))
  word
}

// Cuts a code into stretches of much the same length, and returns each as a piece.
pub fn cut(code: [u8], count: Count) -> List<Text> {
  set = SetId { fingerprint: fingerprint(code), count }
  step = code.size.ceil_div(count)
  var messages = List<Text>()
  for number in 1..=count {
    text = code[(number - 1) * step..min(number * step, code.size)]
    messages.push(write(Piece { set, number, text }).into_text() else panic("a piece is ASCII"))
  }

  messages
}

// Returns none for anything but an intact piece.
pub fn read(word: [u8]) -> Piece? {
  if word.size < overhead or not word.starts_with(header) { return none }
  if not (envelope.passes_check(word) and word.all(is_letter_or_digit)) { return none }

  count = try Count.of(try read_six_letters(word[count_at..number_at]))
  number = try Count.of(try read_six_letters(word[number_at..text_at]))
  if number > count { return none }

  var set = SetId { fingerprint: [0; fingerprint_size], count }
  set.fingerprint.copy_from(word[header.size..count_at])
  Piece { set, number, text: word[text_at..word.size - checksum_size] }
}
