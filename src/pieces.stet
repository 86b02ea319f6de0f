// One piece of a code that's too long for a message. FORMAT.md describes the layout.

import sha256
import ./envelope { checksum_size }
import ./numerals {
  is_alphanumeric, is_letter_or_digit, letter, letter_count, max_six_letters, read_six_letters,
  six_letters,
}

const header = "{envelope.prefix}0"
const fingerprint_size = 11
const count_at = header.size + fingerprint_size
const number_at = count_at + 6
const text_at = number_at + 6

// How many of a piece's characters aren't from the code.
pub const overhead = text_at + checksum_size

pub type Count = Int where 1 <= it <= max_six_letters

// A code and a count settle where the cuts are, so two honest pieces never clash.
pub data SetId { fingerprint: [u8; fingerprint_size], count: Count }

// `text` is the stretch of the code that this piece carries.
pub data Piece { set: SetId, number: Count, text: [u8] } where number <= set.count

// A CRC wouldn't do here. Pieces of two codes with the same CRC can join into a third that has it.
pub fn fingerprint(code: [u8]) -> [u8; fingerprint_size] {
  claim is_alphanumeric(result)

  digest = sha256.sha256(code)
  var letters = [u8(0); fingerprint_size]
  for at in 0..fingerprint_size { letters[at] = letter(digest[at] % letter_count) }
  letters
}

pub fn write(piece: Piece) -> List<u8> {
  claim result.size == overhead + piece.text.size
  claim result.starts_with(header)
  claim if is_alphanumeric(piece.set.fingerprint) and is_alphanumeric(piece.text) {
    is_alphanumeric(result) and read(result) == piece
  }

  count = six_letters(piece.set.count)
  number = six_letters(piece.number)
  var word = concat([header.bytes, piece.set.fingerprint, count, number, piece.text])
  word.extend(envelope.checksum(word))
  word
}

// Where the first `done` of the `count` stretches of a code end.
pub spec fn cut_point(code: [u8], done: Int, count: Int) -> Int {
  claim 0 <= result <= code.size

  if count < 1 or done < 1 { 0 } else { min(done * code.size.ceil_div(count), code.size) }
}

pub spec fn Piece.is_cut_from(self, code: [u8]) -> Bool {
  (start, end) = (cut_point(code, @number - 1, @set.count), cut_point(code, @number, @set.count))
  start <= end and @text == code[start..end]
}

spec fn is_piece_of(message: Str, code: [u8], number: Int, count: Int) -> Bool {
  read(message) is some(piece)
    and piece.set.fingerprint == fingerprint(code)
    and piece.set.count == count
    and piece.number == number
    and piece.is_cut_from(code)
}

pub spec fn are_pieces_of(messages: [Text], code: [u8]) -> Bool {
  every at, message in messages { is_piece_of(message, code, at + 1, messages.size) }
}

// Cuts a code into stretches of much the same length, and returns each as a piece.
pub fn cut(code: [u8], count: Count) -> List<Text> {
  proved require is_alphanumeric(code), (count - 1) * code.size.ceil_div(count) < code.size

  claim are_pieces_of(result, code) and result.size == count
  claim every message in result {
    is_alphanumeric(message) and message.size <= overhead + code.size.ceil_div(count)
  }

  set = SetId { fingerprint: fingerprint(code), count }
  step = code.size.ceil_div(count)
  var messages = List<Text>()
  for at in 0..count {
    invariant messages.size == at
    invariant every i, message in messages { is_piece_of(message, code, i + 1, count) }

    piece = Piece { set, number: at + 1, text: code[at * step..min((at + 1) * step, code.size)] }
    messages.push(write(piece).into_text() else panic("a piece is ASCII"))
  }

  messages
}

// Returns none for anything but an intact piece.
pub fn read(word: [u8]) -> Piece? {
  if word.size < overhead or not word.starts_with(header) { return none }
  if not (envelope.passes_check(word) and word.all(is_letter_or_digit)) { return none }

  count = try Count.of(try read_six_letters(word[count_at..number_at]))
  number = try Count.of(try read_six_letters(word[number_at..text_at]))
  if number > count { return none }

  var set = SetId { fingerprint: [0; fingerprint_size], count }
  set.fingerprint.copy_from(word[header.size..count_at])
  Piece { set, number, text: word[text_at..word.size - checksum_size] }
}
