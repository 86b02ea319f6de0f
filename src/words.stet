// Finds the words of a chat that are meant as codes or pieces, and tells which each one is.

import ./envelope { prefix }
import ./numerals { is_letter_or_digit }
import ./pieces { Piece }

// A code here is intact, but may be of any version, and needn't describe a building.
pub type Word = code(Str) | piece(Piece) | damaged

pub fn Word.as_piece(self) -> Piece? {
  if self is :piece(piece) { piece } else { none }
}

// A word is a longest run of ASCII letters and digits.
pub fn find(chat: [u8]) -> List<Word> {
  chat.split_where(byte => not is_letter_or_digit(byte)).filter_map(word => classify(word))
}

// Returns none for ordinary talk.
pub fn classify(word: [u8]) -> Word? {
  if not (word.starts_with(prefix) and (try word.get(prefix.size)).is_digit()) { return none }
  if pieces.read(word) is some(piece) { return :piece(piece) }
  if not (envelope.passes_check(word) and word.all(is_letter_or_digit)) { return :damaged }
  :code(word.utf8() else panic("a word is ASCII"))
}
