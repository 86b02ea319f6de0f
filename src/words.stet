// Finds the words of a chat that are meant as codes or pieces, and tells which each one is.

import ./envelope { prefix }
import ./numerals { is_alphanumeric, is_letter_or_digit }
import ./pieces { Piece }

// A code here is intact, but may be of any version, and needn't describe a building.
pub type Word = code(Str) | piece(Piece) | damaged

pub fn Word.as_piece(self) -> Piece? {
  if self is :piece(piece) { piece } else { none }
}

// A word is a longest run of ASCII letters and digits.
pub spec fn all_in(chat: [u8]) -> List<List<u8>> {
  chat.split_where(byte => byte is not 'a'..='z' | 'A'..='Z' | '0'..='9')
}

pub fn find(chat: [u8]) -> List<Word> {
  claim every text in all_in(chat) {
    if classify(text) is some(word) { result.has(word) }
  }

  claim every word in result {
    any text in all_in(chat) { classify(text) == word }
  }

  chat.split_where(byte => not is_letter_or_digit(byte)).filter_map(word => classify(word))
}

pub spec fn is_intact_code(text: [u8]) -> Bool {
  text is ['B', 'P', '0'..='9', ..]
    and is_alphanumeric(text)
    and envelope.passes_check(text)
    and pieces.read(text) is none
}

pub spec fn is_intact(text: [u8]) -> Bool { is_intact_code(text) or pieces.read(text) is not none }

// Whether the text has "BP", and then a digit for its version.
pub fn begins_like_a_code(text: [u8]) -> Bool {
  text.starts_with(prefix) and text.get(prefix.size) is some(version) and version.is_digit()
}

// Returns none for ordinary talk.
pub fn classify(word: [u8]) -> Word? {
  claim (result is some(:code(_))) == is_intact_code(word)
  claim if result is some(:code(code)) { code.bytes == word }
  claim result?.as_piece() == pieces.read(word)

  if not begins_like_a_code(word) { return none }
  if pieces.read(word) is some(piece) { return :piece(piece) }
  if not (envelope.passes_check(word) and word.all(is_letter_or_digit)) { return :damaged }
  :code(word.utf8() else panic("a word is ASCII"))
}
