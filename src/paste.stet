// Decides whether a paste is one code by itself, and if it isn't, what to tell the player.

import ./envelope { checksum_size, header, passes_check, prefix }
import ./numerals { is_alphanumeric, is_letter_or_digit }
import ./pieces
import ./refusal { Refusal }
import ./words

// Why a paste isn't one intact code, and how each call refuses it.
//
// The calls disagree on the last four rows, and those answers have to stay. Decoding tries whatever
// begins with "BP", while splitting takes only a word that gathering would find again.
pub table Fault              | in_decoding: Refusal | in_splitting: Refusal {
  other_text                 | :other_text          | :other_text
  no_prefix                  | :not_a_code          | :not_a_code
  wrong_check                | :damaged             | :damaged
  piece                      | :only_a_piece        | :only_a_piece
  no_digit_and_wrong_check   | :damaged             | :not_a_code
  no_digit                   | :unknown_version     | :not_a_code
  not_one_word               | :malformed           | :damaged
  other_version_not_one_word | :unknown_version     | :damaged
}

// Whether a code or a piece is one of the paste's words, and isn't all that it has besides spaces.
pub spec fn has_other_text(pasted: [u8]) -> Bool {
  any word in words.all_in(pasted) { words.is_intact(word) and word != pasted.trim() }
}

// Returns the intact code that was pasted, which may be of any version. Chats often add spaces or a
// newline around a code, so those are ignored.
pub fn code_in(pasted: [u8]) -> [u8] fails Fault {
  claim succeeds == words.is_intact_code(pasted.trim())
  claim if succeeds { result == pasted.trim() }
  claim (fails :other_text) == has_other_text(pasted)
  claim (fails :piece) == (pieces.read(pasted.trim()) is not none)

  text = pasted.trim()
  is_one_word = text.all(is_letter_or_digit)

  // Nearly every paste is one word, and then there's nothing to search for.
  if is_one_word {
    spec start = spaces_from(pasted, 0)
    proof only_word(pasted, start, start + text.size)
  } else if words.find(pasted).any(word => word is not :damaged) {
    fail :other_text
  }

  if not text.starts_with(prefix) { fail :no_prefix }

  // The checksum comes before the version, so that a typo there isn't blamed on the friend's game.
  has_digit = words.begins_like_a_code(text)
  if not passes_check(text) {
    fail if has_digit { :wrong_check } else { :no_digit_and_wrong_check }
  }

  if not has_digit { fail :no_digit }
  if not is_one_word {
    fail if text.starts_with(header) { :not_one_word } else { :other_version_not_one_word }
  }

  if pieces.read(text) is not none { fail :piece }
  text
}

// Returns the body of the code that was pasted, if it's of the version that this library reads.
pub fn open(pasted: [u8]) -> [u8] fails Refusal {
  claim every body: List<u8> {
    if is_alphanumeric(body) and envelope.seal(body) returns sealed and sealed == pasted {
      succeeds and result == body
    }
  }

  code = code_in(pasted) catch fault { fail fault.in_decoding }
  code[..code.size - checksum_size].strip_prefix(header) else fail :unknown_version
}

// If a text's letters and digits are all in one stretch, then it has no other word.
proof fn only_word(text: [u8], start: Int, end: Int) {
  require 0 <= start <= end <= text.size
  require every at, byte in text {
    (byte is 'a'..='z' | 'A'..='Z' | '0'..='9') == (start <= at < end)
  }

  claim every word in words.all_in(text) { word.is_empty() or word == text[start..end] }

  decreases text.size

  if start > 0 {
    only_word(text[1..], start - 1, end - 1)
  } else if end < text.size {
    only_word(text[end + 1..], 0, 0)
  }
}
