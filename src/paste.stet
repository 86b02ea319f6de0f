// Decides whether a paste is one code by itself, and if it isn't, what to tell the player.

import ./envelope { checksum_size, header, passes_check, prefix }
import ./numerals { is_alphanumeric, is_letter_or_digit }
import ./pieces
import ./refusal { Refusal }
import ./words

// Returns a code's body. Chats often add spaces or a newline around a code, so those are ignored.
pub fn open(pasted: [u8]) -> [u8] fails Refusal {
  claim every body: List<u8> {
    if is_alphanumeric(body) and envelope.seal(body) returns sealed and sealed == pasted {
      succeeds and result == body
    }
  }

  if is_among_other_text(pasted) { fail :other_text }
  code = pasted.trim()
  if not code.starts_with(prefix) { fail :not_a_code }

  // The checksum comes before the version, so that a typo there isn't blamed on the friend's game.
  if not passes_check(code) { fail :damaged }
  code[..code.size - checksum_size].strip_prefix(header) else {
    // A piece is laid out like a code of the version 0.
    fail if pieces.read(code) is none { :unknown_version } else { :only_a_piece }
  }
}

// Whether a code or a piece is one of the paste's words, and isn't all that it has besides spaces.
pub spec fn has_other_text(pasted: [u8]) -> Bool {
  any word in words.all_in(pasted) { words.is_intact(word) and word != pasted.trim() }
}

pub fn is_among_other_text(pasted: [u8]) -> Bool {
  claim result == has_other_text(pasted)

  // Nearly every paste is one word, and then there's nothing to search for.
  if pasted.trim().all(is_letter_or_digit) {
    spec start = spaces_from(pasted, 0)
    proof only_word(pasted, start, start + pasted.trim().size)
    return false
  }

  words.find(pasted).any(word => word is not :damaged)
}

// If a text's letters and digits are all in one stretch, then it has no other word.
proof fn only_word(text: [u8], start: Int, end: Int) {
  require 0 <= start <= end <= text.size
  require every at, byte in text {
    (byte is 'a'..='z' | 'A'..='Z' | '0'..='9') == (start <= at < end)
  }

  claim every word in words.all_in(text) { word.is_empty() or word == text[start..end] }

  decreases text.size

  if start > 0 {
    only_word(text[1..], start - 1, end - 1)
  } else if end < text.size {
    only_word(text[end + 1..], 0, 0)
  }
}
