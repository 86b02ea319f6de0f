// What each call makes of a paste that's nearly a code.

import /blueprint { Gathered, decode, gather, split }
import /src/refusal { Refusal }
import ./forge { checked }
import ./samples { roomy }

// Returns why decoding refuses a paste, and why splitting does.
fn refusals(pasted: Str) -> (Refusal?, Refusal?) {
  var in_decoding: Refusal? = none, in_splitting: Refusal? = none
  _ = decode(pasted, roomy) catch refusal { in_decoding = refusal }
  _ = split(pasted, 2000) catch refusal { in_splitting = refusal }
  (in_decoding, in_splitting)
}

test "without a digit for its version, a paste is a code only to decoding" {
  expect refusals(each("BP", "BPx")) == (:damaged, :not_a_code)
  expect refusals(each("BPMaOTTeia", checked("BPM a"))) == (:unknown_version, :not_a_code)
  expect gather(each("BPx", "BPMaOTTeia"), roomy.max_work)
    == Gathered { entries: [], damaged_words: 0 }
}

test "two words with a right check are damaged, except to decoding" {
  expect refusals("BP1two wordsjeKxah") == (:malformed, :damaged)
  expect refusals(checked(each("BP0two words", "BP2two words"))) == (:unknown_version, :damaged)
  expect gather("BP1two wordsjeKxah", roomy.max_work) == Gathered { entries: [], damaged_words: 1 }
}

test "two damaged words are damaged to both calls" {
  expect refusals("BP1 BP1") == (:damaged, :damaged)
}

test "piece 6 of 5 is a code of another version" {
  word = "BP0wrTdDxkRyMnfaaaaagaaaaaabcyhAYNh"
  expect gather(word, roomy.max_work).entries == [:code(word)]
  expect split(word, 2000) == [word]
  expect decode(word, roomy) fails :unknown_version
}
