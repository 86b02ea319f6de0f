// What's proved of several calls together.

import ./blueprint { gather, split }
import ./src/listing
import ./src/pieces
import ./src/words

// Once my friend has pasted all my messages, in any order and among any talk, they get exactly my
// code, unless someone has forged a piece of it.
pub proof fn messages_arrive(
  code: Text,
  limit: Int,
  messages: List<Text>,
  pasted: [u8],
  max_work: Int,
) {
  require code.bytes.trim() == code.bytes
  require split(code, limit) returns sent and sent == messages
  require every message in messages { words.all_in(pasted).has(message.bytes) }
  require every word in words.all_in(pasted) {
    if pieces.read(word) is some(piece) and piece.set.fingerprint == pieces.fingerprint(code) {
      piece.is_cut_from(code)
    }
  }

  claim if gather(pasted, max_work) returns gathered { gathered.entries.has(:code(code)) }

  if gather(pasted, max_work) returns gathered and words.find(pasted) returns found {
    if code.size <= limit {
      prove words.classify(code) == :code(code)
      prove found.has(:code(code))
    } else if pieces.read(messages[0]) is some(first) {
      prove every at, message in messages {
        pieces.read(message) is some(piece)
          and found.has(:piece(piece))
          and piece.set == first.set
          and piece.number == at + 1
      }

      prove every number in 1..=first.set.count {
        found.any(
          word => word is :piece(piece) and piece.set == first.set and piece.number == number
        )
      } by {
        prove pieces.read(messages[number - 1]) is some(piece) and found.has(:piece(piece))
      }

      listing.whole_set_is_listed(gathered.entries, found, first, code)
    }
  }
}
