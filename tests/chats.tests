// Random chats, against a slow model of gathering. The model parses nothing: it's told what each
// word was when it was posted.

import random
import /blueprint { Gathered, decode, encode, gather, split }
import /src/entries { Entry, Gap, Unfinished }
import ./forge { checked, tampered_piece }
import ./samples { barracks, roomy }
import ./towns { town }

const max_work = roomy.max_work
const talk = ["", "hello", "BPM", "120", "BP", "aBP1", "bp1"]
const separators = [" ", "\n", "`", ". ", "\u{a0}", "_", "\0", "\r\n[20:15] "]

// A whole code is posted as the only one of its messages.
data Post { code: Text, count: Int, number: Int, is_forged: Bool }

fn model_entry(posts: [Post], first: Post) -> Entry {
  set = posts.filter(post => post.code == first.code and post.count == first.count)
  if set.any(a => set.any(b => a.number == b.number and a.is_forged != b.is_forged)) {
    return :spoiled
  }

  var missing = List<Gap>()
  for number in 1..=first.count {
    if set.any(post => post.number == number) { continue }
    if missing.last() is some(gap) and gap.last == number - 1 {
      missing[missing.size - 1].last = number
    } else {
      missing.push(Gap { first: number, last: number })
    }
  }

  if not missing.is_empty() {
    return :unfinished(Unfinished { count: first.count, missing })
  }

  if set.any(post => post.is_forged) { :spoiled } else { :code(first.code) }
}

fn model_entries(posts: [Post]) -> List<Entry> {
  var entries = List<Entry>()
  for at, post in posts {
    if posts[..at].any(other => other.code == post.code and other.count == post.count) { continue }
    entry = model_entry(posts, post)
    if not (entry is :code(_) and entries.has(entry)) { entries.push(entry) }
  }

  entries
}

fn mangle(message: Str, edit rng: random.Rng) -> Text {
  at = 3 + rng.below(message.size - 3)
  match rng.below(3) {
    0 => message[..at]
    1 => message[..at] + message[at + 1..]
    else => message[..at] + (if message[at] == 'x' { "y" } else { "x" }) + message[at + 1..]
  }
}

test "gathering agrees with the model" (seed: u64) {
  var rng = random.new(seed)
  codes = [barracks, checked(barracks[..101] + "x"), checked("BP7" + barracks + barracks)]
  limits = [64, 70, 107, 110, 2000]
  splittings = List.filled_by(1 + rng.below(5), _ => (rng.below(3), rng.below(5)))

  var chat = "", posts = List<Post>(), damaged_words = 0
  for _ in 0..rng.below(40) {
    (which, limit) = splittings[rng.below(splittings.size)]
    messages = split(codes[which], limits[limit])
    at = rng.below(messages.size)
    roll = rng.below(24)
    if roll < 3 {
      chat.add(talk[rng.below(talk.size)])
    } else if roll < 6 {
      chat.add(mangle(messages[at], edit rng))
      damaged_words += 1
    } else {
      is_forged = roll == 6 and messages.size > 1
      chat.add(if is_forged { tampered_piece(messages[at]) } else { messages[at] })
      posts.push(Post { code: codes[which], count: messages.size, number: at + 1, is_forged })
    }

    chat.add(separators[rng.below(separators.size)])
  }

  expect gather(chat, max_work) == Gathered { entries: model_entries(posts), damaged_words }
}

test "a town that's split and shuffled among any bytes is restored" (seed: u64, noise: List<u8>) {
  var rng = random.new(seed)
  code = encode(town(seed))
  var messages = split(code, 64 + rng.below(64))
  rng.shuffle(edit messages)
  chat = messages.flat_map(message => concat([noise, " ", message, "\n"]))
  expect gather(chat, chat.size).entries.has(:code(code))
  expect decode(code, roomy).building == town(seed)
}

test "no slip of the hand in a piece gives any code but mine" {
  sent = split(barracks, 107)
  piece = sent[0].bytes
  for at in 0..piece.size {
    var slips = [piece[..at], piece[at + 1..]].map(part => copy part)
    slips.extend([piece[..at] + piece[at + 1..], piece[..=at] + piece[at..]])
    for byte in 0..256 {
      if byte != piece[at] {
        slips.push(concat([piece[..at], [u8(byte)], piece[at + 1..]]))
      }
    }

    for slip in slips {
      expect gather(concat([slip, " ", sent[1]]), max_work).entries
        == [:unfinished(Unfinished { count: 2, missing: [Gap { first: 1, last: 1 }] })]
    }
  }
}
