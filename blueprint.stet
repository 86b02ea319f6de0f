// Turns a building into a short code for chat, and safely expands the codes that friends paste.
//
// The types that a game uses come first, and then the calls, each with what's proved of it. Their
// helpers follow, and the terms that only claims use are last.

import ./src/budget
import ./src/building { Building, PartCount, is_parts_list, parts_list }
import ./src/encoder
import ./src/entries { Entry }
import ./src/format
import ./src/grid { Grid }
import ./src/listing { is_list_for }
import ./src/numerals { is_alphanumeric }
import ./src/paste
import ./src/pieces { Count }
import ./src/plan { Plan }
import ./src/refusal { Refusal }
import ./src/savings { beats_a_plain_list, needs_its_runs, needs_its_stamps }
import ./src/spelling { code_size }
import ./src/wiring { max_wires, unroll }
import ./src/words

// The claims spell out their numbers, such as 64 and 16, and don't use the code's constants. That's
// deliberate, so that a slip in a constant breaks a proof, and doesn't change the promise too.

// The shortest limit on a message that splitting accepts.
const lowest_limit = 64

// Browsing may do this many times the work that decoding one code may.
const budget_factor = 16

pub data Limits {
  // The most cells that the grid may have, counting empty ones.
  max_cells: Int,
  // The most work that a code may take. A unit of work is a byte that was pasted, a cell of the
  // grid, a cell that a rectangle, repeat or mirror covers, or a wire.
  max_work: Int,
}

// Why a building can't be encoded.
pub type Flaw =
  // There aren't width * height cells.
  | wrong_cell_count
  // The wire at this position in the list doesn't have a part at both ends.
  | loose_wire(Int)

pub data Decoded {
  building: Building,
  // How many parts there are of each kind, from the lowest kind to the highest.
  parts: List<PartCount>,
}

pub data Gathered {
  // These are in order of their first intact words, and no code is listed twice.
  entries: List<Entry>,
  // How many words began like a code, but failed their checks.
  damaged_words: Int,
}

pub data Summary {
  width: u16,
  height: u16,
  wire_count: Int,
  // How many parts there are of each kind, from the lowest kind to the highest.
  parts: List<PartCount>,
}

// What an entry holds.
pub type Contents =
  | summary(Summary)
  // Why a whole code has no summary.
  | refused(Refusal)
  // The entry is an unfinished or spoiled set.
  | no_code

pub data BrowsedEntry { entry: Entry, contents: Contents }

pub data Browsed {
  // These are the entries that gathering gives, in the same order.
  entries: List<BrowsedEntry>,
  // How many words began like a code, but failed their checks.
  damaged_words: Int,
}

// Returns a building's code, which has only ASCII letters and digits.
export fn encode(building: Building) -> Text fails Flaw {
  require building.wires.size <= max_wires

  claim never panics
  claim terminates

  claim succeeds == building.is_sound()
  claim (fails :wrong_cell_count) == (building.cells.size != building.width * building.height)
  claim if fails :loose_wire(position) {
    building.wires.get(position) is some(wire)
      and not (building.is_part(wire.from) and building.is_part(wire.to))
  }

  claim if succeeds { is_alphanumeric(result) }

  // My friend gets exactly what I built, unless their limits are too low for it.
  claim if succeeds {
    every limits: Limits {
      if limits.have_room_for(building, result) { decode(result, limits).building == building }
    }
  }

  // A repeat or a mirror is in my code only if the code would be longer without it.
  claim if succeeds {
    plan = format.read(result)
    result.size == code_size(plan)
      and needs_its_stamps(plan, Grid.of(building))
      and needs_its_runs(plan.wiring, unroll(plan.wiring))
  }

  // My code is never longer than a plain list of my building's cells and its wires.
  claim if succeeds { beats_a_plain_list(format.read(result), Grid.of(building)) }

  if building.cells.size != Int(building.width) * building.height { fail :wrong_cell_count }
  if building.find_loose_wire() is some(position) { fail :loose_wire(position) }

  format.write(encoder.plan_for(building)).into_text() else panic("a code is ASCII")
}

// Expands a pasted code, which may be any bytes at all.
export fn decode(pasted: [u8], limits: Limits) -> Decoded fails Refusal {
  claim never panics
  claim terminates

  // Nothing is built for a code that's over a limit, and no other code is refused as too large.
  claim before Plan.expand(plan) { limits.allow(pasted, plan) }
  claim if fails :too_many_cells | :too_much_work { Plan.expand never called }
  claim if format.read(pasted) returns plan {
    (fails :too_many_cells | :too_much_work) == not limits.allow(pasted, plan)
  }

  // However work is counted, the game never gets more than it allowed, or a wire that it can't
  // follow.
  claim if succeeds { result.building.cells.size <= limits.max_cells }
  claim if succeeds {
    result.building.cells.size + result.building.wires.size <= limits.max_work
  }

  claim if succeeds { result.building.is_sound() }
  claim if succeeds { is_parts_list(result.parts, result.building.cells) }

  claim if pasted.size <= limits.max_work and pieces.read(pasted.trim()) is not none {
    fails :only_a_piece
  }

  // A good code or piece is never blamed for the text around it.
  claim (fails :other_text) == (pasted.size <= limits.max_work and paste.has_other_text(pasted))
  claim if fails :damaged | :not_a_code {
    every word in words.all_in(pasted) { not words.is_intact(word) }
  }

  building = admit(pasted, limits).expand()
  parts = parts_list(building.cells)
  Decoded { building, parts }
}

// Returns the messages to send for a code, where `limit` is the most characters that one may have.
// A code that fits is one message, and any other is cut into pieces.
export fn split(code: [u8], limit: Int) -> List<Text> fails Refusal {
  claim never panics
  claim terminates

  claim (fails :limit_too_low) == (limit < 64)
  claim if succeeds { words.is_intact_code(code.trim()) }
  claim if limit >= 64 and words.is_intact_code(code.trim()) and code.size <= 600_000_000_000 {
    succeeds
  }

  // A good code or piece is never blamed for the text around it.
  claim (fails :other_text) == (limit >= 64 and paste.has_other_text(code))
  claim if fails :damaged | :not_a_code {
    every word in words.all_in(code) { not words.is_intact(word) }
  }

  // No message is longer than my chat allows, or has anything that it would take for markup.
  claim if succeeds {
    every message in result { message.size <= limit and is_alphanumeric(message) }
  }

  claim if succeeds {
    whole = code.trim()
    if whole.size <= limit {
      result.size == 1 and result[0].bytes == whole
    } else {
      result.size == whole.size.ceil_div(limit - 32) and pieces.are_pieces_of(result, whole)
    }
  }

  if limit < lowest_limit { fail :limit_too_low }
  whole = paste.code_in(code) catch fault { fail fault.in_splitting }
  if whole.size <= limit { return [whole.utf8() else panic("a code is ASCII")] }
  count = Count.of(whole.size.ceil_div(limit - pieces.overhead)) else fail :too_much_work
  pieces.cut(whole, count)
}

// Lists the codes and the sets of pieces in a pasted chat, which may be any bytes at all. It builds
// no grid, so decode the code that the player picks.
export fn gather(pasted: [u8], max_work: Int) -> Gathered fails Refusal {
  claim never panics
  claim terminates

  claim if pasted.size > max_work {
    fails :too_much_work and words.find never called
  } else {
    succeeds
  }

  // A code is listed only if it's intact, and only once.
  claim if succeeds {
    every at, entry in result.entries {
      if entry is :code(code) {
        words.is_intact_code(code) and not result.entries[..at].has(entry)
      }
    }
  }

  // Each code and each set in the chat has its entry, and there are no others.
  claim if succeeds { is_list_for(result.entries, words.find(pasted)) }

  // However pieces are mixed, my friend gets only a code that was posted whole, or one whose
  // fingerprint is on a piece.
  claim if succeeds {
    every entry in result.entries {
      if entry is :code(code) {
        any word in words.all_in(pasted) {
          word == code.bytes
            or (pieces.read(word) is some(piece)
              and piece.set.fingerprint == pieces.fingerprint(code))
        }
      }
    }
  }

  if pasted.size > max_work { fail :too_much_work }
  found = words.find(pasted)
  Gathered { entries: entries.list(found), damaged_words: found.count(word => word is :damaged) }
}

// Lists what `gather` does, and says what each code holds.
//
// A short code can take the whole work limit, and a chat can have thousands of them. So the codes
// share a budget of 16 times that limit, cheapest first, and any others are too much work.
export fn browse(pasted: [u8], limits: Limits) -> Browsed fails Refusal {
  claim never panics
  claim terminates

  claim if pasted.size > limits.max_work {
    fails :too_much_work and words.find never called
  } else {
    succeeds
  }

  // Browsing lists everything that gathering does, in the same order.
  claim if succeeds {
    plain = gather(pasted, limits.max_work)
    result.entries.map(listed => listed.entry) == plain.entries
      and result.damaged_words == plain.damaged_words
  }

  // A summary is just what I get by picking that code. So is a refusal, unless that code and the
  // ones that cost no more are over the budget together.
  claim if succeeds {
    every listed in result.entries {
      agrees_with_decoding(listed.contents, listed.entry, limits)
        or (listed.contents == :refused(:too_much_work)
          and is_beyond_budget(listed.entry, gather(pasted, limits.max_work).entries, limits))
    }
  }

  // However many codes a chat has, those that were looked into take no more than the budget.
  claim if succeeds { budget_spent(result.entries, limits) <= 16 * limits.max_work }

  gathered = gather(pasted, limits.max_work)
  costs = gathered.entries.map(entry => cost_of(entry, limits))
  prove costs == gathered.entries.map(entry => share_of_budget(entry, limits))
  chosen = budget.choose(costs, budget_factor * i128(limits.max_work))

  var listed = List<BrowsedEntry>()
  for at, entry in gathered.entries {
    invariant budget_spent(listed, limits) <= budget.total_chosen(costs, chosen[..at])

    contents = if chosen[at] { look_into(entry, limits) } else { :refused(:too_much_work) }
    proof budget.total_chosen_grows(costs, chosen, at)
    listed.push(BrowsedEntry { entry, contents })
  }

  Browsed { entries: listed, damaged_words: gathered.damaged_words }
}

// Returns words to show the player. They needn't be freed.
export fn explain(refusal: Refusal) -> Str { refusal.message }

// Reads a code's instructions, and refuses them if following them would break a limit.
fn admit(pasted: [u8], limits: Limits) -> Plan fails Refusal {
  if pasted.size > limits.max_work { fail :too_much_work }
  plan = format.read(pasted)
  if plan.extent.area() > limits.max_cells { fail :too_many_cells }
  if plan.work() > limits.max_work - pasted.size { fail :too_much_work }
  plan
}

// Returns the work of decoding an entry, or 0 if that would build nothing.
fn cost_of(entry: Entry, limits: Limits) -> Int {
  claim result == share_of_budget(entry, limits) and result >= 0

  :code(code) = entry else return 0
  plan = admit(code, limits) catch _ { return 0 }
  code.size + Int(plan.work())
}

fn look_into(entry: Entry, limits: Limits) -> Contents {
  claim agrees_with_decoding(result, entry, limits)

  :code(code) = entry else return :no_code
  Decoded { building, parts } = decode(code, limits) catch refusal { return :refused(refusal) }
  :summary(Summary {
    width: building.width,
    height: building.height,
    wire_count: building.wires.size,
    parts,
  })
}

// The rest of this file defines the terms that the claims use. None of it is built.

// The work of decoding a paste whose code holds this plan, as `Limits.max_work` describes it.
spec fn work_to_decode(pasted: [u8], plan: Plan) -> Int {
  cells = plan.extent.width * plan.extent.height
  filled = plan.fills.sum(fill => fill.rect.width * fill.rect.height)
  stamped = plan.stamps.sum(stamp => stamp.target.width * stamp.target.height)
  wires = plan.wiring.sum(link => if link is :repeat(run) { run.count } else { 1 })
  pasted.size + cells + filled + stamped + wires
}

spec fn Limits.allow(self, pasted: [u8], plan: Plan) -> Bool {
  plan.extent.width * plan.extent.height <= @max_cells and work_to_decode(pasted, plan) <= @max_work
}

// Whether the limits are as high as README.md says that this building's code may need.
spec fn Limits.have_room_for(self, building: Building, code: [u8]) -> Bool {
  cells = building.cells.size
  cells <= @max_cells and 11 * cells + building.wires.size + code.size <= @max_work
}

// Whether these are the contents that I'd get by picking the entry.
spec fn agrees_with_decoding(contents: Contents, entry: Entry, limits: Limits) -> Bool {
  :code(code) = entry else return contents == :no_code
  match contents {
    :summary(summary) => decode(code, limits) returns picked
      and summary.width == picked.building.width
      and summary.height == picked.building.height
      and summary.wire_count == picked.building.wires.size
      and summary.parts == picked.parts
    :refused(refusal) => decode(code, limits) fails why and why == refusal
    :no_code => false
  }
}

// What browsing pays to look into an entry. It's the work of decoding, or 0 if that builds no grid.
spec fn share_of_budget(entry: Entry, limits: Limits) -> Int {
  opaque

  if entry is :code(code) and format.read(code) returns plan and limits.allow(code, plan) {
    work_to_decode(code, plan)
  } else {
    0
  }
}

// Whether this entry and all the others that cost no more are over the budget together.
spec fn is_beyond_budget(entry: Entry, entries: [Entry], limits: Limits) -> Bool {
  shares = entries.map(other => share_of_budget(other, limits))
  budget.total_up_to(shares, share_of_budget(entry, limits)) > 16 * limits.max_work
}

// The shares of all the entries but those that were listed as too much work.
spec fn budget_spent(entries: [BrowsedEntry], limits: Limits) -> Int {
  entries.sum(listed => {
    is_passed_over = listed.contents == :refused(:too_much_work)
    if is_passed_over { 0 } else { share_of_budget(listed.entry, limits) }
  })
}
