// Chooses the instructions for a building.
//
// A stamp changes which fills are needed, even outside itself, so no estimate can say whether it
// shortens the code. Each is judged by writing the whole code with it and without it.

import ./building { Building }
import ./fill_search { find_fills }
import ./format
import ./geometry { Rect }
import ./grid { Grid }
import ./plan { Plan }
import ./spelling { can_spell }
import ./stamp { Stamp }
import ./stamp_search { propose_stamps }
import ./wire_search { find_links }
import ./wiring { Link }

// Only as many stamps are judged as one round of trials can afford. A trial's effort is counted in
// cells, and a character of its code takes about as long as 32 of those.
const effort_per_round = 1 << 27
const effort_per_character = 32
const min_trials = 8

// What a building's code has to say, whichever stamps it uses.
type Draft { grid: Grid, wiring: List<Link> }

pub fn plan_for(building: Building) -> Plan {
  proved require building.is_sound()

  claim can_spell(result) and result.is_in_bounds()
  claim result.expand() == building
  claim result.work() <= 11 * building.cells.size + building.wires.size

  draft = Draft.of(building)
  proposed = propose_stamps(draft.grid)
  judged = draft.affordable(proposed)
  plan = draft.plan(draft.worthwhile(judged))

  prove judged == proposed[..judged.size]
  prove judged.sum(stamp => stamp.target.area()) <= proposed.sum(stamp => stamp.target.area())
  prove plan.stamps.sum(stamp => stamp.target.area()) <= 4 * building.cells.size
  prove plan.fills.sum(fill => fill.rect.area()) <= 6 * building.cells.size
  prove plan.wiring.sum(link => link.wire_count()) == building.wires.size
  plan
}

fn Draft.of(building: Building) -> Draft {
  grid = Grid.of(building)
  hops = wiring.to_hops(building.wires, grid.extent)
  Draft { grid, wiring: find_links(hops) }
}

// Returns the plan that has these stamps, and fills for all the other cells.
fn Draft.plan(self, stamps: [Stamp]) -> Plan {
  Plan {
    extent: @grid.extent,
    palette: @grid.palette,
    fills: find_fills(@grid, stamps.map(stamp => stamp.target)),
    stamps,
    wiring: @wiring,
  }
}

fn Draft.code(self, stamps: [Stamp]) -> List<u8> { format.write(@plan(stamps)) }

fn in_reading_order(stamps: [Stamp]) -> List<Stamp> {
  claim is_choice_of(result, stamps) and result.size == stamps.size

  stamps.sorted_by(stamp => (stamp.target.y, stamp.target.x))
}

// Whether the chosen stamps are some of the others, in reading order.
spec fn is_choice_of(chosen: [Stamp], stamps: [Stamp]) -> Bool {
  chosen.size <= stamps.size
    and chosen.sum(stamp => stamp.target.area()) <= stamps.sum(stamp => stamp.target.area())
    and (every stamp in chosen { stamps.has(stamp) })
    and (every later in 0..chosen.size {
      every earlier in 0..later { starts_by(chosen[earlier].target, chosen[later].target) }
    })
}

spec fn starts_by(rect: Rect, other: Rect) -> Bool { (rect.y, rect.x) <= (other.y, other.x) }

// Returns as many of the first stamps as there's time to judge.
fn Draft.affordable(self, stamps: [Stamp]) -> [Stamp] {
  claim result.is_prefix_of(stamps)

  var count = min(stamps.size, max(min_trials, effort_per_round / (@grid.tiles.size + 1)))
  while count > min_trials {
    effort = @grid.tiles.size + effort_per_character * @code(in_reading_order(stamps[..count])).size
    if count <= effort_per_round / effort { break }
    count = max(min_trials, count * 3 / 4)
  }

  stamps[..count]
}

// Drops stamps, starting from the last, until each one that's left shortens the code.
fn Draft.worthwhile(self, stamps: [Stamp]) -> List<Stamp> {
  claim every at in 0..result.size { @code(without(result, at)).size > @code(result).size }
  claim result.is_empty() or @code([]).size > @code(result).size
  claim is_choice_of(result, stamps)

  var kept = in_reading_order(stamps), size = @code(kept).size, is_settled = false
  while not is_settled {
    invariant size == @code(kept).size and is_choice_of(kept, stamps)
    invariant if is_settled {
      every at in 0..kept.size { @code(without(kept, at)).size > size }
    }

    // Dropping one stamp can make another needless, so the last round has to drop none.
    is_settled = true
    for turn, stamp in reverse stamps {
      invariant size == @code(kept).size and is_choice_of(kept, stamps)
      invariant if is_settled {
        every tried, other in kept {
          stamps[..turn].has(other) or @code(without(kept, tried)).size > size
        }
      }

      if @try_without(kept, stamp, size) is some((at, fewer_size)) {
        kept = without(kept, at)
        size = fewer_size
        is_settled = false
      }
    }
  }

  // Stamps can each be needed by the others, and still do no good as a whole.
  if kept.is_empty() or size < @code([]).size { kept } else { [] }
}

// If the code is no longer than `size` without this stamp, returns its position and that length.
fn Draft.try_without(self, kept: [Stamp], stamp: Stamp, size: Size) -> (Size, Size)? {
  claim if result is some((at, fewer_size)) {
    at < kept.size and fewer_size == @code(without(kept, at)).size
  } else {
    every at, other in kept { other != stamp or @code(without(kept, at)).size > size }
  }

  for at, other in kept {
    if other != stamp { continue }
    fewer_size = @code(without(kept, at)).size
    if fewer_size <= size { return (at, fewer_size) }
  }

  none
}

fn without(stamps: [Stamp], at: Int) -> List<Stamp> { stamps[..at] + stamps[at + 1..] }
