// Chooses the instructions for a building, and spells them as a code.
//
// A stamp changes which fills are needed, even outside itself, so no estimate can say whether it
// shortens the code. Each is judged by writing the whole code with it and without it.

import ./building { Building }
import ./fill_search { find_fills }
import ./format
import ./grid { Grid }
import ./plan { Plan }
import ./stamp { Stamp }
import ./stamp_search { propose_stamps }
import ./wire_search { find_links }
import ./wiring { Link }

// Only as many stamps are judged as one round of trials can afford. A trial's effort is counted in
// cells, and a character of its code takes about as long as 32 of those.
const effort_per_round = 1 << 27
const effort_per_character = 32
const min_trials = 8

// What a building's code has to say, whichever stamps it uses.
type Draft { grid: Grid, wiring: List<Link> }

pub fn code_for(building: Building) -> List<u8> {
  draft = Draft.of(building)
  proposed = propose_stamps(draft.grid)
  draft.code(draft.worthwhile(draft.affordable(proposed)))
}

fn Draft.of(building: Building) -> Draft {
  grid = Grid.of(building)
  hops = wiring.to_hops(building.wires, grid.extent)
  Draft { grid, wiring: find_links(hops) }
}

// Returns the code that has these stamps, and fills for all the other cells.
fn Draft.code(self, stamps: [Stamp]) -> List<u8> {
  format.write(Plan {
    extent: @grid.extent,
    palette: @grid.palette,
    fills: find_fills(@grid, stamps.map(stamp => stamp.target)),
    stamps: stamps.sorted_by(stamp => (stamp.target.y, stamp.target.x)),
    wiring: @wiring,
  })
}

// Returns as many of the first stamps as there's time to judge.
fn Draft.affordable(self, stamps: [Stamp]) -> [Stamp] {
  var count = min(stamps.size, max(min_trials, effort_per_round / (@grid.tiles.size + 1)))
  while count > min_trials {
    effort = @grid.tiles.size + effort_per_character * @code(stamps[..count]).size
    if count <= effort_per_round / effort { break }
    count = max(min_trials, count * 3 / 4)
  }

  stamps[..count]
}

// Drops stamps, starting from the last, until each one that's left shortens the code.
fn Draft.worthwhile(self, stamps: [Stamp]) -> List<Stamp> {
  claim every at in 0..result.size { @code(without(result, at)).size > @code(result).size }
  claim result.is_empty() or @code([]).size > @code(result).size

  var kept = copy stamps, size = @code(kept).size, is_settled = false
  while not is_settled {
    invariant size == @code(kept).size

    // Dropping one stamp can make another needless, so the last round has to drop none.
    is_settled = true
    for at in reverse 0..kept.size {
      invariant if is_settled {
        every tried in at..kept.size { @code(without(kept, tried)).size > size }
      }

      fewer = without(kept, at)
      fewer_size = @code(fewer).size
      if fewer_size <= size {
        kept = fewer
        size = fewer_size
        is_settled = false
      }
    }
  }

  // Stamps can each be needed by the others, and still do no good as a whole.
  if kept.is_empty() or size < @code([]).size { kept } else { [] }
}

fn without(stamps: [Stamp], at: Int) -> List<Stamp> { stamps[..at] + stamps[at + 1..] }
