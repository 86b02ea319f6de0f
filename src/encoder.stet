// Chooses the instructions for a building.
//
// A stamp changes which fills are needed, even outside itself, so no estimate can say whether it
// shortens the code. Each is judged by the length of the whole code with it and without it.

import ./building { Building }
import ./geometry { Rect }
import ./grid { Grid }
import ./lengths { FixedLength, code_length, fixed_length, fixed_size, stamps_length }
import ./painting { Painting }
import ./plain_list { list_cells }
import ./plan { Plan }
import ./savings { beats_a_plain_list, needs_its_runs, needs_its_stamps, plain_size, size_with }
import ./spelling { can_spell, code_size }
import ./stamp { Stamp }
import ./stamp_search { propose_stamps }
import ./wire_search { find_links }
import ./wiring { Link, max_wires, unroll, wires_in }

// Only as many stamps are judged as one round of trials can afford.
const effort_per_round = F64(1 << 27)
const min_trials = 8

// A round may take this much if the code would be a quarter longer with fewer stamps. Dropping
// those may not even save time, since the fills that take their place make every trial costlier.
const max_effort_per_round = 4.0 * effort_per_round

// What a building's code has to say, whichever stamps it uses.
type Draft { grid: Grid, wiring: List<Link>, fixed_length: FixedLength }

pub fn plan_for(building: Building) -> Plan {
  proved require building.is_sound(), building.wires.size <= max_wires

  claim never panics
  claim terminates
  claim can_spell(result) and result.is_in_bounds()
  claim result.expand() == building
  claim result.work() <= 11 * building.cells.size + building.wires.size
  claim needs_its_stamps(result, Grid.of(building))
  claim beats_a_plain_list(result, Grid.of(building))
  claim needs_its_runs(result.wiring, unroll(result.wiring))

  draft = Draft.of(building)
  searched = draft.searched_plan()
  plain = draft.plain_plan()

  // Among crowded parts, rectangles can cost more than the cells that they paint.
  plan = if code_length(searched) < code_length(plain) { searched } else { plain }

  // These are the two halves of `expand`.
  prove plan.cells() == building.cells by { prove plan.draws(draft.grid) }
  prove wiring.from_hops(unroll(plan.wiring), plan.extent) == building.wires
  plan
}

// Whether the plan says what the draft does, and can be spelled and expanded with bounded work.
spec fn Draft.is_met_by(self, plan: Plan) -> Bool {
  can_spell(plan)
    and plan.draws(@grid)
    and plan.palette == @grid.palette
    and plan.wiring == @wiring
    and plan.stamps.sum(stamp => stamp.target.area()) <= 4 * @grid.tiles.size
    and plan.fills.sum(fill => fill.rect.area()) <= 6 * @grid.tiles.size
}

fn Draft.searched_plan(self) -> Plan {
  proved require @can_use([])

  claim never panics
  claim terminates
  claim @is_met_by(result) and needs_its_stamps(result, @grid)

  proposed = propose_stamps(@grid)
  judged = @affordable(proposed)
  prove judged == proposed[..judged.size]
  prove judged.sum(stamp => stamp.target.area()) <= proposed.sum(stamp => stamp.target.area())
  @plan(@worthwhile(judged))
}

fn Draft.plain_plan(self) -> Plan {
  proved require @can_use([])

  claim never panics
  claim @is_met_by(result) and result.stamps.is_empty()
  claim code_size(result) == plain_size(@grid, @wiring)

  Plan { extent: @grid.extent, palette: @grid.palette, fills: list_cells(@grid), wiring: @wiring }
}

// Whether any choice of these stamps can be spelled.
spec fn Draft.can_use(self, stamps: [Stamp]) -> Bool {
  @grid.is_sound()
    and @wiring.size <= max_wires
    and @fixed_length == fixed_size(@grid.extent, @grid.palette, @wiring)
    and stamps.size <= @grid.tiles.size
    and stamps.all(stamp => stamp.fits(@grid.extent))
}

fn Draft.of(building: Building) -> Draft {
  proved require building.is_sound(), building.wires.size <= max_wires

  claim never panics
  claim result.can_use([]) and result.grid == Grid.of(building)
  claim wires_in(result.wiring) == building.wires.size
  claim wiring.from_hops(unroll(result.wiring), result.grid.extent) == building.wires
  claim needs_its_runs(result.wiring, unroll(result.wiring))

  grid = Grid.of(building)
  hops = wiring.to_hops(building.wires, grid.extent)
  links = find_links(hops)
  Draft { fixed_length: fixed_length(grid.extent, grid.palette, links), grid, wiring: links }
}

// Returns the plan that has these stamps, and fills for all the other cells.
fn Draft.plan(self, stamps: [Stamp]) -> Plan {
  proved require @can_use(stamps), is_in_order(stamps)

  claim can_spell(result)
  claim never panics
  claim terminates
  claim code_size(result) == size_with(stamps, @grid, @wiring)

  Plan {
    extent: @grid.extent,
    palette: @grid.palette,
    fills: Painting.of(@grid, stamps).fills(@grid),
    stamps,
    wiring: @wiring,
  }
}

// Whether this is a painting of the draft's grid, with stamps that can be spelled.
spec fn Draft.can_measure(self, painting: Painting) -> Bool {
  painting.is_of(@grid) and @can_use(painting.stamps) and is_in_order(painting.stamps)
}

fn Draft.measure(self, painting: Painting) -> Size {
  proved require @can_measure(painting)

  claim never panics
  claim result == size_with(painting.stamps, @grid, @wiring)

  @fixed_length + painting.length(@grid) + stamps_length(painting.stamps, @grid.extent)
}

fn Draft.painting_with(self, stamps: [Stamp]) -> Painting {
  proved require @can_use(stamps)

  claim never panics
  claim terminates
  claim @can_measure(result) and is_choice_of(result.stamps, stamps)

  Painting.of(@grid, in_reading_order(stamps))
}

fn in_reading_order(stamps: [Stamp]) -> List<Stamp> {
  claim is_choice_of(result, stamps) and result.size == stamps.size

  stamps.sorted_by(stamp => (stamp.target.y, stamp.target.x))
}

// Whether the chosen stamps are some of the others, in reading order.
spec fn is_choice_of(chosen: [Stamp], stamps: [Stamp]) -> Bool {
  chosen.size <= stamps.size
    and chosen.sum(stamp => stamp.target.area()) <= stamps.sum(stamp => stamp.target.area())
    and (every stamp in chosen { stamps.has(stamp) })
    and is_in_order(chosen)
}

spec fn is_in_order(stamps: [Stamp]) -> Bool {
  every later in 0..stamps.size {
    every earlier in 0..later { starts_by(stamps[earlier].target, stamps[later].target) }
  }
}

spec fn starts_by(rect: Rect, other: Rect) -> Bool { (rect.y, rect.x) <= (other.y, other.x) }

// Returns as many of the first stamps as there's time to judge.
fn Draft.affordable(self, stamps: [Stamp]) -> [Stamp] {
  proved require @can_use(stamps)

  claim never panics
  claim terminates
  claim result.is_prefix_of(stamps)

  // `generous` is the most that the larger effort allows, and `shortest` is the shortest code that
  // has been seen since then. Each step down may cost little, while together they cost a lot.
  var count = stamps.size, generous: Size? = none, shortest = Int.max_value()
  while count > min_trials {
    decreases count

    painting = @painting_with(stamps[..count])
    effort = painting.effort(@grid)
    size = @measure(painting)
    if effort <= max_effort_per_round { generous = generous else count }
    if generous is some(most) {
      shortest = min(shortest, size)
      if size > shortest + shortest / 4 { return stamps[..most] }
    }

    if effort <= effort_per_round { break }
    count = max(min_trials, count * 3 / 4)
  }

  stamps[..count]
}

// Drops stamps, starting from the last, until each one that's left shortens the code.
fn Draft.worthwhile(self, stamps: [Stamp]) -> List<Stamp> {
  proved require @can_use(stamps)

  claim never panics
  claim terminates
  claim is_choice_of(result, stamps)
  claim every at in 0..result.size {
    size_with(result.without(at), @grid, @wiring) > size_with(result, @grid, @wiring)
  }

  claim result.is_empty() or size_with([], @grid, @wiring) > size_with(result, @grid, @wiring)

  var kept = @painting_with(stamps), size = @measure(kept), is_settled = false
  while not is_settled {
    invariant @can_measure(kept) and is_choice_of(kept.stamps, stamps)
    invariant size == size_with(kept.stamps, @grid, @wiring)

    // This is what the rounds are for.
    invariant if is_settled {
      every at in 0..kept.stamps.size { size_with(kept.stamps.without(at), @grid, @wiring) > size }
    }

    decreases kept.stamps.size + Int(not is_settled)

    spec kept_before = kept.stamps.size

    // Dropping one stamp can make another needless, so the last round has to drop none.
    is_settled = true
    for turn, stamp in reverse stamps {
      invariant kept.stamps.size + Int(not is_settled) <= kept_before
      invariant if is_settled {
        every tried, other in kept.stamps {
          stamps[..turn].has(other) or size_with(kept.stamps.without(tried), @grid, @wiring) > size
        }
      }

      if @try_without(kept, stamp, size) is some(fewer) {
        kept = fewer
        size = @measure(kept)
        is_settled = false
      }
    }
  }

  // Stamps can each be needed by the others, and still do no good as a whole.
  if kept.stamps.is_empty() or size < @measure(@painting_with([])) { kept.stamps } else { [] }
}

// Returns the painting without this stamp, if its code is no longer than `size`.
fn Draft.try_without(self, kept: Painting, stamp: Stamp, size: Size) -> Painting? {
  proved require @can_measure(kept)

  claim never panics
  claim if result is some(fewer) {
    @can_measure(fewer)
      and is_choice_of(fewer.stamps, kept.stamps)
      and fewer.stamps.size < kept.stamps.size
  } else {
    every at, other in kept.stamps {
      other != stamp or size_with(kept.stamps.without(at), @grid, @wiring) > size
    }
  }

  for at, other in kept.stamps {
    if other != stamp { continue }
    fewer = kept.without(@grid, at)
    if @measure(fewer) <= size { return fewer }
  }

  none
}
