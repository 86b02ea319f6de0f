// Chooses the instructions for a building.
//
// A stamp changes which fills are needed, even outside itself, so no estimate can say whether it
// shortens the code. Each is judged by the length of the whole code with it and without it.

import ./building { Building }
import ./draft { Draft, is_choice_of }
import ./grid { Grid }
import ./lengths { code_length }
import ./painting { Painting }
import ./plain_list { list_cells }
import ./plan { Plan }
import ./savings { beats_a_plain_list, needs_its_runs, needs_its_stamps, plain_size, size_with }
import ./spelling { can_spell, code_size }
import ./stamp { Stamp }
import ./stamp_search { propose_stamps }
import ./wiring { max_wires, unroll }

// Only as many stamps are judged as one round of trials can afford.
const effort_per_round = F64(1 << 27)
const min_trials = 8

// A round may take this much if the code would be a quarter longer with fewer stamps. Dropping
// those may not even save time, since the fills that take their place make every trial costlier.
const max_effort_per_round = 4.0 * effort_per_round

pub fn plan_for(building: Building) -> Plan {
  proved require building.is_sound(), building.wires.size <= max_wires

  claim never panics
  claim terminates
  claim can_spell(result) and result.is_in_bounds()
  claim result.expand() == building
  claim result.work() <= 11 * building.cells.size + building.wires.size
  claim needs_its_stamps(result, Grid.of(building))
  claim beats_a_plain_list(result, Grid.of(building))
  claim needs_its_runs(result.wiring, unroll(result.wiring))

  draft = Draft.of(building)
  searched = searched_plan(draft)
  plain = plain_plan(draft)

  // Among crowded parts, rectangles can cost more than the cells that they paint.
  plan = if code_length(searched) < code_length(plain) { searched } else { plain }

  // These are the two halves of `expand`.
  prove plan.cells() == building.cells by { prove plan.draws(draft.grid) }
  prove wiring.from_hops(unroll(plan.wiring), plan.extent) == building.wires
  plan
}

// Whether the plan says what the draft does, and can be spelled and expanded with bounded work.
spec fn meets(plan: Plan, draft: Draft) -> Bool {
  can_spell(plan)
    and plan.draws(draft.grid)
    and plan.palette == draft.grid.palette
    and plan.wiring == draft.wiring
    and plan.stamps.sum(stamp => stamp.target.area()) <= 4 * draft.grid.tiles.size
    and plan.fills.sum(fill => fill.rect.area()) <= 6 * draft.grid.tiles.size
}

fn searched_plan(draft: Draft) -> Plan {
  proved require draft.can_use([])

  claim never panics
  claim terminates
  claim meets(result, draft) and needs_its_stamps(result, draft.grid)

  proposed = propose_stamps(draft.grid)
  judged = affordable(draft, proposed)
  prove judged == proposed[..judged.size]
  prove judged.sum(stamp => stamp.target.area()) <= proposed.sum(stamp => stamp.target.area())
  draft.plan(worthwhile(draft, judged))
}

fn plain_plan(draft: Draft) -> Plan {
  proved require draft.can_use([])

  claim never panics
  claim meets(result, draft) and result.stamps.is_empty()
  claim code_size(result) == plain_size(draft.grid, draft.wiring)

  Plan {
    extent: draft.grid.extent,
    palette: draft.grid.palette,
    fills: list_cells(draft.grid),
    wiring: draft.wiring,
  }
}

// Returns as many of the first stamps as there's time to judge.
fn affordable(draft: Draft, stamps: [Stamp]) -> [Stamp] {
  proved require draft.can_use(stamps)

  claim never panics
  claim terminates
  claim result.is_prefix_of(stamps)

  // `generous` is the most that the larger effort allows, and `shortest` is the shortest code that
  // has been seen since then. Each step down may cost little, while together they cost a lot.
  var count = stamps.size, generous: Size? = none, shortest = Int.max_value()
  while count > min_trials {
    decreases count

    painting = draft.painting_with(stamps[..count])
    effort = painting.effort(draft.grid)
    size = draft.measure(painting)
    if effort <= max_effort_per_round { generous = generous else count }
    if generous is some(most) {
      shortest = min(shortest, size)
      if size > shortest + shortest / 4 { return stamps[..most] }
    }

    if effort <= effort_per_round { break }
    count = max(min_trials, count * 3 / 4)
  }

  stamps[..count]
}

// Drops stamps, starting from the last, until each one that's left shortens the code.
fn worthwhile(draft: Draft, stamps: [Stamp]) -> List<Stamp> {
  proved require draft.can_use(stamps)

  claim never panics
  claim terminates
  claim is_choice_of(result, stamps)
  claim every at in 0..result.size {
    size_with(result.without(at), draft.grid, draft.wiring)
      > size_with(result, draft.grid, draft.wiring)
  }

  claim result.is_empty()
    or size_with([], draft.grid, draft.wiring) > size_with(result, draft.grid, draft.wiring)

  var kept = draft.painting_with(stamps), size = draft.measure(kept), is_settled = false
  while not is_settled {
    invariant draft.can_measure(kept) and is_choice_of(kept.stamps, stamps)
    invariant size == size_with(kept.stamps, draft.grid, draft.wiring)

    // This is what the rounds are for.
    invariant if is_settled {
      every at in 0..kept.stamps.size {
        size_with(kept.stamps.without(at), draft.grid, draft.wiring) > size
      }
    }

    decreases kept.stamps.size + Int(not is_settled)

    spec kept_before = kept.stamps.size

    // Dropping one stamp can make another needless, so the last round has to drop none.
    is_settled = true
    for turn, stamp in reverse stamps {
      invariant kept.stamps.size + Int(not is_settled) <= kept_before
      invariant if is_settled {
        every tried, other in kept.stamps {
          stamps[..turn].has(other)
            or size_with(kept.stamps.without(tried), draft.grid, draft.wiring) > size
        }
      }

      if try_without(draft, kept, stamp, size) is some(fewer) {
        kept = fewer
        size = draft.measure(kept)
        is_settled = false
      }
    }
  }

  // Stamps can each be needed by the others, and still do no good as a whole.
  if kept.stamps.is_empty() or size < draft.measure(draft.painting_with([])) {
    kept.stamps
  } else {
    []
  }
}

// Returns the painting without this stamp, if its code is no longer than `size`.
fn try_without(draft: Draft, kept: Painting, stamp: Stamp, size: Size) -> Painting? {
  proved require draft.can_measure(kept)

  claim never panics
  claim if result is some(fewer) {
    draft.can_measure(fewer)
      and is_choice_of(fewer.stamps, kept.stamps)
      and fewer.stamps.size < kept.stamps.size
  } else {
    every at, other in kept.stamps {
      other != stamp or size_with(kept.stamps.without(at), draft.grid, draft.wiring) > size
    }
  }

  for at, other in kept.stamps {
    if other != stamp { continue }
    fewer = kept.without(draft.grid, at)
    if draft.measure(fewer) <= size { return fewer }
  }

  none
}
