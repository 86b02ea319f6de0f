// Chooses the instructions for a building.
//
// A stamp changes which fills are needed, even outside itself, so no estimate can say whether it
// shortens the code. Each is judged by the length of the whole code with it and without it.
//
// stamp_search.stet proposes stamps, and effort.stet decides how many of them to judge. This file
// drops those that don't shorten the code, and then takes the plain list if that's no longer.

import ./building { Building }
import ./draft { Draft, is_choice_of }
import ./effort { worth_judging }
import ./grid { Grid }
import ./lengths { code_length }
import ./painting { Painting }
import ./plain_list { list_cells }
import ./plan { Plan }
import ./savings { beats_a_plain_list, needs_its_runs, needs_its_stamps, plain_size, size_with }
import ./spelling { can_spell, code_size }
import ./stamp { Stamp }
import ./stamp_search { propose_stamps }
import ./wiring { max_wires, unroll }

pub fn plan_for(building: Building) -> Plan {
  proved require building.is_sound(), building.wires.size <= max_wires

  claim never panics
  claim terminates
  claim can_spell(result) and result.is_in_bounds()
  claim result.expand() == building
  claim result.work() <= 11 * building.cells.size + building.wires.size
  claim needs_its_stamps(result, Grid.of(building))
  claim beats_a_plain_list(result, Grid.of(building))
  claim needs_its_runs(result.wiring, unroll(result.wiring))

  draft = Draft.of(building)
  searched = searched_plan(draft)
  plain = plain_plan(draft)

  // Among crowded parts, rectangles can cost more than the cells that they paint.
  plan = if code_length(searched) < code_length(plain) { searched } else { plain }

  // These are the two halves of `expand`.
  prove plan.cells() == building.cells by { prove plan.draws(draft.grid) }
  prove wiring.from_hops(unroll(plan.wiring), plan.extent) == building.wires
  plan
}

// Whether the plan says what the draft does, and can be spelled and expanded with bounded work.
spec fn meets(plan: Plan, draft: Draft) -> Bool {
  can_spell(plan)
    and plan.draws(draft.grid)
    and plan.palette == draft.grid.palette
    and plan.wiring == draft.wiring
    and plan.stamps.sum(stamp => stamp.target.area()) <= 4 * draft.grid.tiles.size
    and plan.fills.sum(fill => fill.rect.area()) <= 6 * draft.grid.tiles.size
}

fn searched_plan(draft: Draft) -> Plan {
  proved require draft.can_use([])

  claim never panics
  claim terminates
  claim meets(result, draft) and needs_its_stamps(result, draft.grid)

  proposed = propose_stamps(draft.grid)
  judged = worth_judging(draft, proposed)
  prove judged == proposed[..judged.size]
  prove judged.sum(stamp => stamp.target.area()) <= proposed.sum(stamp => stamp.target.area())
  draft.plan(drop_needless(draft, judged))
}

fn plain_plan(draft: Draft) -> Plan {
  proved require draft.can_use([])

  claim never panics
  claim meets(result, draft) and result.stamps.is_empty()
  claim code_size(result) == plain_size(draft.grid, draft.wiring)

  Plan {
    extent: draft.grid.extent,
    palette: draft.grid.palette,
    fills: list_cells(draft.grid),
    wiring: draft.wiring,
  }
}

// Drops stamps, starting from the last, until each one that's left shortens the code.
fn drop_needless(draft: Draft, stamps: [Stamp]) -> List<Stamp> {
  proved require draft.can_use(stamps)

  claim never panics
  claim terminates
  claim is_choice_of(result, stamps)
  claim every at in 0..result.size {
    size_with(result.without(at), draft.grid, draft.wiring)
      > size_with(result, draft.grid, draft.wiring)
  }

  claim result.is_empty()
    or size_with([], draft.grid, draft.wiring) > size_with(result, draft.grid, draft.wiring)

  var kept = draft.painting_with(stamps), length = draft.measure(kept), is_settled = false
  while not is_settled {
    invariant draft.can_measure(kept) and is_choice_of(kept.stamps, stamps)
    invariant length == size_with(kept.stamps, draft.grid, draft.wiring)

    // This is what the rounds are for.
    invariant if is_settled {
      every at in 0..kept.stamps.size {
        size_with(kept.stamps.without(at), draft.grid, draft.wiring) > length
      }
    }

    decreases kept.stamps.size + Int(not is_settled)

    spec kept_before = kept.stamps.size

    // Dropping one stamp can make another needless, so the last round has to drop none.
    is_settled = true
    for turn, stamp in reverse stamps {
      invariant kept.stamps.size + Int(not is_settled) <= kept_before
      invariant if is_settled {
        every tried, other in kept.stamps {
          stamps[..turn].has(other)
            or size_with(kept.stamps.without(tried), draft.grid, draft.wiring) > length
        }
      }

      if try_without(draft, kept, stamp, length) is some(fewer) {
        kept = fewer
        length = draft.measure(kept)
        is_settled = false
      }
    }
  }

  // Stamps can each be needed by the others, and still do no good as a whole.
  if kept.stamps.is_empty() or length < draft.measure(draft.painting_with([])) {
    kept.stamps
  } else {
    []
  }
}

// Returns the painting without this stamp, if its code is no longer than `length`.
fn try_without(draft: Draft, kept: Painting, stamp: Stamp, length: Size) -> Painting? {
  proved require draft.can_measure(kept)

  claim never panics
  claim if result is some(fewer) {
    draft.can_measure(fewer)
      and is_choice_of(fewer.stamps, kept.stamps)
      and fewer.stamps.size < kept.stamps.size
  } else {
    every at, other in kept.stamps {
      other != stamp or size_with(kept.stamps.without(at), draft.grid, draft.wiring) > length
    }
  }

  for at, other in kept.stamps {
    if other != stamp { continue }
    fewer = kept.without(draft.grid, at)
    if draft.measure(fewer) <= length { return fewer }
  }

  none
}
