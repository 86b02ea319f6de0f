// What it means for a repeat or a mirror to shorten a code. It's only for claims.
//
// Lengths come from spelling.stet, and not from the writer. All that this shares with the encoder's
// choice is the painter, which is proved to paint whatever the other stamps leave.

import ./band_fills { can_paint, fills_around }
import ./grid { Grid }
import ./numerals { numeral }
import ./plan { Plan }
import ./spelling { code_size, counted, palette_text, wiring_text }
import ./stamp { Stamp }
import ./wiring { Hop, Link, wires_in }

// Whether the code would be longer without any one of its stamps, or without them all.
pub spec fn needs_its_stamps(plan: Plan, grid: Grid) -> Bool {
  (every at in 0..plan.stamps.size {
    size_with(plan.stamps.without(at), grid, plan.wiring) > code_size(plan)
  }) and (plan.stamps.is_empty() or size_with([], grid, plan.wiring) > code_size(plan))
}

// The length of the code that has these stamps, and fills for all the other cells. It's 0 if
// there's no such code, so that can never pass for a longer one.
pub spec fn size_with(stamps: [Stamp], grid: Grid, wiring: [Link]) -> Int {
  opaque

  require stamps.size <= Size.max_items(), wiring.size <= Size.max_items()

  if not can_paint(grid, stamps) { return 0 }
  fills = fills_around(grid, stamps)
  if fills.size > Size.max_items() { return 0 }
  code_size(Plan { extent: grid.extent, palette: grid.palette, fills, stamps, wiring })
}

// The length of the code that has one tile for each cell in turn, and no stamps.
pub spec fn plain_size(grid: Grid, wiring: [Link]) -> Int {
  opaque

  body = numeral(grid.extent.width)
    + numeral(grid.extent.height)
    + palette_text(grid.palette.parts)
    + counted(grid.tiles.map(tile => numeral(tile)))
    + counted([])
    + wiring_text(wiring)
  3 + body.size + 6
}

// Whether the code is no longer than that plain list, and is shorter if it has a stamp.
pub spec fn beats_a_plain_list(plan: Plan, grid: Grid) -> Bool {
  code_size(plan) + Int(not plan.stamps.is_empty()) <= plain_size(grid, plan.wiring)
}

// Whether the list of wires would be longer with any one of its repeats spelled out.
pub spec fn needs_its_runs(links: [Link], hops: [Hop]) -> Bool {
  every at, link in links {
    if link is :repeat(run) {
      start = wires_in(links[..at])
      0 <= start
        and start + run.count <= hops.size
        and wiring_text(
          links[..at] + singles(hops[start..start + run.count]) + links[at + 1..]
        ).size > wiring_text(links).size
    }
  }
}

pub spec fn singles(hops: [Hop]) -> List<Link> { hops.map(hop => Link.single(hop)) }
