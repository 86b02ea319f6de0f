// A building that's ready to be tried with any choice of stamps.

import ./building { Building }
import ./geometry { Rect }
import ./grid { Grid }
import ./lengths { FixedLength, fixed_length, fixed_size, stamps_length }
import ./painting { Painting }
import ./plan { Plan }
import ./savings { needs_its_runs, size_with }
import ./spelling { can_spell, code_size }
import ./stamp { Stamp }
import ./wire_search { find_links }
import ./wiring { Link, max_wires, unroll, wires_in }

// What a building's code has to say, whichever stamps it uses.
pub type Draft {
  pub readonly grid: Grid,
  pub readonly wiring: List<Link>,
  fixed_length: FixedLength,
}

// Whether any choice of these stamps can be spelled.
pub spec fn Draft.can_use(self, stamps: [Stamp]) -> Bool {
  @grid.is_sound()
    and @wiring.size <= max_wires
    and @fixed_length == fixed_size(@grid.extent, @grid.palette, @wiring)
    and stamps.size <= @grid.tiles.size
    and stamps.all(stamp => stamp.fits(@grid.extent))
}

pub fn Draft.of(building: Building) -> Draft {
  proved require building.is_sound(), building.wires.size <= max_wires

  claim never panics
  claim result.can_use([]) and result.grid == Grid.of(building)
  claim wires_in(result.wiring) == building.wires.size
  claim wiring.from_hops(unroll(result.wiring), result.grid.extent) == building.wires
  claim needs_its_runs(result.wiring, unroll(result.wiring))

  grid = Grid.of(building)
  hops = wiring.to_hops(building.wires, grid.extent)
  links = find_links(hops)
  Draft { fixed_length: fixed_length(grid.extent, grid.palette, links), grid, wiring: links }
}

// Returns the plan that has these stamps, and fills for all the other cells.
pub fn Draft.plan(self, stamps: [Stamp]) -> Plan {
  proved require @can_use(stamps), is_in_order(stamps)

  claim can_spell(result)
  claim never panics
  claim terminates
  claim code_size(result) == size_with(stamps, @grid, @wiring)

  Plan {
    extent: @grid.extent,
    palette: @grid.palette,
    fills: Painting.of(@grid, stamps).fills(@grid),
    stamps,
    wiring: @wiring,
  }
}

// Whether this is a painting of the draft's grid, with stamps that can be spelled.
pub spec fn Draft.can_measure(self, painting: Painting) -> Bool {
  painting.is_of(@grid) and @can_use(painting.stamps) and is_in_order(painting.stamps)
}

// Returns the length of the code that has this painting's stamps and fills.
pub fn Draft.measure(self, painting: Painting) -> Size {
  proved require @can_measure(painting)

  claim never panics
  claim result == size_with(painting.stamps, @grid, @wiring)

  @fixed_length + painting.length(@grid) + stamps_length(painting.stamps, @grid.extent)
}

pub fn Draft.painting_with(self, stamps: [Stamp]) -> Painting {
  proved require @can_use(stamps)

  claim never panics
  claim terminates
  claim @can_measure(result) and is_choice_of(result.stamps, stamps)

  Painting.of(@grid, in_reading_order(stamps))
}

fn in_reading_order(stamps: [Stamp]) -> List<Stamp> {
  claim is_choice_of(result, stamps) and result.size == stamps.size

  stamps.sorted_by(stamp => (stamp.target.y, stamp.target.x))
}

// Whether the chosen stamps are some of the others, in reading order.
pub spec fn is_choice_of(chosen: [Stamp], stamps: [Stamp]) -> Bool {
  chosen.size <= stamps.size
    and chosen.sum(stamp => stamp.target.area()) <= stamps.sum(stamp => stamp.target.area())
    and (every stamp in chosen { stamps.has(stamp) })
    and is_in_order(chosen)
}

pub spec fn is_in_order(stamps: [Stamp]) -> Bool {
  every later in 0..stamps.size {
    every earlier in 0..later { starts_by(stamps[earlier].target, stamps[later].target) }
  }
}

spec fn starts_by(rect: Rect, other: Rect) -> Bool { (rect.y, rect.x) <= (other.y, other.x) }
