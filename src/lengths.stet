// Works out how long a code's fills and stamps are, which is far quicker than writing them.

import ./geometry { Area, Extent }
import ./numerals { length_of, zigzag }
import ./plan { Fill }
import ./spelling {
  can_spell_fills, can_spell_stamps, cell_after, counted_up_to, fill_text, fill_texts, last_target,
  stamp_text, stamp_texts, stamps_text,
}
import ./stamp { Stamp }

// The length of the first `count` fills, without the number that starts their list.
pub spec fn size_up_to(fills: [Fill], count: Int, extent: Extent, last_tile: Int) -> Int {
  claim result >= 0

  fill = fills.get(count - 1) else return 0
  size_up_to(fills, count - 1, extent, last_tile)
    + fill_text(fill, cell_after(fills, count - 1, extent), extent, last_tile).size
}

pub proof fn size_is_of_text(fills: [Fill], count: Int, extent: Extent, last_tile: Int) {
  require 0 <= count <= fills.size

  claim counted_up_to(fill_texts(fills, extent, last_tile), count).size
    == numerals.numeral(fills.size).size + size_up_to(fills, count, extent, last_tile)

  if count > 0 { size_is_of_text(fills, count - 1, extent, last_tile) }
}

// When two lists of fills are joined, only the first of the later ones changes its length.
pub proof fn sizes_join(upper: [Fill], lower: [Fill], count: Int, extent: Extent, last_tile: Int) {
  require 0 < count <= lower.size

  claim size_up_to(upper + lower, upper.size + count, extent, last_tile)
    == size_up_to(upper, upper.size, extent, last_tile)
      + size_up_to(lower, count, extent, last_tile)
      - fill_text(lower[0], 0, extent, last_tile).size
      + fill_text(lower[0], cell_after(upper, upper.size, extent), extent, last_tile).size

  if count > 1 { sizes_join(upper, lower, count - 1, extent, last_tile) }
}

// This leaves out the number that starts the list.
pub fn fills_length(fills: [Fill], extent: Extent, last_tile: u32) -> Size {
  proved require can_spell_fills(fills, extent, last_tile)

  claim never panics
  claim result == size_up_to(fills, fills.size, extent, last_tile) and result <= 48 * fills.size

  var length = 0, next_cell: Area = 0
  for at, fill in fills {
    invariant length == size_up_to(fills, at, extent, last_tile) and length <= 48 * at
    invariant next_cell == cell_after(fills, at, extent)

    length += fill_length(fill, next_cell, extent, last_tile)
    next_cell = extent.index(fill.rect.x, fill.rect.y) + 1
  }

  length
}

pub fn fill_length(fill: Fill, next_cell: Area, extent: Extent, last_tile: u32) -> Size {
  claim result == fill_text(fill, next_cell, extent, last_tile).size and result <= 48

  rect = fill.rect
  skip = extent.index(rect.x, rect.y) - next_cell
  placement = skip * 4 + Int(rect.width > 1) + 2 * Int(rect.height > 1)
  Int(placement > 0) * length_of(last_tile + placement)
    + Int(rect.width > 1) * length_of(rect.width)
    + Int(rect.height > 1) * length_of(rect.height)
    + length_of(fill.tile)
}

pub fn stamps_length(stamps: [Stamp], extent: Extent) -> Size {
  proved require can_spell_stamps(stamps, extent)

  claim never panics
  claim result == stamps_text(stamps, extent).size
  claim result <= 12 + 60 * extent.area()

  var length = length_of(stamps.size), previous: Area = 0
  for at, stamp in stamps {
    invariant length == counted_up_to(stamp_texts(stamps, extent), at).size
    invariant previous == last_target(stamps, at, extent) and length <= 12 + 60 * at

    length += stamp_length(stamp, previous, extent)
    previous = extent.index(stamp.target.x, stamp.target.y)
  }

  length
}

fn stamp_length(stamp: Stamp, previous: Area, extent: Extent) -> Size {
  claim result == stamp_text(stamp, previous, extent).size and result <= 60

  distance = extent.index(stamp.target.x, stamp.target.y) - previous
  length_of(distance * 3 + Int(stamp.style))
    + length_of(stamp.target.width)
    + length_of(stamp.target.height)
    + length_of(zigzag(stamp.source_x - stamp.target.x))
    + length_of(zigzag(stamp.source_y - stamp.target.y))
}
