// Works out how long a code's fills and stamps are, which is far quicker than writing them.

import ./geometry { Area, Extent }
import ./numerals { length_of, zigzag }
import ./plan { Fill }
import ./spelling {
  can_spell_fills, can_spell_stamps, cell_after, counted_up_to, fill_text, fill_texts, fills_text,
  last_target, stamp_text, stamp_texts, stamps_text,
}
import ./stamp { Stamp }

pub fn fills_length(fills: [Fill], extent: Extent, last_tile: u32) -> Size {
  proved require can_spell_fills(fills, extent, last_tile)

  claim never panics
  claim result == fills_text(fills, extent, last_tile).size
  claim result <= 12 + 48 * extent.area()

  var length = 0, next_cell: Area = 0
  for at, fill in fills {
    invariant numerals.numeral(fills.size).size + length
      == counted_up_to(fill_texts(fills, extent, last_tile), at).size
    invariant next_cell == cell_after(fills, at, extent)
    invariant 0 <= length <= 48 * at and at <= next_cell <= extent.area()

    length += fill_length(fill, next_cell, extent, last_tile)
    next_cell = extent.index(fill.rect.x, fill.rect.y) + 1
  }

  length_of(fills.size) + length
}

fn fill_length(fill: Fill, next_cell: Area, extent: Extent, last_tile: u32) -> Size {
  claim result == fill_text(fill, next_cell, extent, last_tile).size and result <= 48

  rect = fill.rect
  skip = extent.index(rect.x, rect.y) - next_cell
  placement = skip * 4 + Int(rect.width > 1) + 2 * Int(rect.height > 1)
  Int(placement > 0) * length_of(last_tile + placement)
    + Int(rect.width > 1) * length_of(rect.width)
    + Int(rect.height > 1) * length_of(rect.height)
    + length_of(fill.tile)
}

pub fn stamps_length(stamps: [Stamp], extent: Extent) -> Size {
  proved require can_spell_stamps(stamps, extent)

  claim never panics
  claim result == stamps_text(stamps, extent).size
  claim result <= 12 + 60 * extent.area()

  var length = length_of(stamps.size), previous: Area = 0
  for at, stamp in stamps {
    invariant length == counted_up_to(stamp_texts(stamps, extent), at).size
    invariant previous == last_target(stamps, at, extent) and length <= 12 + 60 * at

    length += stamp_length(stamp, previous, extent)
    previous = extent.index(stamp.target.x, stamp.target.y)
  }

  length
}

fn stamp_length(stamp: Stamp, previous: Area, extent: Extent) -> Size {
  claim result == stamp_text(stamp, previous, extent).size and result <= 60

  distance = extent.index(stamp.target.x, stamp.target.y) - previous
  length_of(distance * 3 + Int(stamp.style))
    + length_of(stamp.target.width)
    + length_of(stamp.target.height)
    + length_of(zigzag(stamp.source_x - stamp.target.x))
    + length_of(zigzag(stamp.source_y - stamp.target.y))
}
