// Works out how long a code or a part of one is, which is far quicker than writing it. The encoder
// finds every length here, and each is proved to be that of the text in spelling.stet.

import ./envelope { checksum_size, header }
import ./format { fill_placement }
import ./geometry { Area, Extent }
import ./numerals { length_of, max_numeral_length, numeral, zigzag }
import ./palette { Palette, Tile, key_of }
import ./plan { Fill, Plan }
import ./spelling {
  can_spell, can_spell_fills, can_spell_stamps, cell_after, code_size, counted_up_to, fill_text,
  fill_texts, fills_text, key_after, key_texts, last_target, link_text, palette_text, stamp_text,
  stamp_texts, stamps_text, wiring_text,
}
import ./stamp { Stamp, Style }
import ./wiring { Link, max_wires }

// These bounds only show that no sum of lengths overflows. A fill is at most four numbers, a stamp
// is five, and a link is at most three.
const max_fill_length = 4 * max_numeral_length
const max_stamp_length = 5 * max_numeral_length
const max_link_length = 3 * max_numeral_length

// The envelope, four numbers for the sides and two counts, and the longest palette and wiring.
const max_fixed_length = header.size
  + checksum_size
  + max_numeral_length * (4 + Int(Tile.max_value()))
  + max_link_length * max_wires

pub type FixedLength = Int where 0 <= it <= max_fixed_length

pub fn code_length(plan: Plan) -> Size {
  proved require can_spell(plan), plan.wiring.size <= max_wires

  claim never panics
  claim result == code_size(plan)

  (extent, last_tile) = (plan.extent, u32(plan.palette.parts.size))
  proof size_is_of_text(plan.fills, plan.fills.size, extent, last_tile)
  fixed_length(extent, plan.palette, plan.wiring)
    + fills_length(plan.fills, extent, last_tile)
    + length_of(plan.fills.size)
    + stamps_length(plan.stamps, extent)
}

// The length of all of a code but its fills and its stamps, which no choice of those can change.
pub spec fn fixed_size(extent: Extent, palette: Palette, links: [Link]) -> Int {
  sides = numeral(extent.width).size + numeral(extent.height).size
  3 + sides + palette_text(palette.parts).size + wiring_text(links).size + 6
}

pub fn fixed_length(extent: Extent, palette: Palette, links: [Link]) -> FixedLength {
  proved require palette.is_sorted(), links.size <= max_wires

  claim never panics
  claim result == fixed_size(extent, palette, links)

  sides = length_of(extent.width) + length_of(extent.height)
  header.size + sides + palette_length(palette) + wiring_length(links) + checksum_size
}

fn palette_length(palette: Palette) -> Size {
  proved require palette.is_sorted()

  claim never panics
  claim result == palette_text(palette.parts).size
  claim result <= max_numeral_length * (1 + palette.parts.size)

  var length = length_of(palette.parts.size), next_key = 0
  for at, part in palette.parts {
    invariant length == counted_up_to(key_texts(palette.parts), at).size
    invariant next_key == key_after(palette.parts, at) and length <= max_numeral_length * (1 + at)

    length += length_of(key_of(part) - next_key)
    next_key = key_of(part) + 1
  }

  length
}

// The length of the first `count` fills, without the number that starts their list.
spec fn size_up_to(fills: [Fill], count: Int, extent: Extent, last_tile: Int) -> Int {
  claim result >= 0

  fill = fills.get(count - 1) else return 0
  size_up_to(fills, count - 1, extent, last_tile)
    + fill_text(fill, cell_after(fills, count - 1, extent), extent, last_tile).size
}

proof fn size_is_of_text(fills: [Fill], count: Int, extent: Extent, last_tile: Int) {
  require 0 <= count <= fills.size

  claim counted_up_to(fill_texts(fills, extent, last_tile), count).size
    == numeral(fills.size).size + size_up_to(fills, count, extent, last_tile)

  if count > 0 { size_is_of_text(fills, count - 1, extent, last_tile) }
}

// When two lists of fills are joined, only the first of the later ones changes its length.
proof fn sizes_join(upper: [Fill], lower: [Fill], count: Int, extent: Extent, last_tile: Int) {
  require 0 < count <= lower.size

  claim size_up_to(upper + lower, upper.size + count, extent, last_tile)
    == size_up_to(upper, upper.size, extent, last_tile)
      + size_up_to(lower, count, extent, last_tile)
      - fill_text(lower[0], 0, extent, last_tile).size
      + fill_text(lower[0], cell_after(upper, upper.size, extent), extent, last_tile).size

  if count > 1 { sizes_join(upper, lower, count - 1, extent, last_tile) }
}

// This leaves out the number that starts the list.
pub fn fills_length(fills: [Fill], extent: Extent, last_tile: u32) -> Size {
  proved require can_spell_fills(fills, extent, last_tile)

  claim never panics
  claim result == size_up_to(fills, fills.size, extent, last_tile)
  claim fills.size <= extent.area() and result <= max_fill_length * fills.size

  var length = 0, next_cell: Area = 0
  for at, fill in fills {
    invariant length == size_up_to(fills, at, extent, last_tile)
    invariant at <= next_cell <= extent.area() and length <= max_fill_length * at
    invariant next_cell == cell_after(fills, at, extent)

    length += fill_length(fill, next_cell, extent, last_tile)
    next_cell = extent.index(fill.rect.x, fill.rect.y) + 1
  }

  length
}

fn fill_length(fill: Fill, next_cell: Area, extent: Extent, last_tile: u32) -> Size {
  claim result == fill_text(fill, next_cell, extent, last_tile).size
  claim result <= max_fill_length

  rect = fill.rect
  placement = fill_placement(rect, next_cell, extent)
  Int(placement > 0) * length_of(last_tile + placement)
    + Int(rect.width > 1) * length_of(rect.width)
    + Int(rect.height > 1) * length_of(rect.height)
    + length_of(fill.tile)
}

// Some fills, and how long they'd be if no others came before them.
pub type MeasuredFills { pub readonly fills: List<Fill>, length: Size }

pub spec fn MeasuredFills.is_right(self, extent: Extent, last_tile: Int) -> Bool {
  @length == size_up_to(@fills, @fills.size, extent, last_tile)
    and @length <= max_fill_length * @fills.size
}

pub fn MeasuredFills.of(take fills: List<Fill>, extent: Extent, last_tile: u32) -> MeasuredFills {
  proved require can_spell_fills(fills, extent, last_tile)

  claim never panics
  claim result.fills == fills and result.is_right(extent, last_tile)

  MeasuredFills { length: fills_length(fills, extent, last_tile), fills }
}

pub spec fn joined(parts: [Frozen<MeasuredFills>]) -> List<Fill> {
  parts.flat_map(part => part.value.fills)
}

// A part's first fill is measured again where it's joined on, so this allows for each fill twice.
pub spec fn max_joined_length(count: Int) -> Int {
  max_numeral_length + 2 * max_fill_length * count
}

// Returns the length of one list that has all of these fills, without going through them.
pub fn joined_length(parts: [Frozen<MeasuredFills>], extent: Extent, last_tile: u32) -> Size {
  proved require every part in parts { part.value.is_right(extent, last_tile) }
  proved require can_spell_fills(joined(parts), extent, last_tile)
  proved require joined(parts).size <= extent.area()

  claim never panics
  claim result == fills_text(joined(parts), extent, last_tile).size
  claim result <= max_joined_length(joined(parts).size)

  var count = 0, length = 0, next_cell: Area = 0
  for at, part in parts {
    invariant count == joined(parts[..at]).size
    invariant next_cell == cell_after(joined(parts[..at]), count, extent)
    invariant length == size_up_to(joined(parts[..at]), count, extent, last_tile)
    invariant length <= 2 * max_fill_length * count

    if (part.fills.first(), part.fills.last()) is (some(first), some(last)) {
      prove joined(parts) == joined(parts[..at]) + part.fills + joined(parts[at + 1..])
      prove joined(parts)[count] == first and joined(parts)[count + part.fills.size - 1] == last
      proof sizes_join(joined(parts[..at]), part.fills, part.fills.size, extent, last_tile)
      length += part.length
        - fill_length(first, 0, extent, last_tile)
        + fill_length(first, next_cell, extent, last_tile)
      count += part.fills.size
      next_cell = extent.index(last.rect.x, last.rect.y) + 1
    }
  }

  proof size_is_of_text(joined(parts), count, extent, last_tile)
  length_of(count) + length
}

pub fn stamps_length(stamps: [Stamp], extent: Extent) -> Size {
  proved require can_spell_stamps(stamps, extent)

  claim never panics
  claim result == stamps_text(stamps, extent).size
  claim result <= max_numeral_length + max_stamp_length * extent.area()

  var length = length_of(stamps.size), previous: Area = 0
  for at, stamp in stamps {
    invariant length == counted_up_to(stamp_texts(stamps, extent), at).size
    invariant previous == last_target(stamps, at, extent)
    invariant length <= max_numeral_length + max_stamp_length * at

    length += stamp_length(stamp, previous, extent)
    previous = extent.index(stamp.target.x, stamp.target.y)
  }

  length
}

fn stamp_length(stamp: Stamp, previous: Area, extent: Extent) -> Size {
  claim result == stamp_text(stamp, previous, extent).size and result <= max_stamp_length

  distance = extent.index(stamp.target.x, stamp.target.y) - previous
  length_of(distance * Style.all.size + Int(stamp.style))
    + length_of(stamp.target.width)
    + length_of(stamp.target.height)
    + length_of(zigzag(stamp.source_x - stamp.target.x))
    + length_of(zigzag(stamp.source_y - stamp.target.y))
}

fn wiring_length(links: [Link]) -> Size {
  proved require links.size <= max_wires

  claim never panics
  claim result == wiring_text(links).size
  claim result <= max_numeral_length + max_link_length * links.size

  var length = length_of(links.size)
  for at, link in links {
    invariant length == counted_up_to(links.map(link_text), at).size
    invariant length <= max_numeral_length + max_link_length * at

    length += link_length(link)
  }

  length
}

pub fn link_length(link: Link) -> Size {
  claim result == link_text(link).size
  claim result <= max_link_length

  match link {
    :single(hop) => length_of(zigzag(hop.offset) + 1) + length_of(zigzag(hop.span))
    :repeat(run) => length_of(0) + length_of(run.distance) + length_of(run.count)
  }
}
