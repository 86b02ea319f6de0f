// The body of a code as FORMAT.md gives it. It's only for claims, and calls none of the writer.

import ./building { Part }
import ./geometry { Extent, Rect }
import ./numerals { is_alphanumeric, numeral }
import ./palette { key_of }
import ./plan { Fill, Plan }
import ./stamp { Stamp }
import ./wiring { Link }

// "BP1" comes before the body, and a checksum of six letters comes after it.
pub spec fn code_size(plan: Plan) -> Int {
  opaque

  3 + body_text(plan).size + 6
}

pub spec fn body_text(plan: Plan) -> List<u8> {
  claim is_alphanumeric(result)

  numeral(plan.extent.width)
    + numeral(plan.extent.height)
    + palette_text(plan.palette.parts)
    + fills_text(plan.fills, plan.extent, plan.palette.parts.size)
    + stamps_text(plan.stamps, plan.extent)
    + wiring_text(plan.wiring)
}

// Whether the format has a way to say this plan.
pub spec fn can_spell(plan: Plan) -> Bool {
  plan.palette.is_sorted()
    and plan.palette.parts.size <= plan.extent.area()
    and can_spell_fills(plan.fills, plan.extent, plan.palette.parts.size)
    and can_spell_stamps(plan.stamps, plan.extent)
}

pub spec fn can_spell_fills(fills: [Fill], extent: Extent, last_tile: Int) -> Bool {
  (every fill in fills { extent.holds(fill.rect) and fill.tile <= last_tile })
    and (every at, fill in fills {
      cell_after(fills, at, extent) <= first_cell(fill.rect, extent)
    })
}

pub spec fn can_spell_stamps(stamps: [Stamp], extent: Extent) -> Bool {
  stamps.size <= extent.area()
    and (every stamp in stamps { stamp.fits(extent) })
    and (every at, stamp in stamps {
      last_target(stamps, at, extent) <= first_cell(stamp.target, extent)
    })
}

pub spec fn first_cell(rect: Rect, extent: Extent) -> Int { rect.y * extent.width + rect.x }

// The cell after the one where the last of the first `count` fills starts.
pub spec fn cell_after(fills: [Fill], count: Int, extent: Extent) -> Int {
  if fills.get(count - 1) is some(fill) { first_cell(fill.rect, extent) + 1 } else { 0 }
}

// The cell where the last of the first `count` stamps starts.
pub spec fn last_target(stamps: [Stamp], count: Int, extent: Extent) -> Int {
  if stamps.get(count - 1) is some(stamp) { first_cell(stamp.target, extent) } else { 0 }
}

pub spec fn signed(step: Int) -> Int {
  if step < 0 { -2 * step - 1 } else { 2 * step }
}

// The key after that of the last of the first `count` parts.
pub spec fn key_after(parts: [Part], count: Int) -> Int {
  if parts.get(count - 1) is some(part) { key_of(part) + 1 } else { 0 }
}

pub spec fn palette_text(parts: [Part]) -> List<u8> {
  claim is_alphanumeric(result)

  counted(key_texts(parts))
}

pub spec fn key_texts(parts: [Part]) -> List<List<u8>> {
  range_list(0, parts.size).map(at => numeral(key_of(parts[at]) - key_after(parts, at)))
}

pub spec fn fills_text(fills: [Fill], extent: Extent, last_tile: Int) -> List<u8> {
  claim is_alphanumeric(result)

  counted(fill_texts(fills, extent, last_tile))
}

pub spec fn fill_texts(fills: [Fill], extent: Extent, last_tile: Int) -> List<List<u8>> {
  range_list(0, fills.size)
    .map(at => fill_text(fills[at], cell_after(fills, at, extent), extent, last_tile))
}

pub spec fn fill_text(fill: Fill, next_cell: Int, extent: Extent, last_tile: Int) -> List<u8> {
  opaque

  claim is_alphanumeric(result)

  rect = fill.rect
  placement = placement_of(rect, next_cell, extent)
  numeral_if(placement > 0, last_tile + placement)
    + numeral_if(rect.width > 1, rect.width)
    + numeral_if(rect.height > 1, rect.height)
    + numeral(fill.tile)
}

pub spec fn placement_of(rect: Rect, next_cell: Int, extent: Extent) -> Int {
  skip = first_cell(rect, extent) - next_cell
  skip * 4 + Int(rect.width > 1) + 2 * Int(rect.height > 1)
}

spec fn numeral_if(is_given: Bool, number: Int) -> List<u8> {
  if is_given { numeral(number) } else { [] }
}

pub spec fn stamps_text(stamps: [Stamp], extent: Extent) -> List<u8> {
  claim is_alphanumeric(result)

  counted(stamp_texts(stamps, extent))
}

pub spec fn stamp_texts(stamps: [Stamp], extent: Extent) -> List<List<u8>> {
  range_list(0, stamps.size)
    .map(at => stamp_text(stamps[at], last_target(stamps, at, extent), extent))
}

pub spec fn stamp_text(stamp: Stamp, previous: Int, extent: Extent) -> List<u8> {
  opaque

  claim is_alphanumeric(result)

  numeral((first_cell(stamp.target, extent) - previous) * 3 + Int(stamp.style))
    + numeral(stamp.target.width)
    + numeral(stamp.target.height)
    + numeral(signed(stamp.source_x - stamp.target.x))
    + numeral(signed(stamp.source_y - stamp.target.y))
}

pub spec fn wiring_text(links: [Link]) -> List<u8> {
  claim is_alphanumeric(result)

  counted(links.map(link_text))
}

pub spec fn link_text(link: Link) -> List<u8> {
  opaque

  claim is_alphanumeric(result)

  match link {
    :single(hop) => numeral(signed(hop.offset) + 1) + numeral(signed(hop.span))
    :repeat(run) => numeral(0) + numeral(run.distance) + numeral(run.count)
  }
}

// A list is the number of its entries, and then the entries.
pub spec fn counted(entries: [List<u8>]) -> List<u8> { counted_up_to(entries, entries.size) }

pub spec fn counted_up_to(entries: [List<u8>], end: Int) -> List<u8> {
  require 0 <= end <= entries.size

  claim if entries.all(entry => is_alphanumeric(entry)) { is_alphanumeric(result) }

  numeral(entries.size) + entries[..end].flat_map(entry => entry)
}

// A text that starts with a list has each of its entries in turn.
pub proof fn entry_comes_next(text: [u8], entries: [List<u8>], at: Int, rest: [u8]) {
  require 0 <= at < entries.size, text.starts_with(counted(entries))
  require text == counted_up_to(entries, at) + rest

  claim rest.starts_with(entries[at])
  claim counted_up_to(entries, at + 1) == counted_up_to(entries, at) + entries[at]
}
