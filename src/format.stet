// Spells a plan as a code, and reads one back. FORMAT.md describes the layout.
//
// The reader never reserves room for more entries than there are bytes left, so its memory depends
// only on the length of the code.
//
// Each writer claims to add the text that spelling.stet gives. Each reader claims that if a value's
// text comes next, it returns that value and moves past it.

import ./building { Part }
import ./envelope
import ./geometry { Area, Extent, Rect, Side, max_side }
import ./numerals { Reader, is_alphanumeric, max_number, numeral, unzigzag, zigzag }
import ./palette { Palette, PartKey, key_of, part_of }
import ./paste
import ./plan { Fill, Plan }
import ./refusal { Refusal }
import ./spelling {
  body_text, can_spell, can_spell_fills, can_spell_stamps, cell_after, code_size, counted_up_to,
  entry_comes_next, fill_text, fill_texts, fills_text, first_cell, key_after, key_texts,
  last_target, link_text, palette_text, placement_of, stamp_text, stamp_texts, stamps_text,
  wiring_text,
}
import ./stamp { Stamp, Style }
import ./wiring { Hop, Link, Run, Step }

pub fn write(plan: Plan) -> List<u8> {
  proved require can_spell(plan), plan.wiring.size <= max_number

  claim never panics
  claim terminates
  claim result.size == code_size(plan)
  claim is_alphanumeric(result)
  claim paste.open(result) == body_text(plan)
  claim read(result) == plan

  var body = List<u8>()
  numerals.write(edit body, plan.extent.width)
  numerals.write(edit body, plan.extent.height)
  write_palette(edit body, plan.palette)
  write_fills(edit body, plan)
  write_stamps(edit body, plan)
  write_wiring(edit body, plan.wiring)
  prove body == body_text(plan)
  envelope.seal(body)
}

pub fn read(pasted: [u8]) -> Plan fails Refusal {
  claim if succeeds { result.is_in_bounds() }
  claim if paste.open(pasted) fails why {
    fails refusal and refusal == why
  } else {
    succeeds or fails :malformed
  }

  claim every plan: Plan {
    if paste.open(pasted) returns text and is_body_of(plan, text) { succeeds and result == plan }
  }

  body = paste.open(pasted)
  var reader = Reader { rest: body }
  width = reader.number_up_to(max_side)
  height = reader.number_up_to(max_side)
  extent = Extent { width, height }
  prove every plan: Plan {
    if is_body_of(plan, body) {
      extent == plan.extent
        and reader.rest
          == palette_text(plan.palette.parts)
            + fills_text(plan.fills, extent, plan.palette.parts.size)
            + stamps_text(plan.stamps, extent)
            + wiring_text(plan.wiring)
    }
  }

  palette = read_palette(edit reader, extent)

  // Each list is read back, and leaves the text of those that follow it.
  prove every plan: Plan {
    if is_body_of(plan, body) {
      palette == plan.palette
        and reader.rest
          == fills_text(plan.fills, extent, palette.parts.size)
            + stamps_text(plan.stamps, extent)
            + wiring_text(plan.wiring)
    }
  }

  fills = read_fills(edit reader, extent, u32(palette.parts.size))
  prove every plan: Plan {
    if is_body_of(plan, body) {
      fills == plan.fills
        and reader.rest == stamps_text(plan.stamps, extent) + wiring_text(plan.wiring)
    }
  }

  stamps = read_stamps(edit reader, extent)

  // Only the wires are left.
  prove every plan: Plan {
    if is_body_of(plan, body) {
      stamps == plan.stamps and reader.rest == wiring_text(plan.wiring)
    }
  }

  wiring = read_wiring(edit reader)
  if not reader.rest.is_empty() { fail :malformed }
  Plan { extent, palette, fills, stamps, wiring }
}

spec fn is_body_of(plan: Plan, text: [u8]) -> Bool {
  can_spell(plan) and plan.wiring.size <= max_number and text == body_text(plan)
}

fn write_palette(edit out: List<u8>, palette: Palette) {
  claim out == old out + palette_text(palette.parts)

  numerals.write(edit out, palette.parts.size)
  var next_key = 0
  for at, part in palette.parts {
    invariant out == old out + counted_up_to(key_texts(palette.parts), at)
    invariant next_key == key_after(palette.parts, at)

    numerals.write(edit out, key_of(part) - next_key)
    next_key = key_of(part) + 1
  }
}

fn read_palette(edit reader: Reader, extent: Extent) -> Palette fails Refusal {
  claim succeeds or fails :malformed
  claim if succeeds { result.parts.size <= extent.area() }
  claim every palette: Palette {
    if starts_with_palette(old reader.rest, palette, extent) {
      succeeds
        and result == palette
        and old reader.rest == palette_text(palette.parts) + reader.rest
    }
  }

  var parts = List<Part>(), next_key = 0
  count = reader.number_up_to(extent.area())
  for at in 0..count {
    invariant every palette: Palette {
      if starts_with_palette(old reader.rest, palette, extent) {
        count == palette.parts.size
          and parts == palette.parts[..at]
          and next_key == key_after(palette.parts, at)
          and old reader.rest == counted_up_to(key_texts(palette.parts), at) + reader.rest
      }
    }

    prove every palette: Palette {
      if starts_with_palette(old reader.rest, palette, extent) {
        next_key <= key_of(palette.parts[at])
          and reader.rest.starts_with(numeral(key_of(palette.parts[at]) - next_key))
      }
    } by {
      entry_comes_next(old reader.rest, key_texts(palette.parts), at, reader.rest)
    }

    key = PartKey.of(next_key + reader.number()) else fail :malformed
    parts.push(part_of(key))
    next_key = key + 1
  }

  Palette { parts }
}

spec fn starts_with_palette(text: [u8], palette: Palette, extent: Extent) -> Bool {
  palette.is_sorted()
    and palette.parts.size <= extent.area()
    and text.starts_with(palette_text(palette.parts))
}

// A fill's shape says which of its sides are longer than one cell, and so are spelled out.
const wide = 1
const tall = 2
const shape_count = 4

// Returns the number that gives a fill's shape, and how many cells it skips.
pub fn fill_placement(rect: Rect, next_cell: Area, extent: Extent) -> Int {
  shape = wide * Int(rect.width > 1) + tall * Int(rect.height > 1)
  (extent.index(rect.x, rect.y) - next_cell) * shape_count + shape
}

fn write_fills(edit out: List<u8>, plan: Plan) {
  claim out == old out + fills_text(plan.fills, plan.extent, plan.palette.parts.size)

  last_tile = u32(plan.palette.parts.size)
  numerals.write(edit out, plan.fills.size)
  var next_cell: Area = 0
  for at, fill in plan.fills {
    invariant out == old out + counted_up_to(fill_texts(plan.fills, plan.extent, last_tile), at)
    invariant next_cell == cell_after(plan.fills, at, plan.extent)

    write_fill(edit out, fill, next_cell, plan.extent, last_tile)
    next_cell = plan.extent.index(fill.rect.x, fill.rect.y) + 1
  }
}

fn write_fill(edit out: List<u8>, fill: Fill, next_cell: Area, extent: Extent, last_tile: u32) {
  claim out == old out + fill_text(fill, next_cell, extent, last_tile)

  rect = fill.rect
  placement = fill_placement(rect, next_cell, extent)

  // The very next cell needs only its tile, so crowded machinery costs a letter a cell.
  if placement > 0 { numerals.write(edit out, last_tile + placement) }
  if rect.width > 1 { numerals.write(edit out, rect.width) }
  if rect.height > 1 { numerals.write(edit out, rect.height) }
  numerals.write(edit out, fill.tile)
}

fn read_fills(edit reader: Reader, extent: Extent, last_tile: u32) -> List<Fill> fails Refusal {
  claim succeeds or fails :malformed
  claim if succeeds {
    every fill in result { extent.holds(fill.rect) and fill.tile <= last_tile }
  }

  claim every written: List<Fill> {
    if starts_with_fills(old reader.rest, written, extent, last_tile) {
      succeeds
        and result == written
        and old reader.rest == fills_text(written, extent, last_tile) + reader.rest
    }
  }

  var fills = List<Fill>(), next_cell: Area = 0
  count = reader.number()

  // One letter can be a whole fill, so a list that grew by doubling would be the costliest by far.
  fills.reserve(min(count, reader.rest.size))
  for at in 0..count {
    invariant every written: List<Fill> {
      if starts_with_fills(old reader.rest, written, extent, last_tile) {
        count == written.size
          and fills == written[..at]
          and next_cell == cell_after(written, at, extent)
          and old reader.rest
            == counted_up_to(fill_texts(written, extent, last_tile), at) + reader.rest
      }
    }

    prove every written: List<Fill> {
      if starts_with_fills(old reader.rest, written, extent, last_tile) {
        reader.rest.starts_with(fill_text(written[at], next_cell, extent, last_tile))
      }
    } by {
      entry_comes_next(old reader.rest, fill_texts(written, extent, last_tile), at, reader.rest)
    }

    fill = read_fill(edit reader, next_cell, extent, last_tile)
    fills.push(fill)
    next_cell = extent.index(fill.rect.x, fill.rect.y) + 1
  }

  fills
}

spec fn starts_with_fills(text: [u8], fills: [Fill], extent: Extent, last_tile: Int) -> Bool {
  can_spell_fills(fills, extent, last_tile)
    and text.starts_with(fills_text(fills, extent, last_tile))
}

fn read_fill(edit reader: Reader, next_cell: Area, extent: Extent, last_tile: u32) -> Fill
    fails Refusal {
  claim succeeds or fails :malformed
  claim if succeeds { extent.holds(result.rect) and result.tile <= last_tile }
  claim every fill: Fill {
    if starts_with_fill(old reader.rest, fill, next_cell, extent, last_tile) {
      succeeds
        and result == fill
        and old reader.rest == fill_text(fill, next_cell, extent, last_tile) + reader.rest
    }
  }

  first = reader.number()
  placement = if first <= last_tile { 0 } else { first - last_tile }
  prove every fill: Fill {
    if starts_with_fill(old reader.rest, fill, next_cell, extent, last_tile) {
      (placement & wide == 0) == (fill.rect.width == 1)
        and (placement & tall == 0) == (fill.rect.height == 1)
        and next_cell + placement / shape_count == first_cell(fill.rect, extent)
        and placement == placement_of(fill.rect, next_cell, extent)
    }
  } by {
    prove placement == placement_of(fill.rect, next_cell, extent) by {
      unfold fill_text(fill, next_cell, extent, last_tile)
    }
  }

  width = if placement & wide == 0 { 1 } else { reader.number_up_to(max_side) }
  height = if placement & tall == 0 { 1 } else { reader.number_up_to(max_side) }
  tile = if placement == 0 { first } else { reader.number_up_to(last_tile) }
  prove every fill: Fill {
    if starts_with_fill(old reader.rest, fill, next_cell, extent, last_tile) {
      width == fill.rect.width
        and height == fill.rect.height
        and tile == fill.tile
        and old reader.rest == fill_text(fill, next_cell, extent, last_tile) + reader.rest
    }
  } by {
    unfold fill_text(fill, next_cell, extent, last_tile)
  }

  rect = place(extent, next_cell + placement / shape_count, Extent { width, height })
  Fill { rect, tile: u32(tile) }
}

spec fn starts_with_fill(
  text: [u8],
  fill: Fill,
  next_cell: Int,
  extent: Extent,
  last_tile: Int,
) -> Bool {
  extent.holds(fill.rect)
    and fill.tile <= last_tile
    and next_cell <= first_cell(fill.rect, extent)
    and text.starts_with(fill_text(fill, next_cell, extent, last_tile))
}

fn write_stamps(edit out: List<u8>, plan: Plan) {
  claim out == old out + stamps_text(plan.stamps, plan.extent)

  numerals.write(edit out, plan.stamps.size)
  var previous: Area = 0
  for at, stamp in plan.stamps {
    invariant out == old out + counted_up_to(stamp_texts(plan.stamps, plan.extent), at)
    invariant previous == last_target(plan.stamps, at, plan.extent)

    write_stamp(edit out, stamp, previous, plan.extent)
    previous = plan.extent.index(stamp.target.x, stamp.target.y)
  }
}

fn write_stamp(edit out: List<u8>, stamp: Stamp, previous: Area, extent: Extent) {
  claim out == old out + stamp_text(stamp, previous, extent)

  distance = extent.index(stamp.target.x, stamp.target.y) - previous
  numerals.write(edit out, distance * Style.all.size + Int(stamp.style))
  numerals.write(edit out, stamp.target.width)
  numerals.write(edit out, stamp.target.height)
  numerals.write(edit out, zigzag(stamp.source_x - stamp.target.x))
  numerals.write(edit out, zigzag(stamp.source_y - stamp.target.y))
}

fn read_stamps(edit reader: Reader, extent: Extent) -> List<Stamp> fails Refusal {
  claim succeeds or fails :malformed
  claim if succeeds { result.size <= extent.area() }
  claim if succeeds { result.all(stamp => stamp.fits(extent)) }
  claim every written: List<Stamp> {
    if starts_with_stamps(old reader.rest, written, extent) {
      succeeds
        and result == written
        and old reader.rest == stamps_text(written, extent) + reader.rest
    }
  }

  var stamps = List<Stamp>(), previous: Area = 0
  count = reader.number_up_to(extent.area())
  for at in 0..count {
    invariant every written: List<Stamp> {
      if starts_with_stamps(old reader.rest, written, extent) {
        count == written.size
          and stamps == written[..at]
          and previous == last_target(written, at, extent)
          and old reader.rest == counted_up_to(stamp_texts(written, extent), at) + reader.rest
      }
    }

    prove every written: List<Stamp> {
      if starts_with_stamps(old reader.rest, written, extent) {
        reader.rest.starts_with(stamp_text(written[at], previous, extent))
      }
    } by {
      entry_comes_next(old reader.rest, stamp_texts(written, extent), at, reader.rest)
    }

    stamp = read_stamp(edit reader, previous, extent)
    stamps.push(stamp)
    previous = extent.index(stamp.target.x, stamp.target.y)
  }

  stamps
}

spec fn starts_with_stamps(text: [u8], stamps: [Stamp], extent: Extent) -> Bool {
  can_spell_stamps(stamps, extent) and text.starts_with(stamps_text(stamps, extent))
}

fn read_stamp(edit reader: Reader, previous: Area, extent: Extent) -> Stamp fails Refusal {
  claim succeeds or fails :malformed
  claim if succeeds { result.fits(extent) }
  claim every written: Stamp {
    text = stamp_text(written, previous, extent)
    if written.fits(extent)
        and previous <= first_cell(written.target, extent)
        and (old reader.rest).starts_with(text) {
      succeeds and result == written and old reader.rest == text + reader.rest
    }
  }

  placement = reader.number()
  width = reader.number_up_to(max_side)
  height = reader.number_up_to(max_side)
  target = place(extent, previous + placement / Style.all.size, Extent { width, height })

  source_x = Side.of(target.x + unzigzag(reader.number())) else fail :malformed
  source_y = Side.of(target.y + unzigzag(reader.number())) else fail :malformed
  stamp = Stamp { style: Style.all[placement % Style.all.size], target, source_x, source_y }
  if not stamp.fits(extent) { fail :malformed }
  stamp
}

fn write_wiring(edit out: List<u8>, links: [Link]) {
  claim out == old out + wiring_text(links)
  claim links.size <= max_number

  numerals.write(edit out, links.size)
  for at, link in links {
    invariant out == old out + counted_up_to(links.map(link_text), at)

    write_link(edit out, link)
  }
}

fn write_link(edit out: List<u8>, link: Link) {
  claim out == old out + link_text(link)

  match link {
    :single(hop) => {
      numerals.write(edit out, zigzag(hop.offset) + 1)
      numerals.write(edit out, zigzag(hop.span))
    }
    :repeat(run) => {
      numerals.write(edit out, 0)
      numerals.write(edit out, run.distance)
      numerals.write(edit out, run.count)
    }
  }
}

fn read_wiring(edit reader: Reader) -> List<Link> fails Refusal {
  claim succeeds or fails :malformed
  claim every written: List<Link> {
    if starts_with_wiring(old reader.rest, written) {
      succeeds and result == written and old reader.rest == wiring_text(written) + reader.rest
    }
  }

  var links = List<Link>()
  count = reader.number()
  for at in 0..count {
    invariant every written: List<Link> {
      if starts_with_wiring(old reader.rest, written) {
        count == written.size
          and links == written[..at]
          and old reader.rest == counted_up_to(written.map(link_text), at) + reader.rest
      }
    }

    // The text of the next link comes next.
    prove every written: List<Link> {
      if starts_with_wiring(old reader.rest, written) {
        reader.rest.starts_with(link_text(written[at]))
      }
    } by {
      entry_comes_next(old reader.rest, written.map(link_text), at, reader.rest)
    }

    links.push(read_link(edit reader))
  }

  links
}

spec fn starts_with_wiring(text: [u8], links: [Link]) -> Bool {
  links.size <= max_number and text.starts_with(wiring_text(links))
}

fn read_link(edit reader: Reader) -> Link fails Refusal {
  claim succeeds or fails :malformed
  claim every link: Link {
    if (old reader.rest).starts_with(link_text(link)) {
      succeeds and result == link and old reader.rest == link_text(link) + reader.rest
    }
  }

  first = reader.number()
  if first == 0 {
    distance = reader.number()
    return :repeat(Run { distance, count: reader.number() })
  }

  offset = Step.of(unzigzag(first - 1)) else fail :malformed
  span = Step.of(unzigzag(reader.number())) else fail :malformed
  :single(Hop { offset, span })
}

// Returns the rectangle of this size whose first cell is the given one, if it's inside the grid.
fn place(extent: Extent, cell: Int, size: Extent) -> Rect fails Refusal {
  claim succeeds or fails :malformed
  claim if succeeds { extent.holds(result) and 0 <= cell < extent.area() }
  claim every wanted: Rect {
    if extent.holds(wanted)
        and first_cell(wanted, extent) == cell
        and wanted.width == size.width
        and wanted.height == size.height {
      succeeds and result == wanted
    }
  }

  if not (0 <= cell < extent.area()) { fail :malformed }
  (x, y) = extent.locate(cell)
  rect = Rect { x, y, width: size.width, height: size.height }
  if not extent.holds(rect) { fail :malformed }
  rect
}
