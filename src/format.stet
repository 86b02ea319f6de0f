// Spells a plan as a code, and reads one back. FORMAT.md describes the layout.
//
// The reader never reserves room for a count that it has read, so its memory depends only on the
// length of the code.

import ./building { Part }
import ./envelope
import ./geometry { Extent, Rect, Side, max_side }
import ./numerals { Reader, unzigzag, zigzag }
import ./palette { Palette, PartKey, key_of, part_of }
import ./plan { Fill, Plan }
import ./refusal { Refusal }
import ./stamp { Stamp, Style }
import ./wiring { Hop, Link, Run, Step }

pub fn write(plan: Plan) -> List<u8> {
  var body = List<u8>()
  numerals.write(edit body, plan.extent.width)
  numerals.write(edit body, plan.extent.height)
  write_palette(edit body, plan.palette)
  write_fills(edit body, plan)
  write_stamps(edit body, plan)
  write_wiring(edit body, plan.wiring)
  envelope.seal(body)
}

pub fn read(pasted: [u8]) -> Plan fails Refusal {
  claim if succeeds { result.is_in_bounds() }

  var reader = Reader { rest: envelope.open(pasted) }
  width = reader.number_up_to(max_side)
  height = reader.number_up_to(max_side)
  extent = Extent { width, height }
  palette = read_palette(edit reader, extent)
  fills = read_fills(edit reader, extent, u32(palette.parts.size))
  stamps = read_stamps(edit reader, extent)
  wiring = read_wiring(edit reader)
  if not reader.rest.is_empty() { fail :malformed }
  Plan { extent, palette, fills, stamps, wiring }
}

fn write_palette(edit out: List<u8>, palette: Palette) {
  numerals.write(edit out, palette.parts.size)
  var next_key = 0
  for part in palette.parts {
    numerals.write(edit out, key_of(part) - next_key)
    next_key = key_of(part) + 1
  }
}

fn read_palette(edit reader: Reader, extent: Extent) -> Palette fails Refusal {
  claim if succeeds { result.parts.size <= extent.area() }

  var parts = List<Part>(), next_key = 0
  count = reader.number_up_to(extent.area())
  for _ in 0..count {
    key = PartKey.of(next_key + reader.number()) else fail :malformed
    parts.push(part_of(key))
    next_key = key + 1
  }

  Palette { parts }
}

// A fill's shape says which of its sides are longer than one cell, and so are spelled out.
const wide = 1
const tall = 2
const shape_count = 4

fn write_fills(edit out: List<u8>, plan: Plan) {
  numerals.write(edit out, plan.fills.size)
  var next_cell = 0
  for fill in plan.fills {
    rect = fill.rect
    cell = plan.extent.index(rect.x, rect.y)
    shape = wide * Int(rect.width > 1) + tall * Int(rect.height > 1)
    placement = (cell - next_cell) * shape_count + shape

    // The very next cell needs only its tile, so crowded machinery costs a letter a cell.
    if placement > 0 {
      numerals.write(edit out, plan.palette.parts.size + placement)
    }

    if rect.width > 1 { numerals.write(edit out, rect.width) }
    if rect.height > 1 { numerals.write(edit out, rect.height) }
    numerals.write(edit out, fill.tile)
    next_cell = cell + 1
  }
}

fn read_fills(edit reader: Reader, extent: Extent, last_tile: u32) -> List<Fill> fails Refusal {
  claim if succeeds {
    every fill in result { extent.holds(fill.rect) and fill.tile <= last_tile }
  }

  var fills = List<Fill>(), next_cell = 0
  count = reader.number()
  for _ in 0..count {
    first = reader.number()
    placement = if first <= last_tile { 0 } else { first - last_tile }
    width = if placement & wide == 0 { 1 } else { reader.number_up_to(max_side) }
    height = if placement & tall == 0 { 1 } else { reader.number_up_to(max_side) }
    tile = if placement == 0 { first } else { reader.number_up_to(last_tile) }

    cell = next_cell + placement / shape_count
    fills.push(Fill { rect: place(extent, cell, Extent { width, height }), tile: u32(tile) })
    next_cell = cell + 1
  }

  fills
}

fn write_stamps(edit out: List<u8>, plan: Plan) {
  numerals.write(edit out, plan.stamps.size)
  var previous = 0
  for stamp in plan.stamps {
    cell = plan.extent.index(stamp.target.x, stamp.target.y)
    numerals.write(edit out, (cell - previous) * Style.all.size + Int(stamp.style))
    numerals.write(edit out, stamp.target.width)
    numerals.write(edit out, stamp.target.height)
    numerals.write(edit out, zigzag(stamp.source_x - stamp.target.x))
    numerals.write(edit out, zigzag(stamp.source_y - stamp.target.y))
    previous = cell
  }
}

fn read_stamps(edit reader: Reader, extent: Extent) -> List<Stamp> fails Refusal {
  claim if succeeds { result.size <= extent.area() }
  claim if succeeds { result.all(stamp => stamp.fits(extent)) }

  var stamps = List<Stamp>(), cell = 0
  count = reader.number_up_to(extent.area())
  for _ in 0..count {
    placement = reader.number()
    width = reader.number_up_to(max_side)
    height = reader.number_up_to(max_side)
    cell += placement / Style.all.size
    target = place(extent, cell, Extent { width, height })

    source_x = Side.of(target.x + unzigzag(reader.number())) else fail :malformed
    source_y = Side.of(target.y + unzigzag(reader.number())) else fail :malformed
    stamp = Stamp { style: Style.all[placement % Style.all.size], target, source_x, source_y }
    if not stamp.fits(extent) { fail :malformed }
    stamps.push(stamp)
  }

  stamps
}

fn write_wiring(edit out: List<u8>, links: [Link]) {
  numerals.write(edit out, links.size)
  for link in links { write_link(edit out, link) }
}

fn write_link(edit out: List<u8>, link: Link) {
  match link {
    :single(hop) => {
      numerals.write(edit out, zigzag(hop.offset) + 1)
      numerals.write(edit out, zigzag(hop.span))
    }
    :repeat(run) => {
      numerals.write(edit out, 0)
      numerals.write(edit out, run.distance)
      numerals.write(edit out, run.count)
    }
  }
}

// Returns how many characters a link takes.
pub fn link_size(link: Link) -> Size {
  var out = List<u8>()
  write_link(edit out, link)
  out.size
}

fn read_wiring(edit reader: Reader) -> List<Link> fails Refusal {
  var links = List<Link>()
  count = reader.number()
  for _ in 0..count { links.push(read_link(edit reader)) }
  links
}

fn read_link(edit reader: Reader) -> Link fails Refusal {
  first = reader.number()
  if first == 0 {
    distance = reader.number()
    return :repeat(Run { distance, count: reader.number() })
  }

  offset = Step.of(unzigzag(first - 1)) else fail :malformed
  span = Step.of(unzigzag(reader.number())) else fail :malformed
  :single(Hop { offset, span })
}

// Returns the rectangle of this size whose first cell is the given one, if it's inside the grid.
fn place(extent: Extent, cell: Int, size: Extent) -> Rect fails Refusal {
  claim if succeeds { extent.holds(result) and 0 <= cell < extent.area() }

  if not (0 <= cell < extent.area()) { fail :malformed }
  (x, y) = extent.locate(cell)
  rect = Rect { x, y, width: size.width, height: size.height }
  if not extent.holds(rect) { fail :malformed }
  rect
}
