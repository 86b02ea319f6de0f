// Buildings drawn as text, for the other tests.

import /src/building { Building, Facing, Part, Point, Wire }
import /src/grid { Grid }

// "." is empty, and "^", ">", "v" and "<" are a belt that faces that way. Any other character is a
// part whose kind is its ASCII code, and which faces north.
pub fn symbol(byte: u8) -> Part? {
  if byte == '.' { return none }
  if "^>v<".bytes.find(byte) is some(turn) { return Part { kind: 1, facing: Facing.all[turn] } }
  Part { kind: byte, facing: :north }
}

pub fn sketch(rows: [Str]) -> Building {
  Building {
    width: u16(rows[0].size),
    height: u16(rows.size),
    cells: rows.flat_map(row => row.bytes.map(byte => symbol(byte))),
  }
}

// A grid that's all wall, so any cell below the first row repeats the one above it.
pub fn slab(width: Int, height: Int) -> Grid {
  row = "#".repeat(width)
  Grid.of(sketch(List.filled(height, row[..])))
}

pub fn wire(from_x: Int, from_y: Int, to_x: Int, to_y: Int) -> Wire {
  Wire { from: Point { x: u16(from_x), y: u16(from_y) }, to: Point { x: u16(to_x), y: u16(to_y) } }
}
