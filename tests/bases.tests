// Buildings that are given by a formula, and the lengths that their codes should keep to.

import /blueprint { Limits, decode, encode }
import /src/building { Building, Part }
import ./samples { factory }

fn base(width: Int, height: Int, kind_at: fn(Int, Int) -> Int) -> Building {
  cells = List<Part?>.filled_by(width * height, cell => {
    Part { kind: u32(kind_at(cell % width, cell / width)), facing: :north }
  })

  Building { width: u16(width), height: u16(height), cells }
}

// Returns the length of a building's code, having checked that it decodes to that building.
fn code_size(building: Building) -> Int {
  code = encode(building)
  cells = building.cells.size
  expect decode(code, Limits { max_cells: cells, max_work: 11 * cells + code.size }).building
    == building
  code.size
}

fn cube_mod(number: Int, modulus: Int) -> Int { number.pow(3) % modulus }

test "a crowded building takes no more than a list of its cells" {
  with_a_copy = base(16, 16, (x, y) => {
    cell = if x >= 12 and y >= 12 { 16 * (y - 12) + x - 12 } else { 16 * y + x }
    cube_mod(cell, 4099) % 8
  })

  expect code_size(with_a_copy) <= 280
  expect code_size(factory()) <= 4155
}
