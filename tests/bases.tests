// Buildings that are given by a formula, and the lengths that their codes should keep to.

import random
import /blueprint { Limits, decode, encode }
import /src/building { Building, Part }
import ./samples { factory }

fn base(width: Int, height: Int, kind_at: fn(Int, Int) -> Int) -> Building {
  cells = List<Part?>.filled_by(width * height, cell => {
    Part { kind: u32(kind_at(cell % width, cell / width)), facing: :north }
  })

  Building { width: u16(width), height: u16(height), cells }
}

// Returns the length of a building's code, having checked that it decodes to that building.
fn code_size(building: Building) -> Int {
  code = encode(building)
  cells = building.cells.size
  expect decode(code, Limits { max_cells: cells, max_work: 11 * cells + code.size }).building
    == building
  code.size
}

fn cube_mod(number: Int, modulus: Int) -> Int { number.pow(3) % modulus }

test "a crowded building takes no more than a list of its cells" {
  with_a_copy = base(16, 16, (x, y) => {
    cell = if x >= 12 and y >= 12 { 16 * (y - 12) + x - 12 } else { 16 * y + x }
    cube_mod(cell, 4099) % 8
  })

  expect code_size(with_a_copy) <= 280
  expect code_size(factory()) <= 4155
}

// A round wall on a checkered floor, whose side is odd. Any rows below it are more wall.
fn arena(side: Int, rows_below: Int = 0) -> Building {
  radius = side / 2
  base(side, side + rows_below, (x, y) => {
    distance = F64((x - radius).pow(2) + (y - radius).pow(2)).sqrt()
    if y >= side or distance.round() == F64(radius) { 35 } else { 97 + (x + y) % 2 }
  })
}

test "an arena takes about as much as its top half and a mirror" {
  set_time_limit(120s)
  (side, most) = each((97, 421), (161, 517), (211, 574), (253, 858))
  expect code_size(arena(side)) <= most
}

test "an arena's lower half is found though the whole isn't symmetric" {
  set_time_limit(120s)
  expect code_size(arena(211, rows_below: 1)) <= 586
}

const room = [
  "####+###", "#bb___l_", "#_______", "#_______", "#___t___", "#_______", "#c______", "#c_____s",
]

test "a copied or mirrored half is found below a river" {
  set_time_limit(120s)
  is_mirrored = each(false, true)
  river = base(256, 256, (x, row) => {
    y = if is_mirrored { min(row, 255 - row) } else { row % 128 }
    if (F64(x - 128) - 85.0 * (F64(y) / 28.0).sin()).abs() < 3.0 { 126 } else { room[y % 8][x % 8] }
  })

  expect code_size(river) <= 4600
}

// A floor of one random block, with a ring, a river or a slanting road across it.
fn crossed_floor(edit rng: random.Rng, width: Int, height: Int) -> Building {
  (across, down) = (2 + rng.below(7), 2 + rng.below(7))
  block = List.filled_by(across * down, _ => rng.below(6))
  (shape, thickness, bend) = (rng.below(3), 0.5 + 2.0 * rng.float(), 3.0 + 6.0 * rng.float())
  base(width, height, (x, y) => {
    (east, south) = (2.0 * F64(x) / F64(width) - 1.0, 2.0 * F64(y) / F64(height) - 1.0)
    distance = match shape {
      0 => (east * east + south * south).sqrt() - 0.95
      1 => east - 0.7 * (bend * south / 2.0).sin()
      else => east - south * bend / 6.0
    }

    if distance.abs() * F64(width) / 2.0 < thickness {
      9
    } else {
      block[y % down * across + x % across]
    }
  })
}

fn stacked(top: Building, bottom: Building) -> Building {
  Building { ..top, height: top.height + bottom.height, cells: top.cells + bottom.cells }
}

fn upside_down(building: Building) -> Building {
  rows = building.cells.chunks(building.width).list().reversed()
  Building { ..building, cells: rows.flat_map(row => copy row) }
}

test "what's above a part of a base doesn't make that part cost more" {
  set_time_limit(120s)
  var rng = random.new(u64(each(0..24)))
  (width, height) = (64 + rng.below(128), 48 + rng.below(48))
  top = crossed_floor(edit rng, width, height)
  other = crossed_floor(edit rng, width, height)
  alone = code_size(top)
  expect code_size(stacked(top, other)) <= (alone + code_size(other)) * 5 / 4

  // The last row keeps the whole from being symmetric.
  wall = base(width, 1, (_, _) => 10)
  expect code_size(stacked(stacked(top, top), wall)) <= alone * 5 / 4 + 20
  expect code_size(stacked(stacked(top, upside_down(top)), wall)) <= alone * 5 / 4 + 20
}
