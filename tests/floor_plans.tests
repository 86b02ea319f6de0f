// Random floor plans. Their rooms differ in size, but they're bare, so all their corners are alike.

import random
import /src/building { Building, Part }
import ./sketch { symbol }

// The floor may be empty ground, and a door may be a part, a gap or just more wall.
pub fn floor_plan(seed: u64) -> Building {
  var rng = random.new(seed)
  (width, height) = (16 + rng.below(25), 16 + rng.below(25))
  floor = symbol("._"[rng.below(2)])
  door = symbol("+.#"[rng.below(3)])
  var cells = List<Part?>.filled(width * height, symbol('#'))

  // Each room is split in two, with a wall between the parts, until it's small.
  var rooms: List<(Int, Int, Int, Int)> = [(1, 1, width - 1, height - 1)]
  while rooms.pop() is some((left, top, right, bottom)) {
    if right - left >= max(7, bottom - top) {
      x = left + 2 + rng.below(right - left - 4)
      cells[top * width + x] = door
      rooms.extend([(left, top, x, bottom), (x + 1, top, right, bottom)])
    } else if bottom - top >= 7 {
      y = top + 2 + rng.below(bottom - top - 4)
      cells[y * width + left] = door
      rooms.extend([(left, top, right, y), (left, y + 1, right, bottom)])
    } else {
      for y in top..bottom { cells[y * width + left..y * width + right].fill(floor) }
    }
  }

  Building { width: u16(width), height: u16(height), cells }
}
