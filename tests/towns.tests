// Random buildings with the kinds of structure that the encoder looks for.

import random
import /src/building { Building, Facing, Part }
import ./sketch { wire }

fn opposite(facing: Facing) -> Facing { Facing.all[(Int(facing) + 2) % 4] }

// Slabs, single parts, copies and mirror images, laid over one another, with rows of wires.
pub fn town(seed: u64) -> Building {
  var rng = random.new(seed)
  width = 1 + rng.below(24)
  height = 1 + rng.below(16)
  var cells = List<Part?>.filled(width * height, none)
  for _ in 0..rng.below(80) {
    (across, down) = (1 + rng.below(width), 1 + rng.below(height))
    target = rng.below(height - down + 1) * width + rng.below(width - across + 1)
    source = rng.below(height - down + 1) * width + rng.below(width - across + 1)
    part = Part { kind: u32(rng.below(3)), facing: Facing.all[rng.below(4)] }
    action = rng.below(16)
    if action > 4 {
      cells[rng.below(cells.size)] = part
      continue
    }

    for y in 0..down {
      for x in 0..across {
        cells[target + y * width + x] = match action {
          0 => part
          1 | 2 => cells[source + y * width + x]
          3 => reflected(cells[source + y * width + across - 1 - x], :east)
          else => reflected(cells[source + (down - 1 - y) * width + x], :north)
        }
      }
    }
  }

  var building = Building { width: u16(width), height: u16(height), cells }
  for _ in 0..rng.below(5) {
    (from_y, to_y) = (rng.below(height), rng.below(height))
    stride = 1 + rng.below(3)
    for x in 0..width {
      link = wire(x, from_y, x, to_y)
      if x % stride == 0 and building.has_part_at(link.from) and building.has_part_at(link.to) {
        building.wires.push(link)
      }
    }
  }

  building
}

// Turns a part around if it faces along this axis.
fn reflected(cell: Part?, axis: Facing) -> Part? {
  part = try cell
  is_along = part.facing == axis or part.facing == opposite(axis)
  if is_along { Part { ..part, facing: opposite(part.facing) } } else { part }
}
