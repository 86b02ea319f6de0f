// Numbers the parts that one building uses, so that a code spells out each kind only once.

import ./building { Facing, Part }

// 0 for an empty cell, or 1 more than a position in a palette.
pub type Tile = u32

pub const empty: Tile = 0

// Each kind and facing that's in use, in order of kind and then facing.
pub data Palette { parts: List<Part> } where parts.size <= Tile.max_value()

pub spec fn Palette.is_sorted(self) -> Bool {
  every later in 0..@parts.size {
    every earlier in 0..later { key_of(@parts[earlier]) < key_of(@parts[later]) }
  }
}

pub fn Palette.cell(self, tile: Tile) -> Part? {
  require tile <= @parts.size

  if tile == empty { none } else { @parts[tile - 1] }
}

pub fn Palette.tile_of(self, part: Part) -> Tile? {
  claim if result is some(tile) { tile <= @parts.size }
  claim if @is_sorted() and @parts.has(part) { result is not none }

  at = @parts.partition_point(other => key_of(other) < key_of(part))
  if @parts.get(at) == part { Tile(at + 1) } else { none }
}

// A part as one number, which sorts as a palette does.
pub type PartKey = Int where 0 <= it < 4 << 32

pub fn key_of(part: Part) -> PartKey {
  claim part_of(result) == part

  Int(part.kind) * 4 + Int(part.facing)
}

pub fn part_of(key: PartKey) -> Part {
  claim result.kind * 4 + Int(result.facing) == key

  Part { kind: u32(key / 4), facing: Facing.all[key % 4] }
}
