// Numbers the parts that one building uses, so that a code spells out each kind only once.

import ./building { Part }

// 0 for an empty cell, or 1 more than a position in a palette.
pub type Tile = u32

pub const empty: Tile = 0

// Each kind and facing that's in use, in order of kind and then facing.
pub data Palette { parts: List<Part> }

pub fn Palette.cell(self, tile: Tile) -> Part? {
  if tile == empty { none } else { @parts[tile - 1] }
}
