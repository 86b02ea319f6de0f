// The instructions that a code holds, and the building that they make.

import ./building { Building }
import ./geometry { Extent, Rect }
import ./palette { Palette, Tile, empty }
import ./refusal { Refusal }
import ./wiring { Hop }

pub data Fill { rect: Rect, tile: Tile }

pub data Plan {
  extent: Extent,
  palette: Palette,
  // In reading order of their first cells. A later one paints over an earlier one.
  fills: List<Fill> = [],
  wiring: List<Hop> = [],
}

// Whether every instruction stays inside the grid and the palette.
pub spec fn Plan.is_in_bounds(self) -> Bool {
  every fill in @fills {
    @extent.holds(fill.rect) and fill.tile <= @palette.parts.size
  }
}

// How many cells and wires `expand` writes. Fills may overlap, so the grid's size doesn't bound it.
pub fn Plan.work(self) -> i128 {
  i128(@extent.area()) + @fills.sum(fill => i128(fill.rect.area())) + @wiring.size
}

pub fn Plan.expand(self) -> Building fails Refusal {
  proved require @is_in_bounds()

  wires = wiring.from_hops(@wiring, @extent)
  tiles = paint(@extent, @fills)
  building = Building {
    width: u16(@extent.width),
    height: u16(@extent.height),
    cells: tiles.map(tile => @palette.cell(tile)),
    wires,
  }

  // The game will look up the part at each end of a wire, so there has to be one.
  if building.find_loose_wire() is not none { fail :malformed }
  building
}

fn paint(extent: Extent, fills: [Fill]) -> List<Tile> {
  var tiles = List.filled(extent.area(), empty)
  for fill in fills {
    for y in fill.rect.y..fill.rect.bottom() {
      start = extent.index(fill.rect.x, y)
      tiles[start..start + fill.rect.width].fill(fill.tile)
    }
  }

  tiles
}
