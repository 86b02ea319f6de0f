// The instructions that a code holds, and the building that they make.

import ./building { Building }
import ./geometry { Extent, Rect }
import ./palette { Palette, Tile, empty }

pub data Fill { rect: Rect, tile: Tile }

pub data Plan {
  extent: Extent,
  palette: Palette,
  // In reading order of their first cells. A later one paints over an earlier one.
  fills: List<Fill> = [],
}

// Whether every instruction stays inside the grid and the palette.
pub spec fn Plan.is_in_bounds(self) -> Bool {
  every fill in @fills {
    @extent.holds(fill.rect) and fill.tile <= @palette.parts.size
  }
}

// How many cells `expand` writes. Fills may overlap, so this can be far more than the grid has.
pub fn Plan.work(self) -> i128 {
  i128(@extent.area()) + @fills.sum(fill => i128(fill.rect.area()))
}

pub fn Plan.expand(self) -> Building {
  proved require @is_in_bounds()

  tiles = paint(@extent, @fills)
  Building {
    width: u16(@extent.width),
    height: u16(@extent.height),
    cells: tiles.map(tile => @palette.cell(tile)),
  }
}

fn paint(extent: Extent, fills: [Fill]) -> List<Tile> {
  var tiles = List.filled(extent.area(), empty)
  for fill in fills {
    for y in fill.rect.y..fill.rect.bottom() {
      start = extent.index(fill.rect.x, y)
      tiles[start..start + fill.rect.width].fill(fill.tile)
    }
  }

  tiles
}
