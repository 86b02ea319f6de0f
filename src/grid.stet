// A building's cells as tiles, which is the form that the encoder searches.

import ./building { Building }
import ./geometry { Extent }
import ./palette { Palette, PartKey, Tile, empty, key_of, part_of }

pub data Grid { extent: Extent, palette: Palette, tiles: List<Tile> }

pub fn Grid.of(building: Building) -> Grid {
  var used = Set<PartKey>()
  for cell in building.cells {
    if cell is some(part) { used.add(key_of(part)) }
  }

  palette = Palette { parts: used.keys().sorted().map(key => part_of(key)) }
  tiles = building.cells.map(cell => {
    part = cell else return empty
    palette.tile_of(part) else panic("the palette has every part")
  })

  Grid { extent: Extent { width: building.width, height: building.height }, palette, tiles }
}

// Returns none outside the grid.
pub fn Grid.tile_at(self, x: Int, y: Int) -> Tile? {
  if 0 <= x < @extent.width and 0 <= y < @extent.height {
    @tiles[@extent.index(x, y)]
  } else {
    none
  }
}
