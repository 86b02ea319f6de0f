// A building's cells as tiles, which is the form that the encoder searches.

import ./building { Building }
import ./geometry { Extent, Rect, Side }
import ./palette { Palette, PartKey, Tile, empty, key_of, part_of }
import ./stamp { Images, Stamp }

pub data Grid { extent: Extent, palette: Palette, tiles: List<Tile> }

pub spec fn Grid.is_sound(self) -> Bool {
  @tiles.size == @extent.area()
    and @tiles.all(tile => tile <= @palette.parts.size)
    and @palette.parts.size <= @extent.area()
    and @palette.is_sorted()
}

pub fn Grid.of(building: Building) -> Grid {
  proved require building.cells.size == building.width * building.height

  claim never panics
  claim result.extent.width == building.width, result.extent.height == building.height
  claim if building.cells.size == result.extent.area() { result.is_sound() }
  claim result.tiles.size == building.cells.size
  claim every at, tile in result.tiles {
    tile <= result.palette.parts.size and result.palette.cell(tile) == building.cells[at]
  }

  var used = Set<PartKey>()
  for at, cell in building.cells {
    invariant every seen in building.cells[..at] {
      if seen is some(part) { used.has(key_of(part)) }
    }

    if cell is some(part) { used.add(key_of(part)) }
  }

  palette = Palette { parts: used.keys().sorted().map(key => part_of(key)) }
  prove palette.is_sorted()
  prove every cell in building.cells {
    if cell is some(part) { palette.parts.has(part) }
  } by {
    prove if cell is some(part) {
      used.has(key_of(part)) and used.keys().sorted().has(key_of(part))
    }
  }

  tiles = building.cells.map(cell => {
    part = cell else return empty
    palette.tile_of(part) else panic("the palette has every part")
  })

  Grid { extent: Extent { width: building.width, height: building.height }, palette, tiles }
}

// Returns none outside the grid.
pub fn Grid.tile_at(self, x: Int, y: Int) -> Tile? {
  if 0 <= x < @extent.width and 0 <= y < @extent.height {
    @tiles[@extent.index(x, y)]
  } else {
    none
  }
}

// Whether the stamp would give (x, y) its tile, by copying a cell that comes earlier.
pub spec fn Grid.agrees_at(self, images: [Images], stamp: Stamp, x: Int, y: Int) -> Bool {
  tile = @tile_or_none(x, y) else return false
  (source_x, source_y) = stamp.source_of(x, y)
  source = @tile_or_none(source_x, source_y) else return false
  (source_y < y or (source_y == y and source_x < x))
    and images.get(source) is some(image)
    and image.under(stamp.style) == tile
}

pub spec fn Grid.agrees_in(self, images: [Images], stamp: Stamp, rect: Rect) -> Bool {
  @extent.holds(rect)
    and (every y in rect.y..rect.bottom() {
      every x in rect.x..rect.right() { @agrees_at(images, stamp, x, y) }
    })
}

pub spec fn Grid.agrees_with(self, images: [Images], stamp: Stamp) -> Bool {
  stamp.fits(@extent) and @agrees_in(images, stamp, stamp.target)
}

spec fn Grid.tile_or_none(self, x: Int, y: Int) -> Tile? {
  if 0 <= x < @extent.width and 0 <= y < @extent.height {
    @tiles.get(y * @extent.width + x)
  } else {
    none
  }
}
