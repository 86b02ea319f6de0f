// A building's cells as tiles, which is the form that the encoder searches.

import ./building { Building, Part }
import ./geometry { Extent, Rect, max_side }
import ./palette { Palette, PartKey, Tile, empty, key_of, part_of }
import ./stamp { Images, Stamp }

pub data Grid { extent: Extent, palette: Palette, tiles: List<Tile> }

pub spec fn Grid.is_sound(self) -> Bool {
  @tiles.size == @extent.area()
    and @tiles.all(tile => tile <= @palette.parts.size)
    and @palette.parts.size <= @extent.area()
    and @palette.is_sorted()
}

pub fn Grid.of(building: Building) -> Grid {
  proved require building.cells.size == building.width * building.height

  claim never panics
  claim result.extent.width == building.width, result.extent.height == building.height
  claim result.is_sound()
  claim result.tiles.size == building.cells.size
  claim every at, tile in result.tiles {
    tile <= result.palette.parts.size and result.palette.cell(tile) == building.cells[at]
  }

  palette = palette_for(building.cells)
  tiles = building.cells.map(cell => {
    part = cell else return empty
    palette.tile_of(part) else panic("the palette has every part")
  })

  Grid { extent: Extent { width: building.width, height: building.height }, palette, tiles }
}

fn palette_for(cells: [Part?]) -> Palette {
  proved require cells.size <= max_side * max_side

  claim never panics
  claim result.is_sorted(), result.parts.size <= cells.size
  claim every cell in cells {
    if cell is some(part) { result.parts.has(part) }
  }

  var used = Set<PartKey>()
  for at, cell in cells {
    invariant used.size <= at
    invariant every seen in cells[..at] {
      if seen is some(part) { used.has(key_of(part)) }
    }

    if cell is some(part) { used.add(key_of(part)) }
  }

  keys = used.keys().sorted()

  prove every cell in cells {
    if cell is some(part) { keys.has(key_of(part)) }
  }

  Palette { parts: keys.map(key => part_of(key)) }
}

// Returns none outside the grid.
pub fn Grid.tile_at(self, x: Int, y: Int) -> Tile? {
  if 0 <= x < @extent.width and 0 <= y < @extent.height {
    @tiles[@extent.index(x, y)]
  } else {
    none
  }
}

// Whether the stamp would give (x, y) its tile, by copying a cell that comes earlier.
pub spec fn Grid.agrees_at(self, images: [Images], stamp: Stamp, x: Int, y: Int) -> Bool {
  tile = @tile_or_none(x, y) else return false
  (source_x, source_y) = stamp.source_of(x, y)
  source = @tile_or_none(source_x, source_y) else return false
  (source_y < y or (source_y == y and source_x < x))
    and images.get(source) is some(image)
    and image.under(stamp.style) == tile
}

pub spec fn Grid.agrees_in(self, images: [Images], stamp: Stamp, rect: Rect) -> Bool {
  @extent.holds(rect)
    and (every y in rect.y..rect.bottom() {
      every x in rect.x..rect.right() { @agrees_at(images, stamp, x, y) }
    })
}

pub spec fn Grid.agrees_with(self, images: [Images], stamp: Stamp) -> Bool {
  stamp.fits(@extent) and @agrees_in(images, stamp, stamp.target)
}

spec fn Grid.tile_or_none(self, x: Int, y: Int) -> Tile? {
  if 0 <= x < @extent.width and 0 <= y < @extent.height {
    @tiles.get(y * @extent.width + x)
  } else {
    none
  }
}
