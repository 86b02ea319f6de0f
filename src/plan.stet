// The instructions that a code holds, and the building that they make.

import ./building { Building, Part }
import ./geometry { Extent, Rect }
import ./grid { Grid }
import ./palette { Palette, Tile, empty }
import ./refusal { Refusal }
import ./stamp { Images, Stamp, images_of }
import ./wiring { Link, unroll }

pub data Fill { rect: Rect, tile: Tile }

pub data Plan {
  extent: Extent,
  palette: Palette,
  // In reading order of their first cells. A later one paints over an earlier one.
  fills: List<Fill> = [],
  // In reading order of their targets. They cover the fills, and a later one covers an earlier one.
  stamps: List<Stamp> = [],
  wiring: List<Link> = [],
}

// Whether every instruction stays inside the grid and the palette.
pub spec fn Plan.is_in_bounds(self) -> Bool {
  @fills.all(fill => @extent.holds(fill.rect) and fill.tile <= @palette.parts.size)
    and @palette.parts.size <= @extent.area()
    and @stamps.size <= @extent.area()
    and @stamps.all(stamp => stamp.fits(@extent))
}

// How many cells and wires `expand` writes. Overlaps count each time.
pub fn Plan.work(self) -> i128 {
  i128(@extent.area())
    + @fills.sum(fill => i128(fill.rect.area()))
    + @stamps.sum(stamp => i128(stamp.target.area()))
    + @wiring.sum(link => i128(link.wire_count()))
}

pub fn Plan.expand(self) -> Building fails Refusal {
  proved require @is_in_bounds()

  claim never panics
  claim succeeds or fails :malformed
  claim if succeeds { result.cells.size == @extent.area() }

  wires = wiring.from_hops(unroll(@wiring), @extent)
  building = Building {
    width: u16(@extent.width),
    height: u16(@extent.height),
    cells: @cells(),
    wires,
  }

  // The game will look up the part at each end of a wire, so there has to be one.
  if building.find_loose_wire() is not none { fail :malformed }
  building
}

// Whether the stamps agree with the grid, and the fills get all its other cells right.
pub spec fn Plan.draws(self, grid: Grid) -> Bool {
  grid.extent == @extent
    and grid.tiles.size == @extent.area()
    and (every stamp in @stamps { grid.agrees_with(images_of(@palette), stamp) })
    and (every cell, tile in grid.tiles {
      painted(@extent, @fills, cell) == tile
        or @stamps.any(stamp => @extent.is_inside(cell, stamp.target))
    })
}

pub fn Plan.cells(self) -> List<Part?> {
  proved require @is_in_bounds()

  claim result.size == @extent.area()
  claim every grid: Grid {
    if @draws(grid) {
      every at, tile in grid.tiles {
        tile <= @palette.parts.size and result[at] == @palette.cell(tile)
      }
    }
  }

  var tiles = draw_fills(@extent, @fills)
  apply_stamps(edit tiles, @extent, @stamps, images_of(@palette))
  tiles.map(tile => @palette.cell(tile))
}

// The tile of the last fill that covers the cell.
pub spec fn painted(extent: Extent, fills: [Fill], cell: Int) -> Tile {
  fill = fills.last() else return empty
  if extent.is_inside(cell, fill.rect) {
    fill.tile
  } else {
    painted(extent, fills[..fills.size - 1], cell)
  }
}

fn draw_fills(extent: Extent, fills: [Fill]) -> List<Tile> {
  proved require fills.all(fill => extent.holds(fill.rect))

  claim never panics
  claim result.size == extent.area()
  claim every tile in result { tile == empty or fills.any(fill => fill.tile == tile) }
  claim every cell, tile in result { tile == painted(extent, fills, cell) }

  var tiles = List.filled(extent.area(), empty)
  for at, fill in fills {
    invariant every cell, tile in tiles { tile == painted(extent, fills[..at], cell) }

    extent.fill(edit tiles, fill.rect, fill.tile)
  }

  tiles
}

// Whether the stamps agree with the grid, and cover every cell where the tiles differ from it.
spec fn can_finish(stamps: [Stamp], images: [Images], tiles: [Tile], grid: Grid) -> Bool {
  tiles.size == grid.tiles.size
    and (every stamp in stamps { grid.agrees_with(images, stamp) })
    and (every cell, tile in tiles {
      tile == grid.tiles[cell] or stamps.any(stamp => grid.extent.is_inside(cell, stamp.target))
    })
}

// Copies cell by cell in reading order, and not stamp by stamp. A source that comes earlier in the
// grid is then always finished, so stamps can copy one another, and a repeat can copy itself.
fn apply_stamps(edit tiles: [Tile], extent: Extent, stamps: [Stamp], images: [Images]) {
  proved require tiles.size == extent.area(), stamps.size <= extent.area()
  proved require stamps.all(stamp => stamp.fits(extent))
  proved require tiles.all(tile => tile < images.size)
  proved require every image in images { image.tiles.all(tile => tile < images.size) }

  claim never panics
  claim tiles.all(tile => tile < images.size)
  claim every grid: Grid {
    if grid.extent == extent and can_finish(stamps, images, old tiles, grid) { tiles == grid.tiles }
  }

  for cell, owner in find_owners(extent, stamps) {
    invariant tiles.all(tile => tile < images.size)
    invariant every later in cell..tiles.size { tiles[later] == (old tiles)[later] }
    invariant every grid: Grid {
      if grid.extent == extent and can_finish(stamps, images, old tiles, grid) {
        every done in 0..cell { tiles[done] == grid.tiles[done] }
      }
    }

    position = owner else continue
    stamp = stamps[position]
    (x, y) = extent.locate(cell)
    (source_x, source_y) = stamp.source_of(x, y)
    tiles[cell] = images[tiles[extent.index(source_x, source_y)]].under(stamp.style)
  }
}

// Returns the position of the last stamp that covers each cell.
fn find_owners(extent: Extent, stamps: [Stamp]) -> List<u32?> {
  proved require stamps.size <= extent.area(), stamps.all(stamp => stamp.fits(extent))

  claim never panics
  claim result.size == extent.area()
  claim every cell, owner in result {
    if owner is some(position) {
      position < stamps.size and extent.is_inside(cell, stamps[position].target)
    } else {
      every stamp in stamps { not extent.is_inside(cell, stamp.target) }
    }
  }

  var owners = List<u32?>.filled(extent.area(), none)
  for position, stamp in stamps { extent.fill(edit owners, stamp.target, some(u32(position))) }
  owners
}
