// Finds the fills of one band, and shows that the bands' fills together paint the whole grid.

import ./bands { are_bands_of, bands_of, is_band, touches, touching }
import ./fill_search { find_fills, max_coats }
import ./geometry { Extent, Rect }
import ./grid { Grid }
import ./plan { Fill, painted }
import ./spelling { can_spell_fills }
import ./stamp { Stamp }

pub spec fn can_paint(grid: Grid, stamps: [Stamp]) -> Bool {
  grid.is_sound() and stamps.all(stamp => grid.extent.holds(stamp.target))
}

// The fills that the encoder draws around these stamps, whichever others it tried first.
pub spec fn fills_around(grid: Grid, stamps: [Stamp]) -> List<Fill> {
  require can_paint(grid, stamps), stamps.size <= Size.max_items()

  bands = bands_of(grid.extent, stamps.size)
  if not are_bands_of(bands, grid.extent) { return [] }
  bands.flat_map(band => find_band_fills(grid, band, touching(band, stamps)))
}

// Whether the fills stay within these rows, and get every cell there right that has no stamp.
pub spec fn are_right_in_rows(
  fills: [Fill],
  grid: Grid,
  stamps: [Stamp],
  top: Int,
  bottom: Int,
) -> Bool {
  width = grid.extent.width
  can_spell_fills(fills, grid.extent, grid.palette.parts.size)
    and (every fill in fills { top <= fill.rect.y and fill.rect.bottom() <= bottom })
    and fills.size <= bottom * width - top * width
    and fills.sum(fill => fill.rect.area()) <= max_coats * (bottom * width - top * width)
    and (every cell, tile in grid.tiles {
      if top * width <= cell < bottom * width {
        painted(grid.extent, fills, cell) == tile
          or stamps.any(stamp => grid.extent.is_inside(cell, stamp.target))
      }
    })
}

// Paints a band as if it were a grid of its own.
pub fn find_band_fills(grid: Grid, band: Rect, stamps: [Stamp]) -> List<Fill> {
  proved require can_paint(grid, stamps), is_band(band, grid.extent)
  proved require stamps.all(stamp => touches(band, stamp))

  claim never panics
  claim terminates
  claim are_right_in_rows(result, grid, stamps, band.y, band.bottom())

  extent = Extent { width: band.width, height: band.height }
  tiles = grid.tiles[band.y * band.width..band.bottom() * band.width]
  stamped = stamps.map(stamp => {
    (top, bottom) = (max(stamp.target.y, band.y), min(stamp.target.bottom(), band.bottom()))
    Rect { ..stamp.target, y: top - band.y, height: bottom - top }
  })

  fills = find_fills(extent, tiles, stamped)
  lowered = fills.map(fill => Fill { ..fill, rect: Rect { ..fill.rect, y: band.y + fill.rect.y } })
  prove every cell in band.y * band.width..band.bottom() * band.width {
    painted(grid.extent, lowered, cell) == painted(extent, fills, cell - band.y * band.width)
  } by {
    painted_lower(grid.extent, extent, lowered, fills, band.y, cell)
  }

  lowered
}

// Fills that are moved down paint the same cells that much lower.
proof fn painted_lower(
  whole: Extent,
  part: Extent,
  lowered: [Fill],
  fills: [Fill],
  rows: Int,
  cell: Int,
) {
  require whole.width == part.width, 0 <= rows, rows * whole.width <= cell
  require lowered.size == fills.size
  require every at, fill in fills {
    lowered[at].rect.y == rows + fill.rect.y
      and fill == Fill { ..lowered[at], rect: Rect { ..lowered[at].rect, y: fill.rect.y } }
  }

  claim painted(whole, lowered, cell) == painted(part, fills, cell - rows * whole.width)

  last = fills.size - 1
  if last >= 0 {
    painted_lower(whole, part, lowered[..last], fills[..last], rows, cell)
  }
}

// Fills that are right above a cut, and fills that are right below it, are right together.
pub proof fn rows_join(
  upper: [Fill],
  lower: [Fill],
  grid: Grid,
  stamps: [Stamp],
  cut: Int,
  bottom: Int,
) {
  require 0 <= cut <= bottom
  require are_right_in_rows(upper, grid, stamps, 0, cut),
    are_right_in_rows(lower, grid, stamps, cut, bottom)

  claim are_right_in_rows(upper + lower, grid, stamps, 0, bottom)

  prove every cell in 0..grid.tiles.size {
    painted(grid.extent, upper + lower, cell)
      == painted(grid.extent, if cell < cut * grid.extent.width { upper } else { lower }, cell)
  } by {
    painted_join(grid.extent, upper, lower, cut, cell)
  }
}

// Fills on one side of a cut don't change a cell on the other.
proof fn painted_join(extent: Extent, upper: [Fill], lower: [Fill], cut: Int, cell: Int) {
  require 0 <= cell
  require upper.all(fill => fill.rect.bottom() <= cut), lower.all(fill => cut <= fill.rect.y)

  claim painted(extent, upper + lower, cell)
    == painted(extent, if cell < cut * extent.width { upper } else { lower }, cell)

  decreases upper.size + lower.size

  if lower.size > 0 {
    painted_join(extent, upper, lower[..lower.size - 1], cut, cell)
  } else if upper.size > 0 {
    painted_join(extent, upper[..upper.size - 1], lower, cut, cell)
  }
}
