// The plain list, which has a tile for each cell in turn. No code is longer than this one.

import ./geometry { Rect }
import ./grid { Grid }
import ./numerals { numeral }
import ./plan { Fill, painted }
import ./spelling { can_spell_fills, fill_texts, first_cell }

// Returns a fill for each cell in turn, even the empty ones.
pub fn list_cells(grid: Grid) -> List<Fill> {
  proved require grid.is_sound()

  claim never panics
  claim can_spell_fills(result, grid.extent, grid.palette.parts.size)
  claim result.sum(fill => fill.rect.area()) == grid.tiles.size
  claim every cell, tile in grid.tiles { painted(grid.extent, result, cell) == tile }
  claim fill_texts(result, grid.extent, grid.palette.parts.size)
    == grid.tiles.map(tile => numeral(tile))

  var fills = List<Fill>()
  for cell, tile in grid.tiles {
    invariant fills.size == cell and fills.sum(fill => fill.rect.area()) == cell
    invariant every at, fill in fills {
      fill.tile == grid.tiles[at]
        and fill.rect.width == 1
        and fill.rect.height == 1
        and grid.extent.holds(fill.rect)
        and first_cell(fill.rect, grid.extent) == at
    }

    (x, y) = grid.extent.locate(cell)
    fills.push(Fill { rect: Rect.of_cell(x, y), tile })
  }

  fills
}
