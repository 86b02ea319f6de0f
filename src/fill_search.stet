// Finds filled rectangles that paint a grid.
//
// It works as a painter would. At the first cell that's still wrong, it paints the rectangle that
// does the most good, even if that covers cells which will need another coat. So a room is a block
// of wall, a block of floor, and then its furniture.

import ./geometry { Edge, Extent, Rect }
import ./grid { Grid }
import ./palette { Tile, empty }
import ./plan { Fill }

// No cell is painted more often than this, so a code's work stays in proportion to its grid, even
// for a hundred walls inside one another.
pub const max_coats = 6

// A rectangle stops growing after this many rows or columns that didn't improve it.
const patience = 8

// `wanted` is none under a stamp, where any tile will do.
type Spot { wanted: Tile?, painted: Tile = empty, coats: u8 = 0 }
type Canvas { extent: Extent, spots: List<Spot> }

// A rectangle that could be painted, and the sum of its spots' gains.
type Stroke { rect: Rect, gain: Int }

// Paints every cell that isn't in one of the stamped rectangles.
pub fn find_fills(grid: Grid, stamped: [Rect]) -> List<Fill> {
  var canvas = Canvas { extent: grid.extent, spots: grid.tiles.map(wanted => Spot { wanted }) }
  for rect in stamped {
    grid.extent.fill(edit canvas.spots, rect, Spot { wanted: none })
  }

  var fills = List<Fill>()
  for cell, tile in grid.tiles {
    if canvas.spots[cell].is_done() { continue }
    (x, y) = grid.extent.locate(cell)
    fill = Fill { rect: canvas.best_rect(Rect.of_cell(x, y), tile), tile }
    canvas.paint(fill)
    fills.push(fill)
  }

  fills
}

fn Spot.is_done(self) -> Bool { @wanted is none or @wanted == @painted }

// Returns how much good a coat of this tile would do, or none if the spot can't take it.
fn Spot.gain(self, tile: Tile) -> Int? {
  if not @is_done() and tile == @wanted { return 1 }
  if @coats >= max_coats - 1 { return none }  // The last coat is saved for the right tile.
  if @painted == @wanted and tile != @wanted { -2 } else { 0 }
}

fn Canvas.best_rect(self, first_cell: Rect, tile: Tile) -> Rect {
  start = Stroke { rect: first_cell, gain: 1 }
  across_first = @stretch(@stretch(start, :right, tile), :bottom, tile)
  down_first = @stretch(@stretch(start, :bottom, tile), :right, tile)
  best = if down_first.gain > across_first.gain { down_first } else { across_first }

  // Among other parts, two cells are spelled out in less than a rectangle that reaches both.
  if best.gain <= 2 and best.rect.area() > 2 { first_cell } else { best.rect }
}

// Moves one edge of a stroke outward, to where its gain is greatest.
fn Canvas.stretch(self, start: Stroke, edge: Edge, tile: Tile) -> Stroke {
  var best = start, stroke = start, misses = 0
  while misses < patience {
    strip = @extent.strip_beside(stroke.rect, edge) else break
    gain = @gain(strip, tile) else break
    stroke = Stroke { rect: stroke.rect.joined(strip), gain: stroke.gain + gain }
    if stroke.gain > best.gain {
      best = stroke
      misses = 0
    } else {
      misses += 1
    }
  }

  best
}

fn Canvas.gain(self, rect: Rect, tile: Tile) -> Int? {
  var total = 0
  for y in rect.y..rect.bottom() {
    start = @extent.index(rect.x, y)
    for spot in @spots[start..start + rect.width] { total += try spot.gain(tile) }
  }

  total
}

fn Canvas.paint(edit self, fill: Fill) {
  for y in fill.rect.y..fill.rect.bottom() {
    start = @extent.index(fill.rect.x, y)
    for edit spot in @spots[start..start + fill.rect.width] {
      spot.painted = fill.tile
      spot.coats += 1
    }
  }
}
