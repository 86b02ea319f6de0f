// Finds filled rectangles that paint a grid.
//
// It works as a painter would. At the first cell that's still wrong, it paints the rectangle that
// does the most good, even if that covers cells which will need another coat. So a room is a block
// of wall, a block of floor, and then its furniture.

import ./geometry { Edge, Extent, Rect }
import ./palette { Tile, empty }
import ./plan { Fill, painted }
import ./spelling { can_spell_fills, cell_after }

// No cell is painted more often than this, so a code's work stays in proportion to its grid, even
// for a hundred walls inside one another.
pub const max_coats = 6

// A rectangle stops growing after this many rows or columns that didn't improve it.
const patience = 8

// `wanted` is none under a stamp, where any tile will do.
type Spot { wanted: Tile?, painted: Tile = empty, coats: u8 = 0 }
type Canvas { extent: Extent, spots: List<Spot> }

// A rectangle that could be painted, and the sum of its spots' gains.
type Stroke { rect: Rect, gain: Int }

// Paints every cell that isn't in one of the stamped rectangles.
pub fn find_fills(extent: Extent, tiles: [Tile], stamped: [Rect]) -> List<Fill> {
  proved require tiles.size == extent.area(), stamped.all(rect => extent.holds(rect))

  claim never panics
  claim terminates
  claim can_spell_fills(result, extent, Tile.max_value())
  claim result.size <= tiles.size and result.all(fill => tiles.has(fill.tile))
  claim result.sum(fill => fill.rect.area()) <= max_coats * tiles.size
  claim every cell, tile in tiles {
    painted(extent, result, cell) == tile or stamped.any(rect => extent.is_inside(cell, rect))
  }

  var canvas = Canvas { extent, spots: tiles.map(wanted => Spot { wanted }) }
  for rect in stamped {
    invariant canvas.is_for(extent, tiles, stamped) and canvas.shows([])
    invariant every spot in canvas.spots { spot.coats == 0 }

    extent.fill(edit canvas.spots, rect, Spot { wanted: none })
  }

  var fills = List<Fill>()
  for cell, tile in tiles {
    invariant canvas.is_for(extent, tiles, stamped)
    invariant canvas.shows(fills)
    invariant every spot in canvas.spots { spot.coats + Int(not spot.is_done()) <= max_coats }
    invariant coats_on(canvas.spots) == fills.sum(fill => fill.rect.area())
    invariant every earlier in 0..cell { canvas.spots[earlier].is_done() }
    invariant fills.size <= cell and cell_after(fills, fills.size, extent) <= cell
    invariant can_spell_fills(fills, extent, Tile.max_value())
    invariant every fill in fills { tiles.has(fill.tile) }

    if canvas.spots[cell].is_done() { continue }
    (x, y) = extent.locate(cell)
    fill = Fill { rect: canvas.best_rect(Rect.of_cell(x, y), tile), tile }
    canvas.paint(fill)
    fills.push(fill)
  }

  fills
}

// Whether each spot wants its tile of the grid, unless it's stamped.
spec fn Canvas.is_for(self, extent: Extent, tiles: [Tile], stamped: [Rect]) -> Bool {
  @extent == extent
    and @spots.size == tiles.size
    and (every cell, spot in @spots {
      if spot.wanted is some(tile) {
        tile == tiles[cell]
      } else {
        stamped.any(rect => @extent.is_inside(cell, rect))
      }
    })
}

spec fn Canvas.shows(self, fills: [Fill]) -> Bool {
  every cell, spot in @spots { spot.painted == painted(@extent, fills, cell) }
}

spec fn Canvas.can_take(self, rect: Rect, tile: Tile) -> Bool {
  @extent.holds(rect)
    and (every cell, spot in @spots {
      if @extent.is_inside(cell, rect) { spot.gain(tile) is not none }
    })
}

spec fn coats_on(spots: [Spot]) -> Int { spots.sum(spot => spot.coats) }

fn Spot.is_done(self) -> Bool { @wanted is none or @wanted == @painted }

// Returns how much good a coat of this tile would do, or none if the spot can't take it.
fn Spot.gain(self, tile: Tile) -> Int? {
  if not @is_done() and tile == @wanted { return 1 }
  if @coats >= max_coats - 1 { return none }  // The last coat is saved for the right tile.
  if @painted == @wanted and tile != @wanted { -2 } else { 0 }
}

fn Canvas.best_rect(self, first_cell: Rect, tile: Tile) -> Rect {
  proved require @spots.size == @extent.area()
  proved require @can_take(first_cell, tile)

  claim never panics
  claim @can_take(result, tile) and result.x == first_cell.x and result.y == first_cell.y

  start = Stroke { rect: first_cell, gain: 1 }
  across = @stretch(start, :right, tile)
  down = @stretch(start, :bottom, tile)

  // Among other parts, a first stretch often gets nowhere, and then its second is already known.
  across_first = if across == start { down } else { @stretch(across, :bottom, tile) }
  down_first = if down == start { across } else { @stretch(down, :right, tile) }
  best = if down_first.gain > across_first.gain { down_first } else { across_first }

  // Among other parts, two cells are spelled out in less than a rectangle that reaches both.
  if best.gain <= 2 and best.rect.area() > 2 { first_cell } else { best.rect }
}

// Moves one edge of a stroke outward, to where its gain is greatest.
fn Canvas.stretch(self, start: Stroke, edge: Edge, tile: Tile) -> Stroke {
  proved require @spots.size == @extent.area(), start.gain.abs() <= 2 * start.rect.area()
  proved require @can_take(start.rect, tile), edge is :right | :bottom

  claim result.gain.abs() <= 2 * result.rect.area()
  claim never panics
  claim terminates
  claim @can_take(result.rect, tile)
    and result.rect.x == start.rect.x
    and result.rect.y == start.rect.y

  var best = start, stroke = start, misses = 0
  while misses < patience {
    invariant @can_take(stroke.rect, tile) and @can_take(best.rect, tile)
    invariant stroke.gain.abs() <= 2 * stroke.rect.area()
      and best.gain.abs() <= 2 * best.rect.area()
    decreases @extent.width + @extent.height - stroke.rect.width - stroke.rect.height

    strip = @extent.strip_beside(stroke.rect, edge) else break
    gain = @gain(strip, tile) else break
    stroke = Stroke { rect: stroke.rect.joined(strip), gain: stroke.gain + gain }
    if stroke.gain > best.gain {
      best = stroke
      misses = 0
    } else {
      misses += 1
    }
  }

  best
}

fn Canvas.gain(self, rect: Rect, tile: Tile) -> Int? {
  proved require @spots.size == @extent.area(), @extent.holds(rect)

  claim if result is some(gain) { gain.abs() <= 2 * rect.area() }
  claim never panics
  claim if result is not none and @extent.holds(rect) { @can_take(rect, tile) }

  var total = 0
  for y in rect.y..rect.bottom() {
    start = @extent.index(rect.x, y)
    for spot in @spots[start..start + rect.width] { total += try spot.gain(tile) }
  }

  total
}

fn Canvas.paint(edit self, fill: Fill) {
  proved require @spots.size == @extent.area(), @spots.all(spot => spot.coats <= max_coats)
  proved require @extent.holds(fill.rect)

  claim never panics
  claim coats_on(@spots) == coats_on(old @spots) + fill.rect.area()
  claim every cell, spot in @spots {
    was = (old @spots)[cell]
    if @extent.is_inside(cell, fill.rect) {
      spot.wanted == was.wanted and spot.painted == fill.tile and spot.coats == was.coats + 1
    } else {
      spot == was
    }
  }

  for y in fill.rect.y..fill.rect.bottom() {
    invariant coats_on(@spots) == coats_on(old @spots) + (y - fill.rect.y) * fill.rect.width

    start = @extent.index(fill.rect.x, y)
    paint_row(edit @spots[start..start + fill.rect.width], fill.tile)
  }
}

fn paint_row(edit spots: [Spot], tile: Tile) {
  proved require spots.all(spot => spot.coats <= max_coats)

  // Without this, `find_fills` isn't known to return, and claims that call it have to assume so.
  claim never panics
  claim coats_on(spots) == coats_on(old spots) + spots.size

  for edit spot in spots {
    spot.painted = tile
    spot.coats += 1
  }
}
