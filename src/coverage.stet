// Keeps stamps from overlapping so much that a code takes undue work to expand.
//
// Beside a curved wall, each stamp reaches only a little past the ones before it, and together they
// cover the floor many times over. Leaving some out would leave holes, so they're cut down instead.

import ./geometry { Extent, Rect, max_side }
import ./grid { Grid }
import ./stamp { Stamp, images_of }

// Together, the stamps cover at most this many times the grid.
pub const max_coverage = 4

// This much of that is saved for each cell until it's covered, so no stamp can starve a later one.
const saved_per_cell = 2

// A cell is bare until a stamp covers it. `spare` is the coverage that's neither used nor saved.
type Ground { extent: Extent, is_bare: List<Bool>, spare: Int }

// How many bare cells a rectangle has, and the smallest rectangle that holds them.
type Survey { count: Int, bounds: Rect }

// Returns stamps that cover the same cells. The earlier ones are the likeliest to be left whole.
pub fn limit_overlap(grid: Grid, stamps: [Stamp]) -> List<Stamp> {
  proved require grid.is_sound()
  proved require every stamp in stamps { grid.agrees_with(images_of(grid.palette), stamp) }

  claim never panics
  claim terminates
  claim every stamp in result { grid.agrees_with(images_of(grid.palette), stamp) }
  claim result.size <= grid.tiles.size
  claim result.sum(stamp => stamp.target.area()) <= max_coverage * grid.tiles.size

  // No cell loses its repeat or its mirror, wherever it is and whatever came before it.
  claim every cell in 0..grid.tiles.size {
    if covers(stamps, cell, grid.extent) { covers(result, cell, grid.extent) }
  }

  var kept = List<Stamp>()
  var ground = Ground {
    extent: grid.extent,
    is_bare: List.filled(grid.tiles.size, true),
    spare: (max_coverage - saved_per_cell) * grid.tiles.size,
  }

  for at, stamp in stamps {
    invariant ground.is_under(kept, grid)
    invariant every cell, is_bare in ground.is_bare {
      not (is_bare and covers(stamps[..at], cell, grid.extent))
    }

    var parts: List<Rect> = [stamp.target]
    while parts.pop() is some(part) {
      invariant ground.is_under(kept, grid)
      invariant every other in parts { stamp.target.encloses(other) }
      invariant every cell, is_bare in ground.is_bare {
        if is_bare {
          not covers(stamps[..at], cell, grid.extent)
            and (not grid.extent.is_inside(cell, stamp.target)
              or parts.any(other => grid.extent.is_inside(cell, other)))
        }
      }

      decreases parts.sum(other => steps_for(other))

      Survey { count, bounds } = ground.survey(part) else continue
      spare = ground.spare + saved_per_cell * count - part.area()
      if spare >= 0 {
        ground.cover(part)
        ground.spare = spare
        proof part_agrees(grid, stamp, part)
        kept.push(stamp.with_target(part))
      } else if bounds.area() < part.area() {
        parts.push(bounds)
      } else {
        (first, second) = halves(part)
        parts.extend([first, second])
      }
    }
  }

  kept
}

// The most steps that a rectangle can take, if it's cut all the way down to its cells.
spec fn steps_for(rect: Rect) -> Int {
  claim result > 0

  max(2 * rect.area() - 1, 1)
}

spec fn covers(stamps: [Stamp], cell: Int, extent: Extent) -> Bool {
  stamps.any(stamp => extent.is_inside(cell, stamp.target))
}

proof fn part_agrees(grid: Grid, stamp: Stamp, part: Rect) {
  require grid.agrees_with(images_of(grid.palette), stamp), stamp.target.encloses(part)

  claim grid.agrees_with(images_of(grid.palette), stamp.with_target(part))
}

spec fn Ground.is_under(self, stamps: [Stamp], grid: Grid) -> Bool {
  bare = @is_bare.count(is_bare => is_bare)
  used = stamps.sum(stamp => stamp.target.area())
  @extent == grid.extent
    and @is_bare.size == grid.tiles.size
    and @spare >= 0
    and used + @spare + saved_per_cell * bare == max_coverage * grid.tiles.size
    and stamps.size + bare <= grid.tiles.size
    and (every stamp in stamps { grid.agrees_with(images_of(grid.palette), stamp) })
    and (every cell, is_bare in @is_bare { is_bare or covers(stamps, cell, @extent) })
}

// How many bare cells are in the first rows of a rectangle.
spec fn bare_in(is_bare: [Bool], extent: Extent, rect: Rect, rows: Int) -> Int {
  claim result >= 0

  start = (rect.y + rows - 1) * extent.width + rect.x
  if rows <= 0 or not (0 <= start <= is_bare.size - rect.width) { return 0 }
  bare_in(is_bare, extent, rect, rows - 1) + is_bare[start..start + rect.width].count(bare => bare)
}

// Returns none if the rectangle has no bare cell.
fn Ground.survey(self, rect: Rect) -> Survey? {
  proved require @is_bare.size == @extent.area(), @extent.holds(rect)

  claim never panics
  claim if result is some(found) {
    rect.encloses(found.bounds) and 0 < found.count <= rect.area()
  }

  claim if result is some(found) { found.count == bare_in(@is_bare, @extent, rect, rect.height) }
  claim every cell, is_bare in @is_bare {
    if is_bare and @extent.is_inside(cell, rect) {
      result is some(found) and @extent.is_inside(cell, found.bounds)
    }
  }

  var bounds: Rect? = none, count = 0
  for y in rect.y..rect.bottom() {
    invariant 0 <= count <= (y - rect.y) * rect.width
    invariant count == bare_in(@is_bare, @extent, rect, y - rect.y)
    invariant if bounds is some(found) { rect.encloses(found) and count > 0 }
    invariant every cell, is_bare in @is_bare {
      if is_bare and @extent.is_inside(cell, rect) and cell / @extent.width < y {
        bounds is some(found) and @extent.is_inside(cell, found)
      }
    }

    start = @extent.index(rect.x, y)
    row = @is_bare[start..start + rect.width]
    (first, last) = (row.find(true) else continue, row.find_last(true) else continue)
    line = Rect { x: rect.x + first, y, width: last - first + 1, height: 1 }
    bounds = line.joined(bounds else line)
    count += row.count(is_bare => is_bare)
  }

  Survey { count, bounds: try bounds }
}

fn Ground.cover(edit self, rect: Rect) {
  proved require @is_bare.size == @extent.area(), @extent.holds(rect)

  spec before = old @is_bare

  claim never panics
  claim @is_bare.count(bare => bare)
    == before.count(bare => bare) - bare_in(before, @extent, rect, rect.height)
  claim @is_bare.size == before.size
  claim every cell, is_bare in @is_bare {
    is_bare == (before[cell] and not @extent.is_inside(cell, rect))
  }

  for y in rect.y..rect.bottom() {
    invariant @is_bare.count(bare => bare)
      == before.count(bare => bare) - bare_in(before, @extent, rect, y - rect.y)
    invariant every cell, is_bare in @is_bare {
      is_bare == (before[cell] and not (@extent.is_inside(cell, rect) and cell / @extent.width < y))
    }

    start = @extent.index(rect.x, y)
    prove @is_bare[start..start + rect.width] == before[start..start + rect.width]
    @is_bare[start..start + rect.width].fill(false)
  }
}

// Cuts a rectangle across its longer side.
fn halves(rect: Rect) -> (Rect, Rect) {
  proved require rect.area() > 1, rect.right() <= max_side, rect.bottom() <= max_side

  claim never panics
  claim rect.encloses(result.0) and rect.encloses(result.1)
  claim result.0.area() + result.1.area() == rect.area()

  if rect.width > rect.height {
    half = rect.width / 2
    (Rect { ..rect, width: half }, Rect { ..rect, x: rect.x + half, width: rect.width - half })
  } else {
    half = rect.height / 2
    (Rect { ..rect, height: half }, Rect { ..rect, y: rect.y + half, height: rect.height - half })
  }
}
