// Paints the cells that stamps leave, so that taking one stamp away is quick to try.
//
// Where there are many stamps, the grid is cut into bands of rows, and each is painted by itself.
// Then a stamp changes only the fills of the bands that it touches. No rectangle can cross a cut,
// so a grid with few stamps is one band.

import ./fill_search { find_fills, max_coats }
import ./geometry { Extent, Rect }
import ./grid { Grid }
import ./plan { Fill, painted }
import ./spelling { can_spell_fills }
import ./stamp { Stamp }

// Stamps are few if there are at most this many, or if painting the whole grid once for each of
// them would come to at most this many cells.
const few_stamps = 64
const few_cells = 1 << 22

const band_cells = 1 << 12
const min_band_rows = 8

// The time that a stamp's trial takes is counted in cells painted. Finding a fill takes about as
// long as this many, and so does adding the length of one fill or stamp to the code's.
const effort_to_find = 128.0
const effort_to_add = 3.0

// Each band has a layer of fills. A trial shares the layers that it doesn't change.
pub type Painting {
  pub readonly stamps: List<Stamp>,
  bands: List<Rect>,
  layers: List<Frozen<List<Fill>>>,
}

pub spec fn can_paint(grid: Grid, stamps: [Stamp]) -> Bool {
  grid.is_sound() and stamps.all(stamp => grid.extent.holds(stamp.target))
}

pub spec fn Painting.is_of(self, grid: Grid) -> Bool {
  can_paint(grid, @stamps)
    and @bands == bands_of(grid.extent, @stamps.size)
    and are_bands_of(@bands, grid.extent)
    and @layers.size == @bands.size
    and (every at, band in @bands { is_layer(@layers[at].value, grid, band, @stamps) })
}

spec fn is_layer(fills: [Fill], grid: Grid, band: Rect, stamps: [Stamp]) -> Bool {
  require can_paint(grid, stamps), is_band(band, grid.extent), stamps.size <= Size.max_items()

  paint(grid, band, touching(band, stamps)) returns _
    and fills == paint(grid, band, touching(band, stamps))
    and paint_rows(fills, grid, stamps, band.y, band.bottom())
}

// The fills that the encoder draws around these stamps, whichever others it tried first.
pub spec fn fills_around(grid: Grid, stamps: [Stamp]) -> List<Fill> {
  require can_paint(grid, stamps), stamps.size <= Size.max_items()

  bands = bands_of(grid.extent, stamps.size)
  if not are_bands_of(bands, grid.extent) { return [] }
  bands.flat_map(band => paint(grid, band, touching(band, stamps)))
}

// Whether the fills stay within these rows, and get every cell there right that has no stamp.
pub spec fn paint_rows(fills: [Fill], grid: Grid, stamps: [Stamp], top: Int, bottom: Int) -> Bool {
  width = grid.extent.width
  can_spell_fills(fills, grid.extent, grid.palette.parts.size)
    and (every fill in fills { top <= fill.rect.y and fill.rect.bottom() <= bottom })
    and fills.sum(fill => fill.rect.area()) <= max_coats * (bottom * width - top * width)
    and (every cell, tile in grid.tiles {
      if top * width <= cell < bottom * width {
        painted(grid.extent, fills, cell) == tile
          or stamps.any(stamp => grid.extent.is_inside(cell, stamp.target))
      }
    })
}

pub fn Painting.of(grid: Grid, take stamps: List<Stamp>) -> Painting {
  proved require can_paint(grid, stamps)

  claim never panics
  claim terminates
  claim result.is_of(grid) and result.stamps == stamps

  bands = bands_of(grid.extent, stamps.size)
  layers = bands.map(band => Frozen.of(paint(grid, band, touching(band, stamps))))
  Painting { stamps, bands, layers }
}

// Returns just what painting afresh would, if this stamp were taken away.
pub fn Painting.without(self, grid: Grid, at: Size) -> Painting {
  proved require @is_of(grid), at < @stamps.size

  claim never panics
  claim terminates
  claim result.is_of(grid) and result.stamps == @stamps.without(at)

  stamps = @stamps[..at] + @stamps[at + 1..]
  bands = bands_of(grid.extent, stamps.size)
  if bands != @bands { return Painting.of(grid, stamps) }

  var layers = List<Frozen<List<Fill>>>()
  for position, band in bands {
    invariant layers.size == position
    invariant every done, layer in layers { is_layer(layer.value, grid, bands[done], stamps) }

    if touches(band, @stamps[at]) {
      layers.push(Frozen.of(paint(grid, band, touching(band, stamps))))
    } else {
      proof touching_without(band, @stamps, at)
      layers.push(@layers[position])
    }
  }

  Painting { stamps, bands, layers }
}

pub fn Painting.fills(self, grid: Grid) -> List<Fill> {
  proved require @is_of(grid)

  claim never panics
  claim result == fills_around(grid, @stamps)
  claim paint_rows(result, grid, @stamps, 0, grid.extent.height)

  var fills = List<Fill>()
  for at, layer in @layers {
    invariant fills == @bands[..at].flat_map(band => paint(grid, band, touching(band, @stamps)))
    invariant paint_rows(fills, grid, @stamps, 0, top_of(@bands, at))

    proof rows_join(fills, layer.value, grid, @stamps, @bands[at].y, @bands[at].bottom())
    fills.extend(layer.value)
  }

  fills
}

// Returns about how long it takes to try the painting without each of its stamps in turn.
pub fn Painting.effort(self, grid: Grid) -> F64 {
  proved require @is_of(grid)

  var repainting = 0.0, whole = 0.0, entries = F64(@stamps.size)
  for at, band in @bands {
    fills = F64(@layers[at].size)
    effort = F64(band.area()) + effort_to_find * fills
    repainting += F64(@stamps.count(stamp => touches(band, stamp))) * effort
    whole += effort
    entries += fills
  }

  // If most of the stamps are dropped, each of the rest is tried on the whole grid.
  if @bands.size > 1 { repainting += F64(most_uncut(grid.extent)) * whole }
  repainting + F64(@stamps.size) * entries * effort_to_add
}

// The most stamps that a grid can have and still be one band.
fn most_uncut(extent: Extent) -> Int { max(few_stamps, few_cells / (extent.area() + 1)) }

fn bands_of(extent: Extent, stamp_count: Size) -> List<Rect> {
  claim never panics
  claim terminates
  claim are_bands_of(result, extent)

  var bands = List<Rect>(), top = 0
  if extent.width == 0 { return bands }
  is_cut = stamp_count > most_uncut(extent)
  rows = if is_cut { max(min_band_rows, band_cells / extent.width) } else { extent.height }
  while top < extent.height {
    invariant top == top_of(bands, bands.size) and bands.size <= top <= extent.height
    invariant every at, band in bands { is_band(band, extent) and band.y == top_of(bands, at) }
    decreases extent.height - top

    height = min(rows, extent.height - top)
    bands.push(Rect { x: 0, y: top, width: extent.width, height })
    top += height
  }

  bands
}

// Whether each band starts where the one before it ends, and together they have every cell.
spec fn are_bands_of(bands: [Rect], extent: Extent) -> Bool {
  (every at, band in bands { is_band(band, extent) and band.y == top_of(bands, at) })
    and top_of(bands, bands.size) == if extent.width == 0 { 0 } else { extent.height }
}

spec fn is_band(band: Rect, extent: Extent) -> Bool {
  extent.holds(band) and band.x == 0 and band.width == extent.width
}

spec fn top_of(bands: [Rect], at: Int) -> Int {
  if bands.get(at - 1) is some(above) { above.bottom() } else { 0 }
}

fn touches(band: Rect, stamp: Stamp) -> Bool {
  stamp.target.y < band.bottom() and band.y < stamp.target.bottom()
}

fn touching(band: Rect, stamps: [Stamp]) -> List<Stamp> {
  stamps.filter(stamp => touches(band, stamp))
}

proof fn touching_without(band: Rect, stamps: List<Stamp>, at: Int) {
  require 0 <= at < stamps.size, not touches(band, stamps[at])

  claim stamps.without(at).filter(stamp => touches(band, stamp))
    == stamps.filter(stamp => touches(band, stamp))
}

// Paints a band as if it were a grid of its own.
fn paint(grid: Grid, band: Rect, stamps: [Stamp]) -> List<Fill> {
  proved require can_paint(grid, stamps), is_band(band, grid.extent)
  proved require stamps.all(stamp => touches(band, stamp))

  claim never panics
  claim terminates
  claim paint_rows(result, grid, stamps, band.y, band.bottom())

  extent = Extent { width: band.width, height: band.height }
  tiles = grid.tiles[band.y * band.width..band.bottom() * band.width]
  stamped = stamps.map(stamp => {
    (top, bottom) = (max(stamp.target.y, band.y), min(stamp.target.bottom(), band.bottom()))
    Rect { ..stamp.target, y: top - band.y, height: bottom - top }
  })

  fills = find_fills(extent, tiles, stamped)
  lowered = fills.map(fill => Fill { ..fill, rect: Rect { ..fill.rect, y: band.y + fill.rect.y } })
  prove every cell in band.y * band.width..band.bottom() * band.width {
    painted(grid.extent, lowered, cell) == painted(extent, fills, cell - band.y * band.width)
  } by {
    painted_lower(grid.extent, extent, lowered, fills, band.y, cell)
  }

  lowered
}

// Fills that are moved down paint the same cells that much lower.
proof fn painted_lower(
  whole: Extent,
  part: Extent,
  lowered: [Fill],
  fills: [Fill],
  rows: Int,
  cell: Int,
) {
  require whole.width == part.width, 0 <= rows, rows * whole.width <= cell
  require lowered.size == fills.size
  require every at, fill in fills {
    lowered[at].rect.y == rows + fill.rect.y
      and fill == Fill { ..lowered[at], rect: Rect { ..lowered[at].rect, y: fill.rect.y } }
  }

  claim painted(whole, lowered, cell) == painted(part, fills, cell - rows * whole.width)

  last = fills.size - 1
  if last >= 0 {
    painted_lower(whole, part, lowered[..last], fills[..last], rows, cell)
  }
}

proof fn rows_join(
  upper: [Fill],
  lower: [Fill],
  grid: Grid,
  stamps: [Stamp],
  cut: Int,
  bottom: Int,
) {
  require 0 <= cut <= bottom
  require paint_rows(upper, grid, stamps, 0, cut), paint_rows(lower, grid, stamps, cut, bottom)

  claim paint_rows(upper + lower, grid, stamps, 0, bottom)

  prove every cell in 0..grid.tiles.size {
    painted(grid.extent, upper + lower, cell)
      == painted(grid.extent, if cell < cut * grid.extent.width { upper } else { lower }, cell)
  } by {
    painted_join(grid.extent, upper, lower, cut, cell)
  }
}

// Fills on one side of a cut don't change a cell on the other.
proof fn painted_join(extent: Extent, upper: [Fill], lower: [Fill], cut: Int, cell: Int) {
  require 0 <= cell
  require upper.all(fill => fill.rect.bottom() <= cut), lower.all(fill => cut <= fill.rect.y)

  claim painted(extent, upper + lower, cell)
    == painted(extent, if cell < cut * extent.width { upper } else { lower }, cell)

  decreases upper.size + lower.size

  if lower.size > 0 {
    painted_join(extent, upper, lower[..lower.size - 1], cut, cell)
  } else if upper.size > 0 {
    painted_join(extent, upper[..upper.size - 1], lower, cut, cell)
  }
}
