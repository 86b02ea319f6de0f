// Paints the cells that stamps leave, so that taking one stamp away is quick to try.
//
// Where there are many stamps, the grid is cut into bands of rows, and each is painted by itself.
// Then a stamp changes only the fills of the bands that it touches. No rectangle can cross a cut,
// so a grid with few stamps is one band.

import ./fill_search { find_fills, max_coats }
import ./geometry { Area, Extent, Rect }
import ./grid { Grid }
import ./lengths { fill_length, fills_length, size_is_of_text, size_up_to, sizes_join }
import ./numerals { length_of }
import ./plan { Fill, painted }
import ./spelling { can_spell_fills, cell_after, fills_text }
import ./stamp { Stamp }

// Stamps are few if there are at most this many, or if painting the whole grid once for each of
// them would come to at most this many cells.
const few_stamps = 64
const few_cells = 1 << 22

const band_cells = 1 << 11
const min_band_rows = 8

// A trial's effort is counted in cells painted. Each fill that it finds takes about as long as this
// many, and so does each stamp whose length it adds up.
const effort_per_fill = 128.0
const effort_per_stamp = 3.0

// A band's fills, and how long they'd be if no others came before them.
type Layer { fills: List<Fill>, length: Size }

// Each band has a layer. A trial shares the layers that it doesn't change.
pub type Painting {
  pub readonly stamps: List<Stamp>,
  bands: List<Rect>,
  layers: List<Frozen<Layer>>,
}

pub spec fn can_paint(grid: Grid, stamps: [Stamp]) -> Bool {
  grid.is_sound() and stamps.all(stamp => grid.extent.holds(stamp.target))
}

pub spec fn Painting.is_of(self, grid: Grid) -> Bool {
  can_paint(grid, @stamps)
    and @bands == bands_of(grid.extent, @stamps.size)
    and are_bands_of(@bands, grid.extent)
    and @layers.size == @bands.size
    and (every at, band in @bands { @layers[at].value.is_of(grid, band, @stamps) })
}

spec fn Layer.is_of(self, grid: Grid, band: Rect, stamps: [Stamp]) -> Bool {
  require can_paint(grid, stamps), is_band(band, grid.extent), stamps.size <= Size.max_items()

  @fills == find_band_fills(grid, band, touching(band, stamps))
    and are_right_in_rows(@fills, grid, stamps, band.y, band.bottom())
    and @length == size_up_to(@fills, @fills.size, grid.extent, grid.palette.parts.size)
    and @length <= 48 * @fills.size
}

// The fills that the encoder draws around these stamps, whichever others it tried first.
pub spec fn fills_around(grid: Grid, stamps: [Stamp]) -> List<Fill> {
  require can_paint(grid, stamps), stamps.size <= Size.max_items()

  bands = bands_of(grid.extent, stamps.size)
  if not are_bands_of(bands, grid.extent) { return [] }
  bands.flat_map(band => find_band_fills(grid, band, touching(band, stamps)))
}

// Whether the fills stay within these rows, and get every cell there right that has no stamp.
pub spec fn are_right_in_rows(
  fills: [Fill],
  grid: Grid,
  stamps: [Stamp],
  top: Int,
  bottom: Int,
) -> Bool {
  width = grid.extent.width
  can_spell_fills(fills, grid.extent, grid.palette.parts.size)
    and (every fill in fills { top <= fill.rect.y and fill.rect.bottom() <= bottom })
    and fills.size <= bottom * width - top * width
    and fills.sum(fill => fill.rect.area()) <= max_coats * (bottom * width - top * width)
    and (every cell, tile in grid.tiles {
      if top * width <= cell < bottom * width {
        painted(grid.extent, fills, cell) == tile
          or stamps.any(stamp => grid.extent.is_inside(cell, stamp.target))
      }
    })
}

fn Layer.of(grid: Grid, band: Rect, stamps: [Stamp]) -> Layer {
  proved require can_paint(grid, stamps), is_band(band, grid.extent)

  claim never panics
  claim terminates
  claim result.is_of(grid, band, stamps)

  fills = find_band_fills(grid, band, touching(band, stamps))
  Layer { length: fills_length(fills, grid.extent, u32(grid.palette.parts.size)), fills }
}

pub fn Painting.of(grid: Grid, take stamps: List<Stamp>) -> Painting {
  proved require can_paint(grid, stamps)

  claim never panics
  claim terminates
  claim result.is_of(grid) and result.stamps == stamps

  bands = bands_of(grid.extent, stamps.size)
  layers = bands.map(band => Frozen.of(Layer.of(grid, band, stamps)))
  Painting { stamps, bands, layers }
}

// Returns just what painting afresh would, if this stamp were taken away.
pub fn Painting.without(self, grid: Grid, at: Size) -> Painting {
  proved require @is_of(grid), at < @stamps.size

  claim never panics
  claim terminates
  claim result.is_of(grid) and result.stamps == @stamps.without(at)

  stamps = @stamps[..at] + @stamps[at + 1..]
  bands = bands_of(grid.extent, stamps.size)
  if bands != @bands { return Painting.of(grid, stamps) }

  var layers = List<Frozen<Layer>>()
  for position, band in bands {
    invariant layers.size == position
    invariant every done, layer in layers { layer.value.is_of(grid, bands[done], stamps) }

    if touches(band, @stamps[at]) {
      layers.push(Frozen.of(Layer.of(grid, band, stamps)))
    } else {
      proof touching_without(band, @stamps, at)
      layers.push(@layers[position])
    }
  }

  Painting { stamps, bands, layers }
}

pub fn Painting.fills(self, grid: Grid) -> List<Fill> {
  proved require @is_of(grid)

  claim never panics
  claim result == fills_around(grid, @stamps)
  claim are_right_in_rows(result, grid, @stamps, 0, grid.extent.height)

  var fills = List<Fill>()
  for at, layer in @layers {
    invariant fills
      == @bands[..at].flat_map(band => find_band_fills(grid, band, touching(band, @stamps)))
    invariant are_right_in_rows(fills, grid, @stamps, 0, top_of(@bands, at))

    proof rows_join(fills, layer.fills, grid, @stamps, @bands[at].y, @bands[at].bottom())
    fills.extend(layer.fills)
  }

  fills
}

// Returns how long the list of fills is in a code, without going through them.
pub fn Painting.length(self, grid: Grid) -> Size {
  proved require @is_of(grid)

  spec all = fills_around(grid, @stamps)

  claim never panics
  claim result == fills_text(all, grid.extent, grid.palette.parts.size).size
  claim all.size <= grid.tiles.size and result <= 12 + 96 * grid.tiles.size

  (extent, last_tile) = (grid.extent, u32(grid.palette.parts.size))
  var count = 0, length = 0, next_cell: Area = 0
  spec var above = List<Fill>()
  for at, layer in @layers {
    invariant above
      == @bands[..at].flat_map(band => find_band_fills(grid, band, touching(band, @stamps)))
    invariant count == above.size and next_cell == cell_after(above, count, extent)
    invariant length == size_up_to(above, count, extent, last_tile) and length <= 96 * count
    invariant count <= top_of(@bands, at) * extent.width
    invariant next_cell <= top_of(@bands, at) * extent.width

    if (layer.fills.first(), layer.fills.last()) is (some(first), some(last)) {
      proof sizes_join(above, layer.fills, layer.fills.size, extent, last_tile)
      length += layer.length
        - fill_length(first, 0, extent, last_tile)
        + fill_length(first, next_cell, extent, last_tile)
      count += layer.fills.size
      next_cell = extent.index(last.rect.x, last.rect.y) + 1
    }

    spec above = above + layer.fills
  }

  proof size_is_of_text(above, count, extent, last_tile)
  length_of(count) + length
}

// Returns about how long it takes to try the painting without each of its stamps in turn.
pub fn Painting.effort(self, grid: Grid) -> F64 {
  proved require @is_of(grid)

  var repainting = 0.0, whole = 0.0
  for at, band in @bands {
    effort = F64(band.area()) + effort_per_fill * F64(@layers[at].fills.size)
    repainting += F64(@stamps.count(stamp => touches(band, stamp))) * effort
    whole += effort
  }

  // If most of the stamps are dropped, each of the rest is tried on the whole grid.
  if @bands.size > 1 { repainting += F64(most_uncut(grid.extent)) * whole }
  repainting + effort_per_stamp * F64(@stamps.size) * F64(@stamps.size)
}

// The most stamps that a grid can have and still be one band.
fn most_uncut(extent: Extent) -> Int { max(few_stamps, few_cells / (extent.area() + 1)) }

fn bands_of(extent: Extent, stamp_count: Size) -> List<Rect> {
  claim never panics
  claim terminates
  claim are_bands_of(result, extent)

  var bands = List<Rect>(), top = 0
  if extent.width == 0 { return bands }
  is_cut = stamp_count > most_uncut(extent)
  rows = if is_cut { max(min_band_rows, band_cells / extent.width) } else { extent.height }
  while top < extent.height {
    decreases extent.height - top

    height = min(rows, extent.height - top)
    bands.push(Rect { x: 0, y: top, width: extent.width, height })
    top += height
  }

  bands
}

// Whether each band starts where the one before it ends, and together they have every cell.
spec fn are_bands_of(bands: [Rect], extent: Extent) -> Bool {
  (every at, band in bands { is_band(band, extent) and band.y == top_of(bands, at) })
    and top_of(bands, bands.size) == if extent.width == 0 { 0 } else { extent.height }
}

spec fn is_band(band: Rect, extent: Extent) -> Bool {
  extent.holds(band) and band.x == 0 and band.width == extent.width
}

spec fn top_of(bands: [Rect], at: Int) -> Int {
  if bands.get(at - 1) is some(above) { above.bottom() } else { 0 }
}

fn touches(band: Rect, stamp: Stamp) -> Bool {
  stamp.target.y < band.bottom() and band.y < stamp.target.bottom()
}

fn touching(band: Rect, stamps: [Stamp]) -> List<Stamp> {
  stamps.filter(stamp => touches(band, stamp))
}

proof fn touching_without(band: Rect, stamps: List<Stamp>, at: Int) {
  require 0 <= at < stamps.size, not touches(band, stamps[at])

  claim stamps.without(at).filter(stamp => touches(band, stamp))
    == stamps.filter(stamp => touches(band, stamp))
}

// Paints a band as if it were a grid of its own.
fn find_band_fills(grid: Grid, band: Rect, stamps: [Stamp]) -> List<Fill> {
  proved require can_paint(grid, stamps), is_band(band, grid.extent)
  proved require stamps.all(stamp => touches(band, stamp))

  claim never panics
  claim terminates
  claim are_right_in_rows(result, grid, stamps, band.y, band.bottom())

  extent = Extent { width: band.width, height: band.height }
  tiles = grid.tiles[band.y * band.width..band.bottom() * band.width]
  stamped = stamps.map(stamp => {
    (top, bottom) = (max(stamp.target.y, band.y), min(stamp.target.bottom(), band.bottom()))
    Rect { ..stamp.target, y: top - band.y, height: bottom - top }
  })

  fills = find_fills(extent, tiles, stamped)
  lowered = fills.map(fill => Fill { ..fill, rect: Rect { ..fill.rect, y: band.y + fill.rect.y } })
  prove every cell in band.y * band.width..band.bottom() * band.width {
    painted(grid.extent, lowered, cell) == painted(extent, fills, cell - band.y * band.width)
  } by {
    painted_lower(grid.extent, extent, lowered, fills, band.y, cell)
  }

  lowered
}

// Fills that are moved down paint the same cells that much lower.
proof fn painted_lower(
  whole: Extent,
  part: Extent,
  lowered: [Fill],
  fills: [Fill],
  rows: Int,
  cell: Int,
) {
  require whole.width == part.width, 0 <= rows, rows * whole.width <= cell
  require lowered.size == fills.size
  require every at, fill in fills {
    lowered[at].rect.y == rows + fill.rect.y
      and fill == Fill { ..lowered[at], rect: Rect { ..lowered[at].rect, y: fill.rect.y } }
  }

  claim painted(whole, lowered, cell) == painted(part, fills, cell - rows * whole.width)

  last = fills.size - 1
  if last >= 0 {
    painted_lower(whole, part, lowered[..last], fills[..last], rows, cell)
  }
}

proof fn rows_join(
  upper: [Fill],
  lower: [Fill],
  grid: Grid,
  stamps: [Stamp],
  cut: Int,
  bottom: Int,
) {
  require 0 <= cut <= bottom
  require are_right_in_rows(upper, grid, stamps, 0, cut),
    are_right_in_rows(lower, grid, stamps, cut, bottom)

  claim are_right_in_rows(upper + lower, grid, stamps, 0, bottom)

  prove every cell in 0..grid.tiles.size {
    painted(grid.extent, upper + lower, cell)
      == painted(grid.extent, if cell < cut * grid.extent.width { upper } else { lower }, cell)
  } by {
    painted_join(grid.extent, upper, lower, cut, cell)
  }
}

// Fills on one side of a cut don't change a cell on the other.
proof fn painted_join(extent: Extent, upper: [Fill], lower: [Fill], cut: Int, cell: Int) {
  require 0 <= cell
  require upper.all(fill => fill.rect.bottom() <= cut), lower.all(fill => cut <= fill.rect.y)

  claim painted(extent, upper + lower, cell)
    == painted(extent, if cell < cut * extent.width { upper } else { lower }, cell)

  decreases upper.size + lower.size

  if lower.size > 0 {
    painted_join(extent, upper, lower[..lower.size - 1], cut, cell)
  } else if upper.size > 0 {
    painted_join(extent, upper[..upper.size - 1], lower, cut, cell)
  }
}
