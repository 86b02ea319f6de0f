// Keeps the fills that go with a choice of stamps, band by band, so that taking one stamp away
// repaints only the bands that it touches.

import ./band_fills { are_right_in_rows, can_paint, fills_around, find_band_fills, rows_join }
import ./bands {
  are_bands_of, bands_of, is_band, most_uncut, top_of, touches, touching, touching_without,
}
import ./geometry { Area, Rect }
import ./grid { Grid }
import ./lengths { fill_length, fills_length, size_is_of_text, size_up_to, sizes_join }
import ./numerals { length_of }
import ./plan { Fill }
import ./spelling { cell_after, fills_text }
import ./stamp { Stamp }

// A trial's effort is counted in cells painted. Each fill that it finds takes about as long as this
// many, and so does each stamp whose length it adds up.
const effort_per_fill = 128.0
const effort_per_stamp = 3.0

// A band's fills, and how long they'd be if no others came before them.
type Layer { fills: List<Fill>, length: Size }

// Each band has a layer. A trial shares the layers that it doesn't change.
pub type Painting {
  pub readonly stamps: List<Stamp>,
  bands: List<Rect>,
  layers: List<Frozen<Layer>>,
}

pub spec fn Painting.is_of(self, grid: Grid) -> Bool {
  can_paint(grid, @stamps)
    and @bands == bands_of(grid.extent, @stamps.size)
    and are_bands_of(@bands, grid.extent)
    and @layers.size == @bands.size
    and (every at, band in @bands { @layers[at].value.is_of(grid, band, @stamps) })
}

spec fn Layer.is_of(self, grid: Grid, band: Rect, stamps: [Stamp]) -> Bool {
  require can_paint(grid, stamps), is_band(band, grid.extent), stamps.size <= Size.max_items()

  @fills == find_band_fills(grid, band, touching(band, stamps))
    and are_right_in_rows(@fills, grid, stamps, band.y, band.bottom())
    and @length == size_up_to(@fills, @fills.size, grid.extent, grid.palette.parts.size)
    and @length <= 48 * @fills.size
}

fn Layer.of(grid: Grid, band: Rect, stamps: [Stamp]) -> Layer {
  proved require can_paint(grid, stamps), is_band(band, grid.extent)

  claim never panics
  claim terminates
  claim result.is_of(grid, band, stamps)

  fills = find_band_fills(grid, band, touching(band, stamps))
  Layer { length: fills_length(fills, grid.extent, u32(grid.palette.parts.size)), fills }
}

pub fn Painting.of(grid: Grid, take stamps: List<Stamp>) -> Painting {
  proved require can_paint(grid, stamps)

  claim never panics
  claim terminates
  claim result.is_of(grid) and result.stamps == stamps

  bands = bands_of(grid.extent, stamps.size)
  layers = bands.map(band => Frozen.of(Layer.of(grid, band, stamps)))
  Painting { stamps, bands, layers }
}

// Returns just what painting afresh would, if this stamp were taken away.
pub fn Painting.without(self, grid: Grid, at: Size) -> Painting {
  proved require @is_of(grid), at < @stamps.size

  claim never panics
  claim terminates
  claim result.is_of(grid) and result.stamps == @stamps.without(at)

  stamps = @stamps[..at] + @stamps[at + 1..]
  bands = bands_of(grid.extent, stamps.size)
  if bands != @bands { return Painting.of(grid, stamps) }

  var layers = List<Frozen<Layer>>()
  for position, band in bands {
    invariant layers.size == position
    invariant every done, layer in layers { layer.value.is_of(grid, bands[done], stamps) }

    if touches(band, @stamps[at]) {
      layers.push(Frozen.of(Layer.of(grid, band, stamps)))
    } else {
      proof touching_without(band, @stamps, at)
      layers.push(@layers[position])
    }
  }

  Painting { stamps, bands, layers }
}

pub fn Painting.fills(self, grid: Grid) -> List<Fill> {
  proved require @is_of(grid)

  claim never panics
  claim result == fills_around(grid, @stamps)
  claim are_right_in_rows(result, grid, @stamps, 0, grid.extent.height)

  var fills = List<Fill>()
  for at, layer in @layers {
    invariant fills
      == @bands[..at].flat_map(band => find_band_fills(grid, band, touching(band, @stamps)))
    invariant are_right_in_rows(fills, grid, @stamps, 0, top_of(@bands, at))

    proof rows_join(fills, layer.fills, grid, @stamps, @bands[at].y, @bands[at].bottom())
    fills.extend(layer.fills)
  }

  fills
}

// Returns how long the list of fills is in a code, without going through them.
pub fn Painting.length(self, grid: Grid) -> Size {
  proved require @is_of(grid)

  spec all = fills_around(grid, @stamps)

  claim never panics
  claim result == fills_text(all, grid.extent, grid.palette.parts.size).size
  claim all.size <= grid.tiles.size and result <= 12 + 96 * grid.tiles.size

  (extent, last_tile) = (grid.extent, u32(grid.palette.parts.size))
  var count = 0, length = 0, next_cell: Area = 0
  spec var above = List<Fill>()
  for at, layer in @layers {
    invariant above
      == @bands[..at].flat_map(band => find_band_fills(grid, band, touching(band, @stamps)))
    invariant count == above.size and next_cell == cell_after(above, count, extent)
    invariant length == size_up_to(above, count, extent, last_tile) and length <= 96 * count
    invariant count <= top_of(@bands, at) * extent.width
    invariant next_cell <= top_of(@bands, at) * extent.width

    if (layer.fills.first(), layer.fills.last()) is (some(first), some(last)) {
      proof sizes_join(above, layer.fills, layer.fills.size, extent, last_tile)
      length += layer.length
        - fill_length(first, 0, extent, last_tile)
        + fill_length(first, next_cell, extent, last_tile)
      count += layer.fills.size
      next_cell = extent.index(last.rect.x, last.rect.y) + 1
    }

    spec above = above + layer.fills
  }

  proof size_is_of_text(above, count, extent, last_tile)
  length_of(count) + length
}

// Returns about how long it takes to try the painting without each of its stamps in turn.
pub fn Painting.effort(self, grid: Grid) -> F64 {
  proved require @is_of(grid)

  var repainting = 0.0, whole = 0.0
  for at, band in @bands {
    effort = F64(band.area()) + effort_per_fill * F64(@layers[at].fills.size)
    repainting += F64(@stamps.count(stamp => touches(band, stamp))) * effort
    whole += effort
  }

  // If most of the stamps are dropped, each of the rest is tried on the whole grid.
  if @bands.size > 1 { repainting += F64(most_uncut(grid.extent)) * whole }
  repainting + effort_per_stamp * F64(@stamps.size) * F64(@stamps.size)
}
