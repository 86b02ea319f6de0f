// Keeps the fills that go with a choice of stamps, band by band, so that taking one stamp away
// repaints only the bands that it touches.

import ./band_fills { are_right_in_rows, can_paint, fills_around, find_band_fills, rows_join }
import ./bands { are_bands_of, bands_of, is_band, top_of, touches, touching, touching_without }
import ./geometry { Rect }
import ./grid { Grid }
import ./lengths { MeasuredFills, joined, joined_length, max_joined_length }
import ./plan { Fill }
import ./spelling { fills_text }
import ./stamp { Stamp }

// Each band has a layer of fills. A trial shares the layers that it doesn't change.
pub type Painting {
  pub readonly stamps: List<Stamp>,
  pub readonly bands: List<Rect>,
  pub readonly layers: List<Frozen<MeasuredFills>>,
}

pub spec fn Painting.is_of(self, grid: Grid) -> Bool {
  can_paint(grid, @stamps)
    and @bands == bands_of(grid.extent, @stamps.size)
    and are_bands_of(@bands, grid.extent)
    and @layers.size == @bands.size
    and (every at, band in @bands { is_layer_of(@layers[at].value, grid, band, @stamps) })
}

spec fn is_layer_of(layer: MeasuredFills, grid: Grid, band: Rect, stamps: [Stamp]) -> Bool {
  require can_paint(grid, stamps), is_band(band, grid.extent), stamps.size <= Size.max_items()

  layer.fills == find_band_fills(grid, band, touching(band, stamps))
    and are_right_in_rows(layer.fills, grid, stamps, band.y, band.bottom())
    and layer.is_right(grid.extent, grid.palette.parts.size)
}

fn layer_of(grid: Grid, band: Rect, stamps: [Stamp]) -> MeasuredFills {
  proved require can_paint(grid, stamps), is_band(band, grid.extent)

  claim never panics
  claim terminates
  claim is_layer_of(result, grid, band, stamps)

  fills = find_band_fills(grid, band, touching(band, stamps))
  MeasuredFills.of(fills, grid.extent, u32(grid.palette.parts.size))
}

pub fn Painting.of(grid: Grid, take stamps: List<Stamp>) -> Painting {
  proved require can_paint(grid, stamps)

  claim never panics
  claim terminates
  claim result.is_of(grid) and result.stamps == stamps

  bands = bands_of(grid.extent, stamps.size)
  layers = bands.map(band => Frozen.of(layer_of(grid, band, stamps)))
  Painting { stamps, bands, layers }
}

// Returns just what painting afresh would, if this stamp were taken away.
pub fn Painting.without(self, grid: Grid, at: Size) -> Painting {
  proved require @is_of(grid), at < @stamps.size

  claim never panics
  claim terminates
  claim result.is_of(grid) and result.stamps == @stamps.without(at)

  stamps = @stamps[..at] + @stamps[at + 1..]
  bands = bands_of(grid.extent, stamps.size)
  if bands != @bands { return Painting.of(grid, stamps) }

  var layers = List<Frozen<MeasuredFills>>()
  for position, band in bands {
    invariant layers.size == position
    invariant every done, layer in layers { is_layer_of(layer.value, grid, bands[done], stamps) }

    if touches(band, @stamps[at]) {
      layers.push(Frozen.of(layer_of(grid, band, stamps)))
    } else {
      proof touching_without(band, @stamps, at)
      layers.push(@layers[position])
    }
  }

  Painting { stamps, bands, layers }
}

pub fn Painting.fills(self, grid: Grid) -> List<Fill> {
  proved require @is_of(grid)

  claim never panics
  claim result == fills_around(grid, @stamps)
  claim are_right_in_rows(result, grid, @stamps, 0, grid.extent.height)

  var fills = List<Fill>()
  for at, layer in @layers {
    invariant fills == joined(@layers[..at])

    fills.extend(layer.fills)
  }

  proof layers_join(self, grid, @layers.size)
  fills
}

// Returns how long the list of fills is in a code.
pub fn Painting.length(self, grid: Grid) -> Size {
  proved require @is_of(grid)

  spec all = fills_around(grid, @stamps)

  claim never panics
  claim result == fills_text(all, grid.extent, grid.palette.parts.size).size
  claim all.size <= grid.tiles.size and result <= max_joined_length(grid.tiles.size)

  proof layers_join(self, grid, @layers.size)
  joined_length(@layers, grid.extent, u32(grid.palette.parts.size))
}

// The first `count` layers together are the fills of the first `count` bands.
proof fn layers_join(painting: Painting, grid: Grid, count: Int) {
  require painting.is_of(grid), 0 <= count <= painting.layers.size

  spec (stamps, bands, above) = (painting.stamps, painting.bands, joined(painting.layers[..count]))

  claim above
    == bands[..count].flat_map(band => find_band_fills(grid, band, touching(band, stamps)))
  claim are_right_in_rows(above, grid, stamps, 0, top_of(bands, count))

  if count > 0 {
    last = count - 1
    layers_join(painting, grid, last)
    upper = joined(painting.layers[..last])
    rows_join(upper, painting.layers[last].fills, grid, stamps, bands[last].y, bands[last].bottom())
  }
}
