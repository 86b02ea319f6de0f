// Cuts a grid into bands of rows, each of which is painted by itself.
//
// A stamp changes only the fills of the bands that it touches, so it's quick to try without one.
// But no rectangle can cross a cut, so a grid with few stamps is one band.

import ./geometry { Extent, Rect }
import ./stamp { Stamp }

// Stamps are few if there are at most this many, or if painting the whole grid once for each of
// them would come to at most this many cells.
pub const few_stamps = 64
const few_cells = 1 << 22

const band_cells = 1 << 11
const min_band_rows = 8

// The most stamps that a grid can have and still be one band.
pub fn most_uncut(extent: Extent) -> Int { max(few_stamps, few_cells / (extent.area() + 1)) }

pub fn bands_of(extent: Extent, stamp_count: Size) -> List<Rect> {
  claim never panics
  claim terminates
  claim are_bands_of(result, extent)

  var bands = List<Rect>(), top = 0
  if extent.width == 0 { return bands }
  is_cut = stamp_count > most_uncut(extent)
  rows = if is_cut { max(min_band_rows, band_cells / extent.width) } else { extent.height }
  while top < extent.height {
    decreases extent.height - top

    height = min(rows, extent.height - top)
    bands.push(Rect { x: 0, y: top, width: extent.width, height })
    top += height
  }

  bands
}

// Whether each band starts where the one before it ends, and together they have every cell.
pub spec fn are_bands_of(bands: [Rect], extent: Extent) -> Bool {
  (every at, band in bands { is_band(band, extent) and band.y == top_of(bands, at) })
    and top_of(bands, bands.size) == if extent.width == 0 { 0 } else { extent.height }
}

pub spec fn is_band(band: Rect, extent: Extent) -> Bool {
  extent.holds(band) and band.x == 0 and band.width == extent.width
}

pub spec fn top_of(bands: [Rect], at: Int) -> Int {
  if bands.get(at - 1) is some(above) { above.bottom() } else { 0 }
}

pub fn touches(band: Rect, stamp: Stamp) -> Bool {
  stamp.target.y < band.bottom() and band.y < stamp.target.bottom()
}

pub fn touching(band: Rect, stamps: [Stamp]) -> List<Stamp> {
  stamps.filter(stamp => touches(band, stamp))
}

pub proof fn touching_without(band: Rect, stamps: List<Stamp>, at: Int) {
  require 0 <= at < stamps.size, not touches(band, stamps[at])

  claim stamps.without(at).filter(stamp => touches(band, stamp))
    == stamps.filter(stamp => touches(band, stamp))
}
