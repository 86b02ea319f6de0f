// A stamp is a repeat or a mirror image: a rectangle that takes its cells from another rectangle.

import ./building { Facing, Part }
import ./geometry { Extent, Rect, Side }
import ./palette { Palette, Tile, empty }

pub type Style = repeat | left_right_mirror | top_bottom_mirror

pub data Stamp { style: Style, target: Rect, source_x: Side, source_y: Side }

// Whether both the target and the source are inside the grid.
pub fn Stamp.fits(self, extent: Extent) -> Bool {
  extent.holds(@target) and extent.holds(Rect { ..@target, x: @source_x, y: @source_y })
}

// Returns the cell that (x, y) is copied from. Outside the target, the same pattern carries on.
pub fn Stamp.source_of(self, x: Side, y: Side) -> (Int, Int) {
  column = if @style == :left_right_mirror { @target.right() - 1 - x } else { x - @target.x }
  row = if @style == :top_bottom_mirror { @target.bottom() - 1 - y } else { y - @target.y }
  (@source_x + column, @source_y + row)
}

// Returns the stamp that copies in the same way to another target.
pub fn Stamp.with_target(self, target: Rect) -> Stamp {
  first = @source_of(target.x, target.y)
  last = @source_of(target.right() - 1, target.bottom() - 1)
  Stamp { style: @style, target, source_x: min(first.0, last.0), source_y: min(first.1, last.1) }
}

table turned(style: Style, facing: Facing) -> Facing {
  :left_right_mirror | :east  => :west
  :left_right_mirror | :west  => :east
  :top_bottom_mirror | :north => :south
  :top_bottom_mirror | :south => :north
  _                  | _      => facing
}

// What a tile becomes in each style of stamp.
pub data Images { tiles: [Tile; 3] }

pub fn Images.under(self, style: Style) -> Tile { @tiles[Int(style)] }

// Returns the images of every tile, starting with the empty one.
//
// A part turns around only if the palette has it facing the other way. Games give walls and floors
// one fixed facing, and if those turned too, no half of a house would mirror the other.
pub fn images_of(palette: Palette) -> List<Images> {
  claim result.size == palette.parts.size + 1
  claim every images in result { images.tiles.all(tile => tile <= palette.parts.size) }

  var images: List<Images> = [Images { tiles: [empty; 3] }]
  for at, part in palette.parts {
    var tiles = [Tile(at + 1); 3]
    for style in Style.all {
      image = Part { ..part, facing: turned(style, part.facing) }
      if palette.tile_of(image) is some(tile) { tiles[Int(style)] = tile }
    }

    images.push(Images { tiles })
  }

  images
}
