// Sizes and rectangles. Cells are numbered in reading order: west to east, then north to south.

pub const max_side = 0xffff

// A coordinate or a length, in cells.
pub type Side = Int where 0 <= it <= max_side
pub type Area = Int where 0 <= it <= max_side * max_side

pub data Extent { width: Side, height: Side }
pub data Rect { x: Side, y: Side, width: Side, height: Side }

pub fn Extent.area(self) -> Area { @width * @height }

pub fn Extent.index(self, x: Int, y: Int) -> Area {
  require 0 <= x < @width, 0 <= y < @height

  claim result < @area()
  claim result % @width == x, result / @width == y

  y * @width + x
}

// Returns the x and y of the cell with this number.
pub fn Extent.locate(self, index: Int) -> (Side, Side) {
  require 0 <= index < @area()

  claim result.0 < @width, result.1 < @height
  claim result.0 == index % @width, result.1 == index / @width

  (index % @width, index / @width)
}

// Whether the rectangle has at least one cell, and none outside the grid.
pub fn Extent.holds(self, rect: Rect) -> Bool {
  rect.x < rect.right() <= @width and rect.y < rect.bottom() <= @height
}

pub spec fn Extent.is_inside(self, cell: Int, rect: Rect) -> Bool {
  @width > 0 and rect.x <= cell % @width < rect.right() and rect.y <= cell / @width < rect.bottom()
}

// Sets every cell of a rectangle, in a list that has an item for each cell of the grid.
pub fn Extent.fill<T: Plain>(self, edit cells: [T], rect: Rect, value: T) {
  require cells.size == @area(), @holds(rect)

  claim every cell in 0..cells.size {
    identical(cells[cell], if @is_inside(cell, rect) { value } else { (old cells)[cell] })
  }

  for y in rect.y..rect.bottom() {
    start = @index(rect.x, y)
    cells[start..start + rect.width].fill(value)
  }
}

pub fn Rect.area(self) -> Area { @width * @height }

// The first column and the first row past the rectangle.
pub fn Rect.right(self) -> Int { @x + @width }
pub fn Rect.bottom(self) -> Int { @y + @height }

// Whether the other rectangle has at least one cell, and none outside this one.
pub spec fn Rect.encloses(self, other: Rect) -> Bool {
  @x <= other.x < other.right() <= @right() and @y <= other.y < other.bottom() <= @bottom()
}

pub type Edge = left | top | right | bottom

// Returns the line of cells that lies along the outside of an edge, or none at the grid's border.
pub fn Extent.strip_beside(self, rect: Rect, edge: Edge) -> Rect? {
  match edge {
    :left if rect.x > 0 => Rect { ..rect, x: rect.x - 1, width: 1 }
    :top if rect.y > 0 => Rect { ..rect, y: rect.y - 1, height: 1 }
    :right if rect.right() < @width => Rect { ..rect, x: rect.right(), width: 1 }
    :bottom if rect.bottom() < @height => Rect { ..rect, y: rect.bottom(), height: 1 }
    else => none
  }
}

pub fn Rect.of_cell(x: Side, y: Side) -> Rect { Rect { x, y, width: 1, height: 1 } }

// Returns the smallest rectangle that holds both.
pub fn Rect.joined(self, other: Rect) -> Rect {
  x = min(@x, other.x)
  y = min(@y, other.y)
  Rect { x, y, width: max(@right(), other.right()) - x, height: max(@bottom(), other.bottom()) - y }
}
