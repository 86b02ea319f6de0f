// A building as the game sees it: a grid of parts, and the wires between them.

pub type Facing = north | east | south | west

// `kind` is the game's own number for a sort of part. Any number will do, including 0.
pub data Part { kind: u32, facing: Facing }

// x counts east and y counts south, from 0 at the north-west corner.
pub data Point { x: u16, y: u16 }

pub data Wire { from: Point, to: Point }

pub data Building {
  width: u16,
  height: u16,
  // The cell at (x, y) is number y * width + x. An empty cell is none.
  cells: List<Part?>,
  wires: List<Wire> = [],
}

// One line of a parts list.
pub data PartCount { kind: u32, count: Int }

// Whether there's a cell for each place in the grid, and a part at both ends of each wire.
pub spec fn Building.is_sound(self) -> Bool {
  @cells.size == @width * @height and @wires.all(wire => @is_part(wire.from) and @is_part(wire.to))
}

pub spec fn Building.is_part(self, point: Point) -> Bool {
  point.x < @width and point.y < @height and @cells.get(point.y * @width + point.x) is some(some(_))
}

pub fn Building.has_part_at(self, point: Point) -> Bool {
  point.x < @width and @cells.get(Int(point.y) * @width + point.x) is some(some(_))
}

// Returns the position of the first wire that doesn't have a part at both ends.
pub fn Building.find_loose_wire(self) -> Int? {
  @wires.find_where(wire => not (@has_part_at(wire.from) and @has_part_at(wire.to)))
}

pub spec fn count_of(cells: [Part?], kind: u32) -> Int {
  cells.count(cell => cell is some(part) and part.kind == kind)
}

// Whether the list has a line with the right count for each kind in the cells, and no other lines.
pub spec fn is_parts_list(list: [PartCount], cells: [Part?]) -> Bool {
  (every line in list { line.count > 0 and line.count == count_of(cells, line.kind) })
    and (every kind: u32 {
      count_of(cells, kind) == 0 or list.any(line => line.kind == kind)
    })
    and (every i in 1..list.size { list[i - 1].kind < list[i].kind })
}

// Counts the parts of each kind, whichever way they face, from the lowest kind to the highest.
pub fn parts_list(cells: [Part?]) -> List<PartCount> {
  claim is_parts_list(result, cells)

  var counts = Map<u32, Int>()
  for at, cell in cells {
    invariant every kind: u32 { (counts.get(kind) else 0) == count_of(cells[..at], kind) }
    invariant every _, count in counts { 0 < count <= at }

    if cell is some(part) { counts.increment(part.kind) }
  }

  counts.keys().sorted().map(kind => PartCount { kind, count: counts.get(kind) else never })
}
