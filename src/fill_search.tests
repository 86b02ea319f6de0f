import ./building { Building, Part }
import ./grid { Grid }
import /tests/sketch { sketch }

fn rects(rows: [Str]) -> List<(Int, Int, Int, Int)> {
  grid = Grid.of(sketch(rows))
  find_fills(grid.extent, grid.tiles, [])
    .map(fill => (Int(fill.rect.x), Int(fill.rect.y), Int(fill.rect.width), Int(fill.rect.height)))
}

test "empty ground takes no fills, and a slab takes one" {
  expect rects(["...", "..."]).is_empty()
  expect rects(["....", ".###", ".###"]) == [(1, 1, 3, 2)]
}

test "a furnished room is wall, floor and then furniture" {
  expect rects([
    "##+###",
    "#____#",
    "#_b__#",
    "#____#",
    "######",
  ]) == [(0, 0, 6, 5), (2, 0, 1, 1), (1, 1, 4, 3), (2, 2, 1, 1)]
}

test "walls inside walls aren't painted without end" {
  side = 64
  cells: List<Part?> = List.filled_by(side * side, cell => {
    (x, y) = (cell % side, cell / side)
    some(Part { kind: u32(min(min(x, y), side - 1 - max(x, y))), facing: :north })
  })

  grid = Grid.of(Building { width: u16(side), height: u16(side), cells })
  fills = find_fills(grid.extent, grid.tiles, [])
  expect fills.sum(fill => Int(fill.rect.area())) <= max_coats * side * side
}
