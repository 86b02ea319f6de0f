import ./bands { few_stamps }
import ./lengths { fills_length }
import ./numerals { length_of }
import /tests/sketch { slab }

fn specks(count: Int) -> List<Stamp> {
  List.filled_by(count, at => {
    Stamp { style: :repeat, target: Rect.of_cell(9, 1 + 3 * at), source_x: 9, source_y: 3 * at }
  })
}

test "a slab is one rectangle under few stamps, and one for each band under many" {
  grid = slab(256, 256)
  expect Painting.of(grid, specks(few_stamps)).fills(grid).size == 1
  expect Painting.of(grid, specks(few_stamps + 1)).fills(grid).map(fill => fill.rect)
    == List.filled_by(32, band => Rect { x: 0, y: 8 * band, width: 256, height: 8 })
}

test "a painting's length is that of its fills, even if a band has none" {
  grid = slab(256, 256)
  across = Rect { x: 0, y: 200, width: 256, height: 40 }
  stamps = specks(few_stamps) + [Stamp { style: :repeat, target: across, source_x: 0, source_y: 0 }]
  painting = Painting.of(grid, stamps)
  fills = painting.fills(grid)
  expect painting.length(grid) == length_of(fills.size) + fills_length(fills, grid.extent, 1)
}

test "taking a stamp away is the same as painting afresh, even if that leaves few" {
  grid = slab(256, 256)
  var stamps = specks(few_stamps + each(0, 1))

  // This one hides the corners of a few bands, so it changes their fills.
  corner = Rect { x: 0, y: 10, width: 5, height: 30 }
  stamps.push(Stamp { style: :repeat, target: corner, source_x: 0, source_y: 9 })
  expect Painting.of(grid, stamps).without(grid, stamps.size - 1).fills(grid)
    == Painting.of(grid, stamps[..stamps.size - 1]).fills(grid)
}
