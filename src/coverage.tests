import /tests/sketch { slab }

// In a slab, any rectangle below the first row repeats the cells above it.
fn repeat_at(x: Int, y: Int, width: Int, height: Int) -> Stamp {
  Stamp { style: :repeat, target: Rect { x, y, width, height }, source_x: x, source_y: y - 1 }
}

test "stamps that overlap a little are left whole, and one that adds no cell is left out" {
  stamps: List<Stamp> = [repeat_at(0, 1, 6, 4), repeat_at(2, 2, 6, 6)]
  expect limit_overlap(slab(8, 8), stamps + [repeat_at(1, 2, 5, 2)]) == stamps
}

test "a stamp that overlaps too much is cut down to the cells that it adds" {
  wider_and_wider = List.filled_by(16, step => repeat_at(15 - step, 1, 2 * step + 2, 31))
  expect limit_overlap(slab(32, 32), wider_and_wider).last_items(2)
    == [repeat_at(31, 1, 1, 31), repeat_at(0, 1, 1, 31)]
}
