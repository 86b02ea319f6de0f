import /tests/forge { forged_code }

test "a palette, each shape of fill, a mirror and wires, worked by hand" {
  plan = Plan {
    extent: Extent { width: 5, height: 4 },
    palette: Palette { parts: [Part { kind: 1, facing: :east }, Part { kind: 2, facing: :north }] },
    fills: [
      Fill { rect: Rect { x: 0, y: 0, width: 5, height: 4 }, tile: 2 },
      Fill { rect: Rect { x: 1, y: 0, width: 1, height: 1 }, tile: 1 },
      Fill { rect: Rect { x: 1, y: 1, width: 3, height: 1 }, tile: 0 },
      Fill { rect: Rect { x: 2, y: 1, width: 1, height: 2 }, tile: 1 },
      Fill { rect: Rect { x: 4, y: 3, width: 1, height: 1 }, tile: 0 },
    ],
    stamps: [
      Stamp {
        style: :left_right_mirror,
        target: Rect { x: 3, y: 1, width: 2, height: 3 },
        source_x: 0,
        source_y: 0,
      },
    ],
    wiring: [:single(Hop { offset: 7, span: -6 }), :repeat(Run { distance: 1, count: 1 })],
  }

  fills: List<Int> = [5] + [5, 5, 4, 2] + [1] + [19, 3, 0] + [4, 2, 1] + [46, 0]
  code = forged_code([5, 4] + [2, 5, 2] + fills + [1, 25, 2, 3, 5, 1] + [2, 15, 11, 0, 1, 1])
  expect write(plan) == code
  expect read(code) == plan
}

test "the largest kind fits in a palette, and a larger one is malformed" {
  expect read(forged_code([1, 1, 1, (4 << 32) - 1, 0, 0, 0])).palette.parts
    == [Part { kind: 0xffff_ffff, facing: :west }]
  expect read(forged_code([1, 1, 1, 4 << 32, 0, 0, 0])) fails :malformed
}

// Reads a code for a 2 by 2 grid with one kind of part, and this fill.
fn read_with_fill(numbers: [Int]) -> Plan { read(forged_code([2, 2, 1, 0, 1] + numbers + [0, 0])) }

test "a fill has to stay inside the grid and the palette" {
  expect read_with_fill([4, 2, 2, 1]).fills.size == 1

  expect read_with_fill([4, 3, 2, 1]) fails :malformed  // Too wide.
  expect read_with_fill([4, 2, 3, 1]) fails :malformed  // Too tall.
  expect read_with_fill([4, 0, 2, 1]) fails :malformed  // No cells.
  expect read_with_fill([4, 2, 2, 2]) fails :malformed  // No such tile.
  expect read_with_fill([17, 1]) fails :malformed       // Past the last cell.
}

// Reads a code for an empty 4 by 2 grid with this stamp.
fn read_with_stamp(numbers: [Int]) -> Plan { read(forged_code([4, 2, 0, 0, 1] + numbers + [0])) }

test "a stamp's target and source have to be inside the grid" {
  expect read_with_stamp([6, 2, 2, zigzag(-2), 0]).stamps.size == 1

  expect read_with_stamp([6, 3, 2, zigzag(-2), 0]) fails :malformed
  (across, down) = each((-3, 0), (1, 0), (-2, -1), (-2, 1))
  expect read_with_stamp([6, 2, 2, zigzag(across), zigzag(down)]) fails :malformed
}

test "a body has to hold just what its counts say" {
  expect read(forged_code([2, 2, 0, 0, 0, 0])).fills.is_empty()
  expect read(forged_code([2, 2, 0, 1 << 40])) fails :malformed
  expect read(forged_code([2, 2, 0, 0, 0, 0, 0])) fails :malformed
  expect read(forged_code([65_536, 1, 0, 0, 0, 0])) fails :malformed
}
