import /tests/sketch { sketch, symbol }

fn palette_of(symbols: Str) -> Palette {
  Palette { parts: symbols.bytes.filter_map(byte => symbol(byte)) }
}

fn fill(x: Int, y: Int, width: Int, height: Int, tile: Tile) -> Fill {
  Fill { rect: Rect { x, y, width, height }, tile }
}

test "a later fill paints over an earlier one, and both count as work" {
  room = Plan {
    extent: Extent { width: 6, height: 3 },
    palette: palette_of("#+"),
    fills: [fill(0, 0, 5, 3, 1), fill(1, 1, 3, 1, empty), fill(2, 2, 1, 1, 2)],
  }

  expect room.expand() == sketch(["#####.", "#...#.", "##+##."])
  expect room.work() == 18 + 15 + 3 + 1
}
