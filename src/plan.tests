import /tests/sketch { sketch, symbol }

fn palette_of(symbols: Str) -> Palette {
  Palette { parts: symbols.bytes.filter_map(byte => symbol(byte)) }
}

fn fill(x: Int, y: Int, width: Int, height: Int, tile: Tile) -> Fill {
  Fill { rect: Rect { x, y, width, height }, tile }
}

test "a later fill paints over an earlier one, and both count as work" {
  room = Plan {
    extent: Extent { width: 6, height: 3 },
    palette: palette_of("#+"),
    fills: [fill(0, 0, 5, 3, 1), fill(1, 1, 3, 1, empty), fill(2, 2, 1, 1, 2)],
  }

  expect room.expand() == sketch(["#####.", "#...#.", "##+##."])
  expect room.work() == 18 + 15 + 3 + 1
}

// A plan that paints each cell of a drawing, and then applies the stamps.
fn stamped(rows: [Str], symbols: Str, stamps: [Stamp]) -> Plan {
  var fills = List<Fill>()
  for y, row in rows {
    for x, byte in row.bytes {
      if symbols.bytes.find(byte) is some(at) { fills.push(fill(x, y, 1, 1, Tile(at + 1))) }
    }
  }

  extent = Extent { width: rows[0].size, height: rows.size }
  Plan { extent, palette: palette_of(symbols), fills, stamps }
}

fn from_corner(style: stamp.Style, x: Int, y: Int, width: Int, height: Int) -> Stamp {
  Stamp { style, target: Rect { x, y, width, height }, source_x: 0, source_y: 0 }
}

test "a repeat that overlaps its source goes on repeating, and counts as work" {
  plan = stamped(["#>....."], ">#", [from_corner(:repeat, 2, 0, 5, 1)])
  expect plan.expand() == sketch(["#>#>#>#"])
  expect plan.work() == 7 + 2 + 5
}

test "mirrors turn belts around, but not walls" {
  mirrors = [
    from_corner(:left_right_mirror, 3, 0, 2, 4),
    from_corner(:top_bottom_mirror, 0, 2, 2, 2),
  ]
  expect stamped(["#>...", "^....", ".....", "....."], "^>v<#", mirrors).expand()
    == sketch(["#>.<#", "^...^", "v...v", "#>.<#"])
}

test "stamps that copy each other don't loop" {
  there = Stamp { style: :repeat, target: Rect.of_cell(0, 0), source_x: 1, source_y: 0 }
  back = from_corner(:repeat, 1, 0, 1, 1)
  expect stamped(["#+"], "#+", [there, back]).expand() == sketch(["++"])
}
