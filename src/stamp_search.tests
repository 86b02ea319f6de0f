import /tests/sketch { sketch }

fn best_stamp(rows: [Str]) -> Stamp? { propose_stamps(Grid.of(sketch(rows))).first() }

fn rect(x: Int, y: Int, width: Int, height: Int) -> Rect { Rect { x, y, width, height } }

test "a block is found again, wherever it is" {
  expect best_stamp([".ab.....", ".cd..ab.", ".....cd."])
    == Stamp { style: :repeat, target: rect(5, 1, 2, 2), source_x: 1, source_y: 0 }
}

test "a row of blocks is one repeat" {
  expect best_stamp(["abcabcabcabc", "defdefdefdef"])
    == Stamp { style: :repeat, target: rect(3, 0, 9, 2), source_x: 0, source_y: 0 }
}

test "a mirrored half is found, with or without a middle column" {
  middle = each("", "m")
  expect best_stamp(["ab>{middle}<ba", "cd^{middle}^dc"]) == Stamp {
    style: :left_right_mirror,
    target: rect(3 + middle.size, 0, 3, 2),
    source_x: 0,
    source_y: 0,
  }
}

test "a lower half that mirrors the upper is found" {
  expect best_stamp(["a^c", "d>e", "d>e", "avc"])
    == Stamp { style: :top_bottom_mirror, target: rect(0, 2, 3, 2), source_x: 0, source_y: 0 }
}

test "nothing is proposed where nothing repeats" {
  expect best_stamp(["abc", "def", "ghi"]) is none
}
