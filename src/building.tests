fn part(kind: u32, facing: Facing = :north) -> Part? { Part { kind, facing } }

test "the parts list adds up the facings of a kind, and leaves out empty cells" {
  expect parts_list([part(9), none, part(0), part(9, :west)])
    == [PartCount { kind: 0, count: 1 }, PartCount { kind: 9, count: 2 }]
  expect parts_list([]).is_empty()
}

test "a wire is loose if either end is on an empty cell or off the grid" {
  corner = Point { x: 0, y: 0 }
  sound = Wire { from: corner, to: Point { x: 0, y: 1 } }
  var hut = Building { width: 2, height: 2, cells: [part(1), none, part(1), none], wires: [sound] }
  expect hut.find_loose_wire() is none

  // (2, 0) would be a part if it wrapped around to the next row.
  bad = each(Point { x: 1, y: 0 }, Point { x: 2, y: 0 }, Point { x: 0, y: 2 })
  hut.wires.push(each(Wire { from: corner, to: bad }, Wire { from: bad, to: corner }))
  expect hut.find_loose_wire() == 1
}
