import ./stamp { Style }
import /tests/sketch { sketch }
import /tests/towns { town }

fn code_for(building: Building) -> List<u8> { format.write(plan_for(building)) }

fn styles_used(building: Building) -> List<Style> {
  format.read(code_for(building)).stamps.map(stamp => stamp.style)
}

test "a house that's the same in all four corners is two mirrors" {
  house = sketch([
    "####++####",
    "#ab_><_ba#",
    "#c^deed^c#",
    "#cvdeedvc#",
    "#ab_><_ba#",
    "####++####",
  ])

  expect styles_used(house) == [:left_right_mirror, :top_bottom_mirror]
}

test "a repeat that would only tie with rectangles isn't used" {
  // A repeat takes five characters here, and each part takes one.
  tie = sketch(["abcdeabcde"])
  expect not propose_stamps(Grid.of(tie)).is_empty()
  expect styles_used(tie).is_empty()
  expect styles_used(sketch(["abcdefabcdef"])) == [:repeat]
}

test "a plain slab is a rectangle, though it repeats and mirrors itself" {
  expect styles_used(sketch(["########", "########", "########", "########"])).is_empty()
}

test "a code would be longer without any one of its stamps, or without them all" (seed: u64) {
  building = town(seed)
  code = code_for(building)
  stamps = format.read(code).stamps
  draft = Draft.of(building)
  expect stamps.is_empty() or draft.measure([]) > code.size
  for stamp in stamps {
    expect draft.measure(stamps.filter(other => other != stamp)) > code.size
  }
}

// Without this, the tests on towns could pass by never meeting a stamp.
test "towns use every style of stamp" {
  var used = Set<Style>()
  for seed in 0..40 { used.extend(styles_used(town(u64(seed)))) }
  expect used == Set.of(Style.all)
}

test "a mirrored half is found in bare walls on empty ground" {
  walls = sketch([
    "######################",
    "#..#...#......#...#..#",
    "#..#...########...#..#",
    "########.#..#.########",
    "#....#...#..#...#....#",
    "#....#...#..#...#....#",
    "######################",
  ])

  expect styles_used(walls) == [:left_right_mirror]
}

test "a repeated street is found, though all of its rooms have the same corners" {
  var wall = "", rooms = ""
  for width in [2, 7, 4, 9, 3, 8, 5, 10, 6, 11] {
    wall.add("#".repeat(width + 1))
    rooms.add("#" + "_".repeat(width))
  }

  street = sketch([wall, rooms, rooms])
  longer = sketch([wall + wall, rooms + rooms, rooms + rooms])
  expect code_for(longer).size <= code_for(street).size + 10
}
