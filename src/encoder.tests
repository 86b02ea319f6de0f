import ./building { Part }
import ./format
import ./stamp { Style }
import /tests/floor_plans { floor_plan }
import /tests/sketch { sketch }
import /tests/towns { town }

fn code_for(building: Building) -> List<u8> { format.write(plan_for(building)) }

fn styles_used(building: Building) -> List<Style> {
  format.read(code_for(building)).stamps.map(stamp => stamp.style)
}

test "a house that's the same in all four corners is two mirrors" {
  house = sketch([
    "####++####",
    "#ab_><_ba#",
    "#c^deed^c#",
    "#cvdeedvc#",
    "#ab_><_ba#",
    "####++####",
  ])

  expect styles_used(house) == [:left_right_mirror, :top_bottom_mirror]
}

test "a repeat that would only tie with rectangles isn't used" {
  // A repeat takes five characters here, and each part takes one.
  tie = sketch(["abcdeabcde"])
  expect not propose_stamps(Grid.of(tie)).is_empty()
  expect styles_used(tie).is_empty()
  expect styles_used(sketch(["abcdefabcdef"])) == [:repeat]
}

test "a plain slab is a rectangle, though it repeats and mirrors itself" {
  expect styles_used(sketch(["########", "########", "########", "########"])).is_empty()
}

test "a code would be longer without any one of its stamps, or without them all" (seed: u64) {
  building = town(seed)
  code = code_for(building)
  stamps = format.read(code).stamps
  draft = Draft.of(building)
  expect stamps.is_empty() or draft.measure(draft.painting_with([])) > code.size
  for stamp in stamps {
    expect draft.measure(draft.painting_with(stamps.filter(other => other != stamp))) > code.size
  }
}

// Without this, the tests on towns could pass by never meeting a stamp.
test "towns use every style of stamp" {
  var used = Set<Style>()
  for seed in 0..40 { used.extend(styles_used(town(u64(seed)))) }
  expect used == Set.of(Style.all)
}

test "a mirrored half is found in bare walls on empty ground" {
  walls = sketch([
    "######################",
    "#..#...#......#...#..#",
    "#..#...########...#..#",
    "########.#..#.########",
    "#....#...#..#...#....#",
    "#....#...#..#...#....#",
    "######################",
  ])

  expect styles_used(walls) == [:left_right_mirror]
}

test "a repeated street is found, though all of its rooms have the same corners" {
  var wall = "", rooms = ""
  for width in [2, 7, 4, 9, 3, 8, 5, 10, 6, 11] {
    wall.add("#".repeat(width + 1))
    rooms.add("#" + "_".repeat(width))
  }

  street = sketch([wall, rooms, rooms])
  longer = sketch([wall + wall, rooms + rooms, rooms + rooms])
  expect code_for(longer).size <= code_for(street).size + 10
}

type SecondHalf = left_empty | repeated | mirrored

// The plan, with a second half to the east of it or to the south.
fn doubled(plan: Building, is_eastward: Bool, second_half: SecondHalf) -> Building {
  width = if is_eastward { 2 * plan.width } else { plan.width }
  height = if is_eastward { plan.height } else { 2 * plan.height }
  cells: List<Part?> = List.filled_by(Int(width) * height, cell => {
    (x, y) = (cell % width, cell / width)
    if x < plan.width and y < plan.height { return plan.cells[y * plan.width + x] }
    match second_half {
      :left_empty => none
      :repeated => plan.cells[y % plan.height * plan.width + x % plan.width]
      :mirrored if is_eastward => plan.cells[y * plan.width + width - 1 - x]
      :mirrored => plan.cells[(height - 1 - y) * plan.width + x]
    }
  })

  Building { width, height, cells }
}

// A copy that's missed about doubles the code. One that's found adds a stamp, but it may also
// change what's chosen for the first half.
test "a half that repeats or mirrors a floor plan costs far less than the plan" (
  seed: u64,
  is_eastward: Bool,
  is_mirrored: Bool,
) {
  plan = floor_plan(seed)
  alone = code_for(doubled(plan, is_eastward, :left_empty))
  both = code_for(doubled(plan, is_eastward, if is_mirrored { :mirrored } else { :repeated }))
  expect both.size - alone.size <= alone.size / 2 + 10
}
