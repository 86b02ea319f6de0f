import ./src/building { Part, Wire }
import ./src/envelope
import ./src/numerals { zigzag }
import /tests/forge { checked, forged_code, forged_piece }
import /tests/samples { barracks, roomy }
import /tests/sketch { sketch, wire }
import /tests/towns { town }

// A grid of this size that's painted all over with belts, again and again.
fn repainted(width: Int, height: Int, coats: Int) -> List<u8> {
  var numbers: List<Int> = [width, height, 1, 4, coats]
  for coat in 0..coats { numbers.extend([4, width - coat, height, 1]) }
  forged_code(numbers + [0, 0])
}

test "decoding gives the grid and its parts list" {
  expect decode(repainted(3, 2, 1), roomy)
    == Decoded { building: sketch(["^^^", "^^^"]), parts: [PartCount { kind: 1, count: 6 }] }
}

test "a code is accepted exactly up to each limit" {
  code = repainted(3, 2, 2)
  work = code.size + 6 + 6 + 4
  expect decode(code, Limits { max_cells: 6, max_work: work }).building.cells.size == 6
  expect decode(code, Limits { max_cells: 5, max_work: work }) fails :too_many_cells
  expect decode(code, Limits { max_cells: 6, max_work: work - 1 }) fails :too_much_work
}

test "a code that's over both limits is refused for its cells, unless it's too long to read" {
  expect decode(barracks, Limits { max_cells: 286, max_work: 108 }) fails :too_many_cells
  expect decode(barracks, Limits { max_cells: 286, max_work: 107 }) fails :too_much_work
  expect decode(barracks, Limits { max_cells: 287, max_work: 857 }) fails :too_much_work
  expect decode(barracks, Limits { max_cells: 287, max_work: 858 }).building.cells.size == 287
}

test "a short code for a vast grid is refused" {
  expect decode(repainted(65_535, 65_535, 1), roomy) fails :too_many_cells
}

test "a code that paints a small grid over and over is refused" {
  expect decode(repainted(256, 256, 100), roomy) fails :too_much_work
}

test "a code that stamps a small grid over and over is refused" {
  var numbers: List<Int> = [256, 256, 0, 0, 100]
  for _ in 0..100 { numbers.extend([0, 256, 256, 0, 0]) }
  expect decode(forged_code(numbers + [0]), roomy) fails :too_much_work
}

test "a paste that's longer than the work limit isn't even read" {
  expect decode("see you at 8", Limits { ..roomy, max_work: 11 }) fails :too_much_work
  expect decode("see you at 8", Limits { ..roomy, max_work: 12 }) fails :not_a_code
}

test "a negative limit refuses everything" {
  limit = each(-1, Int.min_value())
  expect decode(repainted(1, 1, 0), Limits { ..roomy, max_cells: limit }) fails :too_many_cells
  expect decode(repainted(1, 1, 0), Limits { ..roomy, max_work: limit }) fails :too_much_work
}

test "any grid is restored" (cells: List<Part?>, width: u8) {
  height = if width == 0 { cells.size } else { cells.size / width }
  building = Building { width, height: u16(height), cells: cells[..height * width] }
  expect decode(encode(building), roomy).building == building
}

test "a town is restored from a code of letters and digits" (seed: u64) {
  building = town(seed)
  code = encode(building)
  expect code.bytes.all(byte => byte.is_letter() or byte.is_digit())

  // This is the bound that README.md gives.
  cells = building.cells.size
  limits = Limits { max_cells: cells, max_work: 11 * cells + building.wires.size + code.size }
  expect decode(code, limits).building == building
}

fn row_of(width: u16) -> Building {
  Building { width, height: 1, cells: List<Part?>.filled(width, Part { kind: 7, facing: :north }) }
}

test "a plain list wins a tie with a rectangle" {
  expect encode(row_of(3)) == "BP1dbbCdbbbaadflurh"
  expect decode("BP1dbbCbcdbaaAlhCFe", roomy).building == row_of(3)
  expect encode(row_of(4)) == "BP1ebbCbcebaarpCPOc"
}

test "the longest row and the longest column are restored" {
  (width, height) = each((65_535, 1), (1, 65_535))
  var cells = List<Part?>.filled(65_535, Part { kind: 0, facing: :south })
  cells[65_534] = Part { kind: 0xffff_ffff, facing: :west }
  building = Building { width: u16(width), height: u16(height), cells }
  expect decode(encode(building), roomy).building == building
}

test "a grid with too few or too many cells isn't encoded" {
  expect encode(Building { ..sketch(["##", "##"]), height: each(1, 3) }) fails :wrong_cell_count
}

test "wires keep their order and direction, even if they're doubled or loop back" {
  wires: List<Wire> = [wire(2, 1, 0, 0), wire(0, 0, 2, 1), wire(0, 0, 2, 1), wire(2, 0, 2, 0)]
  building = Building { ..sketch(["s.l", "..l"]), wires }
  expect decode(encode(building), roomy).building == building
}

test "a building with a loose wire isn't encoded" {
  loose = each(wire(0, 0, 1, 0), wire(3, 0, 0, 0), wire(0, 0, 0, 65_535))
  expect encode(Building { ..sketch(["s.l"]), wires: [wire(0, 0, 2, 0), loose] }) fails :loose_wire(
    1
  )
}

test "a code with a loose wire is malformed" {
  // There are three cells in a row, and the first two have parts.
  start = [3, 1, 1, 4, 2, 1, 1, 0]
  expect decode(forged_code(start + [1, 1, 2]), roomy).building.wires == [wire(0, 0, 1, 0)]

  span = each(-1, 2, 3, 1 << 39)
  expect decode(forged_code(start + [1, 1, zigzag(span)]), roomy) fails :malformed
}

// One part that's wired to itself, and then a repeat.
fn tangle(distance: Int, count: Int) -> List<u8> {
  forged_code([1, 1, 1, 4, 1, 1, 0] + [2, 1, 0, 0, distance, count])
}

test "repeated wires count as work" {
  code = tangle(1, 99)
  work = code.size + 1 + 1 + 100
  expect decode(code, Limits { ..roomy, max_work: work }).building.wires.size == 100
  expect decode(code, Limits { ..roomy, max_work: work - 1 }) fails :too_much_work
  expect decode(tangle(1, 1 << 40), roomy) fails :too_much_work
}

test "a repeat of wires that don't exist is malformed" {
  expect decode(tangle(each(0, 2), 1), roomy) fails :malformed
}

// A row of rooms, each with a switch that's wired to two lamps.
fn terrace(rooms: Int) -> Building {
  rows = ["######", "#l__l#", "#_s_>#", "###+##"].map(row => row.repeat(rooms))
  var building = sketch(rows.map(row => row[..]))
  for x in 0..6 * rooms by 6 {
    building.wires.extend([wire(x + 2, 2, x + 1, 1), wire(x + 2, 2, x + 4, 1)])
  }

  building
}

test "a hundred wired rooms take less than twice the code of one" {
  code = encode(terrace(100))
  expect code.size < 2 * encode(terrace(1)).size
  expect decode(code, roomy).building == terrace(100)
}

// Whether the paste is turned away for its envelope, and not for what its body happens to say.
fn is_noticed(pasted: [u8]) -> Bool {
  _ = decode(pasted, roomy) catch refusal { return refusal is :damaged | :not_a_code }
  false
}

test "a real code is refused after any one slip of the hand" {
  code = copy encode(terrace(each(1, 7))).bytes
  for at in 0..code.size {
    expect is_noticed(code[..at]) and is_noticed(code[at + 1..])
    expect is_noticed(code[..at] + code[at + 1..])
    expect is_noticed(code[..=at] + code[at..])

    for byte in 0..256 {
      var typo = copy code
      typo[at] = u8(byte)
      expect is_noticed(typo) == (typo != code)
    }

    for other in 0..at {
      var swapped = copy code
      swapped.swap(at, other)
      expect is_noticed(swapped) == (swapped != code)
    }
  }
}

test "a code that's cut short is refused even if its checksum happens to fit" (seed: u64) {
  code = encode(town(seed))
  body = paste.open(code)
  for end in 0..body.size {
    expect decode(envelope.seal(body[..end]), roomy) fails :malformed
  }
}

test "a piece is refused as a piece, and only if it's intact" {
  piece = forged_piece("BP1", 2, 1, "BP")
  expect decode(piece, roomy) fails :only_a_piece
  expect decode(concat([" ", piece, "\n"]), roomy) fails :only_a_piece
  expect decode(piece[..piece.size - 1], roomy) fails :damaged
  expect decode(piece, Limits { ..roomy, max_work: piece.size - 1 }) fails :too_much_work
  expect decode(checked("BP0"), roomy) fails :unknown_version
}
