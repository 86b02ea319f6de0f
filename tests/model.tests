// A slow decoder written from FORMAT.md, which calls none of the library's code. A round trip can't
// show a mistake that the encoder and the decoder share, but this can.

import random
import /blueprint { Limits, decode, encode }
import /src/building { Building, Facing, Part, Wire }
import ./forge { forged_code }
import ./sketch { wire }
import ./towns { town }

const alphabet = "abcdefghijklmnopqrstuvwxyzABCDEFGHIJKLMNOPQRSTUVWXYZ"
const no_limits = Limits { max_cells: Int.max_value(), max_work: Int.max_value() }

type Nonsense {}

type Model {
  numbers: List<Int>,
  width: Int = 0,
  height: Int = 0,
  tiles: List<Part?> = [none],
  cells: List<Part?> = [],
}

fn insist(condition: Bool) {
  if not condition { fail Nonsense {} }
}

fn signed(number: Int) -> Int {
  if number % 2 == 0 { number / 2 } else { -(number + 1) / 2 }
}

fn numbers_in(code: Str) -> List<Int> {
  var numbers = List<Int>(), digits = 0
  for byte in code.bytes[3..code.size - 6] {
    if alphabet.bytes.find(byte) is some(letter) {
      numbers.push(digits * 52 + letter)
      digits = 0
    } else {
      digits = digits * 10 + Int(byte) - '0'
    }
  }

  numbers
}

fn model_decode(numbers: [Int]) -> Building {
  var model = Model { numbers }
  model.width = model.next()
  model.height = model.next()
  model.cells = List<Part?>.filled(model.width * model.height, none)
  model.read_palette()
  model.read_fills()
  model.read_stamps()
  wires = model.read_wires()
  insist(model.numbers.is_empty())
  Building { width: u16(model.width), height: u16(model.height), cells: model.cells, wires }
}

fn Model.next(edit self) -> Int {
  insist(not @numbers.is_empty())
  @numbers.remove(0)
}

fn Model.insist_inside(self, x: Int, y: Int, width: Int, height: Int) {
  insist(0 <= x < x + width <= @width and 0 <= y < y + height <= @height)
}

fn Model.read_palette(edit self) {
  var key = -1
  count = @next()
  insist(count <= @cells.size)
  for _ in 0..count {
    key += 1 + @next()
    @tiles.push(Part { kind: u32(key / 4), facing: Facing.all[key % 4] })
  }
}

fn Model.read_fills(edit self) {
  var first = -1
  count = @next()
  for _ in 0..count {
    var tile = @next(), width = 1, height = 1
    first += 1
    if tile >= @tiles.size {
      placement = tile - (@tiles.size - 1)
      first += placement / 4
      if placement % 2 == 1 { width = @next() }
      if placement % 4 >= 2 { height = @next() }
      tile = @next()
    }

    insist(first < @cells.size and tile < @tiles.size)
    @insist_inside(first % @width, first / @width, width, height)
    for y in 0..height {
      for x in 0..width { @cells[first + y * @width + x] = @tiles[tile] }
    }
  }
}

fn Model.read_stamps(edit self) {
  var first = 0, copies = Map<Int, (Int, Int)>()
  count = @next()
  insist(count <= @cells.size)
  for _ in 0..count {
    placement = @next()
    style = placement % 3
    first += placement / 3
    (width, height) = (@next(), @next())
    left = signed(@next()) + first % @width
    top = signed(@next()) + first / @width
    @insist_inside(first % @width, first / @width, width, height)
    @insist_inside(left, top, width, height)
    for y in 0..height {
      for x in 0..width {
        column = left + if style == 1 { width - 1 - x } else { x }
        row = top + if style == 2 { height - 1 - y } else { y }
        copies[first + y * @width + x] = (row * @width + column, style)
      }
    }
  }

  for cell in 0..@cells.size {
    if copies.get(cell) is some((source, style)) { @cells[cell] = @image(@cells[source], style) }
  }
}

fn Model.image(self, cell: Part?, style: Int) -> Part? {
  part = try cell
  facings = [[0, 1, 2, 3], [0, 3, 2, 1], [2, 1, 0, 3]]
  turned: Part? = Part { ..part, facing: Facing.all[facings[style][Int(part.facing)]] }
  if @tiles.has(turned) { turned } else { cell }
}

fn Model.read_wires(edit self) -> List<Wire> {
  var steps = List<(Int, Int)>()
  count = @next()
  for _ in 0..count {
    (first, second) = (@next(), @next())
    if first > 0 {
      steps.push((signed(first - 1), signed(second)))
    } else {
      insist(1 <= second <= steps.size)
      repeats = @next()
      for _ in 0..repeats { steps.push(steps[steps.size - second]) }
    }
  }

  var wires = List<Wire>(), from = 0
  for (offset, span) in steps {
    from += offset
    to = from + span
    insist(@cells.get(from) is some(some(_)) and @cells.get(to) is some(some(_)))
    wires.push(wire(from % @width, from / @width, to % @width, to / @width))
  }

  wires
}

test "a code means what FORMAT.md says" (seed: u64) {
  building = town(seed)
  expect model_decode(numbers_in(encode(building))) == building
}

test "a tampered code with a good checksum is expanded or refused as FORMAT.md says" (seed: u64) {
  honest = numbers_in(encode(town(seed)))
  var rng = random.new(seed)
  for _ in 0..20 {
    var numbers = copy honest
    for _ in 0..=rng.below(2) {
      edit number = numbers[rng.below(honest.size)]
      number = if rng.below(2) == 0 { rng.below(60) } else { (number + rng.below(5) - 2).abs() }
    }

    expected = model_decode(numbers) catch _ {
      expect decode(forged_code(numbers), no_limits) fails :malformed
      continue
    }

    expect decode(forged_code(numbers), no_limits).building == expected
  }
}
