import /blueprint { decode, split }
import /src/pieces
import ./forge { checked }
import ./samples { barracks, factory_code, roomy }

test "a code that fits is one message, without the spaces around it" {
  expect barracks.size == 108
  expect split(each(barracks, " {barracks}\r\n"), each(108, Int.max_value())) == [barracks]
}

test "a code that doesn't fit is cut into pieces" {
  expect split(barracks, 107).size == 2
  expect split(barracks, 64).size == 4
  expect split("\t{barracks}\n", 64) == split(barracks, 64)

  code = factory_code()
  expect code.size == 4155
  expect split(code, 2000).size == 3
  expect split(code, 1000).size == 5
}

test "a limit under 64 is refused, even for a code that would fit" {
  code = each(barracks, "BP9bbqYcEGk")
  expect split(code, each(63, 32, 0, Int.min_value())) fails :limit_too_low
}

test "anything but an intact code is refused" {
  limit = each(64, 2000)
  expect split(barracks[..107] + "h", limit) fails :damaged
  expect split(split(barracks, 107)[each(0, 1)], limit) fails :only_a_piece
  expect split(each("", "hello", "BP"), limit) fails :not_a_code
  expect split("`{barracks}`", limit) fails :other_text
}

test "text that gathering couldn't find is refused, even with a right check" {
  expect split(checked("BP1two words"), 64) fails :damaged
  expect split(checked("BPMa"), 64) fails :not_a_code
}

test "a code of an unknown version can be split" {
  expect split("BP9bbqYcEGk", 64) == ["BP9bbqYcEGk"]
  expect split(checked("BP9" + "x".repeat(56)), 64).size == 3
}

test "decoding refuses each piece as a piece" {
  for message in split(factory_code(), each(2000, 1000)) {
    expect decode(message, roomy) fails :only_a_piece
  }
}

test "at every length and limit, the pieces are few, fit, and spell the code in order" {
  for size in 65..400 {
    code = checked("BP1" + barracks.repeat(4)[..size - 9])
    for limit in 64..size {
      messages = split(code, limit)
      expect (messages.size - 1) * (limit - 32) < size

      var joined = List<u8>()
      for at, message in messages {
        expect message.size <= limit and message.starts_with("BP0")
        piece = pieces.read(message) else panic("not a piece")
        expect piece.number == at + 1 and piece.set.count == messages.size
        joined.extend(piece.text)
      }

      expect joined == code.bytes
    }
  }
}
