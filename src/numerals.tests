fn written(numbers: [Number]) -> List<u8> {
  var out = List<u8>()
  for number in numbers { write(edit out, number) }
  out
}

test "numerals, worked by hand" {
  expect written([0, 25, 26, 51, 52, 519, 522]) == "azAZ1a9Z10c".bytes
  expect [0, -1, 1, -2].map(step => zigzag(step)) == [0, 1, 2, 3]
}

test "reading undoes writing" (numbers: List<Number>) {
  text = written(numbers)
  var reader = Reader { rest: text }
  for number in numbers { expect reader.number() == number }
  expect reader.rest.is_empty()
}

test "a numeral's length is known without writing it" {
  number = each(0, 51, 52, 519, 520, 5199, 5200, 51_999, 52_000, max_number)
  expect length_of(number) == written([number]).size
}

test "a numeral that's unfinished, huge or has a stray character is refused" {
  text = each("", "12", "1-a", "999999999999a", "99999999999999999999999999a")
  var reader = Reader { rest: text.bytes }
  expect reader.number() fails :malformed
}

test "a number may reach its bound, but not pass it" {
  var reader = Reader { rest: "cd".bytes }
  expect reader.number_up_to(2) == 2
  expect reader.number_up_to(2) fails :malformed
}
