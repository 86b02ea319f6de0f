// Numbers as letters and digits, which no chat treats as markup.
//
// The letters a to z and A to Z are 0 to 51. Decimal digits before a letter add that many 52s, so
// "c" is 2 and "10c" is 522. A letter always ends a number, so numbers need nothing between them.

import ./refusal { Refusal }

pub const letter_count = 52

// Every number in a code fits with room to spare: the largest is a u32 with a few flags.
pub const max_number = 1 << 40

pub type Number = Int where 0 <= it <= max_number
type Letter = Int where 0 <= it < letter_count

pub fn letter(value: Letter) -> u8 {
  u8(if value < 26 { 'a' + value } else { 'A' + value - 26 })
}

fn letter_value(byte: u8) -> Letter? {
  match byte {
    'a'..='z' => Int(byte) - 'a'
    'A'..='Z' => Int(byte) - 'A' + 26
    else => none
  }
}

pub fn write(edit out: List<u8>, number: Number) {
  write_digits(edit out, number / letter_count)
  out.push(letter(number % letter_count))
}

// Zero has no digits.
fn write_digits(edit out: List<u8>, number: Number) {
  if number == 0 { return }
  write_digits(edit out, number / 10)
  out.push(u8('0' + number % 10))
}

// Numbers 0, -1, 1, -2, 2… as 0, 1, 2, 3, 4…, so that a small step either way is short.
pub fn zigzag(step: Int) -> Number {
  require -max_number / 2 <= step <= max_number / 2

  claim unzigzag(result) == step

  if step < 0 { -2 * step - 1 } else { 2 * step }
}

pub fn unzigzag(number: Number) -> Int {
  if number % 2 == 0 { number / 2 } else { -(number / 2) - 1 }
}

pub data Reader { rest: [u8] }

pub fn Reader.number(edit self) -> Number fails Refusal {
  claim if succeeds { @rest.size < old @rest.size }

  var digits: Number = 0
  for at, byte in @rest {
    if letter_value(byte) is some(value) {
      @rest = @rest[at + 1..]
      return Number.of(digits * letter_count + value) else fail :malformed
    }

    if byte is not '0'..='9' { fail :malformed }
    digits = Number.of(digits * 10 + Int(byte) - '0') else fail :malformed
  }

  fail :malformed
}

pub fn Reader.number_up_to(edit self, largest: Int) -> Number fails Refusal {
  claim if succeeds { result <= largest and @rest.size < old @rest.size }

  number = @number()
  if number > largest { fail :malformed }
  number
}
