// Numbers as letters and digits, which no chat treats as markup.
//
// The letters a to z and A to Z are 0 to 51. Decimal digits before a letter add that many 52s, so
// "c" is 2 and "10c" is 522. A letter always ends a number, so numbers need nothing between them.

import ./refusal { Refusal }

pub const letter_count = 52

// Every number in a code fits with room to spare: the largest is a u32 with a few flags.
pub const max_number = 1 << 40

// The largest takes 11 digits and a letter.
pub const max_numeral_length = 12

pub type Number = Int where 0 <= it <= max_number
type Letter = Int where 0 <= it < letter_count

pub fn letter(value: Letter) -> u8 {
  u8(if value < 26 { 'a' + value } else { 'A' + value - 26 })
}

fn letter_value(byte: u8) -> Letter? {
  match byte {
    'a'..='z' => Int(byte) - 'a'
    'A'..='Z' => Int(byte) - 'A' + 26
    else => none
  }
}

pub spec fn numeral(number: Int) -> List<u8> {
  opaque

  claim result.size > 0 and is_alphanumeric(result)

  digits_of(number / letter_count) + [letter(max(number, 0) % letter_count)]
}

pub proof fn numeral_grows(low: Int, high: Int) {
  require low <= high

  claim numeral(low).size <= numeral(high).size

  digits_grow(low / letter_count, high / letter_count)
}

proof fn digits_grow(low: Int, high: Int) {
  require low <= high

  claim digits_of(low).size <= digits_of(high).size

  if low > 0 { digits_grow(low / 10, high / 10) }
}

spec fn digits_of(number: Int) -> List<u8> {
  claim every byte in result { '0' <= byte <= '9' }
  claim number < 0 or value_of(result) == number

  if number <= 0 { [] } else { digits_of(number / 10) + [u8('0' + number % 10)] }
}

spec fn value_of(digits: [u8]) -> Int {
  claim result >= 0

  last = digits.last() else return 0
  value_of(digits[..digits.size - 1]) * 10 + max(last - '0', 0)
}

proof fn value_grows(digits: [u8]) {
  claim every end in 0..=digits.size { value_of(digits[..end]) <= value_of(digits) }
}

pub spec fn is_alphanumeric(text: [u8]) -> Bool {
  every byte in text { byte is 'a'..='z' | 'A'..='Z' | '0'..='9' }
}

pub fn is_letter_or_digit(byte: u8) -> Bool { byte.is_letter() or byte.is_digit() }

pub fn write(edit out: List<u8>, number: Number) {
  claim out == old out + numeral(number)
  claim out.size <= old out.size + max_numeral_length by {
    digits_grow(number / letter_count, 99_999_999_999)
  }

  write_digits(edit out, number / letter_count)
  out.push(letter(number % letter_count))
}

// How many characters `write` would add.
pub fn length_of(number: Number) -> Size {
  claim result == numeral(number).size
  claim result <= max_numeral_length by { digits_grow(number / letter_count, 99_999_999_999) }

  // Most numbers are this small, but too mixed in size for the processor to predict a loop.
  if number < 100 * letter_count {
    return 1 + Int(number >= letter_count) + Int(number >= 10 * letter_count)
  }

  var length = 1, rest = number / letter_count
  while rest > 0 {
    invariant length + digits_of(rest).size == numeral(number).size

    length += 1
    rest /= 10
  }

  length
}

// Zero has no digits.
fn write_digits(edit out: List<u8>, number: Number) {
  claim out == old out + digits_of(number)

  start = out.size
  var rest = number
  while rest > 0 {
    invariant start <= out.size and out[..start] == old out
    invariant digits_of(rest) + out[start..] == digits_of(number)

    out.insert(start, u8('0' + rest % 10))
    rest /= 10
  }
}

pub const max_six_letters = letter_count.pow(6) - 1

// Where a number needs a fixed width, it's written in base 52, lowest letter first.
pub fn six_letters(number: Int) -> [u8; 6] {
  require 0 <= number <= max_six_letters

  claim is_alphanumeric(result)
  claim read_six_letters(result) == number

  var letters = [u8(0); 6], rest = number
  for edit place in letters {
    place = letter(rest % letter_count)
    rest /= letter_count
  }

  letters
}

pub fn read_six_letters(letters: [u8]) -> Int? {
  require letters.size == 6

  var number = 0
  for byte in reverse letters { number = number * letter_count + (try letter_value(byte)) }
  number
}

// Numbers 0, -1, 1, -2, 2… as 0, 1, 2, 3, 4…, so that a small step either way is short.
pub fn zigzag(step: Int) -> Number {
  require -max_number / 2 <= step <= max_number / 2

  claim unzigzag(result) == step

  if step < 0 { -2 * step - 1 } else { 2 * step }
}

pub fn unzigzag(number: Number) -> Int {
  if number % 2 == 0 { number / 2 } else { -(number / 2) - 1 }
}

pub data Reader { rest: [u8] }

pub fn Reader.number(edit self) -> Number fails Refusal {
  claim succeeds or fails :malformed
  claim if succeeds { @rest.size < old @rest.size }
  claim every number: Number {
    if (old @rest).starts_with(numeral(number)) {
      succeeds and result == number and old @rest == numeral(number) + @rest
    }
  }

  var digits: Number = 0
  for at, byte in @rest {
    invariant digits == value_of(@rest[..at])
    invariant every digit in @rest[..at] { '0' <= digit <= '9' }

    prove every number: Number {
      if @rest.starts_with(numeral(number)) {
        if byte is '0'..='9' {
          value_of(@rest[..at + 1]) <= number
        } else {
          byte == letter(number % letter_count) and digits == number / letter_count
        }
      }
    } by {
      spec high = digits_of(number / letter_count)
      value_grows(high)
      prove @rest[high.size] == letter(number % letter_count)
      prove at <= high.size
      prove @rest[..at] == high[..at]
    }

    if letter_value(byte) is some(value) {
      @rest = @rest[at + 1..]
      return Number.of(digits * letter_count + value) else fail :malformed
    }

    if byte is not '0'..='9' { fail :malformed }
    digits = Number.of(digits * 10 + Int(byte) - '0') else fail :malformed
  }

  fail :malformed
}

pub fn Reader.number_up_to(edit self, largest: Int) -> Number fails Refusal {
  claim succeeds or fails :malformed
  claim if succeeds { result <= largest and @rest.size < old @rest.size }
  claim every number: Number {
    if number <= largest and (old @rest).starts_with(numeral(number)) {
      succeeds and result == number and old @rest == numeral(number) + @rest
    }
  }

  number = @number()
  if number > largest { fail :malformed }
  number
}
