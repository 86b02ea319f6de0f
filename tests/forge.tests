// Codes that no encoder wrote, as a hostile friend could make them.

import /src/envelope
import /src/numerals

// Returns a code with a good checksum, whose body is these numbers.
pub fn forge(numbers: [Int]) -> List<u8> {
  var body = List<u8>()
  for number in numbers { numerals.write(edit body, number) }
  envelope.seal(body)
}
