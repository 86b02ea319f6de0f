// Pastes that have more than a code in them.

import /blueprint { Limits, decode, gather, split }
import ./forge { checked }
import ./samples { barracks, roomy }

test "a good code isn't blamed for the text around it" {
  pasted = each(
    "{barracks}.",
    "{barracks}\u{a0}",
    "{barracks}\0",
    "{barracks}\u{b}",
    "`{barracks}`",
    "try {barracks}",
    "{barracks} {barracks}",
    "{barracks} BP1",
    "BP11260p1260paaaadPKXcj.",  // This code is over the cell limit.
    split(barracks, 64).join("\n"),
  )

  expect decode(pasted, roomy) fails :other_text
  expect split(pasted, 2000) fails :other_text
}

test "other text is refused as that, even if the whole paste passes its check" {
  pasted = checked(each("{barracks} x", "BP9bbqYcEGk x"))
  expect decode(pasted, roomy) fails :other_text
  expect split(pasted, 2000) fails :other_text
}

test "a paste with no intact word is damaged, or not a code" {
  pasted = each("{barracks}x", "{barracks[..107]}.", "{barracks[..50]} {barracks[50..]}")
  expect decode(pasted, roomy) fails :damaged
  expect split(pasted, 2000) fails :damaged
  expect decode("hello", roomy) fails :not_a_code
}

test "spaces and newlines aren't other text" {
  expect decode("\t{barracks}\n", roomy) == decode(barracks, roomy)
  expect decode("{split(barracks, 64)[0]}\n", roomy) fails :only_a_piece
}

test "a form feed isn't other text" {
  pasted = each("\u{c}{barracks}", "{barracks}\u{c}")
  expect decode(pasted, roomy) == decode(barracks, roomy)
  expect split(pasted, 2000) == [barracks]
}

test "the limits on work and on messages come before other text, and gathering allows it" {
  pasted = "{barracks}."
  expect decode(pasted, Limits { ..roomy, max_work: 108 }) fails :too_much_work
  expect split(pasted, 63) fails :limit_too_low
  expect gather(pasted, 109).entries == [:code(barracks)]
}
