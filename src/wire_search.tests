import ./geometry { Extent }
import ./palette { Palette }
import ./plan { Plan }
import ./wiring { unroll }
import ./format

fn code_size(wiring: [Link]) -> Int {
  format.write(Plan {
    extent: Extent { width: 1, height: 1 },
    palette: Palette { parts: [] },
    wiring,
  }).size
}

test "a line of poles is one wire and a repeat, once that's shorter" {
  hop = Hop { offset: 3, span: 3 }
  expect find_links([hop; 2]) == [:single(hop), :single(hop)]
  expect find_links([hop; 3]) == [:single(hop), :repeat(Run { distance: 1, count: 2 })]
  expect find_links([hop; 900]) == [:single(hop), :repeat(Run { distance: 1, count: 899 })]
}

test "a repeat that would only tie isn't used" {
  hop = Hop { offset: 3, span: 100 }  // This takes three characters, as a repeat does.
  expect find_links([hop; 2]) == [:single(hop), :single(hop)]
}

test "links restore their hops, and each repeat shortens the code" (choices: List<(Bool, Bool)>) {
  hops =
    choices.map(((is_far, is_long)) => Hop { offset: 100 * Int(is_far), span: -100 * Int(is_long) })
  links = find_links(hops)
  expect unroll(links) == hops

  var done = 0
  for at, link in links {
    singles = hops[done..done + link.wire_count()].map(hop => Link.single(hop))
    if link is :repeat(_) {
      expect code_size(links[..at] + singles + links[at + 1..]) > code_size(links)
    }

    done += link.wire_count()
  }
}
