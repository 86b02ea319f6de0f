// Wires as short steps from one to the next. Their order is kept, since a game may depend on it.

import ./building { Point, Wire }
import ./geometry { Area, Extent, max_side }
import ./numerals { Number }
import ./refusal { Refusal }

// The difference between two cells' numbers.
pub type Step = Int where -max_side * max_side <= it <= max_side * max_side

// A wire, by how far it starts from where the one before started, and how far it reaches.
pub data Hop { offset: Step, span: Step }

// `count` hops, each the same as the one that came `distance` hops before it.
pub data Run { distance: Number, count: Number }

// One entry in a code's list of wires.
pub type Link = single(Hop) | repeat(Run)

pub fn Link.wire_count(self) -> Number {
  match self {
    :single(_) => 1
    :repeat(run) => run.count
  }
}

pub fn unroll(links: [Link]) -> List<Hop> fails Refusal {
  claim succeeds or fails :malformed
  claim if succeeds { result.size == links.sum(link => link.wire_count()) }

  var hops = List<Hop>()
  for link in links {
    match link {
      :single(hop) => hops.push(hop)
      :repeat(run) => {
        if not (1 <= run.distance <= hops.size) { fail :malformed }
        for _ in 0..run.count { hops.push(hops[hops.size - run.distance]) }
      }
    }
  }

  hops
}

pub fn to_hops(wires: [Wire], extent: Extent) -> List<Hop> {
  var hops = List<Hop>(), previous: Area = 0
  for wire in wires {
    from = extent.index(wire.from.x, wire.from.y)
    hops.push(Hop { offset: from - previous, span: extent.index(wire.to.x, wire.to.y) - from })
    previous = from
  }

  hops
}

pub fn from_hops(hops: [Hop], extent: Extent) -> List<Wire> fails Refusal {
  claim succeeds or fails :malformed
  claim if succeeds { result.size == hops.size }

  var wires = List<Wire>(), previous: Area = 0
  for hop in hops {
    from = previous + hop.offset
    wires.push(Wire { from: point_at(from, extent), to: point_at(from + hop.span, extent) })
    previous = from
  }

  wires
}

fn point_at(cell: Int, extent: Extent) -> Point fails Refusal {
  claim succeeds == (0 <= cell < extent.area())

  if not (0 <= cell < extent.area()) { fail :malformed }
  (x, y) = extent.locate(cell)
  Point { x: u16(x), y: u16(y) }
}
