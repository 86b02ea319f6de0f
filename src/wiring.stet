// Wires as short steps from one to the next. Their order is kept, since a game may depend on it.

import ./building { Point, Wire }
import ./geometry { Area, Extent, max_side }
import ./numerals { Number }
import ./refusal { Refusal }

// The encoder keeps a Map of the wires that it has seen, and this is as many as a Map holds.
pub const max_wires = 0xffff_ffff

// The difference between two cells' numbers.
pub type Step = Int where -max_side * max_side <= it <= max_side * max_side

// A wire, by how far it starts from where the one before started, and how far it reaches.
pub data Hop { offset: Step, span: Step }

// `count` hops, each the same as the one that came `distance` hops before it.
pub data Run { distance: Number, count: Number }

// One entry in a code's list of wires.
pub type Link = single(Hop) | repeat(Run)

pub fn Link.wire_count(self) -> Number {
  match self {
    :single(_) => 1
    :repeat(run) => run.count
  }
}

pub spec fn wires_in(links: [Link]) -> Int { links.sum(link => link.wire_count()) }

// Whether the link gives the hops that begin at `start`.
pub spec fn Link.gives(self, hops: [Hop], start: Int) -> Bool {
  match self {
    :single(hop) => hops.get(start) == hop
    :repeat(run) => 1 <= run.distance <= start
      and start + run.count <= hops.size
      and (every at in start..start + run.count { hops[at] == hops[at - run.distance] })
  }
}

// Whether the links give these hops, or the first few of them.
pub spec fn give_start_of(links: [Link], hops: [Hop]) -> Bool {
  every at, link in links { link.gives(hops, wires_in(links[..at])) }
}

pub fn unroll(links: [Link]) -> List<Hop> fails Refusal {
  claim succeeds or fails :malformed
  claim if succeeds { result.size == links.sum(link => link.wire_count()) }
  claim every wanted: List<Hop> {
    if give_start_of(links, wanted) { succeeds and result.is_prefix_of(wanted) }
  }

  var hops = List<Hop>()
  for at, link in links {
    invariant hops.size == wires_in(links[..at])
    invariant every wanted: List<Hop> {
      if give_start_of(links, wanted) { hops.is_prefix_of(wanted) }
    }

    match link {
      :single(hop) => hops.push(hop)
      :repeat(run) => {
        if not (1 <= run.distance <= hops.size) { fail :malformed }
        for done in 0..run.count {
          invariant hops.size == wires_in(links[..at]) + done
          invariant every wanted: List<Hop> {
            if give_start_of(links, wanted) { hops.is_prefix_of(wanted) }
          }

          hops.push(hops[hops.size - run.distance])
        }
      }
    }
  }

  hops
}

spec fn cell_of(point: Point, extent: Extent) -> Int { point.y * extent.width + point.x }

// The cell where the last of the first `count` wires starts.
spec fn last_start(wires: [Wire], count: Int, extent: Extent) -> Int {
  if wires.get(count - 1) is some(wire) { cell_of(wire.from, extent) } else { 0 }
}

pub spec fn is_on_grid(wire: Wire, extent: Extent) -> Bool {
  max(wire.from.x, wire.to.x) < extent.width and max(wire.from.y, wire.to.y) < extent.height
}

spec fn are_hops_of(hops: [Hop], wires: [Wire], extent: Extent) -> Bool {
  hops.size == wires.size
    and (every at, wire in wires {
      is_on_grid(wire, extent)
        and last_start(wires, at, extent) + hops[at].offset == cell_of(wire.from, extent)
        and cell_of(wire.from, extent) + hops[at].span == cell_of(wire.to, extent)
    })
}

pub fn to_hops(wires: [Wire], extent: Extent) -> List<Hop> {
  proved require wires.all(wire => is_on_grid(wire, extent))

  claim never panics
  claim from_hops(result, extent) == wires

  var hops = List<Hop>(), previous: Area = 0
  for at, wire in wires {
    invariant are_hops_of(hops, wires[..at], extent) and previous == last_start(wires, at, extent)

    from = extent.index(wire.from.x, wire.from.y)
    hops.push(Hop { offset: from - previous, span: extent.index(wire.to.x, wire.to.y) - from })
    previous = from
  }

  hops
}

pub fn from_hops(hops: [Hop], extent: Extent) -> List<Wire> fails Refusal {
  claim succeeds or fails :malformed
  claim if succeeds { result.size == hops.size }
  claim every wanted: List<Wire> {
    if are_hops_of(hops, wanted, extent) { succeeds and result == wanted }
  }

  var wires = List<Wire>(), previous: Area = 0
  for at, hop in hops {
    invariant every wanted: List<Wire> {
      if are_hops_of(hops, wanted, extent) {
        wires == wanted[..at] and previous == last_start(wanted, at, extent)
      }
    }

    from = previous + hop.offset
    wires.push(Wire { from: point_at(from, extent), to: point_at(from + hop.span, extent) })
    previous = from
  }

  wires
}

fn point_at(cell: Int, extent: Extent) -> Point fails Refusal {
  claim succeeds == (0 <= cell < extent.area())
  claim every point: Point {
    if point.x < extent.width and point.y < extent.height and cell_of(point, extent) == cell {
      succeeds and result == point
    }
  }

  if not (0 <= cell < extent.area()) { fail :malformed }
  (x, y) = extent.locate(cell)
  Point { x: u16(x), y: u16(y) }
}
