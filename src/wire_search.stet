// Finds runs of wires that repeat earlier ones, as the wiring of repeated rooms does.

import ./format
import ./wiring { Hop, Link, Run, give_start_of, unroll, wires_in }

// How many of a hop's latest appearances are tried as the start of a run.
const max_candidates = 16

pub fn find_links(hops: [Hop]) -> List<Link> {
  claim unroll(result) == hops

  var links = List<Link>(), seen_at = Map<Hop, List<Int>>(), at = 0
  while at < hops.size {
    invariant at == wires_in(links) and at <= hops.size and give_start_of(links, hops)
    invariant are_before(seen_at, at)

    run = if seen_at.get(hops[at]) is some(starts) {
      longest_run(hops, at, starts.last_items(max_candidates))
    } else {
      none
    }

    link = shorter_link(hops[at..], run)
    for done in 0..link.wire_count() {
      invariant at == wires_in(links) + done and are_before(seen_at, at)

      seen_at.get_or_insert(hops[at], []).push(at)
      at += 1
    }

    links.push(link)
  }

  links
}

spec fn are_before(seen_at: Map<Hop, List<Int>>, at: Int) -> Bool {
  every _, starts in seen_at {
    every start in starts { 0 <= start < at }
  }
}

fn longest_run(hops: [Hop], at: Int, starts: [Int]) -> Run? {
  proved require 0 <= at < hops.size, every start in starts { 0 <= start < at }

  claim if result is some(run) { run.count > 0 and Link.repeat(run).gives(hops, at) }

  var best: Run? = none
  for start in reverse starts {
    invariant if best is some(run) { run.count > 0 and Link.repeat(run).gives(hops, at) }

    var count = 0
    while at + count < hops.size and hops[start + count] == hops[at + count] { count += 1 }
    if count > (best?.count else 0) { best = Run { distance: at - start, count } }
  }

  best
}

// Returns the run if it's shorter than spelling out the hops that it stands for, or else one hop.
fn shorter_link(hops: [Hop], offered: Run?) -> Link {
  if offered is some(run) {
    spelled_out = hops[..run.count].sum(hop => format.link_size(:single(hop)))
    if format.link_size(:repeat(run)) < spelled_out { return :repeat(run) }
  }

  :single(hops[0])
}
