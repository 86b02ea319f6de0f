// Finds runs of wires that repeat earlier ones, as the wiring of repeated rooms does.

import ./lengths { link_length }
import ./numerals { numeral, numeral_grows }
import ./savings { needs_its_runs, singles }
import ./spelling { link_text, wiring_text }
import ./wiring { Hop, Link, Run, give_start_of, max_wires, unroll, wires_in }

// How many of a hop's latest appearances are tried as the start of a run.
const max_candidates = 16

pub fn find_links(hops: [Hop]) -> List<Link> {
  proved require hops.size <= max_wires

  claim result.size <= hops.size
  claim never panics
  claim terminates
  claim unroll(result) == hops and wires_in(result) == hops.size
  claim needs_its_runs(result, hops)

  var links = List<Link>(), seen_at = Map<Hop, List<Int>>(), at = 0
  while at < hops.size {
    invariant at == wires_in(links) and at <= hops.size and give_start_of(links, hops)
    invariant are_before(seen_at, at)
    invariant every position, link in links { is_short(link, hops, wires_in(links[..position])) }

    run = if seen_at.get(hops[at]) is some(starts) {
      longest_run(hops, at, starts.last_items(max_candidates))
    } else {
      none
    }

    link = shorter_link(hops[at..], run)
    for done in 0..link.wire_count() {
      invariant at == wires_in(links) + done and are_before(seen_at, at)

      seen_at.get_or_insert(hops[at], []).push(at)
      at += 1
    }

    links.push(link)
  }

  proof short_links_are_needed(links, hops)
  links
}

spec fn are_before(seen_at: Map<Hop, List<Int>>, at: Int) -> Bool {
  every _, starts in seen_at {
    every start in starts { 0 <= start < at }
  }
}

fn longest_run(hops: [Hop], at: Int, starts: [Int]) -> Run? {
  proved require 0 <= at < hops.size, every start in starts { 0 <= start < at }

  claim if result is some(run) { run.count > 0 and Link.repeat(run).gives(hops, at) }

  var best: Run? = none
  for start in reverse starts {
    invariant if best is some(run) { run.count > 0 and Link.repeat(run).gives(hops, at) }

    var count = 0
    while at + count < hops.size and hops[start + count] == hops[at + count] { count += 1 }
    if count > (best?.count else 0) { best = Run { distance: at - start, count } }
  }

  best
}

// Returns the run if it's shorter than spelling out the hops that it stands for, or else one hop.
fn shorter_link(hops: [Hop], offered: Run?) -> Link {
  proved require 0 < hops.size <= max_wires, (offered?.count else 0) <= hops.size

  claim never panics
  claim is_short(result, hops, 0)

  if offered is some(run) {
    spelled_out = hops[..run.count].sum(hop => link_length(:single(hop)))
    prove spelled_out == spelled_size(singles(hops[..run.count]))
    if link_length(:repeat(run)) < spelled_out { return :repeat(run) }
  }

  :single(hops[0])
}

spec fn spelled_size(links: [Link]) -> Int { links.sum(link => link_text(link).size) }

spec fn is_short(link: Link, hops: [Hop], start: Int) -> Bool {
  :repeat(run) = link else return true
  0 <= start
    and start + run.count <= hops.size
    and link_text(link).size < spelled_size(singles(hops[start..start + run.count]))
}

proof fn short_links_are_needed(links: [Link], hops: [Hop]) {
  require every at, link in links { is_short(link, hops, wires_in(links[..at])) }

  claim needs_its_runs(links, hops)

  prove every at, link in links {
    if link is :repeat(run) {
      start = wires_in(links[..at])
      wiring_text(links[..at] + singles(hops[start..start + run.count]) + links[at + 1..]).size
        > wiring_text(links).size
    }
  } by {
    first = wires_in(links[..at])
    longer_entries_lengthen(links, at, singles(hops[first..first + link.wire_count()]))
  }
}

// The list also starts with its number of entries, but that numeral can only grow.
proof fn longer_entries_lengthen(links: [Link], at: Int, others: [Link]) {
  require 0 <= at < links.size, link_text(links[at]).size < spelled_size(others)

  claim wiring_text(links[..at] + others + links[at + 1..]).size > wiring_text(links).size

  changed = links[..at] + others + links[at + 1..]
  numeral_grows(links.size, changed.size)
  wiring_size(changed)
}

proof fn wiring_size(links: [Link]) {
  claim wiring_text(links).size == numeral(links.size).size + spelled_size(links)
}
