// Remembers where small patterns were seen lately. It's a hash table that forgets its oldest
// entries, so a pattern that's everywhere costs no more to look up than one that's rare.

import ./stamp { Style }

const bucket_size = 16
const max_buckets = 1 << 16

// The cells around (x, y) would make the pattern with this fingerprint, if stamped in this style.
pub data Sighting { fingerprint: u32, x: u16, y: u16, style: Style }

type Bucket { slots: [Sighting?; bucket_size] = [none; bucket_size], next: u8 = 0 }
  where next < bucket_size

pub type Sightings { buckets: List<Bucket> }
  claim @buckets.size > 0

pub fn Sightings.new(expected: Size) -> Sightings {
  Sightings { buckets: List.filled(min(expected / 4 + 1, max_buckets), Bucket {}) }
}

pub fn Sightings.add(edit self, sighting: Sighting) {
  edit bucket = @buckets[sighting.fingerprint % @buckets.size]
  bucket.slots[bucket.next] = sighting
  bucket.next = (bucket.next + 1) % bucket_size
}

// Returns each fingerprint's sightings in turn, the newest first.
pub fn Sightings.of(self, fingerprints: [u32]) -> List<Sighting> {
  claim result.size <= bucket_size * fingerprints.size

  var found = List<Sighting>()
  for fingerprint in fingerprints {
    bucket = @buckets[fingerprint % @buckets.size]
    for turn in reverse 0..bucket_size {
      sighting = bucket.slots[(bucket.next + turn) % bucket_size] else break
      if sighting.fingerprint == fingerprint { found.push(sighting) }
    }
  }

  found
}
