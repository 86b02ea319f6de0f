// Proposes repeats and mirrors for a grid. The encoder decides which of them are worth having.
//
// Fills start at corners, so corners are what a stamp can save. At each corner that no stamp covers
// yet, the search looks up where it has seen the same surroundings, as they are or mirrored. It
// grows each of those matches as far as it goes, and proposes the one with the most new corners.
//
// Every cell of a stamp matches a source that comes earlier in reading order, so any choice among
// the stamps restores the grid.

import ./coverage { limit_overlap, max_coverage }
import ./geometry { Edge, Extent, Rect, Side, max_side }
import ./grid { Grid }
import ./palette { Tile, empty }
import ./sightings { Sighting, Sightings }
import ./stamp { Images, Stamp, Style, images_of }

// A stamp takes about as many characters as this many fills.
const min_corners = 2

// The search earns its comparisons as it goes, and passes over corners while it's in debt. So no
// grid takes quadratic time, and the top of one can't use up the bottom's share.
const base_comparisons = 1 << 22
const comparisons_per_cell = 1024

// The 3 by 3 cells around one, in reading order.
type Patch = [Tile; 9]

// A corner is known by its patch with the line of cells to its east, by its patch with the line to
// its south, and by its patch alone. Only the latest sightings are kept, and plain rooms all have
// the same patch, so it takes the lines to find a block that's far back.
const fingerprints_per_corner = 3
type Fingerprints = [u32; fingerprints_per_corner]

// A line is this many runs of one tile, so it reaches across a few rooms, whatever their size.
const runs_per_line = 6

type Proposal { stamp: Stamp, corners: Size, new_corners: Size }

type Search {
  grid: read Grid,
  images: List<Images>,
  is_corner: List<Bool>,
  is_covered: List<Bool>,
  comparisons_left: Int,
}

// Returns the stamps that cover the most corners first.
pub fn propose_stamps(grid: Grid) -> List<Stamp> {
  proved require grid.is_sound()

  claim never panics
  claim terminates
  claim every stamp in result { grid.agrees_with(images_of(grid.palette), stamp) }
  claim result.size <= grid.tiles.size
  claim result.sum(stamp => stamp.target.area()) <= max_coverage * grid.extent.area()

  var search = Search.new(grid), proposals = List<Proposal>()
  corners = search.is_corner.count(is_corner => is_corner)
  var sightings = Sightings(corners * Style.all.size * fingerprints_per_corner)
  for cell in 0..grid.tiles.size {
    invariant every proposal in proposals { grid.agrees_with(search.images, proposal.stamp) }

    (x, y) = grid.extent.locate(cell)
    patch = patch_around(grid, x, y)
    search.comparisons_left += comparisons_per_cell
    if search.is_corner[cell] and not search.is_covered[cell] and search.comparisons_left > 0 {
      wanted = search.fingerprints(patch, :repeat, x, y)
      if search.best_match(sightings, wanted, x, y) is some(proposal) {
        grid.extent.fill(edit search.is_covered, proposal.stamp.target, true)
        proposals.push(proposal)
      }
    }

    // The newest sighting wins a tie, and that should be the plain repeat.
    for style in reverse Style.all {
      image = search.image(patch, style)
      if not is_corner(image) { continue }
      for fingerprint in search.fingerprints(image, style, x, y) {
        sightings.add(Sighting { fingerprint, x: u16(x), y: u16(y), style })
      }
    }
  }

  ranked = proposals.sorted_by(proposal => -proposal.corners)
  limit_overlap(grid, ranked.map(proposal => proposal.stamp))
}

fn patch_around(grid: Grid, x: Side, y: Side) -> Patch {
  proved require grid.is_sound()

  claim result.all(tile => tile <= grid.palette.parts.size)
  claim never panics

  var patch = [empty; 9]
  for at in 0..9 {
    patch[at] = grid.tile_at(x + at % 3 - 1, y + at / 3 - 1) else empty
  }

  patch
}

// Whether the middle differs from both the cell to its left and the cell above it. An empty cell
// can be a corner too, since walls that all join up have hardly any others.
fn is_corner(patch: Patch) -> Bool { patch[4] != patch[3] and patch[4] != patch[1] }

fn mix(hash: u64, tile: Tile) -> u64 { (hash +% u64(tile)) *% 0x9e37_79b9_7f4a_7c15 }
fn top_half(hash: u64) -> u32 { u32(hash >> 32) }

spec fn Search.is_sound(self) -> Bool {
  @grid.is_sound()
    and @images.size == @grid.palette.parts.size + 1
    and @is_corner.size == @grid.tiles.size
    and @is_covered.size == @grid.tiles.size
}

fn Search.new(grid: Grid) -> Search {
  proved require grid.is_sound()

  claim never panics

  area = grid.extent.area()
  Search {
    grid,
    images: images_of(grid.palette),
    is_corner: List.filled_by(area, cell => {
      (x, y) = grid.extent.locate(cell)
      is_corner(patch_around(grid, x, y))
    }),
    is_covered: List.filled(area, false),
    comparisons_left: base_comparisons,
  }
}

fn Search.image(self, patch: Patch, style: Style) -> Patch {
  sources = match style {
    :repeat => return patch
    :left_right_mirror => [2, 1, 0, 5, 4, 3, 8, 7, 6]
    :top_bottom_mirror => [6, 7, 8, 3, 4, 5, 0, 1, 2]
  }

  var image = [empty; 9]
  for at, source in sources { image[at] = @images[patch[source]].under(style) }
  image
}

// Returns the fingerprints of the corner that (x, y) would make, if it were stamped in this style.
fn Search.fingerprints(self, image: Patch, style: Style, x: Side, y: Side) -> Fingerprints {
  proved require @is_sound()

  claim never panics

  var patch_hash: u64 = 0
  for tile in image { patch_hash = mix(patch_hash, tile) }
  east = if style == :left_right_mirror { -1 } else { 1 }
  south = if style == :top_bottom_mirror { -1 } else { 1 }
  across = @hash_line(style, distance => (x + east * distance, y))
  down = @hash_line(style, distance => (x, y + south * distance))

  // The ~ keeps a line to the south from passing for one to the east.
  [top_half(patch_hash ^ across), top_half(patch_hash ^ ~down), top_half(patch_hash)]
}

// Each corner starts a run, so only a few lines cross any one cell, however long they are.
inline fn Search.hash_line(self, style: Style, cell_at: fn(Side) -> (Int, Int)) -> u64 {
  // From a hash of 0, the empty cells that start a line would count for nothing.
  var hash: u64 = 1, runs = 0, previous: Tile? = none
  for distance in 0..max_side {
    (x, y) = cell_at(distance)
    tile = @grid.tile_at(x, y) else break
    runs += Int(tile != previous)
    if runs > runs_per_line { break }
    hash = mix(hash, @images[tile].under(style))
    previous = tile
  }

  hash
}

fn Search.best_match(
  edit self,
  sightings: Sightings,
  wanted: Fingerprints,
  x: Side,
  y: Side,
) -> Proposal? {
  proved require @is_sound(), x < @grid.extent.width, y < @grid.extent.height
  proved require @comparisons_left > 0

  claim never panics
  claim @comparisons_left <= old @comparisons_left
  claim if result is some(found) { @grid.agrees_with(@images, found.stamp) }

  var best: Proposal? = none
  for seen in sightings.of(wanted) {
    seed = Stamp {
      style: seen.style,
      target: Rect.of_cell(x, y),
      source_x: seen.x,
      source_y: seen.y,
    }

    if not @matches(seed, seed.target) { continue }

    matched = @grow(seed)
    @comparisons_left -= matched.area()
    proposal = @appraise(seed, matched)
    if proposal.new_corners < min_corners { continue }
    if best is some(rival) and rival.merit() >= proposal.merit() { continue }
    best = proposal
  }

  best
}

// Corners that are covered already break a tie, since this may make the other stamps needless.
fn Proposal.merit(self) -> (Int, Int) { (@new_corners, @corners) }

// Moves each edge of the seed's target outward in turn, until none of them can move.
fn Search.grow(self, seed: Stamp) -> Rect {
  proved require @is_sound()
  proved require @grid.agrees_in(@images, seed, seed.target)

  claim never panics
  claim terminates
  claim @grid.agrees_in(@images, seed, result) and result.encloses(seed.target)

  var rect = seed.target, can_move = [true; 4]
  while can_move.has(true) {
    invariant @grid.agrees_in(@images, seed, rect) and rect.encloses(seed.target)
    decreases moves_left(@grid.extent, rect, can_move)

    spec before = moves_left(@grid.extent, rect, can_move)
    spec could_move = can_move
    for at, edge in Edge.all {
      invariant moves_left(@grid.extent, rect, can_move) <= before - Int(could_move[..at].has(true))
      invariant @grid.agrees_in(@images, seed, rect) and rect.encloses(seed.target)

      if can_move[at]
          and @grid.extent.strip_beside(rect, edge) is some(strip)
          and @matches(seed, strip) {
        rect = rect.joined(strip)
      } else {
        can_move[at] = false
      }
    }
  }

  rect
}

spec fn moves_left(extent: Extent, rect: Rect, can_move: [Bool; 4]) -> Int {
  extent.width - rect.width + extent.height - rect.height + can_move.count(can => can)
}

// Whether the stamp would get every cell of the strip right, if it reached that far.
fn Search.matches(self, stamp: Stamp, strip: Rect) -> Bool {
  proved require @is_sound(), @grid.extent.holds(strip)

  claim never panics
  claim if result and strip.width > 0 and strip.height > 0 {
    @grid.agrees_in(@images, stamp, strip)
  }

  for y in strip.y..strip.bottom() {
    for x in strip.x..strip.right() {
      (source_x, source_y) = stamp.source_of(x, y)
      if (source_y, source_x) >= (y, x) { return false }
      source = @grid.tile_at(source_x, source_y) else return false
      if @grid.tile_at(x, y) != @images[source].under(stamp.style) { return false }
    }
  }

  true
}

// Counts the corners in a match, and trims off its empty margins.
fn Search.appraise(self, seed: Stamp, matched: Rect) -> Proposal {
  proved require @is_sound()
  proved require @grid.agrees_in(@images, seed, matched) and matched.encloses(seed.target)

  claim never panics
  claim @grid.agrees_with(@images, result.stamp)

  var target = seed.target, corners = 0, new_corners = 0
  for y in matched.y..matched.bottom() {
    invariant matched.encloses(target)

    for x in matched.x..matched.right() {
      cell = @grid.extent.index(x, y)
      if @grid.tiles[cell] != empty { target = target.joined(Rect.of_cell(x, y)) }
      corners += Int(@is_corner[cell])
      new_corners += Int(@is_corner[cell] and not @is_covered[cell])
    }
  }

  prove @grid.agrees_at(@images, seed, target.x, target.y)
  prove @grid.agrees_at(@images, seed, target.right() - 1, target.bottom() - 1)
  Proposal { stamp: seed.with_target(target), corners, new_corners }
}
