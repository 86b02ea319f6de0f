// Decides how many of the proposed stamps the encoder judges, which limits the time that it takes.
//
// The encoder judges stamps in *rounds*, each of which tries the painting without every stamp in
// turn. A round's *effort* is an estimate of its time, counted in cells painted.

import ./bands { most_uncut, touches }
import ./draft { Draft }
import ./grid { Grid }
import ./painting { Painting }
import ./stamp { Stamp }

// What a round may usually take, and what it may take if that keeps the code much shorter.
const usual_effort = F64(1 << 27)
const max_effort = 4.0 * usual_effort

// This many stamps are judged, whatever the effort.
const min_judged = 8

// The effort of finding one fill, and of measuring one stamp.
const effort_per_fill = 128.0
const effort_per_stamp = 3.0

// Returns the first of the stamps, which come with the most promising first.
//
// It takes fewer and fewer, until a round fits the usual effort. But if that makes the code much
// longer, it goes back to the most that fit the maximum effort. Dropping those may not even have
// saved time, since the fills that take their place make every trial costlier.
pub fn worth_judging(draft: Draft, stamps: [Stamp]) -> [Stamp] {
  proved require draft.can_use(stamps)

  claim never panics
  claim terminates
  claim result.is_prefix_of(stamps)

  var count = stamps.size, count_at_max_effort: Size? = none, best_length = Int.max_value()
  while count > min_judged {
    decreases count

    painting = draft.painting_with(stamps[..count])
    effort = effort_of_round(painting, draft.grid)
    if count_at_max_effort is none and effort <= max_effort { count_at_max_effort = count }

    // Each step down may add little, while together they add a lot. So a length is compared with
    // the best since the maximum effort was met, and not with the last.
    if count_at_max_effort is some(fallback) {
      length = draft.measure(painting)
      best_length = min(best_length, length)
      if is_much_longer(length, best_length) { return stamps[..fallback] }
    }

    if effort <= usual_effort { break }
    count = step_down(count)
  }

  stamps[..count]
}

// Much longer is longer by more than a quarter.
fn is_much_longer(length: Size, best_length: Size) -> Bool {
  length > best_length + best_length / 4
}

// Each step drops the least promising quarter of the stamps.
fn step_down(count: Size) -> Size { max(min_judged, count * 3 / 4) }

fn effort_of_round(painting: Painting, grid: Grid) -> F64 {
  proved require painting.is_of(grid)

  // Trying a stamp repaints each band that it touches.
  var repainting = 0.0, whole_grid = 0.0
  for at, band in painting.bands {
    effort = F64(band.area()) + effort_per_fill * F64(painting.layers[at].fills.size)
    repainting += F64(painting.stamps.count(stamp => touches(band, stamp))) * effort
    whole_grid += effort
  }

  // If most of the stamps are dropped, each of the rest is tried on the whole grid.
  if painting.bands.size > 1 { repainting += F64(most_uncut(grid.extent)) * whole_grid }

  // Each trial also measures all of the stamps.
  repainting + effort_per_stamp * F64(painting.stamps.size) * F64(painting.stamps.size)
}
