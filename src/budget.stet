// Picks which of many jobs to do, when there may not be time for them all.

// Returns whether to do each job. They're taken from the cheapest up, and in order if they tie, so
// a flood of costly jobs can't crowd out a cheap one.
pub fn choose(costs: [Int], budget: i128) -> List<Bool> {
  var chosen = List.filled(costs.size, false), left = budget
  for job in List.filled_by(costs.size, at => at).sorted_by(at => costs[at]) {
    if costs[job] > left { break }
    left -= costs[job]
    chosen[job] = true
  }

  chosen
}
