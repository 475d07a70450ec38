// A slow, plain model of the search for two feet, which tries every tie-up. A set of shafts is the
// bits of a number. It shares nothing with the searches.

// The fewest picks that take two pedals, or none if no tie-up fits.
pub fn fewest_on_two(picks: [Int], shafts: Int, available: Int) -> Int? {
  best_with([], 0, picks, 1 << shafts, available)
}

// Adds pedals from `first` up to, but not including, `stop`, in every way.
fn best_with(pedals: [Int], first: Int, picks: [Int], stop: Int, available: Int) -> Int? {
  if pedals.size < available and first < stop {
    with_first = best_with(pedals + [first], first + 1, picks, stop, available)
    without_first = best_with(pedals, first + 1, picks, stop, available)
    return [with_first, without_first].filter_map(count => count).min()
  }

  if not picks.all(pick => pedals.any(a => pedals.any(b => (a | b) == pick))) { return none }
  picks.count(pick => not pedals.has(pick))
}
