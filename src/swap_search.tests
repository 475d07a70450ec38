import ./every_tie_up
import ./sample_lifts { expect_to_weave, lifts_of }

test "swapping finds the best tie-ups for the sampler" {
  picks: List<Int> = [1, 2, 4, 8, 5, 10, 5, 10, 3, 6, 12, 9]
  available = each(1..10)
  found = run(lifts_of(picks), available, Budget.new(200_000, 4))
  expect found?.picks_on_two == every_tie_up.fewest_on_two(picks, 4, available)
}

test "wherever the swapping stops, what it has found weaves every lift" (start: u32, work: u16) {
  var rng = random.new(start)
  lifts = lifts_of(List.filled_by(1 + rng.below(20), _ => 1 + rng.below(63)))
  for available in 1..lifts.size {
    if run(lifts, available, Budget.new(work, 6)) is some(found) {
      expect_to_weave(found, lifts, available)
    }
  }
}
