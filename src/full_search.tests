import random
import ./every_tie_up
import ./sample_lifts { expect_to_weave, lifts_of }

fn expect_the_best(picks: [Int], shafts: Size, available: Size) {
  lifts = lifts_of(picks)
  findings = run(lifts, available, Budget.unlimited())
  expect findings.is_finished
  expect findings.best?.picks_on_two == every_tie_up.fewest_on_two(picks, shafts, available)
  if findings.best is some(best) { expect_to_weave(best, lifts, available) }
}

test "every set of lifts on three shafts gets the best tie-up, or has none" {
  for chosen in 0..128 {
    picks = List.filled_by(7, at => at + 1).filter(bits => (chosen >> (bits - 1)) % 2 == 1)
    for available in 0..=7 { expect_the_best(picks, 3, available) }
  }
}

test "so do random picks on four shafts" (seed: u32) {
  set_time_limit(120s)  // The model is slow.
  var rng = random.new(seed)
  picks = List.filled_by(1 + rng.below(30), _ => 1 + rng.below(15))
  for available in 0..Set.of(picks).size { expect_the_best(picks, 4, available) }
}

test "so do picks on five shafts that nearly fit four pedals" (seed: u32) {
  set_time_limit(120s)  // The model is slow.
  var rng = random.new(seed)
  pedals = List.filled_by(4, _ => (1 << rng.below(5)) | (1 << rng.below(5)))
  picks = List.filled_by(12, _ => pedals[rng.below(4)] | pedals[rng.below(4)])
  expect_the_best(picks + [1 + rng.below(31)], 5, 4)
}

test "wherever the budget runs out, the search doesn't say that it finished" {
  lifts = lifts_of([5, 10, 5, 10, 3, 6, 12, 9, 1, 2, 4, 8])
  var work = 0, has_kept_one = false
  loop {
    findings = run(lifts, 6, Budget.new(work, 4))
    if findings.is_finished {
      expect findings.best?.picks_on_two == 4 and has_kept_one
      return
    }

    has_kept_one = findings.best is not none
    work += 1 + work / 10
  }
}
