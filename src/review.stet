// The suggested merges for a draft, and what would come of the one that the weaver is looking at.
import ./draft { Draft, Study }
import ./floats { is_woven_in }
import ./grid { Axis, Cell, Grid }
import ./merge { Merge }

pub type Review {
  pub readonly merges: List<Merge>,
  pub readonly at: Size,
  pub readonly changes: Set<Cell>,
  pub readonly outcome: Study,
}

// **Only the marked cells change,** and the shaft that's named is freed, by making its ends like
// the end that's named. The colors and the loom's limits stay as they are.
pub spec fn Review.is_true_to(self, draft: Draft) -> Bool {
  @outcome.draft.has_colors_and_limits_of(draft)
    and merge.lists_the_differences(@changes, draft.grid, @outcome.draft.grid)
    and @merges.get(@at) is some(shown)
    and shown.frees_its_shaft(draft.grid, @outcome.draft.grid)
    and shown.does_as_named(draft.grid, @outcome.draft.grid)
}

pub fn Review.start(draft: Draft) -> Review? {
  claim (result is none) == merge.needs_one_shaft(draft.grid)
  claim if result is some(review) { review.is_true_to(draft) }

  merges = merge.suggest(draft.grid)
  if merges.is_empty() { none } else { Review.of(draft, merges, 0) }
}

fn Review.of(draft: Draft, take merges: List<Merge>, at: Size) -> Review {
  claim result.is_true_to(draft)

  proposal = merges[at].propose(draft.grid)
  var merged = copy draft
  merged.redraw(proposal.merged)
  Review { merges, at, changes: proposal.changes, outcome: Study.new(merged) }
}

pub fn Review.step(self, draft: Draft, by: Int) -> Review {
  claim result.is_true_to(draft)

  Review.of(draft, @merges, (@at + by).floor_mod(@merges.size))
}

pub fn Review.current(self) -> Merge { @merges[@at] }

// How many of the ends or picks that are woven in now would never be after the merge.
pub fn Review.loosened(self, before: Study, axis: Axis) -> Size {
  // **No thread comes loose uncounted,** and none is counted that was loose already.
  claim result == @loosened_among(before.draft.grid, axis, before.draft.grid.threads(axis))

  var count = 0
  for thread in 0..before.draft.grid.threads(axis) {
    invariant count == @loosened_among(before.draft.grid, axis, thread)

    if @outcome.floats.is_loose(axis, thread) and not before.floats.is_loose(axis, thread) {
      count += 1
    }
  }

  count
}

spec fn Review.loosened_among(self, before: Grid, axis: Axis, threads: Int) -> Int {
  range_list(0, threads).count(thread => {
    is_woven_in(before.crossings(axis, thread))
      and not is_woven_in(@outcome.draft.grid.crossings(axis, thread))
  })
}
