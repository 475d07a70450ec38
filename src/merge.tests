import ./samples { Sketch, drawn }
import ./setup { Setup }

test "the odd end out is merged into its near twins, and not they into it" {
  grid = drawn("#.#.#. .#.#.# #.#.#. .#.###")
  merges = suggest(grid)
  expect merges[..2]
    == [Merge { source: 4, model: 0, cost: 1 }, Merge { source: 0, model: 4, cost: 2 }]

  proposal = merges[0].propose(grid)
  expect proposal.merged == drawn("#.#.#. .#.#.# #.#.#. .#.#.#")
  expect proposal.changes.keys() == [Cell { end: 4, pick: 3 }]
}

test "both sides of a tie are offered" {
  expect suggest(drawn("##. #.#")).filter(merge => merge.source == 0).map(merge => merge.model)
    == [1, 2]
}

test "each suggestion frees one shaft, at the cost that it gives" (sketch: Sketch) {
  grid = sketch.grid()
  shafts = Setup.new(grid, :rising).shafts
  expect suggest(grid).is_empty() == (shafts == 1)
  for merge in suggest(grid) {
    proposal = merge.propose(grid)
    expect Setup.new(proposal.merged, :rising).shafts == shafts - 1
      and proposal.changes.size == merge.cost
  }
}

test "no merge changes fewer cells than the first suggestion" (sketch: Sketch) {
  grid = sketch.grid()
  merges = suggest(grid)
  for source in 0..grid.ends() {
    for model in 0..grid.ends() {
      if grid.columns[source] == grid.columns[model] { continue }
      expect Merge { source, model, cost: 0 }.propose(grid).changes.size >= merges[0].cost
    }
  }
}
