// Frees a shaft, by making its ends the same as those of another shaft that are nearly so already.
import ./grid { Cell, Grid, Thread }

// Every end that's like `source` becomes like `model`, which changes `cost` cells.
pub data Merge { source: Size, model: Size, cost: Int }

spec fn Merge.joins_two_shafts(self, grid: Grid) -> Bool {
  @source < grid.ends() and @model < grid.ends() and grid.columns[@source] != grid.columns[@model]
}

pub spec fn needs_one_shaft(grid: Grid) -> Bool {
  every column in grid.columns { column == grid.columns[0] }
}

// The ends that have one column, and so share a shaft.
data Shaft { first_end: Size, ends: Int }

fn shafts_of(grid: Grid) -> List<Shaft> {
  claim every shaft in result { shaft.first_end < grid.ends() }
  claim every a in result {
    every b in result {
      if a.first_end != b.first_end { grid.columns[a.first_end] != grid.columns[b.first_end] }
    }
  }

  claim every column in grid.columns {
    any shaft in result { grid.columns[shaft.first_end] == column }
  }

  var shafts = Map<Thread, Shaft>()
  for end, column in grid.columns {
    invariant every earlier in 0..end { shafts.has(grid.columns[earlier]) }
    invariant every key, shaft in shafts {
      shaft.first_end < grid.ends() and grid.columns[shaft.first_end] == key
    }

    shafts.get_or_insert(column, Shaft { first_end: end, ends: 0 }).ends += 1
  }

  shafts.values()
}

fn distance(a: [Bool], b: [Bool]) -> Int {
  require a.size == b.size

  var count = 0
  for at in 0..a.size {
    count += if a[at] != b[at] { 1 } else { 0 }
  }

  count
}

// Suggests merging each shaft into those that are most like it. The fewest changes come first.
pub fn suggest(grid: Grid) -> List<Merge> {
  claim every merge in result { merge.joins_two_shafts(grid) }
  claim result.is_empty() == needs_one_shaft(grid)

  shafts = shafts_of(grid)
  var merges = List<Merge>()
  for at, shaft in shafts {
    invariant at == 0 or needs_one_shaft(grid) or not merges.is_empty()
    invariant every merge in merges { merge.joins_two_shafts(grid) }

    source = shaft.first_end
    choices = shafts.filter(other => other.first_end != source).map(other => {
      model = other.first_end
      Merge {
        source,
        model,
        cost: shaft.ends * distance(grid.columns[source].value, grid.columns[model].value),
      }
    })

    best = choices.min_by(choice => choice.cost) else continue
    merges.append(choices.filter(choice => choice.cost == best.cost))
  }

  merges.sort_by_int(merge => merge.cost)
  merges
}

// The drawing after a merge, and the cells to show the weaver before she agrees to it.
pub data Proposal { merged: Grid, changes: Set<Cell> }

pub fn Merge.propose(self, grid: Grid) -> Proposal {
  require @source < grid.ends() and @model < grid.ends()
  require grid.columns[@source] != grid.columns[@model]

  claim result.merged.ends() == grid.ends() and result.merged.picks == grid.picks

  // **No surprises.** A cell is shown just if the merge changes it.
  claim lists_the_differences(result.changes, grid, result.merged)

  // **A shaft is freed.** The source's column is gone, and no new column has come.
  claim @frees_its_shaft(grid, result.merged)

  // **As named.** The source's ends become like the model, and the other shafts are left alone.
  claim @does_as_named(grid, result.merged)

  merged = grid.replace_column(@source, @model)
  Proposal { changes: differences(grid, merged), merged }
}

pub spec fn Merge.frees_its_shaft(self, before: Grid, after: Grid) -> Bool {
  @source < before.ends()
    and not after.columns.has(before.columns[@source])
    and (every column in after.columns { before.columns.has(column) })
}

pub spec fn Merge.does_as_named(self, before: Grid, after: Grid) -> Bool {
  @joins_two_shafts(before) and every end, column in before.columns {
    after.columns.get(end)
      == some(if column == before.columns[@source] { before.columns[@model] } else { column })
  }
}

spec fn differs_at(before: Grid, after: Grid, cell: Cell) -> Bool {
  before.has(cell)
    and after.has(cell)
    and before.is_over(cell.end, cell.pick) != after.is_over(cell.end, cell.pick)
}

pub spec fn lists_the_differences(cells: Set<Cell>, before: Grid, after: Grid) -> Bool {
  every cell: Cell { cells.has(cell) == differs_at(before, after, cell) }
}

fn differences(before: Grid, after: Grid) -> Set<Cell> {
  require before.ends() == after.ends() and before.picks == after.picks
  claim lists_the_differences(result, before, after)

  var cells = Set<Cell>()
  for end in 0..before.ends() {
    for pick in 0..before.picks {
      invariant every cell: Cell {
        cells.has(cell)
          == ((cell.end < end or (cell.end == end and cell.pick < pick))
            and differs_at(before, after, cell))
      }

      if before.is_over(end, pick) != after.is_over(end, pick) { cells.add(Cell { end, pick }) }
    }
  }

  cells
}
