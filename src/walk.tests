// A slow, plain model of floats, which walks over the endless cloth. It shares nothing with
// floats.stet.
import ./grid { Cell, Grid }

// Walks over the endless cloth in both directions from a cell, until the thread changes sides.
pub fn is_in_long_float(grid: Grid, cell: Cell, across: Int, down: Int, allowed: Size) -> Bool {
  var length = 1
  for sign in [1, -1] {
    for step in 1..=allowed {
      end = (cell.end + sign * step * across).floor_mod(grid.ends())
      pick = (cell.pick + sign * step * down).floor_mod(grid.picks)
      if grid.is_over(end, pick) != grid.is_over(cell.end, cell.pick) { break }
      length += 1
    }
  }

  length > allowed
}

// A float that's too long, and what the weaver is told of it.
pub data Warning { start: Cell, words: Text, place: Text }

// The warnings for the ends, and then those for the picks.
pub fn warnings(grid: Grid, allowed: Size) -> List<Warning> {
  var found = List<Warning>()
  for end in 0..grid.ends() {
    cells = List.filled_by(grid.picks, pick => Cell { end, pick })
    is_on_top = cells.map(cell => grid.is_over(cell.end, cell.pick))
    found.append(along("End {end + 1}", "pick", cells, is_on_top, allowed))
  }

  for pick in 0..grid.picks {
    cells = List.filled_by(grid.ends(), end => Cell { end, pick })
    is_on_top = cells.map(cell => not grid.is_over(cell.end, cell.pick))
    found.append(along("Pick {pick + 1}", "end", cells, is_on_top, allowed))
  }

  found
}

fn along(name: Str, other: Str, cells: [Cell], is_on_top: [Bool], allowed: Size) -> List<Warning> {
  if is_on_top.all(side => side == is_on_top[0]) {
    return [Warning { start: cells[0], words: "{name} is never woven in", place: "" }]
  }

  // The floats that count are those that start in the second of three repeats.
  size = cells.size
  var found = List<Warning>(), start = 0
  for run in List.filled_by(3 * size, at => is_on_top[at % size]).chunks_by(side => side) {
    if size <= start < 2 * size and run.size > allowed {
      edge = if start + run.size > 2 * size { " across the edge" } else { "" }
      found.push(Warning {
        start: cells[start - size],
        words: "{name} floats {if run[0] { "over" } else { "under" }} {run.size}{edge}",
        place: ", from {other} {start - size + 1}",
      })
    }

    start += run.size
  }

  found
}
