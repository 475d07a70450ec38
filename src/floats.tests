import ./samples { Side, Sketch, drawn }

fn floats_of(marks: Str, allowed: Size) -> List<Float> {
  long_floats(marks.bytes.map(mark => mark == '#'), allowed)
}

test "a float of just the allowed length isn't flagged" {
  expect floats_of(".###.#", 3) == []
  expect floats_of(".###.#", 2) == [Float { start: 1, length: 3 }]
}

test "two short runs at the edges make one long float" {
  expect floats_of("##.#.##", 3) == [Float { start: 5, length: 4 }]
}

test "a float on the back is flagged too" {
  expect floats_of("#....", 3) == [Float { start: 1, length: 4 }]
}

test "a thread that's never woven in is flagged, even in a short repeat" {
  expect floats_of(each("#", "."), 99) == [Float { start: 0, length: 1, is_endless: true }]
}

test "floats are counted along both the ends and the picks" {
  expect LongFloats.new(drawn("#... .#.. ..#. ...#"), 2).count() == 8
}

// Walks over the endless cloth in both directions from a cell, until the thread changes sides.
fn is_in_long_float(grid: Grid, cell: Cell, across: Int, down: Int, allowed: Size) -> Bool {
  var length = 1
  for sign in [1, -1] {
    for step in 1..=allowed {
      end = (cell.end + sign * step * across).floor_mod(grid.ends())
      pick = (cell.pick + sign * step * down).floor_mod(grid.picks)
      if grid.is_over(end, pick) != grid.is_over(cell.end, cell.pick) { break }
      length += 1
    }
  }

  length > allowed
}

test "the flagged cells are those that a walk over the cloth finds" (
  sketch: Sketch,
  allowed: Side,
) {
  grid = sketch.grid()
  floats = LongFloats.new(grid, allowed)
  for end in 0..grid.ends() {
    for pick in 0..grid.picks {
      cell = Cell { end, pick }
      expect (floats.along_end(cell) is not none) == is_in_long_float(grid, cell, 0, 1, allowed)
      expect (floats.along_pick(cell) is not none) == is_in_long_float(grid, cell, 1, 0, allowed)
    }
  }
}
