import ./samples { Side, Sketch, drawn }
import ./walk { is_in_long_float }

fn floats_of(marks: Str, allowed: Size) -> List<Float> {
  long_floats(marks.bytes.map(mark => mark == '#'), allowed)
}

test "a float of just the allowed length isn't flagged" {
  expect floats_of(".###.#", 3) == []
  expect floats_of(".###.#", 2) == [Float { start: 1, length: 3 }]
}

test "two short runs at the edges make one long float" {
  expect floats_of("##.#.##", 3) == [Float { start: 5, length: 4 }]
}

test "a float on the back is flagged too" {
  expect floats_of("#....", 3) == [Float { start: 1, length: 4 }]
}

test "a thread that's never woven in is flagged, even in a short repeat" {
  expect floats_of(each("#", "."), 99) == [Float { start: 0, length: 1, is_loose: true }]
}

test "floats are counted along both the ends and the picks" {
  expect LongFloats.new(drawn("#... .#.. ..#. ...#"), 2).count() == 8
}

test "the flagged cells are those that a walk over the cloth finds" (
  sketch: Sketch,
  allowed: Side,
) {
  grid = sketch.grid()
  floats = LongFloats.new(grid, allowed)
  for end in 0..grid.ends() {
    for pick in 0..grid.picks {
      cell = Cell { end, pick }
      expect (floats.through(:warp, cell) is not none)
        == is_in_long_float(grid, cell, 0, 1, allowed)
      expect (floats.through(:weft, cell) is not none)
        == is_in_long_float(grid, cell, 1, 0, allowed)
    }
  }
}

test "a float is worded from its own thread's side" {
  grid = drawn("#.# #.. ..# #..")
  across_the_edge = Float { start: 3, length: 3 }
  expect across_the_edge.describe(grid, :warp, 0) == "End 1 floats over 3 across the edge"
  expect Float { start: 1, length: 2 }.describe(grid, :weft, 1) == "Pick 2 floats over 2"
  expect Float { start: 2, length: 2 }.describe(grid, :weft, 0)
    == "Pick 1 floats under 2 across the edge"
  expect Float { start: 0, length: 2 }.describe(drawn(". . #"), :warp, 0) == "End 1 floats under 2"
}
