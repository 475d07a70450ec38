import ./samples { Sketch, drawn }

test "rows are read with the ends across and the picks down" {
  grid = drawn("##. ...")
  expect grid.ends() == 3 and grid.picks == 2
  expect grid.is_over(1, 0) and not grid.is_over(0, 1)
}

test "only a rectangle of # and . is a grid" {
  expect Grid.parse([]) is none
  expect Grid.parse([""]) is none
  expect Grid.parse(["#.", "#"]) is none
  expect Grid.parse(["#x"]) is none
}

test "a grid reads back from its lines" (sketch: Sketch) {
  expect Grid.parse(sketch.grid().lines()) == sketch.grid()
}

test "setting a cell leaves the other cells, and earlier copies, alone" {
  before = drawn(".. ..")
  var grid = copy before
  grid.set(Cell { end: 1, pick: 0 }, true)
  expect grid == drawn(".# ..") and before == drawn(".. ..")
}
