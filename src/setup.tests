import ./samples { Sketch, drawn }

test "plain weave takes two shafts and two pedals" {
  expect Setup.new(drawn("#.#. .#.# #.#."), :rising) == Setup {
    shed: :rising,
    shafts: 2,
    threading: [0, 1, 0, 1],
    tie_up: [[true, false], [false, true]],
    pedaling: [Press.one(0), Press.one(1), Press.one(0)],
  }
}

test "a point twill is threaded there and back" {
  setup = Setup.new(drawn("##...# .##.## ..###. #..#.."), :rising)
  expect setup.threading == [0, 1, 2, 3, 2, 1] and setup.pedals() == 4
}

test "a blank drawing has one shaft, and a pedal that's tied to nothing" {
  expect Setup.new(drawn(".. .."), :rising).tie_up == [[false]]
}

test "there are as many shafts and pedals as distinct columns and rows" (sketch: Sketch) {
  grid = sketch.grid()
  setup = Setup.new(grid, :rising)
  expect setup.shafts == Set.of(grid.columns).size
  expect setup.pedals() == Set.of(grid.lines()).size
}

test "a pedal that lowers is tied to the shafts that it would otherwise leave down" (
  sketch: Sketch,
) {
  rising = Setup.new(sketch.grid(), :rising)
  tie_up = rising.tie_up.map(ties => ties.map(is_tied => not is_tied))
  expect Setup.new(sketch.grid(), :sinking) == Setup { ..rising, shed: :sinking, tie_up }
}

test "the shafts that the loom lacks are the least used, and the later ones in a tie" {
  expect surplus([0, 1, 2, 1, 2], 2).keys() == [0]
  expect surplus([0, 1, 2], 1).keys() == [1, 2]
  expect surplus([0, 1], each(2, 3)).is_empty()
}
