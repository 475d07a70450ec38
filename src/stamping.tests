// Picking up, previewing and pressing stamps, by the keys.
import ./grid { Cell, Grid }
import ./samples { Sketch, diagonal, drawn }
import ./screen { after }

test "a block is picked up, mirrored and repeated" {
  grid = drawn("#....... .#...... ..#.....")
  expect after(grid, "vlljj\rmr ").app.grid() == drawn("#...#... .#.#.#.# ..#...#.")
  expect after(grid, "vlljj\rxllll ").app.grid() == drawn("#.....#. .#...#.. ..#.#...")
  expect after(grid, "vlljj\rmr\x1b").app.grid() == grid
}

test "x, y and o each turn the stamp their own way" {
  grid = drawn("#.. ...")
  expect after(grid, "vllj\rx ").app.grid() == drawn("..# ...")
  expect after(grid, "vllj\ry ").app.grid() == drawn("... #..")
  expect after(grid, "vllj\ro ").app.grid() == drawn(".## ###")
}

test "a block is tinted as it's selected, and then stays among the motifs" {
  chart = after(diagonal(4), "ljvl").chart()
  expect chart.cells().filter(cell => chart.sign(cell) == ':')
    == [Cell { end: 1, pick: 1 }, Cell { end: 2, pick: 1 }]
  expect after(diagonal(4), "vl\r").shows("your own")
  expect after(diagonal(4), "vl\r\t").shows("plain weave")
  expect after(diagonal(4), "vl\r\t\x1b[Z").shows("your own")
}

test "the cloth beside a stamp or a merge is the cloth that it makes" {
  grid = drawn("#.#.#. .#.#.# #.#... .#.###")
  (keys, leaving) = each(("s\tmr", "\x1b"), ("m", ""))
  preview = after(grid, keys).cloth()
  expect preview != after(grid, "").cloth()
  expect preview == after(grid, keys + "\r" + leaving).cloth()
}

test "repeats that don't come out even are pointed out" {
  expect after(diagonal(6), "s\tr").shows("4 × 4 leaves a seam")
  expect after(diagonal(5), "s\trm").shows("6 × 4 leaves a seam")
  expect not after(diagonal(6), "s\trm").shows("seam")
}

test "the rosepath stamp repeats as rosepath" {
  keys = "s\t\t\t\trrr"
  preview = after(diagonal(16), keys)
  expect preview.shows("rosepath  Mirror: no  Repeat: both ways") and not preview.shows("seam")

  app = after(diagonal(16), keys + " ").app
  twice: List<Size> = [0, 1, 2, 3, 0, 3, 2, 1, 0, 1, 2, 3, 0, 3, 2, 1]
  expect app.study.setup.threading == twice and app.study.setup.low_pedals() == twice
  expect Grid.new(8, 8, (end, pick) => app.grid().is_over(end, pick))
    == drawn("##..#..# #..###.. ..##.##. .##...## ##..#..# .##...## ..##.##. #..###..")
}

test "the drawing grows by a stamp at a time" {
  draft = after(diagonal(3), "c345\x1bsep").app.draft()
  expect draft.grid == drawn("#..#. .#..# ..#.. #..#. .#..#")
  expect draft.warp == [:madder, :gold, :moss, :madder, :gold]
  expect after(drawn("#.. .##"), "sep").app.grid() == drawn("#..#. .##.# #..#. .##.#")
}

test "a stamp paints just what its preview showed" (sketch: Sketch, choices: [u8; 8]) {
  options = "\tmrxyohjkl".char_list()
  keys = "s" + choices.map(choice => "{options[choice % options.size]}").join("")
  preview = after(sketch.grid(), keys).chart().grid()
  expect after(sketch.grid(), keys + " ").app.grid() == preview
}
