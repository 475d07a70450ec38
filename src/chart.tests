import ./draft { Draft }
import ./grid { Cell, Grid, Thread }
import ./samples {
  Blanket, Design, Parts, Span, all_pairs, diagonal, drawn, sampler, twills, with_two_feet,
}
import ./screen { after, type_into }
import ./walk { is_in_long_float }

// The smallest screen that the program is made for, a tall one and a wide one.
table Terminal | size: (Int, Int) {
  usual        | (80, 24)
  tall         | (80, 60)
  wide         | (170, 24)
}

test "a loom that's set up from the screen weaves the drawing" (design: Design) {
  draft = design.draft()
  chart = type_into(draft, "", (80, 40)).chart()
  expect chart.ends.size == draft.grid.ends() and chart.picks.size == draft.grid.picks
  for cell in chart.cells() {
    expect chart.pedals_of(cell.pick).map(pedal => chart.is_tied(pedal, chart.shaft_of(cell.end)))
      == [some(draft.grid.is_over(cell.end, cell.pick))]
  }

  expect chart.ends.map(end => chart.end_color(end)) == draft.warp.map(dye => dye.true_color)
  expect chart.picks.map(pick => chart.pick_color(pick)) == draft.weft.map(dye => dye.true_color)
}

fn expect_true_chart(grid: Grid, keys: Str, terminal: Terminal) {
  expect_true_chart_of(Draft.new(grid), keys, terminal)
}

fn expect_true_chart_of(draft: Draft, keys: Str, terminal: Terminal) {
  grid = draft.grid
  outcome = type_into(draft, keys, terminal.size)
  chart = outcome.chart()
  setup = outcome.app.study.setup
  expect chart.cells().has(outcome.app.cursor)
  for end in chart.ends { expect chart.shaft_of(end) == setup.threading[end] }
  for pick in chart.picks {
    press = setup.pedaling[pick]
    expect chart.pedals_of(pick) == Set.of([press.low, press.high]).keys()
  }

  for cell in chart.cells() {
    expect chart.is_over(cell) == grid.is_over(cell.end, cell.pick)
  }

  // The tie-up is all there, or not there at all.
  is_plotted = chart.is_tied(0, 0) is not none
  for pedal, ties in setup.tie_up {
    for shaft, is_tied in ties {
      expect chart.is_tied(pedal, shaft) == if is_plotted { some(is_tied) } else { none }
    }
  }
}

test "wherever the chart is scrolled, each thread in sight has its own shaft or pedal" (
  blanket: Blanket,
  across: Span,
  down: Span,
  terminal: Terminal,
) {
  expect_true_chart(blanket.grid(), "l".repeat(across) + "j".repeat(down), terminal)
}

test "nothing is cut off as a drawing outgrows the screen" {
  expect_true_chart(diagonal(each(1..32)), each("", "hk"), :usual)
}

test "nor is anything cut off a drawing that's long and narrow" {
  (long, short) = (each(10..34), each(3, 9))
  expect_true_chart(Grid.new(long, short, (end, pick) => end % short == pick), "", :usual)
  expect_true_chart(Grid.new(short, long, (end, pick) => pick % short == end), "", :usual)
}

test "the status line gives the shaft and the pedal at the cursor" {
  grid = drawn("##.. ##.. .##. #..#")
  expect after(grid, "lllj").shows("End 4 (shaft 4) is under pick 2 (pedal 1).")
  expect after(grid, "k").shows("End 1 (shaft 1) is over pick 4 (pedal 3).")
}

test "shafts and pedals of three digits are written in full" {
  expect_true_chart(diagonal(110), "hk", each(Terminal.all))
}

test "each cell of a long float is struck through the way that its thread runs" (design: Design) {
  draft = design.draft()
  chart = type_into(draft, each("", "c")).chart()
  for cell in chart.cells() {
    sign = chart.sign(cell)
    expect (sign is '│' | '┼') == is_in_long_float(draft.grid, cell, 0, 1, design.longest_float)
    expect (sign is '─' | '┼') == is_in_long_float(draft.grid, cell, 1, 0, design.longest_float)
  }
}

// Whether the loom's shafts or pedals have all gone to threads that are commoner than this one, or
// as common and earlier.
fn is_left_over(threads: [Thread], at: Size, available: Size) -> Bool {
  ranks =
    threads.map(thread => (-threads.count(other => other == thread), threads.find(thread) else 0))
  Set.of(ranks.filter(rank => rank < ranks[at])).size >= available
}

test "the threads that the loom has no shaft or pedal for get a !, and no others" (design: Design) {
  draft = design.draft()
  chart = type_into(draft, "").chart()
  for end in chart.ends {
    expect chart.blames_end(end) == is_left_over(draft.grid.columns, end, design.shafts)
  }

  for pick in chart.picks {
    expect chart.blames_pick(pick) == is_left_over(draft.grid.rows(), pick, design.pedals)
  }
}

test "a loom of 4 shafts and 6 pedals lacks 3 and 1 for a diagonal of 7" {
  chart = after(diagonal(7), "").chart()
  expect chart.ends.filter(end => chart.blames_end(end)) == [4, 5, 6]
  expect chart.picks.filter(pick => chart.blames_pick(pick)) == [6]
}

test "a change that's off the screen to the left or right is counted, and n goes to it" {
  grid = Grid.new(100, 2, (end, pick) => pick == 0 and end is 1 | 50 | 90)
  for (keys, end) in [("m", 1), ("mn", 50), ("mnn", 90)] {
    preview = after(grid, keys)
    expect preview.shows("2 more changes are out of sight. Press n.")
    expect preview.chart().sign(Cell { end, pick: 0 }) == '-'
  }
}

test "each cell that Enter changes is marked, or is counted as out of sight" (
  blanket: Blanket,
  tabs: Parts,
  across: Span,
  down: Span,
) {
  grid = blanket.grid()
  keys = "m" + "\t".repeat(tabs - 1) + "l".repeat(across - 1) + "j".repeat(down - 1)
  preview = after(grid, keys)
  chart = preview.chart()
  merged = after(grid, keys + "\r").app.grid()
  var hidden = 0
  for end in 0..grid.ends() {
    for pick in 0..grid.picks {
      (was_over, is_over) = (grid.is_over(end, pick), merged.is_over(end, pick))
      if chart.ends.has(end) and chart.picks.has(pick) {
        expect (chart.sign(Cell { end, pick }) == '+') == (is_over and not was_over)
        expect (chart.sign(Cell { end, pick }) == '-') == (was_over and not is_over)
      } else if was_over != is_over {
        hidden += 1
      }
    }
  }

  warning =
    preview.frame.text().lines().first_where(line => line.contains("out of sight. Press n."))
  expect (warning is none) == (hidden == 0)
  if warning is some(line) {
    expect line.starts_with("{hidden.with_commas()} more change")
  }
}

test "a count of hidden changes that runs into thousands still fits" {
  grid = Grid.new(2, 1100, (end, _) => end == 0)
  preview = after(grid, "m")
  expect preview.shows("1,085 more changes are out of sight. Press n.")
  expect preview.shows("Would never be woven in: 1,100 picks.")
}

test "the ends that would change are yellow, and those that they'd match are cyan" {
  chart = after(drawn("#.#.#. .#.#.# #.#.#. .#.###"), "m").chart()
  expect chart.ends.map(end => chart.color(Cell { end, pick: 0 }))
    == [:cyan, :usual, :cyan, :usual, :yellow, :usual]
}

test "a wide drawing is shown whole, with its tie-up, if the screen has room" {
  chart = after(Grid.new(50, 8, (end, pick) => end % 8 == pick), "", Terminal.wide.size).chart()
  expect chart.ends.size == 50 and chart.is_tied(7, 7) == true
}

test "a loom that's set up from the screen for two feet weaves the drawing" {
  (grid, pedals) = each((drawn(sampler), 6), (drawn("{sampler} ...."), 5), (twills("##.. ###."), 4))
  chart = type_into(with_two_feet(grid, pedals), "").chart()
  expect chart.picks.size == grid.picks and chart.picks.any(pick => chart.pedals_of(pick).size == 2)
  for cell in chart.cells() {
    shaft = chart.shaft_of(cell.end)
    expect chart.pedals_of(cell.pick).any(pedal => chart.is_tied(pedal, shaft) == true)
      == grid.is_over(cell.end, cell.pick)
    expect not chart.blames_pick(cell.pick)
  }
}

test "a loom whose pedals lower, set up from the screen, weaves the drawing" (design: Design) {
  draft = design.draft()
  chart = type_into(draft, each("d", "df"), (80, 40)).chart()
  expect chart.ends.size == draft.grid.ends() and chart.picks.size == draft.grid.picks
  for cell in chart.cells() {
    shaft = chart.shaft_of(cell.end)
    stays_up = chart.pedals_of(cell.pick).all(pedal => chart.is_tied(pedal, shaft) == false)
    expect stays_up == draft.grid.is_over(cell.end, cell.pick) and stays_up == chart.is_over(cell)
  }
}

fn widened(tile: Grid, ends: Size) -> Grid {
  Grid.new(ends, tile.picks, (end, pick) => tile.is_over(end % tile.ends(), pick))
}

test "beside a wide drawing, both pedals are written in full" {
  outcome = type_into(with_two_feet(widened(twills("##.. ###."), 200), 4), "")
  chart = outcome.chart()
  expect chart.picks.map(pick => chart.pedals_of(pick))
    == [[0], [1], [2], [3], [0, 1], [1, 2], [2, 3], [0, 3]]
  expect ["1+2", "2+3", "3+4", "1+4"].all(label => outcome.shows(label))
}

test "neither pedal is cut off as a drawing outgrows the screen" {
  expect_true_chart_of(with_two_feet(widened(drawn(sampler), each(16..32)), 6), "", :usual)
}

test "two pedals of two digits each are written in full" {
  draft = with_two_feet(widened(all_pairs(11), 200), 11)
  expect_true_chart_of(draft, "k", each(Terminal.all))
  expect type_into(draft, "k").shows("10+11")
}

test "the status line gives both pedals" {
  draft = with_two_feet(drawn(sampler), 6)
  expect type_into(draft, "jjjj").shows("End 1 (shaft 1) is over pick 5 (pedals 3+4).")
  expect type_into(draft, "").shows("End 1 (shaft 1) is over pick 1 (pedal 1).")
}
