import ./grid { Grid }
import ./samples { Blanket, Design, Span, diagonal }
import ./screen { after, type_into }
import ./walk { is_in_long_float }

// The smallest screen that the program is made for, a tall one and a wide one.
table Terminal | size: (Int, Int) {
  usual        | (80, 24)
  tall         | (80, 60)
  wide         | (170, 24)
}

test "a loom that's set up from the screen weaves the drawing" (design: Design) {
  draft = design.draft()
  chart = type_into(draft, "", (80, 40)).chart()
  expect chart.ends.size == draft.grid.ends() and chart.picks.size == draft.grid.picks
  for cell in chart.cells() {
    expect chart.raises(chart.pedal_of(cell.pick), chart.shaft_of(cell.end))
      == draft.grid.is_over(cell.end, cell.pick)
  }

  expect chart.ends.map(end => chart.end_color(end)) == draft.warp.map(dye => dye.color)
  expect chart.picks.map(pick => chart.pick_color(pick)) == draft.weft.map(dye => dye.color)
}

fn expect_true_chart(grid: Grid, keys: Str, terminal: Terminal) {
  outcome = after(grid, keys, terminal.size)
  chart = outcome.chart()
  setup = outcome.app.study.setup
  expect chart.cells().has(outcome.app.cursor)
  for end in chart.ends { expect chart.shaft_of(end) == setup.threading[end] }
  for pick in chart.picks { expect chart.pedal_of(pick) == setup.pedaling[pick] }
  for cell in chart.cells() {
    expect chart.is_over(cell) == grid.is_over(cell.end, cell.pick)
  }

  // The tie-up is all there, or not there at all.
  is_plotted = chart.raises(0, 0) is not none
  for pedal, ties in setup.tie_up {
    for shaft, is_tied in ties {
      expect chart.raises(pedal, shaft) == if is_plotted { some(is_tied) } else { none }
    }
  }
}

test "wherever the chart is scrolled, each thread in sight has its own shaft or pedal" (
  blanket: Blanket,
  across: Span,
  down: Span,
  terminal: Terminal,
) {
  expect_true_chart(blanket.grid(), "l".repeat(across) + "j".repeat(down), terminal)
}

test "nothing is cut off as a drawing outgrows the screen" {
  expect_true_chart(diagonal(each(1..32)), each("", "hk"), :usual)
}

test "shafts and pedals of three digits are written in full" {
  expect_true_chart(diagonal(110), "hk", each(Terminal.all))
}

test "each cell of a long float is struck through the way that its thread runs" (design: Design) {
  draft = design.draft()
  chart = type_into(draft, each("", "c")).chart()
  for cell in chart.cells() {
    sign = chart.sign(cell)
    expect (sign is '│' | '┼') == is_in_long_float(draft.grid, cell, 0, 1, design.longest_float)
    expect (sign is '─' | '┼') == is_in_long_float(draft.grid, cell, 1, 0, design.longest_float)
  }
}
