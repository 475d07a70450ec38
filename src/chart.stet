// Draws a draft as weavers lay it out: the drawing, with its threading below, its pedaling to the
// right, and the tie-up in the corner between those two.
import colors { ColorSupport }
import extra/tui { Frame, Style }
import ./app { App }
import ./draft { Draft, Study }
import ./grid { Cell }
import ./review { Review }
import ./setup { Setup }
import ./stamp { Block }

// Two columns of a terminal make a cell that's about square.
const cell_width = 2

// The warning about hidden changes needs this much room, however narrow the drawing is.
const warning_width = 46

const faint = Style { dim: true }

// The threads from `first` up to, but not including, `stop`.
data Window { first: Int, stop: Int }

// Shows as many threads as there's room for, and keeps the cursor near the middle of them.
fn Window.around(cursor: Size, total: Size, room: Int) -> Window {
  shown = room.clamp(1, total)
  first = (cursor - shown / 2).clamp(0, total - shown)
  Window { first, stop: first + shown }
}

fn Window.has(self, thread: Size) -> Bool { @first <= thread < @stop }

// Where things go on a canvas. The threading and the pedaling are plotted if there's room for that
// beside the whole drawing, and are otherwise written as numbers.
type Layout {
  ends: Window,
  picks: Window,
  cursor: Cell,
  margin: Int,
  plots_threading: Bool,
  plots_pedaling: Bool,
}

fn Layout.new(study: Study, cursor: Cell, columns: Size, rows: Size) -> Layout {
  grid = study.draft.grid
  setup = study.setup
  margin = margin_of(study)
  width = columns - margin - 1  // There's a gap before the pedaling,
  height = rows - 3             // and the ruler, the warp's colors and a gap take a row each.
  plots_threading = grid.picks + setup.shafts <= height
  plots_pedaling = (grid.ends() + setup.pedals()) * cell_width <= width
  Layout {
    ends: Window.around(cursor.end, grid.ends(), (width - label_width(setup)) / cell_width),
    picks: Window.around(cursor.pick, grid.picks, height - digits(setup.shafts)),
    cursor,
    margin,
    plots_threading,
    plots_pedaling,
  }
}

// The room that the pedaling needs where it's written as numbers.
fn label_width(setup: Setup) -> Size {
  if setup.picks_on_two() > 0 { 2 * digits(setup.pedals()) + 1 } else { digits(setup.pedals()) }
}

// The margin holds the numbers of the picks and the shafts, a space, and the weft's colors.
fn margin_of(study: Study) -> Size { digits(max(study.draft.grid.picks, study.setup.shafts)) + 2 }

// The columns that the whole chart takes. Room for pedals comes in eights, so that what's beside
// the chart doesn't move at every stroke.
pub fn full_width(study: Study) -> Size {
  cells = study.draft.grid.ends() + study.setup.pedals().round_up(8)
  max(margin_of(study) + 1 + cells * cell_width, warning_width)
}

fn digits(number: Size) -> Size { "{number}".size }

fn Layout.column_of(self, end: Int) -> Int { @margin + (end - @ends.first) * cell_width }

fn Layout.row_of(self, pick: Int) -> Int { 2 + pick - @picks.first }

fn Layout.pedal_column(self, pedal: Int) -> Int { @column_of(@ends.stop) + 1 + pedal * cell_width }

fn Layout.shaft_row(self, shaft: Int) -> Int { @row_of(@picks.stop) + 1 + shaft }

pub fn draw(edit frame: Frame, app: App, support: ColorSupport) {
  study = app.study.value
  layout = Layout.new(study, app.cursor, frame.columns, frame.rows)
  draw_rulers(edit frame, layout)
  draw_dyes(edit frame, study.draft, support, layout)
  draw_crossings(edit frame, app, layout)
  draw_threading(edit frame, study, layout)
  draw_pedaling(edit frame, study, layout)
  if layout.plots_threading and layout.plots_pedaling { draw_tie_up(edit frame, study, layout) }
  if app.mode is :merging(review) {
    warn_of_hidden_changes(edit frame, review.changes, layout)
  } else {
    mark_surplus(edit frame, study, layout)
  }
}

// Points out the threads that the loom has no shaft or pedal for, in the gaps round the drawing.
fn mark_surplus(edit frame: Frame, study: Study, layout: Layout) {
  style = Style { color: :red, bold: true }
  for end in layout.ends.first..layout.ends.stop {
    if study.blames(:warp, end) {
      frame.put(layout.column_of(end), layout.row_of(layout.picks.stop), "!", style)
    }
  }

  for pick in layout.picks.first..layout.picks.stop {
    if study.blames(:weft, pick) {
      frame.put(layout.column_of(layout.ends.stop), layout.row_of(pick), "!", style)
    }
  }
}

// This goes in the gap below the drawing.
fn warn_of_hidden_changes(edit frame: Frame, changes: Set<Cell>, layout: Layout) {
  hidden = changes.count(cell => not (layout.ends.has(cell.end) and layout.picks.has(cell.pick)))
  if hidden == 0 { return }
  text = "{hidden.with_noun("more change is", "more changes are")} out of sight. Press n."
  frame.put(0, layout.row_of(layout.picks.stop), text, Style { color: :yellow, bold: true })
}

fn draw_rulers(edit frame: Frame, layout: Layout) {
  for end in layout.ends.first..layout.ends.stop {
    if end % 4 == 0 { frame.put(layout.column_of(end), 0, "{end + 1}", faint) }
  }

  for pick in layout.picks.first..layout.picks.stop {
    frame.put(0, layout.row_of(pick), "{pick + 1}".pad_start(layout.margin - 2), faint)
  }
}

fn draw_dyes(edit frame: Frame, draft: Draft, support: ColorSupport, layout: Layout) {
  for end in layout.ends.first..layout.ends.stop {
    color = draft.warp[end].color(support)
    frame.put(layout.column_of(end), 1, "▀▀", Style { color })
  }

  for pick in layout.picks.first..layout.picks.stop {
    color = draft.weft[pick].color(support)
    frame.put(layout.margin - 1, layout.row_of(pick), "▌", Style { color })
  }
}

fn draw_crossings(edit frame: Frame, app: App, layout: Layout) {
  for pick in layout.picks.first..layout.picks.stop {
    for end in layout.ends.first..layout.ends.stop {
      cell = Cell { end, pick }
      var look = look_of(app, cell)
      if cell == layout.cursor { look = look.with_cursor() }
      (text, style) = look.glyph()
      frame.put(layout.column_of(end), layout.row_of(pick), text, style)
    }
  }
}

// How a crossing is shown. Whatever a color says, a sign says too, for terminals that have none.
data Look { is_over: Bool, sign: Text? = none, color: tui.Color = :usual }

fn look_of(app: App, cell: Cell) -> Look {
  is_tinted = match app.mode {
    :merging(review) => return merge_look(app.study.value, review.value, cell)
    :selecting(anchor) => Block { from: anchor, to: app.cursor }.has(cell)
    :stamping => app.stamp.paint_at(app.grid(), app.cursor, cell) is not none
    :painting | :dyeing(_) | :viewing_cloth | :reading(_) => false
  }

  if is_tinted {
    Look { is_over: app.would_be_over(cell), sign: "::", color: :cyan }
  } else {
    usual_look(app.study.value, cell)
  }
}

// The two shafts are tinted, and only the cells that would change have a sign.
fn merge_look(study: Study, review: Review, cell: Cell) -> Look {
  is_over = study.draft.grid.is_over(cell.end, cell.pick)
  threading = study.setup.threading
  if review.changes.has(cell) {
    Look { is_over, sign: if is_over { "--" } else { "++" }, color: :yellow }
  } else if threading[cell.end] == threading[review.current().source] {
    Look { is_over, color: :yellow }
  } else if threading[cell.end] == threading[review.current().model] {
    Look { is_over, color: :cyan }
  } else {
    Look { is_over }
  }
}

// A long float is struck through in the direction that its thread runs.
fn usual_look(study: Study, cell: Cell) -> Look {
  is_over = study.draft.grid.is_over(cell.end, cell.pick)
  match (study.floats.through(:warp, cell), study.floats.through(:weft, cell)) {
    (none, none) => Look { is_over }
    (some(_), none) => Look { is_over, sign: "││", color: :red }
    (none, some(_)) => Look { is_over, sign: "──", color: :red }
    (some(_), some(_)) => Look { is_over, sign: "┼┼", color: :red }
  }
}

// The cursor never hides all of a sign.
fn Look.with_cursor(self) -> Look {
  sign = @sign else return Look { is_over: @is_over, sign: "[]", color: :green }
  Look { is_over: @is_over, sign: "[{sign.first_chars(1)}", color: :green }
}

fn Look.glyph(self) -> (Text, Style) {
  if @sign is some(sign) {
    return (sign, Style { color: @color, bold: true, reverse: @is_over })
  }

  if @is_over {
    ("██", Style { color: @color })
  } else {
    ("· ", Style { color: @color, dim: true })
  }
}

// The shaft or the pedals at the cursor stand out, and so do those that the loom doesn't have.
fn part_style(is_at_cursor: Bool, is_surplus: Bool) -> Style {
  Style { color: if is_at_cursor { :green } else if is_surplus { :red } else { :blue } }
}

fn draw_plot_cell(edit frame: Frame, column: Int, row: Int, is_set: Bool, style: Style) {
  if is_set { frame.put(column, row, "██", style) } else { frame.put(column, row, "·", faint) }
}

fn draw_threading(edit frame: Frame, study: Study, layout: Layout) {
  setup = study.setup
  for end in layout.ends.first..layout.ends.stop {
    shaft = setup.threading[end]
    style = part_style(shaft == setup.threading[layout.cursor.end], study.blames(:warp, end))
    column = layout.column_of(end)
    if layout.plots_threading {
      for row in 0..setup.shafts {
        draw_plot_cell(edit frame, column, layout.shaft_row(row), row == shaft, style)
      }
    } else {
      // The digits run downward, so that neighbors don't join into one number.
      for row, digit in "{shaft + 1}".char_list() {
        frame.put(column, layout.shaft_row(row), "{digit}", style)
      }
    }
  }

  if not layout.plots_threading { return }
  for shaft in 0..setup.shafts {
    frame.put(0, layout.shaft_row(shaft), "{shaft + 1}".pad_start(layout.margin - 2), faint)
  }
}

fn draw_pedaling(edit frame: Frame, study: Study, layout: Layout) {
  setup = study.setup
  for pick in layout.picks.first..layout.picks.stop {
    press = setup.pedaling[pick]
    style = part_style(press == setup.pedaling[layout.cursor.pick], study.blames(:weft, pick))
    row = layout.row_of(pick)
    if layout.plots_pedaling {
      for column in 0..setup.pedals() {
        draw_plot_cell(edit frame, layout.pedal_column(column), row, press.has(column), style)
      }
    } else {
      frame.put(layout.pedal_column(0), row, press.label(), style)
    }
  }
}

fn draw_tie_up(edit frame: Frame, study: Study, layout: Layout) {
  for pedal, ties in study.setup.tie_up {
    for shaft, is_tied in ties {
      draw_plot_cell(
        edit frame,
        layout.pedal_column(pedal),
        layout.shaft_row(shaft),
        is_tied,
        Style { color: :magenta },
      )
    }
  }
}
