// Runs the view with no terminal, and reads its chart back as a weaver would. The reading goes by
// the rulers and the marks alone, and shares nothing with the layout that put them there.
import extra/term_ui as ui
import extra/tui { Style }
import ./app { App }
import ./draft { Draft }
import ./grid { Cell, Grid }
import ./sheet
import ./view { View }

// The keys that lead from painting to each of the other modes.
pub const mode_keys: List<Text> = ["v", "s", "m", "c", "w", "i"]

// Those, and the one for the list of keys, which covers any mode.
pub const screen_keys: List<Text> = mode_keys + ["?"]

pub data Outcome { app: App, frame: tui.Frame }

pub fn Outcome.shows(self, text: Str) -> Bool { @frame.text().contains(text) }

pub fn instructions(outcome: Outcome) -> List<Text> { sheet.lines(outcome.app.study.value) }

pub fn render(edit session: ui.Session, edit view: View) -> tui.Frame {
  session.render((edit provider) => with ui.View = edit provider { view.show() })
}

pub fn after(grid: Grid, keys: Str, size: (Int, Int) = (80, 24)) -> Outcome {
  type_into(Draft.new(grid), keys, size)
}

pub fn type_into(draft: Draft, keys: Str, size: (Int, Int) = (80, 24)) -> Outcome {
  var view = View { app: App.new(draft) }, session = ui.Session.new(size)
  session.send_keys(keys, uses_alt: false)
  frame = render(edit session, edit view)
  Outcome { app: view.app, frame }
}

// The top of the cloth preview, which is all that has a background.
pub fn Outcome.cloth(self) -> List<List<tui.Run>> {
  @frame.runs()[1..9].map(runs => runs.filter(run => run.style.background is not :usual))
}

// The colors that a terminal would show down one column of the frame, two to a row.
pub fn colors_down(frame: tui.Frame, column: Size) -> List<tui.Color> {
  frame.runs().flat_map(runs => {
    spots = runs.flat_map(run => run.text.char_list().map(char => (char, run.style)))
    (block, style) = spots.get(column) else (' ', Style {})
    if style.background is :usual { return List<tui.Color>() }  // Only cloth has a background.
    halves: List<tui.Color> = [
      if block is '█' | '▀' { style.color } else { style.background },
      if block is '█' | '▄' { style.color } else { style.background },
    ]
    halves
  })
}

pub data Spot { char: Char, style: Style }

const blank = Spot { char: ' ', style: Style {} }

// `ends` and `picks` are the threads in sight. The first of each is at column `left` and row `top`.
pub type Chart {
  spots: List<List<Spot>>,
  left: Int,
  top: Int,
  pub readonly ends: List<Size>,
  pub readonly picks: List<Size>,
}

pub fn Outcome.chart(self) -> Chart {
  // The cloth is left out. Nothing else has a background.
  spots = @frame.runs().map(runs => runs.flat_map(run => run.text.char_list().map(char => {
    if run.style.background is :usual { Spot { char, style: run.style } } else { blank }
  })))

  pick_rows = spots.filter(row => row.any(spot => spot.char == '▌'))
  picks: List<Size> =
    pick_rows.map(row => number_in(row.split_where(spot => spot.char == '▌')[0]) - 1)
  top = spots.find(pick_rows[0]) else panic("the row has gone")
  left = (spots[top].find_where(spot => spot.char == '▌') else panic("the mark has gone")) + 1

  ruler = spots[top - 2]
  label_column = ruler.find_where(spot => spot.char.is_digit()) else panic("there's no ruler")
  first_end = number_in(ruler) - 1 - (label_column - left) / 2
  ends: List<Size> =
    List.filled_by(spots[top - 1].count(spot => spot.char == '▀') / 2, at => first_end + at)
  Chart { spots, left, top, ends, picks }
}

fn number_in(spots: [Spot]) -> Size {
  text = spots.map(spot => "{spot.char}").join("")
  text.words().first()?.to_int() else panic("there's no number in {text}")
}

fn Chart.at(self, column: Int, row: Int) -> Spot { @spots.get(row)?.get(column) else blank }

fn Chart.column(self, end: Size) -> Int { @left + 2 * (end - @ends[0]) }

fn Chart.row(self, pick: Size) -> Int { @top + pick - @picks[0] }

// A gap runs down the right of the drawing, and another below it.
fn Chart.gap_column(self) -> Int { @left + 2 * @ends.size }

fn Chart.gap_row(self) -> Int { @top + @picks.size }

pub fn Chart.cells(self) -> List<Cell> {
  @picks.flat_map(pick => @ends.map(end => Cell { end, pick }))
}

// An end on top is a solid or a reversed cell.
pub fn Chart.is_over(self, cell: Cell) -> Bool {
  spot = @at(@column(cell.end), @row(cell.pick))
  spot.char == '█' or spot.style.reverse
}

// The part of the drawing that's in sight.
pub fn Chart.grid(self) -> Grid {
  Grid.new(@ends.size, @picks.size, (across, down) => {
    @is_over(Cell { end: @ends[across], pick: @picks[down] })
  })
}

pub fn Chart.color(self, cell: Cell) -> tui.Color {
  @at(@column(cell.end), @row(cell.pick)).style.color
}

// The half of a cell that the cursor leaves for its sign.
pub fn Chart.sign(self, cell: Cell) -> Char { @at(@column(cell.end) + 1, @row(cell.pick)).char }

pub fn Chart.blames_end(self, end: Size) -> Bool { @at(@column(end), @gap_row()).char == '!' }

pub fn Chart.blames_pick(self, pick: Size) -> Bool { @at(@gap_column(), @row(pick)).char == '!' }

pub fn Chart.end_color(self, end: Size) -> tui.Color { @at(@column(end), @top - 1).style.color }

pub fn Chart.pick_color(self, pick: Size) -> tui.Color { @at(@left - 1, @row(pick)).style.color }

// From an end down to the bottom of the threading, a row at a time.
fn Chart.below(self, column: Int) -> List<Spot> {
  spots = List.filled_by(@spots.size, down => @at(column, @gap_row() + 1 + down))
  spots.split_where(spot => not is_setup_mark(spot))[0]
}

fn is_setup_mark(spot: Spot) -> Bool {
  spot.char == '·' or (spot.char is '█' | '0'..='9' and spot.style.color is not :usual)
}

// A shaft is either plotted, as the one solid cell in its line, or written as a number.
pub fn Chart.shaft_of(self, end: Size) -> Size {
  line = @below(@column(end))
  if line[0].char.is_digit() { return number_in(line) - 1 }
  expect line.count(spot => spot.char == '█') == 1
  line.find_where(spot => spot.char == '█') else panic("nothing is plotted")
}

// Pedals are either plotted, as solid cells two columns wide, or written as in 3 or 3+4.
pub fn Chart.pedals_of(self, pick: Size) -> List<Size> {
  line = @spots[@row(pick)][@gap_column() + 1..]
  if line[0].char.is_digit() {
    return line.split_where(spot => spot.char == '+').map(digits => Size(number_in(digits) - 1))
  }

  pedals = List.filled_by(line.size / 2, at => Size(at)).filter(at => line[2 * at].char == '█')
  expect not pedals.is_empty() and line.count(spot => spot.char == '█') == 2 * pedals.size
  pedals
}

// Returns none if the tie-up isn't plotted.
pub fn Chart.is_tied(self, pedal: Size, shaft: Size) -> Bool? {
  (try @below(@gap_column() + 1 + 2 * pedal).get(shaft)).char == '█'
}
