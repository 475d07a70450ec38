// What main sends to terminals of many colors, of few and of none.
import io
import extra/tui
import ./app { App }
import ./draft { Draft }
import ./draft_json
import ./main { frame_after, run }
import ./samples { Design, drawn }
import ./screen { Outcome, colors_down }

with main

table Colorful | variable: Str | value: Str {
  sixteen      | "TERM"        | "xterm"
  indexed      | "TERM"        | "xterm-256color"
  millions     | "COLORTERM"   | "truecolor"
}

table Colorless | variable: Str | value: Str {
  by_choice     | "NO_COLOR"    | "1"
  by_nature     | "TERM"        | "dumb"
}

fn Colorless.vars(self) -> List<(Text, Text)> { [("TERM", "xterm-256color"), (@variable, @value)] }

// What a terminal with these variables shows of a draft, after the keys.
fn screen_of(draft: Draft, keys: Str, vars: [(Text, Text)]) -> Text {
  frame_of(draft, keys, vars).text()
}

fn frame_of(draft: Draft, keys: Str, vars: [(Text, Text)]) -> tui.Frame {
  Env.vars = Map.of_pairs(vars)
  io.save("scarf.json", draft_json.encode(draft))
  var frame = tui.Frame.new((0, 0))
  _ = run([(100ms, keys), (300ms, "q")], () => frame = frame_after(200ms))
  frame
}

fn palette_in(frame: tui.Frame) -> List<tui.Color> {
  frame.runs()[22].filter(run => run.text.starts_with("██")).map(run => run.style.color)
}

fn cloth_on_terminal(draft: Draft, vars: [(Text, Text)]) -> List<Text> {
  screen_of(draft, "w", vars).lines()[1..23].map(line => line.pad_end(80))
}

test "the palette has the colors that were chosen for 256, and for 16" {
  expect palette_in(frame_of(Draft.starter(), "c", [("TERM", "xterm-256color")]))
    == [230, 25, 124, 178, 65, 110, 90, 211, 94, 236].map(number => tui.Color.numbered(u8(number)))

  // Numbers 0 to 7 are read back by their names.
  named: List<tui.Color> = [:black, :red, :green, :yellow, :blue, :magenta, :cyan, :white]
  sixteen = named + List.filled_by(8, at => tui.Color.numbered(u8(8 + at)))
  expect palette_in(frame_of(Draft.starter(), "c", [("TERM", "xterm")]))
    == [7, 4, 1, 11, 2, 14, 5, 13, 3, 8].map(number => sixteen[number])
}

test "a twill of two yarns isn't one flat color on a terminal of 256 colors, or of 16" {
  (term, keys) = each(("xterm-256color", "c\t7r"), ("xterm", "c4r"), ("xterm", "c3r\t9r"))
  cloth = frame_of(Draft.starter(), keys + "\x1bw", [("TERM", term)]).runs()[1]
  expect cloth[0].text.starts_with("▀") and cloth[0].style.color != cloth[0].style.background
}

test "on any color terminal, each yarn has a color of its own in the palette, the bars and the cloth" (
  design: Design,
  colorful: Colorful,
) {
  draft = design.draft()
  frame = frame_of(draft, "c", [("TERM", "xterm"), (colorful.variable, colorful.value)])
  palette = palette_in(frame)
  expect Set.of(palette).size == 10

  chart = Outcome { app: App.new(draft), frame }.chart()
  (warp, weft) =
    (draft.warp.map(dye => palette[Int(dye)]), draft.weft.map(dye => palette[Int(dye)]))
  expect chart.ends.map(end => chart.end_color(end)) == warp
  expect chart.picks.map(pick => chart.pick_color(pick)) == weft

  cloth = List.filled_by(80, column => colors_down(frame, column)).filter(end => not end.is_empty())
  for cell in chart.cells() {
    on_top = if draft.grid.is_over(cell.end, cell.pick) { warp[cell.end] } else { weft[cell.pick] }
    expect cloth[cell.end][cell.pick] == on_top
  }
}

test "a striped weft leaves no marks in the cloth without color, and still shows with it" {
  var twill = Draft.new(drawn("##.. .##. ..## #..#"))
  for pick in [1, 3] { twill.dye(:weft, pick, :madder) }

  plain = cloth_on_terminal(twill, [("TERM", "xterm-256color"), ("NO_COLOR", "1")])
  for row, line in plain { expect line.starts_with(["▀█▄ ▀█▄ ", "▄ ▀█▄ ▀█"][row % 2]) }
  expect cloth_on_terminal(twill, [("TERM", "xterm-256color")])[0].starts_with("▀█▄▀▀█▄▀")
}

test "without color, the cloth has ink just where an end is on top" (
  design: Design,
  colorless: Colorless,
) {
  grid = design.draft().grid
  for row, line in cloth_on_terminal(design.draft(), colorless.vars()) {
    for column, block in line.char_list() {
      expect (block is '█' | '▀') == grid.is_over(column % grid.ends(), 2 * row % grid.picks)
      expect (block is '█' | '▄') == grid.is_over(column % grid.ends(), (2 * row + 1) % grid.picks)
    }
  }
}

test "without color, the yarns change nothing in the chart or the cloth beside it" (
  design: Design,
  colorless: Colorless,
  mode: u8,
) {
  dyed = design.draft()
  var undyed = Draft.new(dyed.grid)
  undyed.limits = dyed.limits
  keys = ["l", "vl", "s\tr", "m"][mode % 4]
  expect screen_of(dyed, keys, colorless.vars()) == screen_of(undyed, keys, colorless.vars())
}
