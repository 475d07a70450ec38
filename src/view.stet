// What the screen shows, and what each key does.
import extra/term_ui as ui
import extra/tui { Run, Style }
import ./app { App }
import ./chart { Layout }
import ./draft { Study }

const alarm = Style { color: :red, bold: true }

// How many threads Home, End, Page Up and Page Down move by.
const leap = 10

table Direction | arrow: tui.Key | letter: Char | capital: Char | leap_key: tui.Key | across: Int
    | down: Int {
  left     | :left  | 'h' | 'H' | :home      | -1 | 0
  right    | :right | 'l' | 'L' | :end       | 1  | 0
  upward   | :up    | 'k' | 'K' | :page_up   | 0  | -1
  downward | :down  | 'j' | 'J' | :page_down | 0  | 1
}

// This runs again after every key or timer, so the state only changes inside a handler.
pub fn show(edit app: App) {
  summary(app.study.value)
  workbench(app)
  ui.label(cursor_report(app))
  movement_keys(edit app)
  painting_keys(edit app)
  if ui.is_pressed(:char('q'), help: "quit") { ui.quit() }
  ui.key_help()
}

fn summary(study: Study) {
  grid = study.draft.grid
  limits = study.draft.limits
  size = "{grid.ends().with_noun("end", "ends")} × {grid.picks.with_noun("pick", "picks")}"
  runs: List<Run> = [
    Run { text: size, style: Style { bold: true } },
    gauge("Shafts", study.setup.shafts, limits.shafts),
    gauge("Pedals", study.setup.pedals(), limits.pedals),
  ]
  ui.styled_text(runs, wraps: false)
}

fn gauge(title: Str, needed: Size, available: Size) -> Run {
  reading("{title}: {needed} of {available}", needed > available)
}

fn reading(text: Str, is_trouble: Bool) -> Run {
  if is_trouble { Run { text: "  {text}!", style: alarm } } else { Run { text: "  {text} " } }
}

fn workbench(app: App) {
  ui.canvas((edit frame) => {
    chart.draw(
      edit frame,
      app.study.value,
      Layout.new(app.study.value, app.cursor, frame.columns, frame.rows),
    )
  })
}

fn cursor_report(app: App) -> Text {
  setup = app.study.setup
  end = "End {app.cursor.end + 1} (shaft {setup.threading[app.cursor.end] + 1})"
  pick = "pick {app.cursor.pick + 1} (pedal {setup.pedaling[app.cursor.pick] + 1})"
  "{end} is {if app.is_over_at_cursor() { "over" } else { "under" }} {pick}."
}

fn movement_keys(edit app: App) {
  for way in Direction.all {
    if ui.is_pressed(way.arrow) or ui.is_pressed(:char(way.letter)) {
      app.move(way.across, way.down)
    }

    if ui.is_pressed(way.leap_key) { app.move(way.across * leap, way.down * leap) }
  }
}

fn painting_keys(edit app: App) {
  if ui.is_pressed(:char(' '), help: "flip") { app.flip_cell() }
  for way in Direction.all {
    if ui.is_pressed(way.arrow, mods: :shift) or ui.is_pressed(:char(way.capital)) {
      app.drag(way.across, way.down)
    }
  }
}
