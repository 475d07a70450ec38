// What the screen shows, and what each key does.
import extra/term_ui as ui
import extra/tui { Run, Style }
import ./app { App }
import ./chart
import ./cloth
import ./draft { Limit, Study }
import ./dye { Dye }
import ./grid { Axis, Cell }
import ./help
import ./review { Review }
import ./sheet

const alarm = Style { color: :red, bold: true }

// How many threads Home, End, Page Up and Page Down move by.
const leap = 10

table Direction | arrow: tui.Key | letter: Char | capital: Char | leap_key: tui.Key | across: Int
    | down: Int {
  left     | :left  | 'h' | 'H' | :home      | -1 | 0
  right    | :right | 'l' | 'L' | :end       | 1  | 0
  upward   | :up    | 'k' | 'K' | :page_up   | 0  | -1
  downward | :down  | 'j' | 'J' | :page_down | 0  | 1
}

// This runs again after every key or timer, so the state only changes inside a handler.
pub fn show(edit app: App) {
  summary(app.study.value)
  mode = copy app.mode
  match mode {
    :painting => painting(edit app)
    :selecting(anchor) => selecting(edit app, anchor)
    :stamping => stamping(edit app)
    :dyeing(axis) => dyeing(edit app, axis)
    :merging(review) => merging(edit app, review.value)
    :viewing_cloth => viewing_cloth(edit app)
    :reading(page) => ui.scroll_list("sheet", page.value.size, at => ui.text(page.value[at]))
  }

  pedal_report(app.study.value)
  if app.mode is not :painting and ui.is_pressed(:escape, help: "back") { app.mode = :painting }
  if ui.is_pressed(:char('q'), help: if app.mode is :painting { "quit" } else { "" }) { ui.quit() }
  if ui.is_pressed(:char('?'), help: "keys") { app.is_showing_help = true }
  ui.key_help()
  if app.is_showing_help {
    help.show(edit app.is_showing_help, shed_notice(app.study.value))
  }
}

pub fn warning(text: Str) { ui.text(text, style: alarm) }

fn painting(edit app: App) {
  workbench(app)
  ui.text(cursor_report(app) + offer_of_two_feet(app.study.value))
  movement_keys(edit app)
  painting_keys(edit app)
  loom_keys(edit app)
  undo_keys(edit app)
  if ui.is_pressed(:char('v')) { app.mode = :selecting(app.cursor) }
  if ui.is_pressed(:char('s'), help: "stamp") { app.mode = :stamping }
  if app.study.setup.shafts > 1 and ui.is_pressed(:char('m'), help: "merge") {
    app.suggest_merges()
  }

  if ui.is_pressed(:char('c'), help: "color") { app.mode = :dyeing(:warp) }
  if ui.is_pressed(:char('w'), help: "cloth") { app.mode = :viewing_cloth }
  if ui.is_pressed(:char('i'), help: "instructions") {
    app.mode = :reading(Frozen.of(sheet.lines(app.study.value)))
  }
}

fn selecting(edit app: App, anchor: Cell) {
  workbench(app)
  ui.text("Move to the opposite corner of the block.")
  movement_keys(edit app)
  if ui.is_pressed(:enter, help: "pick it up as a stamp") { app.pick_up(anchor) }
}

fn stamping(edit app: App) {
  workbench(app)
  stamp_report(app)
  movement_keys(edit app)
  undo_keys(edit app)
  if ui.is_pressed(:char(' '), help: "stamp") or ui.is_pressed(:enter) { app.press_stamp() }
  if ui.is_pressed(:tab, help: "motif") { app.choose_motif(1) }
  if ui.is_pressed(:tab, mods: :shift) { app.choose_motif(-1) }
  if ui.is_pressed(:char('m'), help: "mirror") { app.stamp.mirror = app.stamp.mirror.next() }
  if ui.is_pressed(:char('r'), help: "repeat") { app.stamp.repeat = app.stamp.repeat.next() }
  if ui.is_pressed(:char('x')) { app.stamp.flip(:warp) }
  if ui.is_pressed(:char('y')) { app.stamp.flip(:weft) }
  if ui.is_pressed(:char('o')) { app.stamp.invert() }
  if ui.is_pressed(:char('e')) { app.grow_by_stamp(:warp) }
  if ui.is_pressed(:char('p')) { app.grow_by_stamp(:weft) }
}

fn stamp_report(app: App) {
  stamp = app.stamp
  var runs: List<Run> = [
    Run { text: app.motif_title(), style: Style { bold: true } },
    Run { text: "  Mirror: {stamp.mirror.title}  Repeat: {stamp.repeat.title}" },
  ]
  if Axis.all.any(axis => stamp.leaves_seam(app.grid(), axis)) {
    runs.push(Run {
      text: "  {stamp.period(:warp)} × {stamp.period(:weft)} leaves a seam",
      style: alarm,
    })
  }

  ui.styled_text(runs)
}

fn merging(edit app: App, review: Review) {
  workbench(app)
  ui.text(merge_title(app.study.value, review), style: Style { bold: true })
  ui.text(merge_effects(app.study.value, review))
  warn_of_loose_threads(app.study.value, review)
  movement_keys(edit app)
  if ui.is_pressed(:enter, help: "merge") { app.accept_merge(review) }
  if ui.is_pressed(:tab, help: "next suggestion") { app.look_at(review.step(app.draft(), 1)) }
  if ui.is_pressed(:tab, mods: :shift) { app.look_at(review.step(app.draft(), -1)) }
  if ui.is_pressed(:char('n'), help: "next changed cell") { app.visit_next(review.changes.keys()) }
}

fn merge_title(study: Study, review: Review) -> Text {
  merge = review.current()
  threading = study.setup.threading
  twins = threading.count(shaft => shaft == threading[merge.source]) - 1
  others = if twins == 0 { "" } else { " and {twins} more on its shaft" }
  "Suggestion {review.at + 1} of {review.merges.size}: "
    + "make end {merge.source + 1}{others} like end {merge.model + 1}."
}

fn merge_effects(before: Study, review: Review) -> Text {
  after = review.outcome
  "{review.changes.size.with_noun("change", "changes")} (+ rises, - sinks)."
    + " Shafts {before.setup.shafts} → {after.setup.shafts},"
    + " pedals {before.setup.pedals()} → {after.setup.pedals()},"
    + " floats {before.floats.count()} → {after.floats.count()}."
}

fn warn_of_loose_threads(before: Study, review: Review) {
  var counts = List<Text>()
  for axis in Axis.all {
    count = review.loosened(before, axis)
    if count > 0 {
      counts.push(count.with_noun(axis.thread_name, "{axis.thread_name}s"))
    }
  }

  if not counts.is_empty() { warning("Would never be woven in: {counts.join(", ")}.") }
}

fn dyeing(edit app: App, axis: Axis) {
  workbench(app)
  palette(app, axis)
  movement_keys(edit app)
  undo_keys(edit app)
  for dye in Dye.all {
    if ui.is_pressed(:char(dye.key)) { app.dye(axis, dye) }
  }

  other = axis.other()
  if ui.is_pressed(:tab, help: "color the {other.thread_name}s") { app.mode = :dyeing(other) }
  if ui.is_pressed(:char('r'), help: "repeat the colors before the cursor") {
    app.repeat_dyes(axis)
  }
}

fn palette(app: App, axis: Axis) {
  at = app.cursor.thread(axis)
  var runs = List<Run>()
  for dye in Dye.all {
    runs.push(Run { text: "{dye.key}", style: Style { bold: true } })
    runs.push(Run { text: "██  ", style: Style { color: dye.color(app.color_support) } })
  }

  runs.push(Run { text: "{axis.thread_name} {at + 1} is {app.draft().dye_of(axis, at).name}" })
  ui.styled_text(runs)
}

fn viewing_cloth(edit app: App) {
  cloth_preview(app)
  movement_keys(edit app)
}

fn summary(study: Study) {
  limits = study.draft.limits
  flagged = study.floats.count()
  runs: List<Run> = [
    Run { text: study.draft.grid.dimensions(), style: Style { bold: true } },
    gauge("Shafts", study.setup.shafts, limits.shafts),
    gauge("Pedals", study.setup.pedals(), limits.pedals),
    reading("Floats over {limits.longest_float}: {flagged}", flagged > 0),
  ]
  ui.styled_text(runs)
}

fn gauge(title: Str, needed: Size, available: Size) -> Run {
  reading("{title}: {needed} of {available}", needed > available)
}

fn reading(text: Str, is_trouble: Bool) -> Run {
  if is_trouble { Run { text: "  {text}!", style: alarm } } else { Run { text: "  {text} " } }
}

// This shares the cursor's line, so that the chart doesn't lose a row whenever the pedals run out.
fn offer_of_two_feet(study: Study) -> Text {
  limits = study.draft.limits
  if limits.feet is :one and study.setup.pedals() > limits.pedals {
    "  Press f for two feet."
  } else {
    ""
  }
}

const two_feet_notice = "Two feet are allowed."

fn shed_notice(study: Study) -> Text? {
  if study.setup.shed is :sinking { "Pedals lower the shafts." } else { none }
}

// The notices share a line, to spare the chart a row. A failure leaves no room for that.
fn pedal_report(study: Study) {
  var notices = List<Text>()
  if shed_notice(study) is some(notice) { notices.push(notice) }
  if study.draft.limits.feet is :two and study.failure is none { notices.push(two_feet_notice) }
  if not notices.is_empty() { ui.text(notices.join(" ")) }
  if study.failure is some(failure) { warning("{two_feet_notice} {failure.message}") }
}

// The chart, with the cloth beside it in the width that's left.
fn workbench(app: App) {
  ui.with_size((columns, _) => ui.row(gap: 2, () => {
    width = min(chart.full_width(app.study.value), columns - columns / 4)
    ui.canvas(width: :fixed(width), (edit frame) => chart.draw(edit frame, app))
    cloth_preview(app)
  }))
}

fn cloth_preview(app: App) {
  ui.canvas(
    (edit frame) => cloth.draw(
      edit frame,
      app.draft(),
      app.cursor,
      app.color_support,
      cell => app.would_be_over(cell),
    )
  )
}

fn cursor_report(app: App) -> Text {
  warnings = float_warnings(app)
  if not warnings.is_empty() { return warnings.join(" ") }

  setup = app.study.setup
  end = "End {app.cursor.end + 1} (shaft {setup.threading[app.cursor.end] + 1})"
  press = setup.pedaling[app.cursor.pick]
  noun = if press.takes_two() { "pedals" } else { "pedal" }
  pick = "pick {app.cursor.pick + 1} ({noun} {press.label()})"
  "{end} is {if app.is_over_at_cursor() { "over" } else { "under" }} {pick}."
}

fn float_warnings(app: App) -> List<Text> {
  floats = app.study.floats
  var warnings = List<Text>()
  if floats.along_end(app.cursor) is some(float) {
    warnings.push("{float.describe(app.grid(), :warp, app.cursor.end)}.")
  }

  if floats.along_pick(app.cursor) is some(float) {
    warnings.push("{float.describe(app.grid(), :weft, app.cursor.pick)}.")
  }

  warnings
}

fn movement_keys(edit app: App) {
  for way in Direction.all {
    if ui.is_pressed(way.arrow) or ui.is_pressed(:char(way.letter)) {
      app.move(way.across, way.down)
    }

    if ui.is_pressed(way.leap_key) { app.move(way.across * leap, way.down * leap) }
  }
}

fn painting_keys(edit app: App) {
  if ui.is_pressed(:char(' '), help: "flip") { app.flip_cell() }
  if ui.is_pressed(:char('e')) { app.add_thread(:warp) }
  if ui.is_pressed(:char('E')) { app.remove_thread(:warp) }
  if ui.is_pressed(:char('p')) { app.add_thread(:weft) }
  if ui.is_pressed(:char('P')) { app.remove_thread(:weft) }
  for way in Direction.all {
    if ui.is_pressed(way.arrow, mods: :shift) or ui.is_pressed(:char(way.capital)) {
      app.drag(way.across, way.down)
    }
  }
}

fn loom_keys(edit app: App) {
  if ui.is_pressed(:char('n')) { app.visit_next(app.study.floats.starts()) }
  if ui.is_pressed(:char('b')) { app.visit_blamed(:warp) }
  if ui.is_pressed(:char('B')) { app.visit_blamed(:weft) }
  limit_keys(edit app, :shafts, '-', '+')
  limit_keys(edit app, :pedals, '[', ']')
  limit_keys(edit app, :longest_float, '<', '>')
  if ui.is_pressed(:char('d')) { app.switch_shed() }
  if ui.is_pressed(:char('f')) {
    app.change((edit draft) => draft.limits.feet = draft.limits.feet.other())
  }
}

fn limit_keys(edit app: App, limit: Limit, fewer: Char, more: Char) {
  if ui.is_pressed(:char(fewer)) { app.change((edit draft) => draft.limits.adjust(limit, -1)) }
  if ui.is_pressed(:char(more)) { app.change((edit draft) => draft.limits.adjust(limit, 1)) }
}

fn undo_keys(edit app: App) {
  if ui.is_pressed(:char('u')) { app.undo() }
  if ui.is_pressed(:char('U')) { app.redo() }
}
