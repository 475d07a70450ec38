// What each key does. The line of keys lists those that have `help`, in their order here.
import extra/term_ui as ui
import extra/tui
import ./app { App }
import ./draft { Limit }
import ./dye { Dye }
import ./grid { Axis, Cell }
import ./review { Review }

// How many threads Home, End, Page Up and Page Down move by.
const leap = 10

table Direction | arrow: tui.Key | letter: Char | capital: Char | leap_key: tui.Key | across: Int
    | down: Int {
  left     | :left  | 'h' | 'H' | :home      | -1 | 0
  right    | :right | 'l' | 'L' | :end       | 1  | 0
  upward   | :up    | 'k' | 'K' | :page_up   | 0  | -1
  downward | :down  | 'j' | 'J' | :page_down | 0  | 1
}

pub fn handle(edit app: App, edit is_showing_help: Bool) {
  mode = copy app.mode
  match mode {
    :painting => painting(edit app)
    :selecting(anchor) => selecting(edit app, anchor)
    :stamping => stamping(edit app)
    :dyeing(axis) => dyeing(edit app, axis)
    :merging(review) => merging(edit app, review.value)
    :viewing_cloth => movement_keys(edit app)
    :reading(_) => {}  // The list of lines takes the keys that scroll it.
  }

  if app.mode is not :painting and ui.is_pressed(:escape, help: "back") { app.mode = :painting }
  if ui.is_pressed(:char('q'), help: if app.mode is :painting { "quit" } else { "" }) { ui.quit() }
  if ui.is_pressed(:char('?'), help: "keys") { is_showing_help = true }
}

fn painting(edit app: App) {
  movement_keys(edit app)
  drawing_keys(edit app)
  finding_keys(edit app)
  loom_keys(edit app)
  undo_keys(edit app)
  if ui.is_pressed(:char('v')) { app.mode = :selecting(app.cursor) }
  if ui.is_pressed(:char('s'), help: "stamp") { app.mode = :stamping }
  if app.study.setup.shafts > 1 and ui.is_pressed(:char('m'), help: "merge") {
    app.suggest_merges()
  }

  if ui.is_pressed(:char('c'), help: "color") { app.mode = :dyeing(:warp) }
  if ui.is_pressed(:char('w'), help: "cloth") { app.mode = :viewing_cloth }
  if ui.is_pressed(:char('i'), help: "instructions") { app.read_sheet() }
}

fn selecting(edit app: App, anchor: Cell) {
  movement_keys(edit app)
  if ui.is_pressed(:enter, help: "pick it up as a stamp") { app.pick_up(anchor) }
}

fn stamping(edit app: App) {
  movement_keys(edit app)
  undo_keys(edit app)
  if ui.is_pressed(:char(' '), help: "stamp") or ui.is_pressed(:enter) { app.press_stamp() }
  if ui.is_pressed(:tab, help: "motif") { app.choose_motif(1) }
  if ui.is_pressed(:tab, mods: :shift) { app.choose_motif(-1) }
  if ui.is_pressed(:char('m'), help: "mirror") { app.stamp.mirror = app.stamp.mirror.next() }
  if ui.is_pressed(:char('r'), help: "repeat") { app.stamp.repeat = app.stamp.repeat.next() }
  if ui.is_pressed(:char('x')) { app.stamp.flip(:warp) }
  if ui.is_pressed(:char('y')) { app.stamp.flip(:weft) }
  if ui.is_pressed(:char('o')) { app.stamp.invert() }
  if ui.is_pressed(:char('e')) { app.grow_by_stamp(:warp) }
  if ui.is_pressed(:char('p')) { app.grow_by_stamp(:weft) }
}

fn dyeing(edit app: App, axis: Axis) {
  movement_keys(edit app)
  undo_keys(edit app)
  for dye in Dye.all {
    if ui.is_pressed(:char(dye.key)) { app.dye(axis, dye) }
  }

  other = axis.other()
  if ui.is_pressed(:tab, help: "color the {other.thread_name}s") { app.mode = :dyeing(other) }
  if ui.is_pressed(:char('r'), help: "repeat the colors before the cursor") {
    app.repeat_dyes(axis)
  }
}

fn merging(edit app: App, review: Review) {
  movement_keys(edit app)
  if ui.is_pressed(:enter, help: "merge") { app.accept_merge(review) }
  if ui.is_pressed(:tab, help: "next suggestion") { app.look_at(review.step(app.draft(), 1)) }
  if ui.is_pressed(:tab, mods: :shift) { app.look_at(review.step(app.draft(), -1)) }
  if ui.is_pressed(:char('n'), help: "next changed cell") { app.visit_next(review.changes.keys()) }
}

fn movement_keys(edit app: App) {
  for way in Direction.all {
    if ui.is_pressed(way.arrow) or ui.is_pressed(:char(way.letter)) {
      app.move(way.across, way.down)
    }

    if ui.is_pressed(way.leap_key) { app.move(way.across * leap, way.down * leap) }
  }
}

fn drawing_keys(edit app: App) {
  if ui.is_pressed(:char(' '), help: "flip") { app.flip_cell() }
  if ui.is_pressed(:char('e')) { app.add_thread(:warp) }
  if ui.is_pressed(:char('E')) { app.remove_thread(:warp) }
  if ui.is_pressed(:char('p')) { app.add_thread(:weft) }
  if ui.is_pressed(:char('P')) { app.remove_thread(:weft) }
  for way in Direction.all {
    if ui.is_pressed(way.arrow, mods: :shift) or ui.is_pressed(:char(way.capital)) {
      app.drag(way.across, way.down)
    }
  }
}

fn finding_keys(edit app: App) {
  if ui.is_pressed(:char('n')) { app.visit_next(app.study.floats.starts()) }
  if ui.is_pressed(:char('b')) { app.visit_blamed(:warp) }
  if ui.is_pressed(:char('B')) { app.visit_blamed(:weft) }
}

fn loom_keys(edit app: App) {
  limit_keys(edit app, :shafts, '-', '+')
  limit_keys(edit app, :pedals, '[', ']')
  limit_keys(edit app, :longest_float, '<', '>')
  if ui.is_pressed(:char('d')) { app.switch_shed() }
  if ui.is_pressed(:char('f')) { app.switch_feet() }
}

fn limit_keys(edit app: App, limit: Limit, fewer: Char, more: Char) {
  if ui.is_pressed(:char(fewer)) { app.adjust_limit(limit, -1) }
  if ui.is_pressed(:char(more)) { app.adjust_limit(limit, 1) }
}

fn undo_keys(edit app: App) {
  if ui.is_pressed(:char('u')) { app.undo() }
  if ui.is_pressed(:char('U')) { app.redo() }
}
