// The state of the editor, and what the weaver can do to it. This knows nothing of keys or screens.
import ./draft { Count, Draft, Limit, Limits, Study }
import ./dye { Dye }
import ./grid { Axis, Cell, Grid }
import ./review { Review }
import ./sheet
import ./stamp { Block, Preset, Stamp }

// What the weaver is doing, which decides what the screen shows and what the keys mean.
pub type Mode =
  | painting
  | selecting(anchor: Cell)
  | stamping
  | dyeing(Axis)
  | merging(Frozen<Review>)
  | viewing_cloth
  | reading(Frozen<List<Text>>)

data Motif { title: Text, grid: Grid }

type Versions = Frozen<List<Frozen<Draft>>>

// The event loop copies this for every key, so whatever is large is frozen.
pub type App {
  pub readonly study: Frozen<Study>,
  pub readonly cursor: Cell = Cell { end: 0, pick: 0 },
  pub mode: Mode = :painting,
  pub stamp: Stamp,
  motifs: List<Motif>,  // the presets, and then the blocks that she has picked up
  chosen_motif: Size = 0,
  earlier: Versions = Frozen.of([]),
  undone: Versions = Frozen.of([]),
}
  // **Every edit can be undone.** A method leaves the draft alone, or keeps the one that it leaves
  // for undoing, or else is an undo, and keeps that one for redoing.
  claim every method except [switch_to] {
    (@study.draft == old @study.draft and @earlier == old @earlier)
      or is_pushed(old @study.draft, old @earlier, @earlier)
      or (is_pushed(@study.draft, @earlier, old @earlier)
        and is_pushed(old @study.draft, old @undone, @undone))
  }

  // **What's undone can be redone,** until a new edit. Nothing else is ever there to redo.
  claim every method except [switch_to] {
    if @earlier == old @earlier {
      @undone == old @undone
    } else if is_pushed(old @study.draft, old @earlier, @earlier) {
      @undone.value.is_empty() or is_pushed(@study.draft, @undone, old @undone)
    } else {
      is_pushed(old @study.draft, old @undone, @undone)
    }
  }

// Whether `longer` is `shorter` with this draft after it.
spec fn is_pushed(draft: Draft, shorter: Versions, longer: Versions) -> Bool {
  longer.value.size == shorter.value.size + 1
    and longer.value[..shorter.value.size] == shorter.value
    and longer.value[shorter.value.size].value == draft
}

pub fn App.new(draft: Draft) -> App {
  motifs = Preset.all.map(preset => Motif { title: preset.title, grid: preset.motif() })
  App { study: Frozen.of(Study.new(draft)), stamp: Stamp { motif: motifs[0].grid }, motifs }
}

pub fn App.draft(self) -> read Draft { @study.draft }

pub fn App.grid(self) -> read Grid { @study.draft.grid }

// Every edit goes through here, so that it can be undone.
fn App.change(edit self, apply: fn(edit Draft)) {
  var changed = copy @draft()
  apply(edit changed)
  if changed == @draft() { return }

  add_version(edit @earlier, @study.draft)
  @undone = Frozen.of([])
  @switch_to(changed)
}

pub fn App.undo(edit self) {
  claim (old @earlier).value.is_empty() or is_pushed(@draft(), @earlier, old @earlier)

  version = take_version(edit @earlier) else return
  add_version(edit @undone, @study.draft)
  @switch_to(version.value)
}

pub fn App.redo(edit self) {
  claim (old @undone).value.is_empty() or is_pushed(@draft(), @undone, old @undone)

  version = take_version(edit @undone) else return
  add_version(edit @earlier, @study.draft)
  @switch_to(version.value)
}

fn add_version(edit versions: Versions, draft: Draft) {
  versions.edit_value(list => list.push(Frozen.of(draft)))
}

fn take_version(edit versions: Versions) -> Frozen<Draft>? {
  latest = try versions.value.last()
  versions.edit_value(list => _ = list.pop())
  latest
}

// If the drawing has shrunk from under the cursor, the cursor goes to the nearest cell.
fn App.switch_to(edit self, draft: Draft) {
  @study = Frozen.of(Study.new(draft))
  @cursor = Cell {
    end: min(@cursor.end, draft.grid.ends() - 1),
    pick: min(@cursor.pick, draft.grid.picks - 1),
  }
}

// The drawing is one repeat of the cloth, so leaving by one edge comes back in by the other.
pub fn App.move(edit self, across: Int, down: Int) {
  @cursor = Cell {
    end: (@cursor.end + across).floor_mod(@grid().ends()),
    pick: (@cursor.pick + down).floor_mod(@grid().picks),
  }
}

// Goes to the next of these cells in reading order, and back to the first after the last.
pub fn App.visit_next(edit self, cells: [Cell]) {
  here = (@cursor.pick, @cursor.end)
  if cells.min_by(cell => ((cell.pick, cell.end) <= here, cell.pick, cell.end)) is some(next) {
    @cursor = next
  }
}

// Goes right to the next end that has a `!`, or down to the next such pick, and round the edge.
pub fn App.visit_blamed(edit self, axis: Axis) {
  claim @study == old @study and @cursor.thread(axis.other()) == (old @cursor).thread(axis.other())

  // **Just the threads to blame.** It lands on one if there's any, and passes over none.
  claim @cursor == old @cursor or @study.is_on_surplus(axis, @cursor.thread(axis))
  claim every thread: Size {
    if @study.is_on_surplus(axis, thread) {
      @study.is_on_surplus(axis, @cursor.thread(axis))
        and not is_passed((old @cursor).thread(axis), @cursor.thread(axis), thread)
    }
  }

  blamed = @study.blamed_threads(axis)
  here = @cursor.thread(axis)
  next = blamed.first_where(thread => thread > here) else blamed.first() else return
  match axis {
    :warp => @cursor.end = next
    :weft => @cursor.pick = next
  }
}

// Whether a move forward passes over the thread. If it ends where it began, it went full circle.
spec fn is_passed(from: Size, to: Size, thread: Size) -> Bool {
  if from < to { from < thread < to } else { from < thread or thread < to }
}

pub fn App.is_over_at_cursor(self) -> Bool { @grid().is_over(@cursor.end, @cursor.pick) }

fn App.paint(edit self, is_over: Bool) {
  cell = @cursor
  @change((edit draft) => draft.paint(cell, is_over))
}

pub fn App.flip_cell(edit self) { @paint(not @is_over_at_cursor()) }

// Moves, and paints the new cell like the one that the cursor left.
pub fn App.drag(edit self, across: Int, down: Int) {
  is_over = @is_over_at_cursor()
  @move(across, down)
  @paint(is_over)
}

pub fn App.add_thread(edit self, axis: Axis) {
  at = @cursor.thread(axis)
  @change((edit draft) => draft.duplicate(axis, at))
}

// The last end and the last pick stay.
pub fn App.remove_thread(edit self, axis: Axis) {
  at = @cursor.thread(axis)
  if @grid().threads(axis) > 1 { @change((edit draft) => draft.remove(axis, at)) }
}

// Moves on to the next thread, so that a stripe can be typed straight in.
pub fn App.dye(edit self, axis: Axis, dye: Dye) {
  at = @cursor.thread(axis)
  @change((edit draft) => draft.dye(axis, at, dye))
  match axis {
    :warp => @move(1, 0)
    :weft => @move(0, 1)
  }
}

// Repeats the colors of the threads that come before the cursor.
pub fn App.repeat_dyes(edit self, axis: Axis) {
  count = Count.of(@cursor.thread(axis)) else return
  @change((edit draft) => draft.repeat_dyes(axis, count))
}

pub fn App.adjust_limit(edit self, limit: Limit, step: Int) {
  @change((edit draft) => draft.limits.adjust(limit, step))
}

pub fn App.switch_feet(edit self) {
  @change((edit draft) => draft.limits.feet = draft.limits.feet.other())
}

pub fn App.switch_shed(edit self) {
  spec before = old @study.draft
  claim @draft().limits.shed != before.limits.shed

  // **Nothing else that she has decided changes,** so a second switch brings back the same draft.
  claim @grid() == before.grid and @draft().warp == before.warp and @draft().weft == before.weft
  claim Limits { ..@draft().limits, shed: before.limits.shed } == before.limits

  @change((edit draft) => draft.limits.shed = draft.limits.shed.other())
}

pub fn App.read_sheet(edit self) { @mode = :reading(Frozen.of(sheet.lines(@study.value))) }

// With one shaft there's nothing to merge, so this goes back to painting.
pub fn App.suggest_merges(edit self) {
  if Review.start(@draft()) is some(review) { @look_at(review) } else { @mode = :painting }
}

// The cursor goes to a changed cell, to bring that part of a large drawing into sight.
pub fn App.look_at(edit self, take review: Review) {
  @visit_next(review.changes.keys())
  @mode = :merging(Frozen.of(review))
}

// The suggestions keep coming until the drawing fits the loom.
pub fn App.accept_merge(edit self, review: Review) {
  claim @draft() == review.outcome.draft

  @change((edit draft) => draft = review.outcome.draft)
  if @study.setup.shafts > @draft().limits.shafts { @suggest_merges() } else { @mode = :painting }
}

// Goes on through the motifs, or back. The stamp keeps its way of mirroring and repeating.
pub fn App.choose_motif(edit self, step: Int) {
  @chosen_motif = (@chosen_motif + step).floor_mod(@motifs.size)
  @stamp.motif = @motifs[@chosen_motif].grid
}

pub fn App.motif_title(self) -> Str { @motifs[@chosen_motif].title }

// Makes a stamp of the block between the anchor and the cursor, and holds it over that block.
pub fn App.pick_up(edit self, anchor: Cell) {
  block = Block { from: anchor, to: @cursor }
  @stamp = Stamp { motif: block.copy_from(@grid()) }
  @chosen_motif = @motifs.size
  @motifs.push(Motif { title: "your own", grid: @stamp.motif })
  @cursor = block.corner()
  @mode = :stamping
}

pub fn App.press_stamp(edit self) {
  // **As previewed.** Every cell comes out as it was shown, whether the stamp covers it or not.
  claim @grid().ends() == (old self).grid().ends() and @grid().picks == (old self).grid().picks
  claim if old @mode is :stamping {
    every cell: Cell {
      if @grid().has(cell) {
        @grid().is_over(cell.end, cell.pick) == (old self).would_be_over(cell)
      }
    }
  }

  claim @draft().has_colors_and_limits_of((old self).draft())

  stamped = @stamp.pressed_on(@grid(), @cursor)
  @change((edit draft) => draft.redraw(stamped))
}

// Makes room for one more repeat of the stamp, at the right or the bottom.
pub fn App.grow_by_stamp(edit self, axis: Axis) {
  count = @stamp.period(axis)
  @change((edit draft) => draft.extend(axis, count))
}

// Whether the end would be on top here, after the stamp or the merge that's being previewed.
pub fn App.would_be_over(self, cell: Cell) -> Bool {
  if @mode is :merging(review) {
    return review.outcome.draft.grid.is_over(cell.end, cell.pick)
  }

  if @mode is :stamping and @stamp.paint_at(@grid(), @cursor, cell) is some(paint) { return paint }
  @grid().is_over(cell.end, cell.pick)
}
