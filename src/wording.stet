// The sentences that the screen has round the chart.
import ./draft { Draft, Study }
import ./draft_file { Trouble }
import ./grid { Axis, Cell, Grid }
import ./review { Review }
import ./stamp { Stamp }

pub fn file_warnings(trouble: Trouble, rescue_folder: Path?) -> List<Text> {
  match trouble {
    :out_of_date => ["Something else has changed the file. Open it again to see the change."]
    :not_saved(error, offers_overwrite) => {
      offer = if offers_overwrite { " (Ctrl-S to overwrite)" } else { "" }
      var warnings: List<Text> = ["Not saved{offer}: {error}"]
      if rescue_folder is some(folder) {
        warnings.push("If you leave, the drawing goes in {folder}")
      }

      warnings
    }
  }
}

// One of the counts on the top line.
pub data Figure { text: Text, is_too_high: Bool }

pub fn figures(study: Study) -> List<Figure> {
  limits = study.draft.limits
  flagged = study.floats.count()
  [
    gauge("Shafts", study.setup.shafts, limits.shafts),
    gauge("Pedals", study.setup.pedals(), limits.pedals),
    Figure { text: "Floats over {limits.longest_float}: {flagged}", is_too_high: flagged > 0 },
  ]
}

fn gauge(title: Str, needed: Size, available: Size) -> Figure {
  Figure { text: "{title}: {needed} of {available}", is_too_high: needed > available }
}

// The offer shares this line, so that the chart doesn't lose a row whenever the pedals run out.
pub fn cursor_line(study: Study, cursor: Cell) -> Text {
  warnings = float_warnings(study, cursor)
  report = if warnings.is_empty() { crossing_report(study, cursor) } else { warnings.join(" ") }
  report + offer_of_two_feet(study)
}

fn crossing_report(study: Study, cursor: Cell) -> Text {
  end = "End {cursor.end + 1} (shaft {study.setup.threading[cursor.end] + 1})"
  press = study.setup.pedaling[cursor.pick]
  noun = if press.takes_two() { "pedals" } else { "pedal" }
  pick = "pick {cursor.pick + 1} ({noun} {press.label()})"
  side = if study.draft.grid.is_over(cursor.end, cursor.pick) { "over" } else { "under" }
  "{end} is {side} {pick}."
}

fn float_warnings(study: Study, cursor: Cell) -> List<Text> {
  Axis.all.filter_map(axis => {
    float = try study.floats.through(axis, cursor)
    "{float.describe(study.draft.grid, axis, cursor.thread(axis))}."
  })
}

fn offer_of_two_feet(study: Study) -> Text {
  limits = study.draft.limits
  if limits.feet is :one and study.setup.pedals() > limits.pedals {
    "  Press f for two feet."
  } else {
    ""
  }
}

const two_feet_notice = "Two feet are allowed."

pub fn shed_notice(study: Study) -> Text? {
  if study.setup.shed is :sinking { "Pedals lower the shafts." } else { none }
}

// The notices share a line, to spare the chart a row. The warning leaves no room for that.
pub fn pedal_notices(study: Study) -> Text? {
  var notices = List<Text>()
  if shed_notice(study) is some(notice) { notices.push(notice) }
  if study.draft.limits.feet is :two and study.tie_up_failure is none {
    notices.push(two_feet_notice)
  }

  if notices.is_empty() { none } else { notices.join(" ") }
}

pub fn tie_up_warning(study: Study) -> Text? {
  failure = try study.tie_up_failure
  "{two_feet_notice} {failure.message}"
}

pub fn stamp_settings(stamp: Stamp) -> Text {
  "Mirror: {stamp.mirror.title}  Repeat: {stamp.repeat.title}"
}

pub fn seam_warning(stamp: Stamp, grid: Grid) -> Text? {
  if not Axis.all.any(axis => stamp.leaves_seam(grid, axis)) { return none }
  "{stamp.period(:warp)} × {stamp.period(:weft)} leaves a seam"
}

pub const selection_hint = "Move to the opposite corner of the block."

pub fn dye_report(draft: Draft, axis: Axis, thread: Size) -> Text {
  "{axis.thread_name} {thread + 1} is {draft.dye_of(axis, thread).name}"
}

pub fn merge_title(study: Study, review: Review) -> Text {
  merge = review.current()
  threading = study.setup.threading
  twins = threading.count(shaft => shaft == threading[merge.source]) - 1
  others = if twins == 0 { "" } else { " and {twins} more on its shaft" }
  "Suggestion {review.at + 1} of {review.merges.size}: "
    + "make end {merge.source + 1}{others} like end {merge.model + 1}."
}

pub fn merge_effects(before: Study, review: Review) -> Text {
  after = review.outcome
  "{review.changes.size.with_noun("change", "changes")} (+ rises, - sinks)."
    + " Shafts {before.setup.shafts} → {after.setup.shafts},"
    + " pedals {before.setup.pedals()} → {after.setup.pedals()},"
    + " floats {before.floats.count()} → {after.floats.count()}."
}

pub fn loose_thread_warning(before: Study, review: Review) -> Text? {
  var counts = List<Text>()
  for axis in Axis.all {
    count = review.loosened(before, axis)
    if count > 0 {
      counts.push(count.with_noun(axis.thread_name, "{axis.thread_name}s"))
    }
  }

  if counts.is_empty() { none } else { "Would never be woven in: {counts.join(", ")}." }
}
