// Lays out the screen for each mode. Its sentences are in wording.stet, and its keys in keys.stet.
import colors { ColorSupport }
import extra/term_ui as ui
import extra/tui { Run, Style }
import ./app { App }
import ./chart
import ./cloth
import ./draft { Study }
import ./dye { Dye }
import ./grid { Axis }
import ./help
import ./keys
import ./review { Review }
import ./wording

const bold = Style { bold: true }
const alarm = Style { color: :red, bold: true }

// The editor, with the state that only its screen has.
pub data View {
  app: App,
  color_support: ColorSupport = :true_color,  // which colors she can see the yarns in
  is_showing_help: Bool = false,
}

// This runs again after every key or timer, so the state only changes inside a handler.
pub fn View.show(edit self) {
  top_line(@app.study.value)
  @show_mode()
  if wording.pedal_notices(@app.study.value) is some(text) { ui.text(text) }
  if wording.tie_up_warning(@app.study.value) is some(text) { warning(text) }

  keys.handle(edit @app, edit @is_showing_help)
  ui.key_help()
  if @is_showing_help {
    help.show(edit @is_showing_help, wording.shed_notice(@app.study.value))
  }
}

pub fn warning(text: Str) { ui.text(text, style: alarm) }

fn top_line(study: Study) {
  var runs: List<Run> = [Run { text: study.draft.grid.dimensions(), style: bold }]
  for figure in wording.figures(study) {
    if figure.is_too_high {
      runs.push(Run { text: "  {figure.text}!", style: alarm })
    } else {
      runs.push(Run { text: "  {figure.text} " })
    }
  }

  ui.styled_text(runs)
}

fn View.show_mode(self) {
  study = @app.study.value
  match @app.mode {
    :painting => @workbench(() => ui.text(wording.cursor_line(study, @app.cursor)))
    :selecting(_) => @workbench(() => ui.text(wording.selection_hint))
    :stamping => @workbench(() => stamp_line(@app))
    :dyeing(axis) => @workbench(() => @palette(axis))
    :merging(review) => @workbench(() => merge_lines(study, review.value))
    :viewing_cloth => @cloth_preview()
    :reading(page) => ui.scroll_list("sheet", page.value.size, at => ui.text(page.value[at]))
  }
}

// The chart, with the cloth beside it in the width that's left, and the mode's own lines below.
fn View.workbench(self, lines_below: fn()) {
  ui.with_size((columns, _) => ui.row(gap: 2, () => {
    width = min(chart.full_width(@app.study.value), columns - columns / 4)
    ui.canvas(width: :fixed(width), (edit frame) => chart.draw(edit frame, @app, @color_support))
    @cloth_preview()
  }))

  lines_below()
}

fn View.cloth_preview(self) {
  ui.canvas((edit frame) => {
    cloth.draw(edit frame, @app.draft(), @app.cursor, @color_support, at => @app.would_be_over(at))
  })
}

fn stamp_line(app: App) {
  var runs: List<Run> = [
    Run { text: app.motif_title(), style: bold },
    Run { text: "  {wording.stamp_settings(app.stamp)}" },
  ]
  if wording.seam_warning(app.stamp, app.grid()) is some(text) {
    runs.push(Run { text: "  {text}", style: alarm })
  }

  ui.styled_text(runs)
}

fn View.palette(self, axis: Axis) {
  var runs = List<Run>()
  for dye in Dye.all {
    runs.push(Run { text: "{dye.key}", style: bold })
    runs.push(Run { text: "██  ", style: Style { color: dye.color(@color_support) } })
  }

  runs.push(Run { text: wording.dye_report(@app.draft(), axis, @app.cursor.thread(axis)) })
  ui.styled_text(runs)
}

fn merge_lines(before: Study, review: Review) {
  ui.text(wording.merge_title(before, review), style: bold)
  ui.text(wording.merge_effects(before, review))
  if wording.loose_thread_warning(before, review) is some(text) { warning(text) }
}
