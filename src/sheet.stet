// The instructions that the weaver takes to her loom.
import unicode/wrapping
import ./draft { Study }
import ./dye { Dye }
import ./grid { Axis }
import ./setup { Setup }

// Threads are listed in blocks of this many, so that she can keep her place.
const block_size = 12

// The most characters in a line of pedaling for two feet, or of the threads that the loom has no
// shaft or pedal for.
const line_width = 78

pub fn lines(study: Study) -> List<Text> {
  setup = study.setup
  var page = overview(study)
  section(edit page, "THREADING, from the left of the drawing", threading(setup))
  section(edit page, "TIE-UP, for a loom whose pedals {setup.shed.verb} the shafts", tie_up(setup))
  section(edit page, "PEDALING, from the top of the drawing", pedaling(setup))
  section(edit page, "COLORS", stripes(:warp, study.draft.warp) + stripes(:weft, study.draft.weft))
  section(edit page, "FLOATS longer than {study.draft.limits.longest_float}", float_list(study))
  page
}

fn section(edit page: List<Text>, title: Str, body: [Text]) {
  page.push("")
  page.push(title)
  page.extend(body)
}

fn overview(study: Study) -> List<Text> {
  setup = study.setup
  limits = study.draft.limits
  shafts = setup.shafts.with_noun("shaft", "shafts")
  pedals = setup.pedals().with_noun("pedal", "pedals")
  var page: List<Text> = [
    "One repeat is {study.draft.grid.dimensions()}, on {shafts} and {pedals}.",
  ]
  if setup.shafts > limits.shafts {
    page.push("Too many shafts: the loom has {limits.shafts}.")
    page.extend(thread_list("Ends without a shaft", study.blamed_threads(:warp)))
  }

  if setup.pedals() > limits.pedals {
    page.push("Too many pedals: the loom has {limits.pedals}.")
    page.extend(thread_list("Picks without a pedal", study.blamed_threads(:weft)))
  }

  if study.tie_up_failure is some(failure) { page.push(failure.message) }
  if setup.picks_on_two() > 0 {
    page.push("{setup.picks_on_two().with_noun("pick takes", "picks take")} two pedals at once.")
  }

  page
}

fn thread_list(title: Str, threads: [Size]) -> List<Text> {
  numbers = threads.map(thread => "{thread + 1}").join(", ")
  wrapping.at_spaces("{title}: {numbers}", F64(line_width), word => F64(word.size))
}

fn threading(setup: Setup) -> List<Text> {
  blocks(:warp, "Shaft", setup.threading.map(shaft => "{shaft + 1}"), block_size)
}

fn pedaling(setup: Setup) -> List<Text> {
  title = "Pedal"
  labels = setup.pedaling.map(press => press.label())
  room = (line_width - title.size) / column_width(labels)
  blocks(
    :weft,
    title,
    labels,
    if setup.picks_on_two() > 0 { min(room, block_size) } else { block_size },
  )
}

fn column_width(parts: [Text]) -> Size {
  var widest = "{parts.size}".size
  for part in parts { widest = max(widest, part.size) }
  widest + 2
}

// Pairs of lines, in which each thread's number stands above its shaft or its pedals.
fn blocks(axis: Axis, part_title: Str, parts: [Text], per_line: Size) -> List<Text> {
  width = column_width(parts)
  var page = List<Text>()
  for first in 0..parts.size by per_line {
    var upper = axis.thread_title.pad_end(part_title.size), lower = "{part_title}"
    for thread in first..min(first + per_line, parts.size) {
      upper.add("{thread + 1}".pad_start(width))
      lower.add(parts[thread].pad_start(width))
    }

    if first > 0 { page.push("") }
    page.push(upper)
    page.push(lower)
  }

  page
}

fn tie_up(setup: Setup) -> List<Text> {
  var page = List<Text>()
  for pedal, ties in setup.tie_up {
    var shafts = List<Text>()
    for shaft, is_tied in ties {
      if is_tied { shafts.push("{shaft + 1}") }
    }

    tied = match shafts {
      [] => "no shafts"
      [only] => "shaft {only}"
      else => "shafts {shafts.join(", ")}"
    }

    page.push("Pedal {pedal + 1} {setup.shed.verb}s {tied}")
  }

  page
}

fn stripes(axis: Axis, dyes: [Dye]) -> List<Text> {
  var page = List<Text>(), first = 0
  for last, dye in dyes {
    if dyes.get(last + 1) == dye { continue }
    threads = if first == last {
      "{axis.thread_title} {last + 1}"
    } else {
      "{axis.thread_title}s {first + 1}-{last + 1}"
    }

    page.push("{threads}: {dye.name}")
    first = last + 1
  }

  page
}

fn float_list(study: Study) -> List<Text> {
  var page = List<Text>()
  for axis in Axis.all {
    for thread, floats in study.floats.along(axis) {
      for float in floats {
        start = if float.is_loose {
          ""
        } else {
          ", from {axis.other().thread_name} {float.start + 1}"
        }

        page.push("{float.describe(study.draft.grid, axis, thread)}{start}")
      }
    }
  }

  if page.is_empty() { ["None"] } else { page }
}
