// Undo and redo, by the keys.
import random
import extra/term_ui as ui
import ./app { App }
import ./draft { Draft }
import ./samples { Design, Sketch, diagonal, drawn }
import ./screen { after, render, type_into }
import ./view { View }

// Whether the merge on the screen, if there's one, was worked out from the draft as it is now.
fn App.has_fresh_merge(self) -> Bool {
  :merging(review) = @mode else return true
  var expected = copy @draft()
  for cell in review.changes {
    expected.paint(cell, not @grid().is_over(cell.end, cell.pick))
  }

  review.outcome.draft == expected
}

test "edits are undone and redone, and a new edit ends the redoing" {
  grid = drawn("...")
  expect after(grid, " l u").app.grid() == drawn("#..")
  expect after(grid, " l uuuUUU").app.grid() == drawn("##.")
  expect after(grid, " ul U").app.grid() == drawn(".#.")
}

test "a key that changes nothing isn't a step to undo" {
  expect after(drawn(".#"), " Lu").app.grid() == drawn(".#")
}

test "r with no thread before the cursor changes nothing, and isn't a step to undo" {
  repeated = type_into(Draft.starter(), " cr")
  expect repeated.app.draft() == type_into(Draft.starter(), " ").app.draft()
  expect repeated.shows("Shafts: 5 of 4!")
  expect type_into(Draft.starter(), " cru").shows("Shafts: 4 of 4 ")
}

test "a limit that can go no lower isn't a step to undo" {
  expect type_into(Draft.starter(), "<<<<<<").shows("Floats over 1: 144!")
  expect type_into(Draft.starter(), "<<<<<<u").shows("Floats over 2: 0")
}

test "whatever keys are pressed, it can all be undone" (sketch: Sketch, choices: List<u8>) {
  first = Draft.new(sketch.grid())
  var view = View { app: App.new(first) }, session = ui.Session.new((40, 12))
  _ = render(edit session, edit view)
  for choice in choices {
    events = session.active_events()
    session.send_event(events[choice % events.size])
    _ = render(edit session, edit view)
    expect view.app.grid().has(view.app.cursor)
  }

  for _ in choices { view.app.undo() }
  expect view.app.draft() == first
}

test "u and U work with a stamp in hand, and while dyeing" {
  keys = each("sl ", "c3")
  (first, edited) = (after(diagonal(3), "").app.draft(), after(diagonal(3), keys).app.draft())
  expect edited != first and after(diagonal(3), keys + "u").app.draft() == first
  expect after(diagonal(3), keys + "uU").app.draft() == edited
}

test "whatever keys are pressed, u and U step through the drafts one at a time" (
  design: Design,
  seed: u32,
) {
  var view = View { app: App.new(design.draft()) }
  var session = ui.Session.new((12, 6))
  var rng = random.new(seed)
  var drafts: List<Draft> = [design.draft()], at = 0
  for _ in 0..40 {
    if session.has_quit() { session = ui.Session.new((12, 6)) }  // It would ignore the other keys.
    _ = render(edit session, edit view)
    events = session.active_events()
    event = events[rng.below(events.size)]
    session.send_event(event)
    _ = render(edit session, edit view)
    if event is :key(:char('u'), _) {
      at = max(at - 1, 0)
    } else if event is :key(:char('U'), _) {
      at = min(at + 1, drafts.size - 1)
    } else if view.app.draft() != drafts[at] {
      at += 1
      drafts.truncate(at)
      drafts.push(view.app.draft())
    }

    expect view.app.draft() == drafts[at] and view.app.has_fresh_merge()
  }

  for earlier in reverse drafts[..at] {
    view.app.undo()
    expect view.app.draft() == earlier
  }
}

test "no key leaves a merge on the screen that was for another drawing" {
  var session = ui.Session.new((12, 6)), view = View { app: after(diagonal(6), "l m").app }
  _ = render(edit session, edit view)
  session.send_event(each(session.active_events()))
  _ = render(edit session, edit view)
  expect view.app.has_fresh_merge()
}
