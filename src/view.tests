// A Session runs the view with no terminal.
import ./samples { drawn }

test "Space flips the cell under the cursor, which wraps round the edges" {
  var app = App { grid: drawn("... ...") }, session = ui.Session.new((40, 10))
  session.send_keys("\x1b[D\x1b[A ")
  frame = session.render((edit provider) => with ui.View = edit provider { show(edit app) })
  expect app.grid == drawn("... ..#") and frame.text().contains("..#")
}
