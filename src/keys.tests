import ./draft { Draft, Limits }
import ./samples { Blanket, Design, Few, diagonal, drawn, slipped_twill }
import ./screen { after, render, screen_keys, type_into }
import ./view { View }
import ./walk

test "Space flips the cell under the cursor, which wraps round the edges" {
  expect after(drawn("... ..."), "\x1b[D\x1b[A ").app.grid() == drawn("... ..#")
}

test "Home, End, Page Up and Page Down move by ten" {
  expect after(diagonal(25), "\x1b[F\x1b[6~\x1b[6~").app.cursor == Cell { end: 10, pick: 20 }
  expect after(diagonal(25), "\x1b[H\x1b[5~").app.cursor == Cell { end: 15, pick: 15 }
}

test "the cursor moves while dyeing, and while a merge is previewed" {
  expect after(diagonal(3), "c3ll").shows("end 1 is madder")
  expect after(diagonal(3), "mj").app.cursor.pick == 2
}

test "a shifted move drags the paint along" {
  expect after(drawn("... ..."), " L\x1b[1;2CJ").app.grid() == drawn("### ..#")
}

test "the loom's shafts and pedals can be changed, but not to none" {
  outcome = after(diagonal(4), "------+]][")
  expect outcome.shows("Shafts: 4 of 2!") and outcome.shows("Pedals: 4 of 7")
}

test "threads are added and removed at the cursor" {
  grid = drawn("#.. .#. ..#")
  expect after(grid, "le").app.grid() == drawn("#... .##. ...#")
  expect after(grid, "jp").app.grid() == drawn("#.. .#. .#. ..#")
  expect after(grid, "lE").app.grid() == drawn("#. .. .#")
  expect after(grid, "jP").app.grid() == drawn("#.. ..#")
}

test "the last end and the last pick can't be removed" {
  expect after(drawn("#. .."), "hkEEEPPP").app.grid() == drawn("#")
}

test "a stripe is typed in and repeated" {
  app = after(diagonal(5), "c13r\t4r").app
  expect app.draft().warp == [:natural, :madder, :natural, :madder, :natural]
  expect app.draft().weft.all(dye => dye is :gold)
}

test "colors stay with their threads as others come and go" {
  expect after(diagonal(3), "c345\x1bEe").app.draft().warp == [:gold, :gold, :moss]
  expect after(diagonal(3), "c\t345\x1bPp").app.draft().weft == [:gold, :gold, :moss]
}

test "n goes round all of the floats" {
  grid = drawn("#.#. ##.. #.#.")
  expect after(grid, "n").shows("End 4 is never woven in.")
  expect after(grid, "nn").shows("End 1 is never woven in.")
}

test "every long float is counted, and n comes to each and says what it is" (design: Design) {
  draft = design.draft()
  floats = walk.warnings(draft.grid, design.longest_float)
  var view = View { app: App.new(draft) }, session = ui.Session.new((100, 8)), unseen = copy floats
  count =
    "Floats over {design.longest_float}: {floats.size}{if floats.is_empty() { "" } else { "!" }}"
  expect render(edit session, edit view).text().lines()[0].trim().ends_with(count)

  for _ in Set.of(floats.map(float => float.start)) {
    session.send_keys("n")
    screen = render(edit session, edit view).text()
    unseen.retain(float => float.start != view.app.cursor or not screen.contains("{float.words}."))
  }

  expect unseen == []
}

test "b goes round the ends that have a !, and B round the picks" {
  (twill, slip) = (Draft.starter().grid, " -[[")
  expect ["b", "bb", "bbb"].map(keys => after(twill, slip + keys).app.cursor)
    == [4, 8, 0].map(end => Cell { end, pick: 0 })
  expect after(twill, slip + "ljj" + each("B", "BB")).app.cursor == Cell { end: 1, pick: 0 }
}

test "b brings one slip in a wide twill into sight, and B has nowhere to go" {
  found = after(slipped_twill(), "b")
  expect found.app.cursor == Cell { end: 149, pick: 0 }
  expect found.chart().ends.has(149) and found.chart().blames_end(149)
  expect after(slipped_twill(), "ljB").app.cursor == Cell { end: 1, pick: 1 }
}

test "b and B stop at the first ! that the arrows would come to, and have it in sight" (
  blanket: Blanket,
  shafts: Few,
  pedals: Few,
  place: (u8, u8),
) {
  var draft = Draft.new(blanket.grid())
  draft.limits = Limits { shafts, pedals }
  whole = type_into(draft, "", (170, 60)).chart()
  start = Cell { end: place.0 % blanket.ends, pick: place.1 % blanket.picks }
  moves = "l".repeat(start.end) + "j".repeat(start.pick)

  ends = List.filled_by(blanket.ends, step => (start.end + 1 + step) % blanket.ends)
  end = ends.first_where(at => whole.blames_end(at))
  across = type_into(draft, moves + "b")
  expect across.app.cursor == Cell { ..start, end: end else start.end }
  if end is some(at) {
    expect across.chart().ends.has(at) and across.chart().blames_end(at)
  }

  picks = List.filled_by(blanket.picks, step => (start.pick + 1 + step) % blanket.picks)
  pick = picks.first_where(at => whole.blames_pick(at))
  down = type_into(draft, moves + "B")
  expect down.app.cursor == Cell { ..start, pick: pick else start.pick }
  if pick is some(at) {
    expect down.chart().picks.has(at) and down.chart().blames_pick(at)
  }
}

test "b and B aren't edits, and work only while painting" {
  grid = diagonal(7)
  expect after(grid, " bBu").app.grid() == grid
  expect after(grid, " ubBU").app.grid() == after(grid, " ").app.grid()

  mode = each(screen_keys)
  expect after(grid, mode + "bB").app.cursor == after(grid, mode).app.cursor
}
