import random
import ./draft { Draft, Limits }
import ./grid { Cell, Grid }
import ./merge
import ./samples {
  Blanket, Design, Few, Side, Sketch, diagonal, drawn, sampler, slipped_twill, tangle,
  with_two_feet,
}
import ./screen { Outcome, after, render, type_into }
import ./sheet
import ./walk

test "Space flips the cell under the cursor, which wraps round the edges" {
  expect after(drawn("... ..."), "\x1b[D\x1b[A ").app.grid() == drawn("... ..#")
}

test "Home, End, Page Up and Page Down move by ten" {
  expect after(diagonal(25), "\x1b[F\x1b[6~\x1b[6~").app.cursor == Cell { end: 10, pick: 20 }
  expect after(diagonal(25), "\x1b[H\x1b[5~").app.cursor == Cell { end: 15, pick: 15 }
}

test "the cursor moves while dyeing, and while a merge is previewed" {
  expect after(diagonal(3), "c3ll").shows("end 1 is madder")
  expect after(diagonal(3), "mj").app.cursor.pick == 2
}

test "a shifted move drags the paint along" {
  expect after(drawn("... ..."), " L\x1b[1;2CJ").app.grid() == drawn("### ..#")
}

test "the threading, pedaling and tie-up are plotted round the drawing" {
  outcome = after(drawn("#.# .#."), "")
  expect outcome.shows("1 ▌[]· ██ ██·") and outcome.shows("2 ▌· ██·  · ██")
  expect outcome.shows("1  ██· ██ ██·")
  expect outcome.shows("Shafts: 2 of 4")
    and outcome.shows("End 1 (shaft 1) is over pick 1 (pedal 1).")
}

test "a large drawing scrolls to the cursor, and its setup is written as numbers" {
  outcome = after(diagonal(100), "hk")
  expect outcome.shows("[]!100") and outcome.shows("Shafts: 100 of 4!")
  expect outcome.shows("5 6 7 8 9 0")
}

test "a float across the edge is struck through, and n goes to its start" {
  grid = drawn("...#.#... ###.#.#.# .#.#.#.#.")
  outcome = after(grid, "n")
  expect outcome.shows("1 ▌──────██· ██[─────") and outcome.shows("Floats over 5: 1!")
  expect outcome.shows("Pick 1 floats over 6 across the edge.")
  expect after(grid, ">").shows("Floats over 6: 0")
}

test "n goes round all of the floats" {
  grid = drawn("#.#. ##.. #.#.")
  expect after(grid, "n").shows("End 4 is never woven in.")
  expect after(grid, "nn").shows("End 1 is never woven in.")
}

test "a float along an end is struck through too" {
  outcome = after(drawn("#. #. #. .# #. #. #."), "n")
  expect outcome.shows("1 ▌││││") and outcome.shows("4 ▌· ██") and outcome.shows("5 ▌[│││")
  expect outcome.shows("End 1 floats over 6 across the edge.")
    and outcome.shows("Floats over 5: 2!")
}

test "every long float is counted, and n comes to each and says what it is" (design: Design) {
  draft = design.draft()
  floats = walk.warnings(draft.grid, design.longest_float)
  var view = View { app: App.new(draft) }, session = ui.Session.new((100, 8)), unseen = copy floats
  count =
    "Floats over {design.longest_float}: {floats.size}{if floats.is_empty() { "" } else { "!" }}"
  expect render(edit session, edit view).text().lines()[0].trim().ends_with(count)

  for _ in Set.of(floats.map(float => float.start)) {
    session.send_keys("n")
    screen = render(edit session, edit view).text()
    unseen.retain(float => float.start != view.app.cursor or not screen.contains("{float.words}."))
  }

  expect unseen == []
}

test "the loom's shafts and pedals can be changed, but not to none" {
  outcome = after(diagonal(4), "------+]][")
  expect outcome.shows("Shafts: 4 of 2!") and outcome.shows("Pedals: 4 of 7")
}

test "threads are added and removed at the cursor" {
  grid = drawn("#.. .#. ..#")
  expect after(grid, "le").app.grid() == drawn("#... .##. ...#")
  expect after(grid, "jp").app.grid() == drawn("#.. .#. .#. ..#")
  expect after(grid, "lE").app.grid() == drawn("#. .. .#")
  expect after(grid, "jP").app.grid() == drawn("#.. ..#")
}

test "the last end and the last pick can't be removed" {
  expect after(drawn("#. .."), "hkEEEPPP").app.grid() == drawn("#")
}

test "edits are undone and redone, and a new edit ends the redoing" {
  grid = drawn("...")
  expect after(grid, " l u").app.grid() == drawn("#..")
  expect after(grid, " l uuuUUU").app.grid() == drawn("##.")
  expect after(grid, " ul U").app.grid() == drawn(".#.")
}

test "a key that changes nothing isn't a step to undo" {
  expect after(drawn(".#"), " Lu").app.grid() == drawn(".#")
}

test "r with no thread before the cursor changes nothing, and isn't a step to undo" {
  repeated = type_into(Draft.starter(), " cr")
  expect repeated.app.draft() == type_into(Draft.starter(), " ").app.draft()
  expect repeated.shows("Shafts: 5 of 4!")
  expect type_into(Draft.starter(), " cru").shows("Shafts: 4 of 4 ")
}

test "a limit that can go no lower isn't a step to undo" {
  expect type_into(Draft.starter(), "<<<<<<").shows("Floats over 1: 144!")
  expect type_into(Draft.starter(), "<<<<<<u").shows("Floats over 2: 0")
}

test "whatever keys are pressed, it can all be undone" (sketch: Sketch, choices: List<u8>) {
  first = Draft.new(sketch.grid())
  var view = View { app: App.new(first) }, session = ui.Session.new((40, 12))
  _ = render(edit session, edit view)
  for choice in choices {
    events = session.active_events()
    session.send_event(events[choice % events.size])
    _ = render(edit session, edit view)
    expect view.app.grid().has(view.app.cursor)
  }

  for _ in choices { view.app.undo() }
  expect view.app.draft() == first
}

test "u and U work with a stamp in hand, and while dyeing" {
  keys = each("sl ", "c3")
  (first, edited) = (after(diagonal(3), "").app.draft(), after(diagonal(3), keys).app.draft())
  expect edited != first and after(diagonal(3), keys + "u").app.draft() == first
  expect after(diagonal(3), keys + "uU").app.draft() == edited
}

// Whether the merge on the screen, if there's one, was worked out from the draft as it is now.
fn App.has_fresh_merge(self) -> Bool {
  :merging(review) = @mode else return true
  var expected = copy @draft()
  for cell in review.changes {
    expected.paint(cell, not @grid().is_over(cell.end, cell.pick))
  }

  review.outcome.draft == expected
}

test "whatever keys are pressed, u and U step through the drafts one at a time" (
  design: Design,
  seed: u32,
) {
  var view = View { app: App.new(design.draft()) }
  var session = ui.Session.new((12, 6))
  var rng = random.new(seed)
  var drafts: List<Draft> = [design.draft()], at = 0
  for _ in 0..40 {
    if session.has_quit() { session = ui.Session.new((12, 6)) }  // It would ignore the other keys.
    _ = render(edit session, edit view)
    events = session.active_events()
    event = events[rng.below(events.size)]
    session.send_event(event)
    _ = render(edit session, edit view)
    if event is :key(:char('u'), _) {
      at = max(at - 1, 0)
    } else if event is :key(:char('U'), _) {
      at = min(at + 1, drafts.size - 1)
    } else if view.app.draft() != drafts[at] {
      at += 1
      drafts.truncate(at)
      drafts.push(view.app.draft())
    }

    expect view.app.draft() == drafts[at] and view.app.has_fresh_merge()
  }

  for earlier in reverse drafts[..at] {
    view.app.undo()
    expect view.app.draft() == earlier
  }
}

test "no key leaves a merge on the screen that was for another drawing" {
  var session = ui.Session.new((12, 6)), view = View { app: after(diagonal(6), "l m").app }
  _ = render(edit session, edit view)
  session.send_event(each(session.active_events()))
  _ = render(edit session, edit view)
  expect view.app.has_fresh_merge()
}

test "a stripe is typed in and repeated" {
  app = after(diagonal(5), "c13r\t4r").app
  expect app.draft().warp == [:natural, :madder, :natural, :madder, :natural]
  expect app.draft().weft.all(dye => dye is :gold)
}

test "colors stay with their threads as others come and go" {
  expect after(diagonal(3), "c345\x1bEe").app.draft().warp == [:gold, :gold, :moss]
  expect after(diagonal(3), "c\t345\x1bPp").app.draft().weft == [:gold, :gold, :moss]
}

test "w fills the screen with cloth" { expect after(diagonal(2), "w").shows("▀▄".repeat(40)) }

test "the cloth shows a stripe that's dyed at the far side of a wide drawing" {
  twill = Grid.new(120, 4, (end, pick) => (end - pick).floor_mod(4) < 2)
  cloth = after(twill, "hhc4" + each("", "\x1bw")).cloth()
  expect cloth.any(row => row.any(run => run.style.color == Dye.gold.true_color))
}

test "i shows the instructions, until Esc" {
  expect after(diagonal(5), "i").shows("Shaft  1  2  3  4  5")
  expect after(diagonal(5), "i").shows("Too many shafts: the loom has 4.")
  expect not after(diagonal(5), "i\x1b").shows("THREADING")
}

test "a merge is previewed, and made only by Enter" {
  grid = drawn("#.#.#. .#.#.# #.#... .#.###")
  preview = after(grid, "m")
  expect preview.shows("Suggestion 1 of 4: make end 5 like end 1.") and preview.shows("2 changes")
  expect preview.shows("3 ▌██· ██· [+·") and preview.shows("4 ▌· ██· ██--██")
  expect after(grid, "m\t").shows("make end 5 like end 2.")
  expect after(grid, "m\t\x1b[Z").shows("make end 5 like end 1.")
  expect after(grid, "m\x1b").app.grid() == grid
  expect after(grid, "m\r").app.grid() == drawn("#.#.#. .#.#.# #.#.#. .#.#.#")
}

test "with one shaft, m isn't offered and does nothing" {
  grid = drawn("## ..")
  expect after(diagonal(2), "").shows("m merge") and not after(grid, "").shows("m merge")
  expect after(grid, "m").frame.runs() == after(grid, "").frame.runs()
  expect instructions(after(grid, ""))[0]
    == "One repeat is 2 ends × 2 picks, on 1 shaft and 2 pedals."
}

test "suggestions keep coming until the drawing fits the loom" {
  expect after(diagonal(6), "m\r").app.mode is :merging(_)
  expect after(diagonal(6), "m\r\r\r\r").shows("Shafts: 4 of 4")
}

test "the cells marked on the screen are those that Enter changes" (sketch: Sketch, tabs: Side) {
  grid = sketch.grid()
  keys = "m" + "\t".repeat(tabs - 1)
  screen = after(grid, keys).frame.text()
  merged = after(grid, keys + "\r").app
  rows = screen.lines().filter_map(line => line.cut_text("▌").1)
  expect rows.size == grid.picks
  for pick, row in rows {
    for end in 0..grid.ends() {
      (was_over, is_over) = (grid.is_over(end, pick), merged.grid().is_over(end, pick))
      sign = row.char_list()[2 * end + 1]
      expect (sign == '+') == (is_over and not was_over)
      expect (sign == '-') == (was_over and not is_over)
    }
  }
}

test "merging down to the loom's shafts changes no color and no limit" (
  design: Design,
  tabs: Side,
) {
  before = design.draft()
  merged = type_into(before, "m" + "\t".repeat(tabs - 1) + "\r".repeat(12)).app
  expect merged.study.setup.shafts <= before.limits.shafts
  expect merged.draft().warp == before.warp and merged.draft().weft == before.weft
  expect merged.draft().limits == before.limits
}

test "a merge of a dyed drawing leaves it dyed, and on the same loom" {
  grid = drawn("#.#.#. .#.#.# #.#... .#.###")
  setting_up = "c34\t56\x1b+]>"
  (before, merged) =
    (after(grid, setting_up).app.draft(), after(grid, setting_up + "m\r").app.draft())
  expect merged.grid != grid and merged.warp == before.warp and merged.weft == before.weft
  expect merged.limits == Limits { shafts: 5, pedals: 7, longest_float: 6 }
}

test "a suggestion says what it would do to the shafts, the pedals and the floats" {
  expect after(drawn("#.#.#. .#.#.# #.#... .#.###"), "m").shows("Shafts 3 → 2, pedals 4 → 2,")
  expect after(diagonal(6), "m").shows("floats 0 → 1.")
  expect after(drawn("#.#.#. .#.#.# #.#.#. .#.###"), "m\t")
    .shows("make end 1 and 1 more on its shaft like end 5.")
}

const satin = "#....... ...#.... ......#. .#...... ....#... .......# ..#..... .....#.."
const waffle = "#....... .#.....# #.#...#. ##.#.#.# ###.#.## ##.#.#.# #.#...#. .#.....#"

// What the suggestion on the screen says would never be woven in, if anything.
fn loose_threads(outcome: Outcome) -> Text? {
  line = try outcome.frame.text().lines().first_where(words => words.contains("never be woven"))
  line.trim().trim_prefix("Would never be woven in: ")
}

test "a merge that would leave a pick of a satin loose says so, and can still be taken" {
  preview = after(drawn(satin), "+++]]m")
  expect preview.shows("make end 1 like end 2") and preview.shows("floats 16 → 16")
  expect loose_threads(preview) == "1 pick."
  expect after(drawn(satin), "+++]]m\rkkk").shows("Pick 1 is never woven in")
}

fn suggestion(rows: Str, title: Str) -> Outcome {
  previews = List.filled_by(12, tabs => after(drawn(rows), "m" + "\t".repeat(tabs)))
  previews.first_where(preview => preview.shows(title)) else panic("that merge isn't suggested")
}

test "each merge of a waffle has its own count of loose threads" {
  expect loose_threads(suggestion(waffle, "make end 5 like end 3")) is none
  expect loose_threads(suggestion(waffle, "make end 1 like end 3")) == "1 pick."
  expect loose_threads(suggestion(waffle, "end 2 and 1 more on its shaft like end 4")) == "2 picks."
}

test "a thread that's already loose isn't blamed on a merge" {
  expect loose_threads(suggestion("#.. .#.", "make end 1 like end 3")) == "1 end, 1 pick."
  expect loose_threads(suggestion("#.. .#.", "make end 3 like end 1")) is none
}

fn never_woven_in(grid: Grid) -> List<Text> {
  walk.warnings(grid, 1).map(found => found.words).filter(words => words.contains("never"))
}

// Goes through the suggestions, and holds each one's warning to what Enter would do.
fn expect_loose_threads_counted(grid: Grid) {
  for tabs, _ in merge.suggest(grid) {
    keys = "m" + "\t".repeat(tabs)
    surprises = never_woven_in(after(grid, keys + "\r", (12, 6)).app.grid())
      .filter(words => not never_woven_in(grid).has(words))
    ends = surprises.count(words => words.starts_with("End"))
    picks = surprises.size - ends
    expect loose_threads(after(grid, keys, (80, 8))) == match (ends, picks) {
      (0, 0) => none
      (_, 0) => some("{ends.with_noun("end", "ends")}.")
      (0, _) => some("{picks.with_noun("pick", "picks")}.")
      else => some("{ends.with_noun("end", "ends")}, {picks.with_noun("pick", "picks")}.")
    }
  }
}

test "in every drawing of 3 by 2, a suggestion counts just the threads that it leaves loose" {
  bits = each(0..64)
  expect_loose_threads_counted(Grid.new(3, 2, (end, pick) => (bits >> (3 * pick + end)) % 2 == 1))
}

test "in any drawing, a suggestion counts just the threads that it leaves loose" (sketch: Sketch) {
  expect_loose_threads_counted(sketch.grid())
}

test "a change that's off the screen is counted, and n goes to it" {
  grid = Grid.new(2, 100, (end, pick) => end == 0 and pick is 1 | 90)
  expect after(grid, "m").shows("2 ▌[-") and after(grid, "m").shows("1 more change is out of sight")
  expect after(grid, "mn").shows("91 ▌[-")
}

test "a block is picked up, mirrored and repeated" {
  grid = drawn("#....... .#...... ..#.....")
  expect after(grid, "vlljj\rmr ").app.grid() == drawn("#...#... .#.#.#.# ..#...#.")
  expect after(grid, "vlljj\rxllll ").app.grid() == drawn("#.....#. .#...#.. ..#.#...")
  expect after(grid, "vlljj\rmr\x1b").app.grid() == grid
}

test "x, y and o each turn the stamp their own way" {
  grid = drawn("#.. ...")
  expect after(grid, "vllj\rx ").app.grid() == drawn("..# ...")
  expect after(grid, "vllj\ry ").app.grid() == drawn("... #..")
  expect after(grid, "vllj\ro ").app.grid() == drawn(".## ###")
}

test "a block is tinted as it's selected, and then stays among the motifs" {
  chart = after(diagonal(4), "ljvl").chart()
  expect chart.cells().filter(cell => chart.sign(cell) == ':')
    == [Cell { end: 1, pick: 1 }, Cell { end: 2, pick: 1 }]
  expect after(diagonal(4), "vl\r").shows("your own")
  expect after(diagonal(4), "vl\r\t").shows("plain weave")
  expect after(diagonal(4), "vl\r\t\x1b[Z").shows("your own")
}

test "the cloth beside a stamp or a merge is the cloth that it makes" {
  grid = drawn("#.#.#. .#.#.# #.#... .#.###")
  (keys, leaving) = each(("s\tmr", "\x1b"), ("m", ""))
  preview = after(grid, keys).cloth()
  expect preview != after(grid, "").cloth()
  expect preview == after(grid, keys + "\r" + leaving).cloth()
}

test "repeats that don't come out even are pointed out" {
  expect after(diagonal(6), "s\tr").shows("4 × 4 leaves a seam")
  expect after(diagonal(5), "s\trm").shows("6 × 4 leaves a seam")
  expect not after(diagonal(6), "s\trm").shows("seam")
}

test "the rosepath stamp repeats as rosepath" {
  keys = "s\t\t\t\trrr"
  preview = after(diagonal(16), keys)
  expect preview.shows("rosepath  Mirror: no  Repeat: both ways") and not preview.shows("seam")

  app = after(diagonal(16), keys + " ").app
  twice: List<Size> = [0, 1, 2, 3, 0, 3, 2, 1, 0, 1, 2, 3, 0, 3, 2, 1]
  expect app.study.setup.threading == twice and app.study.setup.low_pedals() == twice
  expect Grid.new(8, 8, (end, pick) => app.grid().is_over(end, pick))
    == drawn("##..#..# #..###.. ..##.##. .##...## ##..#..# .##...## ..##.##. #..###..")
}

test "the drawing grows by a stamp at a time" {
  draft = after(diagonal(3), "c345\x1bsep").app.draft()
  expect draft.grid == drawn("#..#. .#..# ..#.. #..#. .#..#")
  expect draft.warp == [:madder, :gold, :moss, :madder, :gold]
  expect after(drawn("#.. .##"), "sep").app.grid() == drawn("#..#. .##.# #..#. .##.#")
}

// Reads the drawing off the screen, where an end on top is a solid or a reversed cell.
fn grid_on_screen(frame: tui.Frame, ends: Size) -> Grid {
  rows = frame.runs().filter_map(runs => {
    cells = runs.flat_map(run => run.text.char_list().map(char => (char, run.style.reverse)))
    edge = try cells.find_where(cell => cell.0 == '▌')
    cells[edge + 1..].map(((char, is_reversed)) => char == '█' or is_reversed)
  })

  Grid.new(ends, rows.size, (end, pick) => rows[pick][2 * end])
}

test "a stamp paints just what its preview showed" (sketch: Sketch, choices: [u8; 8]) {
  options = "\tmrxyohjkl".char_list()
  keys = "s" + choices.map(choice => "{options[choice % options.size]}").join("")
  preview = grid_on_screen(after(sketch.grid(), keys).frame, sketch.ends)
  expect after(sketch.grid(), keys + " ").app.grid() == preview
}

test "the end that needs one shaft too many is pointed out" {
  twill = Draft.starter().grid
  expect not after(twill, "").shows("!")
  expect after(twill, "l ").frame.text().lines()[15].starts_with("      !    ")
}

test "b goes round the ends that have a !, and B round the picks" {
  (twill, slip) = (Draft.starter().grid, " -[[")
  expect ["b", "bb", "bbb"].map(keys => after(twill, slip + keys).app.cursor)
    == [4, 8, 0].map(end => Cell { end, pick: 0 })
  expect after(twill, slip + "ljj" + each("B", "BB")).app.cursor == Cell { end: 1, pick: 0 }
}

test "b brings one slip in a wide twill into sight, and B has nowhere to go" {
  found = after(slipped_twill(), "b")
  expect found.app.cursor == Cell { end: 149, pick: 0 }
  expect found.chart().ends.has(149) and found.chart().blames_end(149)
  expect after(slipped_twill(), "ljB").app.cursor == Cell { end: 1, pick: 1 }
}

test "b and B stop at the first ! that the arrows would come to, and have it in sight" (
  blanket: Blanket,
  shafts: Few,
  pedals: Few,
  place: (u8, u8),
) {
  var draft = Draft.new(blanket.grid())
  draft.limits = Limits { shafts, pedals }
  whole = type_into(draft, "", (170, 60)).chart()
  start = Cell { end: place.0 % blanket.ends, pick: place.1 % blanket.picks }
  moves = "l".repeat(start.end) + "j".repeat(start.pick)

  ends = List.filled_by(blanket.ends, step => (start.end + 1 + step) % blanket.ends)
  end = ends.first_where(at => whole.blames_end(at))
  across = type_into(draft, moves + "b")
  expect across.app.cursor == Cell { ..start, end: end else start.end }
  if end is some(at) {
    expect across.chart().ends.has(at) and across.chart().blames_end(at)
  }

  picks = List.filled_by(blanket.picks, step => (start.pick + 1 + step) % blanket.picks)
  pick = picks.first_where(at => whole.blames_pick(at))
  down = type_into(draft, moves + "B")
  expect down.app.cursor == Cell { ..start, pick: pick else start.pick }
  if pick is some(at) {
    expect down.chart().picks.has(at) and down.chart().blames_pick(at)
  }
}

test "b and B aren't edits, and work only while painting" {
  grid = diagonal(7)
  expect after(grid, " bBu").app.grid() == grid
  expect after(grid, " ubBU").app.grid() == after(grid, " ").app.grid()

  mode = each("v", "s", "m", "c", "w", "i", "?")
  expect after(grid, mode + "bB").app.cursor == after(grid, mode).app.cursor
}

test "a large drawing's counts of floats are shown in full" {
  stripes = Grid.new(180, 180, (end, pick) => (end + pick) % 12 < 6)
  expect after(stripes, "++++++]]]]").shows("10800!")
  expect after(stripes, "m").shows("10350.")
}

test "no mode cuts off any of its words on a screen of 80 by 24" (
  blanket: Blanket,
  limits: Limits,
) {
  var draft = Draft.new(blanket.grid())
  draft.limits = limits
  for keys in ["", "n", "v", "s\t\t\tmmmrrr", "m", "c", "w", "i", "?"] {
    expect not type_into(draft, "hk" + keys).shows("…")
  }
}

test "every mode can be drawn on a screen of any size" (sketch: Sketch, columns: u8, rows: Side) {
  for keys in ["", "v", "s", "m", "c", "w", "i", "?"] {
    _ = after(sketch.grid(), keys, (Int(columns), 2 * (rows - 1)))
  }
}

test "? lists the keys, and closing the list keeps the stamp in hand" {
  outcome = after(diagonal(4), "s?")
  expect outcome.shows("arrows or h j k l") and outcome.shows("the corner between them.")
  expect outcome.shows("b end with a !") and outcome.shows("B pick with a !")
  expect outcome.shows("f switches between one foot and two")
  expect outcome.shows("d switches between pedals that raise and pedals that lower")
  expect outcome.shows("4 ends × 4 picks  Shafts: 4 of 4")  // The top line isn't covered.
  expect after(diagonal(4), "s?\x1b").app.mode is :stamping
  expect not after(diagonal(4), "s?\x1b").shows("arrows")
}

test "f fits the sampler to six pedals, and can be undone" {
  grid = drawn(sampler)
  for keys in ["", "fu", "ff"] {
    one_foot = after(grid, keys)
    expect one_foot.shows("Pedals: 10 of 6!") and one_foot.shows("Press f for two feet.")
    expect not one_foot.shows("Two feet are allowed.")
  }

  for keys in ["f", "fuU", "fB"] {
    two_feet = after(grid, keys)
    expect two_feet.shows("Pedals: 6 of 6") and two_feet.shows("Two feet are allowed.")
    expect not two_feet.shows("!")
      and not two_feet.shows("Press f")
      and not two_feet.shows("tie-up")
    expect two_feet.app.cursor == Cell { end: 0, pick: 0 }
  }
}

test "f works only while painting, and is offered only where it would help" {
  outcome = after(drawn(sampler), each("v", "s", "m", "c", "w", "i", "]]]]f") + "f")
  expect outcome.app.draft().limits.feet is :one and not outcome.shows("Press f")
}

test "two feet are shown in every mode, and survive a stamp and a merge" {
  keys = each("v", "s", "m", "c", "w", "i", "srrr ", "m\r")
  expect after(drawn(sampler), "f" + keys).shows("Two feet are allowed.")
}

test "if no tie-up fits, the screen says so, and blames the picks that it would with one foot" {
  outcome = after(drawn(sampler), "f[[[")
  expect outcome.shows("Pedals: 10 of 3!") and outcome.shows("No tie-up fits, even with two feet.")
  expect not outcome.shows("Press f")
  chart = outcome.chart()
  expect chart.picks.filter(pick => chart.blames_pick(pick)) == [5, 6, 7, 8, 9, 10, 11]
}

test "a suggestion counts the pedals of the tie-up for two feet" {
  grid = drawn("#.#.. .#.#. #.#.# .#.#. ##..# .##.. ..##. #..## #...# .#... ..#.. ...#.")
  preview = type_into(with_two_feet(grid, 4), "m")
  expect preview.shows("No tie-up fits") and preview.shows("make end 1 like end 5.")
  expect preview.shows("Shafts 5 → 4, pedals 11 → 4")

  merged = type_into(with_two_feet(grid, 4), "m\r")
  expect merged.shows("Pedals: 4 of 4") and merged.app.study.setup.picks_on_two() == 7
  expect type_into(with_two_feet(grid, 4), "m\rm").shows("Shafts 4 → 3, pedals 4 → ")
}

test "the screen says when the search was cut short" {
  outcome = type_into(with_two_feet(tangle(), 14), each("", "m"))
  expect outcome.shows("No tie-up was found for two feet, but there may be one.")
  expect outcome.shows("Pedals: 20 of 14!") and not outcome.shows("fits") and not outcome.shows("…")
}

test "a search that's cut short gives the same setup, whatever edits led there" {
  grid = Blanket { ends: 16, picks: 50, shafts: 16, pedals: 14, seed: 1 }.grid_by_two_feet()
  edited = type_into(with_two_feet(grid, 15), "pP[c3").app.study.setup
  expect edited.picks_on_two() > 0 and edited == Study.new(with_two_feet(grid, 14)).setup
}

const lowering = "Pedals lower the shafts."

fn instructions(outcome: Outcome) -> List<Text> { sheet.lines(outcome.app.study.value) }

// Each pedal is to have two shafts or more, both in the instructions and in the chart's corner.
fn expect_lowered(outcome: Outcome, tie_up: [Text]) {
  chart = outcome.chart()
  expect outcome.shows(lowering) and outcome.app.study.setup.pedals() == tie_up.size
  for pedal, shafts in tie_up {
    expect instructions(outcome).has("Pedal {pedal + 1} lowers shafts {shafts}")
    numbers = List.filled_by(outcome.app.study.setup.shafts, shaft => shaft + 1)
    marked = numbers.filter(number => chart.is_tied(pedal, number - 1) == true)
    expect marked.map(number => "{number}").join(", ") == shafts
  }
}

const lowered_for_twill: List<Text> = ["3, 4", "1, 4", "1, 2", "2, 3"]

test "d ties a new drawing's pedals to their other shafts" {
  outcome = type_into(Draft.starter(), "d")
  expect_lowered(outcome, lowered_for_twill)
  expect instructions(outcome).has(each("Shaft", "Pedal") + "   1   2   3   4".repeat(3))
  expect not type_into(Draft.starter(), "").shows(lowering)
}

test "d can be undone and redone, and a second d brings back the first instructions" {
  grid = drawn("###. .### #.## ##.#")
  (first, second) = (instructions(after(grid, "")), instructions(after(grid, "d")))
  expect first.has("Pedal 1 raises shafts 1, 2, 3")
  for pedal, shaft in [4, 1, 2, 3] {
    expect after(grid, "di").shows("Pedal {pedal + 1} lowers shaft {shaft}")
  }

  expect after(grid, "d").shows("End 1 (shaft 1) is over pick 1 (pedal 1).")
  expect ["du", "duU", "duUd"].map(keys => instructions(after(grid, keys)))
    == [first, second, first]
}

test "pedals lower a shaft that the loom lacks, until it's merged away" {
  grid = drawn("##..# .##.. ..##. #..#.")
  outcome = after(grid, "d")
  chart = outcome.chart()
  expect outcome.shows("Shafts: 5 of 4!") and chart.ends.filter(end => chart.blames_end(end)) == [4]
  expect_lowered(outcome, ["3, 4", "1, 4, 5", "1, 2, 5", "2, 3, 5"])

  choices = List.filled_by(8, tabs => "dm" + "\t".repeat(tabs))
  choice = choices.first_where(keys => after(grid, keys).shows("make end 5 like end 1."))
    else panic("that merge isn't suggested")
  expect_lowered(after(grid, choice + "\r"), lowered_for_twill)
}

test "a loom that lacks a pedal still gets the whole tie-up for pedals that lower" {
  outcome = type_into(Draft.starter(), "d[[[")
  expect outcome.shows("Pedals: 4 of 3!")
  expect instructions(outcome)[1..3]
    == ["Too many pedals: the loom has 3.", "Picks without a pedal: 4, 8, 12"]
  expect_lowered(outcome, lowered_for_twill)
}

test "d leaves the drawing, the threading, the floats and the cloth alone" (design: Design) {
  feet = each("", "f")
  (before, lowered) = (type_into(design.draft(), feet), type_into(design.draft(), feet + "d"))
  expect lowered.app.grid() == before.app.grid()
  expect lowered.app.study.setup.threading == before.app.study.setup.threading
  expect lowered.app.study.floats == before.app.study.floats
  expect type_into(design.draft(), feet + "dw").cloth()
    == type_into(design.draft(), feet + "w").cloth()
  expect instructions(type_into(design.draft(), feet + "dd")) == instructions(before)
}

test "d works only while painting" {
  outcome = after(drawn(sampler), each("v", "s", "m", "c", "w", "i", "?") + "d")
  expect outcome.app.draft().limits.shed is :rising and not outcome.shows(lowering)
}

test "pedals that lower survive a stamp and a merge" {
  outcome = after(drawn(sampler), "d" + each("s\trrr ", "m\r"))
  expect outcome.app.grid() != drawn(sampler) and outcome.shows(lowering)
}

test "every mode says that pedals lower, and all that it says about two feet" {
  (draft, about_feet) = each(
    (Draft.starter(), ""),
    (with_two_feet(drawn(sampler), 6), "Two feet are allowed."),
    (with_two_feet(drawn(sampler), 4), "Two feet are allowed. No tie-up fits, even with two feet."),
    (with_two_feet(tangle(), 14), "No tie-up was found for two feet, but there may be one."),
  )
  outcome = type_into(draft, "d" + each("", "v", "s", "m", "c", "w", "i"))
  expect outcome.shows(lowering) and outcome.shows(about_feet) and not outcome.shows("…")
}

test "the list of keys says that pedals lower too, and still fits" {
  outcome = after(diagonal(4), "d?")
  expect outcome.shows(lowering) and outcome.shows("the corner between them.")
  expect outcome.shows("4 ends × 4 picks  Shafts: 4 of 4")
}

test "a new drawing keeps its tie-up in sight with both notices and a suggestion" {
  expect_lowered(type_into(Draft.starter(), "dfm"), lowered_for_twill)
}
