// What the screen shows of a suggested merge, and what taking it does.
import ./draft { Limits }
import ./grid { Grid }
import ./merge
import ./samples { Design, Side, Sketch, diagonal, drawn }
import ./screen { Outcome, after, instructions, type_into }
import ./walk

const satin = "#....... ...#.... ......#. .#...... ....#... .......# ..#..... .....#.."
const waffle = "#....... .#.....# #.#...#. ##.#.#.# ###.#.## ##.#.#.# #.#...#. .#.....#"

// What the suggestion on the screen says would never be woven in, if anything.
fn loose_threads(outcome: Outcome) -> Text? {
  line = try outcome.frame.text().lines().first_where(words => words.contains("never be woven"))
  line.trim().trim_prefix("Would never be woven in: ")
}

fn suggestion(rows: Str, title: Str) -> Outcome {
  previews = List.filled_by(12, tabs => after(drawn(rows), "m" + "\t".repeat(tabs)))
  previews.first_where(preview => preview.shows(title)) else panic("that merge isn't suggested")
}

fn never_woven_in(grid: Grid) -> List<Text> {
  walk.warnings(grid, 1).map(found => found.words).filter(words => words.contains("never"))
}

// Goes through the suggestions, and holds each one's warning to what Enter would do.
fn expect_loose_threads_counted(grid: Grid) {
  for tabs, _ in merge.suggest(grid) {
    keys = "m" + "\t".repeat(tabs)
    surprises = never_woven_in(after(grid, keys + "\r", (12, 6)).app.grid())
      .filter(words => not never_woven_in(grid).has(words))
    ends = surprises.count(words => words.starts_with("End"))
    picks = surprises.size - ends
    expect loose_threads(after(grid, keys, (80, 8))) == match (ends, picks) {
      (0, 0) => none
      (_, 0) => some("{ends.with_noun("end", "ends")}.")
      (0, _) => some("{picks.with_noun("pick", "picks")}.")
      else => some("{ends.with_noun("end", "ends")}, {picks.with_noun("pick", "picks")}.")
    }
  }
}

test "a merge is previewed, and made only by Enter" {
  grid = drawn("#.#.#. .#.#.# #.#... .#.###")
  preview = after(grid, "m")
  expect preview.shows("Suggestion 1 of 4: make end 5 like end 1.") and preview.shows("2 changes")
  expect preview.shows("3 ▌██· ██· [+·") and preview.shows("4 ▌· ██· ██--██")
  expect after(grid, "m\t").shows("make end 5 like end 2.")
  expect after(grid, "m\t\x1b[Z").shows("make end 5 like end 1.")
  expect after(grid, "m\x1b").app.grid() == grid
  expect after(grid, "m\r").app.grid() == drawn("#.#.#. .#.#.# #.#.#. .#.#.#")
}

test "with one shaft, m isn't offered and does nothing" {
  grid = drawn("## ..")
  expect after(diagonal(2), "").shows("m merge") and not after(grid, "").shows("m merge")
  expect after(grid, "m").frame.runs() == after(grid, "").frame.runs()
  expect instructions(after(grid, ""))[0]
    == "One repeat is 2 ends × 2 picks, on 1 shaft and 2 pedals."
}

test "suggestions keep coming until the drawing fits the loom" {
  expect after(diagonal(6), "m\r").app.mode is :merging(_)
  expect after(diagonal(6), "m\r\r\r\r").shows("Shafts: 4 of 4")
}

test "the cells marked on the screen are those that Enter changes" (sketch: Sketch, tabs: Side) {
  grid = sketch.grid()
  keys = "m" + "\t".repeat(tabs - 1)
  chart = after(grid, keys).chart()
  merged = after(grid, keys + "\r").app.grid()
  expect chart.ends.size == grid.ends() and chart.picks.size == grid.picks
  for cell in chart.cells() {
    (was_over, is_over) = (grid.is_over(cell.end, cell.pick), merged.is_over(cell.end, cell.pick))
    expect (chart.sign(cell) == '+') == (is_over and not was_over)
    expect (chart.sign(cell) == '-') == (was_over and not is_over)
  }
}

test "merging down to the loom's shafts changes no color and no limit" (
  design: Design,
  tabs: Side,
) {
  before = design.draft()
  merged = type_into(before, "m" + "\t".repeat(tabs - 1) + "\r".repeat(12)).app
  expect merged.study.setup.shafts <= before.limits.shafts
  expect merged.draft().warp == before.warp and merged.draft().weft == before.weft
  expect merged.draft().limits == before.limits
}

test "a merge of a dyed drawing leaves it dyed, and on the same loom" {
  grid = drawn("#.#.#. .#.#.# #.#... .#.###")
  setting_up = "c34\t56\x1b+]>"
  (before, merged) =
    (after(grid, setting_up).app.draft(), after(grid, setting_up + "m\r").app.draft())
  expect merged.grid != grid and merged.warp == before.warp and merged.weft == before.weft
  expect merged.limits == Limits { shafts: 5, pedals: 7, longest_float: 6 }
}

test "a suggestion says what it would do to the shafts, the pedals and the floats" {
  expect after(drawn("#.#.#. .#.#.# #.#... .#.###"), "m").shows("Shafts 3 → 2, pedals 4 → 2,")
  expect after(diagonal(6), "m").shows("floats 0 → 1.")
  expect after(drawn("#.#.#. .#.#.# #.#.#. .#.###"), "m\t")
    .shows("make end 1 and 1 more on its shaft like end 5.")
}

test "a merge that would leave a pick of a satin loose says so, and can still be taken" {
  preview = after(drawn(satin), "+++]]m")
  expect preview.shows("make end 1 like end 2") and preview.shows("floats 16 → 16")
  expect loose_threads(preview) == "1 pick."
  expect after(drawn(satin), "+++]]m\rkkk").shows("Pick 1 is never woven in")
}

test "each merge of a waffle has its own count of loose threads" {
  expect loose_threads(suggestion(waffle, "make end 5 like end 3")) is none
  expect loose_threads(suggestion(waffle, "make end 1 like end 3")) == "1 pick."
  expect loose_threads(suggestion(waffle, "end 2 and 1 more on its shaft like end 4")) == "2 picks."
}

test "a thread that's already loose isn't blamed on a merge" {
  expect loose_threads(suggestion("#.. .#.", "make end 1 like end 3")) == "1 end, 1 pick."
  expect loose_threads(suggestion("#.. .#.", "make end 3 like end 1")) is none
}

test "in every drawing of 3 by 2, a suggestion counts just the threads that it leaves loose" {
  bits = each(0..64)
  expect_loose_threads_counted(Grid.new(3, 2, (end, pick) => (bits >> (3 * pick + end)) % 2 == 1))
}

test "in any drawing, a suggestion counts just the threads that it leaves loose" (sketch: Sketch) {
  expect_loose_threads_counted(sketch.grid())
}

test "a change that's off the screen is counted, and n goes to it" {
  grid = Grid.new(2, 100, (end, pick) => end == 0 and pick is 1 | 90)
  expect after(grid, "m").shows("2 ▌[-") and after(grid, "m").shows("1 more change is out of sight")
  expect after(grid, "mn").shows("91 ▌[-")
}
