import ./draft { Draft }
import ./grid { Grid }
import ./samples {
  Blanket, Design, Few, Sketch, all_pairs, diagonal, drawn, sampler, slipped_twill, tangle,
  with_two_feet,
}
import ./screen { after, type_into }
import ./shed { Shed }
import ./walk

test "a whole sheet" {
  var draft = Draft.new(drawn("#.## .#.# ...."))
  draft.limits.shafts = 3
  draft.limits.pedals = 2
  draft.limits.longest_float = 2
  draft.dye(:warp, 3, :gold)
  expect lines(Study.new(draft)).join("\n") == """
    One repeat is 4 ends × 3 picks, on 3 shafts and 3 pedals.
    Too many pedals: the loom has 2.
    Picks without a pedal: 3

    THREADING, from the left of the drawing
    End    1  2  3  4
    Shaft  1  2  1  3

    TIE-UP, for a loom whose pedals raise the shafts
    Pedal 1 raises shafts 1, 3
    Pedal 2 raises shafts 2, 3
    Pedal 3 raises no shafts

    PEDALING, from the top of the drawing
    Pick   1  2  3
    Pedal  1  2  3

    COLORS
    Ends 1-3: indigo
    End 4: gold
    Picks 1-3: natural

    FLOATS longer than 2
    Pick 1 floats under 3 across the edge, from end 3
    Pick 3 is never woven in
    """
}

fn numbers(line: Str) -> List<Int> {
  line.words().filter_map(word => word.trim_suffix(",").to_int())
}

// Follows the printed words as a weaver would.
fn weave(page: [Text]) -> Grid {
  lowers = page.has("TIE-UP, for a loom whose pedals lower the shafts")
  var threading = List<Int>(), pedaling = List<List<Int>>(), tied = Map<Int, List<Int>>()
  for line in page {
    if line.cut_text(if lowers { " lowers " } else { " raises " }) is (pedal, some(shafts)) {
      tied[numbers(pedal)[0]] = numbers(shafts)
    } else if line.starts_with("Shaft ") {
      threading.append(numbers(line))
    } else if line.starts_with("Pedal ") {
      pedaling.append(line.words().list()[1..].map(word => numbers(word.replace("+", " "))))
    }
  }

  Grid.new(threading.size, pedaling.size, (end, pick) => {
    is_pulled = pedaling[pick].any(pedal => {
      (tied.get(pedal) else panic("a pedal isn't in the tie-up")).has(threading[end])
    })

    if lowers { not is_pulled } else { is_pulled }
  })
}

type Repeats = Int where 1 <= it <= 3

test "weaving by the sheet gives the drawing" (sketch: Sketch, across: Repeats, down: Repeats) {
  tile = sketch.grid()
  grid = Grid.new(
    tile.ends() * across + 1,
    tile.picks * down,
    (end, pick) => tile.is_over(end % tile.ends(), pick % tile.picks),
  )
  expect weave(lines(Study.new(Draft.new(grid)))) == grid
}

// The lines below a title, as far as the next gap.
fn section_of(page: [Text], title: Str) -> List<Text> {
  first = page.find_where(line => line.starts_with(title)) else panic("there's no {title}")
  page[first + 1..].split_where(line => line.is_empty())[0]
}

test "floats along ends are listed, on the face and on the back" {
  var draft = Draft.new(drawn("#. #. .# #."))
  draft.limits.longest_float = 2
  expect section_of(lines(Study.new(draft)), "FLOATS") == [
    "End 1 floats over 3 across the edge, from pick 4",
    "End 2 floats under 3 across the edge, from pick 4",
  ]
}

test "the sheet lists the floats that a walk over the cloth finds" (design: Design) {
  draft = design.draft()
  found = walk.warnings(draft.grid, design.longest_float).map(float => float.words + float.place)
  listed = section_of(lines(Study.new(draft)), "FLOATS longer than {design.longest_float}")
  expect listed == if found.is_empty() { ["None"] } else { found }
}

test "the sheet warns of just what the loom is short of" (design: Design) {
  draft = design.draft()
  page = lines(Study.new(draft))
  expect page.has("Too many shafts: the loom has {design.shafts}.")
    == (Set.of(draft.grid.columns).size > design.shafts)
  expect page.has("Too many pedals: the loom has {design.pedals}.")
    == (Set.of(draft.grid.lines()).size > design.pedals)
}

test "each warning is followed by the threads to blame, on the screen too" {
  reading = type_into(Draft.starter(), " -[[i")
  warnings: List<Text> = [
    "Too many shafts: the loom has 3.",
    "Ends without a shaft: 1, 5, 9",
    "Too many pedals: the loom has 4.",
    "Picks without a pedal: 1",
  ]
  expect section_of(lines(reading.app.study.value), "One repeat") == warnings
  expect warnings.all(line => reading.shows(line))
}

test "one slip in a wide twill is named" {
  expect section_of(lines(Study.new(Draft.new(slipped_twill()))), "One repeat")
    == ["Too many shafts: the loom has 4.", "Ends without a shaft: 150"]
}

test "a long list of threads fills lines of 78 characters, which fit the screen" {
  reading = after(diagonal(47), "++i")
  warnings = section_of(lines(reading.app.study.value), "One repeat")
  expect warnings.join("\n") == """
    Too many shafts: the loom has 6.
    Ends without a shaft: 7, 8, 9, 10, 11, 12, 13, 14, 15, 16, 17, 18, 19, 20, 21,
    22, 23, 24, 25, 26, 27, 28, 29, 30, 31, 32, 33, 34, 35, 36, 37, 38, 39, 40,
    41, 42, 43, 44, 45, 46, 47
    Too many pedals: the loom has 6.
    Picks without a pedal: 7, 8, 9, 10, 11, 12, 13, 14, 15, 16, 17, 18, 19, 20,
    21, 22, 23, 24, 25, 26, 27, 28, 29, 30, 31, 32, 33, 34, 35, 36, 37, 38, 39,
    40, 41, 42, 43, 44, 45, 46, 47
    """
  expect warnings.all(line => reading.shows(line))
}

// The threads that are listed after a title, counting from 0.
fn listed_after(page: [Text], title: Str) -> List<Size> {
  first = page.find_where(line => line.starts_with(title)) else return []
  more = page[first + 1..].split_where(line => line.is_empty() or not line[0].is_digit())[0]
  list = page[first..first + 1 + more.size]
  expect list.all(line => line.size <= 78) and not numbers(list[0]).is_empty()
  list.flat_map(line => numbers(line)).map(number => Size(number - 1))
}

test "the sheet names just the threads that have a ! on the chart" (
  blanket: Blanket,
  shafts: Few,
  pedals: Few,
) {
  var draft = Draft.new(blanket.grid())
  draft.limits.shafts = shafts
  draft.limits.pedals = pedals
  chart = type_into(draft, "", (170, 60)).chart()
  expect chart.ends.size == blanket.ends and chart.picks.size == blanket.picks

  page = lines(Study.new(draft))
  expect listed_after(page, "Ends without a shaft: ")
    == chart.ends.filter(end => chart.blames_end(end))
  expect listed_after(page, "Picks without a pedal: ")
    == chart.picks.filter(pick => chart.blames_pick(pick))
}

test "winding yarn by the sheet gives each thread its color" (design: Design) {
  draft = design.draft()
  var warp = List<Text>(), weft = List<Text>()
  for line in section_of(lines(Study.new(draft)), "COLORS") {
    edit wound = if line.starts_with("End") { warp } else { weft }
    threads = numbers(line.replace("-", " ").replace(":", ""))
    expect threads[0] == wound.size + 1
    wound.grow_to(threads[threads.size - 1], "{line.words().last() else ""}")
  }

  expect warp == draft.warp.map(dye => "{dye.name}") and weft == draft.weft.map(dye => "{dye.name}")
}

test "each shaft and pedal is printed under the number of its own thread" (blanket: Blanket) {
  study = Study.new(Draft.new(blanket.grid()))
  page = lines(study)
  var threading = Map<Int, Int>(), pedaling = Map<Int, Int>()
  for at, line in page {
    if not (line.starts_with("End  ") or line.starts_with("Pick  ")) { continue }
    edit parts = if line.starts_with("End") { threading } else { pedaling }
    expect line.size == page[at + 1].size
    for column, thread in numbers(line) { parts[thread - 1] = numbers(page[at + 1])[column] - 1 }
  }

  expect threading.size == blanket.ends and pedaling.size == blanket.picks
  for end, shaft in study.setup.threading { expect threading.get(end) == shaft }
  for pick, pedal in study.setup.low_pedals() { expect pedaling.get(pick) == pedal }
  expect weave(page) == blanket.grid()
}

fn sheet_for_two_feet(grid: Grid, pedals: Size, shed: Shed = :rising) -> List<Text> {
  lines(Study.new(with_two_feet(grid, pedals, shed)))
}

test "the sheet counts the picks that take two pedals, and writes both" {
  page = sheet_for_two_feet(drawn(sampler), 6)
  expect page[0] == "One repeat is 4 ends × 12 picks, on 4 shafts and 6 pedals."
  expect section_of(page, "One repeat") == ["4 picks take two pedals at once."]
  expect section_of(page, "PEDALING") == [
    "Pick     1    2    3    4    5    6    7    8    9   10   11   12",
    "Pedal    1    2    1    2  3+4  4+5  5+6  3+6    3    4    5    6",
  ]
}

test "too many shafts don't stop the search" {
  expect section_of(sheet_for_two_feet(drawn("#.... .#... ..#.. ...#. ##..."), 4), "One repeat")
    == [
      "Too many shafts: the loom has 4.",
      "Ends without a shaft: 5",
      "1 pick takes two pedals at once.",
    ]
}

test "with a pedal for each lift, the sheet is the one for one foot" {
  var one_foot = Draft.new(drawn(sampler))
  one_foot.limits.pedals = 10
  expect sheet_for_two_feet(drawn(sampler), 10) == lines(Study.new(one_foot))
}

test "the sheet says when no tie-up fits" {
  expect section_of(sheet_for_two_feet(drawn(sampler), 3), "One repeat") == [
    "Too many pedals: the loom has 3.",
    "Picks without a pedal: 6, 7, 8, 9, 10, 11, 12",
    "No tie-up fits, even with two feet.",
  ]
}

test "the warnings come in order: shafts, pedals, and then that no tie-up fits" {
  page = sheet_for_two_feet(diagonal(5), 3, :sinking)
  expect page[..6] == [
    "One repeat is 5 ends × 5 picks, on 5 shafts and 5 pedals.",
    "Too many shafts: the loom has 4.",
    "Ends without a shaft: 5",
    "Too many pedals: the loom has 3.",
    "Picks without a pedal: 4, 5",
    "No tie-up fits, even with two feet.",
  ]
  expect section_of(page, "TIE-UP")[0] == "Pedal 1 lowers shafts 2, 3, 4, 5"
}

test "weaving by the sheet with two feet gives the drawing" (blanket: Blanket) {
  grid = blanket.grid_by_two_feet()
  expect weave(sheet_for_two_feet(grid, blanket.pedals)) == grid
}

// The column of each word's last character.
fn word_ends(line: Str) -> List<Int> {
  List
    .filled_by(line.size, at => at)
    .filter(at => line[at] != ' ' and (line.get(at + 1) else ' ') == ' ')
}

test "long pairs of pedals stand under their picks, in lines of at most 78 characters" {
  page = sheet_for_two_feet(all_pairs(11), 11)
  expect weave(page) == all_pairs(11) and page.any(line => line.contains(" 10+11"))

  var picks = List<Int>()
  for at, line in page {
    if not line.starts_with("Pick  ") { continue }
    expect line.size <= 78 and word_ends(line)[1..] == word_ends(page[at + 1])[1..]
    picks.append(numbers(line))
  }

  expect picks == List.filled_by(66, at => at + 1)
}

test "the sheet says when the search was cut short" {
  var one_foot = Draft.new(tangle())
  one_foot.limits.pedals = 14
  expect section_of(sheet_for_two_feet(tangle(), 14), "One repeat")
    == section_of(lines(Study.new(one_foot)), "One repeat")
      + ["No tie-up was found for two feet, but there may be one."]
}

const lowering_title = "TIE-UP, for a loom whose pedals lower the shafts"

fn sheet_for(take draft: Draft, shed: Shed) -> List<Text> {
  draft.limits.shed = shed
  lines(Study.new(draft))
}

test "a pedal may lower one shaft, none or all" {
  page = sheet_for(Draft.new(drawn("#. .# ## ..")), :sinking)
  expect section_of(page, lowering_title) == [
    "Pedal 1 lowers shaft 2",
    "Pedal 2 lowers shaft 1",
    "Pedal 3 lowers no shafts",
    "Pedal 4 lowers shafts 1, 2",
  ]
  expect section_of(page, "FLOATS") == ["Pick 3 is never woven in", "Pick 4 is never woven in"]
}

fn without_tie_up(page: [Text]) -> List<Text> {
  sections = page.split_where(line => line.is_empty()).map(part => part.join("\n"))
  sections.filter(part => not part.starts_with("TIE-UP"))
}

test "with one foot, pedals that lower change only the tie-up, and weave the drawing" (
  design: Design,
) {
  draft = design.draft()
  page = sheet_for(draft, :sinking)
  expect without_tie_up(page) == without_tie_up(sheet_for(draft, :rising))
  expect page.has(lowering_title) and weave(page) == draft.grid
}

test "two feet on pedals that lower weave the drawing, whichever loom it was made on" (
  blanket: Blanket,
  made_on: Shed,
) {
  grid = blanket.grid_by_two_feet(made_on)
  page = sheet_for_two_feet(grid, blanket.pedals, :sinking)
  expect page.has(lowering_title) and weave(page) == grid
}

test "the sampler fits six pedals that lower, with other picks on two of them" {
  page = sheet_for_two_feet(drawn(sampler), 6, :sinking)
  expect section_of(page, "One repeat") == ["4 picks take two pedals at once."]
  expect section_of(page, "PEDALING")[1]
    .starts_with("Pedal    1    2    1    2    3    4    5    6  ")
  expect weave(page) == drawn(sampler)
}
