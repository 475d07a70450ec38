// Two feet, and pedals that lower: what f and d do, and what the screen says of them.
import ./draft { Draft, Study }
import ./grid { Cell }
import ./samples { Blanket, Design, diagonal, drawn, sampler, tangle, with_two_feet }
import ./screen { Outcome, after, instructions, mode_keys, screen_keys, type_into }

const lowering = "Pedals lower the shafts."

const lowered_for_twill: List<Text> = ["3, 4", "1, 4", "1, 2", "2, 3"]

// Each pedal is to have two shafts or more, both in the instructions and in the chart's corner.
fn expect_lowered(outcome: Outcome, tie_up: [Text]) {
  chart = outcome.chart()
  expect outcome.shows(lowering) and outcome.app.study.setup.pedals() == tie_up.size
  for pedal, shafts in tie_up {
    expect instructions(outcome).has("Pedal {pedal + 1} lowers shafts {shafts}")
    numbers = List.filled_by(outcome.app.study.setup.shafts, shaft => shaft + 1)
    marked = numbers.filter(number => chart.is_tied(pedal, number - 1) == true)
    expect marked.map(number => "{number}").join(", ") == shafts
  }
}

test "f fits the sampler to six pedals, and can be undone" {
  grid = drawn(sampler)
  for keys in ["", "fu", "ff"] {
    one_foot = after(grid, keys)
    expect one_foot.shows("Pedals: 10 of 6!") and one_foot.shows("Press f for two feet.")
    expect not one_foot.shows("Two feet are allowed.")
  }

  for keys in ["f", "fuU", "fB"] {
    two_feet = after(grid, keys)
    expect two_feet.shows("Pedals: 6 of 6") and two_feet.shows("Two feet are allowed.")
    expect not two_feet.shows("!")
      and not two_feet.shows("Press f")
      and not two_feet.shows("tie-up")
    expect two_feet.app.cursor == Cell { end: 0, pick: 0 }
  }
}

test "f works only while painting, and is offered only where it would help" {
  outcome = after(drawn(sampler), each(mode_keys + ["]]]]f"]) + "f")
  expect outcome.app.draft().limits.feet is :one and not outcome.shows("Press f")
}

test "two feet are shown in every mode, and survive a stamp and a merge" {
  keys = each(mode_keys + ["srrr ", "m\r"])
  expect after(drawn(sampler), "f" + keys).shows("Two feet are allowed.")
}

test "if no tie-up fits, the screen says so, and blames the picks that it would with one foot" {
  outcome = after(drawn(sampler), "f[[[")
  expect outcome.shows("Pedals: 10 of 3!") and outcome.shows("No tie-up fits, even with two feet.")
  expect not outcome.shows("Press f")
  chart = outcome.chart()
  expect chart.picks.filter(pick => chart.blames_pick(pick)) == [5, 6, 7, 8, 9, 10, 11]
}

test "a suggestion counts the pedals of the tie-up for two feet" {
  grid = drawn("#.#.. .#.#. #.#.# .#.#. ##..# .##.. ..##. #..## #...# .#... ..#.. ...#.")
  preview = type_into(with_two_feet(grid, 4), "m")
  expect preview.shows("No tie-up fits") and preview.shows("make end 1 like end 5.")
  expect preview.shows("Shafts 5 → 4, pedals 11 → 4")

  merged = type_into(with_two_feet(grid, 4), "m\r")
  expect merged.shows("Pedals: 4 of 4") and merged.app.study.setup.picks_on_two() == 7
  expect type_into(with_two_feet(grid, 4), "m\rm").shows("Shafts 4 → 3, pedals 4 → ")
}

test "the screen says when the search was cut short" {
  outcome = type_into(with_two_feet(tangle(), 14), each("", "m"))
  expect outcome.shows("No tie-up was found for two feet, but there may be one.")
  expect outcome.shows("Pedals: 20 of 14!") and not outcome.shows("fits") and not outcome.shows("…")
}

test "a search that's cut short gives the same setup, whatever edits led there" {
  grid = Blanket { ends: 16, picks: 50, shafts: 16, pedals: 14, seed: 1 }.grid_by_two_feet()
  edited = type_into(with_two_feet(grid, 15), "pP[c3").app.study.setup
  expect edited.picks_on_two() > 0 and edited == Study.new(with_two_feet(grid, 14)).setup
}

test "d ties a new drawing's pedals to their other shafts" {
  outcome = type_into(Draft.starter(), "d")
  expect_lowered(outcome, lowered_for_twill)
  expect instructions(outcome).has(each("Shaft", "Pedal") + "   1   2   3   4".repeat(3))
  expect not type_into(Draft.starter(), "").shows(lowering)
}

test "d can be undone and redone, and a second d brings back the first instructions" {
  grid = drawn("###. .### #.## ##.#")
  (first, second) = (instructions(after(grid, "")), instructions(after(grid, "d")))
  expect first.has("Pedal 1 raises shafts 1, 2, 3")
  for pedal, shaft in [4, 1, 2, 3] {
    expect after(grid, "di").shows("Pedal {pedal + 1} lowers shaft {shaft}")
  }

  expect after(grid, "d").shows("End 1 (shaft 1) is over pick 1 (pedal 1).")
  expect ["du", "duU", "duUd"].map(keys => instructions(after(grid, keys)))
    == [first, second, first]
}

test "pedals lower a shaft that the loom lacks, until it's merged away" {
  grid = drawn("##..# .##.. ..##. #..#.")
  outcome = after(grid, "d")
  chart = outcome.chart()
  expect outcome.shows("Shafts: 5 of 4!") and chart.ends.filter(end => chart.blames_end(end)) == [4]
  expect_lowered(outcome, ["3, 4", "1, 4, 5", "1, 2, 5", "2, 3, 5"])

  choices = List.filled_by(8, tabs => "dm" + "\t".repeat(tabs))
  choice = choices.first_where(keys => after(grid, keys).shows("make end 5 like end 1."))
    else panic("that merge isn't suggested")
  expect_lowered(after(grid, choice + "\r"), lowered_for_twill)
}

test "a loom that lacks a pedal still gets the whole tie-up for pedals that lower" {
  outcome = type_into(Draft.starter(), "d[[[")
  expect outcome.shows("Pedals: 4 of 3!")
  expect instructions(outcome)[1..3]
    == ["Too many pedals: the loom has 3.", "Picks without a pedal: 4, 8, 12"]
  expect_lowered(outcome, lowered_for_twill)
}

test "d leaves the drawing, the threading, the floats and the cloth alone" (design: Design) {
  feet = each("", "f")
  (before, lowered) = (type_into(design.draft(), feet), type_into(design.draft(), feet + "d"))
  expect lowered.app.grid() == before.app.grid()
  expect lowered.app.study.setup.threading == before.app.study.setup.threading
  expect lowered.app.study.floats == before.app.study.floats
  expect type_into(design.draft(), feet + "dw").cloth()
    == type_into(design.draft(), feet + "w").cloth()
  expect instructions(type_into(design.draft(), feet + "dd")) == instructions(before)
}

test "d works only while painting" {
  outcome = after(drawn(sampler), each(screen_keys) + "d")
  expect outcome.app.draft().limits.shed is :rising and not outcome.shows(lowering)
}

test "pedals that lower survive a stamp and a merge" {
  outcome = after(drawn(sampler), "d" + each("s\trrr ", "m\r"))
  expect outcome.app.grid() != drawn(sampler) and outcome.shows(lowering)
}

test "every mode says that pedals lower, and all that it says about two feet" {
  (draft, about_feet) = each(
    (Draft.starter(), ""),
    (with_two_feet(drawn(sampler), 6), "Two feet are allowed."),
    (with_two_feet(drawn(sampler), 4), "Two feet are allowed. No tie-up fits, even with two feet."),
    (with_two_feet(tangle(), 14), "No tie-up was found for two feet, but there may be one."),
  )
  outcome = type_into(draft, "d" + each([""] + mode_keys))
  expect outcome.shows(lowering) and outcome.shows(about_feet) and not outcome.shows("…")
}

test "the list of keys says that pedals lower too, and still fits" {
  outcome = after(diagonal(4), "d?")
  expect outcome.shows(lowering) and outcome.shows("the corner between them.")
  expect outcome.shows("4 ends × 4 picks  Shafts: 4 of 4")
}

test "a new drawing keeps its tie-up in sight with both notices and a suggestion" {
  expect_lowered(type_into(Draft.starter(), "dfm"), lowered_for_twill)
}
