import ./draft { Draft, Limits }
import ./grid { Grid }
import ./samples { Blanket, Side, Sketch, diagonal, drawn }
import ./screen { after, screen_keys, type_into }

test "the threading, pedaling and tie-up are plotted round the drawing" {
  outcome = after(drawn("#.# .#."), "")
  expect outcome.shows("1 ▌[]· ██ ██·") and outcome.shows("2 ▌· ██·  · ██")
  expect outcome.shows("1  ██· ██ ██·")
  expect outcome.shows("Shafts: 2 of 4")
    and outcome.shows("End 1 (shaft 1) is over pick 1 (pedal 1).")
}

test "a large drawing scrolls to the cursor, and its setup is written as numbers" {
  outcome = after(diagonal(100), "hk")
  expect outcome.shows("[]!100") and outcome.shows("Shafts: 100 of 4!")
  expect outcome.shows("5 6 7 8 9 0")
}

test "a float across the edge is struck through, and n goes to its start" {
  grid = drawn("...#.#... ###.#.#.# .#.#.#.#.")
  outcome = after(grid, "n")
  expect outcome.shows("1 ▌──────██· ██[─────") and outcome.shows("Floats over 5: 1!")
  expect outcome.shows("Pick 1 floats over 6 across the edge.")
  expect after(grid, ">").shows("Floats over 6: 0")
}

test "a float along an end is struck through too" {
  outcome = after(drawn("#. #. #. .# #. #. #."), "n")
  expect outcome.shows("1 ▌││││") and outcome.shows("4 ▌· ██") and outcome.shows("5 ▌[│││")
  expect outcome.shows("End 1 floats over 6 across the edge.")
    and outcome.shows("Floats over 5: 2!")
}

test "w fills the screen with cloth" { expect after(diagonal(2), "w").shows("▀▄".repeat(40)) }

test "the cloth shows a stripe that's dyed at the far side of a wide drawing" {
  twill = Grid.new(120, 4, (end, pick) => (end - pick).floor_mod(4) < 2)
  cloth = after(twill, "hhc4" + each("", "\x1bw")).cloth()
  expect cloth.any(row => row.any(run => run.style.color == Dye.gold.true_color))
}

test "i shows the instructions, until Esc" {
  expect after(diagonal(5), "i").shows("Shaft  1  2  3  4  5")
  expect after(diagonal(5), "i").shows("Too many shafts: the loom has 4.")
  expect not after(diagonal(5), "i\x1b").shows("THREADING")
}

test "the end that needs one shaft too many is pointed out" {
  twill = Draft.starter().grid
  expect not after(twill, "").shows("!")
  expect after(twill, "l ").frame.text().lines()[15].starts_with("      !    ")
}

test "a large drawing's counts of floats are shown in full" {
  stripes = Grid.new(180, 180, (end, pick) => (end + pick) % 12 < 6)
  expect after(stripes, "++++++]]]]").shows("10800!")
  expect after(stripes, "m").shows("10350.")
}

test "no mode cuts off any of its words on a screen of 80 by 24" (
  blanket: Blanket,
  limits: Limits,
) {
  var draft = Draft.new(blanket.grid())
  draft.limits = limits
  for keys in ["", "n", "s\t\t\tmmmrrr"] + screen_keys {
    expect not type_into(draft, "hk" + keys).shows("…")
  }
}

test "every mode can be drawn on a screen of any size" (sketch: Sketch, columns: u8, rows: Side) {
  for keys in [""] + screen_keys {
    _ = after(sketch.grid(), keys, (Int(columns), 2 * (rows - 1)))
  }
}

test "? lists the keys, and closing the list keeps the stamp in hand" {
  outcome = after(diagonal(4), "s?")
  expect outcome.shows("arrows or h j k l") and outcome.shows("the corner between them.")
  expect outcome.shows("b end with a !") and outcome.shows("B pick with a !")
  expect outcome.shows("f switches between one foot and two")
  expect outcome.shows("d switches between pedals that raise and pedals that lower")
  expect outcome.shows("4 ends × 4 picks  Shafts: 4 of 4")  // The top line isn't covered.
  expect after(diagonal(4), "s?\x1b").app.mode is :stamping
  expect not after(diagonal(4), "s?\x1b").shows("arrows")
}
