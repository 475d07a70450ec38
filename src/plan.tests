import random
import ./every_tie_up
import ./samples { Blanket, drawn, sampler, summer_and_winter, tangle, twills }

fn on_two_feet(grid: Grid, pedals: Size, shed: Shed = :rising) -> Plan {
  Plan.new(grid, pedals, :two, shed)
}

// Each pedal's shafts, counting from 1.
fn Plan.ties(self) -> List<List<Int>> {
  @setup.tie_up.map(
    ties => List.filled_by(ties.size, at => at + 1).filter(shaft => ties[shaft - 1])
  )
}

fn Plan.pedaling(self) -> Text { @setup.pedaling.map(press => press.label()).join(" ") }

test "the sampler fits six pedals, with one foot for its plain weave" {
  plan = on_two_feet(drawn(sampler), 6)
  expect plan.ties() == [[1, 3], [2, 4], [1], [2], [3], [4]]
  expect plan.pedaling() == "1 2 1 2 3+4 4+5 5+6 3+6 3 4 5 6"
}

test "the sampler fits four pedals, and not three" {
  plan = on_two_feet(drawn(sampler), 4)
  expect plan.ties() == [[1], [3], [2], [4]]
  expect plan.pedaling() == "1+2 3+4 1+2 3+4 1+3 2+3 2+4 1+4 1 3 2 4"
  expect on_two_feet(drawn(sampler), 3)
    == Plan { setup: Setup.new(drawn(sampler), :rising), failure: :none_fits }
}

test "there's no search with one foot, or with a pedal for each lift" {
  (pedals, feet) = each((6, Feet.one), (10, Feet.two), (11, Feet.two))
  expect Plan.new(drawn(sampler), pedals, feet, :rising)
    == Plan { setup: Setup.new(drawn(sampler), :rising) }
}

test "a pick that raises nothing takes a pedal of its own" {
  grid = drawn("{sampler} ....")
  expect on_two_feet(grid, each(1, 4)).failure == :none_fits
  expect on_two_feet(grid, 5).ties() == [[1], [3], [2], [4], []]
  expect on_two_feet(grid, 5).pedaling() == "1+2 3+4 1+2 3+4 1+3 2+3 2+4 1+4 1 3 2 4 5"
}

test "two pedals may both be tied to a shaft" {
  plan = on_two_feet(twills("##.. ###."), 4)
  expect plan.ties() == [[1, 2], [2, 3], [3, 4], [1, 4]]
  expect plan.pedaling() == "1 2 3 4 1+2 2+3 3+4 1+4"
}

test "of two pedals that come in together, 1, 4 is before 2" {
  expect on_two_feet(drawn("##.# .#.. #..# ..##"), 3).ties() == [[1, 4], [2], [3, 4]]
}

test "pedals that lower get a tie-up and a pedaling of their own" {
  plan = on_two_feet(twills("##.. #..."), 4, :sinking)
  expect plan.ties() == [[3, 4], [1, 4], [1, 2], [2, 3]]
  expect plan.pedaling() == "1 2 3 4 1+4 1+2 2+3 3+4"
  expect on_two_feet(twills("##.. #..."), 4).pedaling() == "1+2 2+3 3+4 1+4 1 2 3 4"
}

test "a tie-up may fit one shed, and none fit the other" {
  back_of_sampler = ".#.# #.#. ..## #..# ##.. .##. .### #.## ##.# ###."
  (rows, fitting, other) =
    each((sampler, Shed.rising, Shed.sinking), (back_of_sampler, Shed.sinking, Shed.rising))
  _ = expect_found(drawn(rows), 4, fitting)
  expect on_two_feet(drawn(rows), 4, other)
    == Plan { setup: Setup.new(drawn(rows), other), failure: :none_fits }
}

test "a pick that lowers nothing takes a pedal of its own" {
  plan = on_two_feet(drawn("#. .# ## .."), 3, :sinking)
  expect plan.ties() == [[2], [1], []] and plan.pedaling() == "1 2 3 1+2"
}

// Checks all that's asked of any tie-up that's found, and returns how many picks take two pedals.
fn expect_found(grid: Grid, pedals: Size, shed: Shed = :rising) -> Int {
  plan = on_two_feet(grid, pedals, shed)
  (setup, ties, rows) = (plan.setup, plan.ties(), grid.lines())
  expect plan.failure is none and ties.size <= pedals and Set.of(ties).size == ties.size
  expect setup.threading == Setup.new(grid, :rising).threading

  (pulled, left) = if shed is :rising { ("#", ".") } else { (".", "#") }
  var pressed = 0
  for pick, press in setup.pedaling {
    moved = Set.of(ties[press.low] + ties[press.high]).keys().sorted()
    woven = setup.threading.map(shaft => if moved.has(shaft + 1) { pulled } else { left })
    expect woven.join("") == rows[pick]
    expect press.takes_two() == not ties.has(moved)
    expect setup.pedaling.find(press) == rows.find(rows[pick])

    expect press.low <= pressed and press.high <= max(pressed, press.low + 1)
    if press.low == pressed { expect ties[press.low] <= ties[press.high] }
    pressed = max(pressed, press.high + 1)
  }

  expect pressed == ties.size
  setup.picks_on_two()
}

test "summer and winter on eight shafts fits ten pedals" {
  expect expect_found(summer_and_winter(8), 10) == 12
}

test "two twills on eight shafts fit ten pedals" {
  expect expect_found(twills("##...... ####...."), 10) == 6
}

test "on up to four shafts, the plan is as good as any tie-up, or there's none" (
  seed: u32,
  shed: Shed,
) {
  set_time_limit(120s)  // The model is slow.
  var rng = random.new(seed)
  picks = List.filled_by(1 + rng.below(40), _ => rng.below(16))
  on_top = if shed is :rising { 1 } else { 0 }  // A pick's bits are the shafts that it moves.
  grid = Grid.new(4, picks.size, (end, pick) => (picks[pick] >> end) % 2 == on_top)
  for pedals in 1..=Set.of(picks).size {
    if every_tie_up.fewest_on_two(picks, 4, pedals) is some(fewest) {
      expect expect_found(grid, pedals, shed) == fewest
    } else {
      expect on_two_feet(grid, pedals, shed)
        == Plan { setup: Setup.new(grid, shed), failure: :none_fits }
    }
  }
}

test "cloth that was woven with two feet is never said not to fit" (blanket: Blanket, shed: Shed) {
  grid = blanket.grid_by_two_feet(shed)
  if on_two_feet(grid, blanket.pedals, shed).failure != :cut_short {
    _ = expect_found(grid, blanket.pedals, shed)
  }
}

test "a search that's cut short uses the best tie-up that it found" {
  expect expect_found(summer_and_winter(16), 18) == 28

  // Every pick of the last two twills is two picks of the first.
  grid = twills("##.#............ ##.###.#........ ##.#..##.#......")
  expect expect_found(grid, 18) == 30
}

test "a tie-up is found for cloth that was woven with two feet on 16 shafts and 14 pedals" {
  blanket = Blanket { ends: 16, picks: 50, shafts: 16, pedals: 14, seed: each(1, 2, 3, 4, 5) }
  _ = expect_found(blanket.grid_by_two_feet(), 14)
}

test "a search that's cut short with nothing doesn't say that none fits" {
  expect on_two_feet(tangle(), 14)
    == Plan { setup: Setup.new(tangle(), :rising), failure: :cut_short }
  expect on_two_feet(tangle(), each(5, 6)).failure == :none_fits
}
