// Drawings for the other tests.
import random
import ./draft { Count, Draft, Limits }
import ./dye { Dye }
import ./grid { Axis, Grid }
import ./shed { Shed }

// Reads rows that have spaces between them.
pub fn drawn(rows: Str) -> Grid {
  Grid.parse(rows.words().map(row => "{row}")) else panic("the sample isn't a grid")
}

// Every end needs a shaft of its own.
pub fn diagonal(size: Size) -> Grid { Grid.new(size, size, (end, pick) => end == pick) }

// A twill of 200 ends, with one wrong cell in end 150.
pub fn slipped_twill() -> Grid {
  Grid.new(200, 12, (end, pick) => ((end - pick).floor_mod(4) < 2) != (end == 149 and pick == 0))
}

// Ten different picks on four shafts.
pub const sampler = "#.#. .#.# #.#. .#.# ##.. .##. ..## #..# #... .#.. ..#. ...#"

// Each of the rows in turn, moved one end to the right at each pick until it has gone right round.
pub fn twills(rows: Str) -> Grid {
  firsts = drawn(rows)
  ends = firsts.ends()
  Grid.new(ends, ends * firsts.picks, (end, pick) => {
    firsts.is_over((end - pick).floor_mod(ends), pick / ends)
  })
}

// Four picks for each end after the first two.
pub fn summer_and_winter(ends: Size) -> Grid {
  Grid.new(ends, 4 * (ends - 2), (end, pick) => match pick % 4 {
    0 => end < 2
    1 => end == 0 or end == 2 + pick / 4
    2 => end >= 2
    else => end == 1 or end == 2 + pick / 4
  })
}

pub fn with_two_feet(grid: Grid, pedals: Count, shed: Shed = :rising) -> Draft {
  var draft = Draft.new(grid)
  draft.limits = Limits { pedals, feet: :two, shed }
  draft
}

// Twenty random picks on twenty shafts. For 14 pedals, the search can't settle it either way.
pub fn tangle() -> Grid {
  var rng = random.new(1)
  Grid.new(20, 20, (_, _) => rng.below(2) == 0)
}

// A pick for each end, and one for each pair of ends.
pub fn all_pairs(ends: Size) -> Grid {
  pairs =
    List.filled_by(ends, a => List.filled_by(a + 1, b => [a, b])).flat_map(some_pairs => some_pairs)
  Grid.new(ends, pairs.size, (end, pick) => pairs[pick].has(end))
}

// The starter, and three others. With so few, a generated session often comes back to one.
pub type Version = Int where 0 <= it < 4

pub fn numbered(version: Version) -> Draft {
  if version == 0 { Draft.starter() } else { Draft.new(drawn("#".repeat(version) + ".")) }
}

pub type Side = Int where 1 <= it <= 12

// A generated drawing. Its marks are used over and over, so that columns are often the same.
pub data Sketch { ends: Side, picks: Side, marks: List<Bool> }

pub fn Sketch.grid(self) -> Grid {
  Grid.new(@ends, @picks, (end, pick) => {
    not @marks.is_empty() and @marks[(end * @picks + pick) % @marks.size]
  })
}

// A generated draft. Its limits are small, so that the drawing often goes past them.
pub data Design { sketch: Sketch, dyes: List<Dye>, shafts: Few, pedals: Few, longest_float: Few }

pub type Few = Int where 1 <= it <= 6

pub fn Design.draft(self) -> Draft {
  var draft = Draft.new(@sketch.grid()), dyed = 0
  draft.limits = Limits { shafts: @shafts, pedals: @pedals, longest_float: @longest_float }
  if @dyes.is_empty() { return draft }
  for axis in Axis.all {
    for thread in 0..draft.grid.threads(axis) {
      draft.dye(axis, thread, @dyes[dyed % @dyes.size])
      dyed += 1
    }
  }

  draft
}

// A generated drawing that's often too large for the screen. It's woven at random, on at most this
// many shafts and pedals.
pub data Blanket { ends: Span, picks: Span, shafts: Parts, pedals: Parts, seed: u32 }

pub type Span = Int where 1 <= it <= 50
pub type Parts = Int where 1 <= it <= 16

pub fn Blanket.grid(self) -> Grid {
  var rng = random.new(@seed)
  threading = List.filled_by(@ends, _ => rng.below(@shafts))
  pedaling = List.filled_by(@picks, _ => rng.below(@pedals))
  ties = List.filled_by(@shafts * @pedals, _ => rng.below(2) == 0)
  Grid.new(@ends, @picks, (end, pick) => ties[pedaling[pick] * @shafts + threading[end]])
}

// The same, but each pick is woven with two of the pedals, or now and then with one.
pub fn Blanket.grid_by_two_feet(self, shed: Shed = :rising) -> Grid {
  var rng = random.new(@seed)
  pedaling = List.filled_by(@picks, _ => [rng.below(@pedals), rng.below(@pedals)])
  ties = List.filled_by(@shafts * @pedals, _ => rng.below(3) == 0)
  Grid.new(@ends, @picks, (end, pick) => {
    pedaling[pick].any(pedal => ties[pedal * @shafts + end % @shafts]) == (shed is :rising)
  })
}
