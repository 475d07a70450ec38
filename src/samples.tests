// Drawings for the other tests.
import random
import ./draft { Draft, Limits }
import ./dye { Dye }
import ./grid { Axis, Grid }

// Reads rows that have spaces between them.
pub fn drawn(rows: Str) -> Grid {
  Grid.parse(rows.words().map(row => "{row}")) else panic("the sample isn't a grid")
}

// Every end needs a shaft of its own.
pub fn diagonal(size: Size) -> Grid { Grid.new(size, size, (end, pick) => end == pick) }

// A twill of 200 ends, with one wrong cell in end 150.
pub fn slipped_twill() -> Grid {
  Grid.new(200, 12, (end, pick) => ((end - pick).floor_mod(4) < 2) != (end == 149 and pick == 0))
}

pub type Side = Int where 1 <= it <= 12

// A generated drawing. Its marks are used over and over, so that columns are often the same.
pub data Sketch { ends: Side, picks: Side, marks: List<Bool> }

pub fn Sketch.grid(self) -> Grid {
  Grid.new(@ends, @picks, (end, pick) => {
    not @marks.is_empty() and @marks[(end * @picks + pick) % @marks.size]
  })
}

// A generated draft. Its limits are small, so that the drawing often goes past them.
pub data Design { sketch: Sketch, dyes: List<Dye>, shafts: Few, pedals: Few, longest_float: Few }

pub type Few = Int where 1 <= it <= 6

pub fn Design.draft(self) -> Draft {
  var draft = Draft.new(@sketch.grid()), dyed = 0
  draft.limits = Limits { shafts: @shafts, pedals: @pedals, longest_float: @longest_float }
  if @dyes.is_empty() { return draft }
  for axis in Axis.all {
    for thread in 0..draft.grid.threads(axis) {
      draft.dye(axis, thread, @dyes[dyed % @dyes.size])
      dyed += 1
    }
  }

  draft
}

// A generated drawing that's often too large for the screen. It's woven at random, on at most this
// many shafts and pedals.
pub data Blanket { ends: Span, picks: Span, shafts: Parts, pedals: Parts, seed: u32 }

pub type Span = Int where 1 <= it <= 50
pub type Parts = Int where 1 <= it <= 16

pub fn Blanket.grid(self) -> Grid {
  var rng = random.new(@seed)
  threading = List.filled_by(@ends, _ => rng.below(@shafts))
  pedaling = List.filled_by(@picks, _ => rng.below(@pedals))
  ties = List.filled_by(@shafts * @pedals, _ => rng.below(2) == 0)
  Grid.new(@ends, @picks, (end, pick) => ties[pedaling[pick] * @shafts + threading[end]])
}
