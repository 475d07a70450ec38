// Drawings for the other tests.
import ./draft { Draft, Limits }
import ./dye { Dye }
import ./grid { Axis, Grid }

// Reads rows that have spaces between them.
pub fn drawn(rows: Str) -> Grid {
  Grid.parse(rows.words().map(row => "{row}")) else panic("the sample isn't a grid")
}

pub type Side = Int where 1 <= it <= 12

// A generated drawing. Its marks are used over and over, so that columns are often the same.
pub data Sketch { ends: Side, picks: Side, marks: List<Bool> }

pub fn Sketch.grid(self) -> Grid {
  Grid.new(@ends, @picks, (end, pick) => {
    not @marks.is_empty() and @marks[(end * @picks + pick) % @marks.size]
  })
}

// A generated draft. Its limits are small, so that the drawing often goes past them.
pub data Design { sketch: Sketch, dyes: List<Dye>, shafts: Few, pedals: Few, longest_float: Few }

pub type Few = Int where 1 <= it <= 6

pub fn Design.draft(self) -> Draft {
  var draft = Draft.new(@sketch.grid()), dyed = 0
  draft.limits = Limits { shafts: @shafts, pedals: @pedals, longest_float: @longest_float }
  if @dyes.is_empty() { return draft }
  for axis in Axis.all {
    for thread in 0..draft.grid.threads(axis) {
      draft.dye(axis, thread, @dyes[dyed % @dyes.size])
      dyed += 1
    }
  }

  draft
}
