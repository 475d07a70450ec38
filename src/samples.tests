// Drawings for the other tests.
import ./grid { Grid }

// Reads rows that have spaces between them.
pub fn drawn(rows: Str) -> Grid {
  Grid.parse(rows.words().map(row => "{row}")) else panic("the sample isn't a grid")
}

pub type Side = Int where 1 <= it <= 12

// A generated drawing. Its marks are used over and over, so that columns are often the same.
pub data Sketch { ends: Side, picks: Side, marks: List<Bool> }

pub fn Sketch.grid(self) -> Grid {
  Grid.new(@ends, @picks, (end, pick) => {
    not @marks.is_empty() and @marks[(end * @picks + pick) % @marks.size]
  })
}
