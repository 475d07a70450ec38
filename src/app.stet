// The state of the editor, and what the weaver can do to it. This knows nothing of keys or screens.
import ./grid { Cell, Grid }

pub data App { grid: Grid, cursor: Cell = Cell { end: 0, pick: 0 } }

// The drawing is one repeat of the cloth, so leaving by one edge comes back in by the other.
pub fn App.move(edit self, across: Int, down: Int) {
  @cursor = Cell {
    end: (@cursor.end + across).floor_mod(@grid.ends()),
    pick: (@cursor.pick + down).floor_mod(@grid.picks),
  }
}

pub fn App.flip_cell(edit self) {
  @grid.set(@cursor, not @grid.is_over(@cursor.end, @cursor.pick))
}
