// Previews the woven cloth: the repeat over and over, in the colors of its yarns.
import extra/tui { Frame, Style }
import ./draft { Draft }
import ./dye { Dye }
import ./grid { Cell }

// What shows at one crossing of the cloth.
data Face { is_end: Bool, dye: Dye }

fn face_at(draft: Draft, across: Int, down: Int, is_over: fn(Cell) -> Bool) -> Face {
  end = across % draft.grid.ends()
  pick = down % draft.grid.picks
  is_end = is_over(Cell { end, pick })
  Face { is_end, dye: if is_end { draft.warp[end] } else { draft.weft[pick] } }
}

// Each character holds two crossings. Its ink is the ends, so the weave shows without color too.
// The crossings come from `is_over`, so that an edit can be seen before it's made.
pub fn draw(edit frame: Frame, draft: Draft, is_over: fn(Cell) -> Bool) {
  for row in 0..frame.rows {
    for column in 0..frame.columns {
      upper = face_at(draft, column, 2 * row, is_over)
      lower = face_at(draft, column, 2 * row + 1, is_over)
      (block, ink, paper) = if upper == lower {
        (if upper.is_end { "█" } else { " " }, upper, lower)
      } else if lower.is_end {
        ("▄", lower, upper)
      } else {
        ("▀", upper, lower)
      }

      frame.put(column, row, block, Style { color: ink.dye.color, background: paper.dye.color })
    }
  }
}
