// Previews the woven cloth: the repeat over and over, in the colors of its yarns.
import colors { ColorSupport }
import extra/tui { Frame, Style }
import ./draft { Draft }
import ./dye { Dye }
import ./grid { Cell }

// What shows at one crossing of the cloth.
data Face { is_end: Bool, dye: Dye }

fn face_at(draft: Draft, across: Int, down: Int, is_over: fn(Cell) -> Bool) -> Face {
  end = across % draft.grid.ends()
  pick = down % draft.grid.picks
  is_end = is_over(Cell { end, pick })
  Face { is_end, dye: if is_end { draft.warp[end] } else { draft.weft[pick] } }
}

// A repeat that fits stays still, and a larger one slides to keep the cursor in the middle.
fn first_thread(cursor: Size, threads: Size, room: Int) -> Int {
  if threads <= room { 0 } else { (cursor - room / 2).floor_mod(threads) }
}

// Each character holds two crossings. They come from `is_over`, so that an edit can be seen before
// it's made.
pub fn draw(
  edit frame: Frame,
  draft: Draft,
  cursor: Cell,
  support: ColorSupport,
  is_over: fn(Cell) -> Bool,
) {
  has_color = support is not :plain | :no_color
  left = first_thread(cursor.end, draft.grid.ends(), frame.columns)
  top = first_thread(cursor.pick, draft.grid.picks, 2 * frame.rows)
  for row in 0..frame.rows {
    for column in 0..frame.columns {
      upper = face_at(draft, left + column, top + 2 * row, is_over)
      lower = face_at(draft, left + column, top + 2 * row + 1, is_over)

      // The ink is the ends. Only where color shows is it also the upper of two unlike picks.
      look_alike = if has_color { upper == lower } else { upper.is_end == lower.is_end }
      (block, ink, paper) = if look_alike {
        (if upper.is_end { "█" } else { " " }, upper, lower)
      } else if lower.is_end {
        ("▄", lower, upper)
      } else {
        ("▀", upper, lower)
      }

      style = Style { color: ink.dye.color(support), background: paper.dye.color(support) }
      frame.put(column, row, block, style)
    }
  }
}
