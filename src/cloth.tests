import ./samples { Blanket, Sketch }
import ./screen { colors_down, type_into }

test "every crossing shows the yarn on top" (sketch: Sketch, warp: [Dye; 12], weft: [Dye; 12]) {
  grid = sketch.grid()
  var draft = Draft.new(grid), frame = Frame.new((14, 7))
  for end in 0..grid.ends() { draft.dye(:warp, end, warp[end]) }
  for pick in 0..grid.picks { draft.dye(:weft, pick, weft[pick]) }
  draw(
    edit frame,
    draft,
    Cell { end: sketch.ends - 1, pick: sketch.picks - 1 },
    support: :true_color,
    is_over: cell => grid.is_over(cell.end, cell.pick),
  )

  for column in 0..frame.columns {
    for down, color in colors_down(frame, column) {
      (end, pick) = (column % grid.ends(), down % grid.picks)
      expect color
        == if grid.is_over(end, pick) { warp[end].true_color } else { weft[pick].true_color }
    }
  }
}

test "wherever the cursor is, the preview is a piece of the cloth round it" (
  blanket: Blanket,
  place: (u8, u8),
  fills_screen: Bool,
) {
  // The threads at the cursor have colors of their own, so no other piece can pass for this one.
  var draft = Draft.new(blanket.grid())
  cursor = Cell { end: place.0 % blanket.ends, pick: place.1 % blanket.picks }
  draft.dye(:warp, cursor.end, :madder)
  draft.dye(:weft, cursor.pick, :gold)

  moves = "l".repeat(cursor.end) + "j".repeat(cursor.pick)
  frame = type_into(draft, if fills_screen { "w" + moves } else { moves }, (24, 20)).frame
  shown = List
    .filled_by(frame.columns, column => colors_down(frame, column))
    .filter(colors => not colors.is_empty())
  expect shows_cloth_round(shown, draft, cursor)
}

fn shows_cloth_round(shown: [List<tui.Color>], draft: Draft, cursor: Cell) -> Bool {
  for across, colors in shown {
    for down in 0..colors.size {
      if is_cloth_from(shown, draft, cursor.end - across, cursor.pick - down) { return true }
    }
  }

  false
}

fn is_cloth_from(shown: [List<tui.Color>], draft: Draft, left: Int, top: Int) -> Bool {
  for across, colors in shown {
    for down, color in colors {
      end = (left + across).floor_mod(draft.grid.ends())
      pick = (top + down).floor_mod(draft.grid.picks)
      on_top = if draft.grid.is_over(end, pick) { draft.warp[end] } else { draft.weft[pick] }
      if color != on_top.true_color { return false }
    }
  }

  true
}
