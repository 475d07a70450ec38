import ./samples { Sketch }

// The colors that a terminal would show down one column of the frame, two to a row.
fn colors_down(frame: Frame, column: Size) -> List<tui.Color> {
  frame.runs().flat_map(runs => {
    (block, style) =
      runs.flat_map(run => run.text.char_list().map(char => (char, run.style)))[column]
    halves: List<tui.Color> = [
      if block is '█' | '▀' { style.color } else { style.background },
      if block is '█' | '▄' { style.color } else { style.background },
    ]
    halves
  })
}

test "every crossing shows the yarn on top" (sketch: Sketch, warp: [Dye; 12], weft: [Dye; 12]) {
  grid = sketch.grid()
  var draft = Draft.new(grid), frame = Frame.new((14, 7))
  for end in 0..grid.ends() { draft.dye(:warp, end, warp[end]) }
  for pick in 0..grid.picks { draft.dye(:weft, pick, weft[pick]) }
  draw(edit frame, draft, cell => grid.is_over(cell.end, cell.pick))

  for column in 0..frame.columns {
    for down, color in colors_down(frame, column) {
      (end, pick) = (column % grid.ends(), down % grid.picks)
      expect color == if grid.is_over(end, pick) { warp[end].color } else { weft[pick].color }
    }
  }
}
