import ./draft { Draft }
import ./grid { Grid }
import ./samples { Sketch, drawn }

test "a whole sheet" {
  var draft = Draft.new(drawn("#.## .#.# ...."))
  draft.limits.shafts = 3
  draft.limits.pedals = 2
  draft.limits.longest_float = 2
  draft.dye(:warp, 3, :gold)
  expect lines(Study.new(draft)).join("\n") == """
    One repeat is 4 ends × 3 picks, on 3 shafts and 3 pedals.
    Too many pedals: the loom has 2.

    THREADING, from the left of the drawing
    End    1  2  3  4
    Shaft  1  2  1  3

    TIE-UP, for a loom whose pedals raise the shafts
    Pedal 1 raises shafts 1, 3
    Pedal 2 raises shafts 2, 3
    Pedal 3 raises no shafts

    PEDALING, from the top of the drawing
    Pick   1  2  3
    Pedal  1  2  3

    COLORS
    Ends 1-3: indigo
    End 4: gold
    Picks 1-3: natural

    FLOATS longer than 2
    Pick 1 floats under 3 across the edge, from end 3
    Pick 3 is never woven in
    """
}

fn numbers(line: Str) -> List<Int> {
  line.words().filter_map(word => word.trim_suffix(",").to_int())
}

// Follows the printed words as a weaver would.
fn weave(page: [Text]) -> Grid {
  var threading = List<Int>(), pedaling = List<Int>(), raised = Map<Int, List<Int>>()
  for line in page {
    if line.cut_text(" raises ") is (pedal, some(shafts)) {
      raised[numbers(pedal)[0]] = numbers(shafts)
    } else if line.starts_with("Shaft ") {
      threading.append(numbers(line))
    } else if line.starts_with("Pedal ") {
      pedaling.append(numbers(line))
    }
  }

  Grid.new(threading.size, pedaling.size, (end, pick) => {
    (raised.get(pedaling[pick]) else panic("a pedal isn't in the tie-up")).has(threading[end])
  })
}

type Repeats = Int where 1 <= it <= 3

test "weaving by the sheet gives the drawing" (sketch: Sketch, across: Repeats, down: Repeats) {
  tile = sketch.grid()
  grid = Grid.new(
    tile.ends() * across + 1,
    tile.picks * down,
    (end, pick) => tile.is_over(end % tile.ends(), pick % tile.picks),
  )
  expect weave(lines(Study.new(Draft.new(grid)))) == grid
}
