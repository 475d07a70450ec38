import ./samples { Sketch, drawn }
import ./setup { Setup }

const corner = Cell { end: 0, pick: 0 }

fn blank(ends: Size, picks: Size) -> Grid { Grid.new(ends, picks, (_, _) => false) }

test "the presets take the shafts that weavers know them by" {
  expect Preset.all.map(preset => Setup.new(preset.motif(), :rising).shafts)
    == [2, 4, 4, 2, 4, 5, 4, 1]
}

// The order of each weave's shafts, and of its pedals, as a pattern book gives them.
table in_the_book(preset: Preset) -> (Str, Str) {
  :plain                => ("12", "12")
  :twill or :warp_twill => ("1234", "1234")
  :basket               => ("1122", "1122")
  :rosepath             => ("12341432", "12341432")
  :satin                => ("12345", "12345")
  :waffle               => ("123432", "12345432")
  :blank                => ("1", "1")
}

test "every preset repeats as the weave that it's named for, across each join" {
  preset = each(Preset.all)
  (shafts, pedals) = in_the_book(preset)
  stamp = Stamp { motif: preset.motif(), repeat: :both }
  grid = stamp.pressed_on(blank(3 * shafts.size, 3 * pedals.size), corner)
  setup = Setup.new(grid, :rising)
  expect setup.threading.map(shaft => "{shaft + 1}").join("") == shafts.repeat(3)
  expect setup.pedaling.map(press => press.label()).join("") == pedals.repeat(3)
  expect not Axis.all.any(axis => stamp.leaves_seam(grid, axis))
}

test "a stamp paints its overs and its unders, and carries on over the edges" {
  stamp = Stamp { motif: drawn("#. ..") }
  expect stamp.pressed_on(drawn(".## ### ###"), corner) == drawn("#.# ..# ###")
  expect stamp.pressed_on(drawn("### ### ##."), Cell { end: 2, pick: 2 }) == drawn(".#. ### .##")
}

test "repeats spread both ways from the cursor" {
  stamp = Stamp { motif: drawn("#.."), repeat: :sideways }
  expect stamp.pressed_on(blank(7, 2), Cell { end: 4, pick: 1 }) == drawn("....... .#..#..")
  expect stamp.leaves_seam(blank(7, 2), :warp) and not stamp.leaves_seam(blank(6, 2), :warp)
}

test "a mirrored diagonal makes a diamond" {
  stamp = Stamp { motif: drawn("..# .#. #.."), mirror: :both }
  expect stamp.pressed_on(blank(6, 5), corner) == drawn("..#... .#.#.. #...#. .#.#.. ..#...")
}

test "a mirrored twill repeats as a point twill" {
  stamp = Stamp { motif: Preset.twill.motif(), mirror: :sideways, repeat: :both }
  expect Setup.new(stamp.pressed_on(blank(12, 4), corner), :rising).threading
    == [0, 1, 2, 3, 2, 1, 0, 1, 2, 3, 2, 1]
}

test "a single cell can be mirrored and repeated" {
  stamp = Stamp { motif: drawn("#"), mirror: :both, repeat: :lengthways }
  expect stamp.pressed_on(blank(2, 2), corner) == drawn("#. #.")
}

test "a stamp is flipped and inverted" {
  var stamp = Stamp { motif: drawn("#.. ...") }
  stamp.flip(:warp)
  expect stamp.motif == drawn("..# ...")
  stamp.flip(:weft)
  expect stamp.motif == drawn("... ..#")
  stamp.invert()
  expect stamp.motif == drawn("### ##.")
}

test "a block stamped back where it was covers just itself, and changes nothing" (
  sketch: Sketch,
  corners: [(u8, u8); 2],
) {
  grid = sketch.grid()
  cells = corners.map(((end, pick)) => Cell { end: end % grid.ends(), pick: pick % grid.picks })
  block = Block { from: cells[0], to: cells[1] }
  origin = block.corner()
  stamp = Stamp { motif: block.copy_from(grid) }
  expect stamp.pressed_on(grid, origin) == grid
  for end in 0..grid.ends() {
    for pick in 0..grid.picks {
      cell = Cell { end, pick }
      expect block.has(cell) == (stamp.paint_at(grid, origin, cell) is not none)
    }
  }
}

// A plain model of one direction: the motif's thread that lands on each of the drawing's, if any.
fn laid_out(
  threads: Size,
  is_mirrored: Bool,
  repeats: Bool,
  origin: Size,
  room: Size,
) -> List<Int?> {
  there = List.filled_by(threads, thread => Int(thread))
  once = if is_mirrored { there + there.reversed()[1..] } else { there }
  var landed: List<Int?> = List.filled_by(room, _ => none)
  if repeats {
    // A mirrored repeat ends on the thread that the next one starts with.
    cycle = if is_mirrored and threads > 1 { once.first_items(once.size - 1) } else { once[..] }
    for at in 0..room { landed[at] = cycle[(at - origin).floor_mod(cycle.size)] }
  } else {
    for step, thread in once.first_items(room) { landed[(origin + step) % room] = thread }
  }

  landed
}

test "a stamp lands where a plain model lays it out" (
  motif: Sketch,
  sketch: Sketch,
  mirror: Ways,
  repeat: Ways,
  place: (u8, u8),
) {
  (grid, stamp) = (sketch.grid(), Stamp { motif: motif.grid(), mirror, repeat })
  origin = Cell { end: place.0 % sketch.ends, pick: place.1 % sketch.picks }
  ends = laid_out(motif.ends, mirror.across, repeat.across, origin.end, sketch.ends)
  picks = laid_out(motif.picks, mirror.down, repeat.down, origin.pick, sketch.picks)
  expected = Grid.new(sketch.ends, sketch.picks, (end, pick) => match (ends[end], picks[pick]) {
    (some(across), some(down)) => stamp.motif.is_over(across, down)
    else => grid.is_over(end, pick)
  })

  expect stamp.pressed_on(grid, origin) == expected
}
