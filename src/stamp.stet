// A stamp is a small motif that's pressed onto the drawing, once or in repeats.
import ./grid { Axis, Cell, Grid }

// Each preset is one whole repeat, so it stops short of the thread that the next one starts with.
pub table Preset | title: Str     | rows: Str {
  plain          | "plain weave"  | "#. .#"
  twill          | "2/2 twill"    | "##.. .##. ..## #..#"
  warp_twill     | "3/1 twill"    | "###. .### #.## ##.#"
  basket         | "basket weave" | "##.. ##.. ..## ..##"
  rosepath       | "rosepath"     | "##..#..# #..###.. ..##.##. .##...## ##..#..# .##...## ..##.##. #..###.."
  satin          | "5-end satin"  | "#.... ..#.. ....# .#... ...#."
  waffle         | "waffle"       | "...#.. ..#.#. .#.#.# #.###. .##### #.###. .#.#.# ..#.#."
  blank          | "blank"        | "."
}

pub fn Preset.motif(self) -> Grid {
  Grid.parse(@rows.words().map(row => "{row}")) else panic("a preset isn't a rectangle")
}

// The cells between two corners, which may be given in any order.
pub data Block { from: Cell, to: Cell }

fn Block.first(self, axis: Axis) -> Size { min(@from.thread(axis), @to.thread(axis)) }

fn Block.threads(self, axis: Axis) -> Size { (@from.thread(axis) - @to.thread(axis)).abs() + 1 }

pub fn Block.corner(self) -> Cell { Cell { end: @first(:warp), pick: @first(:weft) } }

pub fn Block.has(self, cell: Cell) -> Bool {
  Axis.all.all(axis => 0 <= cell.thread(axis) - @first(axis) < @threads(axis))
}

pub fn Block.copy_from(self, grid: Grid) -> Grid {
  Grid.new(
    @threads(:warp),
    @threads(:weft),
    (end, pick) => grid.is_over(@first(:warp) + end, @first(:weft) + pick),
  )
}

// The directions in which a stamp repeats, or is mirrored.
pub table Ways | title: Str  | across: Bool | down: Bool {
  neither      | "no"        | false        | false
  sideways     | "across"    | true         | false
  lengthways   | "down"      | false        | true
  both         | "both ways" | true         | true
}

pub fn Ways.next(self) -> Ways { Ways.all[(Int(self) + 1) % Ways.all.size] }

pub data Stamp { motif: Grid, mirror: Ways = :neither, repeat: Ways = :neither }

// Reverses the order of the motif's ends, or of its picks.
pub fn Stamp.flip(edit self, axis: Axis) {
  (ends, picks) = (@motif.ends(), @motif.picks)
  @motif = Grid.new(ends, picks, (end, pick) => match axis {
    :warp => @motif.is_over(ends - 1 - end, pick)
    :weft => @motif.is_over(end, picks - 1 - pick)
  })
}

// Swaps over and under.
pub fn Stamp.invert(edit self) {
  @motif = Grid.new(@motif.ends(), @motif.picks, (end, pick) => not @motif.is_over(end, pick))
}

// How a stamp is laid out in one direction.
data Run { threads: Size, is_mirrored: Bool, repeats: Bool }

fn Stamp.run(self, axis: Axis) -> Run {
  match axis {
    :warp => Run { threads: @motif.ends(), is_mirrored: @mirror.across, repeats: @repeat.across }
    :weft => Run { threads: @motif.picks, is_mirrored: @mirror.down, repeats: @repeat.down }
  }
}

// A mirrored motif turns on its outer threads without doubling them, as a point twill does:
// 1 2 3 4 3 2, and then 1 again.
fn Run.period(self) -> Int {
  if @is_mirrored and @threads > 1 { 2 * @threads - 2 } else { @threads }
}

// The thread of the motif that lands on a thread of the drawing, if any does.
fn Run.source(self, thread: Size, origin: Size, drawing_threads: Size) -> Int? {
  // Repeats spread both ways from the origin. A single stamp carries on over the edge instead.
  offset = if @repeats { thread - origin } else { (thread - origin).floor_mod(drawing_threads) }
  span = if @is_mirrored { 2 * @threads - 1 } else { @threads }
  if not @repeats and offset >= span { return none }

  phase = offset.floor_mod(@period())
  if phase < @threads { phase } else { @period() - phase }
}

// How many threads one repeat of the stamp takes.
pub fn Stamp.period(self, axis: Axis) -> Int { @run(axis).period() }

// Whether the repeats don't come out even, so that the pattern breaks at the drawing's edge.
pub fn Stamp.leaves_seam(self, grid: Grid, axis: Axis) -> Bool {
  @run(axis).repeats and grid.threads(axis) % @period(axis) != 0
}

// What the stamp paints on a cell when its first corner is at `origin`, or none if it misses it.
pub fn Stamp.paint_at(self, grid: Grid, origin: Cell, cell: Cell) -> Bool? {
  end = try @run(:warp).source(cell.end, origin.end, grid.ends())
  pick = try @run(:weft).source(cell.pick, origin.pick, grid.picks)
  @motif.is_over(end, pick)
}

pub fn Stamp.pressed_on(self, grid: Grid, origin: Cell) -> Grid {
  Grid.new(
    grid.ends(),
    grid.picks,
    (end, pick) => @paint_at(grid, origin, Cell { end, pick }) else grid.is_over(end, pick),
  )
}
