// One repeat of a weave: which thread is on top at each crossing.
//
// Ends (lengthwise threads) are columns, and picks (crosswise threads) are rows. Both count from 0
// here, and from 1 wherever the weaver sees them.

pub data Cell { end: Size, pick: Size }

// The crossings along one end or one pick. Each is true where the end passes over the pick.
// It's frozen so that versions of a drawing share the columns that they have in common.
pub type Thread = Frozen<List<Bool>>

pub type Grid { pub readonly columns: List<Thread>, pub readonly picks: Size }
  claim @columns.size > 0 and @picks > 0
  claim every column in @columns { column.value.size == @picks }

pub fn Grid.new(ends: Size, picks: Size, is_over: fn(Size, Size) -> Bool) -> Grid {
  require ends > 0 and picks > 0

  columns =
    List.filled_by(ends, end => Frozen.of(List.filled_by(picks, pick => is_over(end, pick))))
  Grid { columns, picks }
}

// Reads rows such as "##..", where # is an end on top. Returns none unless they make a rectangle.
pub fn Grid.parse(rows: [Text]) -> Grid? {
  ends = (try rows.first()).size
  if ends == 0 or rows.any(row => row.size != ends) { return none }
  if not rows.all(row => row.bytes.all(mark => mark is '#' | '.')) { return none }
  Grid.new(ends, rows.size, (end, pick) => rows[pick][end] == '#')
}

// The rows that `parse` reads.
pub fn Grid.lines(self) -> List<Text> {
  @rows().map(row => row.value.map(is_over => if is_over { "#" } else { "." }).join(""))
}

pub fn Grid.ends(self) -> Size { @columns.size }

pub fn Grid.dimensions(self) -> Text {
  "{@ends().with_noun("end", "ends")} × {@picks.with_noun("pick", "picks")}"
}

pub fn Grid.has(self, cell: Cell) -> Bool { cell.end < @ends() and cell.pick < @picks }

pub fn Grid.is_over(self, end: Size, pick: Size) -> Bool {
  require end < @ends() and pick < @picks

  @columns[end].value[pick]
}

pub fn Grid.rows(self) -> List<Thread> {
  claim result.size == @picks
  claim every pick in 0..@picks { result[pick].value.size == @ends() }
  claim every pick in 0..@picks {
    every end in 0..@ends() { result[pick].value[end] == @is_over(end, pick) }
  }

  List.filled_by(@picks, pick => Frozen.of(@columns.map(column => column.value[pick])))
}

pub fn Grid.set(edit self, cell: Cell, is_over: Bool) {
  require @has(cell)

  @columns[cell.end].edit_value(column => column[cell.pick] = is_over)
}

// Returns the grid with every end that's like `source` made like `model`.
pub fn Grid.replace_column(self, source: Size, model: Size) -> Grid {
  columns =
    @columns.map(column => if column == @columns[source] { @columns[model] } else { column })
  Grid { columns, picks: @picks }
}

// The ends together are the warp, and the picks are the weft.
pub table Axis | thread_name: Str | thread_title: Str {
  warp         | "end"            | "End"
  weft         | "pick"           | "Pick"
}

pub fn Axis.other(self) -> Axis {
  if self is :warp { :weft } else { :warp }
}

// The cell that's this far along an end or a pick.
pub fn Cell.on(axis: Axis, thread: Size, at: Size) -> Cell {
  match axis {
    :warp => Cell { end: thread, pick: at }
    :weft => Cell { end: at, pick: thread }
  }
}

pub fn Cell.thread(self, axis: Axis) -> Size {
  match axis {
    :warp => @end
    :weft => @pick
  }
}

pub fn Grid.threads(self, axis: Axis) -> Size {
  match axis {
    :warp => @ends()
    :weft => @picks
  }
}

// The crossings along this end or pick, as in a Thread.
pub spec fn Grid.crossings(self, axis: Axis, thread: Int) -> [Bool] {
  if not 0 <= thread < @threads(axis) { return [] }
  if axis is :warp { @columns[thread].value } else { @columns.map(column => column.value[thread]) }
}

// Puts a copy of a thread next to it.
pub fn Grid.duplicate(edit self, axis: Axis, at: Size) {
  require at < @threads(axis)

  match axis {
    :warp => @columns.insert(at, @columns[at])
    :weft => self = Grid.new(
      @ends(),
      @picks + 1,
      (end, pick) => @is_over(end, if pick > at { pick - 1 } else { pick }),
    )
  }
}

pub fn Grid.remove(edit self, axis: Axis, at: Size) {
  require at < @threads(axis) and @threads(axis) > 1

  match axis {
    :warp => _ = @columns.remove(at)
    :weft => self = Grid.new(
      @ends(),
      @picks - 1,
      (end, pick) => @is_over(end, if pick >= at { pick + 1 } else { pick }),
    )
  }
}
