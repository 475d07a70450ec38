// Finds where a thread passes too many others without being woven in. The drawing repeats, so a
// float that runs off one edge carries on from the other.
import ./grid { Axis, Cell, Grid }

// A run of equal crossings along a thread. A thread that's never woven in is *loose*, and has one
// float, as long as the repeat.
pub data Float { start: Size, length: Size, is_loose: Bool = false }

// Whether the float includes this crossing, in a repeat of `size` crossings.
fn Float.covers(self, at: Size, size: Size) -> Bool {
  @start <= at < @start + @length or at + size < @start + @length
}

// Words a float that lies along this end or pick.
pub fn Float.describe(self, grid: Grid, axis: Axis, thread: Size) -> Text {
  name = "{axis.thread_title} {thread + 1}"
  if @is_loose { return "{name} is never woven in" }

  is_on_top = match axis {
    :warp => grid.is_over(thread, @start)
    :weft => not grid.is_over(@start, thread)
  }

  edge = if @start + @length > grid.threads(axis.other()) { " across the edge" } else { "" }
  "{name} floats {if is_on_top { "over" } else { "under" }} {@length}{edge}"
}

// A crossing in two repeats of the thread, laid end to end.
spec fn crossing(thread: [Bool], at: Int) -> Bool? {
  thread.get(if at < thread.size { at } else { at - thread.size })
}

spec fn is_level(thread: [Bool], start: Int, length: Int) -> Bool {
  every at in start..start + length { crossing(thread, at) == crossing(thread, start) }
}

// Whether the thread changes sides just before this crossing.
spec fn is_turn(thread: [Bool], at: Int) -> Bool {
  0 <= at < thread.size and crossing(thread, at + thread.size - 1) != crossing(thread, at)
}

// Whether this stretch stays on one side, and changes sides at both of its ends.
spec fn is_float(thread: [Bool], start: Int, length: Int) -> Bool {
  is_turn(thread, start)
    and 0 < length < thread.size
    and is_level(thread, start, length)
    and crossing(thread, start + length) != crossing(thread, start)
}

// Whether the thread is on top at one crossing, and underneath at another. If not, it's loose.
pub spec fn is_woven_in(thread: [Bool]) -> Bool { thread.has(true) and thread.has(false) }

// What's flagged is a whole float, and is too long.
spec fn has_no_false_alarm(thread: [Bool], allowed: Int, flagged: [Float]) -> Bool {
  every float in flagged {
    is_float(thread, float.start, float.length) and float.length > allowed and not float.is_loose
  }
}

// Every float that's too long, and starts earlier than `before`, is flagged.
spec fn misses_none(thread: [Bool], allowed: Int, flagged: [Float], before: Int) -> Bool {
  every start in 0..before {
    every length in allowed + 1..thread.size {
      if is_float(thread, start, length) {
        any float in flagged { float.start == start and float.length == length }
      }
    }
  }
}

// A thread that's never woven in is flagged however long a float is allowed.
spec fn is_rightly_flagged(thread: [Bool], allowed: Int, flagged: [Float]) -> Bool {
  if is_woven_in(thread) {
    has_no_false_alarm(thread, allowed, flagged)
      and misses_none(thread, allowed, flagged, thread.size)
      and flagged.all_distinct(float => float.start)
  } else {
    flagged is [float] and float.start == 0 and float.length == thread.size and float.is_loose
  }
}

// Returns the floats on either face that pass more than `allowed` threads.
fn long_floats(thread: [Bool], allowed: Size) -> List<Float> {
  claim is_rightly_flagged(thread, allowed, result)

  if not (thread.has(true) and thread.has(false)) {
    return [Float { start: 0, length: thread.size, is_loose: true }]
  }

  var found = List<Float>()
  for start in 0..thread.size {
    invariant has_no_false_alarm(thread, allowed, found)
    invariant misses_none(thread, allowed, found, start)
    invariant found.all_distinct(float => float.start)
    invariant every float in found { float.start < start }

    previous = if start == 0 { thread.size - 1 } else { start - 1 }
    if thread[previous] == thread[start] { continue }
    length = float_length(thread, start)
    if length > allowed { found.push(Float { start, length }) }
  }

  found
}

fn float_length(thread: [Bool], start: Size) -> Size {
  proved require is_turn(thread, start)
  claim is_float(thread, start, result)

  var length = 1
  while thread[(start + length) % thread.size] == thread[start] { length += 1 }

  length
}

// The floats that are too long, along each end and along each pick.
pub type LongFloats { by_end: List<List<Float>>, by_pick: List<List<Float>> }

pub fn LongFloats.new(grid: Grid, allowed: Size) -> LongFloats {
  claim every axis: Axis {
    result.along(axis).size == grid.threads(axis) and every thread, flagged in result.along(axis) {
      is_rightly_flagged(grid.crossings(axis, thread), allowed, flagged)
    }
  }

  claim result.knows_loose_threads(grid)

  LongFloats {
    by_end: grid.columns.map(column => long_floats(column.value, allowed)),
    by_pick: grid.rows().map(row => long_floats(row.value, allowed)),
  }
}

// The floats of each end, or of each pick.
pub fn LongFloats.along(self, axis: Axis) -> [List<Float>] {
  match axis {
    :warp => @by_end
    :weft => @by_pick
  }
}

pub fn LongFloats.count(self) -> Int {
  Axis.all.sum(axis => @along(axis).sum(floats => floats.size))
}

pub fn LongFloats.is_loose(self, axis: Axis, thread: Size) -> Bool {
  @along(axis)[thread] is [float] and float.is_loose
}

pub spec fn LongFloats.knows_loose_threads(self, grid: Grid) -> Bool {
  every axis: Axis {
    @along(axis).size == grid.threads(axis) and every thread in 0..grid.threads(axis) {
      @is_loose(axis, thread) != is_woven_in(grid.crossings(axis, thread))
    }
  }
}

// The cell where each float begins.
pub fn LongFloats.starts(self) -> List<Cell> {
  var cells = List<Cell>()
  for axis in Axis.all {
    for thread, floats in @along(axis) {
      cells.append(floats.map(float => Cell.on(axis, thread, float.start)))
    }
  }

  cells
}

// The float that the cell is part of, along its end or its pick.
pub fn LongFloats.through(self, axis: Axis, cell: Cell) -> Float? {
  (at, size) = (cell.thread(axis.other()), @along(axis.other()).size)
  @along(axis)[cell.thread(axis)].first_where(float => float.covers(at, size))
}

// **Nothing to snag.** A thread with no flag has no stretch that's too long, wherever it begins.
pub proof fn unflagged_thread_is_sound(thread: [Bool], allowed: Size, start: Size) {
  require is_rightly_flagged(thread, allowed, []), start < thread.size, allowed < thread.size
  claim not is_level(thread, start, allowed + 1)

  if is_level(thread, start, allowed + 1) { lies_in_a_float(thread, start, allowed + 1) }
}

// Grows a level stretch, a crossing at a time, until it's a whole float.
proof fn lies_in_a_float(thread: [Bool], start: Int, length: Int) {
  require is_woven_in(thread), 0 <= start < thread.size, 0 < length <= thread.size
  require is_level(thread, start, length)
  decreases thread.size - length
  claim any first in 0..thread.size {
    any whole in length..thread.size { is_float(thread, first, whole) }
  }

  prove every at in 0..thread.size {
    crossing(thread, at) == some(thread[at])
      and crossing(thread, at + thread.size) == some(thread[at])
  }

  if not is_turn(thread, start) {
    lies_in_a_float(thread, if start == 0 { thread.size - 1 } else { start - 1 }, length + 1)
  } else if not is_float(thread, start, length) {
    lies_in_a_float(thread, start, length + 1)
  }
}
