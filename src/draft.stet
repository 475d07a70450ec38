// A draft is all that the weaver has decided, and a study adds what follows from it.
import ./dye { Dye }
import ./floats { LongFloats }
import ./grid { Axis, Cell, Grid }
import ./plan { Feet, Plan, TieUpFailure }
import ./setup { Setup }
import ./shed { Shed }

pub type Count = Size where it >= 1

// Her loom's shafts and pedals, how many threads she lets a float pass, how many feet she'll use at
// once, and whether the pedals raise the shafts or lower them.
pub data Limits {
  shafts: Count = 4,
  pedals: Count = 6,
  longest_float: Count = 5,
  feet: Feet = :one,
  shed: Shed = :rising,
}

pub type Limit = shafts | pedals | longest_float

// Does nothing if that would leave less than one.
pub fn Limits.adjust(edit self, limit: Limit, step: Int) {
  edit count = match limit {
    :shafts => @shafts
    :pedals => @pedals
    :longest_float => @longest_float
  }

  if Count.of(count + step) is some(adjusted) { count = adjusted }
}

pub type Draft {
  pub readonly grid: Grid,
  pub readonly warp: List<Dye>,
  pub readonly weft: List<Dye>,
  pub limits: Limits,
}
  // Every thread has a color.
  claim @warp.size == @grid.ends() and @weft.size == @grid.picks

pub fn Draft.new(grid: Grid) -> Draft {
  Draft {
    grid,
    warp: List.filled(grid.ends(), Dye.indigo),
    weft: List.filled(grid.picks, Dye.natural),
    limits: Limits {},
  }
}

// Returns none unless there's a color for each thread.
pub fn Draft.from_parts(grid: Grid, warp: [Dye], weft: [Dye], limits: Limits) -> Draft? {
  if warp.size != grid.ends() or weft.size != grid.picks { return none }
  Draft { grid, warp, weft, limits }
}

// A twill, since a blank drawing isn't cloth at all and would be flagged from top to bottom.
pub fn Draft.starter() -> Draft {
  Draft.new(Grid.new(12, 12, (end, pick) => (end - pick).floor_mod(4) < 2))
}

pub spec fn Draft.has_colors_and_limits_of(self, other: Draft) -> Bool {
  @warp == other.warp and @weft == other.weft and @limits == other.limits
}

pub fn Draft.paint(edit self, cell: Cell, is_over: Bool) { @grid.set(cell, is_over) }

pub fn Draft.redraw(edit self, take grid: Grid) {
  require grid.ends() == @grid.ends() and grid.picks == @grid.picks

  @grid = grid
}

fn Draft.dyes(self, axis: Axis) -> edit List<Dye> {
  match axis {
    :warp => @warp
    :weft => @weft
  }
}

// Puts a copy of a thread next to it.
pub fn Draft.duplicate(edit self, axis: Axis, at: Size) {
  edit dyes = @dyes(axis)
  dyes.insert(at, dyes[at])
  @grid.duplicate(axis, at)
}

pub fn Draft.remove(edit self, axis: Axis, at: Size) {
  _ = @dyes(axis).remove(at)
  @grid.remove(axis, at)
}

// Adds threads after the last, which start the drawing and its colors over again.
pub fn Draft.extend(edit self, axis: Axis, count: Size) {
  (ends, picks) = (@grid.ends(), @grid.picks)
  edit dyes = @dyes(axis)
  for at in 0..count { dyes.push(dyes[at]) }
  grid = @grid
  @grid = Grid.new(@warp.size, @weft.size, (end, pick) => grid.is_over(end % ends, pick % picks))
}

pub fn Draft.dye_of(self, axis: Axis, at: Size) -> Dye { @dyes(axis)[at] }

pub fn Draft.dye(edit self, axis: Axis, at: Size, dye: Dye) { @dyes(axis)[at] = dye }

// Carries the colors of the first `count` threads on across the rest.
pub fn Draft.repeat_dyes(edit self, axis: Axis, count: Count) {
  edit dyes = @dyes(axis)
  for at in count..dyes.size { dyes[at] = dyes[at - count] }
}

fn Draft.plan(self) -> Plan { Plan.new(@grid, @limits.pedals, @limits.feet, @limits.shed) }

pub type Study {
  pub readonly draft: Draft,
  pub readonly setup: Setup,
  pub readonly tie_up_failure: TieUpFailure?,  // if one for two feet was needed, why there's none
  pub readonly floats: LongFloats,
  pub readonly surplus_shafts: Set<Size>,
  pub readonly surplus_pedals: Set<Size>,
}
  // **Never stale.** The setup and the floats are this drawing's, under the weaver's own limits.
  claim @setup == @draft.plan().setup and @tie_up_failure == @draft.plan().failure
  claim @setup.threading.size == @draft.grid.ends() and @setup.pedaling.size == @draft.grid.picks
  claim @floats == LongFloats.new(@draft.grid, @draft.limits.longest_float)
  claim @floats.knows_loose_threads(@draft.grid)

  // **Her own loom weaves her drawing,** whichever way its pedals move the shafts.
  claim @setup.shed == @draft.limits.shed and @setup.weaves(@draft.grid)

  // **The rarest are blamed.** No surplus shaft or pedal has more threads than one that's kept.
  claim setup.are_least_used(@surplus_shafts, @setup.threading)
  claim setup.are_least_used(@surplus_pedals, @setup.low_pedals())

pub fn Study.new(draft: Draft) -> Study {
  claim result.draft == draft

  // **Just enough is blamed.** As many shafts and pedals are surplus as the loom is short of.
  claim result.surplus_shafts.size == max(result.setup.shafts - draft.limits.shafts, 0)
  claim result.surplus_pedals.size == max(result.setup.pedals() - draft.limits.pedals, 0)

  Plan { setup: loom, failure } = draft.plan()

  // No shaft or pedal is idle, so `surplus` sees every one of them. A setup that has too many
  // pedals is always for one foot.
  prove setup.uses_all_of(loom.threading, loom.shafts)
  prove loom.pedals() <= draft.limits.pedals or setup.uses_all_of(loom.low_pedals(), loom.pedals())
  Study {
    draft,
    floats: LongFloats.new(draft.grid, draft.limits.longest_float),
    surplus_shafts: setup.surplus(loom.threading, draft.limits.shafts),
    surplus_pedals: if loom.pedals() <= draft.limits.pedals {
      Set()
    } else {
      setup.surplus(loom.low_pedals(), draft.limits.pedals)
    },
    setup: loom,
    tie_up_failure: failure,
  }
}

// **She never has to thread again** for another shed, or for other feet, limits or colors.
pub proof fn threading_follows_the_drawing(a: Draft, b: Draft) {
  require a.grid == b.grid

  claim if a.plan() returns first {
    if b.plan() returns second { first.setup.threading == second.setup.threading }
  }
}

// Whether the loom has no shaft for this end, or no pedal for this pick. Such a thread gets a `!`.
pub fn Study.blames(self, axis: Axis, thread: Size) -> Bool {
  match axis {
    :warp => @surplus_shafts.has(@setup.threading[thread])
    :weft => @surplus_pedals.has(@setup.pedaling[thread].low)
  }
}

pub fn Study.blamed_threads(self, axis: Axis) -> List<Size> {
  // **Just the threads of the surplus shafts or pedals,** each once and in rising order.
  claim every thread: Size { result.has(thread) == @is_on_surplus(axis, thread) }
  claim every a in 0..result.size {
    every b in 0..a { result[b] < result[a] }
  }

  var found = List<Size>()
  for thread in 0..@draft.grid.threads(axis) {
    invariant every other: Size {
      found.has(other) == (other < thread and @is_on_surplus(axis, other))
    }

    if @blames(axis, thread) { found.push(thread) }
  }

  found
}

pub spec fn Study.is_on_surplus(self, axis: Axis, thread: Size) -> Bool {
  if axis is :warp {
    @setup.threading.get(thread) is some(shaft) and @surplus_shafts.has(shaft)
  } else {
    @setup.pedaling.get(thread) is some(press) and @surplus_pedals.has(press.low)
  }
}
