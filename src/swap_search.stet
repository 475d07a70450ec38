// Looks for a tie-up by swapping one pedal at a time for a more useful one. On many shafts this
// finds one far sooner than the full search does, but it can't tell that there's none.
import bitset { BitSet }
import random
import ./budget { Budget, allocation }
import ./press { Press }
import ./tie_up { Lift, TieUp, without }

// The seed is fixed, so that the same lifts always get the same tie-up.
const seed = 1

// One swap in this many gives up a pedal at random, to get out of a rut.
const random_swap_odds = 10

// Returns the best tie-up that it has met once the budget is spent, so that mustn't be unlimited.
// The lifts all differ, each moves something, and the smallest come first.
pub fn run(lifts: [Lift], available: Size, budget: Budget) -> TieUp? {
  require 1 <= available < lifts.size

  var search = Search { lifts, budget, rng: random.new(seed), states: lifts.map(_ => LiftState {}) }
  search.keep_swapping(available) catch _ {}
  search.best
}

data LiftState {
  usable: List<Size> = [],    // the pedals that move none but its shafts
  presses: List<Press> = [],  // every way to weave it
  own_pedal: Size? = none,

  // This grows at each swap that leaves it unwoven, until the other lifts have to give way to it.
  urgency: Int = 1,
}

type Search {
  lifts: [Lift],
  budget: Budget,
  rng: random.Rng,
  states: List<LiftState>,
  pedals: List<BitSet> = [],
  best: TieUp? = none,
}

// This ends only by failing, when the budget is spent.
fn Search.keep_swapping(edit self, available: Size) {
  for pedal in 0..available {
    lift = @states.find_where(state => state.presses.is_empty()) else @commonest_on_two()
    @pedals.push(@lifts[lift].shafts)
    @bring_in(pedal)
  }

  var newest: Size = available - 1
  loop {
    @take_stock()
    newest = if @rng.below(random_swap_odds) == 0 {
      @rng.below(available)
    } else {
      @least_missed(newest)
    }

    @leave_out(newest)
    @pedals[newest] = @replacement()
    @bring_in(newest)
  }
}

fn Search.bring_in(edit self, pedal: Size) {
  @budget.spend(@lifts.size)
  for at, lift in @lifts {
    if not lift.shafts.has_all(@pedals[pedal]) { continue }

    edit state = @states[at]
    @budget.spend(state.usable.size + 2 * allocation)
    rest = without(lift.shafts, @pedals[pedal])
    if rest.is_empty() {
      state.own_pedal = pedal
      state.presses.push(Press.one(pedal))
    } else {
      for other in state.usable {
        if @pedals[other].has_all(rest) { state.presses.push(Press.of(other, pedal)) }
      }
    }

    state.usable.push(pedal)
  }
}

fn Search.leave_out(edit self, pedal: Size) {
  for edit state in @states {
    state.usable.retain(other => other != pedal)
    state.presses.retain(press => not press.has(pedal))
    if state.own_pedal == pedal { state.own_pedal = none }
  }
}

// Keeps the tie-up if it weaves every lift and is the best yet. This pays for a swap's passes over
// the states.
fn Search.take_stock(edit self) {
  @budget.spend(@states.sum(state => allocation + state.usable.size + state.presses.size))
  if @states.any(state => state.presses.is_empty()) {
    for edit state in @states {
      if state.presses.is_empty() { state.urgency += 1 }
    }

    return
  }

  for edit state in @states { state.urgency = state.urgency.ceil_div(2) }
  found = TieUp.new(@lifts, @pedals, @states.map(state => state.presses[0]))
  @best = tie_up.better(@best.take(), found)
  @budget.spend(3 * allocation * @lifts.size)
}

// The newest pedal is spared, or one swap would just undo another.
fn Search.least_missed(self, newest: Size) -> Size {
  var losses = List.filled(@pedals.size, 0)
  for at, state in @states {
    first = state.presses.first() else continue
    if state.presses.all(press => press.has(first.low)) { losses[first.low] += state.urgency }
    if first.takes_two() and state.presses.all(press => press.has(first.high)) {
      losses[first.high] += state.urgency
    }

    if state.own_pedal is some(own) { losses[own] += @lifts[at].picks }
  }

  losses[newest] = Int.max_value()
  losses.find_min_by(loss => loss) else panic("there are no pedals")
}

fn Search.lifts_where(self, test: fn(LiftState) -> Bool) -> List<Size> {
  List.filled_by(@lifts.size, at => Size(at)).filter(at => test(@states[at]))
}

fn Search.commonest_on_two(self) -> Size {
  on_two = @lifts_where(state => state.own_pedal is none)
  on_two.max_by(at => @lifts[at].picks) else panic("there's a pedal for every lift")
}

// The shafts to tie to the pedal that has been left out. They help to weave one unwoven lift, and
// as many others as can be.
fn Search.replacement(edit self) -> BitSet {
  var unwoven = @lifts_where(state => state.presses.is_empty())
  @rng.shuffle(edit unwoven)
  target = unwoven.first() else return @lifts[@commonest_on_two()].shafts

  var candidates =
    @candidates(target, unwoven + @lifts_where(state => not state.presses.is_empty()))
  @rng.shuffle(edit candidates)
  var best = @lifts[target].shafts, best_gain = -1
  for shafts in take candidates {
    @budget.spend(@pedals.size + unwoven.size)
    if shafts.is_empty() or @pedals.any(pedal => pedal.key() == shafts.key()) { continue }

    gain = @gain(shafts, unwoven)
    if gain > best_gain { (best, best_gain) = (shafts, gain) }
  }

  best
}

// Parts of the target that it has in common with other lifts, which are tried in the order given.
fn Search.candidates(edit self, target: Size, others: [Size]) -> List<BitSet> {
  whole = @lifts[target].shafts
  var found: List<BitSet> = [whole, whole]
  found[1].retain_all(@lifts[@rng.below(@lifts.size)].shafts)

  for partner in @states[target].usable {
    @budget.spend(others.size + 2 * allocation)
    needed = without(whole, @pedals[partner])
    var common = copy whole
    for other in others {
      shafts = @lifts[other].shafts
      if shafts.has_all(needed) and not shafts.has_all(common) {
        @budget.spend(2 * allocation)
        common.retain_all(shafts)
        found.push(copy common)
      }
    }
  }

  found
}

// What a pedal with these shafts would do for the unwoven lifts. Weaving one counts twice as much
// as giving it its first usable pedal.
fn Search.gain(edit self, shafts: BitSet, unwoven: [Size]) -> Int {
  var gain = 0
  for at in unwoven {
    if not @lifts[at].shafts.has_all(shafts) { continue }

    state = @states[at]
    @budget.spend(state.usable.size + allocation)
    rest = without(@lifts[at].shafts, shafts)
    if rest.is_empty() {
      gain += 2 * (state.urgency + @lifts[at].picks)
    } else if state.usable.any(other => @pedals[other].has_all(rest)) {
      gain += 2 * state.urgency
    } else if state.usable.is_empty() {
      gain += state.urgency
    }
  }

  gain
}
