// Chooses the setup for the weaver's own loom: a pedal for each lift if it has enough, and
// otherwise a tie-up for two feet, if she allows that and one can be found.
import bitset { BitSet }
import ./budget { Budget }
import ./full_search { Findings }
import ./grid { Grid }
import ./setup { PedalPair, Setup, Ties }
import ./shed { Shed }
import ./swap_search
import ./tie_up { Lift, TieUp }

pub type Feet = one | two

pub fn Feet.other(self) -> Feet {
  if self is :one { :two } else { :one }
}

pub table TieUpFailure | message: Str {
  none_fits            | "No tie-up fits, even with two feet."
  cut_short            | "No tie-up was found for two feet, but there may be one."
}

// There's a failure only if a search was made, and found nothing.
pub data Plan { setup: Setup, failure: TieUpFailure? = none }

// On up to this many shafts, the search always finishes.
const few_shafts = 4

// What each of the two searches may do on more. A key can make two plans, as Enter does when it
// takes a merge and suggests the next, and both have to fit in half a second. A change here can
// change the setup for a drawing that's already on a loom.
const max_work = 25_000_000

pub fn Plan.new(grid: Grid, pedals: Size, feet: Feet, shed: Shed) -> Plan uses nothing {
  require pedals >= 1

  // **Exact,** with one foot or two, and with no pedal that's idle or tied like another.
  claim result.setup.shed == shed and result.setup.weaves(grid) and result.setup.wastes_no_pedal()

  // **The threading never changes.**
  claim result.setup.shafts == Setup.new(grid, shed).shafts
  claim result.setup.threading == Setup.new(grid, shed).threading

  // **Two feet only where they're allowed and needed.** Then the pedals fit, or she's told why not.
  claim if feet is :one or Setup.new(grid, shed).pedals() <= pedals {
    result.setup == Setup.new(grid, shed) and result.failure is none
  } else if result.failure is none {
    result.setup.pedals() <= pedals
  } else {
    result.setup == Setup.new(grid, shed)
  }

  // **On up to four shafts, she's never left in doubt.**
  claim result.setup.shafts > 4 or result.failure != :cut_short

  setup = Setup.new(grid, shed)
  if feet is :one or setup.pedals() <= pedals { return Plan { setup } }

  // A tie-up for one shed can't be turned into one for the other, by tying each pedal to its other
  // shafts. Two such pedals would move all but the shafts that they had in common.
  lifts = lifts_of(setup)
  moving = lifts.filter(lift => not lift.shafts.is_empty()).sorted_by(lift => lift.shafts.count())

  // A lift of no shafts keeps a pedal to itself, which is no help to any other.
  findings = search(moving, pedals - (lifts.size - moving.size), setup.shafts)
  best = findings.best
    else return Plan { setup, failure: if findings.is_finished { :none_fits } else { :cut_short } }

  retied = setup.retied(pedal_pairs(lifts, moving, best, setup.shafts))
  if retied.pedals() > pedals { panic("the search used more pedals than the loom has") }
  Plan { setup: retied }
}

// The lift of each pedal of a setup for one foot.
fn lifts_of(setup: Setup) -> List<Lift> {
  var lifts = List.filled(setup.pedals(), Lift { shafts: BitSet.new(), picks: 0 })
  for pedal, ties in setup.tie_up {
    for shaft, is_tied in ties {
      if is_tied { lifts[pedal].shafts.add(shaft) }
    }
  }

  for press in setup.pedaling { lifts[press.low].picks += 1 }
  lifts
}

fn search(lifts: [Lift], pedals: Size, shafts: Size) -> Findings {
  claim shafts > 4 or result.is_finished

  budget = if shafts <= few_shafts { Budget.unlimited() } else { Budget.new(max_work, shafts) }
  findings = full_search.run(lifts, pedals, budget)
  if findings.is_finished { return findings }

  swapped = swap_search.run(lifts, pedals, budget)
  Findings { best: tie_up.better(findings.best, swapped), is_finished: false }
}

// The pedals for each of the lifts, in dictionary order. `found` is for the lifts in `searched`.
fn pedal_pairs(lifts: [Lift], searched: [Lift], found: TieUp, shafts: Size) -> List<PedalPair> {
  var pressed = Map<List<u64>, List<BitSet>>()
  pressed[BitSet.new().key()] = [BitSet.new(), BitSet.new()]
  for at, press in found.presses {
    pressed[searched[at].shafts.key()] = [found.pedals[press.low], found.pedals[press.high]]
  }

  lifts.map(lift => {
    pair = pressed.get(lift.shafts.key()) else panic("a lift wasn't searched for")
    sorted = pair.sorted_by(pedal => pedal.list())
    PedalPair { first: ties_of(sorted[0], shafts), second: ties_of(sorted[1], shafts) }
  })
}

fn ties_of(pedal: BitSet, shafts: Size) -> Ties {
  List.filled_by(shafts, shaft => pedal.has(shaft))
}
