// What the searches for a tie-up for two feet are given, and what they find.
import bitset { BitSet }
import ./press { Press }

// A set of shafts that move together, and how many picks of the repeat move just those. It makes no
// difference to a search whether they move up or down.
pub data Lift { shafts: BitSet, picks: Int }

pub type TieUp {
  pub readonly pedals: List<BitSet>,  // the shafts that each pedal moves
  pub readonly presses: List<Press>,  // the pedals of each lift
  pub readonly picks_on_two: Int,
}

// A lift that has a pedal of its own takes just that one, whatever `presses` has for it.
pub fn TieUp.new(lifts: [Lift], take pedals: List<BitSet>, take presses: List<Press>) -> TieUp {
  var numbers = Map<List<u64>, Size>(), picks_on_two = 0
  for number, shafts in pedals { numbers[shafts.key()] = number }
  for at, lift in lifts {
    if numbers.get(lift.shafts.key()) is some(own) {
      presses[at] = Press.one(own)
    } else {
      picks_on_two += lift.picks
    }
  }

  TieUp { pedals, presses, picks_on_two }
}

// The first wins a tie.
pub fn better(take first: TieUp?, take second: TieUp?) -> TieUp? {
  to_beat = first?.picks_on_two else return second
  if second?.picks_on_two is some(count) and count < to_beat { second } else { first }
}

pub fn without(shafts: BitSet, others: BitSet) -> BitSet {
  var rest = copy shafts
  rest.remove_all(others)
  rest
}
