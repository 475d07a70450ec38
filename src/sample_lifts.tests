// Lifts for the tests of the two searches. A pick's shafts are the bits of a number.
import bitset { BitSet }
import ./tie_up { Lift, TieUp }

pub fn lifts_of(picks: [Int]) -> List<Lift> {
  Set.of(picks).keys().map(bits => Lift {
    shafts: BitSet.of_words([u64(bits)]),
    picks: picks.count(pick => pick == bits),
  })
}

pub fn expect_to_weave(found: TieUp, lifts: [Lift], available: Size) {
  expect found.pedals.size <= available
  for at, press in found.presses {
    expect Set.of(found.pedals[press.low].list() + found.pedals[press.high].list())
      == Set.of(lifts[at].shafts.list())
  }
}
