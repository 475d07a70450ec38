// How much more a search may do. It counts work and not time, so that a search stops at the same
// point however busy the computer is.

pub type Budget { left: Int?, price: Int }

pub data Spent {}

pub spec fn Budget.is_unlimited(self) -> Bool { @left is none }

pub fn Budget.unlimited() -> Budget { Budget { left: none, price: 0 } }

// A comparison of two sets of shafts has a fixed cost, and one that grows with their bits.
pub fn Budget.new(work: Size, shafts: Size) -> Budget {
  Budget { left: work, price: 4 + shafts / 128 }
}

// Making a new set or list takes about as long as this many comparisons.
pub const allocation = 4

// Call this before the work that it pays for.
pub fn Budget.spend(edit self, comparisons: Int) {
  left = @left else return
  if comparisons * @price > left { fail Spent {} }
  @left = left - comparisons * @price
}
