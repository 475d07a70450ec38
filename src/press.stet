// The pedals that are pressed for a pick. If it takes only one, `low` and `high` are the same.
pub data Press { low: Size, high: Size } where low <= high

pub fn Press.one(pedal: Size) -> Press { Press { low: pedal, high: pedal } }

pub fn Press.of(a: Size, b: Size) -> Press { Press { low: min(a, b), high: max(a, b) } }

pub fn Press.takes_two(self) -> Bool { @low != @high }

pub fn Press.has(self, pedal: Size) -> Bool { pedal == @low or pedal == @high }

// As the weaver reads it, such as 3 or 3+4.
pub fn Press.label(self) -> Text {
  if @takes_two() { "{@low + 1}+{@high + 1}" } else { "{@low + 1}" }
}

expect Press.one(2).label() == "3" and Press.of(9, 2).label() == "3+10"
