// Which way a loom's pedals move the shafts that they're tied to. The other shafts stay on the
// other side of the pick.
pub table Shed | verb: Str {
  rising       | "raise"
  sinking      | "lower"
}

pub fn Shed.other(self) -> Shed {
  if self is :rising { :sinking } else { :rising }
}

// Whether a pedal has to move an end, for it to pass over the pick or under it.
pub fn Shed.moves(self, is_over: Bool) -> Bool {
  match self {
    :rising => is_over
    :sinking => not is_over
  }
}
