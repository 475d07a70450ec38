// The colors of yarn, each with the key that picks it.
import colors { ColorSupport }
import extra/tui

// The smaller palettes are chosen by hand, since rounding to the nearest color makes some yarns
// alike. Among 16, the dark yellow is the only brown, and black wouldn't show on a dark screen.
pub table Dye | key: Char | true_color: tui.Color | of_256: u8 | of_16: u8 {
  natural     | '1'       | :rgb(236, 226, 204)   | 230        | 7
  indigo      | '2'       | :rgb(48, 72, 140)     | 25         | 4
  madder      | '3'       | :rgb(176, 52, 44)     | 124        | 1
  gold        | '4'       | :rgb(226, 178, 58)    | 178        | 11
  moss        | '5'       | :rgb(86, 128, 66)     | 65         | 2
  sky         | '6'       | :rgb(132, 180, 214)   | 110        | 14
  plum        | '7'       | :rgb(112, 56, 116)    | 90         | 5
  rose        | '8'       | :rgb(228, 148, 160)   | 211        | 13
  walnut      | '9'       | :rgb(116, 80, 50)     | 94         | 3
  charcoal    | '0'       | :rgb(46, 46, 52)      | 236        | 8
}

pub fn Dye.color(self, support: ColorSupport) -> tui.Color {
  match support {
    :ansi16 => :numbered(@of_16)
    :ansi256 => :numbered(@of_256)
    :true_color | :no_color | :plain => @true_color
  }
}

// **No two yarns share a color.**
pub proof fn yarns_differ(a: Dye, b: Dye, support: ColorSupport) {
  claim (a.color(support) == b.color(support)) == (a == b)

  // Each is a color that the terminal has, so none is rounded to another's.
  claim a.color(:ansi256) is :numbered(_)
  claim a.color(:ansi16) is :numbered(number) and number < 16
}
