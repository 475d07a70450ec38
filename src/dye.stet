// The colors of yarn, each with the key that picks it.
import extra/tui

pub table Dye | key: Char | color: tui.Color {
  natural     | '1'       | :rgb(236, 226, 204)
  indigo      | '2'       | :rgb(48, 72, 140)
  madder      | '3'       | :rgb(176, 52, 44)
  gold        | '4'       | :rgb(226, 178, 58)
  moss        | '5'       | :rgb(86, 128, 66)
  sky         | '6'       | :rgb(132, 180, 214)
  plum        | '7'       | :rgb(112, 56, 116)
  rose        | '8'       | :rgb(228, 148, 160)
  walnut      | '9'       | :rgb(116, 80, 50)
  charcoal    | '0'       | :rgb(46, 46, 52)
}
