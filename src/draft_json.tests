import ./samples { Sketch, drawn }

test "a draft comes back as it was saved" (sketch: Sketch, warp: Dye, weft: Dye, limits: Limits) {
  var draft = Draft.new(sketch.grid())
  draft.dye(:warp, 0, warp)
  draft.dye(:weft, sketch.picks - 1, weft)
  draft.limits = limits
  expect decode(encode(draft)) == draft
}

test "a file from before there were two feet has one" {
  draft = decode(
    `{"drawing":["#"],"warp":["gold"],"weft":["moss"],`
      + `"limits":{"shafts":8,"pedals":10,"longest_float":3}}`
  )
  expect draft.limits == Limits { shafts: 8, pedals: 10, longest_float: 3, feet: :one }
}

test "a file from before pedals could lower has pedals that raise" {
  draft = decode(
    `{"drawing":["#"],"warp":["gold"],"weft":["moss"],`
      + `"limits":{"shafts":4,"pedals":6,"longest_float":5,"feet":"two"}}`
  )
  expect draft.limits == Limits { feet: :two, shed: :rising }
}

test "a damaged file is refused" {
  saved = encode(Draft.new(drawn("#. .#")))
  expect decode(saved.replace(`"#."`, `"#"`)) fails Problem.bad_drawing
  expect decode(saved.replace(`"#.",`, "")) fails Problem.bad_colors
  expect decode(saved.replace("indigo", "mauve")) fails json.Error { .. }
  expect decode(saved.replace("pedals", "petals")) fails json.Error { .. }
  expect decode(saved.replace("rising", "sideways")) fails json.Error { .. }
  expect decode(saved.replace("4", "0")) fails json.Error { .. }
}
