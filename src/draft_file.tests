import system { FakeDisk }
import tasks
import ./samples { Sketch, drawn }

with Fs, Disk, FileInfo, FileControl = FakeDisk.new()

test "a draft comes back as it was saved" (sketch: Sketch, warp: Dye, weft: Dye, limits: Limits) {
  var draft = Draft.new(sketch.grid())
  draft.dye(:warp, 0, warp)
  draft.dye(:weft, sketch.picks - 1, weft)
  draft.limits = limits
  expect decode(encode(draft)) == draft
}

test "a damaged file is refused" {
  saved = encode(Draft.new(drawn("#. .#")))
  expect decode(saved.replace(`"#."`, `"#"`)) fails Problem.bad_drawing
  expect decode(saved.replace(`"#.",`, "")) fails Problem.bad_colors
  expect decode(saved.replace("indigo", "mauve")) fails json.Error { .. }
  expect decode(saved.replace("pedals", "petals")) fails json.Error { .. }
  expect decode(saved.replace("4", "0")) fails json.Error { .. }
}

fn saves(take file: DraftFile, draft: Draft) -> Bool {
  file.save(draft) catch _ { return false }
  true
}

test "of two windows that save at once, one wins and the other is told" {
  file = DraftFile.open("scarf.json")
  drafts = [Draft.new(drawn("#.")), Draft.new(drawn(".#"))]
  results = tasks.map(drafts, 2, draft => saves(file, draft))
  expect results[0] != results[1]
  expect DraftFile.open("scarf.json").draft.value == drafts[if results[0] { 0 } else { 1 }]
}
