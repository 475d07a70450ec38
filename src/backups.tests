import file_details
import sim
import system { FakeDisk }
import tasks
import ./draft { Draft }
import ./draft_file { load }
import ./draft_json { contents_of }
import ./samples { Design, numbered }

with Fs, Disk, FileInfo, FileControl = FakeDisk.new()

fn rescue(path: Path, draft: Draft) -> Path {
  Backups.new(path, none, "rescued").rescue(contents_of(draft)) else panic("there was no rescue")
}

test "a rescue file opens as the same draft" (design: Design) {
  expect load(rescue("work/scarf.json", design.draft())) == design.draft()
}

test "a rescue takes the lowest free number, and changes no other file" (taken: [Bool; 11]) {
  for at, is_taken in taken {
    if is_taken {
      Fs.files["rescued/{at + 1}-scarf.json"] = copy "theirs".bytes
    }
  }

  var expected = copy Fs.files
  path = "rescued/{(taken.find(false) else taken.size) + 1}-scarf.json"
  expected[path] = contents_of(numbered(1))
  expect rescue("work/scarf.json", numbered(1)).display() == path and Fs.files == expected
}

test "a folder or a broken link takes a number too" {
  io.make_folders("rescued/1-scarf.json")
  file_details.make_symlink("gone", "rescued/2-scarf.json")
  expect rescue("scarf.json", numbered(1)).display() == "rescued/3-scarf.json"
}

test "a drawing is rescued even if its name won't do" {
  expect rescue("missing/..", numbered(1)).display() == "rescued/1-drawing.json"
  expect rescue("./{"a".repeat(254)}", numbered(1)).display() == "rescued/2-drawing.json"
}

test "windows that close at once each get a rescue file of their own" {
  drafts = [numbered(1), numbered(2), numbered(3)]
  paths = tasks.map(drafts, 3, draft => rescue("scarf.json", draft))
  expect paths.map(path => load(path)) == drafts
  expect io.list_names("rescued") == ["1-scarf.json", "2-scarf.json", "3-scarf.json"]
}

test "whatever fails as windows close at once, each rescue that's reported outlasts a power cut" {
  earlier = rescue("scarf.json", numbered(0))
  drafts = [numbered(1), numbered(2), numbered(3)]
  paths = simulate(() => tasks.map(drafts, 3, draft => some(rescue("scarf.json", draft)) catch _ {
    none
  }))

  Disk.restart(Sim.below(9))
  expect load(earlier) == numbered(0)
  for at, reported in paths {
    if reported is some(path) { expect load(path) == drafts[at] }
  }
}
