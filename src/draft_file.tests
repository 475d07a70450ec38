import system { FakeDisk }
import tasks
import ./draft_json { encode }
import ./samples { Design, Version, drawn, numbered }

with Fs, Disk, FileInfo, FileControl = FakeDisk.new()

fn open_scarf(earlier_folder: Path? = none) -> DraftFile {
  DraftFile.open("scarf.json", Backups.new("scarf.json", earlier_folder, none))
}

fn open_with_copies(version: Version) -> DraftFile {
  io.save("scarf.json", encode(numbered(version)))
  open_scarf(earlier_folder: "earlier")
}

fn earlier_draft(file: DraftFile) -> Draft? {
  :kept(path) = file.backups.earlier_copy else return none
  load(path)
}

fn draft_on_disk() -> Draft { load("scarf.json") }

// These two fail if the draft wasn't saved, so that no test can overlook that.
fn DraftFile.autosave(edit self, draft: Draft) {
  @catch_up(draft)
  if @trouble is :not_saved(error, _) { fail error }
}

fn DraftFile.ctrl_s(edit self, draft: Draft) {
  @save_now(draft)
  if @trouble is :not_saved(error, _) { fail error }
}

fn saves(take file: DraftFile, draft: Draft) -> Bool {
  file.autosave(draft) catch _ { return false }
  true
}

// A save makes fewer calls to the disk than this, which a test below checks.
const calls_in_a_save = 40

// Saves while one of the disk's calls fails. Some of those come after the file has been replaced.
fn save_on_failing_disk(edit file: DraftFile, draft: Draft, calls_before_failure: Int) {
  Fs.failing_calls = [calls_before_failure]
  file.autosave(draft) catch _ {}
  Fs.failing_calls = []
}

type Step = autosave(Version) | ctrl_s(Version) | another_writes | another_deletes

test "every thread's color comes back from the file" (design: Design) {
  var file = open_scarf()
  file.ctrl_s(design.draft())
  expect draft_on_disk() == design.draft()
}

test "of two windows that save at once, one wins and the other is told" {
  file = open_scarf()
  drafts = [Draft.new(drawn("#.")), Draft.new(drawn(".#"))]
  results = tasks.map(drafts, 2, draft => saves(file, draft))
  expect results[0] != results[1]
  expect open_scarf().draft() == drafts[if results[0] { 0 } else { 1 }]
}

test "each save of a session reaches the file, even one that undoes the last" {
  var file = open_scarf()
  for version in [1, 2, 1, 0] {
    file.autosave(numbered(version))
    expect draft_on_disk() == numbered(version)
  }
}

test "a save is refused just while the file is someone else's" (steps: List<Step>) {
  var file = open_scarf(), has_drawn = false, has_written = false
  var expected: List<u8>? = none, is_theirs = false, is_warned = false
  for step in steps.first_items(20) {
    match step {
      :autosave(0) if not has_drawn and (is_theirs or not has_written) => file.autosave(numbered(0))
      :ctrl_s(0) if not has_drawn and is_theirs => file.ctrl_s(numbered(0))
      :autosave(version) if is_theirs => {
        expect file.autosave(numbered(version)) fails WriteError.changed_elsewhere
        has_drawn = true  // Undoing the edit doesn't put her drawing back in the file.
        is_warned = true
      }
      :ctrl_s(version) if is_theirs and not is_warned => {
        expect file.ctrl_s(numbered(version)) fails WriteError.changed_elsewhere
        has_drawn = true
      }
      :autosave(version) | :ctrl_s(version) => {
        if step is :autosave(_) {
          file.autosave(numbered(version))
        } else {
          file.ctrl_s(numbered(version))
        }

        has_drawn = has_drawn or version != 0
        has_written = true
        is_warned = false
        is_theirs = false
        expected = concat([encode(numbered(version)), "\n"])
      }
      :another_writes => {
        io.save("scarf.json", "theirs")
        is_theirs = true
        expected = copy "theirs".bytes
      }
      :another_deletes => {
        io.remove("scarf.json")
        is_theirs = false
        expected = none
      }
    }

    expect Fs.files.get("scarf.json") == expected
    if step is :autosave(_) | :ctrl_s(_) {
      expect (file.trouble is :out_of_date) == (is_theirs and not has_drawn)
    }
  }
}

test "once she has drawn anything, a save that doesn't fail has her drawing in the file" (
  steps: List<Step>,
) {
  var file = open_scarf(), draft = numbered(1)
  file.autosave(draft)
  for step in steps.first_items(20) {
    match step {
      :autosave(version) => draft = numbered(version)
      :ctrl_s(version) => {
        draft = numbered(version)
        file.ctrl_s(draft)
      }
      :another_writes => io.save("scarf.json", "theirs")
      :another_deletes => io.remove("scarf.json")
    }

    is_theirs = Fs.files.get("scarf.json") is some(found) and found == "theirs"
    if is_theirs {
      expect file.autosave(draft) fails WriteError.changed_elsewhere
    } else {
      file.autosave(draft)
      expect draft_on_disk() == draft
    }
  }
}

test "the tests of a failing disk reach the end of a save" {
  var file = open_scarf()
  file.autosave(numbered(1))
  Fs.failing_calls = [calls_in_a_save - 1]
  file.autosave(numbered(2))
  expect not Fs.failing_calls.is_empty()
}

test "after a save fails, the next one works, even if it undoes the edit" {
  var file = open_scarf()
  file.autosave(numbered(1))
  save_on_failing_disk(edit file, numbered(2), each(0..calls_in_a_save))

  next = numbered(each(1, 2, 3))
  file.autosave(next)
  expect draft_on_disk() == next
  Disk.restart(0)
  expect draft_on_disk() == next
}

test "a failed save is no excuse to write over someone else's file" {
  var file = open_scarf()
  save_on_failing_disk(edit file, numbered(1), each(0..calls_in_a_save))
  io.save("scarf.json", "theirs")
  expect file.autosave(numbered(2)) fails WriteError.changed_elsewhere
  expect io.read("scarf.json") == "theirs"
}

test "a failed save that replaced the file is still ours after another that didn't" {
  var file = open_scarf()
  file.autosave(numbered(1))
  save_on_failing_disk(edit file, numbered(2), each(0..calls_in_a_save))
  Fs.free_bytes = 0
  expect file.autosave(numbered(3)) fails WriteError.disk(io.Error { reason: :full, .. })

  Fs.free_bytes = 1_000_000
  file.autosave(numbered(0))
  expect draft_on_disk() == numbered(0)
}

test "a power cut leaves the old drawing or the new, and the new if the save had finished" {
  var file = open_scarf()
  file.autosave(numbered(1))
  Disk.garbles_torn_writes = true
  Disk.power_loss_after = each(0..12)
  has_finished = saves(file, numbered(2))
  Disk.restart(each(0..10))
  expect draft_on_disk() == numbered(2) or (not has_finished and draft_on_disk() == numbered(1))

  // Nothing that the cut left behind gets in the next run's way.
  expect saves(open_scarf(), numbered(3)) and draft_on_disk() == numbered(3)
}

test "a file that can't be read isn't taken for a new one" {
  io.save("scarf.json", encode(numbered(1)))
  Fs.denied = ["scarf.json"]
  expect open_scarf() fails io.Error { reason: :denied, .. }
}

test "a file that was written by hand is left as it is until the drawing changes" {
  by_hand = `{"drawing": ["#."], "warp": ["indigo", "indigo"], "weft": ["natural"], "limits": {}}`
  io.save("scarf.json", by_hand)
  var file = open_scarf()
  file.autosave(numbered(1))
  expect io.read("scarf.json") == by_hand

  file.autosave(numbered(2))
  expect draft_on_disk() == numbered(2)
}

test "a file that can't be read for a while is as out of date as it was" {
  io.save("scarf.json", encode(numbered(1)))
  var file = open_scarf()
  is_theirs = each(false, true)
  if is_theirs { io.save("scarf.json", "theirs") }
  file.autosave(numbered(1))
  Fs.denied = ["scarf.json"]
  file.autosave(numbered(1))
  expect (file.trouble is :out_of_date) == is_theirs
}

test "an offer to overwrite lapses once another warning has taken its place" {
  var file = open_scarf()
  file.ctrl_s(numbered(0))
  io.save("scarf.json", "theirs")
  save_on_failing_disk(edit file, numbered(0), 0)  // The look fails, so the write meets the change.
  expect file.trouble is :not_saved(:changed_elsewhere, true)

  file.ctrl_s(numbered(0))
  expect file.trouble is :out_of_date
  expect file.ctrl_s(numbered(1)) fails WriteError.changed_elsewhere
  expect io.read("scarf.json") == "theirs"
}

test "a folder in the file's place is a change too" {
  var file = open_scarf()
  io.make_folders("scarf.json")
  file.autosave(numbered(0))
  expect file.trouble is :out_of_date
}

test "saves that keep failing don't pile up in memory" {
  var file = open_scarf()
  file.autosave(numbered(1))
  Fs.free_bytes = 0
  for version in [2, 3, 0] {
    expect file.autosave(numbered(version)) fails WriteError.disk(_)
  }

  expect file.watched.our_contents.size == 2
}

test "a session has one copy of what it opened, from its first change on" (steps: List<Step>) {
  var file = open_with_copies(1), has_changed = false
  for step in steps.first_items(20) {
    match step {
      :autosave(version) => file.autosave(numbered(version)) catch WriteError.changed_elsewhere {}
      :ctrl_s(version) => file.ctrl_s(numbered(version)) catch WriteError.changed_elsewhere {}
      :another_writes => io.save("scarf.json", "theirs")
      :another_deletes => io.remove("scarf.json")
    }

    if step is :autosave(version) | :ctrl_s(version) and version != 1 { has_changed = true }
    if has_changed {
      expect io.list_names("earlier") == ["1-scarf.json"]
      expect io.read("earlier/1-scarf.json") == encode(numbered(1))
    } else {
      expect not io.exists("earlier")
    }
  }
}

test "after a power cut in the first save, what she opened is in her file or in the copy" {
  file = open_with_copies(1)
  Disk.garbles_torn_writes = true
  changes = each(0..=24)
  Disk.power_loss_after = changes
  expect saves(file, numbered(2)) or changes < 24  // The last cut comes after the save's end.
  Disk.restart(each(0..10))
  expect draft_on_disk() == numbered(1) or io.read("earlier/1-scarf.json") == encode(numbered(1))
}

test "whichever call to the disk fails, the next save leaves a copy of what she opened" {
  var file = open_with_copies(1)
  save_on_failing_disk(edit file, numbered(2), each(0..2 * calls_in_a_save))
  expect draft_on_disk() == numbered(2) or earlier_draft(file) == numbered(1)

  file.autosave(numbered(3))
  Disk.restart(0)
  expect draft_on_disk() == numbered(3) and earlier_draft(file) == numbered(1)
}

test "windows that first save at once each get an earlier copy of their own" {
  files = [open_with_copies(1), open_with_copies(2), open_with_copies(3)]
  kept = tasks.map(files, 3, opened => {
    var file = copy opened
    file.autosave(numbered(0)) catch WriteError.changed_elsewhere {}
    earlier_draft(file)
  })

  expect kept == [some(numbered(1)), some(numbered(2)), some(numbered(3))]
  expect io.list_names("earlier") == ["1-scarf.json", "2-scarf.json", "3-scarf.json"]
}
