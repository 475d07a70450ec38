// The files that keep a drawing safe besides its own: an earlier copy of it as it was opened, and a
// rescue if it can't be saved on leaving. Each is a new, numbered file in the home folder.
import io
import settings

// What has come of copying the file as it was opened.
pub type EarlierCopy = not_needed | kept(Path) | not_kept(reason: Text)

pub type Backups {
  original: Path,  // the drawing's own file, which they're named after
  earlier_folder: Path?,
  pub readonly rescue_folder: Path?,
  pub readonly earlier_copy: EarlierCopy = :not_needed,
}

pub fn Backups.new(original: Path, earlier_folder: Path?, rescue_folder: Path?) -> Backups {
  Backups { original, earlier_folder, rescue_folder }
}

// Neither has anywhere to go unless HOME is set.
pub fn Backups.in_home_folder(original: Path) -> Backups {
  earlier_folder = settings.path("HOME/loom-earlier") catch _ { none }
  rescue_folder = settings.path("HOME/loom-rescued") catch _ { none }
  Backups.new(original, earlier_folder, rescue_folder)
}

// Copies what was opened, unless that's been done. A failure is only recorded, since it mustn't
// stop a save.
pub fn Backups.keep_earlier(edit self, opened: [u8]) {
  // **Nothing is written over,** and once there's a copy, no other is made.
  claim never uses files except [io.make_folders, io.save_new]
  claim if old @earlier_copy is :kept(_) { io.save_new never called }

  if @earlier_copy is :kept(_) { return }
  @earlier_copy = if @earlier_folder is some(folder) {
    EarlierCopy.kept(@save_in(folder, opened)) catch e { :not_kept("{e}") }
  } else {
    :not_kept("HOME isn't set")
  }
}

// Saves the contents in a new file, and returns its path, or none if there's no folder for rescues.
pub fn Backups.rescue(self, contents: [u8]) -> Path? {
  // **Nothing is written over.** It only makes folders, and files whose names are free.
  claim never uses files except [io.make_folders, io.save_new]
  claim if succeeds and result is some(path) { io.save_new(path) returned _ }

  @save_in(try @rescue_folder, contents)
}

fn Backups.save_in(self, folder: Path, contents: [u8]) -> Path {
  io.make_folders(folder)
  name = @original.name() else return save_numbered(folder, spare_name, contents)
  save_numbered(folder, "{name}", contents) catch io.Error { reason: :invalid, .. } {
    save_numbered(folder, spare_name, contents)
  }
}

// For a path that doesn't end in a name, or whose name is too long to take a number.
const spare_name = "drawing.json"

// How long to wait for another window that's taking a number, before going on to the next.
const wait_for_number = 2s

// Puts the lowest free number before the name.
fn save_numbered(folder: Path, name: Str, contents: [u8]) -> Path {
  var number = 0
  loop {
    number += 1
    path: Path = "{folder}/{number}-{name}"
    io.save_new(path, contents, wait_for_number) catch io.Error { reason: :exists | :busy, .. } {
      continue
    }

    return path
  }
}
