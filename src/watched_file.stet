// A file that other programs may change too. It knows our contents from theirs, and writes over
// theirs only when it's told to.
import io

pub type Contents = Frozen<List<u8>>

// What's at the path. A folder there is theirs, and a stream is a pipe or a device.
pub type Found = nothing | ours | theirs | stream

pub type WriteError = changed_elsewhere | disk(io.Error)

pub WriteError is Shown {
  fn text(self) -> LogLine {
    match self {
      :changed_elsewhere => "something else has changed the file"
      :disk(error) => "{error}"
    }
  }
}

// How long a write waits for another window that's writing the same file.
const wait_for_turn = 2s

type Attempt = not_made | worked | failed

pub type WatchedFile {
  path: Path,
  pub readonly opened: Contents?,  // none for a new file

  // A write can fail after it has replaced the file. So from then until one works, either its old
  // contents or the new ones count as ours.
  last_write: Attempt = :not_made,
  pub readonly our_contents: List<Contents>,
}

pub fn WatchedFile.open(path: Path) -> WatchedFile {
  opened = Frozen.of(io.read(path)) catch io.Error { reason: :missing, .. } {
    return WatchedFile { path, opened: none, our_contents: [] }
  }

  WatchedFile { path, opened, our_contents: [opened] }
}

pub fn WatchedFile.look(self) -> Found {
  stat = io.stat(@path) else return :nothing
  match stat.kind {
    :file => if @is_ours(io.read(@path)) { :ours } else { :theirs }
    :folder => :theirs
    // A drawing can be opened from a pipe, and reading that again could wait forever.
    else => :stream
  }
}

fn WatchedFile.is_ours(self, found: [u8]) -> Bool { @our_contents.any(ours => ours.value == found) }

// Whether the last write has to be made again. If the file can't be read, a write will say why.
pub fn WatchedFile.lacks_last_write(self) -> Bool {
  match @last_write {
    :not_made => false
    :worked => (@look() is not :ours) catch _ { true }
    :failed => true
  }
}

pub fn WatchedFile.write(edit self, contents: Contents, overwrites: Bool) {
  @last_write = :failed
  path = copy @path
  io.update(path, wait: wait_for_turn, f: found => {
    if found is some(theirs) and not (overwrites or theirs == contents.value or @is_ours(theirs)) {
      fail WriteError.changed_elsewhere
    }

    @our_contents.retain(ours => found is some(there) and ours.value == there)
    @our_contents.push_unique(contents)
    contents.value
  }) catch io.Error(error) {
    fail WriteError.disk(error)
  }

  @last_write = :worked
  @our_contents = [contents]
}

pub fn WatchedFile.count_opened_as_ours(edit self) {
  if @opened is some(opened) { @our_contents.push_unique(opened) }
}
