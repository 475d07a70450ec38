// Keeps a draft in a file.
import io
import ./backups { Backups }
import ./draft { Draft }
import ./draft_json { contents_of, decode }

pub table Problem   | message: LogLine {
  changed_elsewhere | "something else has changed the file"
}

pub Problem is Shown {
  fn text(self) -> LogLine { @message }
}

// Reads a draft that isn't going to be edited.
pub fn load(path: Path) -> Draft { decode(io.read(path)) }

// How long a write waits for another window that's writing the same file.
const wait_for_turn = 2s

type Attempt = not_made | worked | failed

pub type DraftFile {
  path: Path,
  pub readonly draft: Frozen<Draft>,  // as it was last read or saved
  opened: Frozen<List<u8>>? = none,  // none for a new file
  is_edited: Bool = false,  // whether there has been a change to save, even if it's undone
  pub readonly backups: Backups,

  // A write can fail after it has replaced the file. So from then until one works, the file may not
  // hold `draft`, and either its old contents or the new ones count as ours.
  last_write: Attempt = :not_made,
  our_contents: List<Frozen<List<u8>>>,

  // Whether the last `save` stopped at someone else's changes, so that the weaver has to choose.
  pub readonly has_conflict: Bool = false,

  // Whether the file was someone else's at the last look, and she had edited nothing.
  pub readonly is_out_of_date: Bool = false,
}

// A missing file stands for the starter draft, and isn't made until that's changed.
pub fn DraftFile.open(path: Path, backups: Backups) -> DraftFile {
  opened = Frozen.of(io.read(path)) catch io.Error { reason: :missing, .. } {
    return DraftFile { path, draft: Frozen.of(Draft.starter()), backups, our_contents: [] }
  }

  DraftFile {
    path,
    draft: Frozen.of(decode(opened.value)),
    opened,
    backups,
    our_contents: [opened],
  }
}

// Sees that the file holds the draft, or fails if that would write over someone else's changes. A
// draft that has only been looked at has no work to lose, so its file is left alone.
pub fn DraftFile.save(edit self, draft: Draft) {
  @has_conflict = false
  @notice_changes(draft)
  if @is_out_of_date { return }

  needs_writing = draft != @draft.value or match @last_write {
    :not_made => false
    :worked => not @is_still_ours()
    :failed => true
  }

  if not needs_writing { return }
  @write(draft, overwrites: false) catch Problem.changed_elsewhere {
    @has_conflict = true
    fail Problem.changed_elsewhere
  }
}

// Writes the draft now, but over someone else's changes only once `save` has reported them.
pub fn DraftFile.overwrite(edit self, draft: Draft) {
  @notice_changes(draft)
  if not @is_out_of_date { @write(draft, overwrites: @has_conflict) }
}

// Notices her first change, and until then anyone else's. An unreadable file tells nothing new.
fn DraftFile.notice_changes(edit self, draft: Draft) {
  @is_edited = @is_edited or draft != @draft.value
  @is_out_of_date = not @is_edited and (@holds_something_else() catch _ { @is_out_of_date })
}

fn DraftFile.holds_something_else(self) -> Bool {
  found = io.stat(@path) else return false

  // A drawing can be opened from a pipe, and reading that again could wait forever.
  found.kind is :folder or (found.kind is :file and not @is_ours(io.read(@path)))
}

fn DraftFile.write(edit self, draft: Draft, overwrites: Bool) {
  claim before io.update(_, _, _, _) { DraftFile.keep_earlier called }

  @keep_earlier()

  contents = Frozen.of(contents_of(draft))
  @last_write = :failed
  path = copy @path
  io.update(path, wait: wait_for_turn, f: found => {
    if found is some(theirs) and not (overwrites or theirs == contents.value or @is_ours(theirs)) {
      fail Problem.changed_elsewhere
    }

    @our_contents.retain(ours => found is some(there) and ours.value == there)
    @our_contents.push_unique(contents)
    contents.value
  })

  @draft = Frozen.of(draft)
  @last_write = :worked
  @has_conflict = false
  @our_contents = [contents]

  // A Ctrl-S with nothing edited may have laid the file out afresh, but it can still be put back.
  if not @is_edited and @opened is some(opened) { @our_contents.push_unique(opened) }
}

fn DraftFile.is_ours(self, found: [u8]) -> Bool { @our_contents.any(ours => ours.value == found) }

// If the file can't be read, the write that follows makes it again or says what's wrong.
fn DraftFile.is_still_ours(self) -> Bool {
  @is_ours(io.read(@path)) catch _ { false }
}

// A new file needs no earlier copy, and nor does one that she has only looked at.
pub fn DraftFile.keep_earlier(edit self) {
  if @is_edited and @opened is some(opened) { @backups.keep_earlier(opened.value) }
}
