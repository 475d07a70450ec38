// Keeps a draft in its file for a session: when to save it or back it up, and what's wrong.
import io
import ./backups { Backups, EarlierCopy }
import ./draft { Draft }
import ./draft_json { contents_of, decode }
import ./watched_file { WatchedFile, WriteError }

// What the weaver has to be told about her file.
pub type Trouble =
  | out_of_date  // She has edited nothing, and something else has changed it.
  | not_saved(error: WriteError, offers_overwrite: Bool)

pub type DraftFile {
  watched: WatchedFile,
  saved: Frozen<Draft>,     // as it was last read or written
  is_edited: Bool = false,  // whether there has been a change to save, even if it's undone
  pub readonly trouble: Trouble? = none,
  pub readonly backups: Backups,
}

// Reads a draft that isn't going to be edited.
pub fn load(path: Path) -> Draft { decode(io.read(path)) }

// A missing file stands for the starter draft, and isn't made until that's changed.
pub fn DraftFile.open(path: Path, backups: Backups) -> DraftFile {
  watched = WatchedFile.open(path)
  draft = if watched.opened is some(opened) { decode(opened.value) } else { Draft.starter() }
  DraftFile { watched, saved: Frozen.of(draft), backups }
}

pub fn DraftFile.draft(self) -> read Draft { @saved.value }

// Watches the file, and then saves the draft if the file lacks it. This never writes over someone
// else's changes, but makes the offer to.
pub fn DraftFile.catch_up(edit self, draft: Draft) {
  @watch(draft)
  if @trouble is none and (draft != @saved.value or @watched.lacks_last_write()) {
    @save(draft, overwrites: false) catch e {
      @trouble = :not_saved(e, offers_overwrite: e is :changed_elsewhere)
    }
  }
}

// Saves because she asks, even with nothing to save. This takes up any offer to overwrite.
pub fn DraftFile.save_now(edit self, draft: Draft) {
  is_offered = @trouble is :not_saved(_, true)
  @watch(draft)
  if @trouble is none {
    @save(draft, overwrites: is_offered) catch e { @trouble = :not_saved(e, is_offered) }
  }
}

// Notices her first change, and until then anyone else's. An unreadable file tells nothing new.
fn DraftFile.watch(edit self, draft: Draft) {
  @is_edited = @is_edited or draft != @saved.value
  is_out_of_date =
    not @is_edited and ((@watched.look() is :theirs) catch _ { @trouble is :out_of_date })
  @trouble = if is_out_of_date { :out_of_date } else { none }
}

fn DraftFile.save(edit self, draft: Draft, overwrites: Bool) {
  claim before io.update(_, _, _, _) { DraftFile.keep_earlier called }

  @keep_earlier()
  @watched.write(Frozen.of(contents_of(draft)), overwrites)
  @saved = Frozen.of(draft)

  // A Ctrl-S with nothing edited may have laid the file out afresh, but it can still be put back.
  if not @is_edited { @watched.count_opened_as_ours() }
}

// A new file needs no earlier copy, and nor does one that she has only looked at.
fn DraftFile.keep_earlier(edit self) {
  if @is_edited and @watched.opened is some(opened) { @backups.keep_earlier(opened.value) }
}

// What became of her edits on leaving. Each WriteError is why they aren't in her own file.
pub type Fate =
  | safe
  | rescued(WriteError, Path)
  | stranded(WriteError, rescue_error: io.Error?)  // There's no error if HOME isn't set.

// Makes the last save, rescues the draft if that fails, and gives the earlier copy its last chance.
pub fn DraftFile.close(edit self, draft: Draft) -> (Fate, EarlierCopy) {
  @catch_up(draft)
  fate = if @trouble is :not_saved(error, _) { @rescue(draft, error) } else { Fate.safe }
  @keep_earlier()
  (fate, @backups.earlier_copy)
}

fn DraftFile.rescue(self, draft: Draft, error: WriteError) -> Fate {
  rescued = @backups.rescue(contents_of(draft)) catch e { return :stranded(error, e) }
  if rescued is some(path) { :rescued(error, path) } else { :stranded(error, none) }
}
