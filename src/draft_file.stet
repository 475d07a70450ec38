// Keeps a draft in a file, as JSON that can be read and edited by hand.
import io
import json { Json }
import ./draft { Draft, Limits }
import ./dye { Dye }
import ./grid { Grid }

data Saved { drawing: List<Text>, warp: List<Dye>, weft: List<Dye>, limits: Limits }
Saved is Json { is_saved = true }

pub table Problem   | message: LogLine {
  bad_drawing       | "its drawing has to be rows of # and ., all of one length"
  bad_colors        | "it needs one color for each end and each pick"
  changed_elsewhere | "something else has changed the file"
}

pub Problem is Shown {
  fn text(self) -> LogLine { @message }
}

pub fn encode(draft: Draft) -> Text {
  saved = Saved {
    drawing: draft.grid.lines(),
    warp: draft.warp,
    weft: draft.weft,
    limits: draft.limits,
  }

  json.pretty(json.encode(saved))
}

// An unknown field is refused, because the next save would drop it.
fn decode(contents: [u8]) -> Draft {
  saved = json.decode_strict<Saved>(contents)
  grid = Grid.parse(saved.drawing) else fail Problem.bad_drawing
  Draft.from_parts(grid, saved.warp, saved.weft, saved.limits) else fail Problem.bad_colors
}

// The file as it was when it was last read or written. It has no contents if it was missing.
pub type DraftFile { path: Path, contents: Frozen<List<u8>>?, pub readonly draft: Frozen<Draft> }

// A missing file stands for the starter draft, and isn't made until that's changed.
pub fn DraftFile.open(path: Path) -> DraftFile {
  DraftFile.open_existing(path) catch io.Error { reason: :missing, .. } {
    DraftFile { path, contents: none, draft: Frozen.of(Draft.starter()) }
  }
}

pub fn DraftFile.open_existing(path: Path) -> DraftFile {
  contents = io.read(path)
  DraftFile { path, draft: Frozen.of(decode(contents)), contents: Frozen.of(contents) }
}

// Saves the draft if it has changed, unless that would write over someone else's changes.
pub fn DraftFile.save(edit self, draft: Draft) {
  if draft != @draft.value { @write(draft, overwrites: false) }
}

pub fn DraftFile.overwrite(edit self, draft: Draft) { @write(draft, overwrites: true) }

fn DraftFile.write(edit self, draft: Draft, overwrites: Bool) {
  contents = concat([encode(draft), "\n"])
  io.update(@path, wait: 2s, f: found => {
    if found is some(theirs) and not (overwrites or theirs == contents or @last_held(theirs)) {
      fail Problem.changed_elsewhere
    }

    contents
  })

  @contents = Frozen.of(contents)
  @draft = Frozen.of(draft)
}

fn DraftFile.last_held(self, found: [u8]) -> Bool {
  @contents is some(known) and known.value == found
}
