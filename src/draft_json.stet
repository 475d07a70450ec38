// The format of a drawing's file, which is JSON that can be read and edited by hand.
import json { Json }
import ./draft { Draft, Limits }
import ./dye { Dye }
import ./grid { Grid }

data Saved { drawing: List<Text>, warp: List<Dye>, weft: List<Dye>, limits: Limits }
Saved is Json { is_saved = true }

pub table Problem | message: LogLine {
  bad_drawing     | "its drawing has to be rows of # and ., all of one length"
  bad_colors      | "it needs one color for each end and each pick"
}

pub Problem is Shown {
  fn text(self) -> LogLine { @message }
}

pub fn encode(draft: Draft) -> Text {
  saved = Saved {
    drawing: draft.grid.lines(),
    warp: draft.warp,
    weft: draft.weft,
    limits: draft.limits,
  }

  json.pretty(json.encode(saved))
}

// An unknown field is refused, because the next save would drop it.
pub fn decode(contents: [u8]) -> Draft {
  saved = json.decode_strict<Saved>(contents)
  grid = Grid.parse(saved.drawing) else fail Problem.bad_drawing
  Draft.from_parts(grid, saved.warp, saved.weft, saved.limits) else fail Problem.bad_colors
}

// What a file that holds the draft contains.
pub fn contents_of(draft: Draft) -> List<u8> { concat([encode(draft), "\n"]) }
