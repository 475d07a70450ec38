// Another program, which changes her file while main runs.
import io
import ./main { Typing, wait }

with main

pub type Meddling = replaces | puts_back | removes | leaves_alone

// `opened` is none for a new file, which is put back by removing it.
pub fn meddle(meddling: Meddling, path: Path = "scarf.json", opened: List<u8>? = none) {
  match meddling {
    // A plain save would fail as busy, if main is saving at the same moment.
    :replaces => io.update(path, _ => copy "theirs".bytes)
    :puts_back if opened is some(contents) => io.save(path, contents)
    :puts_back | :removes => io.remove(path)
    :leaves_alone => {}
  }
}

pub fn replace_after(time: Duration) {
  wait(time)
  meddle(:replaces)
}

pub fn is_file_theirs() -> Bool {
  Fs.files.get("scarf.json") is some(found) and found == "theirs"
}

// What the other program does in one stretch of a generated session, and what she does.
pub data Turn { meddling: Meddling, stroke: Stroke }

pub table Stroke | keys: Str {
  edit_a_cell    | " "
  undo           | "u"
  ctrl_s         | "\x13"
  nothing        | ""
}

// Her keys, at 400 ms to a turn.
pub fn keys_of(turns: [Turn], from: Duration) -> Typing {
  var keys: Typing = []
  for at, turn in turns {
    if turn.stroke is not :nothing { keys.push((from + 400ms * at, turn.stroke.keys)) }
  }

  keys
}
