// These tests run the real main on a fake terminal. Time is simulated, so waiting takes no time.
import sockets { FakeSignals }
import system { FakeDisk, FakeEnv, FakeLog, FakeStdin, FakeStdout }
import tasks
import unix { FakeTerminal, SignalKind }
import extra/tui
import ./draft { Draft }
import ./samples { Design, drawn, sampler }
import ./screen { Outcome, colors_down, type_into }

with Env = FakeEnv { vars: Map(), arguments: ["scarf.json"] },
  Fs, Disk, FileInfo, FileControl = FakeDisk.new(),
  Log = FakeLog.new(),
  Signals = FakeSignals.new(),
  Stdin = FakeStdin { input: [], stays_open: true },
  Stdout, Console = FakeStdout.new(),
  Terminal = FakeTerminal.new()

// The starter's first pick, once Space has flipped its first cell.
const flipped = ".#..##..##.."

fn first_saved_pick() -> Text { draft_file.load("scarf.json").grid.lines()[0] }

test "q saves and quits, and the next run carries on" {
  run_as_written()  // If the q were lost, the program would rightly keep running.
  Stdin.after(100ms, " q")
  expect main() == 0 and Terminal.mode is :normal and first_saved_pick() == flipped

  Stdin.after(100ms, "l q")
  expect main() == 0 and first_saved_pick() == "....##..##.."
}

test "each edit is in the file within a second, and so is its undoing" {
  run_as_written()
  edits = [" ", "l ", "u", "u", "U?"]  // The last leaves the list of keys open.
  for at, keys in edits { Stdin.after(100ms + 1s * at, keys) }
  Stdin.after(10s, "?q")
  (exit_code, saved) = tasks.all(
    () => main(),
    () => {
      _ = tasks.sleep(50ms)
      edits.map(_ => {
        _ = tasks.sleep(1s)
        first_saved_pick()
      })
    },
  )
  expect saved == [flipped, "....##..##..", flipped, "##..##..##..", flipped]
  expect exit_code == 0 and not Stdout.out.contains("Not saved")
}

test "f is saved, and --print then gives the setup that was on the screen" {
  run_as_written()
  draft = Draft.new(drawn(sampler))
  io.save("scarf.json", draft_json.encode(draft))
  Stdin.after(100ms, "fuUq")
  expect main() == 0

  Env.arguments = ["--print", "scarf.json"]
  expect main() == 0 and Stdout.out.contains("and 6 pedals.\n4 picks take two pedals at once.\n")
  expect Stdout.out.contains(sheet.lines(type_into(draft, "f").app.study.value).join("\n"))
}

test "d is saved, so the file prints and opens with pedals that lower" {
  run_as_written()
  Stdin.after(100ms, "dq")
  expect main() == 0
  saved = draft_file.load("scarf.json")
  expect type_into(saved, "").shows("Pedals lower the shafts.")

  Env.arguments = ["--print", "scarf.json"]
  expect main() == 0
  expect Stdout.out.contains(
    "TIE-UP, for a loom whose pedals lower the shafts\nPedal 1 lowers shafts 3, 4\n"
  )
  expect Stdout.out.contains(
    sheet.lines(type_into(Draft.starter(), "d").app.study.value).join("\n")
  )
}

test "just looking makes no file" {
  run_as_written()
  Stdin.after(5s, "q")
  expect main() == 0 and Fs.files.is_empty()
}

test "q closes the list of keys and leaves the stamp in hand, and a second q quits" {
  run_as_written()
  (exit_code, screen) = tasks.all(
    () => run_slowly(["s?q", "q"]),
    () => {
      shown = screen_after(1s)
      expect Terminal.mode is not :normal
      shown
    },
  )
  expect screen.contains("Mirror: no") and not screen.contains("Keys (Esc closes this)")
  expect exit_code == 0 and Fs.files.is_empty()
}

test "Esc and a quick second key are two keys" {
  run_as_written()
  Stdin.after(100ms, "s\x1b q")
  expect main() == 0 and first_saved_pick() == flipped
}

test "Ctrl-C saves, but isn't a success" {
  run_as_written()
  Stdin.after(100ms, " \x03")
  expect main() == 130 and first_saved_pick() == flipped
}

test "Ctrl-Z saves before it suspends" {
  run_as_written()
  Stdin.after(100ms, " " + each("", "?", "i") + "\x1a")
  Stdin.after(2s, "\x03")
  _ = tasks.all(
    () => main(),
    () => {
      _ = tasks.sleep(200ms)
      expect Fs.files.has("scarf.json") and first_saved_pick() == flipped
    },
  )
}

test "SIGTERM saves, and the terminal is put back" {
  run_as_written()
  Stdin.after(100ms, " ")
  Signals.after(200ms, :term)
  _ = main()
  expect Terminal.mode is :normal and Signals.exit_signal == :term
  expect first_saved_pick() == flipped
}

test "a drawing that can't be saved is printed at the end" {
  run_as_written()
  Fs.free_bytes = 0
  Stdin.after(100ms, " ")
  Stdin.after(3s, "q")
  expect main() == 1
  expect Stdout.out.contains("Not saved") and Stdout.out.contains(flipped)
}

// What the terminal shows after this long.
fn screen_after(time: Duration) -> Text { frame_after(time).text() }

fn frame_after(time: Duration) -> tui.Frame {
  _ = tasks.sleep(time)
  var pane = tui.Pane.new(80, 24, 0)
  _ = pane.push(Stdout.out)
  pane.frame(0)
}

test "the warning stays while the disk is full, and goes once the drawing is saved" {
  run_as_written()
  Fs.free_bytes = 0
  Stdin.after(100ms, " ")
  Stdin.after(10s, "q")

  // With room again, either the next autosave does it, or Ctrl-S does it sooner.
  (keys, time) = each(("l", 1s), ("\x13", 200ms))
  Stdin.after(3600ms, keys)
  (exit_code, _) = tasks.all(
    () => main(),
    () => {
      expect screen_after(3500ms).contains("Not saved")
      Fs.free_bytes = 1_000_000
      expect not screen_after(time).contains("Not saved") and first_saved_pick() == flipped
    },
  )
  expect exit_code == 0
}

test "the warning says what's wrong, even after a long path" {
  run_as_written()
  Env.arguments = ["weaving/projects/winter/herringbone-scarf.json"]
  Stdin.after(100ms, " ")
  Stdin.after(2s, "q")
  (_, screen) = tasks.all(() => main(), () => screen_after(1500ms))
  expect screen.words().list().join(" ").contains("no such file or folder")
}

test "a file that isn't a draft is left alone" {
  run_as_written()
  Fs.files["scarf.json"] = copy "shopping list".bytes
  expect main() == 1 and Fs.files["scarf.json"] == "shopping list"
}

// Runs main while something else writes the file, and then types the keys.
fn run_beside_another_writer(keys: Str) -> u8 {
  run_as_written()
  Stdin.after(2s, keys)
  (exit_code, _) = tasks.all(
    () => main(),
    () => {
      _ = tasks.sleep(1s)
      io.save("scarf.json", "theirs")
    },
  )
  exit_code
}

test "changes that something else made aren't written over" {
  expect run_beside_another_writer(" q") == 1 and Fs.files["scarf.json"] == "theirs"
}

test "a saved drawing that something else then replaces is printed on leaving" {
  Stdin.after(100ms, " \x13")
  expect run_beside_another_writer("q") == 1 and Fs.files["scarf.json"] == "theirs"
  expect Stdout.out.contains(flipped)
}

fn set_home() { Env.vars["HOME"] = "home" }

fn rescued(name: Str) -> Draft { draft_file.load("home/loom-rescued/{name}") }

test "closing the terminal rescues a drawing whose file was replaced" {
  set_home()
  Stdin.after(100ms, " \x13")
  Signals.after(3s, :hup)
  _ = run_beside_another_writer("l")
  expect Signals.exit_signal == :hup and Fs.files["scarf.json"] == "theirs"
  expect Fs.files.has("home/loom-rescued/1-scarf.json")
  expect sheet.lines(Study.new(rescued("1-scarf.json")))[0]
    == "One repeat is 12 ends × 12 picks, on 5 shafts and 5 pedals."
}

// Flips a cell of a drawing whose folder is missing, and quits once the warning is up.
fn run_without_a_folder() -> u8 {
  run_as_written()
  Env.arguments = ["missing/scarf.json"]
  Stdin.after(100ms, " ")
  Stdin.after(2s, "q")
  main()
}

test "a second rescue takes the next number, and its path is given in place of the drawing" {
  set_home()
  Fs.files["home/loom-rescued/1-scarf.json"] = copy "earlier".bytes
  expect run_without_a_folder() == 1 and rescued("2-scarf.json").grid.lines()[0] == flipped
  expect Fs.files["home/loom-rescued/1-scarf.json"] == "earlier"
  expect Log.lines.any(line => line.ends_with("it's in home/loom-rescued/2-scarf.json"))
  expect not Stdout.out.contains(flipped)
}

test "the warning names the rescue folder, which isn't made until she leaves" {
  set_home()
  _ = tasks.all(
    () => run_without_a_folder(),
    () => {
      screen = screen_after(1500ms)
      expect screen.contains("Not saved") and screen.contains("goes in home/loom-rescued")
      expect not io.exists("home/loom-rescued")
    },
  )
}

test "a session that saves as usual leaves the home folder empty" {
  run_as_written()
  set_home()
  io.make_folders("home")
  Stdin.after(100ms, " q")
  expect main() == 0 and io.list_names("home").is_empty()
}

test "if the rescue fails too, the drawing is printed" {
  set_home()
  Fs.files["home/loom-rescued"] = copy "a plain file".bytes
  expect run_without_a_folder() == 1 and Stdout.out.contains(flipped)
  expect Fs.files.size == 1 and Fs.files["home/loom-rescued"] == "a plain file"
  expect Log.lines.any(line => line.contains("can't make a rescue file"))
}

test "without a home folder, no rescue is promised, and the drawing is printed" {
  if each(false, true) { Env.vars["HOME"] = "" }
  expect run_without_a_folder() == 1 and Stdout.out.contains(flipped)
  expect Fs.files.is_empty() and not Stdout.out.contains("loom-rescued")
}

test "just looking at a file that something else changes is no failure" {
  expect run_beside_another_writer("q") == 0 and Fs.files["scarf.json"] == "theirs"
}

test "a Ctrl-S that's pressed out of habit, before any warning, spares another's changes" {
  (keys, exit_code) = each((" \x13q", 1), ("\x13q", 0), (" \x13\x13q", 1))
  expect run_beside_another_writer(keys) == exit_code and Fs.files["scarf.json"] == "theirs"
}

test "after the warning, Ctrl-S does write over them" {
  Stdin.after(3500ms, "\x13qq")  // The first q may only close the list of keys.
  expect run_beside_another_writer(" " + each("", "?", "i")) == 0 and first_saved_pick() == flipped
}

test "a Ctrl-S that fails isn't forgotten, though nothing was edited" {
  run_as_written()
  Fs.free_bytes = 10
  expect run_slowly([each("\x13q", "\x13"), "q"]) == 1 and Stdout.out.contains(`"##..##..##.."`)
}

test "a Ctrl-S that's refused isn't forgotten, though the edit is undone" {
  Fs.free_bytes = 10

  // It's refused before the warning, and meets the full disk after it.
  Stdin.after(3500ms, "\x13q")
  expect run_beside_another_writer(each(" \x13uq", " \x13u")) == 1
    and Fs.files["scarf.json"] == "theirs"
  expect Stdout.out.contains(`"##..##..##.."`)
}

table Happening   | keys: Str {
  edit_a_cell     | " "
  undo            | "u"
  ctrl_s          | "\x13"
  another_writes  | ""
  another_deletes | ""
  nothing         | ""
}

test "another's file is written over just by a Ctrl-S that answers the warning on the screen" (
  happenings: [Happening; 8],
) {
  run_as_written()

  // Each takes 400 ms. No autosave falls between the look at the screen and the key.
  for at, happening in happenings {
    if not happening.keys.is_empty() { Stdin.after(400ms * (at + 1) - 100ms, happening.keys) }
  }

  Stdin.after(3500ms, "q")
  (_, is_theirs_at_last) = tasks.all(
    () => main(),
    () => {
      var is_theirs = false
      for happening in happenings {
        is_warned =
          screen_after(250ms).contains("(Ctrl-S to overwrite): something else has changed")
        match happening {
          :another_writes => {
            io.save("scarf.json", "theirs")
            is_theirs = true
          }
          :another_deletes => {
            io.remove("scarf.json")
            is_theirs = false
          }
          :ctrl_s if is_warned => is_theirs = false
          else => {}
        }

        _ = tasks.sleep(150ms)
        expect is_file_theirs() == is_theirs
      }

      is_theirs
    },
  )
  expect is_file_theirs() == is_theirs_at_last
}

fn is_file_theirs() -> Bool {
  Fs.files.get("scarf.json") is some(found) and found == "theirs"
}

type Leaving = q | ctrl_c | signal(Stop)

table Stop        | signal: SignalKind {
  closed_terminal | :hup
  terminated      | :term
  interrupted     | :int
  aborted         | :quit
}

fn leave_after(time: Duration, leaving: Leaving) {
  match leaving {
    :q => Stdin.after(time, "q")
    :ctrl_c => Stdin.after(time, "\x03")
    :signal(stop) => Signals.after(time, stop.signal)
  }
}

fn is_in_file(draft: Draft, path: Path) -> Bool {
  (draft_file.load(path) == draft) catch _ { false }
}

test "however she leaves, her edited drawing is in her file or else in a rescue file" (
  happenings: [Happening; 5],
  leaving: Leaving,
  has_folder: Bool,
) {
  run_as_written()
  set_home()
  Env.arguments = ["work/scarf.json"]
  if has_folder { io.make_folders("work") }

  keys = ["c3\x1b"] + happenings.map(happening => happening.keys)
  for at, typed in keys {
    if not typed.is_empty() { Stdin.after(100ms + 400ms * at, typed) }
  }

  leave_after(2400ms, leaving)
  (exit_code, _) = tasks.all(
    () => main(),
    () => for happening in happenings {
      _ = tasks.sleep(450ms)
      if happening is :another_writes and has_folder { io.save("work/scarf.json", "theirs") }
      if happening is :another_deletes { io.remove("work/scarf.json") }
    },
  )

  drawing = type_into(Draft.starter(), keys.join("")).app.draft()
  if is_in_file(drawing, "work/scarf.json") {
    expect exit_code != 1 and not io.exists("home/loom-rescued")
  } else if drawing != Draft.starter() {
    expect exit_code == 1 and is_in_file(drawing, "home/loom-rescued/1-scarf.json")
  }
}

fn start_with(draft: Draft) {
  run_as_written()
  set_home()
  io.make_folders("home")
  io.save("scarf.json", draft_json.encode(draft))
}

// Runs main, and leaves time for a save after each run of keys.
fn run_slowly(keys: [Str]) -> u8 {
  for at, typed in keys { Stdin.after(100ms + 1500ms * at, typed) }
  main()
}

fn says_kept(name: Str) -> Text {
  "loom: the drawing as you opened it is in home/loom-earlier/{name}"
}

test "each session that changes a file keeps one copy of what it opened, and says where" {
  start_with(Draft.starter())
  expect run_slowly(["srrr ", "\x1bd", "q"]) == 0 and Log.lines == [says_kept("1-scarf.json")]
  expect io.list_names("home/loom-earlier") == ["1-scarf.json"]

  expect run_slowly([" q"]) == 0 and Log.lines[1..] == [says_kept("2-scarf.json")]
  plain_weave = type_into(Draft.starter(), "srrr \x1bd").app.draft()
  expect is_in_file(plain_weave, "home/loom-earlier/2-scarf.json")
  expect is_in_file(Draft.starter(), "home/loom-earlier/1-scarf.json")
}

test "looking, printing and starting a new file make no copy, and say nothing of one" {
  start_with(Draft.starter())
  expect run_slowly([each("lj", "\x13", " u"), "iq"]) == 0
  Env.arguments = ["--print", "scarf.json"]
  expect main() == 0
  Env.arguments = ["new.json"]
  expect run_slowly([" ", "dq"]) == 0
  expect io.list_names("home").is_empty() and Log.lines.is_empty()
}

test "if no copy can be made, the edit is saved as usual, and she's told on leaving" {
  start_with(Draft.starter())
  io.save("home/loom-earlier", "a plain file")
  if each(false, true) { Env.vars = Map() }
  expect run_slowly([" q"]) == 0 and first_saved_pick() == flipped
  expect Fs.files.size == 2 and Fs.files["home/loom-earlier"] == "a plain file"
  expect Log.lines is [line] and line.starts_with("loom: no earlier copy was kept: ")
}

test "a copy that couldn't be made at first is made on leaving" {
  start_with(Draft.starter())
  io.save("home/loom-earlier", "a plain file")
  (exit_code, _) = tasks.all(
    () => run_slowly([" ", "q"]),
    () => {
      expect not screen_after(1300ms).contains("Not saved") and first_saved_pick() == flipped
      io.remove("home/loom-earlier")
    },
  )
  expect exit_code == 0 and Log.lines == [says_kept("1-scarf.json")]
  expect is_in_file(Draft.starter(), "home/loom-earlier/1-scarf.json")
}

test "an edit that's refused is rescued, what she opened is kept, and she's told in that order" {
  start_with(Draft.starter())
  expect run_beside_another_writer(" q") == 1 and is_file_theirs()
  expect rescued("1-scarf.json").grid.lines()[0] == flipped
  expect is_in_file(Draft.starter(), "home/loom-earlier/1-scarf.json")
  expect Log.lines == [
    "loom: can't save the drawing (something else has changed the file), "
      + "so it's in home/loom-rescued/1-scarf.json",
    says_kept("1-scarf.json"),
  ]
}

test "however she leaves, she can get back the drawing, colors and limits that she opened" (
  design: Design,
  leaving: Leaving,
  waits_for_save: Bool,
) {
  start_with(design.draft())
  Stdin.after(100ms, " +dc3")
  leave_after(if waits_for_save { 1500ms } else { 200ms }, leaving)
  expect main() == if leaving is :q { 0 } else { 130 }
  expect is_in_file(design.draft(), "home/loom-earlier/1-scarf.json")
  expect Log.lines == [says_kept("1-scarf.json")]
}

const out_of_date = "Something else has changed the file. Open it again to see the change."

// Runs main on the instructions for a twill, while a second window saves pedals that lower. Returns
// the exit code, and the screen before and after the keys.
fn run_beside_a_second_window(keys: Str) -> (u8, (Text, Text)) {
  start_with(Draft.starter())
  tasks.all(
    () => run_slowly(["i", "l", keys, "q"]),
    () => {
      _ = tasks.sleep(500ms)
      var second = DraftFile.open("scarf.json", Backups.new("scarf.json", none, none))
      second.catch_up(lowered_twill())
      (screen_after(2s), screen_after(2s))
    },
  )
}

fn lowered_twill() -> Draft { type_into(Draft.starter(), "d").app.draft() }

test "a window says that its tie-up is out of date, and leaves the file to the other" {
  (exit_code, (screen, _)) = run_beside_a_second_window("l")
  expect screen.contains(out_of_date) and screen.contains("Pedal 1 raises")
  expect exit_code == 0 and is_in_file(lowered_twill(), "scarf.json")
  expect io.list_names("home").is_empty()
}

test "once she edits an out-of-date drawing, the warning is that it isn't saved" {
  (exit_code, (before, after)) = run_beside_a_second_window("\x1b ")
  expect before.contains(out_of_date) and not after.contains(out_of_date)
  expect after.contains("Not saved (Ctrl-S to overwrite): something else has changed the file")
  expect exit_code == 1 and is_in_file(lowered_twill(), "scarf.json")
}

test "a file that Ctrl-S lays out afresh can be put back, and is then copied byte for byte" {
  by_hand = `{"drawing":["#.",".#"],"warp":["gold","gold"],"weft":["moss","moss"],"limits":{}}`
  start_with(Draft.starter())
  io.save("scarf.json", by_hand)
  (exit_code, _) = tasks.all(
    () => run_slowly(["\x13", "lh", " q"]),
    () => {
      _ = tasks.sleep(500ms)
      for limit in ["shafts", "pedals", "longest_float", "feet", "shed"] {
        expect io.read("scarf.json").contains("\n    \"{limit}\": ")
      }

      expect io.list_names("home").is_empty()
      io.save("scarf.json", by_hand)
      expect not screen_after(2s).contains("changed the file") and io.read("scarf.json") == by_hand
    },
  )
  expect exit_code == 0 and draft_file.load("scarf.json").grid == drawn(".. .#")
  expect io.read("home/loom-earlier/1-scarf.json") == by_hand
}

test "every warning that a merge can have fits the screen at once" {
  start_with(type_into(Draft.new(drawn("#.. .#.")), "df[[[[[").app.draft())
  (_, screen) = tasks.all(
    () => run_slowly(["m", "q"]),
    () => {
      _ = tasks.sleep(500ms)
      io.save("scarf.json", "theirs")
      screen_after(1s)
    },
  )
  expect screen.contains(out_of_date) and screen.contains("Would never be woven in: 1 end, 1 pick.")
  expect screen.contains("Pedals lower the shafts.") and screen.contains("even with two feet.")
  expect not screen.contains("…")
}

type Meddling = replaces | puts_back | removes | leaves_alone

fn meddle(meddling: Meddling, opened: List<u8>?) {
  match meddling {
    :replaces => io.save("scarf.json", "theirs")
    :puts_back if opened is some(contents) => io.save("scarf.json", contents)
    :puts_back | :removes => io.remove("scarf.json")
    :leaves_alone => {}
  }
}

test "an unedited window warns just while the file is another's, and never writes over it" (
  steps: [(Meddling, Bool); 4],
  mode: u8,
  is_new: Bool,
  leaving: Leaving,
) {
  start_with(Draft.starter())
  if is_new { io.remove("scarf.json") }
  opened: List<u8>? = Fs.files.get("scarf.json")
  keys = ["l", "v", "s", "m", "c", "w", "i", "?"][mode % 8]
  Stdin.after(100ms, keys)
  for at, (_, presses_ctrl_s) in steps {
    if presses_ctrl_s { Stdin.after(700ms + 2s * at, "\x13") }
  }

  if keys == "?" { Stdin.after(8600ms, "?") }
  leave_after(8700ms, leaving)
  (exit_code, at_last) = tasks.all(
    () => main(),
    () => {
      _ = tasks.sleep(500ms)
      for at, (meddling, _) in steps {
        meddle(meddling, opened)
        (files, is_theirs) = (copy Fs.files, is_file_theirs())
        screen = screen_after(2s)
        expect screen.contains(out_of_date) == is_theirs
        expect not screen.contains("Not saved") and not screen.contains("…")
        has_asked_to_save = steps[..at + 1].any(step => step.1)
        if is_theirs or not has_asked_to_save { expect Fs.files == files }
      }

      copy Fs.files
    },
  )
  expect exit_code == if leaving is :q { 0 } else { 130 }
  expect Fs.files == at_last and io.list_names("home").is_empty()
}

// What a terminal with these variables shows of a draft, after the keys.
fn screen_of(draft: Draft, keys: Str, vars: [(Text, Text)]) -> Text {
  frame_of(draft, keys, vars).text()
}

fn frame_of(draft: Draft, keys: Str, vars: [(Text, Text)]) -> tui.Frame {
  run_as_written()
  Env.vars = Map.of_pairs(vars)
  io.save("scarf.json", draft_json.encode(draft))
  Stdin.after(100ms, keys)
  Stdin.after(300ms, "q")
  tasks.all(() => main(), () => frame_after(200ms)).1
}

fn palette_in(frame: tui.Frame) -> List<tui.Color> {
  frame.runs()[22].filter(run => run.text.starts_with("██")).map(run => run.style.color)
}

fn cloth_on_terminal(draft: Draft, vars: [(Text, Text)]) -> List<Text> {
  screen_of(draft, "w", vars).lines()[1..23].map(line => line.pad_end(80))
}

test "a striped weft leaves no marks in the cloth without color, and still shows with it" {
  var twill = Draft.new(drawn("##.. .##. ..## #..#"))
  for pick in [1, 3] { twill.dye(:weft, pick, :madder) }

  plain = cloth_on_terminal(twill, [("TERM", "xterm-256color"), ("NO_COLOR", "1")])
  for row, line in plain { expect line.starts_with(["▀█▄ ▀█▄ ", "▄ ▀█▄ ▀█"][row % 2]) }
  expect cloth_on_terminal(twill, [("TERM", "xterm-256color")])[0].starts_with("▀█▄▀▀█▄▀")
}

test "a twill of two yarns isn't one flat color on a terminal of 256 colors, or of 16" {
  (term, keys) = each(("xterm-256color", "c\t7r"), ("xterm", "c4r"), ("xterm", "c3r\t9r"))
  cloth = frame_of(Draft.starter(), keys + "\x1bw", [("TERM", term)]).runs()[1]
  expect cloth[0].text.starts_with("▀") and cloth[0].style.color != cloth[0].style.background
}

test "the palette has the colors that were chosen for 256, and for 16" {
  expect palette_in(frame_of(Draft.starter(), "c", [("TERM", "xterm-256color")]))
    == [230, 25, 124, 178, 65, 110, 90, 211, 94, 236].map(number => tui.Color.numbered(u8(number)))

  // Numbers 0 to 7 are read back by their names.
  named: List<tui.Color> = [:black, :red, :green, :yellow, :blue, :magenta, :cyan, :white]
  sixteen = named + List.filled_by(8, at => tui.Color.numbered(u8(8 + at)))
  expect palette_in(frame_of(Draft.starter(), "c", [("TERM", "xterm")]))
    == [7, 4, 1, 11, 2, 14, 5, 13, 3, 8].map(number => sixteen[number])
}

table Colorful | variable: Str | value: Str {
  sixteen      | "TERM"        | "xterm"
  indexed      | "TERM"        | "xterm-256color"
  millions     | "COLORTERM"   | "truecolor"
}

test "on any color terminal, each yarn has a color of its own in the palette, the bars and the cloth" (
  design: Design,
  colorful: Colorful,
) {
  draft = design.draft()
  frame = frame_of(draft, "c", [("TERM", "xterm"), (colorful.variable, colorful.value)])
  palette = palette_in(frame)
  expect Set.of(palette).size == 10

  chart = Outcome { app: App.new(draft), frame }.chart()
  (warp, weft) =
    (draft.warp.map(dye => palette[Int(dye)]), draft.weft.map(dye => palette[Int(dye)]))
  expect chart.ends.map(end => chart.end_color(end)) == warp
  expect chart.picks.map(pick => chart.pick_color(pick)) == weft

  cloth = List.filled_by(80, column => colors_down(frame, column)).filter(end => not end.is_empty())
  for cell in chart.cells() {
    on_top = if draft.grid.is_over(cell.end, cell.pick) { warp[cell.end] } else { weft[cell.pick] }
    expect cloth[cell.end][cell.pick] == on_top
  }
}

table Colorless | variable: Str | value: Str {
  by_choice     | "NO_COLOR"    | "1"
  by_nature     | "TERM"        | "dumb"
}

fn Colorless.vars(self) -> List<(Text, Text)> { [("TERM", "xterm-256color"), (@variable, @value)] }

test "without color, the cloth has ink just where an end is on top" (
  design: Design,
  colorless: Colorless,
) {
  grid = design.draft().grid
  for row, line in cloth_on_terminal(design.draft(), colorless.vars()) {
    for column, block in line.char_list() {
      expect (block is '█' | '▀') == grid.is_over(column % grid.ends(), 2 * row % grid.picks)
      expect (block is '█' | '▄') == grid.is_over(column % grid.ends(), (2 * row + 1) % grid.picks)
    }
  }
}

test "without color, the yarns change nothing in the chart or the cloth beside it" (
  design: Design,
  colorless: Colorless,
  mode: u8,
) {
  dyed = design.draft()
  var undyed = Draft.new(dyed.grid)
  undyed.limits = dyed.limits
  keys = ["l", "vl", "s\tr", "m"][mode % 4]
  expect screen_of(dyed, keys, colorless.vars()) == screen_of(undyed, keys, colorless.vars())
}

test "it says so if there's no terminal" {
  Terminal.attached = false
  expect main() == 1 and Log.lines.any(line => line.contains("can't use the terminal"))
}

test "--print prints the instructions, and needs a file but no terminal" {
  run_as_written()
  Terminal.attached = false
  Env.arguments = ["--print", "scarf.json"]
  expect main() == 1 and Stdout.out.is_empty()

  io.save("scarf.json", draft_json.encode(Draft.starter()))
  expect main() == 0 and Stdout.out.contains("Pedal 4 raises shafts 1, 4\n")
}
