// Runs the real main on a fake terminal. Time is simulated, so waiting takes no time. The helpers
// also serve saving.tests, leaving.tests and terminal_colors.tests.
import tasks
import unix { SignalKind }
import ./samples { drawn, sampler }
import ./screen { type_into }

with main

// Runs of keys, each with its time from the start.
pub type Typing = List<(Duration, Text)>

// Runs main while she types. Beside it, `meanwhile` can look at the screen or meddle with files.
pub fn run<E>(keys: [(Duration, Text)], meanwhile: fn() fails E = do_nothing) -> u8 {
  run_as_written()  // If a q were lost, the program would rightly keep running.
  for (time, typed) in keys { Stdin.after(time, typed) }
  tasks.all(() => meanwhile(), () => main()).1
}

pub fn do_nothing() {}

// Leaves time for a save after each run of keys.
pub fn slowly(keys: [Str]) -> Typing {
  List.filled_by(keys.size, at => (100ms + 1500ms * at, "{keys[at]}"))
}

// By the q, a save has been tried, and any warning is up.
pub const flip_and_quit_later: Typing = [(100ms, " "), (2s, "q")]

pub type Leaving = q | ctrl_c | signal(Stop)

pub table Stop    | signal: SignalKind {
  closed_terminal | :hup
  terminated      | :term
  interrupted     | :int
  aborted         | :quit
}

pub fn leave_after(time: Duration, leaving: Leaving) {
  match leaving {
    :q => Stdin.after(time, "q")
    :ctrl_c => Stdin.after(time, "\x03")
    :signal(stop) => Signals.after(time, stop.signal)
  }
}

pub fn wait(time: Duration) { _ = tasks.sleep(time) }

// What the terminal shows after this long.
pub fn screen_after(time: Duration) -> Text { frame_after(time).text() }

pub fn frame_after(time: Duration) -> tui.Frame {
  wait(time)
  var pane = tui.Pane.new(80, 24, 0)
  _ = pane.push(Stdout.out)
  pane.frame(0)
}

pub fn set_home() { Env.vars["HOME"] = "home" }

pub fn start_with(draft: Draft) {
  set_home()
  io.make_folders("home")
  io.save("scarf.json", draft_json.encode(draft))
}

pub fn is_in_file(draft: Draft, path: Path) -> Bool {
  (draft_file.load(path) == draft) catch _ { false }
}

pub fn first_saved_pick() -> Text { draft_file.load("scarf.json").grid.lines()[0] }

// The starter's first pick, once Space has flipped its first cell.
pub const flipped = ".#..##..##.."

test "q saves and quits, and the next run carries on" {
  expect run(slowly([" q"])) == 0 and Terminal.mode is :normal and first_saved_pick() == flipped
  expect run(slowly(["l q"])) == 0 and first_saved_pick() == "....##..##.."
}

test "q closes the list of keys and leaves the stamp in hand, and a second q quits" {
  exit_code = run(slowly(["s?q", "q"]), () => {
    screen = screen_after(1s)
    expect screen.contains("Mirror: no") and not screen.contains("Keys (Esc closes this)")
    expect Terminal.mode is not :normal
  })

  expect exit_code == 0 and Fs.files.is_empty()
}

test "just looking makes no file" { expect run([(5s, "q")]) == 0 and Fs.files.is_empty() }

test "Esc and a quick second key are two keys" {
  expect run(slowly(["s\x1b q"])) == 0 and first_saved_pick() == flipped
}

test "Ctrl-C saves, but isn't a success" {
  expect run(slowly([" \x03"])) == 130 and first_saved_pick() == flipped
}

test "Ctrl-Z saves before it suspends" {
  _ = run([(100ms, " " + each("", "?", "i") + "\x1a"), (2s, "\x03")], () => {
    wait(200ms)
    expect Fs.files.has("scarf.json") and first_saved_pick() == flipped
  })
}

test "SIGTERM saves, and the terminal is put back" {
  Signals.after(200ms, :term)
  _ = run(slowly([" "]))
  expect Terminal.mode is :normal and Signals.exit_signal == :term
  expect first_saved_pick() == flipped
}

test "a file that isn't a draft is left alone" {
  Fs.files["scarf.json"] = copy "shopping list".bytes
  expect run([]) == 1 and Fs.files["scarf.json"] == "shopping list"
}

test "it says so if there's no terminal" {
  Terminal.attached = false
  expect main() == 1 and Log.lines.any(line => line.contains("can't use the terminal"))
}

test "--print prints the instructions, and needs a file but no terminal" {
  Terminal.attached = false
  Env.arguments = ["--print", "scarf.json"]
  expect run([]) == 1 and Stdout.out.is_empty()

  io.save("scarf.json", draft_json.encode(Draft.starter()))
  expect run([]) == 0 and Stdout.out.contains("Pedal 4 raises shafts 1, 4\n")
}

test "f is saved, and --print then gives the setup that was on the screen" {
  draft = Draft.new(drawn(sampler))
  io.save("scarf.json", draft_json.encode(draft))
  expect run(slowly(["fuUq"])) == 0

  Env.arguments = ["--print", "scarf.json"]
  expect run([]) == 0 and Stdout.out.contains("and 6 pedals.\n4 picks take two pedals at once.\n")
  expect Stdout.out.contains(sheet.lines(type_into(draft, "f").app.study.value).join("\n"))
}

test "d is saved, so the file prints and opens with pedals that lower" {
  expect run(slowly(["dq"])) == 0
  saved = draft_file.load("scarf.json")
  expect type_into(saved, "").shows("Pedals lower the shafts.")

  Env.arguments = ["--print", "scarf.json"]
  expect run([]) == 0
  expect Stdout.out.contains(
    "TIE-UP, for a loom whose pedals lower the shafts\nPedal 1 lowers shafts 3, 4\n"
  )
  expect Stdout.out.contains(
    sheet.lines(type_into(Draft.starter(), "d").app.study.value).join("\n")
  )
}
