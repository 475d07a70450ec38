// What main leaves behind: a rescue, a printed drawing or an earlier copy, and the messages.
import io
import ./draft { Draft, Study }
import ./draft_file
import ./main {
  Leaving, first_saved_pick, flip_and_quit_later, flipped, is_in_file, leave_after, run,
  screen_after, set_home, slowly, start_with, wait,
}
import ./other_writer { Turn, is_file_theirs, keys_of, meddle, replace_after }
import ./samples { Design }
import ./screen { type_into }
import ./sheet

with main

fn rescued(name: Str) -> Draft { draft_file.load("home/loom-rescued/{name}") }

fn says_kept(name: Str) -> Text {
  "loom: the drawing as you opened it is in home/loom-earlier/{name}"
}

test "a session that saves as usual leaves the home folder empty" {
  set_home()
  io.make_folders("home")
  expect run(slowly([" q"])) == 0 and io.list_names("home").is_empty()
}

test "closing the terminal rescues a drawing whose file was replaced" {
  set_home()
  Signals.after(3s, :hup)
  _ = run([(100ms, " \x13"), (2s, "l")], () => replace_after(1s))
  expect Signals.exit_signal == :hup and is_file_theirs()
  expect Fs.files.has("home/loom-rescued/1-scarf.json")
  expect sheet.lines(Study.new(rescued("1-scarf.json")))[0]
    == "One repeat is 12 ends × 12 picks, on 5 shafts and 5 pedals."
}

test "a second rescue takes the next number, and its path is given in place of the drawing" {
  set_home()
  Fs.files["home/loom-rescued/1-scarf.json"] = copy "earlier".bytes
  Env.arguments = ["missing/scarf.json"]
  expect run(flip_and_quit_later) == 1 and rescued("2-scarf.json").grid.lines()[0] == flipped
  expect Fs.files["home/loom-rescued/1-scarf.json"] == "earlier"
  expect Log.lines.any(line => line.ends_with("it's in home/loom-rescued/2-scarf.json"))
  expect not Stdout.out.contains(flipped)
}

test "the warning names the rescue folder, which isn't made until she leaves" {
  set_home()
  Env.arguments = ["missing/scarf.json"]
  _ = run(flip_and_quit_later, () => {
    screen = screen_after(1500ms)
    expect screen.contains("Not saved") and screen.contains("goes in home/loom-rescued")
    expect not io.exists("home/loom-rescued")
  })
}

test "however she leaves, her edited drawing is in her file or else in a rescue file" (
  turns: [Turn; 5],
  leaving: Leaving,
  has_folder: Bool,
) {
  set_home()
  Env.arguments = ["work/scarf.json"]
  if has_folder { io.make_folders("work") }

  keys = slowly(["c3\x1b"]) + keys_of(turns, from: 500ms)
  leave_after(2400ms, leaving)
  exit_code = run(
    keys,
    () => for turn in turns {
      wait(450ms)
      if has_folder { meddle(turn.meddling, "work/scarf.json") }
    },
  )

  drawing = type_into(Draft.starter(), keys.map(((_, typed)) => typed).join("")).app.draft()
  if is_in_file(drawing, "work/scarf.json") {
    expect exit_code != 1 and not io.exists("home/loom-rescued")
  } else if drawing != Draft.starter() {
    expect exit_code == 1 and is_in_file(drawing, "home/loom-rescued/1-scarf.json")
  }
}

test "if the rescue fails too, the drawing is printed" {
  set_home()
  Fs.files["home/loom-rescued"] = copy "a plain file".bytes
  Env.arguments = ["missing/scarf.json"]
  expect run(flip_and_quit_later) == 1 and Stdout.out.contains(flipped)
  expect Fs.files.size == 1 and Fs.files["home/loom-rescued"] == "a plain file"
  expect Log.lines.any(line => line.contains("can't make a rescue file"))
}

test "without a home folder, no rescue is promised, and the drawing is printed" {
  if each(false, true) { Env.vars["HOME"] = "" }
  Env.arguments = ["missing/scarf.json"]
  expect run(flip_and_quit_later) == 1 and Stdout.out.contains(flipped)
  expect Fs.files.is_empty() and not Stdout.out.contains("loom-rescued")
}

test "a drawing that can't be saved is printed at the end" {
  Fs.free_bytes = 0
  expect run([(100ms, " "), (3s, "q")]) == 1
  expect Stdout.out.contains("Not saved") and Stdout.out.contains(flipped)
}

test "a saved drawing that something else then replaces is printed on leaving" {
  expect run([(100ms, " \x13"), (2s, "q")], () => replace_after(1s)) == 1 and is_file_theirs()
  expect Stdout.out.contains(flipped)
}

test "each session that changes a file keeps one copy of what it opened, and says where" {
  start_with(Draft.starter())
  expect run(slowly(["srrr ", "\x1bd", "q"])) == 0 and Log.lines == [says_kept("1-scarf.json")]
  expect io.list_names("home/loom-earlier") == ["1-scarf.json"]

  expect run(slowly([" q"])) == 0 and Log.lines[1..] == [says_kept("2-scarf.json")]
  plain_weave = type_into(Draft.starter(), "srrr \x1bd").app.draft()
  expect is_in_file(plain_weave, "home/loom-earlier/2-scarf.json")
  expect is_in_file(Draft.starter(), "home/loom-earlier/1-scarf.json")
}

test "looking, printing and starting a new file make no copy, and say nothing of one" {
  start_with(Draft.starter())
  expect run(slowly([each("lj", "\x13", " u"), "iq"])) == 0
  Env.arguments = ["--print", "scarf.json"]
  expect run([]) == 0
  Env.arguments = ["new.json"]
  expect run(slowly([" ", "dq"])) == 0
  expect io.list_names("home").is_empty() and Log.lines.is_empty()
}

test "if no copy can be made, the edit is saved as usual, and she's told on leaving" {
  start_with(Draft.starter())
  io.save("home/loom-earlier", "a plain file")
  if each(false, true) { Env.vars = Map() }
  expect run(slowly([" q"])) == 0 and first_saved_pick() == flipped
  expect Fs.files.size == 2 and Fs.files["home/loom-earlier"] == "a plain file"
  expect Log.lines is [line] and line.starts_with("loom: no earlier copy was kept: ")
}

test "a copy that couldn't be made at first is made on leaving" {
  start_with(Draft.starter())
  io.save("home/loom-earlier", "a plain file")
  exit_code = run(slowly([" ", "q"]), () => {
    expect not screen_after(1300ms).contains("Not saved") and first_saved_pick() == flipped
    io.remove("home/loom-earlier")
  })

  expect exit_code == 0 and Log.lines == [says_kept("1-scarf.json")]
  expect is_in_file(Draft.starter(), "home/loom-earlier/1-scarf.json")
}

test "an edit that's refused is rescued, what she opened is kept, and she's told in that order" {
  start_with(Draft.starter())
  expect run([(2s, " q")], () => replace_after(1s)) == 1 and is_file_theirs()
  expect rescued("1-scarf.json").grid.lines()[0] == flipped
  expect is_in_file(Draft.starter(), "home/loom-earlier/1-scarf.json")
  expect Log.lines == [
    "loom: can't save the drawing (something else has changed the file), "
      + "so it's in home/loom-rescued/1-scarf.json",
    says_kept("1-scarf.json"),
  ]
}

test "however she leaves, she can get back the drawing, colors and limits that she opened" (
  design: Design,
  leaving: Leaving,
  waits_for_save: Bool,
) {
  start_with(design.draft())
  leave_after(if waits_for_save { 1500ms } else { 200ms }, leaving)
  expect run(slowly([" +dc3"])) == if leaving is :q { 0 } else { 130 }
  expect is_in_file(design.draft(), "home/loom-earlier/1-scarf.json")
  expect Log.lines == [says_kept("1-scarf.json")]
}
