// What main does, and warns of, when a save fails or something else changes the file.
import io
import ./backups { Backups }
import ./draft { Draft }
import ./draft_file { DraftFile }
import ./main {
  Leaving, Typing, first_saved_pick, flip_and_quit_later, flipped, is_in_file, leave_after, run,
  screen_after, slowly, start_with, wait,
}
import ./other_writer { Meddling, Turn, is_file_theirs, keys_of, meddle, replace_after }
import ./samples { drawn }
import ./screen { screen_keys, type_into }

with main

const out_of_date = "Something else has changed the file. Open it again to see the change."

fn lowered_twill() -> Draft { type_into(Draft.starter(), "d").app.draft() }

fn lower_in_a_second_window() {
  wait(500ms)
  var second = DraftFile.open("scarf.json", Backups.new("scarf.json", none, none))
  second.catch_up(lowered_twill())
  expect second.trouble is none
}

test "each edit is in the file within a second, and so is its undoing" {
  // The last edit leaves the list of keys open.
  keys: Typing = [
    (100ms, " "),
    (1100ms, "l "),
    (2100ms, "u"),
    (3100ms, "u"),
    (4100ms, "U?"),
    (10s, "?q"),
  ]
  exit_code = run(keys, () => {
    wait(50ms)
    for pick in [flipped, "....##..##..", flipped, "##..##..##..", flipped] {
      wait(1s)
      expect first_saved_pick() == pick
    }
  })

  expect exit_code == 0 and not Stdout.out.contains("Not saved")
}

test "the warning stays while the disk is full, and goes once the drawing is saved" {
  Fs.free_bytes = 0

  // With room again, either the next autosave does it, or Ctrl-S does it sooner.
  (keys, time) = each(("l", 1s), ("\x13", 200ms))
  exit_code = run([(100ms, " "), (3600ms, keys), (10s, "q")], () => {
    expect screen_after(3500ms).contains("Not saved")
    Fs.free_bytes = 1_000_000
    expect not screen_after(time).contains("Not saved") and first_saved_pick() == flipped
  })

  expect exit_code == 0
}

test "the warning says what's wrong, even after a long path" {
  Env.arguments = ["weaving/projects/winter/herringbone-scarf.json"]
  _ = run(flip_and_quit_later, () => {
    expect screen_after(1500ms).words().list().join(" ").contains("no such file or folder")
  })
}

test "a Ctrl-S that fails isn't forgotten, though nothing was edited" {
  Fs.free_bytes = 10
  expect run(slowly([each("\x13q", "\x13"), "q"])) == 1 and Stdout.out.contains(`"##..##..##.."`)
}

test "changes that something else made aren't written over" {
  expect run([(2s, " q")], () => replace_after(1s)) == 1 and is_file_theirs()
}

test "a Ctrl-S that's pressed out of habit, before any warning, spares another's changes" {
  (keys, exit_code) = each((" \x13q", 1), ("\x13q", 0), (" \x13\x13q", 1))
  expect run([(2s, keys)], () => replace_after(1s)) == exit_code and is_file_theirs()
}

test "after the warning, Ctrl-S does write over them" {
  // The first q may only close the list of keys.
  keys: Typing = [(2s, " " + each("", "?", "i")), (3500ms, "\x13qq")]
  expect run(keys, () => replace_after(1s)) == 0 and first_saved_pick() == flipped
}

test "a Ctrl-S that's refused isn't forgotten, though the edit is undone" {
  Fs.free_bytes = 10

  // It's refused before the warning, and meets the full disk after it.
  keys: Typing = [(2s, each(" \x13uq", " \x13u")), (3500ms, "\x13q")]
  expect run(keys, () => replace_after(1s)) == 1 and is_file_theirs()
  expect Stdout.out.contains(`"##..##..##.."`)
}

test "another's file is written over just by a Ctrl-S that answers the warning on the screen" (
  turns: [Turn; 8],
) {
  // Each turn takes 400 ms. No autosave falls between the look at the screen and the key.
  var is_theirs = false
  _ = run(
    keys_of(turns, from: 300ms) + [(3500ms, "q")],
    () => for turn in turns {
      is_warned = screen_after(250ms).contains("(Ctrl-S to overwrite): something else has changed")
      meddle(turn.meddling)
      if turn.meddling is not :leaves_alone { is_theirs = turn.meddling is :replaces }
      if turn.stroke is :ctrl_s and is_warned { is_theirs = false }

      wait(150ms)
      expect is_file_theirs() == is_theirs
    },
  )

  expect is_file_theirs() == is_theirs
}

test "just looking at a file that something else changes is no failure" {
  expect run([(2s, "q")], () => replace_after(1s)) == 0 and is_file_theirs()
}

test "a window says that its tie-up is out of date, and leaves the file to the other" {
  start_with(Draft.starter())
  exit_code = run(slowly(["i", "l", "l", "q"]), () => {
    lower_in_a_second_window()
    screen = screen_after(2s)
    expect screen.contains(out_of_date) and screen.contains("Pedal 1 raises")
  })

  expect exit_code == 0 and is_in_file(lowered_twill(), "scarf.json")
  expect io.list_names("home").is_empty()
}

test "once she edits an out-of-date drawing, the warning is that it isn't saved" {
  start_with(Draft.starter())
  exit_code = run(slowly(["i", "l", "\x1b ", "q"]), () => {
    lower_in_a_second_window()
    (before, after) = (screen_after(2s), screen_after(2s))
    expect before.contains(out_of_date) and not after.contains(out_of_date)
    expect after.contains("Not saved (Ctrl-S to overwrite): something else has changed the file")
  })

  expect exit_code == 1 and is_in_file(lowered_twill(), "scarf.json")
}

test "a file that Ctrl-S lays out afresh can be put back, and is then copied byte for byte" {
  by_hand = `{"drawing":["#.",".#"],"warp":["gold","gold"],"weft":["moss","moss"],"limits":{}}`
  start_with(Draft.starter())
  io.save("scarf.json", by_hand)
  exit_code = run(slowly(["\x13", "lh", " q"]), () => {
    wait(500ms)
    for limit in ["shafts", "pedals", "longest_float", "feet", "shed"] {
      expect io.read("scarf.json").contains("\n    \"{limit}\": ")
    }

    expect io.list_names("home").is_empty()
    io.save("scarf.json", by_hand)
    expect not screen_after(2s).contains("changed the file") and io.read("scarf.json") == by_hand
  })

  expect exit_code == 0 and draft_file.load("scarf.json").grid == drawn(".. .#")
  expect io.read("home/loom-earlier/1-scarf.json") == by_hand
}

test "every warning that a merge can have fits the screen at once" {
  start_with(type_into(Draft.new(drawn("#.. .#.")), "df[[[[[").app.draft())
  _ = run(slowly(["m", "q"]), () => {
    replace_after(500ms)
    screen = screen_after(1s)
    expect screen.contains(out_of_date)
    expect screen.contains("Would never be woven in: 1 end, 1 pick.")
    expect screen.contains("Pedals lower the shafts.") and screen.contains("even with two feet.")
    expect not screen.contains("…")
  })
}

test "an unedited window warns just while the file is another's, and never writes over it" (
  steps: [(Meddling, Bool); 4],
  mode: u8,
  is_new: Bool,
  leaving: Leaving,
) {
  start_with(Draft.starter())
  if is_new { io.remove("scarf.json") }
  opened: List<u8>? = Fs.files.get("scarf.json")
  choices = ["l"] + screen_keys
  first_key = choices[mode % choices.size]
  var keys = slowly([first_key])
  for at, (_, presses_ctrl_s) in steps {
    if presses_ctrl_s { keys.push((700ms + 2s * at, "\x13")) }
  }

  if first_key == "?" { keys.push((8600ms, "?")) }
  leave_after(8700ms, leaving)
  var at_last = copy Fs.files
  exit_code = run(keys, () => {
    wait(500ms)
    for at, (meddling, _) in steps {
      meddle(meddling, opened: opened)
      (files, is_theirs) = (copy Fs.files, is_file_theirs())
      screen = screen_after(2s)
      expect screen.contains(out_of_date) == is_theirs
      expect not screen.contains("Not saved") and not screen.contains("…")
      has_asked_to_save = steps[..at + 1].any(step => step.1)
      if is_theirs or not has_asked_to_save { expect Fs.files == files }
    }

    at_last = Fs.files
  })

  expect exit_code == if leaving is :q { 0 } else { 130 }
  expect Fs.files == at_last and io.list_names("home").is_empty()
}
