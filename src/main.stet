// loom [--print] FILE
//
// Draws a weave, and works out how to set a loom up for it. FILE is saved as the drawing changes.
import cli
import io
import screen_io { ScreenIo }
import sockets
import system
import terminal
import extra/term_ui as ui
import extra/tui
import ./app { App }
import ./backups { Backups, EarlierCopy }
import ./draft { Draft, Study }
import ./draft_file { DraftFile, Fate }
import ./draft_json
import ./sheet
import ./view { View }
import ./wording

// Draws a weave, and works out how to set a loom up for it. The drawing is kept in FILE.
data Options {
  file: cli.File,
  print: Bool,  // print the threading and pedaling instructions, and stop
}

Options is cli.Cli { file as "FILE" }

// How long the program has to finish after a signal such as SIGTERM. It's generous, because
// the keys that were typed ahead come before the last save, and on a large drawing they're slow.
const time_to_stop = 10m

const save_interval = 1s

type Session { view: View, file: DraftFile }

fn Session.draft(self) -> read Draft { @view.app.draft() }

fn Session.show(edit self) {
  if @file.trouble is some(trouble) {
    for text in wording.file_warnings(trouble, @file.backups.rescue_folder) { view.warning(text) }
  }

  @view.show()
  if ui.every("save", save_interval) { @file.catch_up(@draft()) }
  ui.intercept_keys(event => @handle_saving_key(event))
}

// These work even in a dialog. Returns whether the key is used up.
fn Session.handle_saving_key(edit self, event: tui.Event) -> Bool {
  match event {
    :key(:char('s'), :ctrl) => {
      @file.save_now(@draft())
      true
    }
    :key(:char('z'), :ctrl) => {
      // The key goes on to suspend the program, and the autosave with it.
      @file.catch_up(@draft())
      false
    }
    else => false
  }
}

// Takes over the terminal, runs the view until it ends, and then puts the terminal back.
fn run_on_screen(edit session: Session) -> ui.Ending {
  // Alt isn't used, so Esc and a quick second key are two keys.
  options = ui.Options { uses_alt: false, uses_mouse: false }
  (ending, received) = terminal.full_screen(time_to_stop, screen => with ScreenIo = screen.io() {
    session.view.color_support = ScreenIo.palette()
    ui.run(edit session, options, (edit current, edit provider) => with ui.View = edit provider {
      current.show()
    })
  })

  // If a signal stopped the program, it exits by that signal once main has returned.
  if received is some(signal) { Signals.exit_with_signal(signal) }
  ending
}

fn edit_draft(path: Path) -> u8 {
  file = DraftFile.open(path, Backups.in_home_folder(path)) catch e {
    return io.report(1, "loom: can't open the file: {e}")
  }

  var session = Session { view: View { app: App.new(file.draft()) }, file }

  // The screen still gets these. After it, a second Ctrl-C or a terminal that's closed just after q
  // mustn't cut the last save short.
  sockets.ignore_signals([:int, :term, :hup, :quit], () => run_and_save(edit session))
}

fn run_and_save(edit session: Session) -> u8 {
  exit_code: u8 = match run_on_screen(edit session) {
    :quit => 0
    :interrupted => 130  // as a shell reports Ctrl-C
  } catch e {
    io.report(1, "loom: can't use the terminal: {e}")
  }

  // The work is saved however the session ended.
  (fate, earlier) = session.file.close(session.draft())
  report_fate(fate, session.draft())
  report_earlier(earlier)
  if fate is :safe { exit_code } else { 1 }
}

fn report_fate(fate: Fate, draft: Draft) {
  match fate {
    :safe => {}
    :rescued(error, path) => Log.line("loom: can't save the drawing ({error}), so it's in {path}")
    :stranded(error, rescue_error) => {
      if rescue_error is some(e) { Log.line("loom: can't make a rescue file: {e}") }
      Console.print(draft_json.encode(draft))
      Log.line("loom: can't save the drawing, so it's printed above: {error}")
    }
  }
}

fn report_earlier(earlier: EarlierCopy) {
  match earlier {
    :not_needed => {}
    :kept(path) => Log.line("loom: the drawing as you opened it is in {path}")
    :not_kept(reason) => Log.line("loom: no earlier copy was kept: {system.unquoted_line(reason)}")
  }
}

fn print_sheet(path: Path) -> u8 {
  draft = draft_file.load(path) catch e { return io.report(1, "loom: can't open the file: {e}") }

  for line in sheet.lines(Study.new(draft)) { Console.print(line) }
  0
}

fn main() -> u8 {
  options = cli.read<Options>("loom") catch e { return cli.report(e) }
  path = options.file.path()
  if options.print { print_sheet(path) } else { edit_draft(path) }
}
