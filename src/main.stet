// balancer FOLDER
//
// Edits the set of dot pictures in FOLDER, and saves it there as it changes.
import cli
import io
import screen_io { ScreenIo }
import system
import terminal
import extra/term_ui as ui
import ./app { App }
import ./exported { Export }
import ./folder
import ./saved
import ./set_file { SetFile }
import ./view { FileWarnings }

// Arranges pairs of dot pictures for number studies. FOLDER holds the set, and is made if it's new.
data Options { folder: cli.File }

Options is cli.Cli { folder as "FOLDER" }

// The set is never saved unless the folder has been locked, and what it held has been read.
claim before folder.save(_, _) { io.lock returned _ and folder.load returned _ }

claim never uses files except [
  files.read,
  io.make_folders,
  io.lock,
  folder.save,
  folder.keep_copy,
  folder.export,
]

// Nor is it saved without a look at what set.json holds now.
claim never uses folder.save except [SetFile.save]
claim never uses SetFile.save except [Work.save]

// How long the program has to finish after a signal such as SIGTERM.
const time_to_stop = 5s

const save_interval = 500ms

type Work { app: App, set_file: SetFile, last_export: Export }

type Failure { message: LogLine }

fn Work.warnings(self) -> FileWarnings {
  FileWarnings {
    is_export_out_of_date: @last_export.is_out_of_date,
    save_problem: @set_file.problem(),
    latest_outside_copy: @set_file.outside_copies.last(),
  }
}

fn Work.is_saved(self) -> Bool { @set_file.has_saved(@app.pairs) }

fn Work.save(edit self, path: Path) {
  // It's the whole of the open set that's saved.
  claim @app.pairs == old @app.pairs and @is_saved() == succeeds
  claim before SetFile.save(_, to, pairs) { to == path and pairs == old @app.pairs }
  claim if succeeds { SetFile.save returned _ }

  @set_file.save(path, @app.pairs)
}

// Editing goes on after a failed save. `warnings` has the reason until a later one succeeds.
fn Work.save_or_warn(edit self, path: Path) {
  @save(path) catch _ {}
}

fn Work.autosave(edit self, path: Path) {
  if not @is_saved() and ui.every("save", save_interval) { @save_or_warn(path) }

  // Searches hold up the timer, and a run of them can outlast `time_to_stop`.
  ui.intercept_keys(event => {
    if event is :key(:char('m' | 'b'), :plain) { @save_or_warn(path) }
    false
  })
}

// The last save. If it fails, the whole set is printed, so that it can still be kept.
fn Work.save_or_print(edit self, path: Path) {
  claim if succeeds { @is_saved() } else { Console.print called }
  claim before Console.print(text) { text == saved.encode(old @app.pairs) }

  @save(path) catch e {
    @print_warnings(path)
    Console.print(saved.encode(@app.pairs))
    fail Failure { message: "can't save, so keep the text above as set.json: {e}" }
  }

  @print_warnings(path)
}

// Repeats the warnings that still matter once the screen has closed.
fn Work.print_warnings(self, path: Path) {
  for name in @set_file.outside_copies {
    print_warning("set.json was changed from outside, and that version is kept as {name}")
  }

  if folder.read_export(path, @app.pairs).is_out_of_date {
    print_warning("the export is out of date, so open the set again and press e")
  }
}

// The terminal may have gone, which mustn't change how the program ends.
fn print_warning(text: Str) {
  io.write_stdout("balancer: {text}\n") catch _ {}
}

fn export(edit app: App, path: Path) {
  // It's the whole set that's exported, and a failure is always a warning.
  claim before folder.export(to, pairs) { to == path and pairs == old app.pairs }
  claim app.notice.is_warning or folder.export returned _

  folder.export(path, app.pairs) catch e { return app.warn("NOT EXPORTED: {e}") }
  app.say("Exported coordinates.csv and report.txt to {path.display()}.")
}

fn open(path: Path) -> Work {
  (pairs, bytes) = folder.load(path) catch e {
    reason: LogLine = match e {
      io.Error(problem) => "{problem}"
      saved.Unreadable(problem) => "{system.unquoted_line(problem.reason)}"
    }

    fail Failure { message: "can't read set.json: {reason}" }
  }

  app = App.new(pairs, Random.below(Int.max_value()))
  last_export = folder.read_export(path, app.pairs)
  Work { app, set_file: SetFile.new(pairs, bytes), last_export }
}

// Takes over the terminal, runs the view until it ends, and then puts the terminal back.
fn run_on_screen(edit work: Work, path: Path) -> ui.Ending {
  (ending, received) = terminal.full_screen(time_to_stop, screen => with ScreenIo = screen.io() {
    options = ui.Options { uses_mouse: false, uses_alt: false }
    ui.run(edit work, options, (edit draft, edit provider) => with ui.View = edit provider {
      draft.last_export.compare_with(draft.app.pairs)
      view.show(edit draft.app, draft.warnings())
      if ui.is_pressed(:char('e')) {
        export(edit draft.app, path)

        // One that failed may still have changed the files.
        draft.last_export = folder.read_export(path, draft.app.pairs)
      }

      draft.autosave(path)
    })
  }) catch e {
    fail Failure { message: "can't use the terminal: {e}" }
  }

  // If a signal stopped the program, it exits by that signal once main has returned.
  if received is some(signal) { Signals.exit_with_signal(signal) }
  ending
}

fn run(path: Path) -> ui.Ending {
  // Once the screen closes, the work is saved, or else printed.
  claim after run_on_screen(_, _) returned _ { Work.save_or_print called }

  io.make_folders(path) catch e { fail Failure { message: "can't make the folder: {e}" } }

  // Two copies would save over each other's work.
  _lock = io.lock("{path}/", 0s) catch e {
    if e.reason is :busy {
      fail Failure { message: "that folder is open in another window" }
    }

    fail Failure { message: "can't open the folder: {e}" }
  }

  var work = open(path)
  ending = run_on_screen(edit work, path)
  work.save_or_print(path)
  ending
}

fn main() -> u8 {
  options = cli.read<Options>("balancer") catch e { return cli.report(e) }
  ending = run(options.folder.path()) catch e { return io.report(1, "balancer: {e.message}") }
  match ending {
    :quit => 0
    :interrupted => 130  // as a shell reports Ctrl-C
  }
}
