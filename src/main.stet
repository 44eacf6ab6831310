// balancer FOLDER
//
// Edits the set of dot pictures in FOLDER, and saves it there as it changes.
import cli
import io
import screen_io { ScreenIo }
import system
import terminal
import extra/term_ui as ui
import ./folder
import ./saved
import ./set_file { SetFile }
import ./work { Work }

// Arranges pairs of dot pictures for number studies. FOLDER holds the set, and is made if it's new.
data Options { folder: cli.File }

Options is cli.Cli { folder as "FOLDER" }

// The set is never saved unless the folder has been locked, and what it held has been read.
claim before folder.save(_, _) { io.lock returned _ and folder.load returned _ }

claim never uses files except [
  files.read,
  io.make_folders,
  io.lock,
  folder.save,
  folder.keep_copy,
  folder.export,
]

// Nor is it saved without a look at what set.json holds now.
claim never uses folder.save except [SetFile.save]
claim never uses SetFile.save except [Work.save]

// How long the program has to finish after a signal such as SIGTERM.
const time_to_stop = 5s

type Failure { message: LogLine }

fn open(path: Path) -> Work {
  Work.open(path) catch e {
    reason: LogLine = match e {
      io.Error(problem) => "{problem}"
      saved.Unreadable(problem) => "{system.unquoted_line(problem.reason)}"
    }

    fail Failure { message: "can't read set.json: {reason}" }
  }
}

// Takes over the terminal, runs the view until it ends, and then puts the terminal back.
fn run_on_screen(edit work: Work, path: Path) -> ui.Ending {
  (ending, received) = terminal.full_screen(time_to_stop, screen => with ScreenIo = screen.io() {
    options = ui.Options { uses_mouse: false, uses_alt: false }
    ui.run(edit work, options, (edit draft, edit provider) => with ui.View = edit provider {
      draft.show()
      draft.handle_file_events(path)
    })
  }) catch e {
    fail Failure { message: "can't use the terminal: {e}" }
  }

  // If a signal stopped the program, it exits by that signal once main has returned.
  if received is some(signal) { Signals.exit_with_signal(signal) }
  ending
}

fn run(path: Path) -> ui.Ending {
  // Once the screen closes, the work is saved, or else printed.
  claim after run_on_screen(_, _) returned _ { Work.save_or_print called }

  io.make_folders(path) catch e { fail Failure { message: "can't make the folder: {e}" } }

  // Two copies would save over each other's work.
  _lock = io.lock("{path}/", 0s) catch e {
    if e.reason is :busy {
      fail Failure { message: "that folder is open in another window" }
    }

    fail Failure { message: "can't open the folder: {e}" }
  }

  var work = open(path)
  ending = run_on_screen(edit work, path)
  work.save_or_print(path) catch e {
    fail Failure { message: "can't save, so keep the text above as set.json: {e}" }
  }

  ending
}

fn main() -> u8 {
  options = cli.read<Options>("balancer") catch e { return cli.report(e) }
  ending = run(options.folder.path()) catch e { return io.report(1, "balancer: {e.message}") }
  match ending {
    :quit => 0
    :interrupted => 130  // as a shell reports Ctrl-C
  }
}
