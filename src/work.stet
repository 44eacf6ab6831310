// The editor together with its files: when the set is saved and exported, and what's said of that.
import io
import extra/term_ui as ui
import ./app { App }
import ./exported { Export }
import ./folder
import ./keys
import ./saved
import ./set_file { SetFile }
import ./view { FileWarnings }

const save_interval = 500ms

pub type Work { app: App, set_file: SetFile, last_export: Export }

pub fn Work.open(path: Path) -> Work {
  (pairs, bytes) = folder.load(path)
  app = App.new(pairs, Random.below(Int.max_value()))
  last_export = folder.read_export(path, app.set.pairs)
  Work { app, set_file: SetFile.new(pairs, bytes), last_export }
}

// This and `handle_file_events` run again after every key or timer.
pub fn Work.show(edit self) {
  @last_export.compare_with(@app.set.pairs)
  view.show(edit @app, @warnings())
}

fn Work.warnings(self) -> FileWarnings {
  FileWarnings {
    is_export_out_of_date: @last_export.is_out_of_date,
    save_problem: @set_file.problem(),
    latest_outside_copy: @set_file.outside_copies.last(),
  }
}

pub fn Work.handle_file_events(edit self, path: Path) {
  if ui.is_pressed(keys.export) { @export(path) }
  if not @is_saved() and ui.every("save", save_interval) { @save_or_warn(path) }

  // Searches hold up the timer, and a run of them can outlast the time that a signal leaves.
  ui.intercept_keys(event => {
    if event is :key(key, :plain) and keys.starts_search(key) { @save_or_warn(path) }
    false
  })
}

fn Work.export(edit self, path: Path) {
  // It's the whole set that's exported, and a failure is always a warning.
  claim before folder.export(to, pairs) { to == path and pairs == old @app.set.pairs }
  claim @app.notice.is_warning or folder.export returned _

  {
    folder.export(path, @app.set.pairs)
    @app.say("Exported coordinates.csv and report.txt to {path.display()}.")
  } catch e {
    @app.warn("NOT EXPORTED: {e}")
  }

  // One that failed may still have changed the files.
  @last_export = folder.read_export(path, @app.set.pairs)
}

fn Work.is_saved(self) -> Bool { @set_file.has_saved(@app.set.pairs) }

fn Work.save(edit self, path: Path) {
  // It's the whole of the open set that's saved.
  claim @app.set.pairs == old @app.set.pairs and @is_saved() == succeeds
  claim before SetFile.save(_, to, pairs) { to == path and pairs == old @app.set.pairs }
  claim if succeeds { SetFile.save returned _ }

  @set_file.save(path, @app.set.pairs)
}

// Editing goes on after a failed save. `warnings` has the reason until a later one succeeds.
fn Work.save_or_warn(edit self, path: Path) {
  @save(path) catch _ {}
}

// The last save. If it fails, the whole set is printed, so that it can still be kept.
pub fn Work.save_or_print(edit self, path: Path) {
  claim if succeeds { @is_saved() } else { Console.print called }
  claim before Console.print(text) { text == saved.encode(old @app.set.pairs) }

  @save(path) catch e {
    @print_warnings(path)
    Console.print(saved.encode(@app.set.pairs))
    fail e
  }

  @print_warnings(path)
}

// Repeats the warnings that still matter once the screen has closed.
fn Work.print_warnings(self, path: Path) {
  for name in @set_file.outside_copies {
    print_warning("set.json was changed from outside, and that version is kept as {name}")
  }

  if folder.read_export(path, @app.set.pairs).is_out_of_date {
    print_warning("the export is out of date, so open the set again and press e")
  }
}

// The terminal may have gone, which mustn't change how the program ends.
fn print_warning(text: Str) {
  io.write_stdout("balancer: {text}\n") catch _ {}
}
