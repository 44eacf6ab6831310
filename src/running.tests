// Helpers for tests that run the real main on a fake terminal and disk, in the folder "study". Time
// is simulated, so waiting takes no time. A `with` only covers its own file, so each has this one.
import io
import sockets { FakeSignals }
import system { FakeDisk, FakeEnv, FakeLog, FakeStdin, FakeStdout }
import tasks
import unix { FakeTerminal }
import extra/tui
import ./folder
import ./main { run_main }
import ./pair { Pair }
import ./saved

with Env = FakeEnv { vars: Map(), arguments: ["study"] },
  Fs, Disk, FileInfo, FileControl = FakeDisk.new(),
  Log = FakeLog.new(),
  Signals = FakeSignals.new(),
  Stdin = FakeStdin { input: [], stays_open: true },
  Stdout, Console = FakeStdout.new(),
  Terminal = FakeTerminal.new()

// How many changes the disk makes before one fails.
pub type FewChanges = Int where 0 <= it < 16

pub fn start_with(pairs: [Pair]) { start_with_text(saved.encode(pairs)) }

// Makes the folder, with this text as its set.json.
pub fn start_with_text(text: Str) {
  run_as_written()
  io.make_folders("study")
  io.save("study/set.json", text)
}

// Runs the program for 10 s, while `meanwhile` looks at its folder.
pub fn while_it_runs<E>(meanwhile: concurrent fn() fails E) {
  run_as_written()
  Stdin.after(10s, "q")
  (exit_code, _) = tasks.all(() => run_main(), () => meanwhile())
  expect exit_code == 0
}

pub fn saved_set() -> List<Pair> { folder.load("study").0 }

pub fn saved_counts() -> List<(Size, Size)> {
  saved_set().map(pair => (pair.left.count(), pair.right.count()))
}

// What the terminal shows now.
pub fn screen() -> Text {
  var pane = tui.Pane.new(80, 24, 0)
  _ = pane.push(Stdout.out)
  pane.frame(0).text()
}

// What has been printed since the screen last closed.
pub fn printed() -> Text {
  parts = Stdout.out.utf8_lossy().split_text("\x1b[?1049l").map(part => "{part}")
  parts.last() else panic("a split has a part")
}
