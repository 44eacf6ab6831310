import io
import sim
import sockets { FakeSignals }
import system { FakeDisk, FakeEnv, FakeLog, FakeStdin, FakeStdout }
import tasks
import unix { FakeTerminal }
import ./folder
import ./running { FewChanges, printed, saved_set, screen, start_with, while_it_runs }
import ./samples { small_pair }

with Env = FakeEnv { vars: Map(), arguments: ["study"] },
  Fs, Disk, FileInfo, FileControl = FakeDisk.new(),
  Log = FakeLog.new(),
  Signals = FakeSignals.new(),
  Stdin = FakeStdin { input: [], stays_open: true },
  Stdout, Console = FakeStdout.new(),
  Terminal = FakeTerminal.new()

const out_of_date = "EXPORT OUT OF DATE"

// Each step is some keys, a message that they bring, and whether the export is then out of date.
fn expect_session(steps: [(Str, Str, Bool)]) {
  for i, (typed, _, _) in steps { Stdin.after(500ms + 1s * i, typed) }
  while_it_runs(() => {
    for (_, message, is_stale) in steps {
      _ = tasks.sleep(1s)
      expect screen().contains("\n{message}") and screen().contains(out_of_date) == is_stale
    }
  })
}

fn is_export_stale(pairs: [Pair]) -> Bool {
  match (Fs.files.get("study/coordinates.csv"), Fs.files.get("study/report.txt")) {
    (none, none) => false
    (some(dots), some(words)) => dots != coordinates(pairs).bytes or words != report(pairs).bytes
    else => true
  }
}

type ExportedFile = missing | right | wrong

// Dot size is matched already, so asking for it changes the set but not the export. Asking for
// spacing changes only the report.
table Action | keys: Str {
  grow       | ">"
  shrink     | "<"
  ask_size   | "5m"
  ask_gaps   | "3m"
  add_empty  | "n0 0\r"
  delete     | "Dy"
  undo       | "u"
  export     | "e"
  bad_export | "e"
}

type Actions = List<(Action, FewChanges)> where it.size <= 6

test "an export is called out of date after b, until that's undone or exported" {
  expect_session([
    ("n8 16\r", "Pair 2", false),
    ("e", "Exported", false),
    ("b", "Balanced", true),
    ("\x1b[A", "Pair 2", true),
    ("u", "Undone", false),
    ("b", "Balanced", true),
  ])
  expect printed().contains("export is out of date")

  expect_session([("", "Arrows move", true), ("Den", "Pair 1", true), ("e", "Exported", false)])
  expect not printed().contains("out of date")
}

test "an export that can't be read is out of date, and doesn't stop the set from opening" {
  io.make_folders("study/coordinates.csv")
  expect_session([("", "Arrows move", true), ("e", "NOT EXPORTED", true)])
}

test "a report that's removed from outside is noticed at the end, and not on the screen" {
  start_with([small_pair()])
  Stdin.after(1s, "e")
  Stdin.after(3s, "\x1b[A")
  while_it_runs(() => {
    _ = tasks.sleep(2s)
    io.remove("study/report.txt")
    _ = tasks.sleep(2s)
    expect screen().contains("Cursor at 50.00, 47.50") and not screen().contains(out_of_date)
  })

  expect printed().contains("export is out of date")
}

test "an export is called out of date exactly when it is, whatever is found or done" (
  dots: ExportedFile,
  words: ExportedFile,
  actions: Actions,
) {
  sim.set_max_delay(0ms)  // So each look at the screen comes before the next key.
  start_with([small_pair()])
  folder.export("study", [small_pair()])
  for (name, state) in [("coordinates.csv", dots), ("report.txt", words)] {
    if state is :missing { io.remove("study/{name}") }
    if state is :wrong { io.save("study/{name}", [255]) }
  }

  for i, (action, _) in actions { Stdin.after(1100ms + 1s * i, action.keys) }
  while_it_runs(() => {
    _ = tasks.sleep(1s)
    expect screen().contains(out_of_date) == is_export_stale([small_pair()])
    for (action, changes) in actions {
      if action is :bad_export { Fs.failing_changes = [changes] }
      _ = tasks.sleep(300ms)
      shown = screen()
      Fs.failing_changes = []
      _ = tasks.sleep(700ms)
      expect shown.contains(out_of_date) == is_export_stale(saved_set())
    }
  })

  expect printed().contains("export is out of date") == is_export_stale(saved_set())
}
