// These tests run the real main on a fake terminal. Time is simulated, so waiting takes no time.
import sim
import sockets { FakeSignals }
import system { FakeDisk, FakeEnv, FakeLog, FakeStdin, FakeStdout }
import tasks
import unix { FakeTerminal }
import extra/tui
import ./pair { Pair }
import ./report { coordinates, report }
import ./samples { panel_of, row_of, small_pair }
import ./verdict

with Env = FakeEnv { vars: Map(), arguments: ["study"] },
  Fs, Disk, FileInfo, FileControl = FakeDisk.new(),
  Log = FakeLog.new(),
  Signals = FakeSignals.new(),
  Stdin = FakeStdin { input: [], stays_open: true },
  Stdout, Console = FakeStdout.new(),
  Terminal = FakeTerminal.new()

// How many changes the disk makes before one fails.
type FewChanges = Int where 0 <= it < 16

pub fn start_with(pairs: [Pair]) { start_with_text(saved.encode(pairs)) }

// Makes the folder, with this text as its set.json.
fn start_with_text(text: Str) {
  run_as_written()
  io.make_folders("study")
  io.save("study/set.json", text)
}

// Runs the program for 10 s, while `meanwhile` looks at its folder.
fn while_it_runs<E>(meanwhile: concurrent fn() fails E) {
  run_as_written()
  Stdin.after(10s, "q")
  (exit_code, _) = tasks.all(() => main(), () => meanwhile())
  expect exit_code == 0
}

pub fn saved_set() -> List<Pair> { folder.load("study").0 }

fn saved_counts() -> List<(Size, Size)> {
  saved_set().map(pair => (pair.left.count(), pair.right.count()))
}

// What the terminal shows now.
fn screen() -> Text {
  var pane = tui.Pane.new(80, 24, 0)
  _ = pane.push(Stdout.out)
  pane.frame(0).text()
}

// What has been printed since the screen last closed.
fn printed() -> Text {
  parts = Stdout.out.utf8_lossy().split_text("\x1b[?1049l").map(part => "{part}")
  parts.last() else panic("a split has a part")
}

test "q quits, and the terminal is put back" {
  // If the q were lost, the program would rightly keep running.
  run_as_written()
  Stdin.after(1s, "+")
  Stdin.after(2s, "q")
  expect main() == 0 and Terminal.mode is :normal
  expect Stdout.out.contains("16 dots")
}

test "Ctrl-C isn't a success" {
  run_as_written()
  Stdin.after(1s, "\x03")
  expect main() == 130
}

test "the terminal is put back after SIGTERM" {
  run_as_written()  // If the signal were lost, the program would rightly keep running.
  Signals.after(1s, :term)
  _ = main()
  expect Terminal.mode is :normal and Signals.exit_signal == :term
}

test "it says so if there's no terminal" {
  Terminal.attached = false
  expect main() == 1 and Log.lines.any(line => line.contains("can't use the terminal"))
}

test "a set is saved however the program ends, and opened again" {
  run_as_written()
  Stdin.after(1s, "n2 3\r")
  match each(0..3) {
    0 => Stdin.after(1100ms, "q")
    1 => Stdin.after(1100ms, "\x03")
    else => Signals.after(1100ms, :hup)
  }

  _ = main()
  expect saved_counts() == [(8, 16), (2, 3)]

  Stdin.after(1s, ".xq")
  expect main() == 0 and saved_counts() == [(7, 16), (2, 3)]
}

test "each edit is on the disk within a second, even one that's undone" {
  Stdin.after(1s, ".x")
  Stdin.after(3s, "u")
  while_it_runs(() => {
    _ = tasks.sleep(2s)
    expect saved_counts() == [(7, 16)]
    _ = tasks.sleep(2s)
    expect saved_counts() == [(8, 16)]
  })
}

test "a stream of edits doesn't put the save off" {
  Stdin.after(1s, "Dy f")
  for step in 1..=50 { Stdin.after(1s + 100ms * step, "+") }
  while_it_runs(() => {
    _ = tasks.sleep(3s)
    expect saved_counts() == [(1, 0)]
  })
}

test "any kind of edit is on the disk before a search starts" {
  sim.set_max_delay(0ms)  // So a save takes no time.
  start = [Pair { left: row_of(2, 300), right: row_of(3, 300) }]
  start_with(start)
  Stdin.after(
    1s,
    each(" ", ".x", ".+", ">", ".\r\x1b[A", "Dy", "n2 3\r", "m", "c") + each("4m", "b"),
  )
  while_it_runs(() => {
    _ = tasks.sleep(1001ms)
    expect saved_set() != start
  })
}

test "what's on the disk as b starts is the set before it, and the result follows" {
  sim.set_max_delay(0ms)
  Stdin.after(1s, "n16 8\rb")
  while_it_runs(() => {
    _ = tasks.sleep(1001ms)
    expect saved_counts() == [(8, 16), (16, 8)] and verdict.unbalanced(saved_set()) != []
    _ = tasks.sleep(1s)
    expect verdict.unbalanced(saved_set()) == []
  })
}

test "a balanced set is on the disk before the next search starts" {
  sim.set_max_delay(0ms)
  Stdin.after(1s, "n16 8\rbm")
  while_it_runs(() => {
    _ = tasks.sleep(1001ms)
    expect verdict.unbalanced(saved_set()) == []
  })
}

test "a save that failed is tried again, with no key pressed" {
  io.make_folders("study")
  Fs.free_bytes = 0
  while_it_runs(() => {
    _ = tasks.sleep(2s)
    expect saved_counts() == [] and Stdout.out.contains("NOT SAVED")
    Fs.free_bytes = 1_000_000
    _ = tasks.sleep(1s)
    expect saved_counts() == [(8, 16)]
  })
}

test "work that can't be saved is said to be, and printed at the end" {
  run_as_written()
  io.make_folders("study")
  Fs.free_bytes = 0
  Stdin.after(1s, "Dy ")
  Stdin.after(2s, "q")
  expect main() == 1 and Stdout.out.contains("NOT SAVED")
  expect Stdout.out.contains(`{"pairs":[{"left":[{"x":5000,"y":5000,"radius":300}],"right":[]`)
}

test "a file that can't be read is left alone" {
  start_with_text("shopping list")
  Stdin.after(1s, "q")
  expect main() == 1 and io.read_text("study/set.json") == "shopping list"
  expect Log.lines.any(line => line.contains("can't read set.json"))
}

test "a file that may not be read isn't taken for a missing one" {
  start_with([Pair.empty()])
  Fs.denied = ["study/set.json"]
  Stdin.after(1s, "q")
  expect main() == 1 and Log.lines.any(line => line.contains("can't read set.json"))
  Fs.denied = []
  expect saved_counts() == [(0, 0)]
}

test "e exports the set as it is on the screen" {
  run_as_written()
  Stdin.after(1s, "e\tm")
  Stdin.after(2s, "n3 2\re")
  Stdin.after(3s, "q")
  expect main() == 0 and Stdout.out.contains("Exported")
  pairs = saved_set()
  expect pairs.size == 2 and pairs[0].status(:area) == :matched
  expect io.read_text("study/coordinates.csv") == coordinates(pairs)
  expect io.read_text("study/report.txt") == report(pairs)
}

test "a centred picture is saved, and opened again" {
  start_with([Pair { ..Pair.empty(), left: panel_of([(3000, 5000, 1000), (6000, 5000, 100)]) }])
  Stdin.after(1s, "cq")
  expect main() == 0

  Stdin.after(1s, "eq")
  expect main() == 0
  expect io.read_text("study/coordinates.csv").lines()[1..]
    == ["1,left,1,35.00,50.00,10.00", "1,left,2,65.00,50.00,1.00"]
}

test "an export that fails says so" {
  run_as_written()
  io.make_folders("study/coordinates.csv")
  Stdin.after(1s, "e")
  Stdin.after(2s, "q")
  expect main() == 0 and Stdout.out.contains("NOT EXPORTED") and not io.exists("study/report.txt")
}

test "a second copy is kept out of the folder" {
  run_as_written()
  io.make_folders("study")
  _first = io.lock("study/")
  expect main() == 1 and Log.lines.any(line => line.contains("open in another window"))
  expect not io.exists("study/set.json")
}

test "the folder stays locked for as long as the program runs" {
  Stdin.after(9s, "q")  // If the second copy got in, it would need a q of its own.
  while_it_runs(() => {
    _ = tasks.sleep(5s)
    expect main() == 1 and Log.lines.any(line => line.contains("open in another window"))
  })
}

test "each set.json that's put in place of the open one is kept, and named" {
  start_with([small_pair()])
  five = saved.encode(List.filled(5, small_pair()))
  Stdin.after(2s, "c")
  while_it_runs(() => {
    _ = tasks.sleep(1s)
    io.save("study/set.json", five)
    _ = tasks.sleep(2s)
    expect screen().contains("set.outside-1.json") and screen().contains("Centred the picture.")
    io.save("study/set.json", "not a set")
  })

  expect io.read_text("study/set.outside-1.json") == five
  expect io.read_text("study/set.outside-2.json") == "not a set"
  expect printed().contains("set.outside-1.json") and printed().contains("set.outside-2.json")
  left = panel_of([(4000, 4000, 300), (6000, 4000, 300), (5000, 7000, 300)])
  expect saved_set() == [Pair { ..small_pair(), left }]
}

test "a set.json that's removed is written again at the end, without an edit" {
  start_with([small_pair()])
  while_it_runs(() => {
    _ = tasks.sleep(1s)
    io.remove("study/set.json")
  })

  expect io.list_names("study") == ["set.json"] and saved_set() == [small_pair()]
}

test "the warning of a copy outlasts a search's message and later keys" {
  start_with([small_pair()])
  Stdin.after(2s, "cm\x1b[A")
  while_it_runs(() => {
    _ = tasks.sleep(1s)
    io.save("study/set.json", "")
    _ = tasks.sleep(5s)
    expect screen().contains("set.outside-1.json") and screen().contains("Cursor at")
  })
}

test "an earlier version that's put back is kept, and so are the copies from before" {
  start_with([small_pair()])
  first = io.read("study/set.json")
  io.save("study/set.outside-1.json", "from last week")
  io.make_folders("study/set.outside-2.json")
  Stdin.after(1s, "c")
  while_it_runs(() => {
    _ = tasks.sleep(3s)
    io.save("study/set.json", first)
  })

  expect io.read_text("study/set.outside-1.json") == "from last week"
  expect io.read("study/set.outside-3.json") == first
}

test "a set.json in another layout is left as it is until an edit, and never copied" {
  spaced = saved.encode([small_pair()]).replace(",", ", ")
  start_with_text(spaced)
  Stdin.after(1s, "q")
  expect main() == 0 and io.read_text("study/set.json") == spaced
  Stdin.after(1s, "cq")
  expect main() == 0 and io.list_names("study") == ["set.json"]
}

test "if the copy can't be kept, the file is left alone and the save has failed" {
  start_with([small_pair()])
  theirs = "x".repeat(100_000)
  is_full = each(true, false)
  Stdin.after(2s, "c")
  Stdin.after(4s, "q")
  (exit_code, _) = tasks.all(
    () => main(),
    () => {
      _ = tasks.sleep(1s)
      io.save("study/set.json", theirs)

      // There's room for the open set, but not for the copy.
      if is_full { Fs.free_bytes = 50_000 } else { Fs.denied = ["study/set.json"] }
      _ = tasks.sleep(2s)
      expect screen().contains("NOT SAVED") and not screen().contains("kept as")
    },
  )

  Fs.denied = []
  expect exit_code == 1 and printed().contains(`{"pairs":[{"left":[{"x":4000,"y":4000,`)
  expect io.list_names("study") == ["set.json"] and io.read_text("study/set.json") == theirs
}

test "a change from outside is kept and named however the program ends" {
  start_with([small_pair()])
  if each(true, false) { Stdin.after(2s, "\x03") } else { Signals.after(2s, :term) }
  _ = tasks.all(
    () => main(),
    () => {
      _ = tasks.sleep(1s)
      io.save("study/set.json", "theirs")
    },
  )

  expect io.read_text("study/set.outside-1.json") == "theirs" and saved_set() == [small_pair()]
  expect printed().contains("set.outside-1.json")
}

type Happening =
  | edit_set
  | put_set
  | put_other_bytes
  | remove_file
  | fill_disk
  | free_disk
  | fail_after(FewChanges)

type Happenings = List<Happening> where it.size <= 8

// Returns what was put in set.json, and whether each was then left for the program to replace.
fn act_out(happenings: [Happening]) -> List<(List<u8>, Bool)> {
  var put = List<(List<u8>, Bool)>()
  for i, happening in happenings {
    _ = tasks.sleep(700ms)
    if happening is :put_set | :put_other_bytes | :remove_file {
      for edit earlier in put {
        if Fs.files.get("study/set.json") is some(held) and held == earlier.0 { earlier.1 = false }
      }
    }

    match happening {
      :edit_set => {}  // Its key was scheduled before the program began to wait for one.
      :put_set | :put_other_bytes => {
        body: List<u8> = if happening is :put_set {
          saved.encode([small_pair()]).into_bytes()
        } else {
          [255]
        }

        bytes = concat([body, " ".repeat(i)])
        Fs.write_file("study/set.json", bytes)
        put.push((bytes, true))
      }
      :remove_file => {
        Fs.failing_changes = []
        io.remove("study/set.json")
      }
      :fill_disk => Fs.free_bytes = 0
      :free_disk => Fs.free_bytes = 1_000_000
      :fail_after(changes) => Fs.failing_changes = [changes]
    }
  }

  _ = tasks.sleep(700ms)
  Fs.free_bytes = 1_000_000
  Fs.failing_changes = []
  put
}

test "whatever happens to set.json, just what came from outside is kept, and the set is saved" (
  happenings: Happenings,
) {
  start_with([Pair { ..Pair.empty(), left: row_of(1, 100) }])
  for i, happening in happenings {
    if happening is :edit_set { Stdin.after(700ms * (i + 1), ">") }
  }

  Stdin.after(10s, "q")
  (put, exit_code) = tasks.all(() => act_out(happenings), () => main())
  radius = 100 + 25 * happenings.count(happening => happening is :edit_set)
  expect exit_code == 0
  expect saved_set() == [Pair { ..Pair.empty(), left: row_of(1, radius) }]

  names = io.list_names("study").filter(name => name.starts_with("set.outside-"))
  copies = names.map(name => io.read("study/{name}"))
  expect copies
    == put.filter(((bytes, was_left)) => was_left or copies.has(bytes)).map(kept => kept.0)
  expect names.all(name => printed().contains(name))
}

test "Left arrows that arrive in two parts delete nothing" {
  pairs = [1, 2, 3].map(count => Pair { left: row_of(count, 300), right: row_of(4, 300) })
  start_with(pairs)
  for i in 1..=5 {
    Stdin.after(1s * i, "\x1b")
    Stdin.after(1s * i + 60ms, "[D")
  }

  Stdin.after(6s, "\x1b")
  Stdin.after(7s, "q")
  expect main() == 0 and saved_set() == pairs
}

const out_of_date = "EXPORT OUT OF DATE"

// Each step is some keys, a message that they bring, and whether the export is then out of date.
fn expect_session(steps: [(Str, Str, Bool)]) {
  for i, (typed, _, _) in steps { Stdin.after(500ms + 1s * i, typed) }
  while_it_runs(() => {
    for (_, message, is_stale) in steps {
      _ = tasks.sleep(1s)
      expect screen().contains("\n{message}") and screen().contains(out_of_date) == is_stale
    }
  })
}

test "an export is called out of date after b, until that's undone or exported" {
  expect_session([
    ("n8 16\r", "Pair 2", false),
    ("e", "Exported", false),
    ("b", "Balanced", true),
    ("\x1b[A", "Pair 2", true),
    ("u", "Undone", false),
    ("b", "Balanced", true),
  ])
  expect printed().contains("export is out of date")

  expect_session([("", "Arrows move", true), ("Den", "Pair 1", true), ("e", "Exported", false)])
  expect not printed().contains("out of date")
}

test "an export that can't be read is out of date, and doesn't stop the set from opening" {
  io.make_folders("study/coordinates.csv")
  expect_session([("", "Arrows move", true), ("e", "NOT EXPORTED", true)])
}

fn is_export_stale(pairs: [Pair]) -> Bool {
  match (Fs.files.get("study/coordinates.csv"), Fs.files.get("study/report.txt")) {
    (none, none) => false
    (some(dots), some(words)) => dots != coordinates(pairs).bytes or words != report(pairs).bytes
    else => true
  }
}

type ExportedFile = missing | right | wrong

// Dot size is matched already, so asking for it changes the set but not the export. Asking for
// spacing changes only the report.
table Action | keys: Str {
  grow       | ">"
  shrink     | "<"
  ask_size   | "5m"
  ask_gaps   | "3m"
  add_empty  | "n0 0\r"
  delete     | "Dy"
  undo       | "u"
  export     | "e"
  bad_export | "e"
}

type Actions = List<(Action, FewChanges)> where it.size <= 6

test "an export is called out of date exactly when it is, whatever is found or done" (
  dots: ExportedFile,
  words: ExportedFile,
  actions: Actions,
) {
  sim.set_max_delay(0ms)  // So each look at the screen comes before the next key.
  start_with([small_pair()])
  folder.export("study", [small_pair()])
  for (name, state) in [("coordinates.csv", dots), ("report.txt", words)] {
    if state is :missing { io.remove("study/{name}") }
    if state is :wrong { io.save("study/{name}", [255]) }
  }

  for i, (action, _) in actions { Stdin.after(1100ms + 1s * i, action.keys) }
  while_it_runs(() => {
    _ = tasks.sleep(1s)
    expect screen().contains(out_of_date) == is_export_stale([small_pair()])
    for (action, changes) in actions {
      if action is :bad_export { Fs.failing_changes = [changes] }
      _ = tasks.sleep(300ms)
      shown = screen()
      Fs.failing_changes = []
      _ = tasks.sleep(700ms)
      expect shown.contains(out_of_date) == is_export_stale(saved_set())
    }
  })

  expect printed().contains("export is out of date") == is_export_stale(saved_set())
}

test "the lock, the picked measure and the undo history aren't saved" {
  start_with([small_pair()])
  Stdin.after(1s, "3lcq")
  expect main() == 0 and saved_set() != [small_pair()]

  Stdin.after(1s, "u")
  while_it_runs(() => {
    _ = tasks.sleep(2s)
    expect screen().contains("▶1 total area") and screen().contains("There's nothing to undo.")

    // The only "lock" is in the row of keys.
    expect screen().count("lock") == 1 and screen().contains("l lock")
  })
}

test "a set.json with no pairs opens as a new set, and isn't copied" {
  start_with_text(`{"pairs": []}`)
  while_it_runs(() => {
    _ = tasks.sleep(1s)
    expect screen().contains("left: 8 dots") and screen().contains("right: 16 dots")
  })

  expect saved_counts() == [(8, 16)] and io.list_names("study") == ["set.json"]
}

test "a report that's removed from outside is noticed at the end, and not on the screen" {
  start_with([small_pair()])
  Stdin.after(1s, "e")
  Stdin.after(3s, "\x1b[A")
  while_it_runs(() => {
    _ = tasks.sleep(2s)
    io.remove("study/report.txt")
    _ = tasks.sleep(2s)
    expect screen().contains("Cursor at 50.00, 47.50") and not screen().contains(out_of_date)
  })

  expect printed().contains("export is out of date")
}
