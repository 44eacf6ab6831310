import sim
import sockets { FakeSignals }
import system { FakeDisk, FakeEnv, FakeLog, FakeStdin, FakeStdout }
import tasks
import unix { FakeTerminal }
import ./coordinates { coordinates }
import ./main { run_main }
import ./pair { Pair }
import ./report { report }
import ./running { saved_counts, saved_set, start_with, while_it_runs }
import ./samples { row_of, small_pair }
import ./verdict

with Env = FakeEnv { vars: Map(), arguments: ["study"] },
  Fs, Disk, FileInfo, FileControl = FakeDisk.new(),
  Log = FakeLog.new(),
  Signals = FakeSignals.new(),
  Stdin = FakeStdin { input: [], stays_open: true },
  Stdout, Console = FakeStdout.new(),
  Terminal = FakeTerminal.new()

test "each edit is on the disk within a second, even one that's undone" {
  Stdin.after(1s, ".x")
  Stdin.after(3s, "u")
  while_it_runs(() => {
    _ = tasks.sleep(2s)
    expect saved_counts() == [(7, 16)]
    _ = tasks.sleep(2s)
    expect saved_counts() == [(8, 16)]
  })
}

test "a stream of edits doesn't put the save off" {
  Stdin.after(1s, "Dy f")
  for step in 1..=50 { Stdin.after(1s + 100ms * step, "+") }
  while_it_runs(() => {
    _ = tasks.sleep(3s)
    expect saved_counts() == [(1, 0)]
  })
}

test "any kind of edit is on the disk before a search starts" {
  sim.set_max_delay(0ms)  // So a save takes no time.
  start = [Pair { left: row_of(2, 300), right: row_of(3, 300) }]
  start_with(start)
  Stdin.after(
    1s,
    each(" ", ".x", ".+", ">", ".\r\x1b[A", "Dy", "n2 3\r", "m", "c") + each("4m", "b"),
  )
  while_it_runs(() => {
    _ = tasks.sleep(1001ms)
    expect saved_set() != start
  })
}

test "what's on the disk as b starts is the set before it, and the result follows" {
  sim.set_max_delay(0ms)
  Stdin.after(1s, "n16 8\rb")
  while_it_runs(() => {
    _ = tasks.sleep(1001ms)
    expect saved_counts() == [(8, 16), (16, 8)] and verdict.unbalanced_measures(saved_set()) != []
    _ = tasks.sleep(1s)
    expect verdict.unbalanced_measures(saved_set()) == []
  })
}

test "a balanced set is on the disk before the next search starts" {
  sim.set_max_delay(0ms)
  Stdin.after(1s, "n16 8\rbm")
  while_it_runs(() => {
    _ = tasks.sleep(1001ms)
    expect verdict.unbalanced_measures(saved_set()) == []
  })
}

test "a save that failed is tried again, with no key pressed" {
  io.make_folders("study")
  Fs.free_bytes = 0
  while_it_runs(() => {
    _ = tasks.sleep(2s)
    expect saved_counts() == [] and Stdout.out.contains("NOT SAVED")
    Fs.free_bytes = 1_000_000
    _ = tasks.sleep(1s)
    expect saved_counts() == [(8, 16)]
  })
}

test "the warning of a failed save goes once one succeeds" {
  run_as_written()
  var work = Work.open("study")
  work.save_or_warn("study")
  expect work.warnings().save_problem is not none

  io.make_folders("study")
  work.save_or_warn("study")
  expect work.warnings().save_problem is none
}

test "a save that fails at any point causes no copy, and repeats none" {
  start_with([small_pair()])
  var work = Work.open("study")
  is_replaced = each(true, false)
  if is_replaced { io.save("study/set.json", "theirs") }
  for _ in 0..2 {
    work.app.resize_all(1)
    Fs.failing_changes = [each(0..16)]
    work.save_or_warn("study")
  }

  Fs.failing_changes = []
  work.save("study")
  copies = io.list_names("study").filter(name => name.starts_with("set.outside-"))
  expect saved_set() == work.app.set.pairs and copies == work.set_file.outside_copies
  expect copies.map(name => io.read_text("study/{name}"))
    == if is_replaced { ["theirs"] } else { [] }
}

test "work that can't be saved is said to be, and printed at the end" {
  run_as_written()
  io.make_folders("study")
  Fs.free_bytes = 0
  Stdin.after(1s, "Dy ")
  Stdin.after(2s, "q")
  expect run_main() == 1 and Stdout.out.contains("NOT SAVED")
  expect Stdout.out.contains(`{"pairs":[{"left":[{"x":5000,"y":5000,"radius":300}],"right":[]`)
}

test "e exports the set as it is on the screen" {
  run_as_written()
  Stdin.after(1s, "e\tm")
  Stdin.after(2s, "n3 2\re")
  Stdin.after(3s, "q")
  expect run_main() == 0 and Stdout.out.contains("Exported")
  pairs = saved_set()
  expect pairs.size == 2 and pairs[0].status(:area) == :matched
  expect io.read_text("study/coordinates.csv") == coordinates(pairs)
  expect io.read_text("study/report.txt") == report(pairs)
}

test "an export that fails says so" {
  run_as_written()
  io.make_folders("study/coordinates.csv")
  Stdin.after(1s, "e")
  Stdin.after(2s, "q")
  expect run_main() == 0
    and Stdout.out.contains("NOT EXPORTED")
    and not io.exists("study/report.txt")
}
