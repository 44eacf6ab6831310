// How the program starts and ends, and what it has when it's opened again.
import sockets { FakeSignals }
import system { FakeDisk, FakeEnv, FakeLog, FakeStdin, FakeStdout }
import tasks
import unix { FakeTerminal }
import ./centre { centred }
import ./pair { Pair }
import ./running { saved_counts, saved_set, screen, start_with, start_with_text, while_it_runs }
import ./samples { panel_of, row_of, small_pair }
import ./typing { left, right, up }

with Env = FakeEnv { vars: Map(), arguments: ["study"] },
  Fs, Disk, FileInfo, FileControl = FakeDisk.new(),
  Log = FakeLog.new(),
  Signals = FakeSignals.new(),
  Stdin = FakeStdin { input: [], stays_open: true },
  Stdout, Console = FakeStdout.new(),
  Terminal = FakeTerminal.new()

// Other modules' tests can't call main themselves, since it's private.
pub fn run_main() -> u8 { main() }

test "q quits, and the terminal is put back" {
  // If the q were lost, the program would rightly keep running.
  run_as_written()
  Stdin.after(1s, "+")
  Stdin.after(2s, "q")
  expect main() == 0 and Terminal.mode is :normal
  expect Stdout.out.contains("16 dots")
}

test "Ctrl-C isn't a success" {
  run_as_written()
  Stdin.after(1s, "\x03")
  expect main() == 130
}

test "the terminal is put back after SIGTERM" {
  run_as_written()  // If the signal were lost, the program would rightly keep running.
  Signals.after(1s, :term)
  _ = main()
  expect Terminal.mode is :normal and Signals.exit_signal == :term
}

test "it says so if there's no terminal" {
  Terminal.attached = false
  expect main() == 1 and Log.lines.any(line => line.contains("can't use the terminal"))
}

test "a set is saved however the program ends, and opened again" {
  run_as_written()
  Stdin.after(1s, "n2 3\r")
  match each(0..3) {
    0 => Stdin.after(1100ms, "q")
    1 => Stdin.after(1100ms, "\x03")
    else => Signals.after(1100ms, :hup)
  }

  _ = main()
  expect saved_counts() == [(8, 16), (2, 3)]

  Stdin.after(1s, ".xq")
  expect main() == 0 and saved_counts() == [(7, 16), (2, 3)]
}

test "a file that can't be read is left alone" {
  start_with_text("shopping list")
  Stdin.after(1s, "q")
  expect main() == 1 and io.read_text("study/set.json") == "shopping list"
  expect Log.lines.any(line => line.contains("can't read set.json"))
}

test "a file that may not be read isn't taken for a missing one" {
  start_with([Pair.empty()])
  Fs.denied = ["study/set.json"]
  Stdin.after(1s, "q")
  expect main() == 1 and Log.lines.any(line => line.contains("can't read set.json"))
  Fs.denied = []
  expect saved_counts() == [(0, 0)]
}

test "a centred picture is saved, and opened again" {
  start_with([Pair { ..Pair.empty(), left: panel_of([(3000, 5000, 1000), (6000, 5000, 100)]) }])
  Stdin.after(1s, "cq")
  expect main() == 0

  Stdin.after(1s, "eq")
  expect main() == 0
  expect io.read_text("study/coordinates.csv").lines()[1..]
    == ["1,left,1,35.00,50.00,10.00", "1,left,2,65.00,50.00,1.00"]
}

test "a second copy is kept out of the folder" {
  run_as_written()
  io.make_folders("study")
  _first = io.lock("study/")
  expect main() == 1 and Log.lines.any(line => line.contains("open in another window"))
  expect not io.exists("study/set.json")
}

test "the folder stays locked for as long as the program runs" {
  Stdin.after(9s, "q")  // If the second copy got in, it would need a q of its own.
  while_it_runs(() => {
    _ = tasks.sleep(5s)
    expect main() == 1 and Log.lines.any(line => line.contains("open in another window"))
  })
}

test "Left arrows that arrive in two parts delete nothing" {
  pairs = [1, 2, 3].map(count => Pair { left: row_of(count, 300), right: row_of(4, 300) })
  start_with(pairs)
  for i in 1..=5 {
    Stdin.after(1s * i, "\x1b")
    Stdin.after(1s * i + 60ms, "[D")
  }

  Stdin.after(6s, "\x1b")
  Stdin.after(7s, "q")
  expect main() == 0 and saved_set() == pairs
}

test "the lock, the picked measure and the undo history aren't saved" {
  start_with([small_pair()])
  Stdin.after(1s, "3lcq")
  expect main() == 0 and saved_set() != [small_pair()]

  Stdin.after(1s, "u")
  while_it_runs(() => {
    _ = tasks.sleep(2s)
    expect screen().contains("▶1 total area") and screen().contains("There's nothing to undo.")

    // The only "lock" is in the row of keys.
    expect screen().count("lock") == 1 and screen().contains("l lock")
  })
}

test "a set.json with no pairs opens as a new set, and isn't copied" {
  start_with_text(`{"pairs": []}`)
  while_it_runs(() => {
    _ = tasks.sleep(1s)
    expect screen().contains("left: 8 dots") and screen().contains("right: 16 dots")
  })

  expect saved_counts() == [(8, 16)] and io.list_names("study") == ["set.json"]
}

test "README.md's example runs as shown" {
  steps: List<(Text, Str)> = [
    ("Dy", "Deleted the pair."),
    (" {right.repeat(4)} ", "left: 2 dots"),
    ("\t {up.repeat(4)} {left.repeat(4)} ", "right: 3 dots"),
    ("n0 0\r {right.repeat(4)} \t {up.repeat(4)} {left.repeat(4)} ", "FLAG: higher"),
    ("b", "Balanced on all five measures."),
    ("c\tc]c\tc", "Centred the picture."),
    ("e", "Exported"),
  ]

  for i, (typed, _) in steps { Stdin.after(500ms + 1s * i, typed) }
  while_it_runs(() => {
    for (_, message) in steps {
      _ = tasks.sleep(1s)
      expect screen().contains(message)
    }
  })

  expect saved_counts() == [(2, 3), (3, 2)]
  for pair in saved_set() {
    expect centred(pair.left) == pair.left and centred(pair.right) == pair.right
  }

  expect io.read_text("study/report.txt").starts_with("""
    Dot Display Balancer: report on 2 pairs

    Measures that pick out the larger number in every pair
      None.

    Matches that were asked for and not reached
      None.

    Whether each measure leans both ways evenly
      balanced total area: higher in 1 (1 strong), lower in 1 (1 strong)
      balanced total outline: higher in 1 (1 strong), lower in 1 (1 strong)
      balanced spacing: higher in 1 (0 strong), lower in 1 (0 strong)
      balanced band area: higher in 1 (1 strong), lower in 1 (1 strong)
      balanced dot size: higher in 1 (1 strong), lower in 1 (1 strong)
    """)
}
