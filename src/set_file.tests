import io
import sockets { FakeSignals }
import system { FakeDisk, FakeEnv, FakeLog, FakeStdin, FakeStdout }
import tasks
import unix { FakeTerminal }
import ./main { run_main }
import ./running {
  FewChanges, printed, saved_set, screen, start_with, start_with_text, while_it_runs,
}
import ./samples { panel_of, row_of, small_pair }

with Env = FakeEnv { vars: Map(), arguments: ["study"] },
  Fs, Disk, FileInfo, FileControl = FakeDisk.new(),
  Log = FakeLog.new(),
  Signals = FakeSignals.new(),
  Stdin = FakeStdin { input: [], stays_open: true },
  Stdout, Console = FakeStdout.new(),
  Terminal = FakeTerminal.new()

type Happening =
  | edit_set
  | put_set
  | put_other_bytes
  | remove_file
  | fill_disk
  | free_disk
  | fail_after(FewChanges)

type Happenings = List<Happening> where it.size <= 8

// Returns what was put in set.json, and whether each was then left for the program to replace.
fn act_out(happenings: [Happening]) -> List<(List<u8>, Bool)> {
  var put = List<(List<u8>, Bool)>()
  for i, happening in happenings {
    _ = tasks.sleep(700ms)
    if happening is :put_set | :put_other_bytes | :remove_file {
      for edit earlier in put {
        if Fs.files.get("study/set.json") is some(held) and held == earlier.0 { earlier.1 = false }
      }
    }

    match happening {
      :edit_set => {}  // Its key was scheduled before the program began to wait for one.
      :put_set | :put_other_bytes => {
        body: List<u8> = if happening is :put_set {
          saved.encode([small_pair()]).into_bytes()
        } else {
          [255]
        }

        bytes = concat([body, " ".repeat(i)])
        Fs.write_file("study/set.json", bytes)
        put.push((bytes, true))
      }
      :remove_file => {
        Fs.failing_changes = []
        io.remove("study/set.json")
      }
      :fill_disk => Fs.free_bytes = 0
      :free_disk => Fs.free_bytes = 1_000_000
      :fail_after(changes) => Fs.failing_changes = [changes]
    }
  }

  _ = tasks.sleep(700ms)
  Fs.free_bytes = 1_000_000
  Fs.failing_changes = []
  put
}

test "each set.json that's put in place of the open one is kept, and named" {
  start_with([small_pair()])
  five = saved.encode(List.filled(5, small_pair()))
  Stdin.after(2s, "c")
  while_it_runs(() => {
    _ = tasks.sleep(1s)
    io.save("study/set.json", five)
    _ = tasks.sleep(2s)
    expect screen().contains("set.outside-1.json") and screen().contains("Centred the picture.")
    io.save("study/set.json", "not a set")
  })

  expect io.read_text("study/set.outside-1.json") == five
  expect io.read_text("study/set.outside-2.json") == "not a set"
  expect printed().contains("set.outside-1.json") and printed().contains("set.outside-2.json")
  left = panel_of([(4000, 4000, 300), (6000, 4000, 300), (5000, 7000, 300)])
  expect saved_set() == [Pair { ..small_pair(), left }]
}

test "a set.json that's removed is written again at the end, without an edit" {
  start_with([small_pair()])
  while_it_runs(() => {
    _ = tasks.sleep(1s)
    io.remove("study/set.json")
  })

  expect io.list_names("study") == ["set.json"] and saved_set() == [small_pair()]
}

test "the warning of a copy outlasts a search's message and later keys" {
  start_with([small_pair()])
  Stdin.after(2s, "cm\x1b[A")
  while_it_runs(() => {
    _ = tasks.sleep(1s)
    io.save("study/set.json", "")
    _ = tasks.sleep(5s)
    expect screen().contains("set.outside-1.json") and screen().contains("Cursor at")
  })
}

test "an earlier version that's put back is kept, and so are the copies from before" {
  start_with([small_pair()])
  first = io.read("study/set.json")
  io.save("study/set.outside-1.json", "from last week")
  io.make_folders("study/set.outside-2.json")
  Stdin.after(1s, "c")
  while_it_runs(() => {
    _ = tasks.sleep(3s)
    io.save("study/set.json", first)
  })

  expect io.read_text("study/set.outside-1.json") == "from last week"
  expect io.read("study/set.outside-3.json") == first
}

test "a set.json in another layout is left as it is until an edit, and never copied" {
  spaced = saved.encode([small_pair()]).replace(",", ", ")
  start_with_text(spaced)
  Stdin.after(1s, "q")
  expect run_main() == 0 and io.read_text("study/set.json") == spaced
  Stdin.after(1s, "cq")
  expect run_main() == 0 and io.list_names("study") == ["set.json"]
}

test "if the copy can't be kept, the file is left alone and the save has failed" {
  start_with([small_pair()])
  theirs = "x".repeat(100_000)
  is_full = each(true, false)
  Stdin.after(2s, "c")
  Stdin.after(4s, "q")
  (exit_code, _) = tasks.all(
    () => run_main(),
    () => {
      _ = tasks.sleep(1s)
      io.save("study/set.json", theirs)

      // There's room for the open set, but not for the copy.
      if is_full { Fs.free_bytes = 50_000 } else { Fs.denied = ["study/set.json"] }
      _ = tasks.sleep(2s)
      expect screen().contains("NOT SAVED") and not screen().contains("kept as")
    },
  )

  Fs.denied = []
  expect exit_code == 1 and printed().contains(`{"pairs":[{"left":[{"x":4000,"y":4000,`)
  expect io.list_names("study") == ["set.json"] and io.read_text("study/set.json") == theirs
}

test "a change from outside is kept and named however the program ends" {
  start_with([small_pair()])
  if each(true, false) { Stdin.after(2s, "\x03") } else { Signals.after(2s, :term) }
  _ = tasks.all(
    () => run_main(),
    () => {
      _ = tasks.sleep(1s)
      io.save("study/set.json", "theirs")
    },
  )

  expect io.read_text("study/set.outside-1.json") == "theirs" and saved_set() == [small_pair()]
  expect printed().contains("set.outside-1.json")
}

test "whatever happens to set.json, just what came from outside is kept, and the set is saved" (
  happenings: Happenings,
) {
  start_with([Pair { ..Pair.empty(), left: row_of(1, 100) }])
  for i, happening in happenings {
    if happening is :edit_set { Stdin.after(700ms * (i + 1), ">") }
  }

  Stdin.after(10s, "q")
  (put, exit_code) = tasks.all(() => act_out(happenings), () => run_main())
  radius = 100 + 25 * happenings.count(happening => happening is :edit_set)
  expect exit_code == 0
  expect saved_set() == [Pair { ..Pair.empty(), left: row_of(1, radius) }]

  names = io.list_names("study").filter(name => name.starts_with("set.outside-"))
  copies = names.map(name => io.read("study/{name}"))
  expect copies
    == put.filter(((bytes, was_left)) => was_left or copies.has(bytes)).map(kept => kept.0)
  expect names.all(name => printed().contains(name))
}
