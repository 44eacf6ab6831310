// Types into the built program, PROGRAM, on a terminal of its own, and checks what it draws.
//
// It covers one short session, the most crowded panel that there's room for, and how long b takes.
import exec
import io
import math { tau }
import settings
import tasks
import extra/tui

type Window { child: exec.Child, screen: tui.Pane }

fn Window.open() -> Window {
  program = settings.program("PROGRAM") else panic("PROGRAM isn't set")
  options = exec.Start {
    input: :terminal,
    output: :terminal,
    rows: 24,
    columns: 80,
    input_permit: exec.any_input(),
  }

  :started(child) = exec.start("{program} study", options) else panic("it didn't start")
  Window { child, screen: tui.Pane.new(80, 24, 0) }
}

// Types the keys, and plays the program's output on a terminal emulator until that shows `text`.
fn Window.press(edit self, keys: Str, text: Str) {
  terminal = Exec.stream(@child, :input) else panic("it has no terminal")
  terminal.add(keys.bytes)
  while not @screen.frame(0).text().contains(text) {
    output = tasks.limit_waits(30s, () => terminal.next()) catch _ { none }
    _ = @screen.push(output else panic("it didn't show {text}, but {@screen.frame(0).text()}"))
  }
}

fn Window.expect_exit(edit self, keys: Str, expected: Int) {
  terminal = Exec.stream(@child, :input) else panic("it has no terminal")
  if not keys.is_empty() { terminal.add(keys.bytes) }

  // Read to the end, since it can't end while the terminal's buffer is full.
  while tasks.limit_waits(30s, () => terminal.next()) is not none {}
  if not (exec.wait_for_end(@child) is :exited(code) and code == expected) {
    panic("it didn't exit with {expected}")
  }
}

fn Window.expect_balancing(edit self, text: Str) {
  start = Clock.monotonic()
  @press("b", text)
  taken = Clock.monotonic() - start
  if taken > 13s { panic("b took {taken}") }
}

fn expect_dots(count: Int) {
  rows = io.read_text("study/coordinates.csv").lines().size - 1
  if rows != count { panic("{rows} dots were exported, and not {count}") }
}

fn short_session() {
  var window = Window.open()
  window.press("", "▶ left: 8 dots")
  window.press("\tlm", "Matched total area.")
  window.press("5m", "NOT REACHED: dot size with total area locked.")
  window.press("e", "Exported")

  var second = Window.open()
  second.expect_exit("", 1)

  window.expect_exit("q", 0)
  expect_dots(24)
  if not io.read_text("study/report.txt").contains("NOT REACHED in pair 1: dot size") {
    panic("the report leaves out the miss")
  }

  var again = Window.open()
  again.press("", "NOT REACHED")
  again.expect_exit("q", 0)
}

// The left panel is a honeycomb of the smallest dots, and the right has every other one.
fn fullest_panel() {
  honeycomb = List.filled_by(76 * 65, i => {
    (row, column) = (i / 65, i % 65)
    "\{\"x\":{100 + column * 150 + row % 2 * 75},\"y\":{100 + row * 130},\"radius\":50}"
  })

  half = List.filled_by(honeycomb.size / 2, i => honeycomb[2 * i])
  io.make_folders("study")
  io.save(
    "study/set.json",
    "\{\"pairs\":[\{\"left\":[{honeycomb.join(",")}],\"right\":[{half.join(",")}]}]}",
  )

  var window = Window.open()
  window.press("", "4,940 dots")
  window.press("m", "NOT REACHED: total area.")
  window.expect_balancing("NOT REACHED: total area, ")
  window.press("c", "Centred the picture.")
  window.press("e", "Exported")
  window.expect_exit("q", 0)
  expect_dots(4940 + 2470)
}

// The fullest panel's set.json is replaced while it's open, and then its pair is deleted.
fn outside_change() {
  theirs = io.read_text("study/set.json") + " "
  var window = Window.open()
  window.press("", "4,940 dots")
  io.save("study/set.json", theirs)
  window.press("D", "It has 4,940 dots on the left and 2,470 on the right.")
  window.press("y", "EXPORT OUT OF DATE")
  window.press("", "set.outside-1.json")
  window.expect_exit("uq", 0)
  if io.read_text("study/set.outside-1.json") != theirs { panic("the copy isn't exact") }
}

// Each search of the fullest panel is slow, and no timer runs until all of the keys are done.
fn edit_before_searches() {
  before = io.read("study/set.json")
  var window = Window.open()
  window.press("", "4,940 dots")
  window.press(".x{"m".repeat(1000)}", "")
  for _ in 0..200 {
    if io.read("study/set.json") != before { return }
    _ = tasks.sleep(100ms)
  }

  panic("the edit wasn't saved before the searches")
}

// The most pairs, with the most dots, that b promises to balance.
fn largest_promised_set() {
  io.remove("study/set.json")
  var window = Window.open()
  window.press("", "Pair 1 of 1")
  window.press("n32 31\rn8 32\r".repeat(23) + "n32 16\r", "Pair 48 of 48")
  window.expect_balancing("Balanced")
  window.expect_exit("q", 0)
}

fn ring(count: Size) -> Text {
  dots = List.filled_by(count, i => {
    angle = tau * F64(i) / F64(count)
    (x, y) = (5000.0 + 4500.0 * angle.cos(), 5000.0 + 4500.0 * angle.sin())
    "\{\"x\":{x.round()},\"y\":{y.round()},\"radius\":50}"
  })

  dots.join(",")
}

// The band touches every dot of a ring, so it's slow to measure, and only the clock stops b in
// time.
fn slowest_set() {
  pairs = List.filled(47, "\{\"left\":[{ring(170)}],\"right\":[{ring(100)}]}")
  io.save("study/set.json", "\{\"pairs\":[{pairs.join(",")}]}")
  var window = Window.open()
  window.press("4l", "Locked band area")
  window.expect_balancing("NOT REACHED")
  window.expect_exit("q", 0)
}

fn main() {
  short_session()
  largest_promised_set()
  slowest_set()
  fullest_panel()
  outside_change()
  edit_before_searches()
}
