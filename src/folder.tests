import system { FakeDisk }
import ./samples { row_of }

with Fs, Disk, FileInfo, FileControl = FakeDisk.new()

fn set_with_left_count(count: Int) -> List<Pair> {
  [Pair { left: row_of(count, 300), right: row_of(4, 200) }]
}

// Does `work` with one failing change or one power cut, at each point in turn.
fn cut_short(work: fn() fails io.Error) {
  point = each(0..16)
  if each(true, false) {
    Fs.failing_changes = [point]
    work() catch _ {}
    Fs.failing_changes = []
  } else {
    Disk.power_loss_after = point
    work() catch _ {}
    Disk.restart(each(0..10))
  }
}

test "a report is never left beside another set's coordinates" {
  run_as_written()
  io.make_folders("study")
  export("study", set_with_left_count(2))
  cut_short(() => export("study", set_with_left_count(3)))

  exported = io.read_text("study/coordinates.csv")
  count = if exported == coordinates(set_with_left_count(2)) { 2 } else { 3 }
  expect exported == coordinates(set_with_left_count(count))
  if io.exists("study/report.txt") {
    expect io.read_text("study/report.txt") == report(set_with_left_count(count))
  }
}

test "a save that's cut short leaves the old set or the new one" {
  run_as_written()
  io.make_folders("study")
  save("study", saved.encode(set_with_left_count(2)))
  cut_short(() => save("study", saved.encode(set_with_left_count(3))))
  expect [set_with_left_count(2), set_with_left_count(3)].has(load("study").0)
}
