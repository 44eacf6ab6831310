import system { FakeDisk }
import ./main { saved_set, start_with }
import ./samples { small_pair }

with Fs, Disk, FileInfo, FileControl = FakeDisk.new()

test "the warning of a failed save goes once one succeeds" {
  run_as_written()
  var work = Work.open("study")
  work.save_or_warn("study")
  expect work.warnings().save_problem is not none

  io.make_folders("study")
  work.save_or_warn("study")
  expect work.warnings().save_problem is none
}

test "a save that fails at any point causes no copy, and repeats none" {
  start_with([small_pair()])
  var work = Work.open("study")
  is_replaced = each(true, false)
  if is_replaced { io.save("study/set.json", "theirs") }
  for _ in 0..2 {
    work.app.resize_all(1)
    Fs.failing_changes = [each(0..16)]
    work.save_or_warn("study")
  }

  Fs.failing_changes = []
  work.save("study")
  copies = io.list_names("study").filter(name => name.starts_with("set.outside-"))
  expect saved_set() == work.app.pairs and copies == work.set_file.outside_copies
  expect copies.map(name => io.read_text("study/{name}"))
    == if is_replaced { ["theirs"] } else { [] }
}
