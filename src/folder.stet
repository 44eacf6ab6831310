// The files in a set's folder.
import io
import ./coordinates { coordinates }
import ./exported { Contents, Export, Files }
import ./pair { Pair }
import ./report { report }
import ./saved

fn set_path(folder: Path) -> Path { "{folder}/set.json" }

fn copy_name(number: Int) -> Text { "set.outside-{number}.json" }

fn copy_path(folder: Path, name: Str) -> Path { "{folder}/{name}" }

fn coordinates_path(folder: Path) -> Path { "{folder}/coordinates.csv" }

fn report_path(folder: Path) -> Path { "{folder}/report.txt" }

// Returns what set.json holds, or none if it's missing.
pub fn read_set(folder: Path) -> List<u8>? {
  // A file that can't be read isn't taken for a missing one, or it would be saved over.
  claim before io.read(path, _) { path == set_path(folder) }
  claim if succeeds {
    if result is some(bytes) {
      any io.read(_, _) returned contents { contents == bytes }
    } else {
      io.read failed io.Error { reason: :missing, .. }
    }
  }

  read_unless_missing(set_path(folder))
}

fn read_unless_missing(path: Path) -> List<u8>? {
  // Reading a pipe would wait forever.
  if io.stat(path) is some(found) and found.kind is not :file | :folder {
    fail io.error(path, :not_file)
  }

  io.read(path) catch io.Error { reason: :missing, .. } { return none }
}

// Returns the pairs, and the bytes that they were read from. A new folder has neither.
pub fn load(folder: Path) -> (List<Pair>, List<u8>?) {
  // Only a missing file counts as new.
  claim before io.read(path, _) { path == set_path(folder) }
  claim if succeeds {
    io.read failed io.Error { reason: :missing, .. } or any io.read(_, _) returned contents {
      result.0 == saved.decode(contents) and result.1 == contents
    }
  }

  bytes = read_set(folder) else return ([], none)
  (saved.decode(bytes), bytes)
}

// Keeps the bytes of a set.json that came from outside under the first unused name, and returns it.
pub fn keep_copy(folder: Path, bytes: [u8]) -> Text {
  claim if succeeds {
    any io.save_new(path, contents, _) returned _ {
      path == copy_path(folder, result) and contents == bytes
    }
  }

  // It can't replace or remove a file that was there before.
  claim never uses files except [files.read, io.save_new, io.remove]
  claim before io.remove(path, _) { io.exists(path) returned false }

  var number = 1
  while io.exists(copy_path(folder, copy_name(number))) { number += 1 }
  name = copy_name(number)
  io.save_new(copy_path(folder, name), bytes) catch e {
    // It can fail after the file has its name, and then each retry would leave another.
    if e.reason is not :exists { io.remove(copy_path(folder, name)) }
    fail e
  }

  name
}

pub fn save(folder: Path, bytes: [u8]) {
  claim before io.save(path, contents, _) { path == set_path(folder) and contents == bytes }

  claim if succeeds { io.save returned _ }

  io.save(set_path(folder), bytes)
}

// The old report goes first and the new one last. So wherever this is cut short, a report in the
// folder is about the coordinates beside it.
pub fn export(folder: Path, pairs: [Pair]) {
  claim before io.save(path, contents, _) {
    if io.save never called {
      io.remove returned _ and path == coordinates_path(folder) and contents == coordinates(pairs)
    } else {
      io.save returned _ and path == report_path(folder) and contents == report(pairs)
    }
  }

  claim before io.remove(path, _) { path == report_path(folder) and io.save never called }
  claim if succeeds { io.save.calls.size == 2 and io.save never failed }

  io.remove(report_path(folder))
  io.save(coordinates_path(folder), coordinates(pairs))
  io.save(report_path(folder), report(pairs))
}

// Reads whatever the folder has of an export, and compares it with these pairs.
pub fn read_export(folder: Path, pairs: [Pair]) -> Export {
  files = Files {
    coordinates: contents_of(coordinates_path(folder)),
    report: contents_of(report_path(folder)),
  }

  Export.new(files, pairs)
}

fn contents_of(path: Path) -> Contents {
  found = read_unless_missing(path) catch _ { return :unreadable }
  if take found is some(bytes) { :bytes(bytes) } else { :missing }
}
