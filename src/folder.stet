// The files in a set's folder.
import io
import ./pair { Pair }
import ./report { coordinates, report }
import ./saved

fn set_path(folder: Path) -> Path { "{folder}/set.json" }

fn coordinates_path(folder: Path) -> Path { "{folder}/coordinates.csv" }

fn report_path(folder: Path) -> Path { "{folder}/report.txt" }

// A new folder has no pairs.
pub fn load(folder: Path) -> List<Pair> {
  // Only a missing file counts as new. One that can't be read would otherwise be saved over.
  claim before io.read(path, _) { path == set_path(folder) }
  claim if succeeds {
    io.read failed io.Error { reason: :missing, .. }
      or any io.read(_, _) returned contents { result == saved.decode(contents) }
  }

  bytes = io.read(set_path(folder)) catch io.Error { reason: :missing, .. } { return [] }
  saved.decode(bytes)
}

pub fn save(folder: Path, pairs: [Pair]) {
  claim before io.save(path, contents, _) {
    path == set_path(folder) and contents == saved.encode(pairs)
  }

  claim if succeeds { io.save returned _ }

  io.save(set_path(folder), saved.encode(pairs))
}

// The old report goes first and the new one last. So wherever this is cut short, a report in the
// folder is about the coordinates beside it.
pub fn export(folder: Path, pairs: [Pair]) {
  claim before io.save(path, contents, _) {
    if io.save never called {
      io.remove returned _ and path == coordinates_path(folder) and contents == coordinates(pairs)
    } else {
      io.save returned _ and path == report_path(folder) and contents == report(pairs)
    }
  }

  claim before io.remove(path, _) { path == report_path(folder) and io.save never called }
  claim if succeeds { io.save.calls.size == 2 and io.save never failed }

  io.remove(report_path(folder))
  io.save(coordinates_path(folder), coordinates(pairs))
  io.save(report_path(folder), report(pairs))
}
