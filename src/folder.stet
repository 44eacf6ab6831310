// The files in a set's folder.
import io
import ./pair { Pair }
import ./report { coordinates, report }
import ./saved

// A new folder has no pairs.
pub fn load(folder: Path) -> List<Pair> {
  bytes = io.read("{folder}/set.json") catch io.Error { reason: :missing, .. } { return [] }
  saved.decode(bytes)
}

pub fn save(folder: Path, pairs: [Pair]) { io.save("{folder}/set.json", saved.encode(pairs)) }

// The old report goes first and the new one last. So wherever this is cut short, a report in the
// folder is about the coordinates beside it.
pub fn export(folder: Path, pairs: [Pair]) {
  io.remove("{folder}/report.txt")
  io.save("{folder}/coordinates.csv", coordinates(pairs))
  io.save("{folder}/report.txt", report(pairs))
}
