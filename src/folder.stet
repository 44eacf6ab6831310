// The files in a set's folder.
import io
import ./pair { Pair }
import ./saved

// A new folder has no pairs.
pub fn load(folder: Path) -> List<Pair> {
  bytes = io.read("{folder}/set.json") catch io.Error { reason: :missing, .. } { return [] }
  saved.decode(bytes)
}

pub fn save(folder: Path, pairs: [Pair]) { io.save("{folder}/set.json", saved.encode(pairs)) }
