// Keeps set.json up to date with the open set, without losing a change that's made from outside.
import ./folder
import ./pair { Pair }
import ./saved

// Opening the file counts as a save of the pairs that it held.
type LastSave = saved(Frozen<List<Pair>>) | failed(Text)

// What's known of set.json. The large parts are Frozen, since all of this is copied for each key.
pub type SetFile {
  last_save: LastSave,
  // What it may hold unless it's changed from outside. Only a failed write leaves more than one.
  expected: Frozen<List<List<u8>>>,
  // The files in which a version from outside has been kept, since the set was opened.
  pub readonly outside_copies: List<Text> = [],
}

// `bytes` is what the pairs were read from, or none if the file was missing.
pub fn SetFile.new(pairs: [Pair], take bytes: List<u8>?) -> SetFile {
  SetFile { last_save: :saved(Frozen.of(pairs)), expected: Frozen.of(as_list(bytes)) }
}

fn as_list(take bytes: List<u8>?) -> List<List<u8>> {
  if take bytes is some(held) { [held] } else { [] }
}

pub fn SetFile.has_saved(self, pairs: [Pair]) -> Bool {
  @last_save is :saved(last) and last.value == pairs
}

// Why the last save failed, if it did.
pub fn SetFile.problem(self) -> Text? {
  if @last_save is :failed(reason) { reason } else { none }
}

pub fn SetFile.save(edit self, path: Path, pairs: [Pair]) {
  // The pairs only count as saved once these very ones have been written.
  claim @has_saved(pairs) == succeeds
  claim before folder.save(to, bytes) { to == path and bytes == saved.encode(pairs) }
  claim if succeeds { (old self).has_saved(pairs) or folder.save returned _ }

  // It always looks, and only leaves the file as it is if that holds what was expected.
  claim before folder.read_set(from) { from == path }
  claim if succeeds {
    folder.save returned _
      or any folder.read_set(_) returned some(bytes) { (old @expected).value.has(bytes) }
  }

  // Anything else is kept before it's saved over, and the researcher is told. Nothing more is kept.
  claim before folder.save(_, _) {
    last folder.read_set returned found
      and if found is some(bytes) {
        (old @expected).value.has(bytes) or folder.keep_copy(path, bytes) returned _
      }
  }

  claim every folder.keep_copy(_, _) returned name { @outside_copies.has(name) }
  claim before folder.keep_copy(_, bytes) { not (old @expected).value.has(bytes) }

  @update(path, pairs) catch e {
    @last_save = :failed("{e}")
    fail e
  }

  @last_save = :saved(Frozen.of(pairs))
}

fn SetFile.update(edit self, path: Path, pairs: [Pair]) {
  found = folder.read_set(path)
  if found is some(bytes) {
    if not @expected.value.has(bytes) {
      @outside_copies.push(folder.keep_copy(path, bytes))
    } else if @has_saved(pairs) {
      return
    }
  }

  written = saved.encode(pairs).into_bytes()
  folder.save(path, written) catch e {
    // It may have failed before the file was replaced, or after.
    @expected = Frozen.of(as_list(found) + [written])
    fail e
  }

  @expected = Frozen.of([written])
}
