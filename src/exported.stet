// Whether the export that's in the folder is still the one for the set.
import ./coordinates { coordinates }
import ./pair { Pair }
import ./report { report }

pub type Contents = missing | unreadable | bytes(List<u8>)

pub data Files { coordinates: Contents, report: Contents }

// The folder has either file, and they aren't both what an export of these pairs would write.
spec fn is_stale(files: Files, pairs: [Pair]) -> Bool {
  (files.coordinates is not :missing or files.report is not :missing)
    and not (files.coordinates is :bytes(dots)
      and dots == coordinates(pairs)
      and files.report is :bytes(words)
      and words == report(pairs))
}

// The answer is kept with the pairs that it's for, since a large set's texts are slow to make.
pub type Export {
  files: Frozen<Files>,
  pairs: Frozen<List<Pair>>,
  pub readonly is_out_of_date: Bool,
}
  claim @is_out_of_date == @files.value.are_out_of_date(@pairs.value)

pub fn Export.new(take files: Files, pairs: [Pair]) -> Export {
  claim result.is_out_of_date == is_stale(old files, pairs)

  is_out_of_date = files.are_out_of_date(pairs)
  Export { files: Frozen.of(files), pairs: Frozen.of(pairs), is_out_of_date }
}

pub fn Export.compare_with(edit self, pairs: [Pair]) {
  claim @is_out_of_date == (old @files).value.are_out_of_date(pairs) and @files == old @files

  if @pairs.value == pairs { return }
  (@pairs, @is_out_of_date) = (Frozen.of(pairs), @files.value.are_out_of_date(pairs))
}

fn Files.are_out_of_date(self, pairs: [Pair]) -> Bool {
  claim result == is_stale(self, pairs)

  if @coordinates is :missing and @report is :missing { return false }
  :bytes(dots) = @coordinates else return true
  :bytes(words) = @report else return true
  dots != coordinates(pairs).bytes or words != report(pairs).bytes
}
