// The file that a session works on.
import file_changes { Snapshot }
import io
import ./document
import ./fleet { Fleet }

pub type DataFile {
  // What the file held when this program last read or wrote it.
  known: Frozen<Snapshot>,
  // What the last save tried to write, if it failed. It may still have replaced the file.
  attempt: Frozen<Snapshot>? = none,
}

// A file that's missing counts as an empty fleet, and is made by the first save.
pub fn open(path: Path) -> (DataFile, Fleet) {
  snapshot = file_changes.snapshot(path)
  fleet = if snapshot.bytes is some(bytes) {
    document.decode(bytes)
  } else {
    Fleet.new("All") catch _ { panic("All is a valid name") }
  }

  (DataFile { known: Frozen.of(snapshot) }, fleet)
}

// Replaces the whole file in one step. If someone else has changed it, this fails with :changed.
pub fn DataFile.save(edit self, path: Path, fleet: Fleet) {
  if @attempt is some(tried) and file_changes.snapshot(path).bytes == tried.bytes { @known = tried }

  text = document.encode(fleet)
  written = Frozen.of(Snapshot { bytes: copy text.bytes })
  @attempt = written
  @known.value.replace_if_unchanged(path, text)
  @known = written
  @attempt = none
}
