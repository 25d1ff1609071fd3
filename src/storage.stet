// The file that a session works on.
import file_changes { Snapshot }
import io
import ./document
import ./fleet { Fleet }

pub type DataFile {
  // What the file held when this program last read or wrote it.
  known: Frozen<Snapshot>,
  // What the last save tried to write, if it failed. It may still have replaced the file.
  attempt: Frozen<Snapshot>? = none,
}

// Says that this session opened the file with these contents, or wrote them, or may have.
fn DataFile.is_own(self, bytes: List<u8>?) -> Bool {
  bytes == @known.bytes or (@attempt is some(tried) and bytes == tried.bytes)
}

// A file that's missing counts as an empty fleet, and is made by the first save.
pub fn open(path: Path) -> (DataFile, Fleet) {
  claim never uses files except [file_changes.snapshot]

  // The contents that a save will expect are the ones that were read into the fleet.
  claim file_changes.snapshot.calls.size == 1
  claim if succeeds {
    last file_changes.snapshot returned read
      and read.bytes == result.0.known.bytes
      and result.0.attempt is none
  }

  snapshot = file_changes.snapshot(path)
  fleet = if snapshot.bytes is some(bytes) {
    document.decode(bytes)
  } else {
    Fleet.new("All") catch _ { panic("All is a valid name") }
  }

  (DataFile { known: Frozen.of(snapshot) }, fleet)
}

pub type Comparison = unchanged | removed | changed

// Goes by the bytes, since another program's write may keep the file's size and time.
pub fn DataFile.compare(self, path: Path) -> Comparison {
  claim never uses files except [file_changes.snapshot]
  claim if succeeds {
    last file_changes.snapshot(read) returned found
      and read == path
      and (result is :unchanged) == @is_own(found.bytes)
      and (result is not :removed or found.bytes is none)
  }

  bytes = file_changes.snapshot(path).bytes
  if @is_own(bytes) { :unchanged } else if bytes is none { :removed } else { :changed }
}

// Replaces the whole file in one step. If someone else has changed it, this fails with :changed.
pub fn DataFile.save(edit self, path: Path, fleet: Fleet) {
  // The only write is one that compares first, and with contents that this session has seen.
  claim never uses files except [file_changes.snapshot, Snapshot.replace_if_unchanged]
  claim before Snapshot.replace_if_unchanged(expected, to, bytes, _) {
    to == path and bytes == document.encode(fleet).bytes and (old self).is_own(expected.bytes)
  }

  // Nobody else's contents are ever taken for this session's.
  claim every bytes: List<u8>? {
    if @is_own(bytes) {
      (old self).is_own(bytes)
        or (bytes is some(written) and written == document.encode(fleet).bytes)
    }
  }

  claim if succeeds { Snapshot.replace_if_unchanged returned _ }

  if @attempt is some(tried) and file_changes.snapshot(path).bytes == tried.bytes { @known = tried }

  text = document.encode(fleet)
  written = Frozen.of(Snapshot { bytes: copy text.bytes })
  @attempt = written
  @known.value.replace_if_unchanged(path, text)
  @known = written
  @attempt = none
}
