// The file that holds a session's tree while the tree's own file can't be saved.
import file_changes { Snapshot }
import file_details
import io
import ./document
import ./fleet { Fleet }

// A tree may hold passwords, so only its owner may read a copy that she never asked for.
const private_mode = 0o600

// Fails with :exists or :changed if the name is taken, and with :busy if another session is taking
// it.
fn save_new_private(path: Path, bytes: [u8]) {
  claim never uses files except [
    file_details.with_parent,
    io.Folder.save_new,
    Snapshot.replace_if_unchanged,
  ]
  claim before io.Folder.save_new(_, _, saved, mode, _) { saved == bytes and mode == 0o600 }
  claim before Snapshot.replace_if_unchanged(expected, to, saved, mode) {
    expected.bytes is none and to == path and saved == bytes and mode == 0o600
  }

  claim if succeeds {
    io.Folder.save_new returned _ or Snapshot.replace_if_unchanged returned _
  }

  file_details.with_parent(path, (folder, name) => {
    folder.save_new(name, bytes, mode: private_mode)
  }) catch io.Error { reason: :denied, .. } {
    // This works in a folder that can't be listed, but checks the name and takes it in two steps.
    Snapshot { bytes: none }.replace_if_unchanged(path, bytes, mode: private_mode)
  }
}

// A disk that keeps no modes refuses this, but the work still has to be rescued.
fn make_private(path: Path) {
  claim never uses files except [file_details.chmod]

  file_details.chmod(path, private_mode) catch io.Error { reason: :denied | :unsupported, .. } {}
}

// `versions` has what this session last wrote there. After a write that failed, it has both the old
// contents and the new, since the file may hold either.
type RescueFile { path: Path, versions: List<Frozen<Text>> }

fn RescueFile.is_own(self, found: Snapshot) -> Bool {
  found.bytes is some(bytes) and @versions.any(version => version.value.bytes == bytes)
}

// Returns none if someone else has changed or removed the file, which then isn't this session's.
fn RescueFile.read(self) -> Snapshot? {
  found = file_changes.snapshot(@path) catch io.Error { reason: :is_folder | :not_file, .. } {
    return none
  }

  if @is_own(found) { found } else { none }
}

// Returns false if the file is no longer this session's.
fn RescueFile.update(edit self, text: Frozen<Text>) -> Bool {
  claim never uses files except [file_changes.snapshot, make_private, Snapshot.replace_if_unchanged]
  claim before Snapshot.replace_if_unchanged(expected, to, bytes, _) {
    to == (old self).path and (old self).is_own(expected) and bytes == text.value.bytes
  }

  claim before Snapshot.replace_if_unchanged(_, to, _, _) { make_private(to) returned _ }

  // Nobody else's contents are ever taken for this session's.
  claim every version in @versions { (old @versions).has(version) or version == text }

  // It only reports success if the file took the text, or had it already.
  claim if succeeds and result {
    Snapshot.replace_if_unchanged returned _ or any file_changes.snapshot(read) returned found {
      read == @path and found.bytes is some(bytes) and bytes == text.value.bytes
    }
  }

  found = @read() else return false
  @versions.retain(version => found.bytes is some(bytes) and version.value.bytes == bytes)
  if not @versions.has(text) {
    make_private(@path)  // The new contents get the file's mode, which may have been changed.
    @versions.push(text)
    found.replace_if_unchanged(@path, text.value)
  }

  @versions = [text]
  true
}

fn RescueFile.remove(self) {
  claim never uses files except [file_changes.snapshot, Snapshot.remove_if_unchanged]
  claim before Snapshot.remove_if_unchanged(expected, removed) {
    removed == @path and @is_own(expected)
  }

  if @read() is some(found) { found.remove_if_unchanged(@path) }
}

type Folder = beside_tree | working

fn Folder.other(self) -> Folder {
  if self is :working { :beside_tree } else { :working }
}

fn Folder.rescue_path(self, tree_path: Path, number: Int) -> Path {
  if self is :beside_tree { return "{tree_path}.rescue-{number}" }
  name = tree_path.name() else fail io.error(tree_path, :invalid)
  "./{name}.rescue-{number}"
}

// One file is in use. There's only another while an earlier one can't be removed.
pub type Rescue { files: Map<Folder, RescueFile> = Map(), folder: Folder = :beside_tree }

pub type Outcome = rescued(Path) | failed(reason: Text, earlier_version: Path?)

pub fn Rescue.new() -> Rescue { Rescue {} }

// Puts the fleet in the session's rescue file, which is made or moved if it has to be.
pub fn Rescue.save(edit self, tree_path: Path, fleet: Fleet) -> Outcome {
  // A file is only made under a free name, and only replaced or removed while it's this session's.
  claim never uses files except [files.read, save_new_private, RescueFile.update, RescueFile.remove]
  claim before save_new_private(to, bytes) {
    last Folder.rescue_path(_, beside, _) returned path
      and beside == tree_path
      and to == path
      and bytes == document.encode(fleet).bytes
  }

  claim before RescueFile.update(_, text) { text.value == document.encode(fleet) }
  claim if result is :rescued(_) {
    save_new_private returned _ or RescueFile.update returned true
  }

  text = Frozen.of(document.encode(fleet))
  path = @save_in(@folder, tree_path, text) catch e {
    moved = @save_in(@folder.other(), tree_path, text) catch _ {
      return :failed("{e}", @earlier_version())
    }

    @folder = @folder.other()
    moved
  }

  @remove_from(@folder.other())
  :rescued(path)
}

fn Rescue.save_in(edit self, folder: Folder, tree_path: Path, text: Frozen<Text>) -> Path {
  if edit @files.get(folder) is some(file) and file.update(text) { return file.path }

  var number = 0
  loop {
    number += 1
    @files.swap_remove(folder)
    path = folder.rescue_path(tree_path, number)
    if io.exists(path) { continue }

    // This comes first, since a write that fails may still have made the file.
    @files[folder] = RescueFile { path, versions: [text] }
    save_new_private(path, text.value) catch io.Error { reason: :exists | :changed | :busy, .. } {
      continue
    }

    return path
  }
}

fn Rescue.earlier_version(self) -> Path? {
  for folder in [@folder, @folder.other()] {
    file = @files.get(folder) else continue
    if (file.read() catch _ { none }) is not none { return file.path }
  }

  none
}

// A file that can't be removed is remembered, for another try.
fn Rescue.remove_from(edit self, folder: Folder) {
  file = @files.get(folder) else return
  file.remove() catch _ { return }
  @files.swap_remove(folder)
}

pub fn Rescue.remove(edit self) {
  claim never uses files except [RescueFile.remove]

  for folder in Folder.all { @remove_from(folder) }
  @folder = :beside_tree
}
