import file_details
import file_trees
import sim
import system { FakeDisk }
import ./helpers { fleet_of }

with Fs, Disk, FileInfo, FileControl = FakeDisk.new()

fn rescued_to(outcome: Outcome) -> Text? {
  if outcome is :rescued(path) { path.display() } else { none }
}

// This leaves out the hidden draft that std leaves if it can neither finish a write nor remove it.
fn rescue_names() -> List<Text> {
  Fs.files.keys().filter(path => not file_trees.is_unfinished(path.trim_prefix("data/")))
}

test "a name is taken by a folder, a broken link or another session's copy of the same tree" {
  io.make_folders("office.json.rescue-1")
  file_details.make_symlink("nowhere", "office.json.rescue-2")
  io.save("office.json.rescue-3", document.encode(fleet_of(["pc-1"])))
  io.save("office.json.rescue-5", "other text")

  var rescue = Rescue.new()
  expect rescued_to(rescue.save("office.json", fleet_of(["pc-1"]))) == "./office.json.rescue-4"
  rescue.remove()
  expect io.list_names(".") == [1, 2, 3, 5].map(number => "office.json.rescue-{number}")
}

test "a rescue file that someone has replaced is left to them, even by a save that succeeds" {
  io.make_folders("data")
  var rescue = Rescue.new()
  _ = rescue.save("data/office.json", fleet_of(["pc-1"]))
  io.remove("data/office.json.rescue-1")
  io.make_folders("data/office.json.rescue-1")
  expect rescued_to(rescue.save("data/office.json", fleet_of(["pc-2"])))
    == "data/office.json.rescue-2"

  io.save("data/office.json.rescue-2", "other text")
  rescue.remove()
  expect io.read_text("data/office.json.rescue-2") == "other text"
}

test "on a full disk, a rescue file still counts for the version that it holds" {
  var rescue = Rescue.new()
  _ = rescue.save("office.json", fleet_of(["pc-1"]))
  Fs.free_bytes = 0
  expect rescued_to(rescue.save("office.json", fleet_of(["pc-1"]))) == "./office.json.rescue-1"
  expect rescue.save("office.json", fleet_of(["pc-2"])) is :failed(_, some(earlier))
    and io.read_text(earlier) == document.encode(fleet_of(["pc-1"]))
}

test "whatever the disk does, a rescue that's reported is real, and no file is forgotten" {
  io.make_folders("data")
  var rescue = Rescue.new()
  simulate(() => {
    for name in ["pc-1", "pc-2", "pc-2", "pc-3"] {
      fleet = fleet_of([name])
      if rescued_to(rescue.save("data/office.json", fleet)) is some(path) {
        expect Fs.files[path.trim_prefix("./")] == document.encode(fleet)
      }
    }
  })

  expect rescue.save("data/office.json", fleet_of(["pc-4"])) is :rescued(_)
  expect rescue_names().size == 1
  rescue.remove()
  expect rescue_names().is_empty()
}

// Returns the mode of each file that holds the text, even the hidden draft of an unfinished write.
fn modes_of(text: Str) -> List<Int> {
  Fs.files.keys()
    .filter(name => Fs.files[name].contains(text))
    .filter_map(name => file_details.metadata(system.any_path(name), follow: true)?.mode)
}

type Mishap = nothing | removed | opened_to_others | folder_protected | working_folder_protected

test "at every moment, the work that's being rescued is for its owner alone" {
  Fs.default_umask = each(0, 0o022)
  io.make_folders("data")
  var rescue = Rescue.new()
  _ = rescue.save("data/office.json", fleet_of(["pc-old"]))
  match each(Mishap.all) {
    :nothing => {}
    :removed => io.remove("data/office.json.rescue-1")
    :opened_to_others => file_details.chmod("data/office.json.rescue-1", each(0o644, 0o660))
    :folder_protected => file_details.chmod("data", 0o555)
    :working_folder_protected => file_details.chmod(".", 0o555)
  }

  // The disk keeps a copy of itself from just before one of its changes.
  changes_before = Fs.changes_tried
  Fs.snapshot_at = each(0..20)
  expect rescue.save("data/office.json", fleet_of(["pc-new"])) is :rescued(_)
  expect Fs.changes_tried - changes_before < 20 and modes_of("pc-new") == [0o600]
  if Fs.has_snapshot() {
    with Fs, Disk, FileInfo, FileControl = Fs.at_snapshot() {
      expect modes_of("pc-new").all(mode => mode == 0o600)
    }
  }
}

test "work is still rescued on a disk that keeps no modes" {
  Fs.fixed_mode = 0o755
  var rescue = Rescue.new()
  for name in ["pc-1", "pc-2"] {
    expect rescued_to(rescue.save("office.json", fleet_of([name]))) == "./office.json.rescue-1"
  }
}

test "a folder that can be written but not listed takes a private rescue file" {
  io.make_folders("data")
  file_details.chmod("data", 0o300)
  var rescue = Rescue.new()
  expect rescued_to(rescue.save("data/office.json", fleet_of(["pc-1"])))
    == "data/office.json.rescue-1"
  expect modes_of("pc-1") == [0o600]
}
