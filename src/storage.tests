import sim
import system { FakeDisk }
import ./helpers { describe, fleet_of }

with Fs, Disk, FileInfo, FileControl = FakeDisk.new()

fn on_disk() -> List<Text> { describe(open("office.json").1) }

test "a missing file is made by the first save, and can be saved again" {
  var file = open("office.json").0
  expect not Fs.files.has("office.json")
  file.save("office.json", fleet_of(["pc-1"]))
  file.save("office.json", fleet_of(["pc-2"]))
  expect on_disk() == [".", "pc-2"]
}

test "a save doesn't overwrite what another session saved" {
  var mine = open("office.json").0, theirs = open("office.json").0
  theirs.save("office.json", fleet_of(["pc-theirs"]))
  for _ in 0..2 {
    expect mine.save("office.json", fleet_of(["pc-mine"])) fails io.Error { reason: :changed, .. }
  }

  expect on_disk() == [".", "pc-theirs"]
}

test "a save that failed isn't mistaken for someone else's change" {
  var file = open("office.json").0
  simulate(() => {
    for name in ["pc-1", "pc-2", "pc-3"] {
      file.save("office.json", fleet_of([name])) catch _ {}
    }
  })

  file.save("office.json", fleet_of(["pc-4"]))
  expect on_disk() == [".", "pc-4"]
}

test "a power cut leaves one whole version, and the new one if the save succeeded" {
  var file = open("office.json").0
  file.save("office.json", fleet_of(["pc-old"]))
  is_saved = simulate(() => {
    file.save("office.json", fleet_of(["pc-new"])) catch _ { return false }
    true
  })

  Disk.restart(Sim.below(9))
  expect on_disk() == [".", "pc-new"] or (not is_saved and on_disk() == [".", "pc-old"])
}
