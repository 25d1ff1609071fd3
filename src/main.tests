// These tests run the real main on a fake terminal. Time is simulated, so waiting takes no time.
import csv
import file_details
import sockets { FakeSignals }
import system { FakeDisk, FakeEnv, FakeLog, FakeStdin, FakeStdout }
import tasks
import unix { FakeTerminal }
import ./helpers { describe }

with Env = FakeEnv { vars: Map(), arguments: ["office.json"] },
  Fs, Disk, FileInfo, FileControl = FakeDisk.new(),
  Log = FakeLog.new(),
  Signals = FakeSignals.new(),
  Stdin = FakeStdin { input: [], stays_open: true },
  Stdout, Console = FakeStdout.new(),
  Terminal = FakeTerminal.new()

fn on_disk() -> List<Text> { describe(storage.open("office.json").1) }

test "q quits, and the terminal is put back" {
  // If the q were lost, the program would rightly keep running.
  run_as_written()
  Stdin.after(2s, "q")
  expect main() == 0 and Terminal.mode is :normal
  expect Stdout.out.contains("All")
}

test "Ctrl-C isn't a success, but the last change is saved" {
  run_as_written()
  Stdin.after(1s, "apc-1\r\x03")
  expect main() == 130 and on_disk() == [".", "pc-1"]
}

test "after SIGTERM, the terminal is put back and the last change is saved" {
  run_as_written()  // If the signal were lost, the program would rightly keep running.
  Stdin.after(990ms, "apc-1\r")
  Signals.after(1s, :term)
  _ = main()
  expect Terminal.mode is :normal and Signals.exit_signal == :term
  expect on_disk() == [".", "pc-1"]
}

test "it says so if there's no terminal" {
  Terminal.attached = false
  expect main() == 1 and Log.lines.any(line => line.contains("can't use the terminal"))
}

test "a file that isn't valid is refused and left alone" {
  run_as_written()
  Fs.files["office.json"] = copy `{"nodes":[]}`.bytes
  expect main() == 1 and Fs.files["office.json"] == `{"nodes":[]}`
  expect Log.lines == ["organizer: that file isn't valid: There are no groups."]
}

test "a file that can't be read isn't taken for an empty tree" {
  run_as_written()
  io.make_folders("office.json")
  expect main() == 1 and Log.lines.any(line => line.contains("office.json"))
  expect Stdout.out.is_empty()
}

test "work that can't be saved is warned of, and printed at the end" {
  run_as_written()
  Fs.free_bytes = 0
  Stdin.after(1s, "apc-1\r")
  Stdin.after(2s, "q")
  expect main() == 1
  expect Stdout.out.contains("Not saved") and Stdout.out.contains(`"path": "All/pc-1"`)
}

test "x writes the export, where --export-to says" {
  run_as_written()
  (arguments, written) =
    each(("office.json", "effective-settings.csv"), ("office.json --export-to out.csv", "out.csv"))
  Env.arguments = arguments.words().map(word => Text(word))
  Stdin.after(1s, "sdns\ra\rapc-1\rxq")
  expect main() == 0 and Fs.files[written].ends_with("All/pc-1,dns,a,yes,All,no\r\n")
}

test "with no computers, x is refused and leaves an earlier export alone" {
  run_as_written()
  io.save(
    "office.json",
    `{"nodes":[{"path":"A","kind":"group","settings":{"dns":"a"}},`
      + `{"path":"A/Lab","kind":"group"}]}`,
  )
  io.save("effective-settings.csv", "the earlier export")
  Stdin.after(1s, "x")
  Stdin.after(2s, "q")
  expect main() == 0 and Stdout.out.contains("There are no computers to export.")
  expect Fs.files["effective-settings.csv"] == "the earlier export"
}

test "the export follows a link, and doesn't mark a value that looks like a number" {
  run_as_written()
  io.save(
    "office.json",
    `{"nodes":[{"path":"A","kind":"group"},`
      + `{"path":"A/pc","kind":"computer","settings":{"code":"007"}}]}`,
  )
  io.save("real.csv", "the earlier export")
  file_details.make_symlink("real.csv", "effective-settings.csv")
  Stdin.after(1s, "xq")
  expect main() == 0
  expect file_details.metadata("effective-settings.csv", follow: false)?.kind == :link
  expect io.read_text("real.csv").lines()[1..] == ["A/pc,code,007,yes,A/pc,no"]
}

test "the export never takes the tree's place" {
  run_as_written()
  Env.arguments = ["office.json", "--export-to", "./office.json"]

  // The file may not have been made yet.
  Stdin.after(1s, each("apc-1\r", "apc-1\rx", "xapc-1\r"))
  Stdin.after(2s, "x")
  Stdin.after(3s, "q")
  expect main() == 0 and on_disk() == [".", "pc-1"] and Stdout.out.contains("Not exported")
}

// Runs main, and makes something happen to the machine after `delay`.
fn main_with(delay: Duration, event: concurrent fn()) -> u8 {
  tasks.all(
    () => main(),
    () => {
      _ = tasks.sleep(delay)
      event()
    },
  ).0
}

test "the export doesn't take the tree's place while that file is missing" {
  run_as_written()
  Env.arguments = ["office.json", "--export-to", "./office.json"]
  Stdin.after(1s, "apc-1\r")
  Stdin.after(3s, "x")
  Stdin.after(4s, "q")
  expect main_with(2s, () => { Fs.files.swap_remove("office.json") }) == 0
  expect not Fs.files.has("office.json") and Stdout.out.contains("Not exported")
}

test "the last change is saved even if the terminal fails" {
  run_as_written()
  Stdin.after(1s, "apc-1\r")
  Stdin.after(1020ms, "q")
  exit_code = main_with(1010ms, () => {
    if each(true, false) {
      Terminal.set_input_mode.answer_next(:failed(:other))
    } else {
      Stdout.write_unbuffered.answer_next(:failed(:other))
    }
  })

  expect exit_code == 0 and on_disk() == [".", "pc-1"]
}

test "a save that failed is retried, without another change" {
  run_as_written()
  Fs.free_bytes = 0
  Stdin.after(1s, "apc-1\r")
  Stdin.after(10s, "q")
  exit_code = main_with(2s, () => {
    expect Stdout.out.contains("Not saved")
    Fs.free_bytes = 1 << 20
    _ = tasks.sleep(5s)
    expect on_disk() == [".", "pc-1"]
  })

  expect exit_code == 0
}

test "an export that can't be written says so" {
  run_as_written()
  Env.arguments = ["office.json", "--export-to", "missing/out.csv"]
  Stdin.after(1s, "apc-1\rx")
  Stdin.after(2s, "q")
  expect main() == 0 and Stdout.out.contains("Not exported")
}

test "Alt-B goes back a word in a form, and what's typed next goes into the value" {
  run_as_written()
  Stdin.after(1s, "sbanner\rstaff only\r\t\r")
  Stdin.after(2s, "\x1bb")
  Stdin.after(3s, "internal \r")
  Stdin.after(4s, "\x03")
  expect main() == 130 and on_disk() == [". banner=staff internal only"]
}

test "no key with Alt lets typing out of a form or a search" {
  run_as_written()
  Stdin.after(1s, "sdns\ra\rgLab\r" + each("a", "r", "s", "/", "\t\r"))
  Stdin.after(2s, "\x1b" + each("b", "f", "d", "y", "\x7f"))

  // Outside a dialog, this would undo both changes.
  Stdin.after(3s, "uu")
  Stdin.after(4s, "\x03")
  expect main() == 130 and on_disk() == [". dns=a", "Lab"]
}

test "Esc by itself closes a form" {
  run_as_written()
  Stdin.after(1s, "apc-1\rapc-2\x1b")
  Stdin.after(2s, "q")
  expect main() == 0 and on_disk() == [".", "pc-1"]
}

test "the export doesn't take the tree's place through a link while that file is missing" {
  run_as_written()
  file_details.make_symlink("office.json", "out.csv")
  Env.arguments = ["office.json", "--export-to", "out.csv"]
  Stdin.after(1s, "apc-1\r")
  Stdin.after(3s, "x")
  Stdin.after(4s, "q")
  expect main_with(2s, () => { Fs.files.swap_remove("office.json") }) == 0
  expect not Fs.files.has("office.json") and Stdout.out.contains("Not exported")
}

test "however the two files are named, the export is refused just if they're the same" {
  run_as_written()
  io.make_folders("data")
  file_details.make_symlink("data/office.json", "link")
  file_details.make_symlink("link", "link-to-link")
  file_details.make_symlink("data", "folder")
  file_details.make_symlink("data/out.csv", "out-link")

  names: List<Text> = ["data/office.json", "link", "link-to-link", "folder/office.json"]
  export_to = each(names + ["data/out.csv", "out-link"])
  is_missing = each(false, true)
  Env.arguments = [each(names), "--export-to", export_to]
  Stdin.after(1s, "apc-1\r")
  Stdin.after(3s, "x")
  Stdin.after(4s, "q")
  expect main_with(2s, () => {
    if is_missing { Fs.files.swap_remove("data/office.json") }
  }) == 0

  expect Fs.files.get("data/office.json").map(bytes => bytes.starts_with("\{"))
    == if is_missing { none } else { true }
  expect Fs.files.has("data/out.csv") != names.has(export_to)
}

test "a file that can't be read any more is warned of, and stops the export" {
  run_as_written()
  Stdin.after(1s, "apc-1\r")
  Stdin.after(5s, "x")
  Stdin.after(6s, "q")
  expect main_with(2s, () => { Fs.denied = ["office.json"] }) == 0
  expect Stdout.out.contains("so reopen it") and Stdout.out.contains("Not exported")
  expect not Fs.files.has("effective-settings.csv")
}

test "the notice names --exact if text was marked, and with that option nothing is" {
  run_as_written()
  is_exact = each(false, true)
  if is_exact { Env.arguments = ["office.json", "--exact"] }
  Stdin.after(1s, "apc-1\rsciphers\rALL,-SSLv2\rszone\r+01:00\rx")
  Stdin.after(2s, "q")
  expect main() == 0 and Stdout.out.contains("Exported")

  text = io.read_text("effective-settings.csv")
  values = csv.rows(text, ',')[1..].map(row => row[2])
  expect values == if is_exact { ["ALL,-SSLv2", "+01:00"] } else { ["ALL,'-SSLv2", "'+01:00"] }
  expect Fs.files["effective-settings.csv"].starts_with("computer,") == is_exact
  expect Stdout.out.contains("marked") != is_exact and Stdout.out.contains("--exact") != is_exact
}

test "the notice doesn't speak of marks if there are none" {
  run_as_written()
  Stdin.after(1s, "apc-1\rsowner\rO'Brien\rx")
  Stdin.after(2s, "q")
  expect main() == 0 and Stdout.out.contains("Exported") and not Stdout.out.contains("--exact")
}

test "a file in which Proxy would slip past a lock on proxy is refused and left alone" {
  run_as_written()
  text = `{"nodes":[{"path":"A","kind":"group","locks":{"proxy":"a"}},`
    + `{"path":"A/pc","kind":"computer","settings":{"Proxy":"b"}}]}`
  io.save("office.json", text)
  expect main() == 1 and Fs.files["office.json"] == text
  expect Log.lines.any(line => line.ends_with("Proxy in A/pc, and proxy in A"))
}

test "a file with text that isn't valid Unicode is refused and left alone" {
  run_as_written()
  (nodes, escape) = each(
    (
      `{"path":"A","kind":"group"},`
        + `{"path":"A/p1","kind":"computer","settings":{"printer":"B\udcfcro"}},`
        + `{"path":"A/p2","kind":"computer","settings":{"printer":"B\udcf6ro"}}`,
      `\udcfc`,
    ),
    (`{"path":"A\udcfc","kind":"group"}`, `\udcfc`),
    (`{"path":"A","kind":"group","locks":{"a\ud83d":"on"}}`, `\ud83d`),
  )
  text = `{"nodes":[` + nodes + "]}"
  io.save("office.json", text)
  Stdin.after(1s, "apc-1\rq")
  expect main() == 1 and Fs.files["office.json"] == text
  expect Log.lines == [
    "organizer: that file isn't valid: Its text isn't valid Unicode, since it has the unpaired escape {escape}",
  ]
}

test "valid text that looks like such an escape is opened, and saved as it was" {
  run_as_written()
  values = `"a":"\ud83d\ude00","b":"\ufffd","c":"C:\\udcfc"`
  io.save("office.json", `{"nodes":[{"path":"A","kind":"group","settings":{` + values + "}}]}")
  Stdin.after(1s, "apc-1\rq")
  expect main() == 0 and on_disk() == [". a=😀 b=\u{fffd} c=C:\\udcfc", "pc-1"]
}
