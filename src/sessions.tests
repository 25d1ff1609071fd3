// These tests run whole sessions of the real main on a simulated machine.
import file_details
import io
import system
import tasks
import server/scenarios { HostProcess, becomes_true, main_host, read_file, write_file }
import ./document
import ./helpers { describe, example, fleet_of }
import ./machine { press, shows, start }
import ./main
import ./user { down, pasted }

fn on_disk(name: Str = "office.json") -> List<Text> {
  describe(document.decode(read_file(name) else return []))
}

// Writes the tree's file as another program would.
fn write_office(proxy: Str) {
  write_file("office.json", document.encode(fleet_of(["Berlin proxy={proxy}", "Berlin/pc-1"])))
}

test "a change is saved without quitting, so it survives a kill" with scenarios {
  scenarios.run(main.main, autostart: false, () => {
    first = start("All")
    press(first, "apc-1\r", "Added pc-1.")
    expect becomes_true(1s, () => on_disk() == [".", "pc-1"])
    first.signal(:kill)
    press(start("All"), "", "pc-1")
  })
}

test "n turns down a deletion, which leaves nothing to undo and the file as it was" with scenarios {
  scenarios.run(main.main, autostart: false, () => {
    write_file("office.json", example)
    session = start("Acme")
    press(session, "/design\rd", "This deletes 3 computers and 1 group.")
    press(session, "nu", "There's nothing to undo.")
    expect not shows(session, "This deletes")
    session.type_text("q")
    expect session.wait_for_exit(5s) == 0
    expect read_file("office.json") is some(text) and text.bytes == example
  })
}

test "Enter twice turns not set into an empty value, and a paste's line breaks become spaces"
    with scenarios {
  scenarios.run(main.main, autostart: false, () => {
    write_file("office.json", document.encode(fleet_of([". dns=a", "pc dns=-"])))
    session = start("Acme")
    press(session, "{down}\t\r\r", "pc now has dns = “”.")
    press(session, "sbanner\r{pasted("one\ntwo\r\nthree")}\r", "pc now has banner")
    expect becomes_true(1s, () => on_disk() == [". dns=a", "pc banner=one two three dns="])
  })
}

test "of two sessions that change the file at once, one is saved and the other is told"
    with scenarios {
  scenarios.run(main.main, autostart: false, () => {
    (first, second) = (start("All"), start("All"))
    first.type_text("apc-1\rq")
    second.type_text("apc-2\rq")
    exits = (first.wait_for_exit(5s), second.wait_for_exit(5s))
    expect (exits == (0, 1) and on_disk() == [".", "pc-1"])
      or (exits == (1, 0) and on_disk() == [".", "pc-2"])
  })
}

test "work that can't be saved outlasts the terminal, and a kill" with scenarios {
  scenarios.run(main.main, autostart: false, () => {
    write_office("proxy.berlin")
    write_file("office.json.rescue-1", "other text")
    session = start("Berlin")
    write_office("proxy.new")
    press(session, "anew-1\r", "Not saved")
    press(session, "anew-2\r", "Added new-2.")
    _ = tasks.sleep(1s)
    expect shows(session, "office.json.rescue-2")
    session.signal(each(:hup, :kill))
    _ = session.wait_for_exit(5s)

    expect on_disk("office.json.rescue-2")
      == [".", "Berlin proxy=proxy.berlin", "Berlin/pc-1", "new-1", "new-2"]
    expect on_disk() == [".", "Berlin proxy=proxy.new", "Berlin/pc-1"]
    expect read_file("office.json.rescue-1") == "other text"
    expect read_file("office.json.rescue-3") is none
  })
}

// Starts a session, changes its file and adds new-1.
fn start_unsaved() -> HostProcess {
  write_office("proxy.berlin")
  session = start("Berlin")
  write_office("proxy.new")
  press(session, "anew-1\r", "Your work is in ./office.json.rescue-1")
  session
}

test "quitting unsaved names the rescue file, and prints no JSON" with scenarios {
  scenarios.run(main.main, autostart: false, () => {
    session = start_unsaved()
    session.type_text(each("q", "\x03"))
    expect session.wait_for_exit(5s) == 1 and session.stderr().contains("office.json.rescue-1")
    expect not session.terminal_output().contains("nodes")
  })
}

test "once the file is put back, the work is saved and the rescue file goes" with scenarios {
  scenarios.run(main.main, autostart: false, () => {
    session = start_unsaved()
    write_office("proxy.berlin")
    expect becomes_true(3s, () => not shows(session, "Not saved"))
    expect not shows(session, "reopen")
    expect on_disk().has("new-1") and read_file("office.json.rescue-1") is none
    session.type_text("q")
    expect session.wait_for_exit(5s) == 0
  })
}

test "sessions that can't save at the same time each get a rescue file" with scenarios {
  scenarios.run(main.main, autostart: false, () => {
    sessions = [start("All"), start("All"), start("All")]
    write_office("proxy.new")
    for at, session in sessions { session.type_text("apc-{at}\rq") }
    for at, session in sessions {
      expect session.wait_for_exit(5s) == 1
      expect [1, 2, 3].any(number => {
        name = "office.json.rescue-{number}"
        session.stderr().contains(name) and on_disk(name) == [".", "pc-{at}"]
      })
    }
  })
}

test "a changed file is noticed with no key pressed, and isn't exported" with scenarios {
  scenarios.run(main.main, autostart: false, () => {
    write_office("proxy.berlin")
    session = start("Berlin")
    press(session, "x", "Exported")
    write_file("effective-settings.csv", "the earlier export")

    write_office("proxy.new")
    if each(false, true) { expect becomes_true(3s, () => shows(session, "reopen")) }

    press(session, "x", "Not exported")
    session.type_text("q")
    expect session.wait_for_exit(5s) == 0
    expect read_file("effective-settings.csv") == "the earlier export"
    expect read_file("office.json.rescue-1") is none
  })
}

test "a consolidation is saved, or else rescued" with scenarios {
  scenarios.run(main.main, autostart: false, () => {
    write_file("office.json", document.encode(fleet_of(["pc-1 dns=a", "pc-2 dns=a"])))
    session = start("Acme")
    press(session, "C", "[x] dns")
    is_theirs = each(false, true)
    if is_theirs { write_office("proxy.new") }
    press(session, "y", "Consolidated")
    name = if is_theirs { "office.json.rescue-1" } else { "office.json" }
    expect becomes_true(1s, () => on_disk(name) == [". dns=a", "pc-1", "pc-2"])
  })
}

fn mode_of(name: Str) -> Int? {
  main_host().run_function(() => {
    file_details.metadata(system.any_path(name), follow: true)?.mode catch e { panic("{e}") }
  })
}

test "the rescue file of a private tree is private too, and stays so" with scenarios {
  scenarios.run(main.main, autostart: false, () => {
    write_file("office.json", example)
    main_host()
      .run_function(() => file_details.chmod("office.json", 0o600) catch e { panic("{e}") })
    (first, second) = (start("Acme"), start("Acme"))
    press(first, "apc-1\r", "Added pc-1.")
    expect becomes_true(1s, () => on_disk().has("pc-1"))

    rescue = "office.json.rescue-1"
    press(second, "apc-2\r", rescue)
    expect mode_of(rescue) == 0o600
    second.type_text("apc-3\r")
    expect becomes_true(1s, () => on_disk(rescue).has("pc-3")) and mode_of(rescue) == 0o600
    second.type_text("q")
    expect second.wait_for_exit(5s) == 1 and on_disk(rescue).has("pc-2")
    expect mode_of(rescue) == 0o600 and mode_of("office.json") == 0o600
  })
}

test "a rescue file in the working folder is private, even if the tree isn't" with scenarios {
  scenarios.run(main.main, autostart: false, () => {
    write_file("data/office.json", example)
    main_host().run_function(() => file_details.chmod("data", 0o700) catch e { panic("{e}") })
    session = start("Acme", "data/office.json")
    main_host().run_function(() => io.rename("data", "renamed") catch e { panic("{e}") })
    press(session, "apc-1\r", "Your work is in ./office.json.rescue-1")
    expect mode_of("office.json.rescue-1") == 0o600 and mode_of("renamed/office.json") == 0o644
  })
}
