// Generated sessions of the real main, during which the disk fails and others change the files.
import file_details
import tasks
import server/scenarios { HostProcess, main_host, read_file, remove_file, write_file }
import ./document
import ./helpers { describe, fleet_of }
import ./machine
import ./main

const tree_file = "data/office.json"
const event_count = 8

type Event =
  | add_computer
  | change_file
  | remove_file
  | restore_file
  | protect_folder
  | fill_disk
  | mend_disk
  | change_rescue
  | remove_rescue

type Office {
  session: HostProcess,
  // The user's tree, and the one that was last saved.
  latest: List<Text>,
  saved: List<Text>,
  // What others have written, by path. None stands for a file that they removed.
  theirs: Map<Text, Text?> = Map(),
  is_protected: Bool = false,
  is_full: Bool = false,
}

fn json_of(lines: [Text]) -> Text { document.encode(fleet_of(lines)) }

const one_computer: List<Text> = [".", "pc-0"]

fn Office.start(lines: [Text] = one_computer) -> Office {
  write_file(tree_file, json_of(lines))
  Office { session: machine.start("Acme", tree_file), latest: lines, saved: lines }
}

fn Office.shows(self, text: Str) -> Bool { machine.shows(@session, text) }

fn Office.type_keys(self, keys: Str) {
  @session.type_text(keys)
  _ = tasks.sleep(500ms)
}

// Returns the rescue files that the session made, in either folder.
fn Office.rescues(self) -> List<Text> {
  [tree_file, "office.json"]
    .flat_map(stem => List.filled_by(event_count + 1, n => "{stem}.rescue-{n + 1}"))
    .filter(name => read_file(name) is not none and not @theirs.has(name))
}

fn Office.rescue_with_latest(self) -> Text? {
  @rescues().first_where(name => read_file(name) == json_of(@latest))
}

fn Office.write_theirs(edit self, name: Str, text: Str) {
  write_file(name, text)
  @theirs[name] = Text(text)
}

// Makes the event happen, and gives the session the time that it's allowed.
fn Office.undergo(edit self, event: Event) {
  match event {
    :add_computer => {
      name = "pc-{@latest.size}"
      @session.type_text("a{name}\r")
      @latest.push(name)
    }
    :change_file => @write_theirs(tree_file, json_of(["pc-theirs"]))
    :remove_file => {
      remove_file(tree_file)
      @theirs[tree_file] = none
    }
    :restore_file => {
      @write_theirs(tree_file, json_of(@saved))
      @theirs.swap_remove(tree_file)
    }
    :protect_folder => @is_protected = true
    :fill_disk => @is_full = true
    :mend_disk => (@is_protected, @is_full) = (false, false)
    :change_rescue => for name in @rescues() { @write_theirs(name, "other text") }
    :remove_rescue => for name in @rescues() { remove_file(name) }
  }

  main_host().run_function(() => {
    file_details.chmod("data", if @is_protected { 0o555 } else { 0o755 }) catch e { panic("{e}") }
  })

  main_host().edit_disk(disk => {
    disk.free_bytes = if @is_full { 0 } else { 1 << 20 }
  })

  _ = tasks.sleep(if event is :add_computer { 1s } else { 3s })
  if not (@theirs.has(tree_file) or @is_protected or @is_full) { @saved = @latest }
}

fn Office.check_files(self) {
  for name, text in @theirs { expect read_file(name) == text }
  if not @theirs.has(tree_file) { expect read_file(tree_file) == json_of(@saved) }

  // One that's no longer needed may only stay where it can't be removed.
  needed = if @saved == @latest { 0 } else { 1 }
  expect @rescues().count(name => not (@is_protected and name.starts_with("data/"))) <= needed
  expect @saved == @latest or @is_full or @rescue_with_latest() is not none
}

test "unsaved work is in one rescue file if it can be, and nobody else's file is touched" (
  events: [Event; event_count],
) with scenarios {
  set_time_limit(120s)
  scenarios.run(main.main, autostart: false, () => {
    var office = Office.start()
    for event in events {
      office.undergo(event)
      office.check_files()
      expect office.shows("Not saved") == (office.saved != office.latest)
      if office.rescue_with_latest() is some(name) and office.saved != office.latest {
        expect office.shows(name)
      }
    }

    office.session.type_text("q")
    exit_code = office.session.wait_for_exit(5s)
    office.check_files()
    is_saved = office.saved == office.latest
    expect exit_code == if is_saved { 0 } else { 1 }
    rescue = office.rescue_with_latest()
    expect office.session.terminal_output().contains(`"nodes"`) == (not is_saved and rescue is none)
    if not is_saved and rescue is some(name) { expect office.session.stderr().contains(name) }
  })
}

const export_file = "effective-settings.csv"

// The keys that open each kind of dialog, with some of its text. The previews fill the screen.
const dialogs: List<(Text, Text)> = [
  ("a", "Enter accept"),
  ("/", "Enter accept"),
  ("/pc-0\rm", "Enter accept"),
  ("/pc-0\rm\r", "y move"),
  ("c", "y clean up"),
  ("C", "y consolidate"),
  ("C\r", "pc-0: dns goes from a to (inherited)."),
]

test "the warning is up, and x is refused, just while the file is someone else's" (
  events: [Event; event_count],
) with scenarios {
  set_time_limit(120s)
  scenarios.run(main.main, autostart: false, () => {
    var office = Office.start()
    for event in events {
      office.undergo(event)
      expect office.shows("reopen") == office.theirs.has(tree_file)

      remove_file(export_file)
      office.type_keys("x")
      is_theirs = office.theirs.get(tree_file) is some(some(_))
      is_exported = not (is_theirs or office.is_full)
      expect (read_file(export_file) is not none) == is_exported
      expect office.shows(if is_exported { "Exported" } else { "Not exported" })
    }
  })
}

test "no dialog hides the warning, which comes and goes while it's open" with scenarios {
  scenarios.run(main.main, autostart: false, () => {
    (keys, text) = each(dialogs)
    var office = Office.start([". dns=a", "Lab", "pc-0 dns=a"])
    office.type_keys(keys)
    office.undergo(each(Event.change_file, Event.remove_file))
    expect office.shows("Someone else has") and office.shows("reopen it.") and office.shows(text)
    office.undergo(:restore_file)
    expect not office.shows("reopen") and office.shows(text)
  })
}
