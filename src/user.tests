// Drives the real view with no terminal, for every test of the screen.
import extra/term_ui as ui
import extra/tui
import ./app { App }
import ./document
import ./fleet { Fleet }
import ./helpers { describe, example, fleet_of }
import ./view { Screen }

pub const up = "\x1b[A"
pub const down = "\x1b[B"
pub const right = "\x1b[C"
pub const left = "\x1b[D"
pub const home = "\x1b[H"
pub const end = "\x1b[F"
pub const page_up = "\x1b[5~"
pub const page_down = "\x1b[6~"
pub const escape = "\x1b"

// Returns what a terminal sends when the text is pasted into it.
pub fn pasted(text: Str) -> Text { "\x1b[200~{text}\x1b[201~" }

// The sizes of screen on which everything has to be readable.
pub type Columns = Int where 60 <= it <= 120
pub type Rows = Int where 20 <= it <= 40

// `text` is what the screen showed after the last key.
pub type User { screen: Screen, session: ui.Session, pub readonly text: Text = "" }

pub fn User.new(fleet: Fleet, size: (Int, Int)) -> User {
  var user = User { screen: Screen.new(App.new(fleet)), session: ui.Session.new(size) }
  user.render()
  user
}

fn User.render(edit self) {
  frame =
    @session.render((edit provider) => with ui.View = edit provider { view.show(edit @screen) })
  @text = frame.text()
}

pub fn User.press(edit self, keys: Str) {
  @session.send_keys(keys, uses_alt: false)
  @render()
}

// Returns the keys and clicks that the screen is listening for.
pub fn User.active_events(self) -> List<tui.Event> { @session.active_events() }

pub fn User.send(edit self, event: tui.Event) {
  @session.send_event(event)
  @render()
}

// Looks for the text within one row of the screen, where any run of spaces counts as one.
pub fn User.shows(self, text: Str) -> Bool {
  @text.lines().any(line => line.words().list().join(" ").contains(text))
}

pub fn User.app(self) -> read App { @screen.app }

pub fn User.fleet(self) -> List<Text> { describe(@screen.app.fleet.value) }

pub const office: List<Text> = [
  ". proxy=a",
  "Lab proxy=b vpn!=on",
  "Lab/pc-1 vpn=off",
  "Sales",
  "Sales/pc-2 dns=x",
]

// Types the keys into a session that starts with the fleet that `lines` describe.
pub fn after_typing(keys: Str, lines: [Text] = office, size: (Int, Int) = (100, 24)) -> User {
  after_typing_into(fleet_of(lines), keys, size)
}

pub fn after_typing_into(fleet: Fleet, keys: Str, size: (Int, Int) = (100, 24)) -> User {
  var user = User.new(fleet, size)
  user.press(keys)
  user
}

// Types the keys into a session on examples/office.json.
pub fn in_example(keys: Str) -> User { after_typing_into(document.decode(example), keys, (80, 24)) }
