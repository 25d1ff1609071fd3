import ./fleet { Entry }
import ./helpers { fleet_of, id_of }
import ./user { Columns, Rows, User, after_typing_into, down, end, home, page_down, page_up, up }

// Returns characters that no value with another `number` has.
fn long_value(number: Int, size: Int) -> Text {
  List
    .filled_by(size, n => "{Char.of(u32(0x20000 + number * 5000 + n)) else panic("it's a letter")}")
    .join("")
}

// Leaves out the scroll bar, whose length is a guess from the items that have been in view.
fn User.screen_after(edit self, keys: Str) -> Text {
  @press(keys)
  @text.replace("┃", " ")
}

// Presses the key until the screen stops changing, and returns each screen on the way.
fn User.screens(edit self, key: Str) -> List<Text> {
  var screens: List<Text> = [@screen_after("")]
  loop {
    next = @screen_after(key)
    if next == screens.last() { return screens }
    screens.push(next)
  }
}

// Has a move refused by a lock on each of these values.
fn refused(values: [Text], size: (Int, Int)) -> User {
  var fleet = fleet_of(["New", "pc"])
  for at, value in values {
    fleet.put(id_of(fleet, "New"), "cert{at}", Entry { value, is_locked: true })
    fleet.put(id_of(fleet, "pc"), "cert{at}", Entry { value: "mine{at}" })
  }

  user = after_typing_into(fleet, "/pc\rmnew\rk", size)
  expect user.shows("Refused")
  user
}

fn shows_whole_refusal(screens: [Text], values: [Text]) -> Bool {
  all = screens.join("\n")
  Set.of(all.char_list()).has_all(Set.of(values.join("").char_list()))
    and every at in 0..values.size { all.contains("but Acme/pc has mine{at}.") }
}

test "a long refusal can be read to its end and back, with the keys that the help names" {
  set_time_limit(120s)
  (count, size) = each((1, 1500), (3, 5000))
  values = List.filled_by(count, n => long_value(n, size))
  var user = refused(values, (80, 24))
  screens = user.screens(down)
  expect shows_whole_refusal(screens, values)
  expect screens.all(screen => screen.contains("down read on") and screen.contains("up read back"))
  expect user.screen_after("y") == screens.last() and user.app().revision == 0
  expect user.screens(up).last() == screens.first()
}

type LockedSize = Int where 1 <= it <= 900
type LockCount = Int where 1 <= it <= 8

test "every line of any refusal can be read, and the help says how just if they don't all fit" (
  value_sizes: [LockedSize; 8],
  count: LockCount,
  size: (Columns, Rows),
) {
  set_time_limit(120s)
  values = List.filled_by(count, n => long_value(n, value_sizes[n]))
  (forward, back) = each((down, up), (page_down, page_up))
  var user = refused(values, size)
  screens = user.screens(forward)
  expect shows_whole_refusal(screens, values)
  expect screens[0].contains("down read on") == not shows_whole_refusal(screens[..1], values)
  expect user.screens(back).last() == screens[0]
  expect user.screen_after(end) == screens.last() and user.screen_after(home) == screens[0]
}

test "the help names the keys as soon as a refusal is one row too long" {
  set_time_limit(120s)
  values = [long_value(0, each(300..600))]
  var user = refused(values, (each(79, 80), 24))
  screens = user.screens(down)
  expect screens[0].contains("down read on") == (screens.size > 1)
  expect shows_whole_refusal(screens, values)
}
