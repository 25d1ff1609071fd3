import unicode

// Returns what a person can make out of the text on a screen.
fn appearance(text: Str) -> Text {
  seen = text.char_list().map(char => {
    if unicode.is_default_ignorable(char) { return "" }
    if char.is_unsafe_to_print() { return "?" }
    if char.is_space() { " " } else { "{char}" }
  })

  seen.join("").trim()
}

// Each is hard to see, or is like something that the screen itself adds.
const pieces: List<Text> = [
  "",
  "a",
  " ",
  "\u{a0}",
  "\u{200b}",
  "\n",
  "?",
  "“",
  "”",
  "‹U+000A›",
  ", locked",
  "(not set)",
]

test "no two entries look the same" {
  var values: List<Text?> = [none]
  for first in pieces {
    for second in pieces {
      for third in pieces { values.push(first + second + third) }
    }
  }

  var entries = Map<Text, Entry>()
  for value in values {
    for is_locked in [false, true] {
      entry = Entry { value, is_locked }
      expect entries.get_or_insert(appearance(entry_text(entry)), entry) == entry
    }
  }
}

test "an ordinary value is shown as it is" {
  value = each("15 min", "München", "हिन्दी", `\\server\new`, "a, b (c)")
  expect value_text(value) == value
}
