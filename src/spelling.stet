// Which names spell the same setting. A fleet spells each of its settings in one way, so that
// "Proxy" can't slip past a lock on "proxy". A file that doesn't is refused, and a typed name takes
// the spelling that's in use.
import unicode

// Two names spell the same setting if they have the same key, which ignores case and how an accent
// is stored. The brackets keep a space at either end, which makes another setting.
pub fn spelling_key(setting: Str) -> Text { unicode.name_key("[{setting}]") }

// Returns the one of a fleet's settings that the typed name stands for, or else the name for a new
// one. Spaces around it are ignored, so it never stands for a setting that has a space at an end.
pub fn usual_spelling(settings: [Text], typed: Str) -> Text {
  name = unicode.trim(typed)
  key = spelling_key(name)
  settings.first_where(setting => spelling_key(setting) == key) else name
}
