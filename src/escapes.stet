// JSON escapes a character beyond U+FFFF as a pair of halves, such as \ud83d\ude00. One half
// without the other isn't valid Unicode. The json package can say that a text has such a half but
// not where, so this asks it about one or two escapes at a time.
import json

const half_size = `\ud83d`.size
const pair_size = `\ud83d\ude00`.size

// Once it's cut off from what follows, any half is a lone one.
fn starts_with_half(bytes: [u8]) -> Bool { json.has_lone_surrogate(bytes.first_items(half_size)) }

// With the next escape beside it, a half stops being a lone one only if the two make a pair.
fn starts_with_pair(bytes: [u8]) -> Bool {
  starts_with_half(bytes) and not json.has_lone_surrogate(bytes.first_items(pair_size))
}

// Returns the first half that isn't in a pair, as it's written.
pub fn first_unpaired_escape(bytes: [u8]) -> Text? {
  var rest = bytes
  loop {
    rest = rest[try rest.find('\\')..]
    if not starts_with_half(rest) {
      // This passes over the escaped character too, since it may be a backslash.
      rest = try rest.slice(2, rest.size)
    } else if starts_with_pair(rest) {
      rest = try rest.slice(pair_size, rest.size)
    } else {
      return rest.first_items(half_size).utf8_lossy()
    }
  }
}
