import ./helpers { Sprout, describe, fleet_of, grow }

fn refusal(nodes: Str) -> Text {
  _ = decode(`{"nodes":[` + nodes + "]}") catch e { return e.reason }
  "accepted"
}

const top = `{"path":"A","kind":"group"}`

test "a file may list a member before its group" {
  fleet = decode(`
    {"nodes":[
    {"path":"Acme/pc-1","kind":"computer","settings":{"dns":null}},
    {"path":"Acme","kind":"group","settings":{"dns":"a"},"locks":{"vpn":"on"}}]}
    `)
  expect describe(fleet) == [". dns=a vpn!=on", "pc-1 dns=-"]
}

test "what's saved reads back" (sprouts: List<Sprout>) {
  fleet = grow(sprouts)
  expect describe(decode(encode(fleet))) == describe(fleet)
}

test "any value reads back, under any setting that has a name" (setting: Text, entry: Entry) {
  var fleet = fleet_of([])
  fleet.put(root, setting, entry)
  if setting.is_empty() {
    expect decode(encode(fleet)) fails Invalid { reason: "Acme: A setting needs a name." }
  } else {
    expect decode(encode(fleet)).entry(root, setting) == entry
  }
}

test "any names that are accepted read back" (names: (Text, Text, Text)) {
  var fleet = fleet_of([])
  fleet.rename(root, names.0) catch _ {}
  group = fleet.add(root, names.1, :group) catch _ { root }
  _ = fleet.add(group, names.2, :computer) catch _ { root }
  expect decode(encode(fleet)).tree.nodes == fleet.tree.nodes
}

test "a file that isn't one tree is refused, with the reason" {
  expect refusal("") == "There are no groups."
  expect refusal(`{"path":"A","kind":"computer"}`) == "A: It needs a group above it."
  expect refusal(`{"path":" A","kind":"group"}`) == " A: {Problem.bad_name.message}"
  expect refusal(`{"path":"A/B","kind":"group"}`) == "A/B: It needs a group above it."
  expect refusal(top + `,{"path":"B","kind":"group"}`) == "B: There's already a top group."
  expect refusal(top + `,{"path":"A/B/C","kind":"group"}`) == "A/B/C: Its group isn't listed."
  expect refusal(top + `,{"path":"A/b","kind":"group"},{"path":"A/B","kind":"group"}`)
    == "A/B: {Problem.name_taken.message}"
  expect refusal(top + `,{"path":"A/B","kind":"computer"},{"path":"A/B/C","kind":"computer"}`)
    == "A/B/C: {Problem.not_a_group.message}"
}

test "settings that could be read in two ways, or would be dropped, are refused" {
  expect refusal(top + `,{"path":"A/B","kind":"computer","locks":{"vpn":"on"}}`)
    == "A/B: Only a group can lock a setting."
  expect refusal(`{"path":"A","kind":"group","settings":{"vpn":"on"},"locks":{"vpn":"off"}}`)
    == "A: vpn is in both settings and locks."
  expect refusal(`{"path":"A","kind":"group","settings":{"vpn":"on","vpn":"off"}}`)
    .contains("appears twice")
  expect refusal(`{"path":"A","kind":"group","lock":{"vpn":"on"}}`).contains("isn't known")
}

fn node_with(path: Str, field: Str, setting: Str) -> Text {
  "\{\"path\":\"{path}\",\"kind\":\"group\",\"{field}\":\{\"{setting}\":null}}"
}

test "a setting that's spelled in two ways is refused, wherever they are" {
  (first, second) = each(("Proxy", "proxy"), ("BÜRO", "büro"), ("Bu\u{308}ro", "büro"))
  (first_path, second_path) = each(("A/B", "A/C"), ("A/C", "A/B"))
  nodes = [
    top,
    node_with(first_path, each("settings", "locks"), first),
    node_with(second_path, each("settings", "locks"), second),
  ]
  expect refusal(nodes.join(","))
    == "One setting is spelled in two ways: {first} in {first_path}, and {second} in {second_path}"
  expect refusal(`{"path":"A","kind":"group","settings":{"vpn":"on"},"locks":{"VPN":"off"}}`)
    == "One setting is spelled in two ways: VPN in A, and vpn in A"
}

test "names that differ by more than case are still two settings" {
  other = each("proxy2", "próxy", "proxy ")
  expect refusal("{node_with("A", "locks", "proxy")},{node_with("A/B", "settings", other)}")
    == "accepted"
}

test "an empty setting name is refused, with its path" {
  expect refusal("{top},{node_with("A/B", each("settings", "locks"), "")}")
    == "A/B: A setting needs a name."
}

test "damaged input never panics" (bytes: List<u8>) {
  _ = decode(bytes) catch _ { return }
}

// A way to write part of a string, and the character that it gives. Half of a pair gives none.
table Piece           | written: Str | char: Str {
  letter              | "u"          | "u"
  like_escape         | "udcfc"      | "udcfc"
  backslash           | `\\`         | `\`
  quote               | `\"`         | `"`
  replacement         | "\u{fffd}"   | "\u{fffd}"
  escaped_replacement | `\ufffd`     | "\u{fffd}"
  below_halves        | `\ud7ff`     | "\u{d7ff}"
  above_halves        | `\ue000`     | "\u{e000}"
  first_half          | `\uD83D`     | ""
  second_half         | `\ude00`     | ""
}

type Meaning = text(Text) | unpaired(Piece)

fn meaning(pieces: [Piece]) -> Meaning {
  (text, size) = match pieces {
    [] => return :text("")
    [:first_half, :second_half, ..] => ("😀", 2)
    [:first_half | :second_half, ..] => return :unpaired(pieces[0])
    else => (pieces[0].char, 1)
  }

  match meaning(pieces[size..]) {
    :text(rest) => :text("{text}{rest}")
    :unpaired(piece) => :unpaired(piece)
  }
}

test "text anywhere in a file is saved as it was meant, or the file is refused for it" {
  pieces = [each(Piece.all), each(Piece.all), each(Piece.all)]
  template = each(
    `{"path":"A@","kind":"group","settings":{},"locks":{}}`,
    `{"path":"A","kind":"group","settings":{"@":"on"},"locks":{}}`,
    `{"path":"A","kind":"group","settings":{"vpn":"@"},"locks":{}}`,
    `{"path":"A","kind":"group","settings":{},"locks":{"@":"on"}}`,
    `{"path":"A","kind":"group","settings":{},"locks":{"vpn":"@"}}`,
  )
  node = template.replace("@", pieces.map(piece => Text(piece.written)).join(""))
  match meaning(pieces) {
    :unpaired(piece) => expect refusal(node).contains("isn't valid Unicode")
      and refusal(node).ends_with(piece.written)
    :text(text) => {
      quoted = json.quote(text)
      meant = template.replace("@", quoted[1..quoted.size - 1])
      saved = encode(decode(`{"nodes":[` + node + "]}"))
      expect json.normalize(saved) == json.normalize(`{"nodes":[` + meant + "]}")
    }
  }
}

test "bytes that aren't UTF-8 are refused too" {
  letter: List<u8> = each([0xfc], [0xed, 0xb3, 0xbc])
  expect decode(concat([`{"nodes":[{"path":"B`, letter, `ro","kind":"group"}]}`])) fails _
}
