// All that a choice depends on can be read, however long it is and whatever it looks like.
import ./fleet { Entry }
import ./helpers { fleet_of, id_of }
import ./user { Columns, Rows, after_typing, after_typing_into, right }

const finance = "Europe-and-Africa/United-Kingdom/London-Headquarters/Finance-and-Accounting"
const pac = "https://config.intranet.acme.example/proxy/autoconfig/europe/united_kingdom"

test "long paths and values can be told apart, from choosing a move to accepting it" {
  lines: List<Text> = [
    "{finance} pac={pac}/finance.pac",
    "{finance}/Payroll/pc-london-finance-01",
    "{finance}/Treasury pac={pac}/treasury.pac",
  ]
  (keys, text) = each(
    ("mtreasury\r", "treasury.pac"),
    ("mtreasury\r", "Accounting/Treasury"),
    ("m", "Accounting/Treasury"),
    ("", "pc-london-finance-01"),
  )
  expect after_typing("/pc-\r{keys}", lines, (80, 24)).shows(text)
}

// Returns letters that no other `block` has, so that each can be looked for on a screen.
fn letters(block: Int, count: Int) -> Text {
  List
    .filled_by(count, n => "{Char.of(u32(0x1401 + block * 200 + n)) else panic("it's a letter")}")
    .join("")
}

// Returns every letter that's on the screen after the keys, or comes into view with Right.
fn readable(keys: Str, lines: [Text], size: (Int, Int)) -> Set<Char> {
  var user = after_typing(keys, lines, size), seen = Set<Char>()
  for _ in 0..20 {
    seen.extend(user.text.char_list())
    user.press(right)
  }

  seen
}

type NameSize = Int where 1 <= it <= 60
type ValueSize = Int where 1 <= it <= 200

test "whatever its length, all that a choice depends on can be read" (
  names: (NameSize, NameSize),
  values: (ValueSize, ValueSize),
  size: (Columns, Rows),
) {
  set_time_limit(120s)
  (group, setting) = (letters(0, names.0), letters(0, 200).last_bytes(names.1 * 3))
  (was, offered) = (letters(1, values.0), letters(2, values.1))
  lines: List<Text> = [
    "Old {setting}={was}",
    "Old/pc-1",
    "Old/pc-2 {setting}={was}",
    "{finance}/{group} {setting}={offered}",
  ]
  choose = "/pc-1\rm{group}"
  (keys, text) = each(
    ("/pc-1\rmaccounting/", group),
    ("{choose}\r", group + setting + was + offered),
    ("{choose}\rk", group + setting + was),
    ("c", setting + was),
    ("C", setting),
    ("C\r", setting + was),
    ("/pc-1\r\t", setting + was),
    ("/{group}\rd", group),
  )
  expect readable(keys, lines, size).has_all(Set.of(text.char_list()))
}

const lab_into_sales = "/Lab\rmSales\r"

test "a preview shows how two values differ, even by a character that can't be seen" {
  (was, offered, row) = each(
    ("on\u{a0}", "on", "“on‹U+00A0›” on"),
    ("o\u{200b}n", "on", "“o‹U+200B›n” on"),
    ("a\nb", "a?b", "“a‹U+000A›b” a?b"),
  )
  var fleet = fleet_of(["Old/Lab", "Sales"])
  fleet.put(id_of(fleet, "Old"), "vpn", Entry { value: was })
  fleet.put(id_of(fleet, "Sales"), "vpn", Entry { value: offered })
  expect after_typing_into(fleet, lab_into_sales).shows("Lab vpn {row}")
}

test "a setting whose name only looks like another's is marked" {
  lines: List<Text> = [". vpn!=on", "Old/Lab", "Sales vpn\u{200b}=off"]
  keys = each("", lab_into_sales, "{lab_into_sales}k")
  expect after_typing(keys, lines).shows("“vpn‹U+200B›” (")
}
