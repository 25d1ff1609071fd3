// The list of every computer's settings with their sources, as CSV.
import csv
import ./fleet { Fleet }
import ./tree { Id }

// The writer marks any cell that a spreadsheet would run as a formula.
pub fn to_csv(fleet: Fleet) -> Text {
  var writer = csv.Writer.for_people(',')
  writer.write_row(["computer", "setting", "value", "is_set", "source", "is_locked"])
  settings = fleet.settings()
  for id in fleet.tree.outline() {
    if fleet.tree.is_computer(id) { write_computer(edit writer, fleet, id, settings) }
  }

  writer.take_text()
}

fn yes_or_no(is_true: Bool) -> Str {
  if is_true { "yes" } else { "no" }
}

fn write_computer(edit writer: csv.Writer, fleet: Fleet, id: Id, settings: [Text]) {
  path = fleet.tree.path(id)
  var has_settings = false
  for setting in settings {
    found = fleet.effective(id, setting)
    source = found.source else continue
    has_settings = true
    writer.write_row([
      path,
      setting,
      found.value else "",
      yes_or_no(found.value is not none),
      fleet.tree.path(source),
      yes_or_no(found.is_locked),
    ])
  }

  // A computer that nothing applies to is still listed.
  if not has_settings { writer.write_row([path, "", "", "", "", ""]) }
}
