// The list of every computer's settings with their sources, as CSV.
import csv
import ./fleet { Fleet, resolved }
import ./tree { Id }

// Without this, Excel doesn't read the file as UTF-8.
const byte_order_mark = "\u{feff}"

const header: List<Text> = ["computer", "setting", "value", "is_set", "source", "is_locked"]

// Says that the row gives this computer's value for the setting, and where that comes from.
pub spec fn reports(row: [Text], fleet: Fleet, id: Id, setting: Str) -> Bool {
  found = resolved(fleet, id, setting)
  row.size == 6
    and row[0].bytes == fleet.tree.path_of(id)
    and row[1] == setting
    and (if found.value is some(value) {
      row[2] == value and row[3] == "yes"
    } else {
      row[2] == "" and row[3] == "no"
    })
    and (found.source is some(source) and row[4].bytes == fleet.tree.path_of(source))
    and row[5] == if found.is_locked { "yes" } else { "no" }
}

// Says that the row has only the computer's path, and that no setting applies to it.
pub spec fn reports_nothing(row: [Text], fleet: Fleet, id: Id) -> Bool {
  row.size == 6
    and row[0].bytes == fleet.tree.path_of(id)
    and (every at in 1..6 { row[at] == "" })
    and every setting: Text { resolved(fleet, id, setting).source is none }
}

pub spec fn is_row_of(row: [Text], fleet: Fleet, id: Id) -> Bool {
  reports_nothing(row, fleet, id) or (row.size == 6 and reports(row, fleet, id, row[1]))
}

// Unless it's exact, the writer marks any text that a spreadsheet would run as a formula.
pub fn to_csv(fleet: Fleet, is_exact: Bool = false) -> Text {
  // Every row is true.
  claim before csv.Writer.write_row(_, row) {
    row == header or any id: Id { fleet.tree.is_computer(id) and is_row_of(row, fleet, id) }
  }

  // No computer is left out, and nor is any setting that applies to it.
  claim every id: Id {
    if fleet.tree.is_computer(id) {
      any csv.Writer.write_row(_, row) returned _ { is_row_of(row, fleet, id) }
    }
  }

  claim every id: Id, setting: Text {
    if fleet.tree.is_computer(id) and resolved(fleet, id, setting).source is not none {
      any csv.Writer.write_row(_, row) returned _ { reports(row, fleet, id, setting) }
    }
  }

  // What's returned is the writer's text, with all of those rows in it.
  claim before csv.Writer.write_row(_, _) { not csv.Writer.take_text called }
  claim csv.Writer.take_text.calls.size == 1
  claim last csv.Writer.take_text returned text
    and result == if is_exact { text } else { byte_order_mark + text }

  claim before csv.Writer.write_row(used, _) { used.escapes_formulas() != is_exact }

  var writer = if is_exact { csv.Writer.for_programs(',') } else { csv.Writer.for_people(',') }
  writer.write_row(header)
  settings = fleet.settings()
  ids = fleet.tree.outline()
  for at, id in ids {
    invariant every done in ids[..at] {
      if fleet.tree.is_computer(done) {
        any csv.Writer.write_row(_, row) returned _ { is_row_of(row, fleet, done) }
      }
    }

    invariant every done in ids[..at] {
      every setting: Text {
        if fleet.tree.is_computer(done) and resolved(fleet, done, setting).source is not none {
          any csv.Writer.write_row(_, row) returned _ { reports(row, fleet, done, setting) }
        }
      }
    }

    if fleet.tree.is_computer(id) { write_rows(edit writer, rows_of(fleet, id, settings)) }
  }

  text = writer.take_text()
  if is_exact { text } else { byte_order_mark + text }
}

// Says that `text`, which is an export of the fleet, has a ' that isn't part of a name or a value.
pub fn has_marks(text: Str, fleet: Fleet) -> Bool {
  text.has('\'') and text.count("'") > to_csv(fleet, is_exact: true).count("'")
}

fn write_rows(edit writer: csv.Writer, rows: [List<Text>]) {
  claim before csv.Writer.write_row(_, row) { rows.has(row) }
  claim every row in rows {
    any csv.Writer.write_row(_, written) returned _ { written == row }
  }

  for row in rows { writer.write_row(row) }
}

fn yes_or_no(is_true: Bool) -> Str {
  if is_true { "yes" } else { "no" }
}

fn rows_of(fleet: Fleet, id: Id, settings: [Text]) -> List<List<Text>> {
  proved require every setting: Text {
    settings.has(setting) or resolved(fleet, id, setting).source is none
  }

  claim not result.is_empty() and every row in result { is_row_of(row, fleet, id) }
  claim every setting: Text {
    resolved(fleet, id, setting).source is none
      or any row in result { reports(row, fleet, id, setting) }
  }

  path = fleet.tree.path(id)
  var rows = List<List<Text>>()
  for setting in settings {
    invariant every row in rows { is_row_of(row, fleet, id) }

    found = fleet.effective(id, setting)
    source = found.source else continue
    row: List<Text> = [
      path,
      setting,
      found.value else "",
      yes_or_no(found.value is not none),
      fleet.tree.path(source),
      yes_or_no(found.is_locked),
    ]
    rows.push(row)
  }

  // A computer that nothing applies to is still listed.
  if rows.is_empty() { rows.push([path, "", "", "", "", ""]) }
  rows
}
