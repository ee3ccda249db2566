// Both input files are CSV with a time in each row. This module reads what they have in common.
import csv
import time

// How a file writes its times. A local time is kept as if it were UTC, which gives the right
// lengths of time as long as it's only compared with other local times.
pub type Zone = local | offset(time.Offset)

pub data Row { line: Size, at: Moment, zone: Zone, value: Text }

// Why a file was refused.
pub data Invalid { line: Size, message: Text }

// Returns each row's time, and its cell in `column`. Other columns are ignored.
pub fn parse(text: Str, column: Str) -> List<Row> {
  parse_csv(text, column) catch csv.ParseError(error) {
    fail Invalid { line: error.line, message: error.kind.message().text() }
  }
}

fn parse_csv(text: Str, column: Str) -> List<Row> {
  // A named reader would refuse a name that's repeated among the columns that we ignore.
  var reader = csv.reader(text, ',')
  if not reader.next() { fail Invalid { line: 1, message: "the file has no header" } }

  check_for_hidden_rows(reader.row, reader.line)
  names = reader.row.map(name => name.trim().lower_ascii())
  time_column = find_column(names, "time", reader.line)
  value_column = find_column(names, column, reader.line)

  var rows = List<Row>()
  while reader.next() {
    line = reader.line
    if reader.row.size != names.size { fail csv.ParseError { line, kind: :wrong_cell_count } }
    check_for_hidden_rows(reader.row, line)

    written = reader.row[time_column].trim()
    (at, zone) = parse_time(written)
      else fail Invalid { line, message: "\"{written}\" isn't a time such as 2027-01-05 09:30:00" }

    rows.push(Row { line, at, zone, value: reader.row[value_column].trim() })
  }

  rows
}

// Two stray quotes, such as ditto marks, make one cell of all that's between them. A row that's
// hidden in that way can't be told from a note of two lines, so no cell may have a line break.
fn check_for_hidden_rows(cells: [Text], line: Size) {
  if cells.any(cell => cell.has('\n') or cell.has('\r')) {
    fail Invalid { line, message: "a quoted cell runs on past its line, and may be hiding a row" }
  }
}

fn find_column(names: [Text], wanted: Str, line: Size) -> Size {
  if names.count(name => name == wanted) > 1 {
    fail csv.ParseError { line, kind: :duplicate_column }
  }

  names.find_where(name => name == wanted)
    else fail Invalid { line, message: "the header has no \"{wanted}\" column" }
}

fn parse_time(text: Str) -> (Moment, Zone)? {
  if time.parse("{text}Z") is some(at) { return (at, :local) }
  (stamp, offset) = time.Timestamp.parse_zoned(text) catch _ { return none }
  (stamp.moment(), :offset(offset))
}

pub fn Row.invalid(self, message: Str) -> Invalid { Invalid { line: @line, message } }

// A local time can't be compared with one that has an offset, since the two may be hours apart.
pub fn Row.check_zone(self, zone: Zone) {
  if (@zone is :local) != (zone is :local) {
    fail @invalid("either every time in every file has a UTC offset, or none does")
  }
}

// Writes a time in a form that `parse` reads.
pub fn Zone.format(self, at: Moment) -> Text {
  stamp = time.Timestamp.of(at)
  match self {
    :local => stamp.text().trim_suffix("Z").replace("T", " ")
    :offset(offset) => stamp.format_with_offset(offset).replace("T", " ")
  }
}
