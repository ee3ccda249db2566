test "columns are found by name, as a spreadsheet exports them" {
  rows = parse("\u{feff}Note, Speed ,TIME\r\n\r\n\"a, b\", 12.5 , 1970-01-01 00:01:00\r\n", "speed")
  expect rows == [Row { line: 3, at: Moment.from_seconds(60), zone: :local, value: "12.5" }]
}

test "other columns are ignored, even if they share a name" {
  rows =
    parse("time,speed,unit,temp,{each("unit", "Unit")}\n2027-01-05 09:30:00,5,mph,-3,C\n", "speed")
  expect rows.map(row => row.value) == ["5"]
}

test "a header that's refused is named by its own line" {
  expect parse("\n\ntime,{each("wind", "speed,speed")}\n", "speed") fails Invalid { line: 3, .. }
}

test "a row's line counts blank lines" {
  text = "time,speed,note\n\n2027-01-05 09:30:00,1,\"a b\"\n\n2027-01-05 09:30:01,2,\n"
  expect parse(text, "speed").map(row => row.line) == [3, 5]
}

test "a line break in any cell is refused, with the line where its row starts" {
  var cells: List<Text> = ["2027-01-05 09:30:00", "5", "icy"]
  column = each(0..3)
  cells[column] = "\"{cells[column]}{each("\n", "\r\n", "\r")}{each("", "dark")}\""
  expect parse("time,speed,note\n\n{cells.join(",")}\n", "speed") fails Invalid {
    line: 3,
    message: "a quoted cell runs on past its line, and may be hiding a row",
  }
}

test "a time is kept to the microsecond" {
  (at, _) = parse_time("1970-01-01 00:00:00.0000019{each("", "Z")}") else panic("that's a time")
  expect at.micros() == 1
}

test "an offset says which instant is meant" {
  expect parse_time("1970-01-01T01:00:05+01:00") == (Moment.from_seconds(5), :offset(60))
  expect parse_time("1970-01-01T00:00:05Z") == (Moment.from_seconds(5), :offset(0))
}

test "a time prints as it was written" {
  written = each("2027-01-05 09:30:00", "2027-01-05 23:30:00-07:00", "2027-01-05 09:30:00.25Z")
  (at, zone) = parse_time(written) else panic("that's a time")
  expect zone.format(at) == written
}

test "a time needs a real date, and seconds" {
  written = each("", "09:30:00", "2027-01-05", "2027-01-05 09:30", "2027-02-30 09:30:00")
  expect parse("time,speed\n{written},1\n", "speed") fails Invalid { line: 2, .. }
}

test "a file with the wrong shape is refused" {
  expect parse(each("", "time,wind\n", "speed\n"), "speed") fails Invalid { line: 1, .. }
  expect parse("time,speed\n2027-01-05 09:30:00,1,5\n", "speed") fails Invalid { line: 2, .. }
}

// There's a column of notes on each side, and their headings are drawn too.
test "whatever the notes hold, each line is a row, or else a stray quote gets the file refused" {
  notes = ["", `"gusty, cold, icy, dark"`, `"`, `new snow 6"`]
  var text = ""
  for cells in ["time,speed", "2027-01-05 09:30:00,5", "2027-01-05 09:30:01,5"] {
    text.add("{each(notes)},{cells},{each(notes)}\n")
  }

  rows = parse(text, "speed") catch _ {
    expect text.replace(notes[1], "").contains(`"`)
    return
  }

  expect rows.map(row => row.line) == [2, 3]
}

// Returns up to two notes, each after a comma, and the end of the line.
fn rest_of_line() -> Text {
  var text = ""
  for _ in 0..each(0..=2) { text.add(",{each("", `"icy, dark"`, `"`, `new snow 6"`)}") }
  text + each("\n", "\r\n", "\r")
}

test "however its lines end, and whichever are short, a file that's read has a row for each" {
  text = "time,speed,note,by\n"
    + "2027-01-05 09:30:00,5{rest_of_line()}2027-01-05 09:30:01,60{rest_of_line()}"
  rows = parse(text, "speed") catch _ { return }
  expect rows.map(row => "{row.line}:{row.value}") == ["2:5", "3:60"]
}

test "however the header ends, it never takes in the first row" {
  text = "time,speed{rest_of_line()}2027-01-05 09:30:00,60{rest_of_line()}"
  rows = parse(text, "speed") catch _ { return }
  expect rows.map(row => "{row.line}:{row.value}") == ["2:60"]
}
