// In these, 40 means slow, and a reading is due every 10 seconds.
import ./fixtures { day, seconds_at, usual }

fn spans(readings: Str, entries: Str = "0:open 900:close", policy: Policy = usual) -> List<Text> {
  today = day(readings, entries, policy)
  spells(today.gauges, today.log, policy)
    .map(spell => "{seconds_at(spell.from)}-{seconds_at(spell.until)}")
}

test "a spell runs from its first reading to the next lower one" {
  expect spans("10:39.9 20:40 30:60 40:45 45:39.9 50:40 55:5") == ["20-45", "50-55"]
}

test "a spell ends when a reading is due and doesn't come" {
  expect spans("10:45 20:45") == ["10-30"]
  expect spans("10:45 21:45") == ["10-20", "21-31"]
}

test "a blank ends a spell, even if the next reading is on time" {
  expect spans("10:45 14:{each("", "NaN")} 20:45 25:5") == ["10-14", "20-25"]
}

test "a spell that's under way at the opening starts then, and stops at the closing" {
  expect spans("-10:45 0:45 10:45 20:45 30:45", "0:open 25:close") == ["0-25"]
  expect spans("0:45 10:45", "0:open 10:close") == ["0-10"]
  expect spans("-9:45") == ["0-1"]
}

test "wind that's over by the opening, or begins at the closing, makes no spell" {
  expect spans(each("-10:45", "-5:45 0:5", "-5:45 0:", "-5:45 -1:", "900:45")) == []
}

test "a reading that's never due again stands until the closing" {
  expect spans("10:45", policy: Policy { ..usual, interval: 300_000_000h }) == ["10-900"]
}

test "spells that overlap or touch are one, and those with a break between them aren't" {
  expect spans("10:45 20:45 30:5 | 25:45 35:5") == ["10-35"]
  expect spans("30:45 40:5 | 10:45 20:45 30:5") == ["10-40"]
  expect spans("31:45 40:5 | 10:45 20:45 30:5") == ["10-30", "31-40"]
}

test "a low or missing reading on one gauge doesn't end wind that another still shows" {
  expect spans("10:45 20:45 30:45 40:45 | 15:45 {each("20:5", "20:", "")} | 35:45 37:5")
    == ["10-50"]
}

test "one gauge's spell can join two of another's" {
  expect spans("10:45 20:5 30:45 40:5 | 20:45 30:5") == ["10-40"]
}
