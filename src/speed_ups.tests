// In these, 40 means slow. There are 20 seconds to react, and a reading is due every 10.
import ./fixtures { day, seconds_at }

// Describes each early speed-up by its time, and how long the lift ran on after the deadline.
fn judge(readings: Str, entries: Str) -> List<Text> {
  today = day(readings, "0:open {entries} 100:close")
  early_speed_ups(today.gauges, today.log, today.policy)
    .map(speed_up => "{seconds_at(speed_up.at)} for {speed_up.overrun(today.policy).seconds()}")
}

// A spell from 10 to 60, whose deadline is 30.
const spell = "10:45 20:45 30:45 40:45 50:45 60:5"

test "a slowdown or a stop has to last as long as the spell" {
  response = each("slow", "stop")
  expect judge(spell, "15:{response} 59:restart") == ["59 for 1"]
  expect judge(spell, "15:{response} 60:restart") == []
}

test "slowing again on the deadline passes, and a second later doesn't" {
  expect judge(spell, "12:slow 15:restart 30:slow") == []
  expect judge(spell, "12:slow 15:restart 31:slow") == ["15 for 1"]
}

test "a speed-up that passed isn't blamed for a later one" {
  expect judge(spell, "12:slow 15:restart 20:slow 40:restart 45:stop") == ["40 for 5"]
}

test "slowing at the same instant passes, but slowing for an instant doesn't help" {
  expect judge(spell, "15:slow 40:restart 40:slow") == []
  expect judge(spell, "15:slow 15:restart 40:slow 40:restart") == ["15 for 10", "40 for 20"]
}

test "a speed-up at a spell's start is made during it, and one before it isn't" {
  expect judge(spell, "5:slow 10:restart") == ["10 for 30"]
  expect judge(spell, "5:slow 9:restart") == []
}

test "a slow restart isn't a speed-up, and nor is a restart at full speed already" {
  expect judge(spell, "15:stop 40:slow") == []
  expect judge(spell, "40:restart") == []
}

test "a spell that ends by its deadline has no early speed-up" {
  expect judge("10:45 20:45 30:5", "12:slow 15:restart") == []
  expect judge("10:45 20:45 30:45 31:5", "12:slow 15:restart") == ["15 for 1"]
}

test "a new spell gets a new time to react" {
  expect judge("10:45 20:45 30:45 40:{each("5", "NaN")} 50:45 60:45 70:45", "15:slow 55:restart")
    == ["55 for 10"]
}

test "the opening is a speed-up, with the whole time to react however long the wind has blown" {
  readings = "-35:45 -25:45 -15:45 -5:45 5:45 15:45 25:5"
  expect judge(readings, "20:slow") == []
  expect judge(readings, "21:slow") == ["0 for 1"]
  expect judge(readings, "0:slow 3:restart 21:slow") == ["3 for 1"]
}

test "the closing ends the time at full speed" {
  expect judge("70:45 80:45 90:45 100:45 110:45", "75:slow 95:restart") == ["95 for 5"]
  expect judge("70:45 80:45 90:45 100:45 110:45", "75:slow 100:restart") == []
}

test "wind that moves to another gauge doesn't get a new time to react" {
  expect judge("10:45 20:45 30:5 | 30:45 40:45 50:5", "15:slow 30:restart 45:slow") == ["30 for 15"]
}
