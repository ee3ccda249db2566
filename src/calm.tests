// In these, 30 or less is calm. A reading is due every 10 seconds, and the wait is 60.
import ./fixtures { at, day }

fn is_over_at(seconds: Int, readings: Str) -> Bool {
  today = day(readings, "0:open 900:close")
  all_have_waited(today.gauges, at(seconds), today.policy)
}

const minute_of_calm = "10:30 20:30 30:30 40:30 50:30 60:30 70:30"

test "the wait runs from the first calm reading" {
  expect not is_over_at(69, "0:60 {minute_of_calm}")
  expect is_over_at(70, "0:60 {minute_of_calm}")
}

test "a gust or a missing reading starts the wait over" {
  readings = "-20:5 -10:5 0:{each("30.1", "")} {minute_of_calm}"
  expect not is_over_at(69, readings)
  expect is_over_at(70, readings)
}

test "a blank starts the wait over, even between readings that are within the interval" {
  readings = "0:60 {minute_of_calm.replace("40:30", "35: 40:30")} 80:5 90:5 100:5"
  expect not is_over_at(each(70, 99), readings)
  expect is_over_at(100, readings)
}

test "a gauge whose latest row is blank isn't calm" {
  expect is_over_at(74, "{minute_of_calm} 75:NaN")
  expect not is_over_at(75, "{minute_of_calm} 75:NaN")
}

test "calm that has already lasted long enough is broken too" {
  expect not is_over_at(80, "{minute_of_calm} 80:31")
}

test "a gauge that has died isn't calm" {
  expect is_over_at(79, minute_of_calm)
  expect not is_over_at(80, minute_of_calm)
  expect not is_over_at(80, "")
}

test "what the wind does afterward doesn't count" {
  expect is_over_at(75, "{minute_of_calm} {each(76, 500)}:99")
}

test "the wait has to be served on every gauge" {
  expect is_over_at(70, "{minute_of_calm} | {minute_of_calm}")
  other = minute_of_calm.replace("40:30", each("40:31", "40:", ""))
  expect not is_over_at(70, each("{minute_of_calm} | {other}", "{other} | {minute_of_calm}"))
}

test "one gauge's readings never fill in for another's" {
  expect not is_over_at(70, "10:5 30:5 50:5 70:5 | 0:5 20:5 40:5 60:5")
  expect not is_over_at(70, "{minute_of_calm} |")
}

fn shortest_at(seconds: Int, readings: Str) -> Size {
  today = day(readings, "0:open 900:close")
  shortest_calm(today.gauges, at(seconds), today.policy)
}

test "no calm at all is shorter than 0s, and a tie goes to the first gauge" {
  expect shortest_at(20, "10:5 20:5 | 20:5 | 15:5") == 1
  expect shortest_at(20, "20:5 | {each("20:31", "10:5", "21:5", "")}") == 1
  expect shortest_at(20, "10:5 20:5 | 5:31 15:5 | 15:5") == 1
  expect shortest_at(20, "20:31 |") == 0
}

test "a calm is followed back no further than the wait needs" {
  today = day("-20:5 -10:5 0:5 {minute_of_calm}", "0:open 900:close")
  expect calm_before(today.gauges.all[0].trusted, at(70), today.policy)
    == Calm { from: 3, until: 10 }
}
