// In these, 30 or less is calm. A reading is due every 10 seconds, and the wait is 60.
import ./fixtures { at, day }

fn is_over_at(seconds: Int, readings: Str) -> Bool {
  today = day(readings, "0:open 900:close")
  has_waited(today.gauges.all[0].wind, at(seconds), today.policy)
}

const minute_of_calm = "10:30 20:30 30:30 40:30 50:30 60:30 70:30"

test "the wait runs from the first calm reading" {
  expect not is_over_at(69, "0:60 {minute_of_calm}")
  expect is_over_at(70, "0:60 {minute_of_calm}")
}

test "a gust or a missing reading starts the wait over" {
  readings = "-20:5 -10:5 0:{each("30.1", "")} {minute_of_calm}"
  expect not is_over_at(69, readings)
  expect is_over_at(70, readings)
}

test "a blank starts the wait over, even between readings that are within the interval" {
  readings = "0:60 {minute_of_calm.replace("40:30", "35: 40:30")} 80:5 90:5 100:5"
  expect not is_over_at(each(70, 99), readings)
  expect is_over_at(100, readings)
}

test "a gauge whose latest row is blank isn't calm" {
  expect is_over_at(74, "{minute_of_calm} 75:NaN")
  expect not is_over_at(75, "{minute_of_calm} 75:NaN")
}

test "calm that has already lasted long enough is broken too" {
  expect not is_over_at(80, "{minute_of_calm} 80:31")
}

test "a gauge that has died isn't calm" {
  expect is_over_at(79, minute_of_calm)
  expect not is_over_at(80, minute_of_calm)
  expect not is_over_at(80, "")
}

test "what the wind does afterward doesn't count" {
  expect is_over_at(75, "{minute_of_calm} {each(76, 500)}:99")
}
