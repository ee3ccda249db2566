// In these, 55 means stop and 30 or less is calm. The wait is 60 seconds.
import ./fixtures { day, seconds_at, usual }

// Returns the times of the early restarts. There's a reading every 10 seconds, starting at 0.
fn judge(speeds: Str, entries: Str, policy: Policy = usual) -> List<Int> {
  var readings = ""
  for index, speed in speeds.words().list() { readings.add("{index * 10}:{speed} ") }
  today = day(readings, "{entries} 900:close", policy)
  early_restarts(today.wind, today.log.stops(), policy)
    .map(restart => seconds_at(restart.stop.until))
}

const one_gust = "5 60 5 5 5 5 5 5 5 5"
const gust_then_breeze = "5 60 35 35 35 35 35 35 35 35 35 35 35 35 35 35"

test "a restart passes when the wait is up, and not a second before" {
  expect judge(one_gust, "0:open 15:stop 80:restart") == []
  expect judge(one_gust, "0:open 15:stop 79:restart") == [79]
}

test "restarting slowly is still a restart" {
  expect judge(one_gust, "0:open 15:stop 50:slow 55:restart") == [50]
}

test "a gust or a missing reading starts the wait over" {
  speeds = "5 60 5 5 {each("31", "NaN")} 5 5 5 5 5 5 5"
  expect judge(speeds, "0:open 15:stop 109:restart") == [109]
  expect judge(speeds, "0:open 15:stop 110:restart") == []
}

test "a stop as a precaution needs no wait" {
  expect judge("5 54 54 54 54", "0:open 15:stop 30:restart") == []
}

test "a stop becomes a wind stop if the wind arrives during it" {
  expect judge(one_gust, "0:open 2:stop 30:restart") == [30]
}

test "a late stop is a wind stop, but an unrelated one afterward isn't" {
  expect judge(gust_then_breeze, "0:open 70:stop 75:restart") == [75]
  expect judge(gust_then_breeze, "0:open 71:stop 75:restart") == []
}

test "a stop while the gauge shows the stop speed is a wind stop, even if the wait is short" {
  policy = Policy { ..usual, react: 1s, wait: 5s }
  expect judge("5 60 60 60 5", "0:open 26:stop 27:restart", policy) == [27]
}

test "an early restart doesn't cancel the wait" {
  expect judge(gust_then_breeze, "0:open 15:stop 80:restart 140:stop 145:restart") == [80, 145]
  expect judge(gust_then_breeze, "0:open 15:stop 80:restart 141:stop 145:restart") == [80]
}

test "a restart that passed ends the wind stop, even if the wait is short" {
  entries = "0:open 11:stop 25:restart 28:stop 35:restart"
  expect judge("5 60 5 35", entries, Policy { ..usual, wait: 5s }) == []
}

test "opening just after wind at the stop speed needs the wait" {
  expect judge(gust_then_breeze, "70:open") == [70]
  expect judge(gust_then_breeze, "71:open") == []
}

test "closing on a wind stop isn't a restart" { expect judge(one_gust, "0:open 15:stop") == [] }
