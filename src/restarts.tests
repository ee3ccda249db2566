// In these, 55 means stop and 30 or less is calm. The wait is 60 seconds.
import ./fixtures { day, seconds_at, usual }

// Returns the times of the early restarts. Each gauge reads every 10 seconds, starting at 0.
fn judge(speeds: Str, entries: Str, policy: Policy = usual) -> List<Int> {
  today = day(speeds.split('|').map(own => timed(own)).join("|"), "{entries} 900:close", policy)
  early_restarts(today.gauges, today.log.stops(), policy)
    .map(restart => seconds_at(restart.stop.until))
}

fn timed(speeds: Str) -> Text {
  var readings = ""
  for index, speed in speeds.words().list() { readings.add("{index * 10}:{speed} ") }
  readings
}

const one_gust = "5 60 5 5 5 5 5 5 5 5"
const gust_then_breeze = "5 60 35 35 35 35 35 35 35 35 35 35 35 35 35 35"

// The gauge first reads calm at 30.
const gust_then_lull = "5 60 35 30 35 30 35 35 35 35 35 35"

test "a restart passes when the wait is up, and not a second before" {
  expect judge(one_gust, "0:open 15:stop 80:restart") == []
  expect judge(one_gust, "0:open 15:stop 79:restart") == [79]
}

test "restarting slowly is still a restart" {
  expect judge(one_gust, "0:open 15:stop 50:slow 55:restart") == [50]
}

test "a gust or a missing reading starts the wait over" {
  speeds = "5 60 5 5 {each("31", "NaN")} 5 5 5 5 5 5 5"
  expect judge(speeds, "0:open 15:stop 109:restart") == [109]
  expect judge(speeds, "0:open 15:stop 110:restart") == []
}

test "a stop as a precaution needs no wait" {
  expect judge("5 54 54 54 54", "0:open 15:stop 30:restart") == []
}

test "a stop becomes a wind stop if the wind arrives during it" {
  expect judge(one_gust, "0:open 2:stop 30:restart") == [30]
}

test "a late stop is a wind stop, but an unrelated one afterward isn't" {
  expect judge(gust_then_lull, "0:open 90:stop 95:restart") == [95]
  expect judge(gust_then_lull, "0:open 91:stop 95:restart") == []
}

test "with no calm reading since the gust, there's no time limit, even if the gauge has died" {
  speeds = each(gust_then_breeze, "5 60", "5 60 NaN")
  at = each(70, 71, 800)
  expect judge(speeds, "0:open {at}:stop {at + 5}:restart") == [at + 5]
  expect judge(speeds, "{at}:open") == [at]
}

test "another gauge's calm doesn't end a gust" {
  speeds = each("{gust_then_breeze} | {one_gust}", "{one_gust} | {gust_then_breeze}")
  expect judge(speeds, "0:open 140:stop 145:restart") == [145]
}

test "the cause is the last stop-speed reading, even if an earlier one made the wind stop" {
  today = day("10:60 20:35 | 20:70 30:5", "0:open 200:stop 205:restart 900:close")
  expect today.early_restarts().map(restart => today.gauges.readings[restart.cause].speed) == [70.0]
}

test "a stop while the gauge shows the stop speed is a wind stop, even if the wait is short" {
  policy = Policy { ..usual, react: 1s, wait: 5s }
  expect judge("5 60 60 60 5", "0:open 26:stop 27:restart", policy) == [27]
}

test "an early restart doesn't cancel the wait" {
  expect judge(gust_then_breeze, "0:open 15:stop 80:restart 140:stop 145:restart") == [80, 145]
  expect judge(gust_then_breeze, "0:open 15:stop 80:restart 141:stop 145:restart") == [80]
}

test "restarts that merely owed the wait don't extend the time that it's owed" {
  entries = "0:open 15:stop 40:restart 60:stop 65:restart"
  expect judge(gust_then_breeze, "{entries} 100:stop 105:restart 110:stop 115:restart")
    == [40, 65, 105]
  expect judge(gust_then_breeze, "{entries} 101:stop 105:restart") == [40, 65]
}

test "an early restart from a stop with its own reading does extend it" {
  speeds = "5 60 35 35 35 35 60 35 35 35 35 35 35 35 35 35"
  entries = "0:open 15:stop 40:restart 62:stop 75:restart 90:stop 95:restart"
  expect judge(speeds, "{entries} 135:stop 140:restart") == [40, 75, 95, 140]
  expect judge(speeds, "{entries} 136:stop 140:restart") == [40, 75, 95]
}

test "a wait that's owed isn't owed again once a restart has passed" {
  entries = "0:open 15:stop 30:restart 35:stop 80:restart 85:stop 92:restart"
  expect judge("5 60 5 5 5 5 5 5 5 35", entries) == [30]
}

test "a restart while the gauge shows the stop speed is early, however many came before it" {
  policy = Policy { ..usual, react: 0s, wait: 0s }
  entries = "0:open 10:stop 10:restart 13:stop 14:restart 16:stop 17:restart 19:stop 19:restart"
  expect judge("5 60 5", entries, policy) == [10, 14, 17, 19]
}

test "a restart that passed ends the wind stop, even if the wait is short" {
  entries = "0:open 11:stop 25:restart 28:stop 35:restart"
  expect judge("5 60 5 35", entries, Policy { ..usual, wait: 5s }) == []
}

test "opening soon after wind at the stop speed has dropped to calm needs the wait" {
  expect judge(gust_then_lull, "90:open") == [90]
  expect judge(gust_then_lull, "91:open") == []
}

test "closing on a wind stop isn't a restart" { expect judge(one_gust, "0:open 15:stop") == [] }

test "a stop that one gauge called for waits for a gust on another" {
  tower = "5 5 5 45 5 5 5 5 5 5 5"
  top = "{one_gust} 5"
  speeds = each("{top} | {tower}", "{tower} | {top}")
  expect judge(speeds, "0:open 15:stop 99:restart") == [99]
  expect judge(speeds, "0:open 15:stop 100:restart") == []
}

test "an early restart is one finding, however many gauges fell short" {
  expect judge("{one_gust} | {gust_then_breeze} |", "0:open 15:stop 30:restart") == [30]
}

test "a wait that was skipped on one gauge is still owed" {
  entries = "0:open 15:stop 80:restart 85:stop 90:restart"
  expect judge("{one_gust} | 5 5 5 5 5 35 5 5 5 5", entries) == [80, 90]
}
