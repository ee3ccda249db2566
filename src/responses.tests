// In these, 40 means slow and 55 means stop. There are 20 seconds to react, and the wait is 60.
import ./fixtures { day, seconds_at, usual }

// Describes each lapse by the times of its first and last readings, and of its response.
fn judge(demand: Demand, readings: Str, entries: Str, policy: Policy = usual) -> List<Text> {
  today = day(readings, "0:open {entries} 900:close", policy)
  lapses(today.gauges, today.log, today.policy, demand).map(lapse => {
    verdict = if lapse.is_missed(today.gauges, today.log, today.policy) { "missed" } else { "late" }
    first = seconds_at(today.gauges.readings[lapse.first].at)
    last = seconds_at(today.gauges.readings[lapse.last].at)
    "{verdict} {first}-{last} {seconds_at(lapse.response)}"
  })
}

test "a response on the deadline is in time, and one a second later isn't" {
  expect judge(:slow, "10:45 20:45", "30:slow") == []
  expect judge(:slow, "10:45 20:45", "31:slow") == ["late 10-20 31"]
  expect judge(:stop, "10:60 20:60", "30:stop") == []
  expect judge(:stop, "10:60 20:60", "31:stop") == ["late 10-20 31"]
}

test "wind at exactly the limit calls for a response" {
  expect judge(:slow, "10:39.9 20:40", "") == ["missed 20-20 900"]
  expect judge(:stop, "10:54.9 20:55", "") == ["missed 20-20 900"]
}

test "a stop will do for a slowdown, but not the other way round" {
  expect judge(:slow, "10:45", "15:stop") == []
  expect judge(:stop, "10:60", "15:slow") == ["missed 10-10 900"]
}

test "acting before the wind arrives is never flagged" {
  expect judge(each(Demand.all), "10:60 100:60", "5:stop") == []
}

test "a slowdown that ended before the wind came doesn't count" {
  expect judge(:slow, "10:45", "2:slow 9:restart") == ["missed 10-10 900"]
}

test "speeding up again in the same wind calls for another response" {
  expect judge(:slow, "10:45 20:45 30:45", "12:slow 25:restart 70:slow") == ["late 30-30 70"]
}

test "more wind doesn't put the deadline back" {
  expect judge(:stop, "10:60 20:5 30:60 40:60 50:60", "45:stop") == ["late 10-40 45"]
}

test "a stop long after the wind dropped isn't a response to it" {
  expect judge(:stop, "10:60", "70:stop") == ["late 10-10 70"]
  expect judge(:stop, "10:60", "71:stop") == ["missed 10-10 71"]
}

// Wind at the stop speed, from `from` until the closing.
fn gale(from: Int) -> Text {
  var readings = ""
  for at in from..900 by 10 { readings.add("{at}:60 ") }
  readings
}

test "a closing is late if it's soon after the deadline, and otherwise it's missed" {
  demand = each(Demand.all)
  entries = each("", "900:stop", "900:slow")
  expect judge(demand, gale(880), entries) == []
  expect judge(demand, gale(820), entries) == ["late 820-890 900"]
  expect judge(demand, gale(819), entries) == ["missed 819-899 900"]
}

test "a closing soon after the deadline is still missed if the wind had long dropped" {
  expect judge(each(Demand.all), "830:60", "") == ["missed 830-830 900"]
}

test "a stop just before the closing is late, however long the wind had lasted" {
  expect judge(each(Demand.all), gale(10), "899:stop") == ["late 10-890 899"]
}

test "separate stretches of wind are separate findings" {
  expect judge(:stop, "10:60 70:60 131:60", "160:stop") == ["missed 10-70 160", "late 131-131 160"]
}

test "wind that never drops is one finding, even if the wait is shorter than the interval" {
  policy = Policy { ..usual, react: 1s, wait: 5s }
  expect judge(:stop, "10:60 20:60 30:60 40:60", "36:stop", policy) == ["late 10-30 36"]
}

test "wind outside the lift's hours calls for nothing" {
  expect judge(:stop, "-100:60 880:60 1000:60", "") == []
}

test "any gauge's reading calls for a response" {
  expect judge(:stop, "10:5 | 12:5 | 14:60", "34:stop") == []
  expect judge(:stop, "10:5 | 12:5 | 14:60", "35:stop") == ["late 14-14 35"]
}

test "a gust that crosses three towers is one finding, with the deadline of the first" {
  expect judge(:stop, "30:60 | 10:60 20:5 | 30:60 35:60", "45:stop") == ["late 10-35 45"]
}
