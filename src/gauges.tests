import ./fixtures { gauges_with, seconds_at }

fn merged(readings: Str) -> List<Text> {
  gauges = gauges_with(readings)
  gauges.readings.map(
    reading => "{seconds_at(reading.at)}:{reading.speed} {gauges.all[reading.gauge].name}:{reading.line}"
  )
}

test "readings are taken together in order of time, and keep their gauge and line" {
  expect merged("0:1 10: 20:2 | 5:3 25:4")
    == ["0:1 top.csv:2", "5:3 mid.csv:2", "20:2 top.csv:4", "25:4 mid.csv:3"]
}

test "readings with the same time come in the gauges' order" {
  expect merged("10:2 | 0:5 10:3 | 10:1")
    == ["0:5 mid.csv:2", "10:2 top.csv:2", "10:3 mid.csv:3", "10:1 base.csv:2"]
}

test "a gauge with no readings keeps its place" {
  expect merged("| 0: | 10:1") == ["10:1 base.csv:2"]
}

test "a stuck reading becomes a blank, among the file's own" {
  logged = wind.parse(fixtures.wind_text("0:9 10:5 20:5 30: 50:5 60:7 70: 80:7"), :local)
  blanked = wind.parse(fixtures.wind_text("0:9 10:5 20: 30: 50: 60:7 70: 80:7"), :local)
  expect Gauge("top.csv", logged, 30s).trusted.value == blanked
  expect Gauge("top.csv", logged, none).trusted.value == logged
  expect Gauge("top.csv", logged, 30s).logged.value == logged
}
