// Short ways to write a day. Times are in seconds from 09:00:00.
import time
import ./gauges { Gauge, Gauges }
import ./lift
import ./policy { Policy }
import ./replay { Day }
import ./wind

pub fn at(seconds: Int) -> Moment { Moment.from_seconds(1_799_139_600 + seconds) }

fn csv_text(column: Str, entries: Str) -> Text {
  var text = "time,{column}\n"
  for entry in entries.words() {
    (seconds, value) = entry.cut(':')
    moment = at(seconds.to_int() else panic("an entry begins with its time"))
    text.add("{time.date(moment)} {time.time_of_day(moment)},{value else ""}\n")
  }

  text
}

// Takes entries such as "0:open 60:close".
pub fn log_text(entries: Str) -> Text { csv_text("action", entries) }

// Takes readings such as "0:12 10:14.5".
pub fn wind_text(readings: Str) -> Text { csv_text("speed", readings) }

pub const gauge_names: List<Text> = ["top.csv", "mid.csv", "base.csv"]

// Takes each gauge's readings, with bars between them, as in "0:12 10:14.5 | 5:20".
pub fn gauges_with(readings: Str, stuck_after: Duration? = none) -> Gauges {
  var all = List<Gauge>()
  for index, own in readings.split('|').list() {
    all.push(Gauge(gauge_names[index], wind.parse(wind_text(own), :local), stuck_after))
  }

  Gauges(all)
}

pub fn seconds_at(moment: Moment) -> Int { (moment - at(0)).seconds() }

pub const usual = Policy {
  slow: 40.0,
  stop: 55.0,
  calm: 30.0,
  react: 20s,
  interval: 10s,
  wait: 60s,
}

pub fn day(
  readings: Str,
  entries: Str,
  policy: Policy = usual,
  stuck_after: Duration? = none,
) -> Day {
  Day { gauges: gauges_with(readings, stuck_after), log: lift.parse(log_text(entries)), policy }
}
