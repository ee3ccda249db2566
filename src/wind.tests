import ./fixtures { at, seconds_at, wind_text }
import ./rows { Invalid }

// The gaps of a day that lasts a minute, with a reading due every 10 seconds.
fn gaps_in(readings: Str) -> List<(Int, Int)> {
  gaps = parse(wind_text(readings), :local).gaps(at(0), at(60), 10s)
  gaps.map(gap => (seconds_at(gap.from), seconds_at(gap.until)))
}

test "readings that are on time or early leave no gap" {
  expect gaps_in("10:1 20:1 25:1 35:1 45:1 50:1") == []
}

test "a late reading, a blank one and NaN each leave a gap" {
  expect gaps_in("0:1 11:1 20:1 30: 40:1 50:NAN 60:1") == [(0, 11), (20, 40), (40, 60)]
}

test "a blank is a gap, even within the interval" {
  expect gaps_in("10:1 20:1 25: 30:1 40:1 50:1") == [(20, 30)]
  expect gaps_in("0: 10:1 20:1 30:1 40:1 50:1 60:") == [(0, 10), (50, 60)]
}

test "a blank outside both the readings and the lift's hours isn't a gap" {
  expect gaps_in("-1: 10:1 20:1 30:1 40:1 50:1 61:") == []
}

test "a gauge that starts late or dies early leaves a gap" {
  expect gaps_in("20:1 30:1") == [(0, 20), (30, 60)]
}

test "a gauge that was dead all day is one long gap" {
  expect gaps_in(each("", "0: 10: 20:")) == [(0, 60)]
}

test "readings from another day don't cover this one" {
  expect gaps_in("-86400:1 -86390:1") == [(-86390, 60)]
  expect gaps_in("86400:1 86410:1") == [(0, 86400)]
}

test "a speed keeps its digits and its line" {
  readings = parse(wind_text("0: 10:5.144444444444445"), :local).readings
  expect readings.map(reading => "{reading.speed} {reading.line}") == ["5.144444444444445 3"]
}

test "a speed that makes no sense is refused, and isn't taken for calm" {
  expect parse(wind_text("0:{each("-999", "ERR", "inf", "12kt")}"), :local) fails Invalid {
    line: 2,
    ..,
  }
}

test "readings that repeat a time or go backward are refused" {
  expect parse(wind_text("10:1 {each(10, 9)}:50"), :local) fails Invalid { line: 3, .. }
}

test "local readings aren't compared with a log that has offsets" {
  expect parse(wind_text("0:1"), :offset(60)) fails Invalid { line: 2, .. }
}
