// The anemometer's readings, and the gaps between them.
import ./rows { Row, Zone }

// In whatever unit the gauge uses.
pub type Speed = F64 where it >= 0.0, "can't be negative"

pub type Interval = Duration where it > 0s, "has to be longer than 0s"

pub data Reading { at: Moment, speed: Speed, line: Size }

pub type Wind { pub readonly readings: List<Reading> }
  claim is_in_order(@readings)

pub spec fn is_in_order(readings: [Reading]) -> Bool {
  every i in 0..readings.size {
    every j in i + 1..readings.size { readings[i].at < readings[j].at }
  }
}

// `zone` is the log's. A row with no speed is left out, since it's a reading that wasn't taken.
pub fn parse(text: Str, zone: Zone) -> Wind { from_entries(rows.parse(text, "speed"), zone) }

fn from_entries(entries: [Row], zone: Zone) -> Wind {
  // A file is refused exactly when one of its rows makes no sense.
  claim succeeds == every i in 0..entries.size { is_valid_entry(entries, i, zone) }

  // No reading is lost, and a blank never passes for one.
  claim if succeeds {
    every entry in entries {
      is_blank(entry) or any reading in result.readings { is_reading_of(reading, entry) }
    }
  }

  claim if succeeds {
    every reading in result.readings {
      any entry in entries { not is_blank(entry) and is_reading_of(reading, entry) }
    }
  }

  var readings = List<Reading>()
  for index, entry in entries {
    invariant every reading in readings { index > 0 and reading.at <= entries[index - 1].at }

    entry.check_zone(zone)
    if index > 0 and entry.at <= entries[index - 1].at {
      fail entry.invalid("this reading isn't later than the one before it")
    }

    if parse_speed(entry) is some(speed) {
      readings.push(Reading { at: entry.at, speed, line: entry.line })
    }
  }

  Wind { readings }
}

fn parse_speed(entry: Row) -> Speed? {
  if entry.value.is_empty() or entry.value.equals_no_case_ascii("nan") { return none }
  if entry.value.to_float() is some(number) and Speed.of(number) is some(speed) { return speed }
  fail entry.invalid("\"{entry.value}\" isn't a wind speed; leave it blank if the gauge gave none")
}

// The file's format, for the claims.
spec fn is_valid_entry(entries: [Row], i: Int, zone: Zone) -> Bool {
  0 <= i < entries.size
    and (entries[i].zone is :local) == (zone is :local)
    and (i == 0 or entries[i - 1].at < entries[i].at)
    and (is_blank(entries[i]) or (entries[i].value.to_float() is some(speed) and speed >= 0.0))
}

spec fn is_blank(entry: Row) -> Bool {
  entry.value == "" or entry.value.equals_no_case_ascii("nan")
}

spec fn is_reading_of(reading: Reading, entry: Row) -> Bool {
  reading.at == entry.at
    and reading.line == entry.line
    and entry.value.to_float() is some(speed)
    and reading.speed == speed
}

// A time with no readings. Each end is a reading, or else the opening or the closing.
pub data Gap { from: Moment, until: Moment }

// Returns each time longer than `interval` with no reading. That's between any two readings, and
// between the readings and the ends of the day.
pub fn Wind.gaps(self, opened: Moment, closed: Moment, interval: Interval) -> List<Gap> {
  claim every gap: Gap {
    result.has(gap) == is_gap(gap, @readings, opened, closed, interval)
  }

  // Two readings that are too far apart always make a gap.
  claim every i in 1..@readings.size {
    if @readings[i].at - @readings[i - 1].at > interval {
      result.has(Gap { from: @readings[i - 1].at, until: @readings[i].at })
    }
  }

  // A dead gauge can't pass for a quiet day: each moment is near a reading or in a gap.
  claim every moment: Moment {
    if opened <= moment <= closed { is_accounted_for(moment, @readings, result, interval) }
  }

  // No gap is made up.
  claim every gap in result {
    (@readings.is_empty() or gap.until - gap.from > interval)
      and every reading in @readings { reading.at <= gap.from or reading.at >= gap.until }
  }

  if @readings.is_empty() { return [Gap { from: opened, until: closed }] }

  var gaps = List<Gap>(), previous = opened
  for index, reading in @readings {
    invariant previous == if index == 0 { opened } else { @readings[index - 1].at }
    invariant if index > 0 and @readings[0].at - opened > interval {
      gaps.has(Gap { from: opened, until: @readings[0].at })
    }

    invariant every i in 1..index {
      if @readings[i].at - @readings[i - 1].at > interval {
        gaps.has(Gap { from: @readings[i - 1].at, until: @readings[i].at })
      }
    }

    if reading.at - previous > interval { gaps.push(Gap { from: previous, until: reading.at }) }
    previous = reading.at
  }

  if closed - previous > interval { gaps.push(Gap { from: previous, until: closed }) }
  gaps
}

// The rule itself, for the claims.
pub spec fn is_gap(
  gap: Gap,
  readings: [Reading],
  opened: Moment,
  closed: Moment,
  interval: Duration,
) -> Bool {
  if readings.size == 0 { return gap.from == opened and gap.until == closed }

  is_at_start = gap.from == opened and gap.until == readings[0].at
  is_at_end = gap.from == readings[readings.size - 1].at and gap.until == closed
  is_between = any i in 1..readings.size {
    gap.from == readings[i - 1].at and gap.until == readings[i].at
  }

  gap.until - gap.from > interval and (is_at_start or is_between or is_at_end)
}

pub spec fn is_accounted_for(
  moment: Moment,
  readings: [Reading],
  gaps: [Gap],
  interval: Duration,
) -> Bool {
  (any reading in readings { -interval <= moment - reading.at <= interval })
    or any gap in gaps { gap.from <= moment <= gap.until }
}
