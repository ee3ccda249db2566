// The anemometer's readings, and the gaps between them.
import ./rows { Row, Zone }

// In whatever unit the gauge uses.
pub type Speed = F64 where it >= 0.0, "can't be negative"

pub type Interval = Duration where it > 0s, "has to be longer than 0s"

pub data Reading { at: Moment, speed: Speed, line: Size }

// `blanks` are the times of the readings that are known to be missing: the rows with no speed, and
// any that have been blanked out since.
pub type Wind { pub readonly readings: List<Reading>, pub readonly blanks: List<Moment> }
  claim is_in_order(@readings)
  claim every i in 0..@blanks.size {
    every j in i..@blanks.size { @blanks[i] <= @blanks[j] }
  }

  claim every reading in @readings { not @blanks.has(reading.at) }

pub spec fn is_in_order(readings: [Reading]) -> Bool {
  every i in 0..readings.size {
    every j in i + 1..readings.size { readings[i].at < readings[j].at }
  }
}

// `zone` is the log's.
pub fn parse(text: Str, zone: Zone) -> Wind {
  // All of the file's rows are used, and nothing else refuses it.
  claim fails == (rows.parse failed _ or from_entries failed _)
  claim before rows.parse(parsed, column) { parsed == text and column == "speed" }
  claim before from_entries(entries, given) {
    given == zone and any rows.parse(_, _) returned all { entries == all }
  }

  claim if succeeds {
    any from_entries(_, _) returned wind { identical(wind, result) }
  }

  from_entries(rows.parse(text, "speed"), zone)
}

fn from_entries(entries: [Row], zone: Zone) -> Wind {
  // A file is refused exactly when one of its rows makes no sense.
  claim succeeds == every i in 0..entries.size { is_valid_entry(entries, i, zone) }

  // No reading is lost, and a blank never passes for one.
  claim if succeeds {
    every entry in entries {
      is_blank(entry) or any reading in result.readings { is_reading_of(reading, entry) }
    }
  }

  claim if succeeds {
    every reading in result.readings {
      any entry in entries { not is_blank(entry) and is_reading_of(reading, entry) }
    }
  }

  // No blank is lost or made up.
  claim if succeeds {
    every entry in entries { not is_blank(entry) or result.blanks.has(entry.at) }
  }

  claim if succeeds {
    every blank in result.blanks {
      any entry in entries { is_blank(entry) and entry.at == blank }
    }
  }

  var readings = List<Reading>(), blanks = List<Moment>()
  for index, entry in entries {
    invariant every reading in readings { index > 0 and reading.at <= entries[index - 1].at }
    invariant every blank in blanks { index > 0 and blank <= entries[index - 1].at }

    entry.check_zone(zone)
    if index > 0 and entry.at <= entries[index - 1].at {
      fail entry.invalid("this reading isn't later than the one before it")
    }

    if parse_speed(entry) is some(speed) {
      readings.push(Reading { at: entry.at, speed, line: entry.line })
    } else {
      blanks.push(entry.at)
    }
  }

  Wind { readings, blanks }
}

fn parse_speed(entry: Row) -> Speed? {
  if entry.value.is_empty() or entry.value.equals_no_case_ascii("nan") { return none }
  if entry.value.to_float() is some(number) and Speed.of(number) is some(speed) { return speed }
  fail entry.invalid("\"{entry.value}\" isn't a wind speed; leave it blank if the gauge gave none")
}

// The file's format, for the claims.
spec fn is_valid_entry(entries: [Row], i: Int, zone: Zone) -> Bool {
  0 <= i < entries.size
    and (entries[i].zone is :local) == (zone is :local)
    and (i == 0 or entries[i - 1].at < entries[i].at)
    and (is_blank(entries[i]) or (entries[i].value.to_float() is some(speed) and speed >= 0.0))
}

spec fn is_blank(entry: Row) -> Bool {
  entry.value == "" or entry.value.equals_no_case_ascii("nan")
}

spec fn is_reading_of(reading: Reading, entry: Row) -> Bool {
  reading.at == entry.at
    and reading.line == entry.line
    and entry.value.to_float() is some(speed)
    and reading.speed == speed
}

// Leaves a blank in place of each reading that `is_missing` picks.
pub fn Wind.blank_out(edit self, is_missing: fn(Reading) -> Bool) {
  @blanks += @readings.filter(is_missing).map(reading => reading.at)
  @blanks.sort()
  @readings.retain(reading => not is_missing(reading))
}

// Returns the time of the first blank in `from..=until`.
pub fn Wind.first_blank(self, from: Moment, until: Moment) -> Moment? {
  claim (result is not none) == any blank in @blanks { from <= blank <= until }
  claim if result is some(first) { @blanks.has(first) and from <= first <= until }

  next = try @blanks.get(@blanks.partition_point(blank => blank < from))
  if next <= until { next } else { none }
}

// A time with no readings. Each end is a reading, or else the opening or the closing.
pub data Gap { from: Moment, until: Moment }

// Returns each time with no reading that's longer than `interval`, or has a blank in it. That's
// between any two readings, and between the readings and the ends of the day.
pub fn Wind.gaps(self, opened: Moment, closed: Moment, interval: Interval) -> List<Gap> {
  claim every gap: Gap {
    result.has(gap) == is_gap(gap, self, opened, closed, interval)
  }

  claim result.size == gap_count(self, opened, closed, interval)

  // Two readings that are too far apart always make a gap.
  claim every i in 1..@readings.size {
    if @readings[i].at - @readings[i - 1].at > interval {
      result.has(Gap { from: @readings[i - 1].at, until: @readings[i].at })
    }
  }

  // A dead gauge can't pass for a quiet day: each moment is near a reading or in a gap.
  claim every moment: Moment {
    if opened <= moment <= closed { is_accounted_for(moment, @readings, result, interval) }
  }

  // No blank in the lift's hours goes unreported.
  claim every blank in @blanks {
    if opened <= blank <= closed {
      any gap in result { gap.from <= blank <= gap.until }
    }
  }

  // No gap is made up.
  claim every gap in result {
    (@readings.is_empty()
        or gap.until - gap.from > interval
        or any blank in @blanks { gap.from <= blank <= gap.until })
      and every reading in @readings { reading.at <= gap.from or reading.at >= gap.until }
  }

  if @readings.is_empty() { return [Gap { from: opened, until: closed }] }

  var gaps = List<Gap>(), previous = opened
  for index, reading in @readings {
    invariant previous == if index == 0 { opened } else { @readings[index - 1].at }
    invariant gaps.size
      == range_list(0, index).count(i => is_gap_before(i, self, opened, closed, interval))
    invariant if index > 0 and @misses_a_reading(opened, @readings[0].at, interval) {
      gaps.has(Gap { from: opened, until: @readings[0].at })
    }

    invariant every i in 1..index {
      if @misses_a_reading(@readings[i - 1].at, @readings[i].at, interval) {
        gaps.has(Gap { from: @readings[i - 1].at, until: @readings[i].at })
      }
    }

    if @misses_a_reading(previous, reading.at, interval) {
      gaps.push(Gap { from: previous, until: reading.at })
    }

    previous = reading.at
  }

  if @misses_a_reading(previous, closed, interval) {
    gaps.push(Gap { from: previous, until: closed })
  }

  gaps
}

fn Wind.misses_a_reading(self, from: Moment, until: Moment, interval: Interval) -> Bool {
  until - from > interval or @first_blank(from, until) is not none
}

// The rule itself, for the claims.
pub spec fn is_gap(
  gap: Gap,
  wind: Wind,
  opened: Moment,
  closed: Moment,
  interval: Duration,
) -> Bool {
  readings = wind.readings
  if readings.size == 0 { return gap.from == opened and gap.until == closed }

  is_at_start = gap.from == opened and gap.until == readings[0].at
  is_at_end = gap.from == readings[readings.size - 1].at and gap.until == closed
  is_between = any i in 1..readings.size {
    gap.from == readings[i - 1].at and gap.until == readings[i].at
  }

  has_blank = any blank in wind.blanks { gap.from <= blank <= gap.until }
  (gap.until - gap.from > interval or has_blank) and (is_at_start or is_between or is_at_end)
}

pub spec fn gap_count(wind: Wind, opened: Moment, closed: Moment, interval: Duration) -> Int {
  range_list(0, wind.readings.size + 1).count(i => is_gap_before(i, wind, opened, closed, interval))
}

// There's a gap just before reading i, or before the closing if there's no such reading.
spec fn is_gap_before(
  i: Int,
  wind: Wind,
  opened: Moment,
  closed: Moment,
  interval: Duration,
) -> Bool {
  readings = wind.readings
  from = if 0 < i <= readings.size { readings[i - 1].at } else { opened }
  until = if 0 <= i < readings.size { readings[i].at } else { closed }
  readings.size == 0
    or until - from > interval
    or any blank in wind.blanks { from <= blank <= until }
}

spec fn is_accounted_for(
  moment: Moment,
  readings: [Reading],
  gaps: [Gap],
  interval: Duration,
) -> Bool {
  is_near_a_reading(moment, readings, interval)
    or any gap in gaps { gap.from <= moment <= gap.until }
}

pub spec fn is_near_a_reading(moment: Moment, readings: [Reading], interval: Duration) -> Bool {
  any reading in readings { -interval <= moment - reading.at <= interval }
}
