// Runs the real main on random days, and compares all that it prints with a report that's written
// from the model's findings. Nothing here calls the program's own rules or wording.
import server/scenarios { CommandResult }
import ./model {
  Finding, Gap, Lapse, Margin, Restart, SpeedUp, calm_since, expected_findings, with_stuck,
}
import ./random_days { Limits, RandomDay, gauge_name, random_day }
import ./runner { run_on }

// The report uses the offset of the log's first row.
fn when(day: RandomDay, t: Int) -> Text { day.timing.written(t, row: 0) }

// Every tick is a whole number of microseconds, or of quarter seconds.
fn length(day: RandomDay, ticks: Int) -> Text {
  span = day.timing.tick * ticks
  if span == 0s { return "0s" }
  if span < 1ms { return "{span.micros()}µs" }
  if span < 1s { return "{span.ms()}ms" }

  parts = [(F64(span / 1h), "h"), (F64(span % 1h / 1m), "m"), ((span % 1m).float_seconds(), "s")]
  parts.filter(((amount, _)) => amount > 0.0).map(((amount, unit)) => "{amount}{unit}").join("")
}

data Reading { t: Int, gauge: Int, speed: F64 }

// Returns the readings of at least `limit` in `from..=until`.
fn readings(day: RandomDay, from: Int, until: Int, limit: F64 = 0.0) -> List<Reading> {
  var found = List<Reading>()
  for t in from..=until {
    for gauge in day.gauges() {
      if day.speed(gauge, t) is some(speed) and speed >= limit {
        found.push(Reading { t, gauge, speed })
      }
    }
  }

  found
}

fn trusted_readings(day: RandomDay, gauge: Int, from: Int, until: Int) -> List<Reading> {
  readings(day, from, until)
    .filter(reading => reading.gauge == gauge and not day.is_blank_or_stuck(gauge, reading.t))
}

fn peak(listed: [Reading]) -> Reading? { listed.sorted_by(reading => -reading.speed).first() }

// Returns words that are only printed if there are several gauges.
fn if_several(day: RandomDay, words: Str) -> Text {
  if day.gauge_count > 1 { words } else { "" }
}

fn listing(day: RandomDay, listed: [Reading], is_whole: Bool) -> List<Text> {
  var lines = List<Text>(), next = 0
  for index, reading in listed {
    if is_whole or index < 4 or index >= listed.size - 4 or reading == peak(listed) {
      if index > next {
        lines.push("    ... {index - next} more (see --all-readings)")
      }

      Reading { t, gauge, speed } = reading
      line = 2 + day.ticks[..t].count(tick => tick.samples[gauge] is not :silent)
      file = if_several(day, "{gauge_name(gauge)} ")
      lines.push("    {when(day, t)}  {"{speed}".pad_start(5)}  ({file}line {line})")
      next = index + 1
    }
  }

  lines
}

fn gauge_line(day: RandomDay, gauge: Int) -> Text {
  own = trusted_readings(day, gauge, 0, day.ticks.size)
  file = if_several(day, " in {gauge_name(gauge)}")
  top = peak(own) else return "Readings:   none{file}"
  "Readings:   {own.size}{file}, with a peak of {top.speed} at {when(day, top.t)}"
}

fn heading(day: RandomDay) -> List<Text> {
  Limits { speeds, react, wait, interval } = day.limits
  [
    "Lift open:  {when(day, day.opened)} to {when(day, day.closed)}",
    day.gauges().map(gauge => gauge_line(day, gauge)).join("\n"),
    "Speeds:     slow at {speeds.slow}, stop at {speeds.stop}, calm up to {speeds.calm}",
    "Times:      {length(day, react)} to react, a reading every {length(day, interval)}, "
      + "a wait of {length(day, wait)}",
  ]
}

fn lapse_lines(day: RandomDay, lapse: Lapse, is_whole: Bool) -> List<Text> {
  (title, needed, limit) = if lapse.needed == :stop {
    ("STOP", "stopped", day.limits.speeds.stop)
  } else {
    ("SLOWDOWN", "slowed or stopped", day.limits.speeds.slow)
  }

  listed = readings(day, lapse.first, lapse.last, limit)
  deadline = lapse.first + day.limits.react
  response = when(day, lapse.response)
  lines: List<Text> = [
    "{if lapse.is_missed { "MISSED" } else { "LATE" }} {title}  {when(day, lapse.first)}",
    "  The wind read {listed[0].speed}, "
      + "so the lift had to be {needed} by {when(day, deadline)}.",
    if lapse.is_missed {
      "  There was no response. It wasn't {needed} until {response}."
    } else {
      "  That was done at {response}, {length(day, lapse.response - deadline)} late."
    },
    "  Readings of {limit} or more:",
  ]
  lines + listing(day, listed, is_whole)
}

fn restart_lines(day: RandomDay, restart: Restart, is_whole: Bool) -> List<Text> {
  var lines: List<Text> = ["EARLY RESTART  {when(day, restart.at)}"]
  lines.push(
    if restart.at == day.opened {
      "  The lift was opening for the day, and this reading called for a stop:"
    } else {
      "  The lift had been stopped since {when(day, restart.since)}, "
        + "and this reading called for a stop:"
    }
  )
  causes = readings(day, restart.cause, restart.cause, day.limits.speeds.stop)
  lines += listing(day, causes.last_items(1), is_whole)

  // The shortest calm is the one that began last, or hasn't begun.
  starts = day.gauges().map(each_gauge => calm_since(day, each_gauge, restart.at))
  gauge = starts.find(none)
    else starts.find(starts.filter_map(start => start).max())
    else panic("there's a gauge")
  if day.gauge_count > 1 {
    lines.push("  The shortest calm was in {gauge_name(gauge)}.")
  }

  since = starts[gauge]
  lines.push(match since {
    some(start) => "  The wind had been calm for {length(day, restart.at - start)}, "
      + "which is {length(day, start + day.limits.wait - restart.at)} short of the wait."
    none => "  None of the {length(day, day.limits.wait)} wait had been served."
  })

  // The last tick that's known not to be part of the calm, and the last reading by then.
  broken = if since is some(start) { start - 1 } else { restart.at }
  before = trusted_readings(day, gauge, 0, broken).last().map(reading => reading.t)
  lines.push(match before {
    some(t) => break_line(day, gauge, t, broken)
    none => "  The wait couldn't start before that gauge's first reading."
  })

  listed = trusted_readings(day, gauge, before else 0, restart.at)
  if not listed.is_empty() { lines.push("  Readings up to the restart:") }
  lines + listing(day, listed, is_whole)
}

fn break_line(day: RandomDay, gauge: Int, before: Int, broken: Int) -> Text {
  var due = before + 1
  while due < before + day.limits.interval and not day.is_blank_or_stuck(gauge, due) { due += 1 }
  if due <= broken {
    "  The wait last started over with the missing reading due at {when(day, due)}."
  } else {
    "  The wait last started over with the gust at {when(day, before)}."
  }
}

fn speed_up_lines(day: RandomDay, speed_up: SpeedUp, is_whole: Bool) -> List<Text> {
  slow = day.limits.speeds.slow
  lines: List<Text> = [
    "EARLY SPEED-UP  {when(day, speed_up.at)}",
    "  The wind had read {slow} or more since {when(day, speed_up.since)}.",
    "  The lift ran at full speed in it for {length(day, speed_up.overrun)} "
      + "after the time to react.",
    "  Readings of {slow} or more:",
  ]
  latest = readings(day, 0, speed_up.at, slow).last() else panic("a spell starts with a reading")
  lines + listing(day, readings(day, latest.t, speed_up.until - 1, slow), is_whole)
}

fn gap_lines(day: RandomDay, gap: Gap) -> List<Text> {
  var lines: List<Text> = [
    "GAP  {when(day, gap.from)}" + if_several(day, "  {gauge_name(gap.gauge)}"),
    "  No readings for {length(day, gap.until - gap.from)}, until {when(day, gap.until)}. "
      + "The wind in that time is unknown.",
  ]
  if stuck_line(day, gap) is some(line) { lines.push(line) }

  var is_stopped = false
  for t in 0..gap.until {
    for act in day.acts(t) {
      if is_stopped and act != :stop and t > gap.from {
        lines.push("  The lift was restarted during this gap, at {when(day, t)}.")
      }

      is_stopped = act == :stop
    }
  }

  lines
}

// The run goes on until the gauge's next real reading, which may be after the closing.
fn stuck_line(day: RandomDay, gap: Gap) -> Text? {
  var line: Text? = none
  for t in max(gap.from + 1, 0)..day.ticks.size {
    if day.trusted_speed(gap.gauge, t) is not none { break }
    if day.ticks[t].samples[gap.gauge] is :stuck(speed) and (t <= gap.until or line is not none) {
      line = "  The gauge was stuck at {speed} until {when(day, t)}."
    }
  }

  line
}

const totals = [
  ("LATE SLOWDOWN", "Late slowdowns:    "),
  ("MISSED SLOWDOWN", "Missed slowdowns:  "),
  ("LATE STOP", "Late stops:        "),
  ("MISSED STOP", "Missed stops:      "),
  ("EARLY RESTART", "Early restarts:    "),
  ("EARLY SPEED-UP", "Early speed-ups:   "),
  ("GAP", "Gaps in readings:  "),
]

fn expected_report(day: RandomDay, findings: [Finding], is_whole: Bool) -> Text {
  var lines = heading(day)
  for finding in findings {
    lines.push("")
    lines += match finding {
      :lapse(lapse) => lapse_lines(day, lapse, is_whole)
      :restart(restart) => restart_lines(day, restart, is_whole)
      :speed_up(speed_up) => speed_up_lines(day, speed_up, is_whole)
      :gap(gap) => gap_lines(day, gap)
    }
  }

  lines.push("")
  for (title, label) in totals {
    lines.push("{label}{lines.count(line => line.starts_with(title))}")
  }

  lines.join("\n") + "\n"
}

fn command_line(day: RandomDay, is_whole: Bool) -> Text {
  Limits { speeds, react, wait, interval } = day.limits
  tick = day.timing.tick.micros()
  "wind.csv log.csv --slow {speeds.slow} --stop {speeds.stop} --calm {speeds.calm} "
    + "--react {react * tick}us --interval {interval * tick}us --wait {wait * tick}us"
    + day.gauges()[1..].map(gauge => " --gauge {gauge_name(gauge)}").join("")
    + (day.stuck_after.map(ticks => " --stuck {ticks * tick}us") else "")
    + if is_whole { " --all-readings" } else { "" }
}

test "the report and the exit code match the model's" (
  seed: u64,
  limits: Limits,
  margin: Margin,
  is_whole: Bool,
) with scenarios {
  plain = random_day(seed, limits, gauge_count: each(1..=3))
  day = each(plain, with_stuck(plain, margin))
  findings = expected_findings(day)
  expect run_on(day.files(), command_line(day, is_whole)) == CommandResult {
    exit_code: if findings.is_empty() { 0 } else { 1 },
    stdout: expected_report(day, findings, is_whole),
  }
}
