// Words a day's findings for the safety manager.
import time
import ./calm { was_calm_for_wait }
import ./gauges { GaugeReading, taken_by }
import ./replay { Day, Finding, is_about }
import ./responses { Lapse }
import ./restarts { EarlyRestart }
import ./speed_ups { EarlySpeedUp }
import ./stuck
import ./wind { Gap }

// A long list of readings is cut down to this many at each end, and its peak.
const readings_at_each_end = 4

pub table Kind    | heading: Str      | total: Str {
  late_slowdown   | "LATE SLOWDOWN"   | "Late slowdowns:"
  missed_slowdown | "MISSED SLOWDOWN" | "Missed slowdowns:"
  late_stop       | "LATE STOP"       | "Late stops:"
  missed_stop     | "MISSED STOP"     | "Missed stops:"
  early_restart   | "EARLY RESTART"   | "Early restarts:"
  early_speed_up  | "EARLY SPEED-UP"  | "Early speed-ups:"
  gap             | "GAP"             | "Gaps in readings:"
}

// Each total is labeled with the heading of the findings that it counts.
claim every kind: Kind { kind.total.upper_ascii().starts_with(kind.heading) }

pub fn kind_of(finding: Finding, day: Day) -> Kind {
  match finding {
    :lapse(lapse) => match (lapse.demand, lapse.is_missed(day.gauges, day.log, day.policy)) {
      (:slow, false) => :late_slowdown
      (:slow, true) => :missed_slowdown
      (:stop, false) => :late_stop
      (:stop, true) => :missed_stop
    }
    :early_restart(_) => :early_restart
    :early_speed_up(_) => :early_speed_up
    :gap(_) => :gap
  }
}

fn title(finding: Finding, day: Day) -> Text {
  // The title says what happened, and when. With several gauges, a gap's also says whose it is.
  claim match finding {
    :gap(gap) => result
      == "GAP  {day.log.zone.format(gap.span.from)}"
        + (if day.gauges.all.size > 1 { "  {day.gauges.all[gap.gauge].name}" } else { "" })
    :early_restart(restart) => result == "EARLY RESTART  {day.log.zone.format(restart.stop.until)}"
    :early_speed_up(speed_up) => result == "EARLY SPEED-UP  {day.log.zone.format(speed_up.at)}"
    :lapse(lapse) => result
      == (if lapse.is_missed(day.gauges, day.log, day.policy) { "MISSED " } else { "LATE " })
        + (if lapse.demand == :stop { "STOP  " } else { "SLOWDOWN  " })
        + day.log.zone.format(day.gauges.readings[lapse.first].at)
  }

  what_and_when = "{kind_of(finding, day).heading}  {day.log.zone.format(day.time_of(finding))}"
  if finding is :gap(gap) and day.gauges.are_several() {
    "{what_and_when}  {day.gauges.all[gap.gauge].name}"
  } else {
    what_and_when
  }
}

fn total(kind: Kind, findings: [Finding], day: Day) -> Text {
  claim result.starts_with(kind.total)
    and result.ends_with(
      " {findings.count(finding => kind_of(finding, day) == kind).with_commas()}"
    )

  count = findings.count(finding => kind_of(finding, day) == kind)
  "{kind.total.pad_end(18)} {count.with_commas()}"
}

type Report { day: read Day, lists_all_readings: Bool, text: Text = "" }
  // Nothing that has been written is ever taken back.
  claim every method { @text.starts_with(old @text) }

pub fn render(day: Day, findings: [Finding], lists_all_readings: Bool) -> Text {
  proved require every finding in findings { is_about(finding, day) }
  claim never panics

  // Every finding is printed under its own title.
  claim every finding in findings { result.contains(title(finding, day)) }

  // So is the number of findings of each kind.
  claim every kind in Kind.all { result.contains(total(kind, findings, day)) }

  var report = Report { day, lists_all_readings }
  report.add_heading()
  for finding in findings {
    report.add_line("")
    report.add_line(title(finding, day))
    match finding {
      :lapse(lapse) => report.add_lapse(lapse)
      :early_restart(restart) => report.add_early_restart(restart)
      :early_speed_up(speed_up) => report.add_early_speed_up(speed_up)
      :gap(gap) => report.add_gap(gap.gauge, gap.span)
    }
  }

  report.add_summary(findings)
  report.text
}

fn Report.add_line(edit self, line: Str) {
  claim @text.contains(line)

  @text.add("{line}\n")
}

fn Report.when(self, at: Moment) -> Text { @day.log.zone.format(at) }

// Writes 15m and 1h, where Go's format has 15m0s and 1h0m0s.
fn length(duration: Duration) -> Text {
  time.format_duration(duration).replace("m0s", "m").replace("h0m", "h")
}

fn Report.add_heading(edit self) {
  @add_line("Lift open:  {@when(@day.log.opened())} to {@when(@day.log.closed)}")
  for gauge in @day.gauges.all {
    readings = gauge.trusted.readings
    place = if @day.gauges.are_several() { " in {gauge.name}" } else { "" }
    if readings.max_by(reading => reading.speed) is some(peak) {
      @add_line(
        "Readings:   {readings.size.with_commas()}{place}, with a peak of {peak.speed} at {@when(peak.at)}"
      )
    } else {
      @add_line("Readings:   none{place}")
    }
  }

  policy = @day.policy
  @add_line("Speeds:     slow at {policy.slow}, stop at {policy.stop}, calm up to {policy.calm}")
  @add_line(
    "Times:      {length(policy.react)} to react, a reading every {length(policy.interval)}, a wait of {length(policy.wait)}"
  )
}

fn Report.add_lapse(edit self, lapse: Lapse) {
  threshold = lapse.demand.threshold(@day.policy)
  stretch = @day.gauges.readings[lapse.first..=lapse.last]
  deadline = stretch[0].at + @day.policy.react
  needed = match lapse.demand {
    :slow => "slowed or stopped"
    :stop => "stopped"
  }

  @add_line(
    "  The wind read {stretch[0].speed}, so the lift had to be {needed} by {@when(deadline)}."
  )
  if lapse.is_missed(@day.gauges, @day.log, @day.policy) {
    @add_line("  There was no response. It wasn't {needed} until {@when(lapse.response)}.")
  } else {
    @add_line(
      "  That was done at {@when(lapse.response)}, {length(lapse.response - deadline)} late."
    )
  }

  @add_line("  Readings of {threshold} or more:")
  @add_readings(stretch.filter(reading => reading.speed >= threshold))
}

fn Report.add_early_restart(edit self, restart: EarlyRestart) {
  proved require is_about(:early_restart(restart), @day)

  stop = restart.stop
  stopped = if stop.until == @day.log.opened() {
    "was opening for the day"
  } else {
    "had been stopped since {@when(stop.from)}"
  }

  @add_line("  The lift {stopped}, and this reading called for a stop:")
  @add_readings([@day.gauges.readings[restart.cause]])
  @add_wait(calm.shortest_calm(@day.gauges, stop.until, @day.policy), stop.until)
}

// Says how much of the wait one gauge had served at a restart.
fn Report.add_wait(edit self, gauge: Size, restarted: Moment) {
  proved require gauge < @day.gauges.all.size
    and not was_calm_for_wait(@day.gauges.all[gauge].trusted, restarted, @day.policy)

  wind = @day.gauges.all[gauge].trusted
  policy = @day.policy
  if @day.gauges.are_several() {
    @add_line("  The shortest calm was in {@day.gauges.all[gauge].name}.")
  }

  lull = calm.calm_before(wind, restarted, policy)
  if lull.length(wind, restarted) is some(waited) {
    @add_line(
      "  The wind had been calm for {length(waited)}, which is {length(policy.wait - waited)} short of the wait."
    )
  } else {
    @add_line("  None of the {length(policy.wait)} wait had been served.")
  }

  // A lone gauge always has a reading before its calm, since it called for the stop. So "that
  // gauge" is only printed when there are several, and one has just been named.
  if lull.from == 0 {
    @add_line("  The wait couldn't start before that gauge's first reading.")
  } else {
    match lull.last_break(wind, restarted, policy) {
      :gust(at) => @add_line("  The wait last started over with the gust at {@when(at)}.")
      :missing_reading(due) =>
        @add_line("  The wait last started over with the missing reading due at {@when(due)}.")
    }
  }

  readings = wind.readings[max(lull.from - 1, 0)..lull.until]
  if not readings.is_empty() {
    @add_line("  Readings up to the restart:")
    @add_readings(readings.map(reading => taken_by(gauge, reading)))
  }
}

fn Report.add_early_speed_up(edit self, speed_up: EarlySpeedUp) {
  policy = @day.policy
  @add_line("  The wind had read {policy.slow} or more since {@when(speed_up.spell.from)}.")
  @add_line(
    "  The lift ran at full speed in it for {length(speed_up.overrun(policy))} after the time to react."
  )

  // While the spell lasts, its readings are the windy ones. Another gauge may have lower ones.
  readings = @day.gauges.readings
  taken = readings.partition_point(reading => reading.at <= speed_up.at)
  latest = readings[..taken].last_where(reading => reading.speed >= policy.slow)
    else panic("a spell starts with a windy reading")
  start = readings.partition_point(reading => reading.at < latest.at)
  end = readings.partition_point(reading => reading.at < speed_up.until)
  @add_line("  Readings of {policy.slow} or more:")
  @add_readings(readings[start..end].filter(reading => reading.speed >= policy.slow))
}

fn Report.add_gap(edit self, gauge: Size, gap: Gap) {
  @add_line(
    "  No readings for {length(gap.until - gap.from)}, until {@when(gap.until)}. The wind in that time is unknown."
  )

  if stuck.run_during(@day.gauges.all[gauge].stuck_runs, gap.from, gap.until) is some(run) {
    @add_line("  The gauge was stuck at {run.speed} until {@when(run.until)}.")
  }

  // Every restart in the gap is listed, early or not. One that needed no wait has no finding of its
  // own, so nothing else would show that it was made in unknown wind.
  for at in @day.log.restarts_between(gap.from, gap.until) {
    @add_line("  The lift was restarted during this gap, at {@when(at)}.")
  }
}

fn Report.add_readings(edit self, readings: [GaugeReading]) {
  peak = readings.find_max_by(reading => reading.speed)
  var left_out = 0
  for index, reading in readings {
    is_near_an_end = min(index, readings.size - 1 - index) < readings_at_each_end
    if not (@lists_all_readings or is_near_an_end or index == peak) {
      left_out += 1
      continue
    }

    if left_out > 0 {
      @add_line("    ... {left_out.with_commas()} more (see --all-readings)")
    }

    left_out = 0
    @add_line("    {@when(reading.at)}  {"{reading.speed}".pad_start(5)}  ({@source(reading)})")
  }
}

fn Report.source(self, reading: GaugeReading) -> Text {
  if @day.gauges.are_several() {
    "{@day.gauges.all[reading.gauge].name} line {reading.line}"
  } else {
    "line {reading.line}"
  }
}

fn Report.add_summary(edit self, findings: [Finding]) {
  claim every kind in Kind.all { @text.contains(total(kind, findings, @day)) }

  @add_line("")
  for kind in Kind.all { @add_line(total(kind, findings, @day)) }
}
