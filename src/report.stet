// Words a day's findings for the safety manager.
import time
import ./replay { Day, Finding }
import ./wind { Gap }

type Report { day: read Day, text: Text = "" }

pub fn render(day: Day, findings: [Finding]) -> Text {
  var report = Report { day }
  report.add_heading()
  for finding in findings {
    report.add_line("")
    match finding {
      :gap(gap) => report.add_gap(gap)
    }
  }

  report.add_summary(findings)
  report.text
}

fn Report.add_line(edit self, line: Str) { @text.add("{line}\n") }

fn Report.when(self, at: Moment) -> Text { @day.log.zone.format(at) }

// Writes 15m and 1h, where Go's format has 15m0s and 1h0m0s.
fn length(duration: Duration) -> Text {
  time.format_duration(duration).replace("m0s", "m").replace("h0m", "h")
}

fn Report.add_heading(edit self) {
  readings = @day.wind.readings
  @add_line("Lift open:  {@when(@day.log.opened())} to {@when(@day.log.closed)}")
  if readings.max_by(reading => reading.speed) is some(peak) {
    @add_line(
      "Readings:   {readings.size.with_commas()}, with a peak of {peak.speed} at {@when(peak.at)}"
    )
  } else {
    @add_line("Readings:   none")
  }

  @add_line("Times:      a reading every {length(@day.policy.interval)}")
}

fn Report.add_gap(edit self, gap: Gap) {
  @add_line("GAP  {@when(gap.from)}")
  @add_line(
    "  No readings for {length(gap.until - gap.from)}, until {@when(gap.until)}. The wind in that time is unknown."
  )
}

fn Report.add_summary(edit self, findings: [Finding]) {
  @add_line("")
  @add_line("Gaps in the readings: {findings.size}")
}
