// Puts a day's findings together.
import ./calm { all_were_calm_for_wait }
import ./gauges { Gauges }
import ./lift { Log }
import ./policy { Policy }
import ./responses { Demand, Lapse, is_ignored, is_lapse }
import ./restarts { EarlyRestart, is_early, is_last_stop_wind }
import ./speed_ups { EarlySpeedUp, is_early_speed_up }
import ./wind { Gap, gap_count, is_gap, is_near_a_reading }

pub data Day { gauges: Gauges, log: Log, policy: Policy }

pub type Finding =
  | lapse(Lapse)
  | early_restart(EarlyRestart)
  | early_speed_up(EarlySpeedUp)
  | gap(GaugeGap)

// A gap, with the position of the gauge that had it.
pub data GaugeGap { gauge: Size, span: Gap }

// Returns all that the report has to tell, in order of time.
pub fn Day.findings(self) -> List<Finding> {
  // Nothing is dropped or added on the way to the report.
  claim every lapse: Lapse { result.has(:lapse(lapse)) == @lapses().has(lapse) }
  claim every restart: EarlyRestart {
    result.has(:early_restart(restart)) == @early_restarts().has(restart)
  }

  claim every speed_up: EarlySpeedUp {
    result.has(:early_speed_up(speed_up)) == is_early_speed_up(speed_up, @gauges, @log, @policy)
  }

  claim every gap: GaugeGap { result.has(:gap(gap)) == @gaps().has(gap) }
  claim is_permutation(result, @unsorted_findings())

  // The report can find the readings behind each one.
  claim every finding in result { is_about(finding, self) }
  claim never panics

  findings = @unsorted_findings()
  spec unsorted = findings
  sorted = findings.sorted_by(finding => @time_of(finding))

  // Saying that the sort loses nothing spares the prover a long search.
  prove every finding: Finding { sorted.has(finding) == unsorted.has(finding) }
  sorted
}

// The sort is stable, so this is the order of findings with the same time.
pub fn Day.unsorted_findings(self) -> List<Finding> {
  claim every finding in result { is_about(finding, self) }

  lapses = @lapses().map(lapse => Finding.lapse(lapse))
  gaps = @gaps().map(gap => Finding.gap(gap))
  early_restarts = @early_restarts().map(restart => Finding.early_restart(restart))
  early_speed_ups = @early_speed_ups().map(speed_up => Finding.early_speed_up(speed_up))
  prove every finding in early_restarts { is_about(finding, self) }
  lapses + gaps + early_restarts + early_speed_ups
}

// The finding's positions are those of readings and gauges that the day has.
pub spec fn is_about(finding: Finding, day: Day) -> Bool {
  match finding {
    :lapse(lapse) => lapse.first <= lapse.last < day.gauges.readings.size
    :early_restart(restart) => is_last_stop_wind(
      day.gauges.readings, restart.cause, restart.stop.until, day.policy,
    ) and not all_were_calm_for_wait(day.gauges, restart.stop.until, day.policy)
    :early_speed_up(speed_up) => speed_up.at < speed_up.until
      and any reading in day.gauges.readings {
        reading.at <= speed_up.at and reading.speed >= day.policy.slow
      }
    :gap(gap) => gap.gauge < day.gauges.all.size
  }
}

pub fn Day.gaps(self) -> List<GaugeGap> {
  // A gauge's gaps are those of its own readings, by the day's hours and interval.
  claim every gap: GaugeGap {
    result.has(gap)
      == (gap.gauge < @gauges.all.size
        and is_gap(
          gap.span,
          @gauges.all[gap.gauge].trusted,
          @log.opened(),
          @log.closed,
          @policy.interval,
        ))
  }

  // Each gauge is accounted for from the opening to the log's last change, whenever the lift ran.
  claim every g in 0..@gauges.all.size {
    every moment: Moment {
      if @log.opened() <= moment <= @log.changes[@log.changes.size - 1].at {
        is_near_a_reading(moment, @gauges.all[g].trusted.readings, @policy.interval)
          or any gap in result { gap.gauge == g and gap.span.from <= moment <= gap.span.until }
      }
    }
  }

  // No gauge's blank in the lift's hours goes unreported.
  claim every g in 0..@gauges.all.size {
    every blank in @gauges.all[g].trusted.blanks {
      if @log.opened() <= blank <= @log.closed {
        any gap in result { gap.gauge == g and gap.span.from <= blank <= gap.span.until }
      }
    }
  }

  // The total counts them all.
  claim result.size == @gauges.all.sum(
    gauge => gap_count(gauge.trusted, @log.opened(), @log.closed, @policy.interval)
  )

  var gaps = List<GaugeGap>()
  for position, gauge in @gauges.all {
    spans = gauge.trusted.gaps(@log.opened(), @log.closed, @policy.interval)
    own = spans.map(span => GaugeGap { gauge: position, span })
    prove every gap: GaugeGap {
      own.has(gap) == (gap.gauge == position and spans.has(gap.span))
    }

    gaps += own
  }

  gaps
}

pub fn Day.early_restarts(self) -> List<EarlyRestart> {
  // The restarts that are judged are the log's own, by the day's own readings and limits.
  claim every k in 0..@log.stops().size {
    is_early(@gauges, @log.stops(), k, @policy) == any restart in result { restart.number == k }
  }

  claim every restart in result {
    restart.number < @log.stops().size
      and restart.stop == @log.stops()[restart.number]
      and is_last_stop_wind(@gauges.readings, restart.cause, restart.stop.until, @policy)
  }

  // Whatever counts as a wind stop, a lift that stood in wind at the stop speed needs the wait.
  claim every i in 1..@log.changes.size {
    if @log.changes[i - 1].mode == :stopped
        and not all_were_calm_for_wait(@gauges, @log.changes[i].at, @policy)
        and any reading in @gauges.readings {
          reading.speed >= @policy.stop
            and @log.changes[i - 1].at < reading.at <= @log.changes[i].at
        } {
      any restart in result { restart.stop.until == @log.changes[i].at }
    }
  }

  claim result.size
    == range_list(0, @log.stops().size).count(k => is_early(@gauges, @log.stops(), k, @policy))

  // This spares the prover a long search.
  proof restarts.stop_wind_during_a_stop_needs_the_wait(@gauges, @log.stops(), @policy)
  restarts.early_restarts(@gauges, @log.stops(), @policy)
}

pub fn Day.early_speed_ups(self) -> List<EarlySpeedUp> {
  speed_ups.early_speed_ups(@gauges, @log, @policy)
}

pub fn Day.lapses(self) -> List<Lapse> {
  // Wind that was ignored is always reported, even though some slowdowns are left out.
  claim every i in 0..@gauges.readings.size {
    if is_ignored(@gauges.readings[i], @log, @policy, :stop) { is_reported(i, :stop, result) }
  }

  claim every i in 0..@gauges.readings.size {
    if is_ignored(@gauges.readings[i], @log, @policy, :slow)
        and @gauges.readings[i].speed < @policy.stop {
      is_reported(i, :slow, result)
    }
  }

  // An operator who responded in time isn't blamed for any response.
  claim every lapse in result {
    lapse.first < @gauges.readings.size
      and is_ignored(@gauges.readings[lapse.first], @log, @policy, lapse.demand)
      and is_lapse(lapse, @gauges.readings, @log, @policy)
  }

  // A slowdown is only reported if it says something that the finding about the stop doesn't.
  claim every lapse in result {
    lapse.demand == :stop or any i in lapse.first..=lapse.last {
      @policy.slow <= @gauges.readings[i].speed < @policy.stop
    }
  }

  slowdowns = responses.lapses(@gauges, @log, @policy, :slow)
  stops = responses.lapses(@gauges, @log, @policy, :stop)
  slowdowns.filter(lapse => not @is_all_stop_wind(lapse)) + stops
}

spec fn is_reported(reading: Int, demand: Demand, lapses: [Lapse]) -> Bool {
  any lapse in lapses {
    lapse.demand == demand and lapse.first <= reading <= lapse.last
  }
}

// If a slowdown's readings all called for a stop, the finding about that stop says it all.
pub fn Day.is_all_stop_wind(self, lapse: Lapse) -> Bool {
  claim result == every i in lapse.first..=lapse.last {
    not (@policy.slow <= @gauges.readings[i].speed < @policy.stop)
  }

  @gauges.readings[lapse.first..=lapse.last].all(
    reading => not (@policy.slow <= reading.speed < @policy.stop)
  )
}

pub fn Day.time_of(self, finding: Finding) -> Moment {
  match finding {
    :lapse(lapse) => @gauges.readings[lapse.first].at
    :early_restart(restart) => restart.stop.until
    :early_speed_up(speed_up) => speed_up.at
    :gap(gap) => gap.span.from
  }
}
