// Puts a day's findings together.
import ./lift { Log }
import ./policy { Policy }
import ./responses { Demand, Lapse, is_ignored }
import ./restarts { EarlyRestart }
import ./wind { Gap, Wind }

pub data Day { wind: Wind, log: Log, policy: Policy }

pub type Finding = lapse(Lapse) | early_restart(EarlyRestart) | gap(Gap)

// Returns all that the report has to tell, in order of time.
pub fn Day.findings(self) -> List<Finding> {
  // Nothing is dropped or added on the way to the report.
  claim every lapse: Lapse { result.has(:lapse(lapse)) == @lapses().has(lapse) }
  claim every restart: EarlyRestart {
    result.has(:early_restart(restart)) == @early_restarts().has(restart)
  }

  claim every gap: Gap { result.has(:gap(gap)) == @gaps().has(gap) }

  findings = @lapses().map(lapse => Finding.lapse(lapse))
    + @gaps().map(gap => Finding.gap(gap))
    + @early_restarts().map(restart => Finding.early_restart(restart))
  findings.sorted_by(finding => @time_of(finding))
}

fn Day.gaps(self) -> List<Gap> { @wind.gaps(@log.opened(), @log.closed, @policy.interval) }

fn Day.early_restarts(self) -> List<EarlyRestart> {
  restarts.early_restarts(@wind, @log.stops(), @policy)
}

fn Day.lapses(self) -> List<Lapse> {
  // Wind that was ignored is always reported, even though some slowdowns are left out.
  claim every i in 0..@wind.readings.size {
    if is_ignored(@wind.readings[i], @log, @policy, :stop) { is_reported(i, :stop, result) }
  }

  claim every i in 0..@wind.readings.size {
    if is_ignored(@wind.readings[i], @log, @policy, :slow)
        and @wind.readings[i].speed < @policy.stop {
      is_reported(i, :slow, result)
    }
  }

  // An operator who responded in time isn't blamed for any response.
  claim every lapse in result {
    lapse.first < @wind.readings.size
      and is_ignored(@wind.readings[lapse.first], @log, @policy, lapse.demand)
  }

  slowdowns = responses.lapses(@wind, @log, @policy, :slow)
  stops = responses.lapses(@wind, @log, @policy, :stop)
  slowdowns.filter(lapse => not @is_all_stop_wind(lapse)) + stops
}

spec fn is_reported(reading: Int, demand: Demand, lapses: [Lapse]) -> Bool {
  any lapse in lapses {
    lapse.demand == demand and lapse.first <= reading <= lapse.last
  }
}

// If a slowdown's readings all called for a stop, the finding about that stop says it all.
fn Day.is_all_stop_wind(self, lapse: Lapse) -> Bool {
  claim every i in lapse.first..=lapse.last {
    if result { not (@policy.slow <= @wind.readings[i].speed < @policy.stop) }
  }

  @wind.readings[lapse.first..=lapse.last].all(
    reading => not (@policy.slow <= reading.speed < @policy.stop)
  )
}

pub fn Day.time_of(self, finding: Finding) -> Moment {
  match finding {
    :lapse(lapse) => @wind.readings[lapse.first].at
    :early_restart(restart) => restart.stop.until
    :gap(gap) => gap.from
  }
}
