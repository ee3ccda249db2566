// Puts a day's findings together.
import ./lift { Log, Stop }
import ./policy { Policy }
import ./responses { Lapse }
import ./restarts
import ./wind { Gap, Reading, Wind }

pub data Day { wind: Wind, log: Log, policy: Policy }

pub type Finding = lapse(Lapse) | early_restart(stop: Stop, cause: Reading) | gap(Gap)

// Returns all that the report has to tell, in order of time.
pub fn Day.findings(self) -> List<Finding> {
  slowdowns =
    responses.lapses(@wind, @log, @policy, :slow).filter(lapse => not @is_all_stop_wind(lapse))
  stops = responses.lapses(@wind, @log, @policy, :stop)
  gaps = @wind.gaps(@log.opened(), @log.closed, @policy.interval)

  findings =
    (slowdowns + stops).map(lapse => Finding.lapse(lapse)) + gaps.map(gap => Finding.gap(gap))
  (findings + @early_restarts()).sorted_by(finding => @time_of(finding))
}

fn Day.early_restarts(self) -> List<Finding> {
  stops = @log.stops()
  restarts.early_restarts(@wind, stops, @policy)
    .map(restart => Finding.early_restart(stops[restart.stop], @wind.readings[restart.cause]))
}

// If a slowdown's readings all called for a stop, the finding about that stop says it all.
fn Day.is_all_stop_wind(self, lapse: Lapse) -> Bool {
  @wind.readings[lapse.first..=lapse.last].all(
    reading => not (@policy.slow <= reading.speed < @policy.stop)
  )
}

pub fn Day.time_of(self, finding: Finding) -> Moment {
  match finding {
    :lapse(lapse) => @wind.readings[lapse.first].at
    :early_restart(stop, _) => stop.until
    :gap(gap) => gap.from
  }
}
