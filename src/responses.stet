// Finds where the wind called for a slowdown or a stop, and the operator didn't respond in time.
import ./lift { Change, Log, Mode }
import ./policy { Policy }
import ./wind { Reading, Speed, Wind }

pub type Demand = slow | stop

pub fn Demand.threshold(self, policy: Policy) -> Speed {
  match self {
    :slow => policy.slow
    :stop => policy.stop
  }
}

table satisfies(mode: Mode, demand: Demand) -> Bool {
  :stopped | _     => true
  :slowed  | :slow => true
  _        | _     => false
}

// A spell of wind that got no response in time. `first` and `last` are the positions of its first
// and last windy readings, and `response` is when the lift next did as it should have.
pub data Lapse { demand: Demand, first: Size, last: Size, response: Moment }

// A response that came long after the wind had dropped, such as the day's closing, wasn't one.
pub fn Lapse.is_missed(self, wind: Wind, policy: Policy) -> Bool {
  @response - wind.readings[@last].at > policy.memory()
}

pub fn lapses(wind: Wind, log: Log, policy: Policy, demand: Demand) -> List<Lapse> {
  // Every reading that was ignored is part of a lapse.
  claim every i in 0..wind.readings.size {
    if is_ignored(wind.readings[i], log, policy, demand) {
      any lapse in result { lapse.first <= i <= lapse.last }
    }
  }

  // Every lapse begins with a reading that was ignored.
  claim every lapse in result {
    lapse.demand == demand
      and lapse.first <= lapse.last < wind.readings.size
      and is_ignored(wind.readings[lapse.first], log, policy, demand)
  }

  var found = List<Lapse>()
  for index, reading in wind.readings {
    if reading.speed < demand.threshold(policy) { continue }

    if edit found.last() is some(lapse)
        and reading.at <= lapse.response
        and reading.at - wind.readings[lapse.last].at <= policy.memory() {
      lapse.last = index
      continue
    }

    response = response_time(log, demand, reading.at)
    if response - reading.at > policy.react {
      found.push(Lapse { demand, first: index, last: index, response })
    }
  }

  found
}

// Returns the first moment from `at` on when the lift was as `demand` asks. There always is one,
// since the lift closes.
fn response_time(log: Log, demand: Demand, at: Moment) -> Moment {
  next = log.changes.partition_point(change => change.at < at)
  if next == 0 or satisfies(log.changes[next - 1].mode, demand) { return at }

  later = log.changes[next..].find_where(change => satisfies(change.mode, demand))
    else panic("the log ends with the lift stopped")
  log.changes[next + later].at
}

// The rule itself, for the claims: the wind was at the limit or above it, and the lift was going
// too fast then and for the whole of the time to react.
pub spec fn is_ignored(reading: Reading, log: Log, policy: Policy, demand: Demand) -> Bool {
  reading.speed >= (if demand == :stop { policy.stop } else { policy.slow })
    and reading.at > log.changes[0].at
    and every i in 0..log.changes.size {
      if is_cautious_enough(log.changes[i].mode, demand) {
        log.changes[i].at - reading.at > policy.react or has_ended(log.changes, i, reading.at)
      }
    }
}

spec fn is_cautious_enough(mode: Mode, demand: Demand) -> Bool {
  if demand == :stop { mode == :stopped } else { mode != :full_speed }
}

spec fn has_ended(changes: [Change], i: Int, at: Moment) -> Bool {
  0 <= i < changes.size - 1 and changes[i + 1].at < at
}
