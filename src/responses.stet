// Finds where the wind called for a slowdown or a stop, and the operator didn't respond in time.
import ./gauges { GaugeReading, Gauges }
import ./lift { Change, Log, Mode }
import ./policy { Policy, is_soon }
import ./wind { Speed }

pub type Demand = slow | stop

pub fn Demand.threshold(self, policy: Policy) -> Speed {
  match self {
    :slow => policy.slow
    :stop => policy.stop
  }
}

table satisfies(mode: Mode, demand: Demand) -> Bool {
  :stopped | _     => true
  :slowed  | :slow => true
  _        | _     => false
}

// A stretch of wind that got no response in time. `first` and `last` are the positions of its first
// and last windy readings among all the gauges', and `response` is when the lift next did as it
// should have.
pub data Lapse { demand: Demand, first: Size, last: Size, response: Moment }

// A response that came long after the wind had dropped wasn't one. Nor was a closing long after the
// deadline, since the lift would have closed anyway.
pub fn Lapse.is_missed(self, gauges: Gauges, log: Log, policy: Policy) -> Bool {
  spec since_wind = @response - gauges.readings[@last].at
  spec since_deadline = @response - gauges.readings[@first].at - policy.react
  claim result
    == not (is_soon(since_wind, policy)
      and (@response != log.closed or is_soon(since_deadline, policy)))

  // A response isn't called missed if it came before the gauge was due to say that the wind had
  // dropped, unless it's a closing that's more than an interval late.
  claim if result {
    since_wind > policy.interval or (@response == log.closed and since_deadline > policy.interval)
  }

  lateness = @response - gauges.readings[@first].at - policy.react
  @response - gauges.readings[@last].at > policy.soon()
    or (@response == log.closed and lateness > policy.soon())
}

pub fn lapses(gauges: Gauges, log: Log, policy: Policy, demand: Demand) -> List<Lapse> {
  claim are_the_lapses(result, gauges.readings, log, policy, demand)

  var found = List<Lapse>()
  for index, reading in gauges.readings {
    invariant every lapse in found {
      lapse.demand == demand
        and lapse.last < index
        and is_stretch(lapse, gauges.readings, log, policy)
        and is_complete(lapse, gauges.readings, index, policy)
    }

    invariant every i in 0..index {
      if is_ignored(gauges.readings[i], log, policy, demand) {
        any lapse in found { lapse.first <= i <= lapse.last }
      }
    }

    invariant every j in 0..found.size {
      every k in j + 1..found.size { found[j].last < found[k].first }
    }

    if reading.speed < demand.threshold(policy) { continue }

    if edit found.last() is some(lapse)
        and reading.at <= lapse.response
        and reading.at - gauges.readings[lapse.last].at <= policy.soon() {
      lapse.last = index
      continue
    }

    response = response_time(log, demand, reading.at)
    if response - reading.at > policy.react {
      found.push(Lapse { demand, first: index, last: index, response })
    }
  }

  found
}

// Returns the first moment from `at` on when the lift was as `demand` asks. There always is one,
// since the lift closes.
fn response_time(log: Log, demand: Demand, at: Moment) -> Moment {
  next = log.changes.partition_point(change => change.at < at)
  if next == 0 or satisfies(log.changes[next - 1].mode, demand) { return at }

  later = log.changes[next..].find_where(change => satisfies(change.mode, demand))
    else panic("the log ends with the lift stopped")
  log.changes[next + later].at
}

// The rule itself, for the claims: the wind was at the limit or above it, and the lift was going
// too fast then and for the whole of the time to react.
pub spec fn is_ignored(reading: GaugeReading, log: Log, policy: Policy, demand: Demand) -> Bool {
  is_windy(reading, policy, demand)
    and reading.at > log.opened()
    and every i in 0..log.changes.size {
      if is_cautious_enough(log.changes[i].mode, demand) {
        log.changes[i].at - reading.at > policy.react or has_ended(log.changes, i, reading.at)
      }
    }
}

pub spec fn are_the_lapses(
  lapses: [Lapse],
  readings: [GaugeReading],
  log: Log,
  policy: Policy,
  demand: Demand,
) -> Bool {
  // Every reading that was ignored is part of a lapse.
  are_complete = every i in 0..readings.size {
    if is_ignored(readings[i], log, policy, demand) {
      any lapse in lapses { lapse.first <= i <= lapse.last }
    }
  }

  // Every lapse is one whole stretch of ignored wind, with the response that it really got.
  are_real = every lapse in lapses {
    lapse.demand == demand and is_lapse(lapse, readings, log, policy)
  }

  // No reading is part of two.
  are_apart = every j in 0..lapses.size {
    every k in j + 1..lapses.size { lapses[j].last < lapses[k].first }
  }

  are_complete and are_real and are_apart
}

// One whole stretch of ignored wind, for the claims.
pub spec fn is_lapse(lapse: Lapse, readings: [GaugeReading], log: Log, policy: Policy) -> Bool {
  is_stretch(lapse, readings, log, policy) and is_complete(lapse, readings, readings.size, policy)
}

// It runs from an ignored reading to a windy one, with no response and no long lull in between.
spec fn is_stretch(lapse: Lapse, readings: [GaugeReading], log: Log, policy: Policy) -> Bool {
  lapse.first <= lapse.last < readings.size
    and is_ignored(readings[lapse.first], log, policy, lapse.demand)
    and is_next_response(lapse.response, readings[lapse.first].at, log, lapse.demand)
    and is_windy(readings[lapse.last], policy, lapse.demand)
    and readings[lapse.last].at <= lapse.response
    and every i in lapse.first + 1..=lapse.last {
      any earlier in lapse.first..i {
        is_windy(readings[earlier], policy, lapse.demand)
          and is_soon(readings[i].at - readings[earlier].at, policy)
      }
    }
}

// None of the first `count` readings could make it longer.
spec fn is_complete(lapse: Lapse, readings: [GaugeReading], count: Int, policy: Policy) -> Bool {
  count <= readings.size and every i in lapse.last + 1..count {
    if is_windy(readings[i], policy, lapse.demand) {
      readings[i].at > lapse.response
        or not is_soon(readings[i].at - readings[lapse.last].at, policy)
    }
  }
}

// The lift did as `demand` asks at `response`, and at no time from `at` until then.
spec fn is_next_response(response: Moment, at: Moment, log: Log, demand: Demand) -> Bool {
  at < response
    and (any change in log.changes {
      change.at == response and is_cautious_enough(change.mode, demand)
    })
    and every i in 0..log.changes.size {
      if is_cautious_enough(log.changes[i].mode, demand) {
        log.changes[i].at >= response or has_ended(log.changes, i, at)
      }
    }
}

pub spec fn is_windy(reading: GaugeReading, policy: Policy, demand: Demand) -> Bool {
  reading.speed >= if demand == :stop { policy.stop } else { policy.slow }
}

// The lift was as `demand` asks at that moment, or else it hadn't opened.
pub spec fn was_cautious_at(log: Log, demand: Demand, moment: Moment) -> Bool {
  moment <= log.opened() or any i in 0..log.changes.size {
    is_cautious_enough(log.changes[i].mode, demand)
      and log.changes[i].at <= moment
      and not has_ended(log.changes, i, moment)
  }
}

// A reading is ignored exactly when the lift wasn't cautious enough at any moment up to the
// deadline.
pub proof fn ignored_means_never_cautious(
  reading: GaugeReading,
  log: Log,
  policy: Policy,
  demand: Demand,
) {
  claim is_ignored(reading, log, policy, demand)
    == (is_windy(reading, policy, demand) and every moment: Moment {
      if 0s <= moment - reading.at <= policy.react { not was_cautious_at(log, demand, moment) }
    })
}

spec fn is_cautious_enough(mode: Mode, demand: Demand) -> Bool {
  if demand == :stop { mode == :stopped } else { mode != :full_speed }
}

spec fn has_ended(changes: [Change], i: Int, at: Moment) -> Bool {
  0 <= i < changes.size - 1 and changes[i + 1].at < at
}
