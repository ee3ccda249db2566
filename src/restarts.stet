// Finds the restarts after a wind stop that didn't wait for enough calm.
import ./calm { all_were_calm_for_wait }
import ./gauges { GaugeReading, Gauges }
import ./lift { Stop }
import ./policy { Policy, is_soon }
import ./wind { Wind }

// `number` is the stop's position among the day's stops, and `cause` is the position of the last
// reading that called for it, among all the gauges'. `skipped_at` is when that reading's wait was
// first skipped, which is an earlier restart if this one merely owed the wait.
pub data EarlyRestart { number: Size, stop: Stop, cause: Size, skipped_at: Moment }

pub fn early_restarts(gauges: Gauges, stops: [Stop], policy: Policy) -> List<EarlyRestart> {
  proved require every k in 1..stops.size { stops[k - 1].until <= stops[k].until }

  // After a wind stop, a restart passes only if every gauge was calm for the entire wait.
  claim every k in 0..stops.size {
    if is_early(gauges, stops, k, policy) {
      any restart in result { restart.number == k }
    }
  }

  // No other restart is flagged.
  claim every restart in result {
    is_early(gauges, stops, restart.number, policy) and restart.stop == stops[restart.number]
  }

  // Each is one finding, however many gauges fell short.
  claim result.size == range_list(0, stops.size).count(k => is_early(gauges, stops, k, policy))

  // Whatever counts as a wind stop, nobody is blamed unless the wind really reached the stop speed.
  claim every restart in result {
    is_last_stop_wind(gauges.readings, restart.cause, restart.stop.until, policy)
  }

  var found = List<EarlyRestart>()
  for index, stop in stops {
    // There's one finding for each early restart so far.
    invariant found.size == range_list(0, index).count(k => is_early(gauges, stops, k, policy))
    invariant if index > 0 and is_early(gauges, stops, index - 1, policy) {
      found.size > 0 and found[found.size - 1].number == index - 1
    }

    invariant every restart in found {
      restart.number < index
        and is_early(gauges, stops, restart.number, policy)
        and restart.stop == stops[restart.number]
        and is_last_stop_wind(gauges.readings, restart.cause, restart.stop.until, policy)
    }

    // The last finding has the time of the latest restart that skipped a wait of its own.
    invariant if found.last() is some(last) {
      any j in 0..index {
        skips_own_wait(gauges, stops, j, policy) and stops[j].until == last.skipped_at
      }
    }

    invariant every j in 0..index {
      if skips_own_wait(gauges, stops, j, policy) {
        found.last() is some(last) and stops[j].until <= last.skipped_at
      }
    }

    (cause, skipped_at) = if find_cause(gauges, stops, index, policy) is some(position) {
      (position, stop.until)
    } else if found.last() is some(previous) and previous.leaves_wait_for(stop, index, policy) {
      (previous.cause, previous.skipped_at)
    } else {
      continue
    }

    if not calm.all_have_waited(gauges, stop.until, policy) {
      found.push(EarlyRestart { number: index, stop, cause, skipped_at })
    }
  }

  found
}

// If a stop is a wind stop, returns the last reading at the stop speed by its restart, on any
// gauge.
fn find_cause(gauges: Gauges, stops: [Stop], index: Size, policy: Policy) -> Size? {
  require index < stops.size
  claim (result is not none) == is_wind_stop(gauges, stops, index, policy)
  claim if result is some(i) {
    is_last_stop_wind(gauges.readings, i, stops[index].until, policy)
  }

  if not gauges.all.any(gauge => makes_wind_stop(gauge.logged, stops, index, policy)) {
    return none
  }

  taken = gauges.readings.partition_point(reading => reading.at <= stops[index].until)
  gauges.readings[..taken].find_last_where(reading => reading.speed >= policy.stop)
}

// Looks back through one gauge's readings for the stop speed. Wind from before the previous restart
// belongs to the previous stop, and wind that had dropped to calm long before this one is over.
fn makes_wind_stop(wind: Wind, stops: [Stop], index: Size, policy: Policy) -> Bool {
  require index < stops.size
  claim result == called_for_stop(wind, stops, index, policy)

  stop = stops[index]
  taken = wind.readings.partition_point(reading => reading.at <= stop.until)
  for position in reverse 0..taken {
    reading = wind.readings[position]
    if index > 0 and reading.at <= stops[index - 1].until { break }
    if reading.speed <= policy.calm and stop.from - reading.at > policy.soon() { break }
    if reading.speed >= policy.stop { return true }
  }

  false
}

// An early restart doesn't cancel the wait. The next stop still owes it, if that begins soon after
// the wait was first skipped.
fn EarlyRestart.leaves_wait_for(self, stop: Stop, number: Size, policy: Policy) -> Bool {
  @number == number - 1 and stop.from - @skipped_at <= policy.soon()
}

// The rule itself, for the claims: stop k needed the wait, and its restart didn't wait.
pub spec fn is_early(gauges: Gauges, stops: [Stop], k: Int, policy: Policy) -> Bool {
  if not (0 <= k < stops.size) { return false }

  // The stops are in order, so if it's soon after any such restart, it's soon after the latest.
  is_wait_still_owed = k > 0 and is_early(gauges, stops, k - 1, policy) and any j in 0..k {
    skips_own_wait(gauges, stops, j, policy) and is_soon(stops[k].from - stops[j].until, policy)
  }

  (is_wind_stop(gauges, stops, k, policy) or is_wait_still_owed)
    and not all_were_calm_for_wait(gauges, stops[k].until, policy)
}

// Stop k was a wind stop, and its restart didn't wait.
pub spec fn skips_own_wait(gauges: Gauges, stops: [Stop], k: Int, policy: Policy) -> Bool {
  is_wind_stop(gauges, stops, k, policy)
    and not all_were_calm_for_wait(gauges, stops[k].until, policy)
}

// A stop is a wind stop if any gauge reached the stop speed during it.
pub proof fn stop_wind_during_a_stop_needs_the_wait(gauges: Gauges, stops: [Stop], policy: Policy) {
  require every k in 1..stops.size { stops[k - 1].until <= stops[k].from }
  claim every k in 0..stops.size {
    every reading in gauges.readings {
      if reading.speed >= policy.stop and stops[k].from < reading.at <= stops[k].until {
        is_early(gauges, stops, k, policy) or all_were_calm_for_wait(gauges, stops[k].until, policy)
      }
    }
  }
}

spec fn is_wind_stop(gauges: Gauges, stops: [Stop], k: Int, policy: Policy) -> Bool {
  any gauge in gauges.all { called_for_stop(gauge.logged, stops, k, policy) }
}

// The gauge reached the stop speed between the previous restart and this one, and the stop began
// before, or soon after, its next calm reading, if any. That's then so of each later calm one too.
spec fn called_for_stop(wind: Wind, stops: [Stop], k: Int, policy: Policy) -> Bool {
  0 <= k < stops.size and any reading in wind.readings {
    reading.speed >= policy.stop
      and reading.at <= stops[k].until
      and (k == 0 or reading.at > stops[k - 1].until)
      and every later in wind.readings {
        if later.at > reading.at and later.speed <= policy.calm {
          is_soon(stops[k].from - later.at, policy)
        }
      }
  }
}

// Reading i is the last one up to `at` that reached the stop speed.
pub spec fn is_last_stop_wind(
  readings: [GaugeReading],
  i: Int,
  at: Moment,
  policy: Policy,
) -> Bool {
  0 <= i < readings.size
    and readings[i].speed >= policy.stop
    and readings[i].at <= at
    and every later in i + 1..readings.size {
      readings[later].speed < policy.stop or readings[later].at > at
    }
}
