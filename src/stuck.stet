// Finds where a gauge went on writing the same speed for too long.
import ./wind { Reading, Speed, Wind }

// A run that lasted too long. Its stuck readings are those in `from..=until`, so `from` is the time
// of its second reading.
pub data StuckRun { speed: Speed, from: Moment, until: Moment }

// Returns the runs whose readings span more than `stuck_after`, in order of time.
pub fn stuck_runs(wind: Wind, stuck_after: Duration) -> List<StuckRun> {
  // The runs hold every stuck reading, and no other.
  claim every i in 0..wind.readings.size {
    covers(result, wind.readings[i].at) == is_stuck(wind.readings, i, stuck_after)
  }

  claim are_in_order(result)

  readings = wind.readings
  var found = List<StuckRun>(), first = 0
  for index, reading in readings {
    // The current run began at `first`.
    invariant 0 <= first <= index and (index < readings.size or first == index)
    invariant if index < readings.size {
      is_steady(readings, first, index)
        and (first == 0 or readings[first - 1].speed != readings[first].speed)
    }

    // The readings before it have been judged.
    invariant every run in found { first > 0 and run.until <= readings[first - 1].at }
    invariant every i in 0..first {
      covers(found, readings[i].at) == is_stuck(readings, i, stuck_after)
    }

    if readings.get(index + 1) is some(next) and next.speed == reading.speed { continue }

    if first < index and reading.at - readings[first].at > stuck_after {
      found.push(StuckRun {
        speed: readings[first].speed,
        from: readings[first + 1].at,
        until: reading.at,
      })
    }

    first = index + 1
  }

  found
}

// Returns the first run that was stuck at some time in `from..=until`.
pub fn run_during(runs: [StuckRun], from: Moment, until: Moment) -> StuckRun? {
  claim if are_in_order(runs) {
    (result is not none) == any other in runs { other.from <= until and from <= other.until }
  }

  run = try runs.get(runs.partition_point(run => run.until < from))
  if run.from <= until { run } else { none }
}

// The rule itself, for the claims: reading i is one of some consecutive readings of one speed that
// span more than `stuck_after`, and it isn't their first.
pub spec fn is_stuck(readings: [Reading], i: Int, stuck_after: Duration) -> Bool {
  0 <= i < readings.size and any first in 0..i {
    any last in i..readings.size {
      is_steady(readings, first, last) and readings[last].at - readings[first].at > stuck_after
    }
  }
}

spec fn is_steady(readings: [Reading], first: Int, last: Int) -> Bool {
  0 <= first <= last < readings.size
    and every i in first..=last { readings[i].speed == readings[first].speed }
}

spec fn covers(runs: [StuckRun], moment: Moment) -> Bool {
  any run in runs { run.from <= moment <= run.until }
}

spec fn are_in_order(runs: [StuckRun]) -> Bool {
  every j in 0..runs.size {
    runs[j].from <= runs[j].until and every k in j + 1..runs.size { runs[j].until < runs[k].from }
  }
}
