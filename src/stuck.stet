// Finds where a gauge went on writing the same speed for too long.
import ./wind { Speed, Wind }

// A run that lasted too long. Its stuck readings are those in `from..=until`, so `from` is the time
// of its second reading.
pub data StuckRun { speed: Speed, from: Moment, until: Moment }

// Returns the runs whose last reading is more than `limit` after their first, in order of time.
pub fn stuck_runs(wind: Wind, limit: Duration) -> List<StuckRun> {
  readings = wind.readings
  var found = List<StuckRun>(), first = 0
  for index, reading in readings {
    if readings.get(index + 1) is some(next) and next.speed == reading.speed { continue }

    if first < index and reading.at - readings[first].at > limit {
      found.push(StuckRun {
        speed: readings[first].speed,
        from: readings[first + 1].at,
        until: reading.at,
      })
    }

    first = index + 1
  }

  found
}

// Returns the first run that was stuck at some time in `from..=until`.
pub fn run_during(runs: [StuckRun], from: Moment, until: Moment) -> StuckRun? {
  run = try runs.get(runs.partition_point(run => run.until < from))
  if run.from <= until { run } else { none }
}
