// Adding a gauge never hides a fault, and the gauges' order never changes the totals.
import ../random_days { Limits, random_day }
import ../replay { Finding }
import ../report

// Returns the day as it would be with just the gauges at `positions`, in that order.
fn with_gauges(day: Day, positions: [Int]) -> Day {
  Day { ..day, gauges: Gauges(positions.map(position => day.gauges.all[position])) }
}

// Describes each fault in words that don't depend on the other gauges.
fn faults(day: Day, finding: Finding) -> List<Text> {
  match finding {
    // Only a reading that's more than the time to react before the response went without one.
    :lapse(lapse) => day.gauges.readings[lapse.first..=lapse.last]
      .filter(
        reading => reading.speed >= lapse.demand.threshold(day.policy)
          and lapse.response - reading.at > day.policy.react
      )
      .map(reading => "line {reading.line} of {day.gauges.all[reading.gauge].name}")
    :early_restart(restart) => ["restart {restart.number}"]
    :early_speed_up(speed_up) => ["speed-up at {speed_up.at.micros()}"]
    :gap(gap) => ["{gap.span} in {day.gauges.all[gap.gauge].name}"]
  }
}

fn all_faults(day: Day) -> Set<Text> {
  Set.of(day.findings().flat_map(finding => faults(day, finding)))
}

test "adding a gauge never hides a fault" (seed: u64, limits: Limits) {
  day = random_day(seed, limits, gauge_count: 3).parsed()
  two = with_gauges(day, each([0, 1], [0, 2], [1, 2]))
  expect all_faults(day).has_all(all_faults(two))
  expect all_faults(two).has_all(all_faults(with_gauges(two, [each(0, 1)])))
}

fn totals(day: Day) -> List<Text> {
  text = report.render(day, day.findings(), lists_all_readings: false)
  text.lines().last_items(7).map(line => copy line)
}

test "the order of the gauges never changes the totals" (seed: u64, limits: Limits) {
  day = random_day(seed, limits, gauge_count: 3).parsed()
  order = each([0, 2, 1], [1, 0, 2], [1, 2, 0], [2, 0, 1], [2, 1, 0])
  expect totals(with_gauges(day, order)) == totals(day)
}
