// Proves that the order of the gauges never changes the totals or the exit code.
import ./lapse_order { Judged, agree_at, has_the_wind }
import ./more_gauges { still_early_with_more_gauges }
import ../replay { Day, Finding, is_about }
import ../report { Kind, kind_of }
import ../responses { Demand, Lapse, are_the_lapses }
import ../restarts { is_early }
import ../speed_ups { same_spells_give_same_speed_ups }

// Each kind of finding has the same total, and the day is clean in either order or in neither.
pub proof fn order_never_changes_the_totals(a: Day, b: Day) {
  require is_reordered(a, b)
  claim every kind: Kind {
    a.findings().count(finding => kind_of(finding, a) == kind)
      == b.findings().count(finding => kind_of(finding, b) == kind)
  } by {
    total_is(a, kind)
    total_is(b, kind)
  }

  claim a.findings().is_empty() == b.findings().is_empty()

  // Each source of findings gives as many in either order.
  prove every kind: Kind {
    lapse_total(a.lapses(), kind, a) == lapse_total(b.lapses(), kind, b)
  } by {
    same_lapse_total(a, b, kind)
  }

  same_gap_count(a, b)  // A sum doesn't depend on its order.
  same_restart_count(a, b)
  same_spells_give_same_speed_ups(a.gauges, b.gauges, a.log, a.policy)
}

// The days differ only in the order of their gauges.
spec fn is_reordered(a: Day, b: Day) -> Bool {
  identical(a.log, b.log)
    and identical(a.policy, b.policy)
    and is_permutation(a.gauges.all, b.gauges.all)
}

proof fn same_gap_count(a: Day, b: Day) {
  require is_reordered(a, b)
  claim a.gaps().size == b.gaps().size
}

proof fn same_restart_count(a: Day, b: Day) {
  require is_reordered(a, b)
  claim a.early_restarts().size == b.early_restarts().size

  stops = a.log.stops()
  prove every k in 0..stops.size {
    is_early(a.gauges, stops, k, a.policy) == is_early(b.gauges, stops, k, a.policy)
  } by {
    still_early_with_more_gauges(a.gauges, b.gauges, stops, k, a.policy)

    // Each day has all of the other's gauges, so neither hides a restart that the other flags.
    still_early_with_more_gauges(b.gauges, a.gauges, stops, k, a.policy)
  }
}

// Where each total comes from.
proof fn total_is(day: Day, kind: Kind) {
  claim day.findings().count(finding => kind_of(finding, day) == kind)
    == lapse_total(day.lapses(), kind, day)
      + (if kind == :gap { day.gaps().size } else { 0 })
      + (if kind == :early_restart { day.early_restarts().size } else { 0 })
      + (if kind == :early_speed_up { day.early_speed_ups().size } else { 0 })

  prove day.findings().count(finding => kind_of(finding, day) == kind)
    == day.findings().count(finding => is_kind(finding, kind, day))
  prove day.findings().count(finding => is_kind(finding, kind, day))
    == day.unsorted_findings().count(finding => is_kind(finding, kind, day))

  if day.unsorted_findings() returns all {
    lapses = day.lapses().map(lapse => Finding.lapse(lapse))
    gaps = day.gaps().map(gap => Finding.gap(gap))
    early_restarts = day.early_restarts().map(restart => Finding.early_restart(restart))
    early_speed_ups = day.early_speed_ups().map(speed_up => Finding.early_speed_up(speed_up))
    prove all == lapses + gaps + early_restarts + early_speed_ups
    prove lapses.count(finding => is_kind(finding, kind, day))
      == lapse_total(day.lapses(), kind, day)
    all_of_a_kind(gaps, :gap, kind, day)
    all_of_a_kind(early_restarts, :early_restart, kind, day)
    all_of_a_kind(early_speed_ups, :early_speed_up, kind, day)
  }
}

proof fn all_of_a_kind(findings: [Finding], own: Kind, kind: Kind, day: Day) {
  require every finding in findings { is_kind(finding, own, day) }
  claim findings.count(finding => is_kind(finding, kind, day))
    == if kind == own { findings.size } else { 0 }
}

// Unlike `kind_of`, this has an answer for a finding from any day.
spec fn is_kind(finding: Finding, kind: Kind, day: Day) -> Bool {
  is_about(finding, day) and kind_of(finding, day) == kind
}

spec fn lapse_total(lapses: [Lapse], kind: Kind, day: Day) -> Int {
  lapses.count(lapse => is_kind(:lapse(lapse), kind, day))
}

proof fn same_lapse_total(a: Day, b: Day, kind: Kind) {
  require is_reordered(a, b)
  claim lapse_total(a.lapses(), kind, a) == lapse_total(b.lapses(), kind, b)

  if responses.lapses(a.gauges, a.log, a.policy, :stop) returns x
      and responses.lapses(b.gauges, b.log, b.policy, :stop) returns y {
    lapses_match(a, x, b, y, :stop)
    counts_agree(
      x,
      y,
      lapse => is_kind(:lapse(lapse), kind, a),
      lapse => is_kind(:lapse(lapse), kind, b),
    )
  }

  if responses.lapses(a.gauges, a.log, a.policy, :slow) returns x
      and responses.lapses(b.gauges, b.log, b.policy, :slow) returns y {
    lapses_match(a, x, b, y, :slow)
    counts_agree(
      x,
      y,
      lapse => has_slow_wind(lapse, a) and is_kind(:lapse(lapse), kind, a),
      lapse => has_slow_wind(lapse, b) and is_kind(:lapse(lapse), kind, b),
    )
    prove identical(
      x.filter(lapse => not a.is_all_stop_wind(lapse)),
      x.filter(lapse => has_slow_wind(lapse, a)),
    )
    prove identical(
      y.filter(lapse => not b.is_all_stop_wind(lapse)),
      y.filter(lapse => has_slow_wind(lapse, b)),
    )
    prove lapse_total(x.filter(lapse => has_slow_wind(lapse, a)), kind, a)
      == lapse_total(y.filter(lapse => has_slow_wind(lapse, b)), kind, b)
  }
}

// One of its readings called for a slowdown and no more.
spec fn has_slow_wind(lapse: Lapse, day: Day) -> Bool {
  lapse.last < day.gauges.readings.size and any i in lapse.first..=lapse.last {
    day.policy.slow <= day.gauges.readings[i].speed < day.policy.stop
  }
}

// The two days' lapses pair off, and each pair is reported in the same way.
proof fn lapses_match(a: Day, x: [Lapse], b: Day, y: [Lapse], demand: Demand) {
  require is_reordered(a, b)
  require are_the_lapses(x, a.gauges.readings, a.log, a.policy, demand)
  require are_the_lapses(y, b.gauges.readings, a.log, a.policy, demand)
  claim x.size == y.size and every k in 0..x.size {
    (every kind: Kind {
      is_kind(:lapse(x[k]), kind, a) == is_kind(:lapse(y[k]), kind, b)
    }) and (demand == :stop or has_slow_wind(x[k], a) == has_slow_wind(y[k], b))
  }

  more_gauges.has_the_readings(a.gauges, b.gauges)

  // And the other way round.
  more_gauges.has_the_readings(b.gauges, a.gauges)
  first = Judged { readings: a.gauges.readings, lapses: x }
  second = Judged { readings: b.gauges.readings, lapses: y }
  prove every k in 0..max(x.size, y.size) { agree_at(first, second, k) } by {
    lapse_order.lapses_agree(first, second, k, a.log, a.policy, demand)
  }

  prove x.size == y.size by {
    prove x.size + y.size == 0 or agree_at(first, second, max(x.size, y.size) - 1)
  }

  prove every k in 0..x.size {
    demand == :stop or has_slow_wind(x[k], a) == has_slow_wind(y[k], b)
  } by {
    if demand == :slow {
      keeps_slow_wind(a, x, b, y, k)
      keeps_slow_wind(b, y, a, x, k)
    }
  }
}

proof fn keeps_slow_wind(a: Day, x: [Lapse], b: Day, y: [Lapse], k: Int) {
  require identical(a.policy, b.policy) and has_the_wind(b.gauges.readings, a.gauges.readings)
  require are_the_lapses(y, b.gauges.readings, b.log, b.policy, :slow)
  require agree_at(
    Judged { readings: a.gauges.readings, lapses: x },
    Judged { readings: b.gauges.readings, lapses: y },
    k,
  )
  claim if has_slow_wind(x[k], a) { has_slow_wind(y[k], b) }

  own = a.gauges.readings[x[k].first..=x[k].last].first_where(
    reading => a.policy.slow <= reading.speed < a.policy.stop
  ) else return
  i = b.gauges.readings.find_where(reading => reading.at == own.at and reading.speed == own.speed)
    else return
  lapse_order.has_all_of_its_time(
    Judged { readings: b.gauges.readings, lapses: y },
    k,
    i,
    b.log,
    b.policy,
    :slow,
  )
}

proof fn counts_agree(x: [Lapse], y: [Lapse], f: fn(Lapse) -> Bool, g: fn(Lapse) -> Bool) {
  require x.size == y.size and every k in 0..x.size { f(x[k]) == g(y[k]) }
  claim x.count(f) == y.count(g)

  if x.size > 0 { counts_agree(x[..x.size - 1], y[..y.size - 1], f, g) }
}
