// Proves that the lapses don't depend on the order of readings that have the same time.
import ../gauges { GaugeReading, is_in_order }
import ../lift { Log }
import ../policy { Policy, is_soon }
import ../responses { Demand, Lapse, are_the_lapses, is_ignored, is_lapse, is_windy }

// Some readings, and the lapses that were found in them.
pub spec data Judged { readings: List<GaugeReading>, lapses: List<Lapse> }

pub spec fn is_judged(judged: Judged, log: Log, policy: Policy, demand: Demand) -> Bool {
  is_in_order(judged.readings)
    and are_the_lapses(judged.lapses, judged.readings, log, policy, demand)
}

// Each reading in `few` has one in `more` with the same time and speed.
pub spec fn has_the_wind(more: [GaugeReading], few: [GaugeReading]) -> Bool {
  every reading in few {
    any other in more { other.at == reading.at and other.speed == reading.speed }
  }
}

// Lapse k has the same times in both.
pub spec fn agree_at(a: Judged, b: Judged, k: Int) -> Bool {
  0 <= k < a.lapses.size
    and k < b.lapses.size
    and a.lapses[k].first <= a.lapses[k].last < a.readings.size
    and b.lapses[k].first <= b.lapses[k].last < b.readings.size
    and a.readings[a.lapses[k].first].at == b.readings[b.lapses[k].first].at
    and a.readings[a.lapses[k].last].at == b.readings[b.lapses[k].last].at
    and a.lapses[k].response == b.lapses[k].response
}

// If either has a lapse k, both do, and it has the same times.
pub proof fn lapses_agree(a: Judged, b: Judged, k: Size, log: Log, policy: Policy, demand: Demand) {
  require is_judged(a, log, policy, demand) and is_judged(b, log, policy, demand)
  require has_the_wind(a.readings, b.readings) and has_the_wind(b.readings, a.readings)
  require k < a.lapses.size or k < b.lapses.size
  claim agree_at(a, b, k)

  if k > 0 { lapses_agree(a, b, k - 1, log, policy, demand) }
  if k < a.lapses.size { starts_no_later(b, a, k, log, policy, demand) }
  starts_no_later(a, b, k, log, policy, demand)
  ends_no_earlier(a.readings, a.lapses[k], b.readings, b.lapses[k], log, policy)
  ends_no_earlier(b.readings, b.lapses[k], a.readings, a.lapses[k], log, policy)
}

// The reading that starts b's lapse k is ignored in a too, and isn't in any of a's earlier lapses.
proof fn starts_no_later(a: Judged, b: Judged, k: Size, log: Log, policy: Policy, demand: Demand) {
  require is_judged(a, log, policy, demand) and is_judged(b, log, policy, demand)
  require has_the_wind(a.readings, b.readings)
  require k < b.lapses.size and (k == 0 or agree_at(a, b, k - 1))
  claim k < a.lapses.size and a.readings[a.lapses[k].first].at <= b.readings[b.lapses[k].first].at

  start = b.readings[b.lapses[k].first]
  i = a.readings.find_where(reading => reading.at == start.at and reading.speed == start.speed)
    else return
  prove is_ignored(a.readings[i], log, policy, demand)
}

// Otherwise y's next windy reading would have made x longer.
proof fn ends_no_earlier(
  a: [GaugeReading],
  x: Lapse,
  b: [GaugeReading],
  y: Lapse,
  log: Log,
  policy: Policy,
) {
  require is_in_order(a) and is_in_order(b) and has_the_wind(a, b)
  require is_lapse(x, a, log, policy) and is_lapse(y, b, log, policy)
  require x.demand == y.demand and a[x.first].at == b[y.first].at
  claim x.response == y.response and a[x.last].at >= b[y.last].at

  prove x.response == y.response

  end = a[x.last].at
  if b[y.last].at <= end { return }

  next =
    b.find_where(reading => reading.at > end and is_windy(reading, policy, y.demand)) else return
  prove y.first < next <= y.last
  prove is_soon(b[next].at - end, policy)
  i = a.find_where(reading => reading.at == b[next].at and reading.speed == b[next].speed)
    else return
  prove i > x.last and is_windy(a[i], policy, x.demand)
}

// A lapse has every windy reading from the time of its first to the time of its last.
pub proof fn has_all_of_its_time(
  a: Judged,
  k: Size,
  i: Size,
  log: Log,
  policy: Policy,
  demand: Demand,
) {
  require is_judged(a, log, policy, demand) and k < a.lapses.size and i < a.readings.size
  require is_windy(a.readings[i], policy, demand)
  require a.readings[a.lapses[k].first].at <= a.readings[i].at <= a.readings[a.lapses[k].last].at
  claim a.lapses[k].first <= i <= a.lapses[k].last
}
