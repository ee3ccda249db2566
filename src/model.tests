// Compares the findings with a slow model that walks through the day a tick at a time. The model
// calls none of the program's rules.
import ./calm
import ./random_days { Act, Limits, RandomDay, Speeds, random_day }

// The model's findings. All their times are in ticks.
pub data Lapse { needed: Act, first: Int, last: Int, response: Int, is_missed: Bool }
pub data Restart { since: Int, at: Int, cause: Int }
pub data SpeedUp { since: Int, at: Int, until: Int, overrun: Int }
pub data Gap { gauge: Int, from: Int, until: Int }
pub type Finding = lapse(Lapse) | restart(Restart) | speed_up(SpeedUp) | gap(Gap)

// How much longer `--stuck` is than the interval.
pub type Margin = Int where 1 <= it <= 6

// Returns the same day with `--stuck`, and its stuck readings marked.
pub fn with_stuck(day: RandomDay, margin: Margin) -> RandomDay {
  stuck_after = day.limits.interval + margin
  var marked = RandomDay { ..day, stuck_after }
  for gauge in day.gauges() {
    for t in 0..day.ticks.size {
      speed = day.speed(gauge, t) else continue
      first = end_of_run(day, gauge, t, step: -1)
      if first < t and end_of_run(day, gauge, t, step: 1) - first > stuck_after {
        marked.ticks[t].samples[gauge] = :stuck(speed)
      }
    }
  }

  marked
}

// Walks from a reading until the speed differs, and returns the furthest tick that had the same.
fn end_of_run(day: RandomDay, gauge: Int, start: Int, step: Int) -> Int {
  var end = start, t = start
  while 0 <= t < day.ticks.size {
    if day.speed(gauge, t) is some(speed) {
      if speed != day.speed(gauge, start) { break }
      end = t
    }

    t += step
  }

  end
}

// The most cautious that the lift was at any point in tick t.
fn caution(day: RandomDay, t: Int) -> Int {
  if t <= day.opened or t >= day.closed { return 2 }

  var most = 0
  for earlier in day.opened..t {
    for act in day.acts(earlier) { most = act.caution }
  }

  for act in day.acts(t) { most = max(most, act.caution) }
  most
}

pub fn soon(day: RandomDay) -> Int {
  Limits { react, wait, interval, .. } = day.limits
  max(react, max(wait, interval))
}

fn lapses(day: RandomDay, needed: Act, limit: F64) -> List<Finding> {
  stop_speed = day.limits.speeds.stop
  var found = List<Finding>(), reported_through = -1
  for first in 0..day.ticks.size {
    if first <= reported_through or not day.reaches(first, limit) { continue }

    var response = first
    while caution(day, response) < needed.caution { response += 1 }
    if response <= first + day.limits.react { continue }

    var last = first, is_all_stop_wind = true
    for t in first..=response {
      if day.reaches(t, limit) and t <= last + soon(day) {
        last = t
        for gauge in day.gauges() {
          if day.speed(gauge, t) is some(speed) and limit <= speed < stop_speed {
            is_all_stop_wind = false
          }
        }
      }
    }

    reported_through = last
    if needed == :slow and is_all_stop_wind { continue }
    deadline = first + day.limits.react
    is_missed =
      response > last + soon(day) or (response == day.closed and response > deadline + soon(day))
    found.push(:lapse(Lapse { needed, first, last, response, is_missed }))
  }

  found
}

// Runs a stopwatch, which a gust, a blank or an overdue reading resets, and a calm reading starts.
pub fn calm_since(day: RandomDay, gauge: Int, now: Int) -> Int? {
  var since: Int? = none, due = 0
  for t in 0..=now {
    if day.trusted_speed(gauge, t) is some(speed) {
      since = if speed <= day.limits.speeds.calm { some(since else t) } else { none }
      due = t + day.limits.interval
    } else if t >= due or day.is_blank_or_stuck(gauge, t) {
      since = none
    }
  }

  since
}

pub fn has_waited(day: RandomDay, now: Int) -> Bool {
  day.gauges()
    .all(gauge => calm_since(day, gauge, now) is some(since) and now - since >= day.limits.wait)
}

// Whether a reading in tick t makes a wind stop of a stop that begins in tick `since`.
pub fn makes_wind_stop(day: RandomDay, t: Int, since: Int) -> Bool {
  day.gauges().any(gauge => {
    if not day.reads_at_least(gauge, t, day.limits.speeds.stop) { return false }

    for next in t + 1..day.ticks.size {
      if day.speed(gauge, next) is some(speed) and speed <= day.limits.speeds.calm {
        return since <= next + soon(day)
      }
    }

    true
  })
}

fn early_restarts(day: RandomDay) -> List<Finding> {
  var found = List<Finding>(), stopped_at: Int? = day.opened, started_at = -1

  // The reading whose wait the last restart didn't serve, and the latest early restart whose stop
  // had a reading of its own.
  var owed: Int? = none, skipped_at = -1
  for now in day.opened..=day.closed {
    acts = if now == day.opened { [Act.restart] + day.acts(now) } else { day.acts(now) }
    for act in acts {
      if act == :stop {
        stopped_at = stopped_at else now
        continue
      }

      since = stopped_at else continue
      var last: Int? = none, is_wind_stop = false
      for t in started_at + 1..=now {
        if day.reaches(t, day.limits.speeds.stop) { last = t }
        if makes_wind_stop(day, t, since) { is_wind_stop = true }
      }

      own = if is_wind_stop { last } else { none }
      if since > skipped_at + soon(day) { owed = none }
      owed = if has_waited(day, now) { none } else { own else owed }
      if owed is some(cause) {
        found.push(:restart(Restart { since, at: now, cause }))
        if own is not none { skipped_at = now }
      }

      stopped_at = none
      started_at = now
    }
  }

  found
}

// Runs a stopwatch for the spell that tick `now` is in, if there is one. It runs for as long as any
// gauge is in a spell of its own, which lasts until that gauge's tick in `ends`. The opening sets
// it back to zero.
pub fn spell_since(day: RandomDay, now: Int) -> Int? {
  var since: Int? = none, ends = List.filled(day.gauge_count, 0)
  for t in 0..=now {
    for gauge in 0..day.gauge_count {
      if day.reads_at_least(gauge, t, day.limits.speeds.slow) {
        ends[gauge] = t + day.limits.interval
      } else if day.speed(gauge, t) is not none or day.is_blank_or_stuck(gauge, t) {
        ends[gauge] = t
      }
    }

    since = if ends.any(end => t < end) { some(since else t) } else { none }
  }

  since.map(start => max(start, day.opened))
}

fn early_speed_ups(day: RandomDay) -> List<Finding> {
  var entries: List<(Int, Act)> = [(day.opened, Act.stop), (day.opened, Act.restart)]
  for t in day.opened..=day.closed {
    for act in day.acts(t) { entries.push((t, act)) }
  }

  var found = List<Finding>()
  for i in 1..entries.size {
    (at, act) = entries[i]
    if act != :restart or entries[i - 1].1 == :restart { continue }

    since = spell_since(day, at) else continue
    (slowed, _) = entries[i..].first_where(entry => entry.1 != :restart) else (day.closed, Act.stop)
    var until = at, overrun = 0
    while until < slowed and spell_since(day, until) == since {
      if until >= since + day.limits.react { overrun += 1 }
      until += 1
    }

    if overrun > 0 { found.push(:speed_up(SpeedUp { since, at, until, overrun })) }
  }

  found
}

fn gaps(day: RandomDay, gauge: Int) -> List<Finding> {
  var marks = List<Int>(), blanks = List<Int>()
  for t in 0..day.ticks.size {
    if day.trusted_speed(gauge, t) is not none { marks.push(t) }
    if day.is_blank_or_stuck(gauge, t) { blanks.push(t) }
  }

  if marks.is_empty() {
    return [:gap(Gap { gauge, from: day.opened, until: day.closed })]
  }

  marks = [day.opened] + marks + [day.closed]
  var found = List<Finding>()
  for i in 1..marks.size {
    if marks[i] > marks[i - 1] + day.limits.interval
        or blanks.any(t => marks[i - 1] <= t <= marks[i]) {
      found.push(:gap(Gap { gauge, from: marks[i - 1], until: marks[i] }))
    }
  }

  found
}

pub fn expected_findings(day: RandomDay) -> List<Finding> {
  findings = lapses(day, :slow, day.limits.speeds.slow)
    + lapses(day, :stop, day.limits.speeds.stop)
    + day.gauges().flat_map(gauge => gaps(day, gauge))
    + early_restarts(day)
    + early_speed_ups(day)
  findings.sorted_by(finding => match finding {
    :lapse(lapse) => lapse.first
    :restart(restart) => restart.at
    :speed_up(speed_up) => speed_up.at
    :gap(gap) => gap.from
  })
}

pub fn program_findings(day: RandomDay) -> List<Finding> {
  parsed = day.parsed()
  timing = day.timing
  readings = parsed.gauges.readings
  parsed.findings().map(finding => match finding {
    :lapse(lapse) => Finding.lapse(Lapse {
      needed: if lapse.demand == :stop { :stop } else { :slow },
      first: timing.tick_at(readings[lapse.first].at),
      last: timing.tick_at(readings[lapse.last].at),
      response: timing.tick_at(lapse.response),
      is_missed: lapse.is_missed(parsed.gauges, parsed.log, parsed.policy),
    })
    :early_restart(restart) => Finding.restart(Restart {
      since: timing.tick_at(restart.stop.from),
      at: timing.tick_at(restart.stop.until),
      cause: timing.tick_at(readings[restart.cause].at),
    })
    :early_speed_up(speed_up) => Finding.speed_up(SpeedUp {
      since: timing.tick_at(speed_up.spell.from),
      at: timing.tick_at(speed_up.at),
      until: timing.tick_at(speed_up.until),
      overrun: speed_up.overrun(parsed.policy) / timing.tick,
    })
    :gap(gap) => Finding.gap(Gap {
      gauge: gap.gauge,
      from: timing.tick_at(gap.span.from),
      until: timing.tick_at(gap.span.until),
    })
  })
}

test "the findings match the model's" (seed: u64, limits: Limits, margin: Margin) {
  plain = random_day(seed, limits, gauge_count: each(1..=3))
  day = each(plain, with_stuck(plain, margin))
  expect program_findings(day) == expected_findings(day)
}

test "a blank or stuck reading is in a gap if the lift was open, and no wait passes over it" (
  seed: u64,
  limits: Limits,
  margin: Margin,
) {
  plain = random_day(seed, limits, gauge_count: each(1..=3))
  day = each(plain, with_stuck(plain, margin))
  parsed = day.parsed()
  findings = program_findings(day)
  for gauge in day.gauges() {
    for t in 0..day.ticks.size {
      if not day.is_blank_or_stuck(gauge, t) { continue }

      if day.opened <= t <= day.closed {
        expect findings.any(
          finding => finding is :gap(gap) and gap.gauge == gauge and gap.from <= t <= gap.until
        )
      }

      for now in t..=t + limits.wait {
        at = day.timing.start + day.timing.tick * now
        expect not calm.all_have_waited(parsed.gauges, at, parsed.policy)
      }
    }
  }
}

// Otherwise the tests above could pass on days when nothing happens.
test "with any speeds, the random days have every kind of finding" {
  limits = Limits { speeds: each(Speeds.all), react: 1, wait: 3, interval: 2 }
  gauge_count = each(1..=3)
  var findings = List<Finding>()
  for seed in 0..20 {
    findings += expected_findings(random_day(u64(seed), limits, gauge_count))
  }

  expect findings.any(finding => finding is :lapse(Lapse { needed: :stop, is_missed: true, .. }))
  expect findings.any(finding => finding is :lapse(Lapse { needed: :stop, is_missed: false, .. }))
  expect findings.any(finding => finding is :restart(_))
  expect findings.any(finding => finding is :speed_up(_))
  expect findings.any(finding => finding is :gap(_))
  expect findings.any(finding => finding is :lapse(Lapse { needed: :slow, .. }))
    == (limits.speeds.slow < limits.speeds.stop)
}

test "on some random days, --stuck is what gets a restart flagged" {
  limits = Limits { speeds: :usual, react: 1, wait: 2, interval: 2 }
  var days = 0
  for seed in 0..300 {
    plain = random_day(u64(seed), limits)
    if early_restarts(with_stuck(plain, 1)).size > early_restarts(plain).size { days += 1 }
  }

  expect days >= 5
}
