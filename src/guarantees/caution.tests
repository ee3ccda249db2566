// An operator who responded in time, or was more cautious than required, is never flagged.
import random
import ../fixtures { seconds_at }
import ../model { has_waited, makes_wind_stop, program_findings, soon, spell_since }
import ../random_days { Act, Limits, RandomDay, random_day }

// Keeps a day's wind, and hands the lift to an operator who does no more than is required: each
// response is on its deadline, and a restart can come as soon as it's allowed.
fn with_minimal_operator(take day: RandomDay, edit rng: random.Rng) -> RandomDay {
  Limits { speeds, react, .. } = day.limits
  day.opened = safe_opening(day)
  day.closed = max(day.closed, day.opened)

  var doing = Act.restart, stop_by: Int? = none, owes_wait = false
  var slow_by = spell_since(day, day.opened).map(since => since + react)
  for t in 0..day.ticks.size {
    day.ticks[t].acts = []
    if t < day.opened { continue }

    if t > day.opened {
      if day.reaches(t, speeds.slow) and doing == :restart { slow_by = slow_by else (t + react) }
      if day.reaches(t, speeds.stop) {
        owes_wait = true
        if doing != :stop { stop_by = stop_by else (t + react) }
      }
    }

    // Full speed is only allowed in a spell until its deadline.
    deadline = spell_since(day, t).map(since => since + react)
    may_restart = doing != :restart
      and stop_by is none
      and (not owes_wait or has_waited(day, t))
      and not (deadline is some(last) and last <= t)
    if stop_by == t {
      (doing, slow_by, stop_by) = (:stop, none, none)
    } else if slow_by == t {
      (doing, slow_by) = (:slow, none)
    } else if may_restart and rng.below(3) > 0 {
      (doing, slow_by, owes_wait) = (:restart, deadline, false)
    } else {
      continue
    }

    day.ticks[t].acts.push(doing)
  }

  // The log ends with the gauge's last tick, so a response that's still due has to be the closing.
  day.closed = min(day.closed, slow_by else day.closed)
  day.closed = min(day.closed, stop_by else day.closed)
  day
}

// Puts off the opening until it passes. If it never would, the lift opens before the first reading.
fn safe_opening(day: RandomDay) -> Int {
  for now in day.opened..=max(day.opened, day.ticks.size + soon(day)) {
    if not is_too_windy_to_open(day, now) { return now }
  }

  -1
}

fn is_too_windy_to_open(day: RandomDay, now: Int) -> Bool {
  for t in 0..=now {
    if makes_wind_stop(day, t, since: now) { return not has_waited(day, now) }
  }

  false
}

// Moves each response to any time since the operator's previous act.
fn with_earlier_responses(take day: RandomDay, edit rng: random.Rng) -> RandomDay {
  var previous = max(day.opened, 0)
  for t in 0..day.ticks.size {
    for act in replace(edit day.ticks[t].acts, []) {
      previous = if act == :restart { t } else { previous + rng.below(t - previous + 1) }
      day.ticks[previous].acts.push(act)
    }
  }

  day
}

// Makes some slowdowns into stops, and some restarts into slow ones.
fn with_stronger_responses(take day: RandomDay, edit rng: random.Rng) -> RandomDay {
  for edit tick in day.ticks {
    for edit act in tick.acts {
      if rng.below(2) == 0 {
        act = if act == :restart { :slow } else { :stop }
      }
    }
  }

  day
}

// A gap is the gauge's fault, and not the operator's.
fn expect_no_blame(day: RandomDay) {
  expect program_findings(day).filter(finding => finding is not :gap(_)) == []
}

test "a clean day stays clean if its responses are earlier or stronger" (
  seed: u64,
  limits: Limits,
) {
  var rng = random.new(~seed)
  clean = with_minimal_operator(random_day(seed, limits, gauge_count: each(1..=3)), edit rng)
  earlier = with_earlier_responses(clean, edit rng)
  expect_no_blame(clean)
  expect_no_blame(earlier)
  expect_no_blame(with_stronger_responses(clean, edit rng))
  expect_no_blame(with_stronger_responses(earlier, edit rng))
}

// Otherwise the test above could pass on days that are clean by a wide margin.
test "the minimal operator is flagged if the time to react is shorter, or the wait is longer" {
  limits = Limits { speeds: :usual, react: 2, wait: 2, interval: 2 }
  var rng = random.new(1), late_days = 0, early_days = 0
  for seed in 0..100 {
    clean = with_minimal_operator(random_day(u64(seed), limits), edit rng)
    hurried = program_findings(RandomDay { ..clean, limits: Limits { ..limits, react: 1 } })
    held = program_findings(RandomDay { ..clean, limits: Limits { ..limits, wait: 3 } })
    if hurried.any(finding => finding is :lapse(_)) { late_days += 1 }
    if held.any(finding => finding is :restart(_)) { early_days += 1 }
  }

  expect late_days >= 50 and early_days >= 25
}

fn flagged_at(readings: Str, entries: Str) -> List<Int> {
  today = fixtures.day(readings, entries)
  today.findings().map(finding => seconds_at(today.time_of(finding)))
}

// These two are where the rule for restarts outranks this one, as rule 2 in NOTES.md says.
test "staying stopped for longer doesn't excuse a restart into a gust" {
  readings = "0:5 10:60 20:5 30:5 40:5 50:5 60:5 70:5 80:5 90:35 100:5"
  expect flagged_at(readings, "0:open 15:stop 80:restart 100:close") == []
  expect flagged_at(readings, "0:open 15:stop 95:restart 100:close") == [95]
}

test "stopping early doesn't excuse a restart into wind at the stop speed" {
  readings = "0:5 10:60 20:5 30:5"
  expect flagged_at(readings, "0:open 5:slow 12:restart 25:stop 30:close") == []
  expect flagged_at(readings, "0:open 5:stop 12:restart 25:stop 30:close") == [12]
}
