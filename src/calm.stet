// Works out how long the wind had been calm at some moment.
import ./policy { Policy }
import ./wind { Reading, Wind }

// The unbroken calm that led up to a moment, as the positions `from..until` of its readings.
// `until` is the number of readings taken by then, and `from` equals it if there was no calm.
pub data Calm { from: Size, until: Size }

pub fn calm_before(wind: Wind, at: Moment, policy: Policy) -> Calm {
  claim is_longest_calm(result, wind.readings, at, policy)

  readings = wind.readings
  until = readings.partition_point(reading => reading.at <= at)
  var from = until
  while from > 0 and extends_calm(readings, from - 1, until, at, policy) {
    invariant every i in from..until { extends_calm(readings, i, until, at, policy) }

    from -= 1
  }

  Calm { from, until }
}

fn extends_calm(readings: [Reading], index: Size, until: Size, at: Moment, policy: Policy) -> Bool {
  readings[index].speed <= policy.calm and is_followed_in_time(readings, index, until, at, policy)
}

// The next reading came on time, or else it isn't yet due at `at`.
fn is_followed_in_time(
  readings: [Reading],
  index: Size,
  until: Size,
  at: Moment,
  policy: Policy,
) -> Bool {
  if index + 1 < until {
    readings[index + 1].at - readings[index].at <= policy.interval
  } else {
    at - readings[index].at < policy.interval
  }
}

pub type Break = gust(at: Moment) | missing_reading(due: Moment)

// Says what last started the wait over.
pub fn Calm.last_break(self, wind: Wind, at: Moment, policy: Policy) -> Break {
  require @from > 0
  proved require @from > 0 and is_longest_calm(self, wind.readings, at, policy)

  // A gust that's blamed was really read, and a reading that's blamed was really due and missing.
  claim match result {
    :gust(moment) => moment <= at
      and any reading in wind.readings { reading.at == moment and reading.speed > policy.calm }
    :missing_reading(due) => due <= at
      and every reading in wind.readings { reading.at <= due - policy.interval or reading.at > due }
  }

  reading = wind.readings[@from - 1]
  if is_followed_in_time(wind.readings, @from - 1, @until, at, policy) {
    :gust(reading.at)
  } else {
    :missing_reading(reading.at + policy.interval)
  }
}

// The wait runs from the first calm reading, since nothing is known of the wind before it.
pub fn Calm.length(self, wind: Wind, at: Moment) -> Duration? {
  if @from < @until { at - wind.readings[@from].at } else { none }
}

pub fn has_waited(wind: Wind, at: Moment, policy: Policy) -> Bool {
  claim result == was_calm_for_wait(wind.readings, at, policy)

  // Whatever the rule says, a wait never passes with a gust in it.
  claim if result {
    every reading in wind.readings {
      if 0s <= at - reading.at <= policy.wait { reading.speed <= policy.calm }
    }
  }

  calm = calm_before(wind, at, policy)

  // If the calm is too short, the instant before it began is the one that breaks the wait.
  spec broken_at = if calm.from < calm.until {
    wind.readings[calm.from].at.micros() - 1
  } else {
    at.micros()
  }

  prove not is_known_calm(wind.readings, broken_at, policy)

  calm.length(wind, at) is some(length) and length >= policy.wait
}

spec fn is_longest_calm(calm: Calm, readings: [Reading], at: Moment, policy: Policy) -> Bool {
  calm.from <= calm.until <= readings.size
    and (every i in 0..readings.size { (readings[i].at <= at) == (i < calm.until) })
    and (every i in calm.from..calm.until { extends_calm(readings, i, calm.until, at, policy) })
    and (calm.from == 0 or not extends_calm(readings, calm.from - 1, calm.until, at, policy))
}

// The rule itself, for the claims: the wind was known to be calm at every instant of the wait.
// Instants are in microseconds.
pub spec fn was_calm_for_wait(readings: [Reading], at: Moment, policy: Policy) -> Bool {
  every instant: Int {
    if at.micros() - policy.wait.micros() <= instant <= at.micros() {
      is_known_calm(readings, instant, policy)
    }
  }
}

// The latest reading was calm, and the next wasn't yet due.
spec fn is_known_calm(readings: [Reading], instant: Int, policy: Policy) -> Bool {
  any i in 0..readings.size {
    is_latest(readings, i, instant)
      and readings[i].speed <= policy.calm
      and instant - readings[i].at.micros() < policy.interval.micros()
  }
}

spec fn is_latest(readings: [Reading], i: Int, instant: Int) -> Bool {
  0 <= i < readings.size
    and readings[i].at.micros() <= instant
    and (i + 1 == readings.size or instant < readings[i + 1].at.micros())
}
