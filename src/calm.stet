// Works out how long the wind had been calm at some moment.
import ./gauges { Gauge, Gauges }
import ./policy { Policy }
import ./wind { Reading, Wind }

// The unbroken calm that led up to a moment, as the positions `from..until` of its readings.
// `until` is the number of readings taken by then, and `from` equals it if there was no calm.
pub data Calm { from: Size, until: Size }

// Looks back no further than the wait needs, since a sheltered gauge may have been calm for weeks.
pub fn calm_before(wind: Wind, at: Moment, policy: Policy) -> Calm {
  claim is_calm_before(result, wind, at, policy)
  claim result.serves_wait(wind, at, policy) == was_calm_for_wait(wind, at, policy)

  until = wind.readings.partition_point(reading => reading.at <= at)
  var calm = Calm { from: until, until }
  while calm.from > 0
      and not calm.serves_wait(wind, at, policy)
      and extends_calm(wind, calm.from - 1, until, at, policy) {
    calm.from -= 1
  }

  proof serving_means_calm(calm, wind, at, policy)
  calm
}

fn extends_calm(wind: Wind, index: Size, until: Size, at: Moment, policy: Policy) -> Bool {
  wind.readings[index].speed <= policy.calm and is_followed_in_time(wind, index, until, at, policy)
}

// The next reading came on time, or else it isn't yet due at `at`. A blank is one that didn't come.
fn is_followed_in_time(wind: Wind, index: Size, until: Size, at: Moment, policy: Policy) -> Bool {
  taken = wind.readings[index].at
  if index + 1 < until {
    next = wind.readings[index + 1].at
    next - taken <= policy.interval and wind.first_blank(taken, next) is none
  } else {
    at - taken < policy.interval and wind.first_blank(taken, at) is none
  }
}

pub type Break = gust(at: Moment) | missing_reading(due: Moment)

// Says what last started the wait over.
pub fn Calm.last_break(self, wind: Wind, at: Moment, policy: Policy) -> Break {
  require @from > 0
  proved require @from > 0 and is_calm_before(self, wind, at, policy)
  proved require not @serves_wait(wind, at, policy)

  // A gust that's blamed was really read, and a reading that's blamed was really due and missing.
  claim match result {
    :gust(moment) => moment <= at
      and any reading in wind.readings { reading.at == moment and reading.speed > policy.calm }
    :missing_reading(due) => due <= at
      and (wind.blanks.has(due) or every reading in wind.readings {
        reading.at <= due - policy.interval or reading.at > due
      })
  }

  reading = wind.readings[@from - 1]
  if is_followed_in_time(wind, @from - 1, @until, at, policy) {
    :gust(reading.at)
  } else {
    deadline = reading.at + policy.interval
    :missing_reading(wind.first_blank(reading.at, deadline) else deadline)
  }
}

// The wait runs from the first calm reading, since nothing is known of the wind before it.
pub fn Calm.length(self, wind: Wind, at: Moment) -> Duration? {
  if @from < @until { at - wind.readings[@from].at } else { none }
}

pub fn Calm.serves_wait(self, wind: Wind, at: Moment, policy: Policy) -> Bool {
  @length(wind, at) is some(length) and length >= policy.wait
}

// Returns the position of the gauge with the shortest calm, or of the first if there's a tie. One
// has to have fallen short, since calms that served the wait aren't measured to their start.
pub fn shortest_calm(gauges: Gauges, at: Moment, policy: Policy) -> Size {
  proved require not all_were_calm_for_wait(gauges, at, policy)

  // The gauge that's blamed really fell short.
  claim result < gauges.all.size and not was_calm_for_wait(gauges.all[result].trusted, at, policy)

  lengths = gauges.all.map(gauge => calm_length(gauge.trusted, at, policy))
  lengths.find_min_by(length => length) else panic("a gauge fell short")
}

// Returns the calm's length, or less than 0s if there's no calm at all.
fn calm_length(wind: Wind, at: Moment, policy: Policy) -> Duration {
  claim (result >= policy.wait) == was_calm_for_wait(wind, at, policy)

  calm_before(wind, at, policy).length(wind, at) else -1us
}

// Each gauge has to serve the wait by its own readings.
pub fn all_have_waited(gauges: Gauges, at: Moment, policy: Policy) -> Bool {
  claim result == all_were_calm_for_wait(gauges, at, policy)

  // Whatever the rule says, a wait never passes with a gust in it, on any gauge.
  claim if result {
    every reading in gauges.readings {
      if 0s <= at - reading.at <= policy.wait { reading.speed <= policy.calm }
    }
  }

  gauges.all.all(gauge => has_waited(gauge.trusted, at, policy))
}

pub fn has_waited(wind: Wind, at: Moment, policy: Policy) -> Bool {
  claim result == was_calm_for_wait(wind, at, policy)

  // Whatever the rule says, a wait never passes with a gust in it.
  claim if result {
    every reading in wind.readings {
      if 0s <= at - reading.at <= policy.wait { reading.speed <= policy.calm }
    }
  }

  // Nor with a blank in it.
  claim if result {
    every blank in wind.blanks { not (0s <= at - blank <= policy.wait) }
  }

  prove every blank in wind.blanks { not is_known_calm(wind, blank.micros(), policy) }
  calm = calm_before(wind, at, policy)
  calm.serves_wait(wind, at, policy)
}

proof fn serving_means_calm(calm: Calm, wind: Wind, at: Moment, policy: Policy) {
  require is_calm_before(calm, wind, at, policy)
  claim calm.serves_wait(wind, at, policy) == was_calm_for_wait(wind, at, policy)

  // If the calm is too short, the instant before it began is the one that breaks the wait.
  broken_at = if calm.from < calm.until {
    wind.readings[calm.from].at.micros() - 1
  } else {
    at.micros()
  }

  prove calm.serves_wait(wind, at, policy) or not is_known_calm(wind, broken_at, policy)
  prove every instant in broken_at + 1..=at.micros() { is_known_calm(wind, instant, policy) } by {
    calm_is_known(calm, wind, at, policy, instant)
  }
}

// At each instant of a calm, the latest reading is one of the calm's own.
proof fn calm_is_known(calm: Calm, wind: Wind, at: Moment, policy: Policy, instant: Int) {
  require is_calm_before(calm, wind, at, policy) and calm.from < calm.until
  require wind.readings[calm.from].at.micros() <= instant <= at.micros()
  claim is_known_calm(wind, instant, policy)

  latest = wind.readings.partition_point(reading => reading.at.micros() <= instant) - 1
  prove is_latest(wind.readings, latest, instant) and calm.from <= latest < calm.until
}

spec fn is_calm_before(calm: Calm, wind: Wind, at: Moment, policy: Policy) -> Bool {
  readings = wind.readings
  calm.from <= calm.until <= readings.size
    and (every i in 0..readings.size { (readings[i].at <= at) == (i < calm.until) })
    and (every i in calm.from..calm.until { extends_calm(wind, i, calm.until, at, policy) })
    and (calm.from == 0
      or calm.serves_wait(wind, at, policy)
      or not extends_calm(wind, calm.from - 1, calm.until, at, policy))
}

// The rule itself, for the claims: each gauge was known to be calm at every instant of the wait.
pub spec fn all_were_calm_for_wait(gauges: Gauges, at: Moment, policy: Policy) -> Bool {
  every gauge in gauges.all { was_calm_for_wait(gauge.trusted, at, policy) }
}

// Instants are in microseconds, since a very long wait starts before the earliest Moment, and
// `at - policy.wait` would then be clamped.
pub spec fn was_calm_for_wait(wind: Wind, at: Moment, policy: Policy) -> Bool {
  every instant: Int {
    if at.micros() - policy.wait.micros() <= instant <= at.micros() {
      is_known_calm(wind, instant, policy)
    }
  }
}

// Leaving out the stuck readings never helps a gauge to serve a wait.
pub proof fn trusted_calm_was_logged(gauge: Gauge, at: Moment, policy: Policy) {
  claim if was_calm_for_wait(gauge.trusted, at, policy) {
    was_calm_for_wait(gauge.logged, at, policy)
  }
}

// No wait passes while reading i, a gust, is the latest.
pub proof fn a_gust_is_not_calm(wind: Wind, i: Size, at: Moment, policy: Policy) {
  require is_latest(wind.readings, i, at.micros()) and wind.readings[i].speed > policy.calm
  claim not was_calm_for_wait(wind, at, policy)
}

// No wait passes if, at some moment of it, there had been no reading since a blank.
pub proof fn a_blank_is_not_calm(
  wind: Wind,
  blank: Moment,
  moment: Moment,
  at: Moment,
  policy: Policy,
) {
  require wind.blanks.has(blank) and blank <= moment and 0s <= at - moment <= policy.wait
  require every reading in wind.readings { not (blank <= reading.at <= moment) }
  claim not was_calm_for_wait(wind, at, policy)

  prove not is_known_calm(wind, moment.micros(), policy)
}

// The latest reading was calm, and the next wasn't yet due or left blank.
spec fn is_known_calm(wind: Wind, instant: Int, policy: Policy) -> Bool {
  readings = wind.readings
  any i in 0..readings.size {
    is_latest(readings, i, instant)
      and readings[i].speed <= policy.calm
      and instant - readings[i].at.micros() < policy.interval.micros()
      and every blank in wind.blanks { blank < readings[i].at or blank.micros() > instant }
  }
}

// Reading i is the last one taken by that instant. That's in microseconds for the sake of
// `was_calm_for_wait`, which asks about instants that no Moment can hold.
pub spec fn is_latest(readings: [Reading], i: Int, instant: Int) -> Bool {
  0 <= i < readings.size
    and readings[i].at.micros() <= instant
    and (i + 1 == readings.size or instant < readings[i + 1].at.micros())
}
