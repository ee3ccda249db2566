// Proves that a stuck gauge can't hide a fault, serve a wait, or pass for a quiet day. `limit`
// is --stuck.
import ../calm { all_were_calm_for_wait, is_latest }
import ../gauges { Gauge, Gauges, is_without_stuck }
import ../lift { Stop }
import ../policy { Policy }
import ../replay { Day }
import ../restarts { is_early }
import ../spells { Spell, is_spell }
import ../stuck { is_stuck }

// `plain` has the same files as `watched`, and trusts all of their readings.
spec fn is_unwatched(plain: Gauges, watched: Gauges) -> Bool {
  plain.all.size == watched.all.size and every g in 0..plain.all.size {
    identical(plain.all[g].logged, watched.all[g].logged)
      and identical(plain.all[g].trusted, plain.all[g].logged)
  }
}

// With --stuck, the late and missed responses and the early speed-ups are exactly those without it,
// and each early restart is still one.
pub proof fn no_fault_is_hidden(plain: Day, watched: Day) {
  require identical(plain.log, watched.log) and identical(plain.policy, watched.policy)
  require is_unwatched(plain.gauges, watched.gauges)
  claim identical(watched.gauges.readings, plain.gauges.readings)
  claim watched.lapses() == plain.lapses()
  claim watched.early_speed_ups() == plain.early_speed_ups()
  claim every restart in plain.early_restarts() {
    any same in watched.early_restarts() {
      same.number == restart.number and same.stop == restart.stop
    }
  } by {
    still_early(plain.gauges, watched.gauges, plain.log.stops(), restart.number, plain.policy)
  }

  prove every spell: Spell {
    is_spell(spell, plain.gauges, plain.log, plain.policy)
      == is_spell(spell, watched.gauges, plain.log, plain.policy)
  }

  if plain.early_speed_ups() returns first and watched.early_speed_ups() returns second {
    same_members_sorted(first, second, (x, y) => x.at < y.at)
  }
}

proof fn still_early(plain: Gauges, watched: Gauges, stops: [Stop], k: Int, policy: Policy) {
  require is_unwatched(plain, watched)
  claim if is_early(plain, stops, k, policy) { is_early(watched, stops, k, policy) }

  prove every at: Moment {
    if all_were_calm_for_wait(watched, at, policy) { all_were_calm_for_wait(plain, at, policy) }
  } by {
    prove every g in 0..plain.all.size {
      calm.was_calm_for_wait(plain.all[g].trusted, at, policy)
    } by {
      calm.trusted_calm_was_logged(watched.all[g], at, policy)
    }
  }

  if k > 0 { still_early(plain, watched, stops, k - 1, policy) }
}

// A wait doesn't pass if the gauge's latest reading, at any moment of it, was a stuck one.
pub proof fn no_wait_is_served_by_a_stuck_reading(
  day: Day,
  g: Size,
  limit: Duration,
  i: Size,
  moment: Moment,
  restarted: Moment,
) {
  require g < day.gauges.all.size

  spec logged = day.gauges.all[g].logged

  require is_without_stuck(day.gauges.all[g].trusted, logged, limit)
  require is_stuck(logged.readings, i, limit) and is_latest(logged.readings, i, moment.micros())
  require 0s <= restarted - moment <= day.policy.wait

  claim not all_were_calm_for_wait(day.gauges, restarted, day.policy)

  calm.a_blank_is_not_calm(
    day.gauges.all[g].trusted,
    logged.readings[i].at,
    moment,
    restarted,
    day.policy,
  )
}

// A stuck reading in the lift's hours lies in one of its own gauge's reported gaps.
pub proof fn a_stuck_reading_is_in_a_gap(day: Day, g: Size, limit: Duration, i: Size) {
  require g < day.gauges.all.size

  spec logged = day.gauges.all[g].logged

  require is_without_stuck(day.gauges.all[g].trusted, logged, limit)
  require is_stuck(logged.readings, i, limit)

  spec at = logged.readings[i].at

  require day.log.changes[0].at <= at <= day.log.closed

  claim any finding in day.findings() {
    finding is :gap(gap) and gap.gauge == g and gap.span.from <= at <= gap.span.until
  }

  prove day.gauges.all[g].trusted.blanks.has(at)
  if day.gaps() returns gaps {
    own = gaps.first_where(gap => gap.gauge == g and gap.span.from <= at <= gap.span.until)
      else return
    prove day.findings().has(:gap(own))
  }
}
