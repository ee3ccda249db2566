// Proves that a stuck gauge can't hide a fault, serve a wait, or pass for a quiet day.
import ../calm { all_were_calm_for_wait, is_latest }
import ../gauges { Gauge, Gauges, is_without_stuck }
import ../lift { Stop }
import ../policy { Policy }
import ../replay { Day }
import ../restarts { is_early }
import ../speed_ups { same_spells_give_same_speed_ups }
import ../stuck { is_stuck }

// Both have the same files, and `plain` read them without --stuck.
spec fn trusts_all_readings_of(plain: Gauges, with_stuck: Gauges) -> Bool {
  plain.all.size == with_stuck.all.size and every g in 0..plain.all.size {
    identical(plain.all[g].logged, with_stuck.all[g].logged)
      and identical(plain.all[g].trusted, plain.all[g].logged)
  }
}

// With --stuck, the late and missed responses and the early speed-ups are exactly those without it,
// and each early restart is still one.
pub proof fn no_fault_is_hidden(plain: Day, with_stuck: Day) {
  require identical(plain.log, with_stuck.log) and identical(plain.policy, with_stuck.policy)
  require trusts_all_readings_of(plain.gauges, with_stuck.gauges)
  claim identical(with_stuck.gauges.readings, plain.gauges.readings)
  claim with_stuck.lapses() == plain.lapses()
  claim with_stuck.early_speed_ups() == plain.early_speed_ups()
  claim every restart in plain.early_restarts() {
    any same in with_stuck.early_restarts() {
      same.number == restart.number and same.stop == restart.stop
    }
  } by {
    still_early_with_stuck(
      plain.gauges,
      with_stuck.gauges,
      plain.log.stops(),
      restart.number,
      plain.policy,
    )
  }

  gauges.same_files_give_same_readings(plain.gauges, with_stuck.gauges)
  same_spells_give_same_speed_ups(plain.gauges, with_stuck.gauges, plain.log, plain.policy)
}

proof fn still_early_with_stuck(
  plain: Gauges,
  with_stuck: Gauges,
  stops: [Stop],
  k: Int,
  policy: Policy,
) {
  require trusts_all_readings_of(plain, with_stuck)
  claim if is_early(plain, stops, k, policy) { is_early(with_stuck, stops, k, policy) }

  prove every at: Moment {
    if all_were_calm_for_wait(with_stuck, at, policy) { all_were_calm_for_wait(plain, at, policy) }
  } by {
    prove every g in 0..plain.all.size {
      calm.was_calm_for_wait(plain.all[g].trusted, at, policy)
    } by {
      calm.trusted_calm_was_logged(with_stuck.all[g], at, policy)
    }
  }

  if k > 0 {
    still_early_with_stuck(plain, with_stuck, stops, k - 1, policy)
  }
}

// A wait doesn't pass if the gauge's latest reading, at any moment of it, was a stuck one.
pub proof fn no_wait_is_served_by_a_stuck_reading(
  day: Day,
  g: Size,
  stuck_after: Duration,
  i: Size,
  moment: Moment,
  restarted: Moment,
) {
  require g < day.gauges.all.size

  spec logged = day.gauges.all[g].logged

  require is_without_stuck(day.gauges.all[g].trusted, logged, stuck_after)
  require is_stuck(logged.readings, i, stuck_after)
    and is_latest(logged.readings, i, moment.micros())
  require 0s <= restarted - moment <= day.policy.wait

  claim not all_were_calm_for_wait(day.gauges, restarted, day.policy)

  calm.a_blank_is_not_calm(
    day.gauges.all[g].trusted,
    logged.readings[i].at,
    moment,
    restarted,
    day.policy,
  )
}

// A stuck reading in the lift's hours lies in one of its own gauge's reported gaps.
pub proof fn a_stuck_reading_is_in_a_gap(day: Day, g: Size, stuck_after: Duration, i: Size) {
  require g < day.gauges.all.size

  spec logged = day.gauges.all[g].logged

  require is_without_stuck(day.gauges.all[g].trusted, logged, stuck_after)
  require is_stuck(logged.readings, i, stuck_after)

  spec at = logged.readings[i].at

  require day.log.opened() <= at <= day.log.closed

  claim any finding in day.findings() {
    finding is :gap(gap) and gap.gauge == g and gap.span.from <= at <= gap.span.until
  }

  prove day.gauges.all[g].trusted.blanks.has(at)
  if day.gaps() returns gaps {
    own = gaps.first_where(gap => gap.gauge == g and gap.span.from <= at <= gap.span.until)
      else return
    prove day.findings().has(:gap(own))
  }
}
