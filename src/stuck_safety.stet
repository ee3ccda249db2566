// Proves that a stuck gauge can't serve a wait, or pass for a quiet day. `limit` is --stuck.
import ./calm { all_were_calm_for_wait, is_latest }
import ./gauges { is_without_stuck }
import ./replay { Day }
import ./stuck { is_stuck }

// A wait doesn't pass if the gauge's latest reading, at any moment of it, was a stuck one.
pub proof fn no_wait_is_served_by_a_stuck_reading(
  day: Day,
  g: Size,
  limit: Duration,
  i: Size,
  moment: Moment,
  restarted: Moment,
) {
  require g < day.gauges.all.size

  spec logged = day.gauges.all[g].logged

  require is_without_stuck(day.gauges.all[g].trusted, logged, limit)
  require is_stuck(logged.readings, i, limit) and is_latest(logged.readings, i, moment.micros())
  require 0s <= restarted - moment <= day.policy.wait

  claim not all_were_calm_for_wait(day.gauges, restarted, day.policy)

  calm.a_blank_is_not_calm(
    day.gauges.all[g].trusted,
    logged.readings[i].at,
    moment,
    restarted,
    day.policy,
  )
}

// A stuck reading in the lift's hours lies in one of its own gauge's reported gaps.
pub proof fn a_stuck_reading_is_in_a_gap(day: Day, g: Size, limit: Duration, i: Size) {
  require g < day.gauges.all.size

  spec logged = day.gauges.all[g].logged

  require is_without_stuck(day.gauges.all[g].trusted, logged, limit)
  require is_stuck(logged.readings, i, limit)

  spec at = logged.readings[i].at

  require day.log.changes[0].at <= at <= day.log.closed

  claim any finding in day.findings() {
    finding is :gap(gap) and gap.gauge == g and gap.span.from <= at <= gap.span.until
  }

  prove day.gauges.all[g].trusted.blanks.has(at)
  if day.gaps() returns gaps {
    own = gaps.first_where(gap => gap.gauge == g and gap.span.from <= at <= gap.span.until)
      else return
    prove day.findings().has(:gap(own))
  }
}
