// Proves that more caution never gets an operator blamed for a response or a speed-up.
import ./full_speed { full_speed_in_a_spell_is_blamed, runs_at_full_speed }
import ../lift { Log }
import ../replay { Day }
import ../responses { Demand, was_cautious_at }
import ../speed_ups { is_early_speed_up }
import ../spells { is_windy_at }

// If a day has no late or missed response, then it has none with any log that's at least as
// cautious at every moment. That covers responses that are earlier, stronger, longer or not called
// for.
pub proof fn more_caution_is_never_blamed(day: Day, careful: Log) {
  require every demand: Demand {
    every moment: Moment {
      if was_cautious_at(day.log, demand, moment) { was_cautious_at(careful, demand, moment) }
    }
  }

  claim if day.lapses().is_empty() { Day { ..day, log: careful }.lapses().is_empty() }

  if Day { ..day, log: careful }.lapses().first() is some(lapse) {
    reading = day.gauges.readings[lapse.first]
    responses.ignored_means_never_cautious(reading, day.log, day.policy, lapse.demand)
  }
}

// If a day has no late or missed response and no early speed-up, then it has no early speed-up with
// any log that opens no earlier, and only runs at full speed when the day's own does.
pub proof fn more_caution_is_never_an_early_speed_up(day: Day, careful: Log) {
  require careful.opened() >= day.log.opened()
  require every moment: Moment {
    if runs_at_full_speed(careful, moment) { runs_at_full_speed(day.log, moment) }
  }

  claim if day.lapses().is_empty() and day.early_speed_ups().is_empty() {
    Day { ..day, log: careful }.early_speed_ups().is_empty()
  }

  if Day { ..day, log: careful }.early_speed_ups().first() is some(speed_up) {
    moment = speed_up.until - 1us
    prove is_early_speed_up(speed_up, day.gauges, careful, day.policy)
    prove runs_at_full_speed(careful, moment)
    prove is_windy_at(moment, day.gauges, careful, day.policy)
    full_speed_in_a_spell_is_blamed(day, speed_up.spell.from, moment)
  }
}
