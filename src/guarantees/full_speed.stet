// Proves that a day isn't clean if the lift ran at full speed in lasting wind.
import ../lift { Log }
import ../replay { Day, GaugeGap }
import ../responses { is_ignored }
import ../speed_ups { EarlySpeedUp, is_early_speed_up }
import ../spells { Spell, is_windy_at, is_windy_throughout }
import ../wind { Gap, is_gap }

// Once a spell has lasted the time to react, any time at full speed in it gets the day a finding.
pub proof fn full_speed_in_a_spell_is_blamed(day: Day, since: Moment, moment: Moment) {
  require moment - since >= day.policy.react
  require is_windy_throughout(since, moment, day.gauges, day.log, day.policy)
  require is_windy_at(moment, day.gauges, day.log, day.policy)
  require runs_at_full_speed(day.log, moment)
  claim not (day.lapses().is_empty() and day.early_speed_ups().is_empty())
  claim not day.findings().is_empty()

  Day { gauges, log, policy } = day
  spell = spells.widened(Spell { from: moment, until: moment + 1us }, gauges, log, policy)
  prove spell.from <= since

  i = log.changes.partition_point(change => change.at <= moment) - 1

  // Change i is the one that put the lift at full speed.
  prove 0 < i < log.changes.size - 1 and log.changes[i].mode == :full_speed
  if log.changes[i].at >= spell.from {
    until = min(log.changes[i + 1].at, spell.until)
    speed_up = EarlySpeedUp { at: log.changes[i].at, until, spell }
    prove is_early_speed_up(speed_up, gauges, log, policy)
  } else {
    // The lift never slowed for the spell's first reading.
    spells.starts_with_a_reading(spell, gauges, log, policy)
    first = gauges.readings.find_where(
      reading => reading.at == spell.from and reading.speed >= policy.slow
    ) else return
    prove is_ignored(gauges.readings[first], log, policy, :slow)

    prove day.findings().has(:lapse(day.lapses()[0]))
  }
}

// Whatever counts as a spell, a day isn't clean if the lift runs at full speed when, for the whole
// of the time to react, it has been open and gauge g's latest reading has called for a slowdown.
// Reading i is the first of those, and may have been taken before the opening.
pub proof fn full_speed_in_wind_is_never_clean(day: Day, g: Size, i: Size, moment: Moment) {
  require g < day.gauges.all.size

  spec own = day.gauges.all[g].logged.readings

  require i < own.size and moment - max(own[i].at, day.log.opened()) >= day.policy.react
  require every reading in own {
    if own[i].at <= reading.at <= moment { reading.speed >= day.policy.slow }
  }

  require runs_at_full_speed(day.log, moment)

  claim not day.findings().is_empty()

  // Either a reading went missing, which is a gap, or the wind made a spell.
  Day { gauges, log, policy } = day
  if day.gaps() returns gaps {
    if gaps.first() is some(gap) {
      // Any gap is a finding, whichever gauge had it.
      prove day.findings().has(:gap(gap))
      return
    }

    prove every span: Gap {
      not is_gap(span, gauges.all[g].trusted, log.opened(), log.closed, policy.interval)
    } by {
      prove not gaps.has(GaugeGap { gauge: g, span })
    }

    since = max(own[i].at, log.opened())
    prove every instant: Moment {
      if since <= instant <= moment { is_windy_at(instant, gauges, log, policy) }
    } by {
      latest = own.partition_point(reading => reading.at <= instant) - 1
      spells.wind_stands_without_gaps(gauges, g, latest, instant, log, policy)
    }

    full_speed_in_a_spell_is_blamed(day, since, moment)
  }
}

// The lift ran at full speed from that moment on, for however short a time.
pub spec fn runs_at_full_speed(log: Log, moment: Moment) -> Bool {
  any i in 0..log.changes.size - 1 {
    log.changes[i].mode == :full_speed and log.changes[i].at <= moment < log.changes[i + 1].at
  }
}
