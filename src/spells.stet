// Finds the spells, when one gauge or another showed the slow speed or more without a break.
import ./calm { is_latest }
import ./gauges { Gauges }
import ./lift { Log }
import ./policy { Policy }
import ./wind { Gap, Wind, is_gap }

// A spell includes `from`, but not `until`. It's cut to the lift's hours, so one that's under way
// at the opening starts then, and any other starts at its first reading.
pub data Spell { from: Moment, until: Moment }

pub fn spells(gauges: Gauges, log: Log, policy: Policy) -> List<Spell> {
  // Each is a whole spell, and every windy moment is in one.
  claim every spell in result { is_spell(spell, gauges, log, policy) }
  claim every moment: Moment {
    if is_windy_at(moment, gauges, log, policy) { covers(result, moment) }
  }

  claim are_apart(result)

  var separate = List<Spell>()
  for index, gauge in gauges.all {
    invariant every moment: Moment {
      covers(separate, moment)
        == any g in 0..index { shows_wind_at(moment, gauges.all[g].logged, log, policy) }
    }

    separate += own_spells(gauge.logged, log, policy)
  }

  found = joined(separate)
  prove every moment: Moment {
    covers(found, moment) == is_windy_at(moment, gauges, log, policy)
  }

  found
}

// Makes one spell of those that overlap or touch.
fn joined(spells: [Spell]) -> List<Spell> {
  proved require every spell in spells { spell.from < spell.until }
  claim every moment: Moment { covers(result, moment) == covers(spells, moment) }
  claim every spell in result { spell.from < spell.until }
  claim are_apart(result)

  sorted = spells.sorted_by(spell => spell.from)
  var found = List<Spell>()
  for index, spell in sorted {
    invariant every earlier in found {
      earlier.from < earlier.until and index > 0 and earlier.from <= sorted[index - 1].from
    }

    invariant every moment: Moment {
      covers(found, moment) == any i in 0..index { sorted[i].from <= moment < sorted[i].until }
    }

    if edit found.last() is some(last) and spell.from <= last.until {
      last.until = max(last.until, spell.until)
    } else {
      found.push(spell)
    }
  }

  found
}

// Returns one gauge's spells.
fn own_spells(wind: Wind, log: Log, policy: Policy) -> List<Spell> {
  claim every moment: Moment {
    covers(result, moment) == shows_wind_at(moment, wind, log, policy)
  }

  claim every spell in result { spell.from < spell.until }

  var found = List<Spell>()
  for index, reading in wind.readings {
    invariant every spell in found {
      spell.from < spell.until
        and (index == wind.readings.size or spell.until <= wind.readings[index].at)
    }

    // The spells so far cover exactly the windy moments before this reading.
    invariant every moment: Moment {
      covers(found, moment)
        == (is_before(moment, wind, index) and shows_wind_at(moment, wind, log, policy))
    }

    if reading.speed < policy.slow { continue }

    from = max(reading.at, log.opened())
    until = min(stands_until(wind, index, policy), log.closed)
    if until <= from { continue }

    if edit found.last() is some(spell) and spell.until == from {
      spell.until = until
    } else {
      found.push(Spell { from, until })
    }
  }

  found
}

// A reading stands until the next one comes, is left blank, or is due and doesn't come.
fn stands_until(wind: Wind, index: Size, policy: Policy) -> Moment {
  taken = wind.readings[index].at
  due = taken + policy.interval
  until = if wind.readings.get(index + 1) is some(next) { min(next.at, due) } else { due }
  wind.first_blank(taken, until) else until
}

// The moment comes before the reading at `index`, if there is one.
spec fn is_before(moment: Moment, wind: Wind, index: Int) -> Bool {
  not (0 <= index < wind.readings.size) or moment < wind.readings[index].at
}

// Any time that's windy throughout is part of a spell, which this returns.
pub spec fn widened(part: Spell, gauges: Gauges, log: Log, policy: Policy) -> Spell {
  require log.opened() <= part.from < part.until <= log.closed
  require is_windy_throughout(part.from, part.until, gauges, log, policy)
  claim is_spell(result, gauges, log, policy)
    and result.from <= part.from
    and part.until <= result.until
  decreases part.from.micros() - log.opened().micros() + log.closed.micros() - part.until.micros()

  if part.from > log.opened() and is_windy_at(part.from - 1us, gauges, log, policy) {
    widened(Spell { ..part, from: part.from - 1us }, gauges, log, policy)
  } else if is_windy_at(part.until, gauges, log, policy) {
    widened(Spell { ..part, until: part.until + 1us }, gauges, log, policy)
  } else {
    part
  }
}

// A spell starts with a windy reading, unless it starts at the opening, when that may be earlier.
pub proof fn starts_with_a_reading(spell: Spell, gauges: Gauges, log: Log, policy: Policy) {
  require is_spell(spell, gauges, log, policy)
  claim spell.from >= log.opened()
  claim any reading in gauges.readings {
    max(reading.at, log.opened()) == spell.from and reading.speed >= policy.slow
  }
}

// If a gauge has no gaps, then its latest reading, i, always stands.
pub proof fn wind_stands_without_gaps(
  gauges: Gauges,
  g: Size,
  i: Size,
  moment: Moment,
  log: Log,
  policy: Policy,
) {
  require g < gauges.all.size and log.opened() <= moment < log.closed

  spec gauge = gauges.all[g]

  require is_latest(gauge.logged.readings, i, moment.micros())
  require gauge.logged.readings[i].speed >= policy.slow
  require every span: Gap {
    not is_gap(span, gauge.trusted, log.opened(), log.closed, policy.interval)
  }

  claim is_windy_at(moment, gauges, log, policy)

  own = gauge.trusted.readings
  next = own.partition_point(reading => reading.at <= moment)
  around = Gap {
    from: if next > 0 { own[next - 1].at } else { log.opened() },
    until: if next < own.size { own[next].at } else { log.closed },
  }

  prove not is_gap(around, gauge.trusted, log.opened(), log.closed, policy.interval)
  prove next > 0 and around.from <= gauge.logged.readings[i].at
  prove shows_wind_at(moment, gauge.logged, log, policy)
}

spec fn covers(spells: [Spell], moment: Moment) -> Bool {
  any spell in spells { spell.from <= moment < spell.until }
}

// They're in order, and no two of them touch.
spec fn are_apart(spells: [Spell]) -> Bool {
  every j in 0..spells.size {
    every k in j + 1..spells.size { spells[j].until < spells[k].from }
  }
}

// The rule itself, for the claims: it's windy throughout, but not just before, or at its end.
pub spec fn is_spell(spell: Spell, gauges: Gauges, log: Log, policy: Policy) -> Bool {
  spell.from < spell.until
    and is_windy_throughout(spell.from, spell.until, gauges, log, policy)
    and (spell.from == log.opened() or not is_windy_at(spell.from - 1us, gauges, log, policy))
    and not is_windy_at(spell.until, gauges, log, policy)
}

pub spec fn is_windy_throughout(
  from: Moment,
  until: Moment,
  gauges: Gauges,
  log: Log,
  policy: Policy,
) -> Bool {
  every moment: Moment {
    if from <= moment < until { is_windy_at(moment, gauges, log, policy) }
  }
}

pub spec fn is_windy_at(moment: Moment, gauges: Gauges, log: Log, policy: Policy) -> Bool {
  opaque
  any gauge in gauges.all { shows_wind_at(moment, gauge.logged, log, policy) }
}

// The lift was open, the latest reading was at the slow speed or more, and the next wasn't yet due
// or left blank.
spec fn shows_wind_at(moment: Moment, wind: Wind, log: Log, policy: Policy) -> Bool {
  readings = wind.readings
  log.opened() <= moment < log.closed and any i in 0..readings.size {
    is_latest(readings, i, moment.micros())
      and readings[i].speed >= policy.slow
      and moment - readings[i].at < policy.interval
      and every blank in wind.blanks { blank < readings[i].at or blank > moment }
  }
}
