// Finds the spells, when the gauge showed the slow speed or more without a break.
import ./calm { is_latest }
import ./lift { Log }
import ./policy { Policy }
import ./wind { Wind }

// A spell includes `from`, which is its first reading, but not `until`. One that outlasts the
// lift's hours is cut off at the closing, since nothing after that is judged.
pub data Spell { from: Moment, until: Moment }

pub fn spells(wind: Wind, log: Log, policy: Policy) -> List<Spell> {
  // Each is a whole spell, and every windy moment is in one.
  claim every spell in result { is_spell(spell, wind, log, policy) }
  claim every moment: Moment {
    if is_windy_at(moment, wind, log, policy) {
      any spell in result { spell.from <= moment < spell.until }
    }
  }

  claim every j in 0..result.size {
    every k in j + 1..result.size { result[j].until < result[k].from }
  }

  var found = List<Spell>()
  for index, reading in wind.readings {
    invariant every spell in found {
      spell.from < spell.until
        and is_windy_throughout(spell.from, spell.until, wind, log, policy)
        and not is_windy_at(spell.from - 1us, wind, log, policy)
    }

    // Only a spell that reaches the next reading can still grow.
    invariant every spell in found {
      (index < wind.readings.size and spell.until == wind.readings[index].at)
        or (is_before(spell.until, wind, index) and not is_windy_at(spell.until, wind, log, policy))
    }

    invariant every moment: Moment {
      if is_before(moment, wind, index) and is_windy_at(moment, wind, log, policy) {
        any spell in found { spell.from <= moment < spell.until }
      }
    }

    invariant every j in 0..found.size {
      every k in j + 1..found.size { found[j].until < found[k].from }
    }

    if reading.speed < policy.slow or not (log.opened() < reading.at < log.closed) { continue }

    until = min(stands_until(wind, index, policy), log.closed)
    if edit found.last() is some(spell) and spell.until == reading.at {
      spell.until = until
    } else {
      found.push(Spell { from: reading.at, until })
    }
  }

  found
}

// A reading stands until the next one comes, is left blank, or is due and doesn't come.
fn stands_until(wind: Wind, index: Size, policy: Policy) -> Moment {
  taken = wind.readings[index].at
  due = taken + policy.interval
  until = if wind.readings.get(index + 1) is some(next) { min(next.at, due) } else { due }
  wind.first_blank(taken, until) else until
}

// The moment comes before the reading at `index`, if there is one.
spec fn is_before(moment: Moment, wind: Wind, index: Int) -> Bool {
  not (0 <= index < wind.readings.size) or moment < wind.readings[index].at
}

// The rule itself, for the claims: it's windy throughout, but not just before, or at its end.
pub spec fn is_spell(spell: Spell, wind: Wind, log: Log, policy: Policy) -> Bool {
  spell.from < spell.until
    and is_windy_throughout(spell.from, spell.until, wind, log, policy)
    and not is_windy_at(spell.from - 1us, wind, log, policy)
    and not is_windy_at(spell.until, wind, log, policy)
}

pub spec fn is_windy_throughout(
  from: Moment,
  until: Moment,
  wind: Wind,
  log: Log,
  policy: Policy,
) -> Bool {
  every moment: Moment {
    if from <= moment < until { is_windy_at(moment, wind, log, policy) }
  }
}

// The latest reading was taken after the opening and called for a slowdown, the next wasn't yet due
// or left blank, and the lift hadn't closed.
pub spec fn is_windy_at(moment: Moment, wind: Wind, log: Log, policy: Policy) -> Bool {
  readings = wind.readings
  moment < log.closed and any i in 0..readings.size {
    is_latest(readings, i, moment.micros())
      and readings[i].speed >= policy.slow
      and readings[i].at > log.changes[0].at
      and moment - readings[i].at < policy.interval
      and every blank in wind.blanks { blank < readings[i].at or blank > moment }
  }
}
