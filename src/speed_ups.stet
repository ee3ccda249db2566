// Finds where the operator opened the lift in wind, or gave up a slowdown or a stop, and ran at
// full speed in that wind.
import ./gauges { Gauges }
import ./lift { Log }
import ./policy { Policy }
import ./spells { Spell, is_spell }

// The lift went to full speed at `at`, and `until` is when that ended, or else when the spell did.
pub data EarlySpeedUp { at: Moment, until: Moment, spell: Spell }

pub fn early_speed_ups(gauges: Gauges, log: Log, policy: Policy) -> List<EarlySpeedUp> {
  // Every early speed-up is found, and nothing else is.
  claim every speed_up: EarlySpeedUp {
    result.has(speed_up) == is_early_speed_up(speed_up, gauges, log, policy)
  }

  // None is found twice.
  claim every j in 0..result.size {
    every k in j + 1..result.size { result[j].at < result[k].at }
  }

  // The report can find the reading that each one's spell began with.
  claim every speed_up in result {
    any reading in gauges.readings { reading.at <= speed_up.at and reading.speed >= policy.slow }
  } by {
    spells.starts_with_a_reading(speed_up.spell, gauges, log, policy)
  }

  windy = spells.spells(gauges, log, policy)
  var found = List<EarlySpeedUp>()

  // The last change is a stop.
  for i in 1..log.changes.size - 1 {
    invariant every speed_up in found { is_early_speed_up(speed_up, gauges, log, policy) }
    invariant every speed_up in found { speed_up.at < log.changes[i].at }

    // None of the earlier changes was passed over. Saying so spares the prover a long search.
    invariant every j in 1..i {
      every spell in windy {
        speed_up = EarlySpeedUp {
          at: log.changes[j].at,
          until: min(log.changes[j + 1].at, spell.until),
          spell,
        }

        if log.changes[j].mode == :full_speed
            and spell.from <= speed_up.at < speed_up.until
            and speed_up.until - spell.from > policy.react {
          found.has(speed_up)
        }
      }
    }

    if log.changes[i].mode != :full_speed { continue }

    at = log.changes[i].at
    spell = spell_at(windy, at) else continue
    speed_up = EarlySpeedUp { at, until: min(log.changes[i + 1].at, spell.until), spell }
    if speed_up.overrun(policy) > 0s { found.push(speed_up) }
  }

  // A spell is the one in the list that has its first moment.
  prove every spell: Spell {
    if is_spell(spell, gauges, log, policy) { windy.has(spell) }
  } by {
    prove spells.is_windy_at(spell.from, gauges, log, policy)
    if windy.first_where(other => other.from <= spell.from < other.until) is some(other) {
      prove other.from == spell.from
    }
  }

  found
}

fn spell_at(windy: [Spell], at: Moment) -> Spell? {
  spell = try windy.get(windy.partition_point(spell => spell.until <= at))
  if spell.from <= at { spell } else { none }
}

// How long the lift ran at full speed in the spell, after its deadline.
pub fn EarlySpeedUp.overrun(self, policy: Policy) -> Duration {
  claim if @spell.from <= @at < @until and @until - @spell.from > policy.react {
    result == min(@until - @at, @until - @spell.from - policy.react)
  }

  @until - max(@at, @spell.from + policy.react)
}

// The gauges only matter through their spells.
pub proof fn same_spells_give_same_speed_ups(a: Gauges, b: Gauges, log: Log, policy: Policy) {
  require every spell: Spell {
    is_spell(spell, a, log, policy) == is_spell(spell, b, log, policy)
  }

  claim early_speed_ups(a, log, policy) == early_speed_ups(b, log, policy)

  if early_speed_ups(a, log, policy) returns first
      and early_speed_ups(b, log, policy) returns second {
    same_members_sorted(first, second, (x, y) => x.at < y.at)
  }
}

// The rule itself, for the claims: the lift went to full speed during a spell, and stayed there for
// some time that's both within the spell and after its deadline.
pub spec fn is_early_speed_up(
  speed_up: EarlySpeedUp,
  gauges: Gauges,
  log: Log,
  policy: Policy,
) -> Bool {
  EarlySpeedUp { at, until, spell } = speed_up
  is_spell(spell, gauges, log, policy)
    and spell.from <= at < until
    and until - spell.from > policy.react
    and any i in 1..log.changes.size - 1 {
      log.changes[i - 1].mode != :full_speed
        and log.changes[i].mode == :full_speed
        and log.changes[i].at == at
        and until == min(log.changes[i + 1].at, spell.until)
    }
}
