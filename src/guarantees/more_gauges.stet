// Proves that adding a gauge never hides a fault.
import ../gauges { Gauges }
import ../lift { Log, Stop }
import ../policy { Policy }
import ../replay { Day, GaugeGap }
import ../restarts { is_early }
import ../speed_ups { EarlySpeedUp, is_early_speed_up }
import ../spells { is_windy_at }
import ../wind

// `more` has all the gauges of `few`, in any order, and perhaps others.
spec fn includes(more: Gauges, few: Gauges) -> Bool {
  every gauge in few.all {
    any other in more.all { identical(other, gauge) }
  }
}

// Each early restart is still one.
pub proof fn no_early_restart_is_hidden(day: Day, more: Gauges) {
  require includes(more, day.gauges)
  claim every finding in day.findings() {
    if finding is :early_restart(restart) {
      any other in Day { ..day, gauges: more }.findings() {
        other is :early_restart(same)
          and same.number == restart.number
          and same.stop == restart.stop
      }
    }
  } by {
    if finding is :early_restart(restart) {
      still_early_with_more_gauges(day.gauges, more, day.log.stops(), restart.number, day.policy)
    }
  }
}

// Each early speed-up is still one, and lasts at least as long.
pub proof fn no_early_speed_up_is_hidden(day: Day, more: Gauges) {
  require includes(more, day.gauges)
  claim every finding in day.findings() {
    if finding is :early_speed_up(speed_up) {
      any other in Day { ..day, gauges: more }.findings() {
        other is :early_speed_up(same) and same.at == speed_up.at and same.until >= speed_up.until
      }
    }
  } by {
    if finding is :early_speed_up(speed_up) {
      Day { gauges, log, policy } = day
      prove is_early_speed_up(speed_up, gauges, log, policy)
      still_windy(gauges, more, log, policy)
      spells.starts_with_a_reading(speed_up.spell, gauges, log, policy)
      prove is_windy_at(speed_up.spell.until - 1us, gauges, log, policy)
      spell = spells.widened(speed_up.spell, more, log, policy)
      prove every i in 1..log.changes.size - 1 {
        if log.changes[i].mode == :full_speed
            and log.changes[i].at == speed_up.at
            and speed_up.until <= log.changes[i + 1].at {
          Day { ..day, gauges: more }.findings().has(:early_speed_up(EarlySpeedUp {
            at: speed_up.at,
            until: min(log.changes[i + 1].at, spell.until),
            spell,
          }))
        }
      }
    }
  }
}

// Each gap of gauge g is still reported, wherever that gauge now stands.
pub proof fn no_gap_is_hidden(day: Day, more: Gauges, g: Size, moved_to: Size) {
  require g < day.gauges.all.size and moved_to < more.all.size
  require identical(more.all[moved_to], day.gauges.all[g])
  claim every span: wind.Gap {
    day.findings().has(:gap(GaugeGap { gauge: g, span }))
      == Day { ..day, gauges: more }.findings().has(:gap(GaugeGap { gauge: moved_to, span }))
  }
}

pub proof fn has_the_readings(few: Gauges, more: Gauges) {
  require includes(more, few)
  claim every reading in few.readings {
    any other in more.readings { other.at == reading.at and other.speed == reading.speed }
  }
}

proof fn still_windy(few: Gauges, more: Gauges, log: Log, policy: Policy) {
  require includes(more, few)
  claim every moment: Moment {
    if is_windy_at(moment, few, log, policy) { is_windy_at(moment, more, log, policy) }
  }
}

pub proof fn still_early_with_more_gauges(
  few: Gauges,
  more: Gauges,
  stops: [Stop],
  k: Int,
  policy: Policy,
) {
  require includes(more, few)
  claim if is_early(few, stops, k, policy) { is_early(more, stops, k, policy) }

  if k > 0 {
    still_early_with_more_gauges(few, more, stops, k - 1, policy)
  }
}
