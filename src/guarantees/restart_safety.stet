// Proves that no restart passes in a gale, or after one with no calm since.
import ../calm { all_were_calm_for_wait }
import ../gauges { Gauges }
import ../lift { Stop }
import ../policy { Policy }
import ../restarts { is_early, skips_own_wait }

// Whatever counts as a wind stop, no restart passes while a gauge shows the stop speed. That is,
// its latest reading is at that speed, and the next isn't yet due.
pub proof fn no_restart_in_stop_wind_passes(
  gauges: Gauges,
  stops: [Stop],
  k: Size,
  g: Size,
  i: Size,
  policy: Policy,
) {
  require every j in 1..stops.size { stops[j - 1].until <= stops[j].from }
  require k < stops.size and g < gauges.all.size

  spec own = gauges.all[g].logged.readings

  require i < own.size and own[i].speed >= policy.stop
  require 0s <= stops[k].until - own[i].at < policy.interval
  require i + 1 == own.size or stops[k].until < own[i + 1].at

  claim is_early(gauges, stops, k, policy)

  // The wait can't have run out, since it was first skipped after that reading.
  claim any j in 0..=k {
    skips_own_wait(gauges, stops, j, policy) and stops[j].until >= own[i].at
  }

  prove not all_were_calm_for_wait(gauges, stops[k].until, policy) by {
    calm.a_gust_is_not_calm(gauges.all[g].logged, i, stops[k].until, policy)
    calm.trusted_calm_was_logged(gauges.all[g], stops[k].until, policy)
  }

  if k > 0 and own[i].at <= stops[k - 1].until {
    no_restart_in_stop_wind_passes(gauges, stops, k - 1, g, i, policy)
  }
}

// Whatever counts as a wind stop, the next restart or opening after a stop-speed reading never
// passes if that gauge hasn't read calm since.
pub proof fn no_restart_passes_before_any_calm(
  gauges: Gauges,
  stops: [Stop],
  k: Size,
  g: Size,
  i: Size,
  policy: Policy,
) {
  require k < stops.size and g < gauges.all.size

  spec own = gauges.all[g].logged.readings

  require i < own.size and own[i].speed >= policy.stop
  require own[i].at <= stops[k].until and (k == 0 or stops[k - 1].until < own[i].at)
  require every reading in own {
    if own[i].at < reading.at <= stops[k].until { reading.speed > policy.calm }
  }

  claim is_early(gauges, stops, k, policy)

  latest = own.partition_point(reading => reading.at <= stops[k].until) - 1
  calm.a_gust_is_not_calm(gauges.all[g].logged, latest, stops[k].until, policy)
  calm.trusted_calm_was_logged(gauges.all[g], stops[k].until, policy)
}
