// A lift's gauges, and their readings taken together.
import ./stuck { StuckRun, is_stuck }
import ./wind { Reading, Speed, Wind }

// A stuck reading may be true, so it can show wind, but it's no evidence of calm or that the gauge
// was working. Responses, spells and wind stops go by `logged`, which is all that the file has.
// Gaps, waits and the heading go by `trusted`, which has a blank in place of each stuck reading.
pub type Gauge {
  pub readonly name: Text,
  pub readonly logged: Frozen<Wind>,
  pub readonly trusted: Frozen<Wind>,
  pub readonly stuck_runs: List<StuckRun> = [],
}
  claim differs_only_by_blanks(@trusted, @logged)

  // The first reading is never stuck.
  claim if @logged.readings.first() is some(first) { has_reading(@trusted, first) }

// `wind` is `logged`, except that it may have more blanks, and some may have replaced readings.
pub spec fn differs_only_by_blanks(wind: Wind, logged: Wind) -> Bool {
  (every blank in logged.blanks { wind.blanks.has(blank) })
    and (every own in logged.readings { wind.blanks.has(own.at) or has_reading(wind, own) })
    and every reading in wind.readings { has_reading(logged, reading) }
}

spec fn has_reading(wind: Wind, wanted: Reading) -> Bool {
  any reading in wind.readings { identical(reading, wanted) }
}

// Without --stuck, no reading is stuck.
pub fn Gauge.new(name: Str, take wind: Wind, maybe_stuck_after: Duration?) -> Gauge {
  claim result.name == name and identical(result.logged.value, old wind)
  claim match maybe_stuck_after {
    some(stuck_after) => is_without_stuck(result.trusted, old wind, stuck_after)
    none => identical(result.trusted.value, old wind) and result.stuck_runs.is_empty()
  }

  logged = Frozen.of(wind)
  stuck_after = maybe_stuck_after else return Gauge { name, logged, trusted: logged }
  stuck_runs = stuck.stuck_runs(logged, stuck_after)
  var trusted = logged.value
  trusted.blank_out(reading => stuck.run_during(stuck_runs, reading.at, reading.at) is not none)
  Gauge { name, logged, trusted: Frozen.of(trusted), stuck_runs }
}

// `wind` is `logged` with a blank in place of each stuck reading, and no other change.
pub spec fn is_without_stuck(wind: Wind, logged: Wind, stuck_after: Duration) -> Bool {
  all = logged.readings
  none_is_lost = (every blank in logged.blanks { wind.blanks.has(blank) })
    and every i in 0..all.size {
      if is_stuck(all, i, stuck_after) {
        wind.blanks.has(all[i].at)
      } else {
        any reading in wind.readings { identical(reading, all[i]) }
      }
    }

  readings_are_real = every reading in wind.readings {
    any i in 0..all.size {
      identical(reading, all[i]) and not is_stuck(all, i, stuck_after)
    }
  }

  blanks_are_real = every blank in wind.blanks {
    logged.blanks.has(blank)
      or any i in 0..all.size { all[i].at == blank and is_stuck(all, i, stuck_after) }
  }

  none_is_lost and readings_are_real and blanks_are_real
}

// A reading, with the position of the gauge that took it.
pub data GaugeReading { at: Moment, speed: Speed, line: Size, gauge: Size }

pub fn taken_by(gauge: Size, reading: Reading) -> GaugeReading {
  GaugeReading { at: reading.at, speed: reading.speed, line: reading.line, gauge }
}

// `readings` has every gauge's, in order of time, and at the same time in the gauges' order.
pub type Gauges { pub readonly all: List<Gauge>, pub readonly readings: List<GaugeReading> }
  claim is_in_order(@readings)
  claim is_strictly_in_order(@readings)

  // No reading is lost, repeated or made up.
  claim @readings.size == @all.sum(gauge => gauge.logged.readings.size)
  claim every g in 0..@all.size {
    every own in @all[g].logged.readings {
      any reading in @readings { reading.gauge == g and is_same(reading, own) }
    }
  }

  claim every reading in @readings {
    reading.gauge < @all.size
      and any own in @all[reading.gauge].logged.readings { is_same(reading, own) }
  }

pub spec fn is_in_order(readings: [GaugeReading]) -> Bool {
  every i in 0..readings.size {
    every j in i..readings.size { readings[i].at <= readings[j].at }
  }
}

// Readings with the same time are in the gauges' order too, so each has only one possible place.
spec fn is_strictly_in_order(readings: [GaugeReading]) -> Bool {
  every i in 0..readings.size {
    every j in i + 1..readings.size { comes_before(readings[i], readings[j]) }
  }
}

spec fn comes_before(a: GaugeReading, b: GaugeReading) -> Bool {
  a.at < b.at or (a.at == b.at and a.gauge < b.gauge)
}

spec fn is_same(reading: GaugeReading, own: Reading) -> Bool {
  reading.at == own.at and identical(reading.speed, own.speed) and reading.line == own.line
}

pub fn Gauges.new(take all: List<Gauge>) -> Gauges {
  claim identical(result.all, old all)

  readings = taken_together(all.map(gauge => gauge.logged))
  Gauges { all, readings }
}

fn taken_together(winds: [Frozen<Wind>]) -> List<GaugeReading> {
  claim is_in_order(result)
  claim is_strictly_in_order(result)
  claim result.size == winds.sum(wind => wind.readings.size)

  var readings = List<GaugeReading>()
  for position, wind in winds {
    invariant every reading in readings { reading.gauge < position }
    invariant ties_are_in_gauge_order(readings)

    readings += wind.readings.map(reading => taken_by(position, reading))
  }

  spec unsorted = readings

  // The sort is stable, so readings with the same time stay in the gauges' order.
  readings.sort_by(reading => reading.at)
  prove every i in 0..readings.size {
    every j in i + 1..readings.size { comes_before(readings[i], readings[j]) }
  } by {
    tied_items_kept_order(readings, unsorted, i, j, (a, b) => a.at < b.at)
  }

  readings
}

spec fn ties_are_in_gauge_order(readings: [GaugeReading]) -> Bool {
  every i in 0..readings.size {
    every j in i + 1..readings.size {
      readings[i].at != readings[j].at or readings[i].gauge < readings[j].gauge
    }
  }
}

// The readings depend on nothing but what was logged, since the claims on Gauges allow only one
// list. A claim there that named `taken_together` would show that too, but every proof about a
// Gauges would then assume that it returns.
pub proof fn same_files_give_same_readings(a: Gauges, b: Gauges) {
  require a.all.size == b.all.size
  require every g in 0..a.all.size { identical(a.all[g].logged, b.all[g].logged) }
  claim identical(a.readings, b.readings)

  same_members_sorted(a.readings, b.readings, (x, y) => comes_before(x, y))
}

// A report only names the gauges if there's more than one.
pub fn Gauges.are_several(self) -> Bool { @all.size > 1 }
