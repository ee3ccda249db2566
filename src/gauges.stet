// A lift's gauges, and their readings taken together.
import ./wind { Reading, Speed, Wind }

pub data Gauge { name: Text, wind: Wind }

// A reading, with the position of the gauge that took it.
pub data GaugeReading { at: Moment, speed: Speed, line: Size, gauge: Size }

pub fn taken_by(gauge: Size, reading: Reading) -> GaugeReading {
  GaugeReading { at: reading.at, speed: reading.speed, line: reading.line, gauge }
}

// `readings` has every gauge's, in order of time, and at the same time in the gauges' order.
pub type Gauges { pub readonly all: List<Gauge>, pub readonly readings: List<GaugeReading> }
  claim is_in_order(@readings)

  // No reading is lost, repeated or made up.
  claim @readings.size == @all.sum(gauge => gauge.wind.readings.size)
  claim every g in 0..@all.size {
    every own in @all[g].wind.readings {
      any reading in @readings { reading.gauge == g and is_same(reading, own) }
    }
  }

  claim every reading in @readings {
    reading.gauge < @all.size
      and any own in @all[reading.gauge].wind.readings { is_same(reading, own) }
  }

pub spec fn is_in_order(readings: [GaugeReading]) -> Bool {
  every i in 0..readings.size {
    every j in i..readings.size { readings[i].at <= readings[j].at }
  }
}

spec fn is_same(reading: GaugeReading, own: Reading) -> Bool {
  reading.at == own.at and reading.speed == own.speed and reading.line == own.line
}

pub fn Gauges.new(take all: List<Gauge>) -> Gauges {
  claim identical(result.all, old all)

  var readings = List<GaugeReading>()
  for position, gauge in all {
    readings += gauge.wind.readings.map(reading => taken_by(position, reading))
  }

  // The sort is stable, so readings with the same time stay in the gauges' order.
  readings.sort_by(reading => reading.at)
  Gauges { all, readings }
}

// A report only names the gauges if there's more than one.
pub fn Gauges.are_several(self) -> Bool { @all.size > 1 }
