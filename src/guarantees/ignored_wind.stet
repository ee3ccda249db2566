// Proves that wind that got no response in time is always reported.
import ../gauges { GaugeReading }
import ../replay { Day }
import ../responses { Demand, is_ignored }
import ../wind { Reading }

// A reading of gauge g that got no response in time is part of a finding, whatever the others read.
pub proof fn no_ignored_reading_is_hidden(day: Day, g: Size, own: Reading, demand: Demand) {
  require g < day.gauges.all.size
    and any reading in day.gauges.all[g].logged.readings { identical(reading, own) }
  require is_ignored(
    GaugeReading { at: own.at, speed: own.speed, line: own.line, gauge: g },
    day.log,
    day.policy,
    demand,
  )
  claim any finding in day.findings() {
    finding is :lapse(lapse) and any i in lapse.first..=lapse.last {
      reading = day.gauges.readings[i]
      reading.gauge == g and reading.line == own.line and reading.at == own.at
    }
  }

  Day { gauges, log, policy } = day
  position = gauges.readings.find_where(
    reading => reading.gauge == g
      and reading.line == own.line
      and reading.at == own.at
      and reading.speed == own.speed
  ) else return
  if day.lapses() returns lapses {
    lapse = lapses.first_where(lapse => lapse.first <= position <= lapse.last) else return
    prove day.findings().has(:lapse(lapse))
  }
}
