// Makes random days, and writes them as the files that the program reads. A day passes in ticks,
// which are as short as a microsecond on some days and as long as 20 minutes on others.
import random
import time
import ./gauges { Gauge, Gauges }
import ./lift
import ./policy { Policy }
import ./replay { Day }
import ./wind

// Each way that the three speeds can be ordered.
pub table Speeds  | calm: F64 | slow: F64 | stop: F64 {
  usual           | 30.0      | 40.0      | 55.0
  fractional      | 7.7       | 12.35     | 12.4
  slow_is_stop    | 30.0      | 55.0      | 55.0
  calm_is_slow    | 18.0      | 18.0      | 25.0
  calm_above_slow | 100.5     | 80.0      | 120.0
  always_slow     | 0.0       | 0.0       | 0.5
}

pub type Few = Int where 0 <= it <= 6
pub type Spacing = Int where 1 <= it <= 3

// The times are in ticks.
pub data Limits { speeds: Speeds, react: Few, wait: Few, interval: Spacing }

// A silent gauge writes no row, and a blank one writes a row with no speed. A stuck one's row looks
// like any other reading's.
pub type Sample = silent | blank(Text) | reading(F64) | stuck(F64)

// `caution` is 0 at full speed, 1 when slowed and 2 when stopped.
pub table Act | caution: Int {
  restart     | 0
  slow        | 1
  stop        | 2
}

// What each gauge and the operator did in one tick.
pub data Tick { samples: List<Sample>, acts: List<Act> }

// A file's rows take turns with `offsets`, which are in minutes. With none, its times are local.
pub data Timing { start: Moment, tick: Duration, offsets: List<Int> }

// The lift opens in tick `opened`, and closes in tick `closed`. The gauges may run for longer.
pub data RandomDay {
  gauge_count: Int,
  ticks: List<Tick>,
  opened: Int,
  closed: Int,
  limits: Limits,
  timing: Timing,
  stuck_after: Int? = none,
}

// Returns the gauges' positions.
pub fn RandomDay.gauges(self) -> List<Int> { List.filled_by(@gauge_count, gauge => gauge) }

pub fn gauge_name(gauge: Int) -> Text {
  if gauge == 0 { "wind.csv" } else { "tower{gauge}.csv" }
}

pub fn RandomDay.speed(self, gauge: Int, t: Int) -> F64? {
  if (try @ticks.get(t)).samples[gauge] is :reading(speed) | :stuck(speed) { speed } else { none }
}

// For gaps, waits and the heading, a stuck reading has no speed, and counts as a blank.
pub fn RandomDay.trusted_speed(self, gauge: Int, t: Int) -> F64? {
  if @is_blank_or_stuck(gauge, t) { none } else { @speed(gauge, t) }
}

pub fn RandomDay.is_blank_or_stuck(self, gauge: Int, t: Int) -> Bool {
  @ticks.get(t) is some(tick) and tick.samples[gauge] is :blank(_) | :stuck(_)
}

pub fn RandomDay.reads_at_least(self, gauge: Int, t: Int, limit: F64) -> Bool {
  @speed(gauge, t) is some(speed) and speed >= limit
}

// Some gauge reads the limit or more.
pub fn RandomDay.reaches(self, t: Int, limit: F64) -> Bool {
  @gauges().any(gauge => @reads_at_least(gauge, t, limit))
}

pub fn RandomDay.acts(self, t: Int) -> List<Act> {
  if @opened <= t <= @closed and @ticks.get(t) is some(tick) { tick.acts } else { [] }
}

// Most ticks are quiet ones for the operator, and the wind tends to stay as it is, so that a day
// has long stops and long calms.
pub fn random_day(seed: u64, limits: Limits, gauge_count: Int = 1) -> RandomDay {
  var rng = random.new(seed), ticks = List<Tick>(), sample = Sample.reading(0.0)
  samples = samples_for(limits.speeds)
  for _ in 0..rng.below(60) {
    if rng.below(2) == 0 { sample = samples[rng.below(samples.size)] }
    var acts = List<Act>()
    while rng.below(5) == 0 { acts.push(Act.all[rng.below(Act.all.size)]) }
    ticks.push(Tick { samples: [sample], acts })
  }

  opened = rng.below(12) - 4
  closed = opened + rng.below(60)
  timing = random_timing(edit rng)
  for _ in 1..gauge_count { add_tower(edit ticks, limits, edit rng) }
  RandomDay { gauge_count, ticks, opened, closed, limits, timing }
}

// A tower's gauge may start late, and keeps its own beat. Some are sheltered, or else a day with
// several would seldom be calm on all of them.
fn add_tower(edit ticks: List<Tick>, limits: Limits, edit rng: random.Rng) {
  samples = samples_for(limits.speeds)
  start = rng.below([1, 4, 60][rng.below(3)])
  period = 1 + rng.below(limits.interval)
  shelter = [1, 2, 8][rng.below(3)]
  var sample = Sample.reading(0.0)
  for t in 0..ticks.size {
    if rng.below(2) == 0 {
      sample = if rng.below(shelter) == 0 { samples[rng.below(samples.size)] } else { samples[0] }
    }

    ticks[t].samples.push(if t >= start and (t - start) % period == 0 { sample } else { :silent })
  }
}

// The speeds lie on and beside the limits. Calm ones come twice, so that some waits are served.
fn samples_for(speeds: Speeds) -> List<Sample> {
  calm: List<F64> = [0.0, speeds.calm / 2.0, speeds.calm]
  windy: List<F64> = [
    speeds.calm + 0.01,
    max(speeds.slow - 0.01, 0.0),
    speeds.slow,
    speeds.stop - 0.01,
    speeds.stop,
    speeds.stop * 2.0,
  ]
  (calm + calm + windy).map(speed => Sample.reading(speed)) + [:silent, :blank(""), :blank("NaN")]
}

fn random_timing(edit rng: random.Rng) -> Timing {
  lengths = [1us, 250ms, 1s, 1500ms, 10s, 1m, 20m]
  tick = lengths[rng.below(lengths.size)]
  offsets = [0, -420, -360, 60, 345, -210]

  // The year changes during most days.
  new_year = Moment.from_seconds(1_798_761_600)
  Timing {
    start: new_year - tick * rng.below(30) + 125ms * rng.below(2),
    tick,
    offsets: List.filled_by(rng.below(4), _ => offsets[rng.below(offsets.size)]),
  }
}

pub fn Timing.tick_at(self, moment: Moment) -> Int {
  expect (moment - @start) % @tick == 0s
  (moment - @start) / @tick
}

// Writes tick t as a file's row would, counting rows from 0.
pub fn Timing.written(self, t: Int, row: Int) -> Text {
  offset: Int? = if @offsets.is_empty() { none } else { @offsets[row % @offsets.size] }
  shown = @start + @tick * t + 1m * (offset else 0)
  clock = time.time_of_day(shown)
  var fraction = ".{(shown.micros() % 1_000_000).zero_pad(6)}"
  while fraction.ends_with("0") or fraction == "." { _ = fraction.pop() }
  suffix = match offset {
    none => ""
    some(0) => "Z"
    some(minutes) => {
      sign = if minutes < 0 { "-" } else { "+" }
      "{sign}{(minutes.abs() / 60).zero_pad(2)}:{(minutes.abs() % 60).zero_pad(2)}"
    }
  }

  digits = [clock.hour, clock.minute, clock.second].map(part => part.zero_pad(2)).join(":")
  "{time.date(shown)} {digits}{fraction}{suffix}"
}

pub fn RandomDay.wind_text(self, gauge: Int) -> Text {
  var text = "time,speed\n"
  for t, tick in @ticks {
    cell = match tick.samples[gauge] {
      :silent => continue
      :blank(filler) => filler
      :reading(speed) | :stuck(speed) => "{speed}"
    }

    text.add("{@timing.written(t, row: t + 1 + gauge)},{cell}\n")
  }

  text
}

pub fn RandomDay.log_text(self) -> Text {
  var text = "time,action\n{@timing.written(@opened, row: 0)},open\n"
  for t in 0..@ticks.size {
    for act in @acts(t) { text.add("{@timing.written(t, row: t)},{act.name}\n") }
  }

  text + "{@timing.written(@closed, row: 1)},close\n"
}

// Returns each file's name and text, with the log first.
pub fn RandomDay.files(self) -> List<(Text, Text)> {
  var files: List<(Text, Text)> = [("log.csv", @log_text())]
  for gauge in @gauges() { files.push((gauge_name(gauge), @wind_text(gauge))) }
  files
}

// Has the program read the day's files.
pub fn RandomDay.parsed(self) -> Day {
  log = lift.parse(@log_text())
  Day {
    gauges: Gauges(
      @gauges().map(
        gauge => Gauge(
          gauge_name(gauge),
          wind.parse(@wind_text(gauge), log.zone),
          @stuck_after.map(ticks => @timing.tick * ticks),
        )
      )
    ),
    log,
    policy: Policy {
      slow: @limits.speeds.slow,
      stop: @limits.speeds.stop,
      calm: @limits.speeds.calm,
      react: @timing.tick * @limits.react,
      interval: @timing.tick * @limits.interval,
      wait: @timing.tick * @limits.wait,
    },
  }
}
