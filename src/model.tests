// Compares the findings with a slow model that walks through the day a second at a time. The model
// calls none of the program's rules.
import random
import ./fixtures { day, seconds_at }
import ./policy { Policy }
import ./report
import ./restarts { EarlyRestart }

// These lie on and beside the limits in `policy_for`.
table Sample | speed: Int? {
  dropout    | none
  still      | 0
  light      | 10
  just_calm  | 30
  breeze     | 31
  just_slow  | 40
  just_stop  | 55
}

// `caution` is 0 at full speed, 1 when slowed and 2 when stopped.
table Act | caution: Int {
  restart | 0
  slow    | 1
  stop    | 2
}

type Few = Int where 0 <= it <= 6
type Spacing = Int where 1 <= it <= 3
data Limits { react: Few, wait: Few, interval: Spacing }

// What the gauge and the operator did in one second.
data Second { sample: Sample, acts: List<Act> }

// The lift opens in second `opened`, and closes in second `closed`. The gauge may run for longer.
data Model { seconds: List<Second>, opened: Int, closed: Int, limits: Limits }

fn policy_for(limits: Limits) -> Policy {
  Policy {
    slow: 40.0,
    stop: 55.0,
    calm: 30.0,
    react: limits.react * 1s,
    interval: limits.interval * 1s,
    wait: limits.wait * 1s,
  }
}

fn Model.speed(self, t: Int) -> Int? { (try @seconds.get(t)).sample.speed }

fn Model.reaches(self, t: Int, limit: Int) -> Bool { @speed(t) is some(speed) and speed >= limit }

fn Model.acts(self, t: Int) -> List<Act> {
  if @opened <= t <= @closed and @seconds.get(t) is some(second) { second.acts } else { [] }
}

// The most cautious that the lift was at any point in second t.
fn Model.caution(self, t: Int) -> Int {
  if t <= @opened or t >= @closed { return 2 }

  var caution = 0
  for earlier in @opened..t {
    for act in @acts(earlier) { caution = act.caution }
  }

  for act in @acts(t) { caution = max(caution, act.caution) }
  caution
}

fn Model.memory(self) -> Int { max(@limits.react, @limits.wait) }

fn Model.lapses(self, name: Str, limit: Int, caution: Int) -> List<Text> {
  var lines = List<Text>(), reported_through = -1
  for first in 0..@seconds.size {
    var response = first
    while @caution(response) < caution { response += 1 }
    if first <= reported_through or not @reaches(first, limit) { continue }
    if response <= first + @limits.react { continue }

    var last = first, is_all_stop_wind = @reaches(first, 55)
    for t in first..=response {
      if @reaches(t, limit) and t <= last + @memory() {
        last = t
        if not @reaches(t, 55) { is_all_stop_wind = false }
      }
    }

    reported_through = last
    if name == "slow" and is_all_stop_wind { continue }
    lines.push("{name} {first}-{last} {response} missed={response > last + @memory()}")
  }

  lines
}

// Runs a stopwatch, which a gust or an overdue reading resets, and a calm reading starts.
fn Model.has_waited(self, now: Int) -> Bool {
  var calm_since: Int? = none, due = 0
  for t in 0..=now {
    if @speed(t) is some(speed) {
      calm_since = if speed <= 30 { some(calm_since else t) } else { none }
      due = t + @limits.interval
    } else if t >= due {
      calm_since = none
    }
  }

  calm_since is some(since) and now - since >= @limits.wait
}

fn Model.early_restarts(self) -> List<Text> {
  var lines = List<Text>(), stopped_at: Int? = @opened, started_at = -1, was_early = false
  for now in @opened..=@closed {
    acts = if now == @opened { [Act.restart] + @acts(now) } else { @acts(now) }
    for act in acts {
      if act == :stop {
        stopped_at = stopped_at else now
        continue
      }

      since = stopped_at else continue
      var is_wind_stop = was_early and since <= started_at + @memory()
      for t in since - @memory()..=now {
        if t > started_at and @reaches(t, 55) { is_wind_stop = true }
      }

      was_early = is_wind_stop and not @has_waited(now)
      if was_early { lines.push("restart {since}-{now}") }
      stopped_at = none
      started_at = now
    }
  }

  lines
}

fn Model.gaps(self) -> List<Text> {
  var marks = List<Int>()
  for t in 0..@seconds.size {
    if @speed(t) is not none { marks.push(t) }
  }

  if marks.is_empty() { return ["gap {@opened}-{@closed}"] }

  marks = [@opened] + marks + [@closed]
  var lines = List<Text>()
  for i in 1..marks.size {
    if marks[i] > marks[i - 1] + @limits.interval { lines.push("gap {marks[i - 1]}-{marks[i]}") }
  }

  lines
}

fn program_findings(model: Model) -> List<Text> {
  var readings = "", entries = "{model.opened}:open "
  for t, second in model.seconds {
    if second.sample.speed is some(speed) { readings.add("{t}:{speed} ") }
    for act in model.acts(t) { entries.add("{t}:{act.name} ") }
  }

  today = day(readings, "{entries} {model.closed}:close", policy_for(model.limits))
  findings = today.findings()
  _ = report.render(today, findings, lists_all_readings: false)  // It must not panic.
  findings.map(finding => match finding {
    :lapse(lapse) => {
      first = seconds_at(today.wind.readings[lapse.first].at)
      last = seconds_at(today.wind.readings[lapse.last].at)
      is_missed = lapse.is_missed(today.wind, today.policy)
      "{lapse.demand.name} {first}-{last} {seconds_at(lapse.response)} missed={is_missed}"
    }
    :early_restart(EarlyRestart { stop, .. }) =>
      "restart {seconds_at(stop.from)}-{seconds_at(stop.until)}"
    :gap(gap) => "gap {seconds_at(gap.from)}-{seconds_at(gap.until)}"
  })
}

// Most seconds are quiet ones for the operator, and the wind tends to stay as it is, so that a day
// has long stops and long calms.
fn random_model(seed: u64, limits: Limits) -> Model {
  var rng = random.new(seed), seconds = List<Second>(), sample = Sample.still
  for _ in 0..rng.below(60) {
    if rng.below(2) == 0 { sample = Sample.all[rng.below(Sample.all.size)] }
    var acts = List<Act>()
    while rng.below(5) == 0 { acts.push(Act.all[rng.below(Act.all.size)]) }
    seconds.push(Second { sample, acts })
  }

  opened = rng.below(12) - 4
  Model { seconds, opened, closed: opened + rng.below(60), limits }
}

test "the findings match the model's" (seed: u64, limits: Limits) {
  model = random_model(seed, limits)
  expected = model.lapses("slow", 40, 1)
    + model.lapses("stop", 55, 2)
    + model.early_restarts()
    + model.gaps()
  expect program_findings(model).sorted() == expected.sorted()
}
