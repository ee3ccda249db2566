// The operator's log, which says what the lift was doing at each moment of the day.
import ./rows { Invalid, Row, Zone }

pub type Mode = full_speed | slowed | stopped

table Action | mode: Mode {
  open       | :full_speed
  slow       | :slowed
  stop       | :stopped
  restart    | :full_speed
  close      | :stopped
}

pub data Change { at: Moment, mode: Mode }

// The first change is a stop at the opening time. It stands for the night before, so that the
// opening is judged like any other start.
pub type Log {
  pub readonly changes: List<Change>,
  pub readonly closed: Moment,
  pub readonly zone: Zone,
}
  claim @changes.size > 0 and @changes[@changes.size - 1].mode == :stopped
  claim @changes[0].mode == :stopped and @changes[@changes.size - 1].at <= @closed
  claim is_in_order(@changes)
  claim every i in 1..@changes.size { @changes[i].mode != @changes[i - 1].mode }

spec fn is_in_order(changes: [Change]) -> Bool {
  every i in 0..changes.size {
    every j in i..changes.size { changes[i].at <= changes[j].at }
  }
}

pub fn Log.opened(self) -> Moment {
  // Other claims call this, so a slip here would otherwise change them too.
  claim result == @changes[0].at

  @changes[0].at
}

// A stop that ended in a start, at either speed. The first is the opening.
pub data Stop { from: Moment, until: Moment } where from <= until

pub fn Log.stops(self) -> List<Stop> {
  // Every start is listed, and nothing else is.
  claim every i in 1..@changes.size {
    if @changes[i - 1].mode == :stopped and @changes[i].mode != :stopped {
      result.has(Stop { from: @changes[i - 1].at, until: @changes[i].at })
    }
  }

  claim every stop in result {
    any i in 1..@changes.size {
      @changes[i - 1] == Change { at: stop.from, mode: :stopped }
        and @changes[i].at == stop.until
        and @changes[i].mode != :stopped
    }
  }

  // The rule for restarts looks back at the previous stop, so the order matters.
  claim every k in 1..result.size { result[k - 1].until <= result[k].from <= result[k].until }

  // Two starts can share an instant, so this is what rules out a repeat.
  claim result.size == @changes[..@changes.size - 1].count(change => change.mode == :stopped)

  var stops = List<Stop>()
  for i in 1..@changes.size {
    invariant every stop in stops { stop.until <= @changes[i - 1].at }

    if @changes[i - 1].mode == :stopped {
      stops.push(Stop { from: @changes[i - 1].at, until: @changes[i].at })
    }
  }

  stops
}

// Returns the times strictly between `from` and `until` when the lift restarted.
pub fn Log.restarts_between(self, from: Moment, until: Moment) -> List<Moment> {
  // The first two changes are the night and the opening.
  first = max(2, @changes.partition_point(change => change.at <= from))
  var times = List<Moment>()
  for i in first..@changes.partition_point(change => change.at < until) {
    if @changes[i - 1].mode == :stopped { times.push(@changes[i].at) }
  }

  times
}

// The log has to run from `open` to `close`. Without them, nothing would say how long the lift ran,
// and a gauge that died at noon would look like a short day.
pub fn parse(text: Str) -> Log {
  // All of the file's rows are used, and nothing else refuses it.
  claim fails == (rows.parse failed _ or from_entries failed _)
  claim before rows.parse(parsed, column) { parsed == text and column == "action" }
  claim before from_entries(entries) {
    any rows.parse(_, _) returned all { entries == all }
  }

  claim if succeeds {
    any from_entries(_) returned log { identical(log, result) }
  }

  from_entries(rows.parse(text, "action"))
}

fn from_entries(entries: [Row]) -> Log {
  // A log is refused exactly when one of its entries makes no sense.
  claim succeeds == (entries.size > 0 and every i in 0..entries.size { is_valid_entry(entries, i) })

  // The lift's hours are the log's own.
  claim if succeeds {
    result.opened() == entries[0].at
      and result.closed == entries[entries.size - 1].at
      and result.zone == entries[0].zone
  }

  // No entry is lost or made up.
  claim if succeeds { result.changes[1..] == changes_in(entries) }

  first = entries.first() else fail Invalid { line: 1, message: "the log has no entries" }
  var changes: List<Change> = [Change { at: first.at, mode: :stopped }]
  for index, entry in entries {
    invariant changes[changes.size - 1].at <= entries[max(index - 1, 0)].at
    invariant changes[1..] == changes_in(entries[..index])
    invariant changes[changes.size - 1].mode
      == if index == 0 { Mode.stopped } else { mode_after(entries[index - 1]) }

    entry.check_zone(first.zone)
    if index > 0 and entry.at < entries[index - 1].at {
      fail entry.invalid("this entry is earlier than the one before it")
    }

    action = parse_action(entry, is_first: index == 0, is_last: index == entries.size - 1)
    if action.mode != changes[changes.size - 1].mode {
      changes.push(Change { at: entry.at, mode: action.mode })
    }
  }

  Log { changes, closed: entries[entries.size - 1].at, zone: first.zone }
}

fn parse_action(entry: Row, is_first: Bool, is_last: Bool) -> Action {
  action = Action.from_name(entry.value.lower_ascii())
    else fail entry.invalid("\"{entry.value}\" isn't one of open, slow, stop, restart and close")
  if is_first != (action == :open) {
    fail entry.invalid("the first entry has to be \"open\", and no other may be")
  }

  if is_last != (action == :close) {
    fail entry.invalid("the last entry has to be \"close\", and no other may be")
  }

  action
}

// The log's format, for the claims.
spec fn is_valid_entry(entries: [Row], i: Int) -> Bool {
  if not (0 <= i < entries.size) { return false }

  word = entries[i].value.lower_ascii()
  (word == "open" or word == "slow" or word == "stop" or word == "restart" or word == "close")
    and (word == "open") == (i == 0)
    and (word == "close") == (i == entries.size - 1)
    and (entries[i].zone is :local) == (entries[0].zone is :local)
    and (i == 0 or entries[i - 1].at <= entries[i].at)
}

spec fn mode_after(entry: Row) -> Mode {
  word = entry.value.lower_ascii()
  if word == "slow" {
    :slowed
  } else if word == "stop" or word == "close" {
    :stopped
  } else {
    :full_speed
  }
}

// Each entry that leaves the lift in a different mode than the one before it did.
spec fn changes_in(entries: [Row]) -> [Change] {
  entry = entries.last() else return []
  earlier = entries[..entries.size - 1]
  before = if earlier.last() is some(previous) { mode_after(previous) } else { Mode.stopped }
  if mode_after(entry) == before { return changes_in(earlier) }
  changes_in(earlier) + [Change { at: entry.at, mode: mode_after(entry) }]
}
