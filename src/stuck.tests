import ./fixtures { seconds_at, wind_text }

// Describes the runs that last more than 30 seconds.
fn runs_in(readings: Str) -> List<Text> {
  stuck_runs(wind.parse(wind_text(readings), :local), 30s)
    .map(run => "{run.speed} from {seconds_at(run.from)} to {seconds_at(run.until)}")
}

test "a run is stuck from its second reading, if it lasts longer than --stuck" {
  expect runs_in("0:9 10:5 20:5 30:5 40:5 50:9") == []
  expect runs_in("0:9 10:5 20:5 30:5 41:5 50:9") == ["5 from 20 to 41"]
}

test "speeds are compared as numbers, and exactly" {
  expect runs_in("0:0 10:0.0 20:-0 40:00") == ["0 from 10 to 40"]
  expect runs_in("0:5 10:5 20:5.000001 30:5 40:5") == []
}

test "blanks and gaps don't end a run, and don't make it longer" {
  expect runs_in("0:5 10: 20:NaN 500:5") == ["5 from 500 to 500"]
  expect runs_in("0: 10:5 20:5 60:") == []
}

test "one run can follow straight after another" {
  expect runs_in("0:5 40:5 50:6 90:6") == ["5 from 40 to 40", "6 from 90 to 90"]
}

test "it takes two readings to be stuck" { expect runs_in(each("", "0:5", "0: 40:")) == [] }
