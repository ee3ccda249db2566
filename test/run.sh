#!/bin/sh
# Tests the output and exit codes of the built program, $PROGRAM. It runs in an empty folder.
set -eu

# Runs a command, saves what it prints in the files out and err, and checks its exit code.
expect_exit() {
  expected_code=$1
  shift
  code=0
  "$@" > out 2> err || code=$?
  if [ "$code" != "$expected_code" ]; then
    echo "$*: expected exit code $expected_code, but got $code: $(cat err)"
    exit 1
  fi
}

expect_text() {
  grep -qF -- "$2" "$1" || { echo "expected '$2' in $1, but got: $(cat "$1")"; exit 1; }
}

# Checks the lines that end the report in out against standard input.
expect_totals() {
  tail -n 7 out > totals
  diff - totals
}

# Checks that the report in out has 672 early restarts, one for each hour, that blame this gauge.
expect_shortest_calm_each_hour() {
  count=$(grep -cF "The shortest calm was in $1" out) || true
  [ "$count" = 672 ] || { echo "expected 672 shortest calms in $1, but got $count"; exit 1; }
}

limits='--slow 40 --stop 55 --calm 30 --react 60s --wait 5m'

example=$(dirname "$0")/../example
example_limits="$limits --interval 1m"

# The example in README.md.
expect_exit 1 "$PROGRAM" "$example/wind.csv" "$example/log.csv" $example_limits
diff "$example/report.txt" out

expect_exit 2 "$PROGRAM" missing "$example/log.csv" $example_limits
expect_text err 'no such file or folder'

expect_exit 0 "$PROGRAM" --help
expect_text out usage

# A report that couldn't be written doesn't pass for one that was.
if [ -w /dev/full ]; then
  expect_exit 3 sh -c '"$@" > /dev/full' sh \
    "$PROGRAM" "$example/wind.csv" "$example/log.csv" $example_limits
fi

# The rest is four weeks at one reading a second. Each input is written once, under its own name.

# Runs an awk statement for each minute. It can use `minute`, and `start`, which is the time
# without its seconds.
each_minute() {
  awk 'BEGIN {
    for (day = 1; day <= 28; day++) for (hour = 0; hour < 24; hour++) {
      for (minute = 0; minute < 60; minute++) {
        start = sprintf("2027-02-%02d %02d:%02d", day, hour, minute)
        '"$1"'
      }
    }
  }'
}

# Prints a gauge's file. $1 is an awk expression for the speed, from `minute` and `second`, and
# -1 leaves the row out. $2, if it's given, is a fraction of a second to add to each time.
print_gauge() {
  echo time,speed
  each_minute 'for (second = 0; second < 60; second++) {
    speed = '"$1"'
    if (speed >= 0) printf "%s:%02d'"${2-}"',%s\n", start, second, speed
  }'
}

# Prints a log that's open throughout. $1 is an awk statement that prints a minute's entries.
print_log() {
  printf 'time,action\n2027-02-01 00:00:00,open\n'
  each_minute "$1"
  echo '2027-03-01 00:00:00,close'
}

# Runs the program on such files, and checks that it has findings.
replay() {
  expect_exit 1 "$PROGRAM" "$@" $limits --interval 1s
}

# Each hour has a minute of wind that's stopped for late, a restart that's early, and one dropped
# reading.
print_gauge '(minute == 50 && second == 0) ? -1 : (minute == 10 ? 60 : 12.5)' > top.csv
print_log '
  if (minute == 11) print start ":01,stop"
  if (minute == 15) print start ":59,restart"' > hourly_stops.csv
hourly_totals="\
Late slowdowns:    0
Missed slowdowns:  0
Late stops:        672
Missed stops:      0
Early restarts:    672
Early speed-ups:   0
Gaps in readings:  672"
replay top.csv hourly_stops.csv
echo "$hourly_totals" | expect_totals

# The same weeks with two more towers. One reads half a second later, and has a gust during each
# wait. The other is calm throughout, so a restart has up to four weeks of unbroken calm behind it.
print_gauge 'minute == 14 ? 45 : 20' .5 > mid.csv
print_gauge 5 > base.csv
replay base.csv hourly_stops.csv --gauge top.csv --gauge mid.csv
echo "$hourly_totals" | expect_totals
expect_shortest_calm_each_hour mid.csv

# With --stuck, the calm tower is one run of four weeks, and so serves no wait. The others' runs are
# under an hour.
replay base.csv hourly_stops.csv --gauge top.csv --gauge mid.csv --stuck 1h
expect_text out 'The gauge was stuck at 5 until 2027-02-28 23:59:59.'
expect_text out 'Gaps in readings:  673'
expect_shortest_calm_each_hour base.csv

# The four weeks as one spell, with a slowdown of one second in each minute.
print_gauge 50 > one_spell.csv
print_log 'print start ":30,slow\n" start ":31,restart"' > brief_slowdowns.csv
replay one_spell.csv brief_slowdowns.csv
expect_totals <<END
Late slowdowns:    0
Missed slowdowns:  0
Late stops:        0
Missed stops:      0
Early restarts:    0
Early speed-ups:   40,320
Gaps in readings:  0
END

# With --stuck, that gauge is stuck throughout, which adds a gap and hides no speed-up.
replay one_spell.csv brief_slowdowns.csv --stuck 10m
expect_text out 'Early speed-ups:   40,320'
expect_text out 'Gaps in readings:  1'

# A gale just before that spell is still remembered by an opening at its end.
{ printf 'time,speed\n2027-01-31 23:59:59,70\n'; tail -n +2 one_spell.csv; } > gale_then_spell.csv
printf 'time,action\n2027-02-28 23:59:30,open\n2027-03-01 00:00:00,close\n' > late_opening.csv
replay gale_then_spell.csv late_opening.csv
expect_text out 'EARLY RESTART  2027-02-28 23:59:30'
expect_text out '2027-01-31 23:59:59     70  (line 2)'
