#!/bin/sh
# Tests the output and exit codes of the built program, $PROGRAM. It runs in an empty folder.
set -eu

# Runs a command, saves what it prints in the files out and err, and checks its exit code.
expect_exit() {
  expected_code=$1
  shift
  code=0
  "$@" > out 2> err || code=$?
  if [ "$code" != "$expected_code" ]; then
    echo "$*: expected exit code $expected_code, but got $code: $(cat err)"
    exit 1
  fi
}

expect_text() {
  grep -qF -- "$2" "$1" || { echo "expected '$2' in $1, but got: $(cat "$1")"; exit 1; }
}

example=$(dirname "$0")/../example
limits='--slow 40 --stop 55 --calm 30 --react 60s --interval 1m --wait 5m'

# The example in README.md.
expect_exit 1 "$PROGRAM" "$example/wind.csv" "$example/log.csv" $limits
diff "$example/report.txt" out

expect_exit 2 "$PROGRAM" missing "$example/log.csv" $limits
expect_text err 'no such file or folder'

expect_exit 0 "$PROGRAM" --help
expect_text out usage

# A report that couldn't be written doesn't pass for one that was.
if [ -w /dev/full ]; then
  expect_exit 3 sh -c '"$@" > /dev/full' sh "$PROGRAM" "$example/wind.csv" "$example/log.csv" $limits
fi

# Four weeks at one reading a second. Each hour has a minute of wind that's stopped for late, a
# restart that's early, and one dropped reading.
awk 'BEGIN {
  print "time,speed" > "wind.csv"
  print "time,action\n2027-02-01 00:00:00,open" > "log.csv"
  for (day = 1; day <= 28; day++) for (hour = 0; hour < 24; hour++) {
    start = sprintf("2027-02-%02d %02d", day, hour)
    for (minute = 0; minute < 60; minute++) for (second = 0; second < 60; second++) {
      if (minute == 50 && second == 0) continue
      printf "%s:%02d:%02d,%s\n", start, minute, second, (minute == 10 ? 60 : 12.5) > "wind.csv"
    }
    print start ":11:01,stop\n" start ":15:59,restart" > "log.csv"
  }
  print "2027-03-01 00:00:00,close" > "log.csv"
}'
expect_exit 1 "$PROGRAM" wind.csv log.csv \
  --slow 40 --stop 55 --calm 30 --react 60s --interval 1s --wait 5m
tail -n 7 out > totals
diff - totals <<END
Late slowdowns:    0
Missed slowdowns:  0
Late stops:        672
Missed stops:      0
Early restarts:    672
Early speed-ups:   0
Gaps in readings:  672
END

# The same weeks with two towers. One reads half a second later, and has a gust during each wait. The
# other is calm throughout, so each restart has up to four weeks of unbroken calm behind it.
awk 'BEGIN {
  print "time,speed" > "mid.csv"
  print "time,speed" > "base.csv"
  for (day = 1; day <= 28; day++) for (hour = 0; hour < 24; hour++) {
    for (minute = 0; minute < 60; minute++) {
      start = sprintf("2027-02-%02d %02d:%02d", day, hour, minute)
      for (second = 0; second < 60; second++) {
        printf "%s:%02d.5,%s\n", start, second, (minute == 14 ? 45 : 20) > "mid.csv"
        printf "%s:%02d,5\n", start, second > "base.csv"
      }
    }
  }
}'
expect_exit 1 "$PROGRAM" base.csv log.csv --gauge wind.csv --gauge mid.csv \
  --slow 40 --stop 55 --calm 30 --react 60s --interval 1s --wait 5m
tail -n 7 out | diff totals -
[ "$(grep -c 'The shortest calm was in mid.csv' out)" = 672 ]

# With --stuck, the calm tower is one run of four weeks, and so serves no wait. The others' runs are
# under an hour.
expect_exit 1 "$PROGRAM" base.csv log.csv --gauge wind.csv --gauge mid.csv \
  --slow 40 --stop 55 --calm 30 --react 60s --interval 1s --wait 5m --stuck 1h
expect_text out 'The gauge was stuck at 5 until 2027-02-28 23:59:59.'
expect_text out 'Gaps in readings:  673'
[ "$(grep -c 'The shortest calm was in base.csv' out)" = 672 ]

# The same four weeks as one spell, with a slowdown of one second in each minute.
awk 'BEGIN {
  print "time,speed" > "wind.csv"
  print "time,action\n2027-02-01 00:00:00,open" > "log.csv"
  for (day = 1; day <= 28; day++) for (hour = 0; hour < 24; hour++) {
    for (minute = 0; minute < 60; minute++) {
      start = sprintf("2027-02-%02d %02d:%02d", day, hour, minute)
      for (second = 0; second < 60; second++) printf "%s:%02d,50\n", start, second > "wind.csv"
      print start ":30,slow\n" start ":31,restart" > "log.csv"
    }
  }
  print "2027-03-01 00:00:00,close" > "log.csv"
}'
expect_exit 1 "$PROGRAM" wind.csv log.csv \
  --slow 40 --stop 55 --calm 30 --react 60s --interval 1s --wait 5m
tail -n 7 out > totals
diff - totals <<END
Late slowdowns:    0
Missed slowdowns:  0
Late stops:        0
Missed stops:      0
Early restarts:    0
Early speed-ups:   40,320
Gaps in readings:  0
END

# With --stuck, that gauge is stuck throughout, which adds a gap and hides no speed-up.
expect_exit 1 "$PROGRAM" wind.csv log.csv \
  --slow 40 --stop 55 --calm 30 --react 60s --interval 1s --wait 5m --stuck 10m
expect_text out 'Early speed-ups:   40,320'
expect_text out 'Gaps in readings:  1'

# A gale just before those weeks is still remembered by an opening at their end.
{ printf 'time,speed\n2027-01-31 23:59:59,70\n'; tail -n +2 wind.csv; } > gale.csv
printf 'time,action\n2027-02-28 23:59:30,open\n2027-03-01 00:00:00,close\n' > log.csv
expect_exit 1 "$PROGRAM" gale.csv log.csv \
  --slow 40 --stop 55 --calm 30 --react 60s --interval 1s --wait 5m
expect_text out 'EARLY RESTART  2027-02-28 23:59:30'
expect_text out '2027-01-31 23:59:59     70  (line 2)'
