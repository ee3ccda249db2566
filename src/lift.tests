import ./fixtures { at, log_text }

test "the log becomes the lift's changes of speed, without repeats" {
  log = parse(log_text("0:open 10:SLOW 20:stop 25:stop 30:slow 30:restart 40:stop 50:close"))
  expect log.changes.map(change => (change.at, change.mode)) == [
    (at(0), :stopped),
    (at(0), :full_speed),
    (at(10), :slowed),
    (at(20), :stopped),
    (at(30), :slowed),
    (at(30), :full_speed),
    (at(40), :stopped),
  ]
  expect log.stops() == [Stop { from: at(0), until: at(0) }, Stop { from: at(20), until: at(30) }]
  expect log.opened() == at(0) and log.closed == at(50)
}

test "a log that doesn't cover one whole day is refused" {
  expect parse(log_text("")) fails Invalid { line: 1, .. }
  expect parse(log_text("0:open")) fails Invalid { line: 2, .. }
  expect parse(log_text("0:slow 9:close")) fails Invalid { line: 2, .. }
  expect parse(log_text("0:open 9:stop")) fails Invalid { line: 3, .. }
  expect parse(log_text("0:open 5:{each("open", "close")} 9:close")) fails Invalid { line: 3, .. }
}

test "an unknown action or an entry out of order is refused" {
  expect parse(log_text("0:open 5:halt 9:close")) fails Invalid { line: 3, .. }
  expect parse(log_text("0:open 5:stop 7:stop 6:restart 9:close")) fails Invalid { line: 5, .. }
}

test "local times aren't mixed with times that have an offset" {
  expect parse(
    "time,action\n2027-01-05 09:00:00,open\n2027-01-05 16:00:00Z,close\n"
  ) fails Invalid { line: 3, .. }
}
