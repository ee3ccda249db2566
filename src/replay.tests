import ./fixtures { at, day, seconds_at, usual }

fn outline(readings: Str, entries: Str, policy: Policy = usual) -> List<Text> {
  today = day(readings, entries, policy)
  today.findings().map(finding => {
    kind = match finding {
      :lapse(lapse) => "{lapse.demand.name}"
      :early_restart(_) => "restart"
      :early_speed_up(_) => "speed-up"
      :gap(_) => "gap"
    }

    "{kind} {seconds_at(today.time_of(finding))}"
  })
}

test "findings come in order of time" {
  expect outline("0:5 20:45 30:60 40:5 60:5", "0:open 55:stop 58:restart 60:close")
    == ["gap 0", "slow 20", "stop 30", "gap 40", "restart 58"]
}

test "wind that jumps straight to the stop speed is one finding" {
  expect outline("0:5 10:60 20:5 30:60 40:5", "0:open 40:close") == ["stop 10"]
}

test "a missed stop doesn't hide a slowdown that was called for after it" {
  expect outline("0:5 10:60 20:45 30:45 40:5 50:5", "0:open 50:close") == ["slow 10", "stop 10"]
}

test "an early speed-up replaces no other finding, and comes last among those of its time" {
  expect outline("0:5 10:60 20:45 30:45 40:45", "0:open 15:stop 40:restart 60:close")
    == ["gap 40", "restart 40", "speed-up 40"]
}

test "a log that opens earlier has an earlier spell, even if it stops at once" {
  readings = "-30:45 -20:45 -10:45 0:45 10:45 20:45 30:45"
  expect outline(readings, "0:open 20:slow 30:close") == []
  expect outline(readings, "-30:open -30:stop 0:restart 20:slow 30:close") == ["speed-up 0"]
}

test "each gauge has its own gaps, and those with the same time come in the gauges' order" {
  today = day("0:5 10:5 20:5 40:5 | 0:5 10:5 20:5 30:5 40:5 | 20:5", "0:open 40:close")
  expect today.findings() == [
    :gap(GaugeGap { gauge: 2, span: Gap { from: at(0), until: at(20) } }),
    :gap(GaugeGap { gauge: 0, span: Gap { from: at(20), until: at(40) } }),
    :gap(GaugeGap { gauge: 2, span: Gap { from: at(20), until: at(40) } }),
  ]
}

test "wind that was last read at the opening makes an early speed-up, and no missed slowdown" {
  policy = Policy { ..usual, react: 60s, interval: 10m }
  expect outline("-1200:50 -600:50 0:50 600:10", "0:open 900:close", policy) == ["speed-up 0"]
}

test "an early speed-up at the opening doesn't replace a slowdown that was called for later" {
  expect outline("-5:45 5:45 15:45 25:45", "0:open 30:close") == ["speed-up 0", "slow 5"]
}
