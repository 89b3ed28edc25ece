test "full bellows are still" {
  var bellows = Bellows(16)
  for _ in 0..1000 { bellows.pump(fraction.one, 0) }
  expect bellows == Bellows(16) and bellows.pressure() == fraction.one
}

test "an open valve lets out 24 ml a second at full pressure, and a shut one none" {
  var bellows = Bellows(16)
  expect bellows.blow(0) and bellows.sung_nl == 0
  expect bellows.blow(fraction.one) and bellows.sung_nl == 24_000
}

// Empties the bellows, and returns the time and the breaths that they take to come to rest again.
fn refill(torque: Fraction) -> (Int, Int) {
  var bellows = Bellows(16), ms = 0, breaths = 0
  while bellows.blow(fraction.one) {}
  while bellows.feeder != :latched or bellows.air_nl < bellows.capacity_nl {
    bellows.pump(torque, 0)
    ms += 1
    if bellows.breath() == 0 { breaths += 1 }
  }

  (ms, breaths)
}

test "a weaker spring takes the same breaths more slowly" {
  (fresh_ms, fresh_breaths) = refill(fraction.one)
  (tired_ms, tired_breaths) = refill(fraction.percent(70))
  expect fresh_breaths == 4 and tired_breaths == 4
  expect fresh_ms < 900 and tired_ms > 1280
}

test "a short stroke waits for the valve to shut, and is finished even if it opens again" {
  var bellows = Bellows(16)
  expect bellows.blow(fraction.one) and bellows.blow(fraction.one)
  bellows.pump(fraction.one, 1)
  expect bellows.feeder == :latched

  bellows.pump(fraction.one, 0)
  expect bellows.feeder == :squeezing(bellows.sung_nl)

  for _ in 0..2 { bellows.pump(fraction.one, fraction.one) }
  expect bellows.fullness() == fraction.one and bellows.breath() == 0
}
