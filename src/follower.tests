const brass = Follower { climb: 15, fall: 40 }

expect brass.steps_needed(7, 7) == 0
expect brass.steps_needed(0, 30) == 2 and brass.steps_needed(0, 31) == 3
expect brass.steps_needed(80, 0) == 2 and brass.steps_needed(81, 0) == 3

test "ramps are even, and join end to end" {
  var profile = Profile(brass, 10)
  profile.ramp_to(40, 3)
  profile.ramp_to(40, 1)
  profile.ramp_to(0, 2)
  expect profile.heights == [10, 20, 30, 40, 40, 20, 0]
}
