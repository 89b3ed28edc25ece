import random

fn rigid(steps: Size, first_angle: Size, last_angle: Int) -> Slot {
  Slot { first_angle, last_angle, shortest: steps, longest: steps }
}

fn elastic(shortest: Size, longest: i128) -> Slot {
  Slot { first_angle: 0, last_angle: 359, shortest, longest }
}

test "nothing stretches unless it has to" {
  expect earliest([]) == [0]
  expect earliest([rigid(100, 0, 250), elastic(10, 900), rigid(100, 0, 250)]) == [0, 100, 110, 210]
}

test "a slot stretches into the next turn, however much further it could" {
  longest = each(i128(160), 161, 1000, i128.max_value())
  expect earliest([rigid(200, 0, 150), elastic(10, longest), rigid(200, 0, 150)])
    == [0, 200, 360, 560]
}

test "an early slot stretches for a much later one, by no more than the others can't" {
  call = rigid(50, 0, 300)
  expect earliest([call, elastic(10, 200), call, elastic(10, 30), call, rigid(9, 300, 310)])
    == [0, 50, 170, 220, 250, 300, 309]
}

test "the first slot that can't fit is found, though a later one can't either" {
  slots = [rigid(200, 0, 150), elastic(10, 159), rigid(200, 0, 150), rigid(400, 0, -50)]
  expect earliest(slots) is none and first_to_fail(slots) == 2
  expect earliest(slots[3..]) is none and first_to_fail(slots[3..]) == 0
}

// Tries every length of every slot.
fn all_schedules(slots: [Slot]) -> List<List<Size>> {
  var found: List<List<Size>> = [[0]]
  for at, slot in slots {
    found = found
      .filter(times => slot.first_angle <= times[at] % 360 <= slot.last_angle)
      .flat_map(
        times => List.filled_by(
          Int(slot.longest) - slot.shortest + 1,
          gain => times + [times[at] + slot.shortest + gain],
        )
      )
  }

  found
}

// Each slot may start only near the angles that it could come to, so about half have no schedule.
fn tight_slots(seed: Int) -> List<Slot> {
  var dice = random.new(seed), slots = List<Slot>(), step = 0
  for _ in 0..dice.below(7) {
    (shortest, spare) = (dice.below(400), dice.below(5))
    slots.push(Slot {
      first_angle: max(0, step % 360 - dice.below(6) + min(1, step)),
      last_angle: min(359, step % 360 + dice.below(6) - min(1, step)),
      shortest,
      longest: shortest + spare,
    })

    step += shortest + dice.below(spare + 1)
  }

  slots
}

test "the search for a schedule agrees with trying every length" (seed: Int) {
  slots = tight_slots(seed)
  schedules = all_schedules(slots)
  if earliest(slots) is some(times) {
    expect schedules.has(times)
    for other in schedules {
      for at, time in times { expect time <= other[at] }
    }
  } else {
    failed = first_to_fail(slots)
    expect all_schedules(slots[..failed + 1]).is_empty()
    expect not all_schedules(slots[..failed]).is_empty()
  }
}

test "the tight slots often have a schedule, and often don't" {
  expect 40 <= List.filled_by(200, tight_slots).count(slots => earliest(slots) is none) <= 160
}
