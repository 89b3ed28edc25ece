// Finds when to start each of a row of slots, when each may start only at certain angles of the
// stack, and some may stretch.
//
// An early slot may have to stretch for the sake of a much later one. So the search first works
// back from the end, to learn the angles from which all the rest can be fitted. Then it goes
// forward, and ends each slot at the first of those angles. Its work doesn't depend on how far a
// slot may stretch.
import ./machine { steps_per_turn }

// It starts between these two angles, and lasts between these two numbers of steps, ends included.
// The ranges of pauses that touch can add up to more than an Int holds.
pub data Slot { first_angle: Size, last_angle: Int, shortest: Size, longest: i128 }
  where last_angle < steps_per_turn

// A set of angles.
type Angles = [Bool; steps_per_turn]

// Returns the step at which each slot starts, and then the one at which the last ends.
pub fn earliest(slots: [Slot]) -> List<Size>? {
  workable = workable_angles(slots)
  if not workable[0][0] { return none }

  var times: List<Size> = [0]
  for at, slot in slots {
    end = first_step_at(workable[at + 1], times[at] + slot.shortest)
      else panic("the slot started at a workable angle")
    times.push(end)
  }

  times
}

// For slots that have no schedule, returns the first that can't fit along with all those before it.
pub fn first_to_fail(slots: [Slot]) -> Size {
  var reached = [false; steps_per_turn]
  reached[0] = true
  for at, slot in slots {
    reached = slot.ends_reached_from(reached)
    if not reached.has(true) { return at }
  }

  panic("they have no schedule")
}

// The angles at which the slot can end, if it has to start at one of these.
fn Slot.ends_reached_from(self, starts: Angles) -> Angles {
  // To gain a whole turn would only bring it back to the same angles.
  most_steps = Int(min(@longest, @shortest + steps_per_turn - 1))
  var ends = [false; steps_per_turn], marked_until = 0
  for angle in @first_angle..@last_angle + 1 {
    if not starts[angle] { continue }
    for end in max(marked_until, angle + @shortest)..angle + most_steps + 1 {
      ends[end % steps_per_turn] = true
    }

    marked_until = angle + most_steps + 1
  }

  ends
}

// For each slot, the angles at which it can start and leave a way to fit all that follow. After
// those come the angles at which the last can end, which are all of them.
fn workable_angles(slots: [Slot]) -> List<Angles> {
  var workable = List.filled(slots.size + 1, [true; steps_per_turn])
  for at in reverse 0..slots.size { workable[at] = slots[at].starts_leading_to(workable[at + 1]) }

  workable
}

// The angles at which the slot can start, if it has to end at one of these.
fn Slot.starts_leading_to(self, ends: Angles) -> Angles {
  var starts = [false; steps_per_turn]
  if @last_angle < @first_angle { return starts }

  var soonest_end = first_step_at(ends, @last_angle + 1 + @shortest) else return starts
  for angle in reverse @first_angle..@last_angle + 1 {
    if ends[(angle + @shortest) % steps_per_turn] { soonest_end = angle + @shortest }
    starts[angle] = soonest_end - angle <= @longest
  }

  starts
}

// The first step, from this one on, that's at one of the angles.
fn first_step_at(angles: Angles, from: Size) -> Size? {
  for step in from..from + steps_per_turn {
    if angles[step % steps_per_turn] { return step }
  }

  none
}
