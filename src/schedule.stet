// Finds when to start each of a row of slots, when each may start only at certain angles of the
// stack, and some may stretch.
//
// An early slot may have to stretch for the sake of a much later one. So the search first works
// back from the end, to learn the angles from which all the rest can be fitted. Then it goes
// forward, and ends each slot at the first of those angles. Its work doesn't depend on how far a
// slot may stretch.
import ./faithful { Timing }
import ./machine { steps_per_turn }

// It starts between these two angles, and lasts between these two numbers of steps, ends included.
// The ranges of pauses that touch can add up to more than an Int holds.
pub data Slot { first_angle: Size, last_angle: Int, shortest: Size, longest: i128 }
  where last_angle < steps_per_turn

// A set of angles.
type Angles = [Bool; steps_per_turn]

// Returns the step at which each slot starts, and then the one at which the last ends.
pub fn earliest(slots: [Slot]) -> List<Size>? {
  claim if result is some(times) { is_schedule(slots, as_timing(times)) }

  // If there's any schedule, one is found, and nothing in it comes later.
  claim every other: Timing {
    if is_schedule(slots, other) { result is some(times) and is_no_later(times, other) }
  }

  workable = workable_angles(slots)
  prove every other: Timing {
    if is_schedule(slots, other) { keeps_to(workable, other, 0) }
  } by {
    only_workable_angles_work(slots, workable, other, 0)
  }

  if not workable[0][0] { return none }

  var times: List<Size> = [0]
  for at, slot in slots {
    invariant times.size == at + 1 and times[0] == 0 and has_step(workable[at], times[at])
    invariant every done in 0..at { slots[done].allows(times[done], times[done + 1]) }

    // Every schedule keeps to workable angles, and none has this slot start sooner. So none can end
    // it before the first workable angle that this one can.
    invariant every other: Timing {
      if is_schedule(slots, other) { is_no_later(times, other) }
    }

    end = first_step_at(workable[at + 1], times[at] + slot.shortest)
      else panic("the slot started at a workable angle")
    proof soonest_end_is_allowed(slot, workable[at], workable[at + 1], times[at], end)
    times.push(end)
  }

  times
}

// For slots that have no schedule, returns the first that can't fit along with all those before it.
pub fn first_to_fail(slots: [Slot]) -> Size {
  var reached = [false; steps_per_turn]
  reached[0] = true
  for at, slot in slots {
    reached = slot.ends_reached_from(reached)
    if not reached.has(true) { return at }
  }

  panic("they have no schedule")
}

// The angles at which the slot can end, if it has to start at one of these.
fn Slot.ends_reached_from(self, starts: Angles) -> Angles {
  // To gain a whole turn would only bring it back to the same angles.
  most_steps = Int(min(@longest, @shortest + steps_per_turn - 1))
  var ends = [false; steps_per_turn], marked_until = 0
  for angle in @first_angle..@last_angle + 1 {
    if not starts[angle] { continue }
    for end in max(marked_until, angle + @shortest)..angle + most_steps + 1 {
      ends[end % steps_per_turn] = true
    }

    marked_until = angle + most_steps + 1
  }

  ends
}

// For each slot, the angles at which it can start and leave a way to fit all that follow. After
// those come the angles at which the last can end, which are all of them.
fn workable_angles(slots: [Slot]) -> List<Angles> {
  claim are_workable(slots, result)

  var workable = List.filled(slots.size + 1, [true; steps_per_turn])
  for at in reverse 0..slots.size { workable[at] = slots[at].starts_leading_to(workable[at + 1]) }

  workable
}

// The angles at which the slot can start, if it has to end at one of these.
fn Slot.starts_leading_to(self, ends: Angles) -> Angles {
  claim @leads(result, ends)

  var starts = [false; steps_per_turn]
  if @last_angle < @first_angle { return starts }

  var soonest_end = first_step_at(ends, @last_angle + 1 + @shortest) else return starts
  for angle in reverse @first_angle..@last_angle + 1 {
    invariant is_first_at(ends, angle + @shortest, soonest_end)

    if ends[(angle + @shortest) % steps_per_turn] { soonest_end = angle + @shortest }
    starts[angle] = soonest_end - angle <= @longest
  }

  starts
}

// The first step, from this one on, that's at one of the angles.
fn first_step_at(angles: Angles, from: Size) -> Size? {
  claim if result is some(step) { is_first_at(angles, from, step) }
  claim if result is none {
    every angle in 0..360 { not angles[angle] }
  }

  for step in from..from + steps_per_turn {
    if angles[step % steps_per_turn] { return step }
  }

  prove every angle in 0..360 { not angles[angle] } by {
    prove not has_step(angles, from + (angle - from).floor_mod(360))
  }

  none
}

// The rest is for claims.

pub spec fn Slot.allows(self, start: Int, end: Int) -> Bool {
  start >= 0 and @first_angle <= start % 360 <= @last_angle and @shortest <= end - start <= @longest
}

pub spec fn is_schedule(slots: [Slot], times: Timing) -> Bool {
  times.steps.size == slots.size + 1
    and times.step(0) == 0
    and every at, slot in slots { slot.allows(times.step(at), times.step(at + 1)) }
}

pub spec fn as_timing(times: [Size]) -> Timing { Timing { steps: times.map(time => Int(time)) } }

pub spec fn is_no_later(times: [Size], other: Timing) -> Bool {
  every at, time in times { time <= other.step(at) }
}

spec fn has_step(angles: Angles, step: Int) -> Bool { step >= 0 and angles[step % 360] }

spec fn is_first_at(angles: Angles, from: Int, step: Int) -> Bool {
  from <= step
    and has_step(angles, step)
    and every earlier in from..step { not has_step(angles, earlier) }
}

spec fn Slot.can_reach(self, ends: Angles, start: Int) -> Bool {
  @first_angle <= start <= @last_angle
    and any end in start + @shortest..=start + @longest { has_step(ends, end) }
}

// From just these starting angles, the slot can end at one of those.
spec fn Slot.leads(self, starts: Angles, ends: Angles) -> Bool {
  every angle in 0..360 { starts[angle] == @can_reach(ends, angle) }
}

spec fn are_workable(slots: [Slot], workable: [Angles]) -> Bool {
  workable.size == slots.size + 1
    and (every angle in 0..360 { workable[slots.size][angle] })
    and every at, slot in slots { slot.leads(workable[at], workable[at + 1]) }
}

spec fn keeps_to(workable: [Angles], times: Timing, from: Size) -> Bool {
  every at in from..workable.size { has_step(workable[at], times.step(at)) }
}

proof fn only_workable_angles_work(slots: [Slot], workable: [Angles], times: Timing, from: Size) {
  require are_workable(slots, workable), is_schedule(slots, times), from <= slots.size
  claim keeps_to(workable, times, from)
  decreases slots.size - from

  if from < slots.size {
    only_workable_angles_work(slots, workable, times, from + 1)
    prove has_step(workable[from + 1], times.step(from + 1) - times.step(from) / 360 * 360)
  }
}

proof fn soonest_end_is_allowed(slot: Slot, starts: Angles, ends: Angles, start: Int, end: Int) {
  require slot.leads(starts, ends), has_step(starts, start)
  require is_first_at(ends, start + slot.shortest, end)
  claim slot.allows(start, end)

  angle = start % 360
  prove every other in angle + slot.shortest..=angle + slot.longest {
    if has_step(ends, other) { end - start <= other - angle }
  } by {
    prove has_step(ends, other + start - angle)
  }
}
