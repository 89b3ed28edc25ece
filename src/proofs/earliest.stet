// Why the earliest times for whole sounds and silences give the earliest time for every gesture.
part of score

// The steps at which a timing of the gestures starts each entry.
spec fn entry_timing(timeline: Timeline, timing: Timing) -> Timing {
  Timing { steps: timeline.firsts.map(first => timing.step(first)) }
}

// Between two marks, a timing gains no more than the pauses there may.
proof fn gains_within_spare(timeline: Timeline, timing: Timing, from: Int, to: Int) {
  marks = timeline.marks

  require is_timing_of(timing, timeline.gestures, timeline.box),
    0 <= from <= to <= timeline.gestures.size

  claim 0
    <= timing.step(to) - timing.step(from) - (marks[to].step - marks[from].step)
    <= marks[to].spare - marks[from].spare

  decreases to

  if from < to { gains_within_spare(timeline, timing, from, to - 1) }
}

// An entry has the same sound and the same neighbors as its gestures.
proof fn has_paths_of_gestures(timeline: Timeline, at: Int) {
  (entries, gestures, firsts) = (timeline.entries, timeline.gestures, timeline.firsts)

  require is_all_playable(timeline), 0 <= at < entries.size

  claim timeline.has_entry(at)
  claim entry_path(entries, at - 1) == faithful.gesture_path(gestures, firsts[at] - 1)
  claim entry_path(entries, at) == faithful.gesture_path(gestures, firsts[at])
  claim entry_path(entries, at + 1) == faithful.gesture_path(gestures, firsts[at + 1])
  claim if entries[at].sound is :pause { faithful.is_silence(gestures, firsts[at], firsts[at + 1]) }
}

proof fn room_fits_entry(timeline: Timeline, park: Park, timing: Timing, at: Int) {
  (entries, gestures, box) = (timeline.entries, timeline.gestures, timeline.box)

  require is_all_playable(timeline), is_park_of(park, timeline), 0 <= at < entries.size
  require leaves_room(timing, gestures, box)

  (from, to) = (timeline.firsts[at], timeline.firsts[at + 1])
  claim timing.step(from) >= 0
    and entry_fits(entries, at, timing.step(from), timing.step(to), park, box.follower)

  has_paths_of_gestures(timeline, at)
  gains_within_spare(timeline, timing, 0, from)
  gains_within_spare(timeline, timing, from, to)
}

proof fn room_makes_a_schedule(timeline: Timeline, park: Park, slots: [Slot], timing: Timing) {
  require is_all_playable(timeline), is_park_of(park, timeline), slots.size == timeline.entries.size
  require every at, slot in slots {
    is_slot_of(slot, timeline.entries, at, park, timeline.box.follower)
  }

  require leaves_room(timing, timeline.gestures, timeline.box)
  claim schedule.is_schedule(slots, entry_timing(timeline, timing))

  times = entry_timing(timeline, timing)
  prove every at, slot in slots { slot.allows(times.step(at), times.step(at + 1)) } by {
    room_fits_entry(timeline, park, timing, at)
  }
}

proof fn gesture_is_no_later(timeline: Timeline, times: [Size], other: Timing, at: Int) {
  require is_stretching(timeline.entries, times), 0 <= at <= timeline.gestures.size
  require is_timing_of(other, timeline.gestures, timeline.box)
  require schedule.is_no_later(times, entry_timing(timeline, other))
  claim timing_of(timeline, times).step(at) <= other.step(at)

  if at > 0 {
    entry = timeline.marks[at].entries - 1
    gains_within_spare(timeline, other, timeline.firsts[entry], at)
    gains_within_spare(timeline, other, at, timeline.firsts[entry + 1])
  }
}

// The gesture's entry is played from the start of its first gesture to the end of its last.
proof fn gesture_leaves_room(timeline: Timeline, park: Park, times: [Size], at: Int) {
  (gestures, box, timing) = (timeline.gestures, timeline.box, timing_of(timeline, times))

  require is_all_playable(timeline), is_park_of(park, timeline), 0 <= at < gestures.size
  require entries_fit(timeline.entries, times, park, box.follower),
    is_stretching(timeline.entries, times)

  claim faithful.is_out_of_the_way(timing, gestures, at, box)
  claim every to: Int {
    if faithful.is_silence(gestures, at, to) {
      faithful.has_time_to_leap(timing, gestures, at, to, box.follower)
    }
  }

  entry = timeline.marks[at + 1].entries - 1
  prove is_in_its_entry(timeline.firsts, entry + 1, at)
  has_paths_of_gestures(timeline, entry)

  // The gestures' timing agrees with the times at both ends of the entry.
  starts_with_entry(timeline, times, entry)
  starts_with_entry(timeline, times, entry + 1)
  prove entry_fits(timeline.entries, entry, times[entry], times[entry + 1], park, box.follower)
  prove gestures[at].sound == timeline.entries[entry].sound

  // A silence that starts with this gesture is just its entry.
  prove every to: Int {
    if faithful.is_silence(gestures, at, to) {
      at == timeline.firsts[entry] and to == timeline.firsts[entry + 1]
    }
  }
}

proof fn earliest_schedule_is_earliest(timeline: Timeline, park: Park, times: [Size]) {
  (gestures, box, timing) = (timeline.gestures, timeline.box, timing_of(timeline, times))

  require is_all_playable(timeline), is_park_of(park, timeline)
  require entries_fit(timeline.entries, times, park, box.follower)
  require every other: Timing {
    if leaves_room(other, gestures, box) {
      schedule.is_no_later(times, entry_timing(timeline, other))
    }
  }

  claim faithful.is_earliest(timing, gestures, box)

  times_every_gesture(timeline, times)
  prove every at in 0..gestures.size { faithful.is_out_of_the_way(timing, gestures, at, box) } by {
    gesture_leaves_room(timeline, park, times, at)
  }

  prove every from: Int, to: Int {
    if faithful.is_silence(gestures, from, to) {
      faithful.has_time_to_leap(timing, gestures, from, to, box.follower)
    }
  } by {
    gesture_leaves_room(timeline, park, times, from)
  }

  prove every other: Timing {
    if leaves_room(other, gestures, box) { timing.is_no_later(other) }
  } by {
    prove every at, step in timing.steps { step <= other.step(at) } by {
      gesture_is_no_later(timeline, times, other, at)
    }
  }
}
