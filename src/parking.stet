// Fits a song to a box that changes tracks in the last degrees of every turn.
part of score

// For the last `shift` steps of every turn, the piston waits at this height.
pub data Park { height: Height, shift: ShiftSteps }

// Stretches pauses to make room for the changes, and only then counts the tracks.
fn arrange_around_changes(written: Song, timeline: Timeline) -> Score {
  proved require is_playable_timeline_of(timeline, written)
  claim if succeeds {
    is_score_of(result, written)
      and (result.park is some(park) and is_park_of(park, timeline))
      and faithful.is_earliest(result.timing, timeline.gestures, timeline.box)
      and result.steps() <= 360 * timeline.box.tracks
  }

  park = Park { height: timeline.start_height(), shift: timeline.box.shift_steps }
  times = fit_changes(written, timeline, park)
  refuse_if_out_of_turns(written, timeline, times)
  assemble(written, timeline, times, park)
}

// A sound lies between two changes. A chirp also leaves the piston time to come from park, and to
// get back. That holds even with other chirps between, since it can't go faster by way of them.
fn slot_of(entries: [Entry], at: Size, park: Park, lever: Follower) -> Slot {
  proved require sounds_are_rigid(entries)
  proved require every other in 0..entries.size { is_playable(entries, other, lever) }
  claim is_slot_of(result, entries, at, park, lever)

  (before, entry, after) = (demand_at(entries, at - 1), entries[at], demand_at(entries, at + 1))
  var slot = Slot {
    first_angle: 0,
    last_angle: steps_per_turn - 1,
    shortest: max(entry.shortest(), steps_needed(before, entry.demand, after, lever)),
    longest: entry.longest(),
  }

  :sweep(sung) = entry.demand else return slot
  if before is :silence {
    slot.first_angle = lever.steps_needed(park.height, sung.from)
  }

  slot.last_angle = steps_per_turn - park.shift - slot.shortest
  if after is :silence {
    slot.last_angle -= lever.steps_needed(sung.height_after(sung.legs), park.height)
  }

  slot
}

// Returns the step at which each entry starts, and then the one at which the song ends.
fn fit_changes(written: Song, timeline: Timeline, park: Park) -> List<Size> {
  proved require is_all_playable(timeline) and is_park_of(park, timeline)
  claim if succeeds {
    entries_fit(timeline.entries, result, park, timeline.box.follower)
      and faithful.is_earliest(timing_of(timeline, result), timeline.gestures, timeline.box)
  }

  // If any lengths leave room for the changes, the song isn't refused here.
  claim every other: Timing {
    if leaves_room(other, timeline.gestures, timeline.box) { succeeds }
  }

  (entries, lever) = (timeline.entries, timeline.box.follower)
  proof entries_are_in_order(timeline)
  slots = List.filled_by(entries.size, at => slot_of(entries, at, park, lever))
  prove every other: Timing {
    if leaves_room(other, timeline.gestures, timeline.box) {
      schedule.is_schedule(slots, entry_timing(timeline, other))
    }
  } by {
    room_makes_a_schedule(timeline, park, slots, other)
  }

  if schedule.earliest(slots) is some(times) {
    proof earliest_schedule_is_earliest(timeline, park, times)
    return times
  }

  fail Impossible { misfits: [chirp_in_the_way(written, entries, slots)] }
}

fn chirp_in_the_way(written: Song, entries: [Entry], slots: [Slot]) -> Misfit {
  var first = schedule.first_to_fail(slots), last = first
  while demand_at(entries, first - 1) is not :silence { first -= 1 }
  while demand_at(entries, last + 1) is not :silence { last += 1 }

  start = (schedule.earliest(slots[..first]) else panic("all before it fit"))[first]
  end = start + entries[last].end.step - entries[first].start.step
  angle = start % steps_per_turn
  change_end = start - angle + if angle < slots[first].first_angle { 0 } else { steps_per_turn }

  (box, phrase) = (written.machine, written.phrases[entries[first].phrase])
  change = change_end - box.shift_steps
  reason = Reason.no_room(start * box.step_ms, end * box.step_ms, change * box.step_ms)
  misfit_of(phrase, reason)
}

// It names each phrase that ends after the box's last turn.
fn refuse_if_out_of_turns(written: Song, timeline: Timeline, times: [Size]) {
  claim if succeeds {
    every passage in timeline.passages {
      stretched_step(passage.end, timeline.entries, times) <= 360 * timeline.box.tracks
    }
  }

  (entries, tracks) = (timeline.entries, timeline.box.tracks)
  reason = Reason.out_of_tracks(times[entries.size].ceil_div(steps_per_turn), tracks)
  var misfits = List<Misfit>()
  for at, passage in timeline.passages {
    if passage.end.stretched(entries, times) > tracks * steps_per_turn {
      misfits.push(misfit_of(written.phrases[at], reason))
    }
  }

  misfit.refuse_if_any(misfits)
}

// The rest is for claims.

pub spec fn first_height(cues: [Cue]) -> Int {
  (path_at(cues, 0) else path_at(cues, 1))?.from else 0
}

pub spec fn is_clear(cues: [Cue], at: Int, park: Park, lever: Follower) -> Bool {
  cue = cues.get(at) else return true
  (before, path, after) = (path_at(cues, at - 1), path_at(cues, at), path_at(cues, at + 1))
  faithful.is_clear(before, path, after, cue.start, cue.end, park.height, park.shift, lever)
}

// An entry may be played between these two steps.
spec fn entry_fits(
  entries: [Entry],
  at: Int,
  start: Int,
  end: Int,
  park: Park?,
  lever: Follower,
) -> Bool {
  entry = entries.get(at) else return false
  (before, path, after) =
    (entry_path(entries, at - 1), entry_path(entries, at), entry_path(entries, at + 1))
  entry.end.step - entry.start.step <= end - start <= most_steps(entry)
    and end - start >= entry_needs(entries, at, lever)
    and if park is some(parked) {
      faithful.is_clear(before, path, after, start, end, parked.height, parked.shift, lever)
    }
}

spec fn entries_fit(entries: [Entry], times: [Size], park: Park?, lever: Follower) -> Bool {
  times.size == entries.size + 1 and times[0] == 0 and every at in 0..entries.size {
    entry_fits(entries, at, times[at], times[at + 1], park, lever)
  }
}

spec fn sounds_are_rigid(entries: [Entry]) -> Bool {
  every entry in entries {
    entry.demand is :silence or entry.end.spare == entry.start.spare
  }
}

spec fn is_slot_of(slot: Slot, entries: [Entry], at: Int, park: Park, lever: Follower) -> Bool {
  every times: Timing {
    (start, end) = (times.step(at), times.step(at + 1))
    slot.allows(start, end) == (start >= 0 and entry_fits(entries, at, start, end, park, lever))
  }
}

spec fn is_park_of(park: Park, timeline: Timeline) -> Bool {
  park.height == faithful.park_height(timeline.gestures) and park.shift == timeline.box.shift_steps
}
