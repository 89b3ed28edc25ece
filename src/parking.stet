// Fits a song to a box that changes tracks in the last degrees of every turn.
part of score

// For the last `shift` steps of every turn, the piston waits at this height.
pub data Park { height: Height, shift: ShiftSteps }

// A song starts with a sound, or else with the silence before one.
fn park_for(cues: [Cue], box: Machine) -> Park? {
  if box.changes is :free { return none }
  first_sound = cues.get(0)?.stroke else cues.get(1)?.stroke
  Park { height: first_sound?.from else 0, shift: box.shift_steps }
}

// A sound lies between two changes. A chirp also leaves the piston time to come from park, and to
// get back. That holds even with other chirps between, since it can't go faster by way of them.
fn slot_of(cues: [Cue], at: Size, park: Park, lever: Follower) -> Slot {
  steps = cues[at].end - cues[at].start
  var slot = Slot {
    first_angle: 0,
    last_angle: steps_per_turn - 1,
    shortest: steps,
    longest: steps,
  }

  sung = cues[at].stroke else return slot

  if cues.get(at - 1)?.stroke is none {
    slot.first_angle = lever.steps_needed(park.height, sung.from)
  }

  slot.last_angle = steps_per_turn - park.shift - steps
  if cues.get(at + 1)?.stroke is none {
    slot.last_angle -= lever.steps_needed(sung.height_after(sung.legs), park.height)
  }

  slot
}

// Returns the step at which each cue starts, and then the one at which the song ends.
fn fit_changes(cues: [Cue], places: [Place], park: Park, box: Machine) -> List<Size> {
  slots = List.filled_by(cues.size, at => slot_of(cues, at, park, box.follower))
  if schedule.earliest(slots) is some(times) { return times }
  fail Impossible { misfits: [chirp_in_the_way(cues, slots, places, box)] }
}

fn chirp_in_the_way(cues: [Cue], slots: [Slot], places: [Place], box: Machine) -> Misfit {
  var first = schedule.first_to_fail(slots), last = first
  while cues.get(first - 1)?.stroke is not none { first -= 1 }
  while cues.get(last + 1)?.stroke is not none { last += 1 }

  start = (schedule.earliest(slots[..first]) else panic("all before it fit"))[first]
  end = start + cues[last].end - cues[first].start
  angle = start % steps_per_turn
  change_end = start - angle + if angle < slots[first].first_angle { 0 } else { steps_per_turn }
  place = places.first_where(one => one.end > cues[first].start) else panic("a phrase has it")
  place.misfit(
    :no_room(start * box.step_ms, end * box.step_ms, (change_end - box.shift_steps) * box.step_ms)
  )
}

fn refuse_if_out_of_turns(places: [Place], steps: Size, box: Machine) {
  reason = Reason.out_of_tracks(steps.ceil_div(steps_per_turn), box.tracks)
  left_over = places.filter(place => place.end > box.tracks * steps_per_turn)
  misfit.refuse_if_any(left_over.map(place => place.misfit(reason)))
}
