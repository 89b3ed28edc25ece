// Finds what the box couldn't play, however the song's pauses stretched.
part of score

// It refuses whatever no stretching would let the box play.
fn lay_out(written: Song) -> Timeline {
  claim if succeeds {
    is_timeline_of(result, written)
      and result.passages.size == written.phrases.size
      and is_all_playable(result)
  }

  box = written.machine
  var timeline = place_gestures(written)
  placed_entries = timeline.entries.size
  timeline.look_ahead(written.phrases, timeline.passages.size)
  entries = timeline.entries

  var misfits = List<Misfit>()
  for at, entry in entries[..placed_entries] {
    invariant if misfits.is_empty() {
      every done in 0..at { is_playable(entries, done, box.follower) }
    }

    if misfits.last()?.line_number == entry.line_number { continue }
    if fault_in(entry, steps_needed(entries, at, box.follower), box) is some(reason) {
      phrase = written.phrases[entry.phrase].name
      misfits.push(Misfit { phrase, line_number: entry.line_number, reason })
    }
  }

  for phrase in written.phrases[timeline.passages.size..] {
    misfits.push(Misfit {
      phrase: phrase.name,
      line_number: phrase.line_number,
      reason: :past_largest_box,
    })
  }

  misfit.refuse_if_any(misfits)
  timeline
}

fn steps_needed(entries: [Entry], at: Size, lever: Follower) -> Int {
  claim result == entry_needs(entries, at, lever)

  (before, own, after) =
    (demand_at(entries, at - 1), entries[at].demand, demand_at(entries, at + 1))

  // The piston has the whole of a silence to get to the next sound.
  :sweep(sung) = own else return max(1, steps_to_leap(before, after, lever))

  there = lever.steps_needed(sung.from, sung.to)
  back = if sung.legs > 1 { lever.steps_needed(sung.to, sung.from) } else { 0 }
  slur = steps_to_leap(own, after, lever)

  // What was written keeps at least as many steps as the slur takes.
  travel = max(sung.legs * max(1, max(there, back)), slur) + slur
  max(2, travel)  // The valve needs one step to open and another to shut.
}

// A sound that's out of range has no height to leap to or from, so its neighbors aren't blamed.
fn steps_to_leap(from: Demand, to: Demand, lever: Follower) -> Size {
  if from is :sweep(first) and to is :sweep(second) { first.slur_steps(second, lever) } else { 0 }
}

fn fault_in(entry: Entry, steps_needed: Int, box: Machine) -> Reason? {
  if entry.demand is :out_of_range(hertz) { return :out_of_range(hertz) }
  if entry.longest() >= steps_needed { return none }
  :too_brief(entry.sound.kind(), steps_needed * box.step_ms)
}

// The rest is for claims.

spec fn is_all_playable(timeline: Timeline) -> Bool {
  every at in 0..timeline.entries.size { is_playable(timeline.entries, at, timeline.box.follower) }
}

// The entry is in the whistle's range, and is long enough at its longest.
spec fn is_playable(entries: [Entry], at: Int, lever: Follower) -> Bool {
  0 <= at < entries.size
    and entries[at].demand is not :out_of_range(_)
    and entry_path(entries, at) == path_of(entries[at].sound)
    and most_steps(entries[at]) >= entry_needs(entries, at, lever)
}

spec fn entry_path(entries: [Entry], at: Int) -> Path? {
  if 0 <= at < entries.size { path_of_demand(entries[at].demand) } else { none }
}

spec fn entry_needs(entries: [Entry], at: Int, lever: Follower) -> Int {
  opaque
  least_steps(
    entry_path(entries, at - 1),
    entry_path(entries, at),
    entry_path(entries, at + 1),
    lever,
  )
}

spec fn most_steps(entry: Entry) -> Int {
  entry.end.step - entry.start.step + entry.end.spare - entry.start.spare
}
