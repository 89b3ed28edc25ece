// Finds what the box couldn't play, however the song's pauses stretched.
part of score

// It names each line with a fault, and then each phrase that was too long to lay out.
fn refuse_if_unplayable(written: Song, timeline: Timeline) {
  proved require is_timeline_of(timeline, written)
  claim if succeeds { is_playable_timeline_of(timeline, written) }

  overlong = written.phrases[timeline.passages.size..]
  var misfits = faulty_lines(written, timeline, timeline.sequel_in(overlong))
  for phrase in overlong { misfits.push(misfit_of(phrase, :past_largest_box)) }
  misfit.refuse_if_any(misfits)
}

fn misfit_of(phrase: Phrase, take reason: Reason) -> Misfit {
  Misfit { phrase: phrase.name, line_number: phrase.line_number, reason }
}

// What an entry leads into. Only the last has extra steps, if it's a silence that goes on in
// phrases that were too long to lay out. They're counted with each pause at its longest.
data Sequel { extra_steps: i128 = 0, next: Demand = :silence }

// What the last entry leads into, if these phrases follow it. It reads them only as far as their
// first sound, and for at most a turn, which is time for any leap.
fn Timeline.sequel_in(self, phrases: [Phrase]) -> Sequel {
  claim if phrases.is_empty() { result == Sequel {} }

  ends_in_sound = demand_at(@entries, @entries.size - 1) is not :silence
  until_ms = @ms + steps_per_turn * @box.step_ms
  var ms = @ms, extra_steps: i128 = 0
  for phrase in phrases {
    for line in phrase.lines {
      for _ in 0..line.times {
        for gesture in line.gestures {
          if gesture.sound is :slide(from, to) | :trill(from, to, _) {
            // Only the pitches matter, and such a trill may have too many legs to count.
            return Sequel { extra_steps, next: demand_of(:slide(from, to)) }
          }

          if ends_in_sound { return Sequel { next: :silence } }
          if gesture.ms >= until_ms - ms { return Sequel { extra_steps: steps_per_turn } }

          steps = nearest_step(ms + gesture.ms, @box) - nearest_step(ms, @box)
          extra_steps += i128(steps) + spare_steps(gesture, steps, @box)
          ms += gesture.ms
        }
      }
    }
  }

  Sequel { extra_steps }
}

// Returns the first fault on each line.
fn faulty_lines(written: Song, timeline: Timeline, last_sequel: Sequel) -> List<Misfit> {
  claim if result.is_empty() and last_sequel == Sequel {} { is_all_playable(timeline) }

  (entries, box) = (timeline.entries, timeline.box)
  var misfits = List<Misfit>()
  for at, entry in entries {
    invariant if misfits.is_empty() and last_sequel == Sequel {} {
      every done in 0..at { is_playable(entries, done, box.follower) }
    }

    if misfits.last()?.line_number == entry.line_number { continue }
    sequel = if entries.get(at + 1) is some(next) {
      Sequel { next: next.demand }
    } else {
      last_sequel
    }

    if fault_in(entries, at, sequel, box) is some(reason) {
      phrase = written.phrases[entry.phrase].name
      misfits.push(Misfit { phrase, line_number: entry.line_number, reason })
    }
  }

  misfits
}

fn fault_in(entries: [Entry], at: Size, sequel: Sequel, box: Machine) -> Reason? {
  entry = entries[at]
  if entry.demand is :out_of_range(hertz) { return :out_of_range(hertz) }
  needed = steps_needed(demand_at(entries, at - 1), entry.demand, sequel.next, box.follower)
  if entry.longest() + sequel.extra_steps >= needed { return none }
  :too_brief(entry.sound.kind(), needed * box.step_ms)
}

// The fewest steps in which the followers can meet a demand, between these two others.
fn steps_needed(before: Demand, own: Demand, after: Demand, lever: Follower) -> Int {
  claim result
    == least_steps(path_of_demand(before), path_of_demand(own), path_of_demand(after), lever)

  // The piston has the whole of a silence to get to the next sound.
  :sweep(sung) = own else return max(1, steps_to_leap(before, after, lever))

  there = lever.steps_needed(sung.from, sung.to)
  back = if sung.legs > 1 { lever.steps_needed(sung.to, sung.from) } else { 0 }
  slur = steps_to_leap(own, after, lever)

  // What was written keeps at least as many steps as the slur takes.
  travel = max(sung.legs * max(1, max(there, back)), slur) + slur
  max(2, travel)  // The valve needs one step to open and another to shut.
}

// A sound that's out of range has no height to leap to or from, so its neighbors aren't blamed.
fn steps_to_leap(from: Demand, to: Demand, lever: Follower) -> Size {
  if from is :sweep(first) and to is :sweep(second) { first.slur_steps(second, lever) } else { 0 }
}

// The rest is for claims.

// The timeline holds the whole song, and has no fault.
spec fn is_playable_timeline_of(timeline: Timeline, written: Song) -> Bool {
  is_timeline_of(timeline, written)
    and timeline.passages.size == written.phrases.size
    and timeline.gestures == gestures_in(written.phrases)
    and is_all_playable(timeline)
}

spec fn is_all_playable(timeline: Timeline) -> Bool {
  every at in 0..timeline.entries.size { is_playable(timeline.entries, at, timeline.box.follower) }
}

// The entry is in the whistle's range, and is long enough at its longest.
spec fn is_playable(entries: [Entry], at: Int, lever: Follower) -> Bool {
  0 <= at < entries.size
    and entries[at].demand is not :out_of_range(_)
    and entry_path(entries, at) == path_of(entries[at].sound)
    and most_steps(entries[at]) >= entry_needs(entries, at, lever)
}

spec fn entry_path(entries: [Entry], at: Int) -> Path? {
  if 0 <= at < entries.size { path_of_demand(entries[at].demand) } else { none }
}

spec fn entry_needs(entries: [Entry], at: Int, lever: Follower) -> Int {
  opaque
  least_steps(
    entry_path(entries, at - 1),
    entry_path(entries, at),
    entry_path(entries, at + 1),
    lever,
  )
}

spec fn most_steps(entry: Entry) -> Int {
  entry.end.step - entry.start.step + entry.end.spare - entry.start.spare
}
