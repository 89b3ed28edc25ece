// Why the times that are found for whole sounds and silences suit each gesture in them.
part of score

spec fn stretched_step(mark: Mark, entries: [Entry], times: [Size]) -> Int {
  if mark.entries == 0 or mark.entries > entries.size or mark.entries >= times.size { return 0 }
  entry = entries[mark.entries - 1]
  max(
    times[mark.entries - 1] + mark.step - entry.start.step,
    times[mark.entries] - (entry.end.step - mark.step) - (entry.end.spare - mark.spare),
  )
}

spec fn timing_of(timeline: Timeline, times: [Size]) -> Timing {
  Timing { steps: timeline.marks.map(mark => stretched_step(mark, timeline.entries, times)) }
}

// Each entry lasts between its shortest and its longest.
spec fn is_stretching(entries: [Entry], times: [Size]) -> Bool {
  times.size == entries.size + 1 and times[0] == 0 and every at, entry in entries {
    entry.end.step - entry.start.step <= times[at + 1] - times[at] <= most_steps(entry)
  }
}

proof fn marks_rise(timeline: Timeline, from: Int, to: Int) {
  require 0 <= from <= to <= timeline.gestures.size
  claim timeline.marks[from].step <= timeline.marks[to].step
    and timeline.marks[from].spare <= timeline.marks[to].spare
  claim if timeline.box.changes is :free { timeline.marks[from].spare == timeline.marks[to].spare }
  decreases to

  if from < to { marks_rise(timeline, from, to - 1) }
}

proof fn marks_count_cues(timeline: Timeline, at: Int) {
  require 0 <= at <= timeline.gestures.size
  claim timeline.marks[at].entries == cue_count(timeline.gestures[..at])
  decreases at

  if at > 0 { marks_count_cues(timeline, at - 1) }
}

spec fn Timeline.has_entry(self, at: Int) -> Bool {
  0 <= at < @entries.size
    and is_entry_of(@entries[at], at, @firsts[at], @firsts[at + 1], @marks, @gestures)
}

proof fn entries_are_in_order(timeline: Timeline) {
  entries = timeline.entries
  claim sounds_are_rigid(entries)
  claim every at in 1..entries.size {
    entries[at].sound is not :pause or entries[at - 1].sound is not :pause
  }

  prove every at, entry in entries {
    entry.demand is :silence or entry.end.spare == entry.start.spare
  } by {
    first = timeline.firsts[at]
    prove is_next_mark(
      timeline.marks[first],
      timeline.marks[first + 1],
      timeline.gestures,
      first,
      timeline.box,
    )
  }

  prove every at in 1..entries.size {
    entries[at].sound is not :pause or entries[at - 1].sound is not :pause
  } by {
    prove timeline.has_entry(at - 1) and timeline.has_entry(at)
  }
}

proof fn written_times_fit(timeline: Timeline, times: [Size]) {
  (entries, lever) = (timeline.entries, timeline.box.follower)

  require timeline.box.changes is :free, is_all_playable(timeline)
  require times.size == entries.size + 1, times[0] == 0
  require every at, entry in entries { times[at + 1] == entry.end.step }

  claim entries_fit(entries, times, none, lever)

  prove every at in 0..entries.size {
    entry_fits(entries, at, times[at], times[at + 1], none, lever)
  } by {
    marks_rise(timeline, timeline.firsts[at], timeline.firsts[at + 1])
  }
}

proof fn parks_at_first_pitch(timeline: Timeline) {
  (entries, gestures) = (timeline.entries, timeline.gestures)

  require is_all_playable(timeline)

  claim faithful.park_height(gestures)
    == ((entry_path(entries, 0) else entry_path(entries, 1))?.from else 0)

  if entries.size > 0 {
    prove timeline.has_entry(0) and is_playable(entries, 0, timeline.box.follower)
  }
}

// The first gesture of each entry starts with it.
proof fn starts_with_entry(timeline: Timeline, times: [Size], at: Int) {
  require is_stretching(timeline.entries, times), 0 <= at <= timeline.entries.size
  claim timing_of(timeline, times).step(timeline.firsts[at]) == times[at]
}

// A gesture gains no more than it may, and stays within its entry.
spec fn is_timed(timeline: Timeline, times: [Size], at: Int) -> Bool {
  (gestures, box, timing) = (timeline.gestures, timeline.box, timing_of(timeline, times))
  if at < 0 or at >= gestures.size { return false }
  count = cue_count(gestures[..at + 1])
  gain = faithful.delay(timing, gestures, at + 1, box) - faithful.delay(timing, gestures, at, box)
  0 < count <= timeline.entries.size
    and count < times.size
    and 0 <= gain <= most_gain(gestures[at], faithful.rounded_steps(gestures, at, box.step_ms), box)
    and timeline.entries[count - 1].sound == gestures[at].sound
    and times[count - 1] <= timing.step(at)
    and timing.step(at + 1) <= times[count]
    and (gestures[at].sound is :pause
      or (times[count - 1] == timing.step(at) and timing.step(at + 1) == times[count]))
}

proof fn marks_are_written_steps(timeline: Timeline, at: Int) {
  require 0 <= at <= timeline.gestures.size
  claim timeline.marks[at].step == steps_taken(timeline.gestures[..at], timeline.box.step_ms)
}

proof fn times_gesture(timeline: Timeline, times: [Size], at: Int) {
  require is_stretching(timeline.entries, times), 0 <= at < timeline.gestures.size
  claim is_timed(timeline, times, at)

  (marks, firsts) = (timeline.marks, timeline.firsts)
  entry = marks[at + 1].entries - 1
  marks_count_cues(timeline, at + 1)
  marks_are_written_steps(timeline, at)
  prove is_next_mark(marks[at], marks[at + 1], timeline.gestures, at, timeline.box)
  prove is_in_its_entry(firsts, entry + 1, at) and timeline.has_entry(entry)
  marks_rise(timeline, firsts[entry], at)
  marks_rise(timeline, at + 1, firsts[entry + 1])
}

proof fn times_every_gesture(timeline: Timeline, times: [Size]) {
  (gestures, timing) = (timeline.gestures, timing_of(timeline, times))

  require is_stretching(timeline.entries, times)

  claim every at in 0..gestures.size { is_timed(timeline, times, at) } by {
    times_gesture(timeline, times, at)
  }

  claim is_timing_of(timing, gestures, timeline.box)
  claim timing.step(gestures.size) == times[timeline.entries.size]
  claim timeline.entries.size == cue_count(gestures) by {
    marks_count_cues(timeline, gestures.size)
  }
}

// Cues that are made from the entries hold each gesture, and have time for their moves.
proof fn cues_suit_gestures(timeline: Timeline, times: [Size], park: Park?, cues: [Cue]) {
  (entries, gestures, lever) = (timeline.entries, timeline.gestures, timeline.box.follower)

  require is_all_playable(timeline), entries_fit(entries, times, park, lever)
  require cues.size == entries.size
  require every at, cue in cues {
    path_of_sweep(cue.sweep) == entry_path(entries, at)
      and cue.start == times[at]
      and cue.end == times[at + 1]
  }

  claim every at in 0..gestures.size {
    has_cue(cues, gestures, timing_of(timeline, times), at)
  } by {
    times_gesture(timeline, times, at)
  }

  claim every at in 0..cues.size { has_time(cues, at, lever) }
}
