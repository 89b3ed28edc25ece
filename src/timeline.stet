// Lays a song's gestures end to end.
part of score

// A moment between two gestures, with every pause at its shortest. It's in or at the end of the
// last of so many entries, and the pauses before it may gain `spare` steps in all.
data Mark { entries: Size, step: Size, spare: i128 }

// What a gesture asks of the whistle.
type Demand = silence | sweep(Sweep) | out_of_range(Hertz)

fn demand_of(sound: Sound) -> Demand {
  claim is_demand_of(result, sound)

  (from_hertz, to_hertz, legs) = match sound {
    :pause => return :silence
    :slide(from, to) => (from, to, 1)
    :trill(from, to, shakes) => (from, to, 2 * shakes)
  }

  from = pitch.height_of(from_hertz) else return :out_of_range(from_hertz)
  to = pitch.height_of(to_hertz) else return :out_of_range(to_hertz)
  :sweep(Sweep { from, to, legs })
}

// One playing of a sound, or all the pauses between two sounds, on the line of the first. It's the
// draft of a Cue: it may still be impossible to play, and a silence may still stretch.
data Entry { phrase: Size, line_number: Int, sound: Sound, demand: Demand, start: Mark, end: Mark }

// There's silence beyond either end of the entries.
fn demand_at(entries: [Entry], at: Int) -> Demand { entries.get(at)?.demand else :silence }

fn Entry.shortest(self) -> Int { @end.step - @start.step }

fn Entry.longest(self) -> i128 { @end.spare - @start.spare + @shortest() }

// Where a mark falls, once each entry has been given a time to start and to end. Of the pauses that
// share an entry, the later stretch first, so a mark moves only by what they can't gain.
fn Mark.stretched(self, entries: [Entry], times: [Size]) -> Size {
  claim result == stretched_step(self, entries, times)

  if @entries == 0 { return 0 }
  (entry, start, end) = (entries[@entries - 1], times[@entries - 1], times[@entries])
  unspent = end - start - entry.shortest() - (entry.end.spare - @spare)
  start + @step - entry.start.step + Int(max(unspent, 0))
}

// Where a phrase starts and ends.
data Passage { start: Mark, end: Mark }

// One playing of a pause that may gain a step or more.
data RangedPause { line_number: Int, start: Mark, end: Mark }

// It's none if the pause gains nothing.
fn RangedPause.stretch(self, entries: [Entry], times: [Size]) -> Stretch? {
  (start, end) = (@start.stretched(entries, times), @end.stretched(entries, times))
  gain = end - start - (@end.step - @start.step)
  if gain == 0 { none } else { Stretch { line_number: @line_number, start, end, gain } }
}

// The gestures so far, laid end to end. Times are added up in milliseconds and only then rounded,
// so that errors never build up.
type Timeline {
  box: Machine,
  ms: Size = 0,
  entries: List<Entry> = [],
  passages: List<Passage> = [],  // One for each phrase that's been laid out.
  ranged_pauses: List<RangedPause> = [],
  gestures: ProofOnly<List<Gesture>> = proof_only([]),

  // The mark before each gesture, and the first gesture of each entry. Both have one more, for the
  // end.
  marks: ProofOnly<List<Mark>> = proof_only([Mark { entries: 0, step: 0, spare: 0 }]),
  firsts: ProofOnly<List<Size>> = proof_only([0]),
}
  claim @ms == @gestures.sum(gesture => gesture.ms) and @gestures.size <= @ms
  claim are_marks_of(@marks, @gestures, @box)
  claim are_entries_of(@entries, @firsts, @marks, @gestures)

fn Timeline.end(self) -> Mark {
  claim result == @marks[@gestures.size]

  @entries.last()?.end else Mark { entries: 0, step: 0, spare: 0 }
}

// The piston starts at the song's first pitch, or at 0 if there's none.
fn Timeline.start_height(self) -> Height {
  proved require is_all_playable(self)
  claim result == faithful.park_height(@gestures)

  // A song starts with a sound, or else with the silence before one.
  first = demand_at(@entries, if demand_at(@entries, 0) is :silence { 1 } else { 0 })
  if first is :sweep(sung) { sung.from } else { 0 }
}

fn Timeline.add(edit self, phrase: Size, line_number: Int, gesture: Gesture) {
  claim @gestures == old @gestures + [gesture] and @box == old @box
  claim (old @marks).is_prefix_of(@marks)

  start = @end()
  @ms += gesture.ms
  is_joined = gesture.sound is :pause and @entries.last()?.sound == :pause
  step = nearest_step(@ms, @box)
  end = Mark {
    entries: @entries.size + Int(not is_joined),
    step,
    spare: start.spare + spare_steps(gesture, step - start.step, @box),
  }

  if is_joined {
    @entries[@entries.size - 1].end = end
  } else {
    sound = gesture.sound
    @entries.push(Entry { phrase, line_number, sound, demand: demand_of(sound), start, end })
  }

  if end.spare > start.spare { @ranged_pauses.push(RangedPause { line_number, start, end }) }

  spec before = @gestures
  @gestures = proof_only(@gestures + [gesture])
  @marks = proof_only(@marks + [end])
  @firsts = proof_only(@firsts[..@entries.size] + [@gestures.size])
  proof rounds_to_nearest(@gestures, @box.step_ms)
  prove start == (old @marks)[before.size] and is_joined == joins(@gestures, before.size)
}

fn nearest_step(ms: Size, box: Machine) -> Size { (ms + box.step_ms / 2) / box.step_ms }

// Only a pause stretches, and only to make room for fixed changes. If rounding has left it `steps`
// that fall short of its first time, its range's width may not be enough to reach its second.
fn spare_steps(gesture: Gesture, steps: Size, box: Machine) -> Int {
  claim result == most_gain(gesture, steps, box)

  if gesture.sound is not :pause or box.changes is :free { return 0 }
  max(gesture.spare_ms / box.step_ms, (gesture.ms + gesture.spare_ms) / box.step_ms - steps)
}

fn Timeline.add_line(edit self, phrase: Size, line: Line) {
  claim @gestures == old @gestures + repeated(line.gestures, line.times) and @box == old @box
  claim (old @marks).is_prefix_of(@marks)

  for turn in 0..line.times {
    for at, gesture in line.gestures {
      invariant @gestures == old @gestures + repeated(line.gestures, turn) + line.gestures[..at]

      @add(phrase, line.number, gesture)
    }
  }
}

// It stops before the first phrase that no box is large enough to finish.
fn lay_out(written: Song) -> Timeline {
  claim is_timeline_of(result, written)

  // It's the phrase's rounded end that counts.
  claim fits_largest_box(written.phrases[..result.passages.size], written.machine)
  claim if result.passages.size < written.phrases.size {
    not fits_largest_box(written.phrases[..result.passages.size + 1], written.machine)
  }

  // This is the last millisecond that rounds to the largest box's last step.
  step_ms = written.machine.step_ms
  longest_ms = machine.max_tracks * steps_per_turn * step_ms + (step_ms - 1) / 2
  var timeline = Timeline { box: written.machine }
  for index, phrase in written.phrases {
    invariant timeline.passages.size == index
      and timeline.gestures == gestures_in(written.phrases[..index])

    if not phrase.ends_within(longest_ms - timeline.ms) { break }
    start = timeline.end()
    spec before = timeline.marks
    for at, line in phrase.lines {
      invariant timeline.gestures
        == gestures_in(written.phrases[..index]) + gestures_on(phrase.lines[..at])
      invariant before.is_prefix_of(timeline.marks)

      timeline.add_line(index, line)
    }

    timeline.passages.push(Passage { start, end: timeline.end() })
  }

  timeline
}

// The rest is for claims.

spec fn fits_largest_box(phrases: [Phrase], box: Machine) -> Bool {
  steps_taken(gestures_in(phrases), box.step_ms) <= 256 * 360
}

spec fn is_demand_of(demand: Demand, sound: Sound) -> Bool {
  match sound {
    :pause => demand is :silence
    :slide(from, to) | :trill(from, to, _) => if pitch.lowest <= min(from, to)
        and max(from, to) <= pitch.highest {
      path_of_demand(demand) == path_of(sound)
    } else {
      demand is :out_of_range(_)
    }
  }
}

spec fn path_of_demand(demand: Demand) -> Path? {
  if demand is :sweep(sung) { path_of_sweep(sung) } else { none }
}

// The gesture is a pause that touches the one before.
spec fn joins(gestures: [Gesture], at: Int) -> Bool {
  0 < at < gestures.size and gestures[at].sound is :pause and gestures[at - 1].sound is :pause
}

spec fn is_next_mark(start: Mark, end: Mark, gestures: [Gesture], at: Int, box: Machine) -> Bool {
  0 <= at < gestures.size
    and start.step <= end.step == steps_taken(gestures[..at + 1], box.step_ms)
    and end.spare == start.spare + most_gain(gestures[at], end.step - start.step, box)
    and end.entries == start.entries + if joins(gestures, at) { 0 } else { 1 }
}

spec fn are_marks_of(marks: [Mark], gestures: [Gesture], box: Machine) -> Bool {
  marks.size == gestures.size + 1
    and marks[0] == Mark { entries: 0, step: 0, spare: 0 }
    and every at in 0..gestures.size { is_next_mark(marks[at], marks[at + 1], gestures, at, box) }
}

// An entry runs between two marks, and holds one sound or all the pauses between two.
spec fn is_entry_of(
  entry: Entry,
  index: Int,
  from: Int,
  to: Int,
  marks: [Mark],
  gestures: [Gesture],
) -> Bool {
  0 <= from < to <= gestures.size
    and to < marks.size
    and entry.start == marks[from]
    and entry.end == marks[to]
    and entry.start.entries == index
    and is_demand_of(entry.demand, entry.sound)
    and (entry.sound is :pause or to == from + 1)
    and not joins(gestures, from)
    and every at in from..to {
      gestures[at].sound == entry.sound and marks[at + 1].entries == index + 1
    }
}

spec fn are_entries_of(
  entries: [Entry],
  firsts: [Size],
  marks: [Mark],
  gestures: [Gesture],
) -> Bool {
  firsts.size == entries.size + 1
    and marks.size == gestures.size + 1
    and firsts[0] == 0
    and firsts[entries.size] == gestures.size
    and marks[gestures.size].entries == entries.size
    and (every at, entry in entries {
      is_entry_of(entry, at, firsts[at], firsts[at + 1], marks, gestures)
    })
    and every at in 0..gestures.size { is_in_its_entry(firsts, marks[at + 1].entries, at) }
}

spec fn is_in_its_entry(firsts: [Size], count: Int, at: Int) -> Bool {
  0 < count < firsts.size and firsts[count - 1] <= at < firsts[count]
}

// The timeline holds the song's first phrases, as many as it has passages for.
spec fn is_timeline_of(timeline: Timeline, written: Song) -> Bool {
  passages = timeline.passages
  timeline.box == written.machine
    and passages.size <= written.phrases.size
    and timeline.gestures == gestures_in(written.phrases[..passages.size])
    and every at, passage in passages { is_passage_of(passage, timeline.marks, written, at) }
}

// A phrase's passage runs between the marks at its ends.
spec fn is_passage_of(passage: Passage, marks: [Mark], written: Song, at: Int) -> Bool {
  phrases = written.phrases
  0 <= at < phrases.size
    and marks.get(gestures_in(phrases[..at]).size) == passage.start
    and marks.get(gestures_in(phrases[..at + 1]).size) == passage.end
}

proof fn rounds_to_nearest(gestures: [Gesture], step_ms: StepMs) {
  claim steps_taken(gestures, step_ms)
    == (gestures.sum(gesture => gesture.ms) + step_ms / 2) / step_ms
}
