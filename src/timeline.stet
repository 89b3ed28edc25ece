// Lays a song's gestures end to end.
part of score

// A moment between two gestures, with every pause at its shortest. It's in or at the end of the
// last of so many entries, and the pauses before it may gain `spare` steps in all.
data Mark { entries: Size, step: Size, spare: i128 }

// A gesture as it was written, once for each time that it's repeated.
data Entry { phrase: Size, line_number: Int, sound: Sound, stroke: Stroke?, start: Mark, end: Mark }

fn Entry.shortest(self) -> Int { @end.step - @start.step }

fn Entry.longest(self) -> i128 { @end.spare - @start.spare + @shortest() }

// Where a mark falls, once each entry has been given a time to start and to end. Of the pauses that
// share an entry, the later stretch first, so a mark moves only by what they can't gain.
fn Mark.stretched(self, entries: [Entry], times: [Size]) -> Size {
  if @entries == 0 { return 0 }
  (entry, start, end) = (entries[@entries - 1], times[@entries - 1], times[@entries])
  unspent = end - start - entry.shortest() - (entry.end.spare - @spare)
  start + @step - entry.start.step + Int(max(unspent, 0))
}

// The gestures between two marks.
data Passage { line_number: Int, start: Mark, end: Mark }

// It's none if the passage gains nothing.
fn Passage.stretch(self, entries: [Entry], times: [Size]) -> Stretch? {
  (start, end) = (@start.stretched(entries, times), @end.stretched(entries, times))
  gain = end - start - (@end.step - @start.step)
  if gain == 0 { none } else { Stretch { line_number: @line_number, start, end, gain } }
}

// The gestures so far, laid end to end. Times are added up in milliseconds and only then rounded,
// so that errors never build up.
type Timeline {
  box: Machine,
  ms: Size = 0,
  entries: List<Entry> = [],
  ranges: List<Passage> = [],  // The pauses that may gain a step or more.
  gestures: ProofOnly<List<Gesture>> = proof_only([]),
}
  claim @ms == @gestures.sum(gesture => gesture.ms)
  claim (@entries.last()?.end.step else 0) == steps_taken(@gestures, @box.step_ms)
  claim is_in_order(@entries) and @entries.size == cue_count(@gestures)
  claim every at in 0..@gestures.size { has_gesture(@entries, @gestures, at, @box.step_ms) }

fn Timeline.end(self) -> Mark {
  @entries.last()?.end else Mark { entries: 0, step: 0, spare: 0 }
}

fn Timeline.add(edit self, phrase: Size, line_number: Int, gesture: Gesture) {
  claim @gestures == old @gestures + [gesture] and @box == old @box

  start = @end()
  @ms += gesture.ms
  is_joined = gesture.sound is :pause and @entries.last()?.sound == :pause
  end = Mark {
    entries: @entries.size + Int(not is_joined),
    step: (@ms + @box.step_ms / 2) / @box.step_ms,
    spare: start.spare + spare_steps(gesture, @box),
  }

  if is_joined {
    @entries[@entries.size - 1].end = end
  } else {
    sound = gesture.sound
    @entries.push(Entry { phrase, line_number, sound, stroke: stroke_of(sound), start, end })
  }

  if end.spare > start.spare { @ranges.push(Passage { line_number, start, end }) }

  spec before = @gestures
  @gestures = proof_only(@gestures + [gesture])
  proof rounds_to_nearest(@gestures, @box.step_ms)
  prove end.step == steps_taken(@gestures, @box.step_ms) and start.step <= end.step
  prove every at in 0..=before.size { @gestures[..at] == before[..at] }
  prove @gestures[..before.size + 1] == @gestures and @gestures[..before.size] == before
  prove every at in 0..before.size { has_gesture(@entries, @gestures, at, @box.step_ms) } by {
    prove has_gesture(old @entries, before, at, @box.step_ms)
  }
}

// Only a pause stretches, and only to make room for fixed changes.
fn spare_steps(gesture: Gesture, box: Machine) -> Int {
  if gesture.sound is :pause and box.changes is :fixed { gesture.spare_ms / box.step_ms } else { 0 }
}

fn Timeline.add_line(edit self, phrase: Size, line: Line) {
  claim @gestures == old @gestures + repeated(line.gestures, line.times) and @box == old @box

  for turn in 0..line.times {
    for at, gesture in line.gestures {
      invariant @gestures == old @gestures + repeated(line.gestures, turn) + line.gestures[..at]

      @add(phrase, line.number, gesture)
    }
  }
}

// A gesture's needs depend on what follows it, even in phrases that are too long to lay out. This
// adds them as far as their first sound, and for at most a turn, which is time for any leap.
fn Timeline.look_ahead(edit self, phrases: [Phrase], first: Size) {
  claim if first == phrases.size { self == old self }

  until_ms = @ms + machine.steps_per_turn * @box.step_ms
  for index in first..phrases.size {
    for line in phrases[index].lines {
      for _ in 0..line.times {
        for gesture in line.gestures {
          @add(index, line.number, shortened(gesture, until_ms - @ms))
          if gesture.sound is not :pause or @ms == until_ms { return }
        }
      }
    }
  }
}

// It keeps its pitches. As in any song, a trill has no more shakes than milliseconds.
fn shortened(gesture: Gesture, most_ms: Count) -> Gesture {
  ms = min(gesture.ms, most_ms)
  :trill(from, to, shakes) = gesture.sound else return Gesture { ..gesture, ms }
  Gesture { sound: :trill(from, to, min(shakes, ms)), ms }
}

// It stops before the first phrase that no box is large enough to finish.
fn place_gestures(written: Song) -> (Timeline, List<Passage>) {
  claim result.0.box == written.machine and result.1.size <= written.phrases.size
  claim result.0.gestures == gestures_in(written.phrases[..result.1.size])

  longest_ms = machine.max_tracks * machine.steps_per_turn * written.machine.step_ms
  var timeline = Timeline { box: written.machine }, passages = List<Passage>()
  for index, phrase in written.phrases {
    invariant passages.size == index and timeline.gestures == gestures_in(written.phrases[..index])

    if not phrase.ends_within(longest_ms - timeline.ms) { break }
    start = timeline.end()
    for at, line in phrase.lines {
      invariant timeline.gestures
        == gestures_in(written.phrases[..index]) + gestures_on(phrase.lines[..at])

      timeline.add_line(index, line)
    }

    passages.push(Passage { line_number: phrase.line_number, start, end: timeline.end() })
  }

  (timeline, passages)
}

// The rest is for claims.

// Each starts where the one before ended, and no two pauses touch.
spec fn is_in_order(entries: [Entry]) -> Bool {
  every at, entry in entries {
    if at == 0 {
      entry.start.step == 0
    } else {
      entry.start == entries[at - 1].end
        and not (entry.sound is :pause and entries[at - 1].sound is :pause)
    }
  }
}

// Pauses that touch share a cue.
pub spec fn cue_count(gestures: [Gesture]) -> Int {
  claim result >= 0

  last = gestures.last() else return 0
  before = gestures[..gestures.size - 1]
  cue_count(before) + if last.sound is :pause and before.last()?.sound == :pause { 0 } else { 1 }
}

// A sound fills its cue's steps, and a pause lies within them.
pub spec fn is_timed(gestures: [Gesture], at: Int, step_ms: StepMs, start: Int, end: Int) -> Bool {
  if at < 0 or at >= gestures.size { return false }
  (from, to) = (steps_taken(gestures[..at], step_ms), steps_taken(gestures[..at + 1], step_ms))
  if gestures[at].sound is :pause {
    start <= from and to <= end
  } else {
    start == from and to == end
  }
}

spec fn has_gesture(entries: [Entry], gestures: [Gesture], at: Int, step_ms: StepMs) -> Bool {
  if at < 0 or at >= gestures.size { return false }
  entry = entries.get(cue_count(gestures[..at + 1]) - 1) else return false
  entry.sound == gestures[at].sound
    and is_timed(gestures, at, step_ms, entry.start.step, entry.end.step)
}

pub spec fn is_place_of(place: Place, written: Song, at: Int) -> Bool {
  (phrases, step_ms) = (written.phrases, written.machine.step_ms)
  0 <= at < phrases.size
    and place.name == phrases[at].name
    and place.line_number == phrases[at].line_number
    and place.start == steps_taken(gestures_in(phrases[..at]), step_ms)
    and place.end == steps_taken(gestures_in(phrases[..at + 1]), step_ms)
}

proof fn rounds_to_nearest(gestures: [Gesture], step_ms: StepMs) {
  claim steps_taken(gestures, step_ms)
    == (gestures.sum(gesture => gesture.ms) + step_ms / 2) / step_ms
}
