// Lays a song's gestures end to end.
part of score

// A gesture as it was written, once for each time that it's repeated.
data Entry { phrase: Size, line_number: Int, sound: Sound, start: Size, end: Size }

// The gestures so far, laid end to end. Times are added up in milliseconds and only then rounded,
// so that errors never build up.
type Timeline {
  step_ms: StepMs,
  ms: Size = 0,
  entries: List<Entry> = [],
  gestures: ProofOnly<List<Gesture>> = proof_only([]),
}
  claim @ms == @gestures.sum(gesture => gesture.ms)
  claim (@entries.last()?.end else 0) == steps_taken(@gestures, @step_ms)
  claim is_in_order(@entries) and @entries.size == cue_count(@gestures)
  claim every at in 0..@gestures.size { has_gesture(@entries, @gestures, at, @step_ms) }

fn Timeline.steps(self) -> Size { @entries.last()?.end else 0 }

fn Timeline.add(edit self, phrase: Size, line_number: Int, gesture: Gesture) {
  claim @gestures == old @gestures + [gesture] and @step_ms == old @step_ms

  start = @steps()
  @ms += gesture.ms
  end = (@ms + @step_ms / 2) / @step_ms
  if gesture.sound is :pause and @entries.last()?.sound == :pause {
    @entries[@entries.size - 1].end = end
  } else {
    @entries.push(Entry { phrase, line_number, sound: gesture.sound, start, end })
  }

  spec before = @gestures
  @gestures = proof_only(@gestures + [gesture])
  proof rounds_to_nearest(@gestures, @step_ms)
  prove end == steps_taken(@gestures, @step_ms) and start <= end
  prove every at in 0..=before.size { @gestures[..at] == before[..at] }
  prove @gestures[..before.size + 1] == @gestures and @gestures[..before.size] == before
  prove every at in 0..before.size { has_gesture(@entries, @gestures, at, @step_ms) } by {
    prove has_gesture(old @entries, before, at, @step_ms)
  }
}

fn Timeline.add_line(edit self, phrase: Size, line: Line) {
  claim @gestures == old @gestures + repeated(line.gestures, line.times)
    and @step_ms == old @step_ms

  for turn in 0..line.times {
    for at, gesture in line.gestures {
      invariant @gestures == old @gestures + repeated(line.gestures, turn) + line.gestures[..at]

      @add(phrase, line.number, gesture)
    }
  }
}

// A gesture's needs depend on what follows it, even in phrases that are too long to lay out. This
// adds them as far as their first sound, and for at most a turn, which is time for any leap.
fn Timeline.look_ahead(edit self, phrases: [Phrase], first: Size) {
  claim if first == phrases.size { self == old self }

  until_ms = @ms + machine.steps_per_turn * @step_ms
  for index in first..phrases.size {
    for line in phrases[index].lines {
      for _ in 0..line.times {
        for gesture in line.gestures {
          @add(index, line.number, shortened(gesture, until_ms - @ms))
          if gesture.sound is not :pause or @ms == until_ms { return }
        }
      }
    }
  }
}

// It keeps its pitches. As in any song, a trill has no more shakes than milliseconds.
fn shortened(gesture: Gesture, most_ms: Count) -> Gesture {
  ms = min(gesture.ms, most_ms)
  :trill(from, to, shakes) = gesture.sound else return Gesture { ..gesture, ms }
  Gesture { sound: :trill(from, to, min(shakes, ms)), ms }
}

// It stops before the first phrase that no box is large enough to finish.
fn place_gestures(written: Song) -> (Timeline, List<Place>) {
  claim result.0.step_ms == written.machine.step_ms and result.1.size <= written.phrases.size
  claim result.0.gestures == gestures_in(written.phrases[..result.1.size])
  claim every at in 0..result.1.size { is_place_of(result.1[at], written, at) }

  longest_ms = machine.max_tracks * machine.steps_per_turn * written.machine.step_ms
  var timeline = Timeline { step_ms: written.machine.step_ms }, places = List<Place>()
  for index, phrase in written.phrases {
    invariant places.size == index and timeline.gestures == gestures_in(written.phrases[..index])

    if not phrase.ends_within(longest_ms - timeline.ms) { break }
    start = timeline.steps()
    for at, line in phrase.lines {
      invariant timeline.gestures
        == gestures_in(written.phrases[..index]) + gestures_on(phrase.lines[..at])

      timeline.add_line(index, line)
    }

    places.push(Place {
      name: phrase.name,
      line_number: phrase.line_number,
      start,
      end: timeline.steps(),
    })
  }

  (timeline, places)
}

// The rest is for claims.

// Each starts where the one before ended, and no two pauses touch.
spec fn is_in_order(entries: [Entry]) -> Bool {
  every at, entry in entries {
    if at == 0 {
      entry.start == 0
    } else {
      entry.start == entries[at - 1].end
        and not (entry.sound is :pause and entries[at - 1].sound is :pause)
    }
  }
}

// Pauses that touch share a cue.
pub spec fn cue_count(gestures: [Gesture]) -> Int {
  claim result >= 0

  last = gestures.last() else return 0
  before = gestures[..gestures.size - 1]
  cue_count(before) + if last.sound is :pause and before.last()?.sound == :pause { 0 } else { 1 }
}

// A sound fills its cue's steps, and a pause lies within them.
pub spec fn is_timed(gestures: [Gesture], at: Int, step_ms: StepMs, start: Int, end: Int) -> Bool {
  if at < 0 or at >= gestures.size { return false }
  (from, to) = (steps_taken(gestures[..at], step_ms), steps_taken(gestures[..at + 1], step_ms))
  if gestures[at].sound is :pause {
    start <= from and to <= end
  } else {
    start == from and to == end
  }
}

spec fn has_gesture(entries: [Entry], gestures: [Gesture], at: Int, step_ms: StepMs) -> Bool {
  if at < 0 or at >= gestures.size { return false }
  entry = entries.get(cue_count(gestures[..at + 1]) - 1) else return false
  entry.sound == gestures[at].sound and is_timed(gestures, at, step_ms, entry.start, entry.end)
}

pub spec fn is_place_of(place: Place, written: Song, at: Int) -> Bool {
  (phrases, step_ms) = (written.phrases, written.machine.step_ms)
  0 <= at < phrases.size
    and place.name == phrases[at].name
    and place.line_number == phrases[at].line_number
    and place.start == steps_taken(gestures_in(phrases[..at]), step_ms)
    and place.end == steps_taken(gestures_in(phrases[..at + 1]), step_ms)
}

proof fn rounds_to_nearest(gestures: [Gesture], step_ms: StepMs) {
  claim steps_taken(gestures, step_ms)
    == (gestures.sum(gesture => gesture.ms) + step_ms / 2) / step_ms
}
