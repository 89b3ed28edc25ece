// A slow, plain version of the rules for fixed changes, for tests to compare with. It lists every
// step at which each chirp could start, and judges each silence by the changes that are in it.
import ./machine { Machine }
import ./misfit { Misfit, Reason }
import ./plain
import ./score { Stretch }
import ./song { Gesture, Line, Song }
import ./tape { Tape }

// Sounds that touch, and the steps that the silence before them may take.
data Chirp { phrase: Text, from_hertz: Int, to_hertz: Int, steps: Int, least: Int, most: Int }

fn chirps_in(written: Song) -> List<Chirp> {
  var chirps = List<Chirp>(), least = 0, most = 0
  for timed in plain.timetable(written) {
    (turns, steps) = (plain.pitches(timed.sound), timed.end - timed.start)
    if turns.is_empty() {
      least = max(1, steps)
      most = steps + timed.spare
      continue
    }

    if chirps.is_empty() or least > 0 {
      chirps.push(Chirp {
        phrase: timed.phrase,
        from_hertz: turns[0],
        to_hertz: 0,
        steps: 0,
        least,
        most,
      })
    }

    edit chirp = chirps[chirps.size - 1]
    chirp.to_hertz = turns[turns.size - 1]
    chirp.steps += steps
    least = 0
  }

  chirps
}

// The start of the first change that ends after this step.
fn next_change(step: Int, box: Machine) -> Int {
  var end = 360
  while end <= step { end += 360 }
  end - box.shift_steps
}

// The steps that the piston needs in the silence before a chirp.
data Leaps { direct: Int, to_park: Int, from_park: Int }

// After the last chirp, the piston only has to park.
fn leaps_before(chirps: [Chirp], at: Int, box: Machine) -> Leaps {
  park = chirps[0].from_hertz
  (from, to) = (chirps.get(at - 1)?.to_hertz else park, chirps.get(at)?.from_hertz else park)
  Leaps {
    direct: plain.steps_between(from, to, box),
    to_park: plain.steps_between(from, park, box),
    from_park: plain.steps_between(park, to, box),
  }
}

fn Leaps.fit(self, start: Int, end: Int, box: Machine) -> Bool {
  first_change = next_change(start, box)
  if end < first_change { return end - start >= @direct }
  last_change_end = next_change(end, box) + box.shift_steps - 360
  last_change_end > first_change
    and first_change - start >= @to_park
    and end - last_change_end >= @from_park
}

// Whether a chirp can start at one step, if the one before ended at another.
fn Chirp.can_follow(self, end: Int, start: Int, leaps: Leaps, box: Machine) -> Bool {
  @least <= start - end <= @most
    and start + @steps <= next_change(start, box)
    and leaps.fit(end, start, box)
}

// The earliest step at which each chirp ends, in any way of fitting them all.
fn earliest_ends(chirps: [Chirp], box: Machine) -> List<Int>? {
  if chirps.is_empty() { return [] }

  var ends: List<List<Int>> = [[0]]
  for at, chirp in chirps {
    leaps = leaps_before(chirps, at, box)
    var found = List<Int>()
    for start in (try ends[at].first())..=(try ends[at].last()) + chirp.most {
      if ends[at].any(end => chirp.can_follow(end, start, leaps, box)) {
        found.push(start + chirp.steps)
      }
    }

    ends.push(found)
  }

  to_park = leaps_before(chirps, chirps.size, box).to_park
  ends[chirps.size].retain(end => end + to_park <= next_change(end, box))
  for at, chirp in reverse chirps {
    (leaps, later) = (leaps_before(chirps, at, box), copy ends[at + 1])
    ends[at].retain(end => later.any(next => chirp.can_follow(end, next - chirp.steps, leaps, box)))
  }

  if ends[0].is_empty() { none } else { ends[1..].map(steps => steps[0]) }
}

// What the first round to find anything refuses.
pub fn verdict(written: Song) -> List<Misfit> {
  var found = plain.out_of_reach(written)
  if found.is_empty() { found = no_room(written) }
  if not found.is_empty() { return found }

  played = stretched(written)
  found = out_of_turns(played)
  if found.is_empty() {
    plain.short_of_air(played, unparked_tape(played).valve.heights)
  } else {
    found
  }
}

// The second round.
fn no_room(written: Song) -> List<Misfit> {
  (chirps, box) = (chirps_in(written), written.machine)
  var end = 0
  for at, chirp in chirps {
    if earliest_ends(chirps[..at + 1], box) is some(ends) {
      end = ends[at]
      continue
    }

    leaps = leaps_before(chirps, at, box)
    start = end + max(chirp.least, leaps.direct)
    var change = 360 - box.shift_steps
    while change + box.shift_steps + leaps.from_park <= start { change += 360 }

    phrase = written.phrases.first_where(one => one.name == chirp.phrase) else panic("it has one")
    (from_ms, to_ms) = (start * box.step_ms, (start + chirp.steps) * box.step_ms)
    return [plain.misfit_of(phrase, :no_room(from_ms, to_ms, change * box.step_ms))]
  }

  []
}

// The third round, for a song that's been stretched.
fn out_of_turns(stretched: Song) -> List<Misfit> {
  (places, tracks) = (plain.places(stretched), stretched.machine.tracks)
  reason = Reason.out_of_tracks((places[places.size - 1].1 + 359) / 360, tracks)
  stretched.phrases[places.count(place => place.1 <= 360 * tracks)..].map(
    phrase => plain.misfit_of(phrase, reason)
  )
}

// The song with its repeats written out, so that each line has one gesture.
pub fn written_out(written: Song) -> Song {
  var song = written
  for edit phrase in song.phrases {
    phrase.lines = phrase.lines.flat_map(
      line => List.filled_by(line.times * line.gestures.size, turn => Line {
        ..line,
        times: 1,
        gestures: [line.gestures[turn % line.gestures.size]],
      })
    )
  }

  song
}

// The song written out, with each pause as long as it has to be and no ranges left.
pub fn stretched(written: Song) -> Song {
  (chirps, step_ms) = (chirps_in(written), written.machine.step_ms)
  ends = earliest_ends(chirps, written.machine) else panic("it passed the second round")
  var gains = List<Int>(), sung = 0
  for at, timed in plain.timetable(written) {
    if timed.sound != :pause { continue }
    if at > 0 { sung += 1 }
    steps = if sung == chirps.size {
      max(1, timed.end - timed.start)
    } else {
      ends[sung] - chirps[sung].steps - (ends.get(sung - 1) else 0)
    }

    gains.push(steps - (timed.end - timed.start))
  }

  var song = written_out(written), left = 0, is_in_silence = false
  var start_ms = written.phrases.sum(plain.length_ms)
  for phrase in reverse 0..song.phrases.size {
    for line in reverse 0..song.phrases[phrase].lines.size {
      edit gesture = song.phrases[phrase].lines[line].gestures[0]
      if gesture.sound == :pause and not is_in_silence {
        left = gains.pop() else panic("it has one")
      }

      is_in_silence = gesture.sound == :pause
      start_ms -= gesture.ms
      gain = min(left, plain.most_gain(gesture, start_ms, written.machine))
      gesture = Gesture { sound: gesture.sound, ms: gesture.ms + gain * step_ms }
      left -= gain
    }
  }

  song
}

// The pauses that are longer in the stretched song than in the written one.
pub fn stretches_between(written: Song, stretched: Song) -> List<Stretch> {
  box = written.machine
  before = written_out(written).phrases.flat_map(phrase => phrase.lines)
  var found = List<Stretch>(), ms = 0
  for at, line in stretched.phrases.flat_map(phrase => phrase.lines) {
    start = plain.nearest_step(ms, box)
    ms += line.gestures[0].ms
    gain = (line.gestures[0].ms - before[at].gestures[0].ms) / box.step_ms
    if gain > 0 {
      found.push(Stretch {
        line_number: line.number,
        start,
        end: plain.nearest_step(ms, box),
        gain,
      })
    }
  }

  found
}

// The tape that a box with free changes would play, once the pauses have their lengths.
pub fn unparked_tape(stretched: Song) -> Tape {
  tape.unroll(score.arrange(Song {
    ..stretched,
    machine: Machine { ..stretched.machine, changes: :free },
  }))
}

// The piston's path through whole turns, given its path when nothing has to park.
pub fn parked_piston(stretched: Song, unparked: [u8]) -> List<Int> {
  (box, park) = (stretched.machine, Int(unparked[0]))
  last_step = (unparked.size - 1).round_up(360)
  var piston = unparked.map(height => Int(height)), start = 0
  piston.grow_to(last_step + 1, park)
  piston[last_step] = park

  sounds = plain.timetable(stretched).filter(timed => timed.sound != :pause)
  for (end, next_start) in sounds.map(sound => (sound.start, sound.end)) + [(last_step, 0)] {
    (first_change, last_change_end) = (next_change(start, box), end / 360 * 360)
    if first_change < end {
      (from, to) = (piston[start], piston[end])
      for step in start + 1..end {
        piston[step] = if step < first_change {
          from + (park - from) * (step - start) / (first_change - start)
        } else if step <= last_change_end {
          park
        } else {
          park + (to - park) * (step - last_change_end) / (end - last_change_end)
        }
      }
    }

    start = next_start
  }

  piston
}
