// A slow, plain version of the box's rules, for tests to compare with. It says which songs have to
// be refused, and so which have to be accepted. It's given the tape, but mustn't call any
// of the code that decides on a refusal.
import ./machine { Machine, StepMs }
import ./misfit { Misfit, Reason }
import ./song { Gesture, Phrase, Song, Sound }
import ./stages { tape_of }
import ./tape { Tape }

pub fn nearest_step(ms: Int, box: Machine) -> Int { (2 * ms + box.step_ms) / (2 * box.step_ms) }

pub fn length_ms(phrase: Phrase) -> Int {
  phrase.lines.sum(line => line.times * line.gestures.sum(gesture => gesture.ms))
}

// The steps at which each phrase starts and ends.
pub fn places(written: Song) -> List<(Size, Size)> {
  var found = List<(Size, Size)>(), ms = 0
  for phrase in written.phrases {
    start = nearest_step(ms, written.machine)
    ms += length_ms(phrase)
    found.push((start, nearest_step(ms, written.machine)))
  }

  found
}

// A gesture that starts at this written time gains a step for as long as its gain is within the
// width of its range, or its whole length is within its second time.
pub fn most_gain(gesture: Gesture, start_ms: Int, box: Machine) -> Int {
  steps = nearest_step(start_ms + gesture.ms, box) - nearest_step(start_ms, box)
  var gain = 0
  while (gain + 1) * box.step_ms <= gesture.spare_ms
      or (steps + gain + 1) * box.step_ms <= gesture.ms + gesture.spare_ms {
    gain += 1
  }

  gain
}

// One playing of a gesture, with the steps at which it starts and ends, and those that it may gain.
pub data Timed { phrase: Text, line_number: Int, sound: Sound, start: Int, end: Int, spare: Int }

// Pauses that touch count as one, on the line of the first.
pub fn timetable(written: Song) -> List<Timed> {
  var all = List<Timed>(), ms = 0
  for phrase in written.phrases {
    for line in phrase.lines {
      for turn in 0..line.times * line.gestures.size {
        gesture = line.gestures[turn % line.gestures.size]
        start = nearest_step(ms, written.machine)
        spare = most_gain(gesture, ms, written.machine)
        ms += gesture.ms
        end = nearest_step(ms, written.machine)
        if gesture.sound == :pause and all.size > 0 and all[all.size - 1].sound == :pause {
          all[all.size - 1].end = end
          all[all.size - 1].spare += spare
        } else {
          all.push(Timed {
            phrase: phrase.name,
            line_number: line.number,
            sound: gesture.sound,
            start,
            end,
            spare,
          })
        }
      }
    }
  }

  all
}

// The pitches that a sound starts on, turns at and ends on.
pub fn pitches(sound: Sound) -> List<Int> {
  match sound {
    :pause => []
    :slide(from, to) => [from, to]
    :trill(from, to, shakes) => List.filled_by(2 * shakes + 1, i => [from, to][i % 2])
  }
}

fn is_in_range(hertz: Int) -> Bool { 1047 <= hertz <= 4186 }

pub fn height(hertz: Int) -> Int {
  340 - ((355_810.0 / F64(hertz)).round().to_int() else panic("it's finite"))
}

// Moves the piston as fast as it can go, and counts the steps.
pub fn steps_between(from_hertz: Int, to_hertz: Int, box: Machine) -> Int {
  var at = height(from_hertz), steps = 0
  while at != height(to_hertz) {
    at = height(to_hertz).clamp(at - box.follower.fall, at + box.follower.climb)
    steps += 1
  }

  steps
}

// The steps from the end of one sound to the start of another, if the whistle can play both.
fn leap(all: [Timed], from: Int, to: Int, box: Machine) -> Int {
  (first, second) =
    (pitches(all.get(from)?.sound else :pause), pitches(all.get(to)?.sound else :pause))
  if first.is_empty() or second.is_empty() or not (first + second).all(is_in_range) { return 0 }
  steps_between(first[first.size - 1], second[0], box)
}

fn fault(all: [Timed], at: Int, box: Machine) -> Reason? {
  turns = pitches(all[at].sound)
  if turns.first_where(hertz => not is_in_range(hertz)) is some(hertz) {
    return :out_of_range(hertz)
  }

  var kind = "pause", needed = max(1, leap(all, at - 1, at + 1, box))
  if turns.size > 0 {
    var slowest = 1
    for i in 1..turns.size {
      slowest = max(slowest, steps_between(turns[i - 1], turns[i], box))
    }

    kind = if turns.size > 2 { "trill" } else if turns[0] == turns[1] { "note" } else { "slide" }
    slur = leap(all, at, at + 1, box)
    needed = max(2, slowest * (turns.size - 1) + slur)
    while slur > needed - slur { needed += 1 }
  }

  longest = all[at].end - all[at].start + all[at].spare
  if longest >= needed { none } else { :too_brief(kind, needed * box.step_ms) }
}

pub fn misfit_of(phrase: Phrase, take reason: Reason) -> Misfit {
  Misfit { phrase: phrase.name, line_number: phrase.line_number, reason }
}

// The first fault on each line, and then the phrases that even the largest box couldn't finish.
// Those have no other faults, but they're still what follows the rest.
pub fn out_of_reach(written: Song) -> List<Misfit> {
  var held = copy written.phrases
  while nearest_step(held.sum(length_ms), written.machine) > 256 * 360 { _ = held.pop() }

  all = timetable(written)
  var found = List<Misfit>()
  for at, timed in all {
    if not held.any(phrase => phrase.lines.any(line => line.number == timed.line_number)) {
      continue
    }

    reason = fault(all, at, written.machine) else continue
    if found.any(earlier => earlier.line_number == timed.line_number) { continue }
    found.push(Misfit { phrase: timed.phrase, line_number: timed.line_number, reason })
  }

  found + written.phrases[held.size..].map(phrase => misfit_of(phrase, :past_largest_box))
}

// The furthest step that can be played with no tracks, with one, and so on. It lists everywhere
// that the first track could lead, then the second, until the song ends or there's nowhere new.
pub fn reaches(strips: Tape, shift: Int) -> List<Int> {
  (piston, valve, lever) = (strips.piston.heights, strips.valve.heights, strips.piston.follower)
  var starts: List<Int> = [0], seen = Set<Int>(), furthest: List<Int> = [0]
  while not starts.is_empty() {
    var next = List<Int>(), reach = furthest[furthest.size - 1]
    for start in starts {
      arrived = if furthest.size == 1 { 0 } else { start + shift }
      for end in arrived + 1..min(start + 360, piston.size) {
        (rise, spare) = (Int(piston[start]) - piston[end], 360 - (end - start))
        if rise > lever.climb * spare or -rise > lever.fall * spare { continue }
        if end == piston.size - 1 { return furthest + [end] }
        leaving = end - shift
        if leaving < arrived or seen.has(leaving) { continue }
        if valve[leaving..end + 1].all(height => height == 0) {
          seen.add(leaving)
          next.push(leaving)
          reach = max(reach, end)
        }
      }
    }

    starts = next
    furthest.push(reach)
  }

  furthest
}

// Where the sounds start and end, if those with no room for a shift between them count as one.
pub fn unbroken_runs(written: Song) -> List<(Int, Int)> {
  var runs = List<(Int, Int)>()
  for timed in timetable(written).filter(timed => timed.sound != :pause) {
    if runs.last() is some((_, end)) and timed.start - end < written.machine.shift_steps {
      runs[runs.size - 1].1 = timed.end
    } else {
      runs.push((timed.start, timed.end))
    }
  }

  runs
}

// A run fits a track alone if that leaves the piston time to get back to its first pitch.
pub fn reason_for_run(written: Song, start: Int, end: Int) -> Reason {
  box = written.machine
  inside = timetable(written).filter(timed => start <= timed.start and timed.end <= end)
  turns = inside.flat_map(timed => pitches(timed.sound))
  way_back = max(1, steps_between(turns[turns.size - 1], turns[0], box))
  if end - start + way_back <= 360 { return :hemmed_in(start * box.step_ms, end * box.step_ms) }
  :no_pause(start * box.step_ms, end * box.step_ms, box.shift_steps * box.step_ms)
}

// Whether the song's cams can be cut for its box.
pub fn has_cams(text: Str) -> Bool {
  written = song.parse(text)
  if not out_of_reach(written).is_empty() { return false }
  strips = tape_of(text)
  reaches(strips, written.machine.shift_steps)
    .first_items(written.machine.tracks + 1)
    .has(strips.steps())
}

pub data Air { fullness: Int, is_breathing: Bool, is_short: Bool }

// The bellows in each millisecond of the song. Air is in nanoliters, and fractions are in 65536ths,
// rounded down.
pub fn air_supply(valve: [u8], box: Machine) -> List<Air> {
  full = box.bellows_ml * 1_000_000
  var air = full, in_feeder = 0, breath_left_ms = 0, found = List<Air>()
  for ms in 0..(valve.size - 1) * box.step_ms {
    (step, part) = (ms / box.step_ms, ms % box.step_ms * 65536 / box.step_ms)
    opening = (Int(valve[step]) * (65536 - part) + Int(valve[step + 1]) * part) / 45
    torque = 65536 + ((-19661 * (ms * 65536 / (box.tracks * 360 * box.step_ms))) >> 16)
    if breath_left_ms > 0 {
      breath_left_ms -= 1
    } else if in_feeder > 0 {
      drive = torque - 26214 * pressure(air, full) / 65536
      pushed = min(in_feeder, 48_000 * drive / 65536)
      air += pushed
      in_feeder -= pushed
      if in_feeder == 0 { breath_left_ms = 100 }
    } else if full - air >= 4_000_000 {
      in_feeder = 4_000_000
    } else if opening == 0 {
      in_feeder = full - air
    }

    wanted = 24_000 * opening / 65536 * (pressure(air, full) * 65536).isqrt() / 65536
    is_short = wanted > air
    if not is_short { air -= wanted }
    found.push(Air { fullness: air * 65536 / full, is_breathing: breath_left_ms > 0, is_short })
  }

  found
}

// It falls from 100% to 60% as the reservoir empties.
fn pressure(air: Int, full: Int) -> Int { 39321 + 26215 * (air * 65536 / full) / 65536 }

// The phrases that run out of air, given the valve's height at each step.
pub fn short_of_air(written: Song, valve: [u8]) -> List<Misfit> {
  short_of_air_at(written.machine.step_ms, written, valve)
}

// The same, if the governor has the stack turn a degree in `step_ms`.
pub fn short_of_air_at(step_ms: StepMs, written: Song, valve: [u8]) -> List<Misfit> {
  supply = air_supply(valve, Machine { ..written.machine, step_ms })
  var found = List<Misfit>()
  for index, (start, end) in places(written) {
    late_ms = supply[start * step_ms..end * step_ms].find_where(air => air.is_short) else continue
    found.push(misfit_of(written.phrases[index], :out_of_air(start * step_ms + late_ms)))
  }

  found
}

// Whether a song with free changes has to be accepted.
pub fn can_play(text: Str) -> Bool {
  has_cams(text) and short_of_air(song.parse(text), tape_of(text).valve.heights).is_empty()
}
