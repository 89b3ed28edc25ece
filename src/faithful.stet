// What it means to play a song as it's written. Only claims use this. It's stated afresh from the
// notation's rules, and mustn't call the code that it judges.
import ./follower { Follower, Height, is_ramp, leap_steps }
import ./machine { Machine, StepMs }
import ./pitch { Hertz }
import ./song { Gesture, Line, Phrase, Song, Sound }

// The step at which each of some things starts, and then the one at which the last ends.
pub spec data Timing { steps: List<Int> }

pub spec fn Timing.step(self, at: Int) -> Int { @steps.get(at) else 0 }

// Each gesture lasts from the step nearest its written start to the one nearest its written end,
// and then what it has gained. All that follows is later by as much.
pub spec fn is_timing_of(timing: Timing, gestures: [Gesture], box: Machine) -> Bool {
  timing.steps.size == gestures.size + 1 and timing.step(0) == 0 and every at, gesture in gestures {
    0
      <= delay(timing, gestures, at + 1, box) - delay(timing, gestures, at, box)
      <= most_gain(gesture, rounded_steps(gestures, at, box.step_ms), box)
  }
}

pub spec fn delay(timing: Timing, gestures: [Gesture], at: Int, box: Machine) -> Int {
  if 0 <= at <= gestures.size {
    timing.step(at) - steps_taken(gestures[..at], box.step_ms)
  } else {
    0
  }
}

// With fixed changes, a pause that's been rounded to so many steps may gain whole steps worth up to
// its range or, if that's more, enough to last its second time rounded down.
pub spec fn most_gain(gesture: Gesture, steps: Int, box: Machine) -> Int {
  opaque

  claim result >= 0

  if box.changes is :free or gesture.sound is not :pause { return 0 }
  max(gesture.spare_ms / box.step_ms, (gesture.ms + gesture.spare_ms) / box.step_ms - steps)
}

// The steps from a gesture's rounded start to its rounded end, before it gains any.
pub spec fn rounded_steps(gestures: [Gesture], at: Int, step_ms: StepMs) -> Int {
  if at < 0 or at >= gestures.size { return 0 }
  steps_taken(gestures[..at + 1], step_ms) - steps_taken(gestures[..at], step_ms)
}

// Each pause may have any length in its range that's a whole number of steps, however it's rounded.
pub proof fn whole_lengths_are_allowed(timing: Timing, gestures: [Gesture], box: Machine) {
  require box.changes is :fixed, timing.steps.size == gestures.size + 1, timing.step(0) == 0
  require every at, gesture in gestures {
    steps = timing.step(at + 1) - timing.step(at)
    steps == rounded_steps(gestures, at, box.step_ms)
      or (gesture.sound is :pause
        and gesture.ms <= steps * box.step_ms <= gesture.ms + gesture.spare_ms)
  }

  claim is_timing_of(timing, gestures, box)
}

// A pause with no range gains nothing, and none passes its second time by as much as a step.
pub proof fn pauses_keep_to_ranges(timing: Timing, gestures: [Gesture], box: Machine, at: Int) {
  require is_timing_of(timing, gestures, box), 0 <= at < gestures.size

  (gesture, steps) = (gestures[at], timing.step(at + 1) - timing.step(at))
  claim if gesture.spare_ms == 0 { steps == rounded_steps(gestures, at, box.step_ms) }
  claim (steps - 1) * box.step_ms < gesture.ms + gesture.spare_ms
}

// With free changes, every gesture starts and ends at the step nearest its written time.
pub proof fn free_changes_delay_nothing(
  timing: Timing,
  gestures: [Gesture],
  box: Machine,
  at: Int,
) {
  require is_timing_of(timing, gestures, box), box.changes is :free, 0 <= at <= gestures.size
  claim timing.step(at) == steps_taken(gestures[..at], box.step_ms)
  decreases at

  if at > 0 { free_changes_delay_nothing(timing, gestures, box, at - 1) }
}

// The piston and the valve have these heights, one for each step. They last as long as the song,
// and play each of its gestures at a time that's allowed.
pub spec fn plays_song(piston: [Height], valve: [Height], written: Song, timing: Timing) -> Bool {
  gestures = gestures_in(written.phrases)
  is_timing_of(timing, gestures, written.machine)
    and piston.size == timing.step(gestures.size) + 1
    and valve.size == piston.size
    and every at in 0..gestures.size {
      plays_gesture(piston, valve, gestures, timing, at, written.machine)
    }
}

pub spec fn plays_gesture(
  piston: [Height],
  valve: [Height],
  gestures: [Gesture],
  timing: Timing,
  at: Int,
  box: Machine,
) -> Bool {
  if at < 0 or at >= gestures.size { return false }
  (start, end) = (timing.step(at), timing.step(at + 1))
  path = path_of(gestures[at].sound)
  next = if at + 1 < gestures.size { path_of(gestures[at + 1].sound) } else { none }
  valve_plays(valve, path, next, start, end)
    and if path is some(sung) { piston_plays(piston, box.follower, sung, next, start, end) }
}

// Every gesture in order, with the repeats written out.
pub spec fn gestures_in(phrases: [Phrase]) -> [Gesture] {
  phrases.flat_map(phrase => gestures_on(phrase.lines))
}

pub spec fn gestures_on(lines: [Line]) -> [Gesture] {
  lines.flat_map(line => repeated(line.gestures, line.times))
}

pub spec fn repeated(gestures: [Gesture], times: Int) -> [Gesture] {
  if times <= 0 { [] } else { repeated(gestures, times - 1) + gestures }
}

pub proof fn repeats_multiply(gestures: [Gesture], times: Int) {
  require times >= 0
  claim repeated(gestures, times).sum(gesture => gesture.ms)
    == times * gestures.sum(gesture => gesture.ms)
  decreases times

  if times > 0 { repeats_multiply(gestures, times - 1) }
}

// Their whole length to the nearest step, with a half rounding up.
pub spec fn steps_taken(gestures: [Gesture], step_ms: StepMs) -> Int {
  opaque
  (2 * gestures.sum(gesture => gesture.ms) + step_ms) / (2 * step_ms)
}

// The pipe is 340 units long at a height of 0, where it sounds 1046.5 Hz. Its length for any other
// pitch is in inverse proportion, to the nearest unit.
pub spec fn height_for(hertz: Hertz) -> Int {
  opaque
  340 - (340 * 2093 + hertz) / (2 * hertz)
}

// A sound takes the piston back and forth between two heights. A slide or a note has one leg.
pub spec data Path { from: Int, to: Int, legs: Int }

pub spec fn path_of(sound: Sound) -> Path? {
  match sound {
    :pause => none
    :slide(from, to) => Path { from: height_for(from), to: height_for(to), legs: 1 }
    :trill(from, to, shakes) => Path {
      from: height_for(from),
      to: height_for(to),
      legs: 2 * shakes,
    }
  }
}

pub spec fn Path.height_after(self, legs: Int) -> Int {
  if legs % 2 == 0 { @from } else { @to }
}

// The legs share a sound's steps evenly.
pub spec fn leg_end(steps: Int, leg: Int, legs: Int) -> Int {
  opaque
  if legs > 0 { steps * leg / legs } else { 0 }
}

pub spec fn makes_leg(piston: [Height], path: Path, start: Int, end: Int, leg: Int) -> Bool {
  is_ramp(
    piston,
    start + leg_end(end - start, leg - 1, path.legs),
    start + leg_end(end - start, leg, path.legs),
    path.height_after(leg - 1),
    path.height_after(leg),
  )
}

// The piston makes every leg of a sound, evenly. If another sound touches it, its last steps slur
// to that one's pitch, as quickly as the follower allows. At least half its steps are left for what
// was written.
pub spec fn piston_plays(
  piston: [Height],
  lever: Follower,
  path: Path,
  next: Path?,
  start: Int,
  end: Int,
) -> Bool {
  opaque
  last = path.height_after(path.legs)
  target = if next is some(touching) { touching.from } else { last }
  slur_start = end - leap_steps(lever, last, target)
  0 < path.legs <= slur_start - start
    and end - slur_start <= slur_start - start
    and is_ramp(piston, slur_start, end, last, target)
    and every leg in 1..=path.legs { makes_leg(piston, path, start, slur_start, leg) }
}

// The valve is shut at both of these steps and all between.
pub spec fn is_shut(valve: [Height], start: Int, end: Int) -> Bool {
  0 <= start and end < valve.size and every step in start..=end { valve[step] == 0 }
}

// The valve is open at every step between these two, and there's at least one.
pub spec fn is_open(valve: [Height], start: Int, end: Int) -> Bool {
  0 <= start and start + 2 <= end < valve.size and every step in start + 1..end { valve[step] > 0 }
}

// The valve is shut in a pause and open in a sound, and stays open into a sound that touches it.
pub spec fn valve_plays(valve: [Height], path: Path?, next: Path?, start: Int, end: Int) -> Bool {
  if path is none {
    is_shut(valve, start, end)
  } else {
    is_open(valve, start, end) and (valve[end] > 0) == (next is not none)
  }
}

// The step at which the fixed change in this step's turn begins.
pub spec fn next_change(step: Int, shift: Int) -> Int { (step / 360 + 1) * 360 - shift }

// A fixed change includes both its ends, and the stack starts as if one had just ended.
pub spec fn is_in_change(step: Int, shift: Int) -> Bool {
  step % 360 == 0 or step % 360 >= 360 - shift
}

// The piston comes from park for a chirp's first sound, and goes back after its last.
pub spec fn steps_from_park(before: Path?, path: Path, park: Int, lever: Follower) -> Int {
  if before is none { leap_steps(lever, park, path.from) } else { 0 }
}

pub spec fn steps_to_park(path: Path, after: Path?, park: Int, lever: Follower) -> Int {
  if after is none { leap_steps(lever, path.height_after(path.legs), park) } else { 0 }
}

// A strip has this height throughout every fixed change that it gets to.
pub spec fn rests_in_changes(heights: [Height], height: Int, shift: Int) -> Bool {
  every step in 0..heights.size {
    if is_in_change(step, shift) { heights[step] == height }
  }
}

// A sound lies between two changes, and leaves the piston time to come from park and to get back.
pub spec fn is_clear(
  before: Path?,
  path: Path?,
  after: Path?,
  start: Int,
  end: Int,
  park: Int,
  shift: Int,
  lever: Follower,
) -> Bool {
  sung = path else return true
  start % 360 >= steps_from_park(before, sung, park, lever)
    and end + steps_to_park(sung, after, park, lever) <= next_change(start, shift)
}

// The height of the song's first pitch, or 0 in a silent song.
pub spec fn park_height(gestures: [Gesture]) -> Int {
  first = gestures.find_where(gesture => gesture.sound is not :pause) else return 0
  path_of(gestures[first].sound)?.from else 0
}

// It's none for a pause, and beyond either end of the song.
pub spec fn gesture_path(gestures: [Gesture], at: Int) -> Path? {
  if 0 <= at < gestures.size { path_of(gestures[at].sound) } else { none }
}

// These gestures are all the pauses between two sounds, or at one end of the song.
pub spec fn is_silence(gestures: [Gesture], from: Int, to: Int) -> Bool {
  0 <= from < to <= gestures.size
    and (from == 0 or gestures[from - 1].sound is not :pause)
    and (to == gestures.size or gestures[to].sound is not :pause)
    and every at in from..to { gestures[at].sound is :pause }
}

// A silence has at least a step, and time for the piston to get from one sound to the next.
pub spec fn has_time_to_leap(
  timing: Timing,
  gestures: [Gesture],
  from: Int,
  to: Int,
  lever: Follower,
) -> Bool {
  steps = timing.step(to) - timing.step(from)
  steps >= 1
    and if gesture_path(gestures, from - 1) is some(before)
        and gesture_path(gestures, to) is some(after) {
          steps >= leap_steps(lever, before.height_after(before.legs), after.from)
        }
}

pub spec fn is_out_of_the_way(timing: Timing, gestures: [Gesture], at: Int, box: Machine) -> Bool {
  (before, after) = (gesture_path(gestures, at - 1), gesture_path(gestures, at + 1))
  (start, end) = (timing.step(at), timing.step(at + 1))
  is_clear(
    before,
    gesture_path(gestures, at),
    after,
    start,
    end,
    park_height(gestures),
    box.shift_steps,
    box.follower,
  )
}

// The pauses have lengths that they're allowed, and that leave room for fixed changes.
pub spec fn leaves_room(timing: Timing, gestures: [Gesture], box: Machine) -> Bool {
  is_timing_of(timing, gestures, box)
    and (every at in 0..gestures.size { is_out_of_the_way(timing, gestures, at, box) })
    and every from: Int, to: Int {
      if is_silence(gestures, from, to) {
        has_time_to_leap(timing, gestures, from, to, box.follower)
      }
    }
}

pub spec fn Timing.is_no_later(self, other: Timing) -> Bool {
  every at, step in @steps { step <= other.step(at) }
}

// It leaves room for fixed changes, and no other way of doing so has any gesture sooner.
pub spec fn is_earliest(timing: Timing, gestures: [Gesture], box: Machine) -> Bool {
  opaque
  leaves_room(timing, gestures, box) and every other: Timing {
    if leaves_room(other, gestures, box) { timing.is_no_later(other) }
  }
}
