// What it means to play a song as it's written. Only claims use this. It's stated afresh from the
// notation's rules, and mustn't call the code that it judges.
import ./follower { Follower, Height, is_ramp, leap_steps }
import ./machine { Machine, StepMs }
import ./pitch { Hertz }
import ./song { Gesture, Line, Phrase, Song, Sound }

// The piston and the valve have these heights, one for each step. They last as long as the song,
// and play each of its gestures between the steps nearest its written times.
pub spec fn plays_song(piston: [Height], valve: [Height], written: Song) -> Bool {
  gestures = gestures_in(written.phrases)
  piston.size == steps_taken(gestures, written.machine.step_ms) + 1
    and valve.size == piston.size
    and every at in 0..gestures.size { plays_gesture(piston, valve, gestures, at, written.machine) }
}

pub spec fn plays_gesture(
  piston: [Height],
  valve: [Height],
  gestures: [Gesture],
  at: Int,
  box: Machine,
) -> Bool {
  if at < 0 or at >= gestures.size { return false }
  start = steps_taken(gestures[..at], box.step_ms)
  end = steps_taken(gestures[..at + 1], box.step_ms)
  path = path_of(gestures[at].sound)
  next = if at + 1 < gestures.size { path_of(gestures[at + 1].sound) } else { none }
  valve_plays(valve, path, next, start, end)
    and if path is some(sung) { piston_plays(piston, box.follower, sung, next, start, end) }
}

// Every gesture in order, with the repeats written out.
pub spec fn gestures_in(phrases: [Phrase]) -> [Gesture] {
  phrases.flat_map(phrase => gestures_on(phrase.lines))
}

pub spec fn gestures_on(lines: [Line]) -> [Gesture] {
  lines.flat_map(line => repeated(line.gestures, line.times))
}

pub spec fn repeated(gestures: [Gesture], times: Int) -> [Gesture] {
  if times <= 0 { [] } else { repeated(gestures, times - 1) + gestures }
}

// Their whole length to the nearest step, with a half rounding up.
pub spec fn steps_taken(gestures: [Gesture], step_ms: StepMs) -> Int {
  opaque
  (2 * gestures.sum(gesture => gesture.ms) + step_ms) / (2 * step_ms)
}

// The pipe is 340 units long at a height of 0, where it sounds 1046.5 Hz. Its length for any other
// pitch is in inverse proportion, to the nearest unit.
pub spec fn height_for(hertz: Hertz) -> Int {
  opaque
  340 - (340 * 2093 + hertz) / (2 * hertz)
}

// A sound takes the piston back and forth between two heights. A slide or a note has one leg.
pub spec data Path { from: Int, to: Int, legs: Int }

pub spec fn path_of(sound: Sound) -> Path? {
  match sound {
    :pause => none
    :slide(from, to) => Path { from: height_for(from), to: height_for(to), legs: 1 }
    :trill(from, to, shakes) => Path {
      from: height_for(from),
      to: height_for(to),
      legs: 2 * shakes,
    }
  }
}

pub spec fn Path.height_after(self, legs: Int) -> Int {
  if legs % 2 == 0 { @from } else { @to }
}

// The legs share a sound's steps evenly.
pub spec fn leg_end(steps: Int, leg: Int, legs: Int) -> Int {
  opaque
  if legs > 0 { steps * leg / legs } else { 0 }
}

pub spec fn makes_leg(piston: [Height], path: Path, start: Int, end: Int, leg: Int) -> Bool {
  is_ramp(
    piston,
    start + leg_end(end - start, leg - 1, path.legs),
    start + leg_end(end - start, leg, path.legs),
    path.height_after(leg - 1),
    path.height_after(leg),
  )
}

// The piston makes every leg of a sound, evenly. If another sound touches it, its last steps slur
// to that one's pitch, as quickly as the follower allows. At least half its steps are left for what
// was written.
pub spec fn piston_plays(
  piston: [Height],
  lever: Follower,
  path: Path,
  next: Path?,
  start: Int,
  end: Int,
) -> Bool {
  opaque
  last = path.height_after(path.legs)
  target = if next is some(touching) { touching.from } else { last }
  slur_start = end - leap_steps(lever, last, target)
  0 < path.legs <= slur_start - start
    and end - slur_start <= slur_start - start
    and is_ramp(piston, slur_start, end, last, target)
    and every leg in 1..=path.legs { makes_leg(piston, path, start, slur_start, leg) }
}

// The valve is shut at both of these steps and all between.
pub spec fn is_shut(valve: [Height], start: Int, end: Int) -> Bool {
  0 <= start and end < valve.size and every step in start..=end { valve[step] == 0 }
}

// The valve is open at every step between these two, and there's at least one.
pub spec fn is_open(valve: [Height], start: Int, end: Int) -> Bool {
  0 <= start and start + 2 <= end < valve.size and every step in start + 1..end { valve[step] > 0 }
}

// The valve is shut in a pause and open in a sound, and stays open into a sound that touches it.
pub spec fn valve_plays(valve: [Height], path: Path?, next: Path?, start: Int, end: Int) -> Bool {
  if path is none {
    is_shut(valve, start, end)
  } else {
    is_open(valve, start, end) and (valve[end] > 0) == (next is not none)
  }
}

// The step at which the fixed change in this step's turn begins.
pub spec fn next_change(step: Int, shift: Int) -> Int { (step / 360 + 1) * 360 - shift }

// A fixed change includes both its ends, and the stack starts as if one had just ended.
pub spec fn is_in_change(step: Int, shift: Int) -> Bool {
  step % 360 == 0 or step % 360 >= 360 - shift
}

// The piston comes from park for a chirp's first sound, and goes back after its last.
pub spec fn steps_from_park(before: Path?, path: Path, park: Int, lever: Follower) -> Int {
  if before is none { leap_steps(lever, park, path.from) } else { 0 }
}

pub spec fn steps_to_park(path: Path, after: Path?, park: Int, lever: Follower) -> Int {
  if after is none { leap_steps(lever, path.height_after(path.legs), park) } else { 0 }
}

// A strip has this height throughout every fixed change that it gets to.
pub spec fn rests_in_changes(heights: [Height], height: Int, shift: Int) -> Bool {
  every step in 0..heights.size {
    if is_in_change(step, shift) { heights[step] == height }
  }
}
