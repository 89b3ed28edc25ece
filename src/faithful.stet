// What it means to play a song as it's written. Only claims use this. It's stated afresh from the
// notation's rules, and mustn't call the code that it judges.
import ./follower { Follower, Height, is_ramp, leap_steps }

// A sound takes the piston back and forth between two heights. A slide or a note has one leg.
pub spec data Path { from: Int, to: Int, legs: Int }

pub spec fn Path.height_after(self, legs: Int) -> Int {
  if legs % 2 == 0 { @from } else { @to }
}

// The legs share a sound's steps evenly.
pub spec fn leg_end(steps: Int, leg: Int, legs: Int) -> Int {
  opaque
  if legs > 0 { steps * leg / legs } else { 0 }
}

pub spec fn makes_leg(piston: [Height], path: Path, start: Int, end: Int, leg: Int) -> Bool {
  is_ramp(
    piston,
    start + leg_end(end - start, leg - 1, path.legs),
    start + leg_end(end - start, leg, path.legs),
    path.height_after(leg - 1),
    path.height_after(leg),
  )
}

// The piston makes every leg of a sound, evenly. If another sound touches it, its last steps slur
// to that one's pitch, as quickly as the follower allows.
pub spec fn piston_plays(
  piston: [Height],
  lever: Follower,
  path: Path,
  next: Path?,
  start: Int,
  end: Int,
) -> Bool {
  opaque
  last = path.height_after(path.legs)
  target = if next is some(touching) { touching.from } else { last }
  slur_start = end - leap_steps(lever, last, target)
  0 < path.legs <= slur_start - start
    and is_ramp(piston, slur_start, end, last, target)
    and every leg in 1..=path.legs { makes_leg(piston, path, start, slur_start, leg) }
}

// The valve is shut at both of these steps and all between.
pub spec fn is_shut(valve: [Height], start: Int, end: Int) -> Bool {
  0 <= start and end < valve.size and every step in start..=end { valve[step] == 0 }
}

// The valve is open at every step between these two, and there's at least one.
pub spec fn is_open(valve: [Height], start: Int, end: Int) -> Bool {
  0 <= start and start + 2 <= end < valve.size and every step in start + 1..end { valve[step] > 0 }
}

// The valve is shut in a pause and open in a sound, and stays open into a sound that touches it.
pub spec fn valve_plays(valve: [Height], path: Path?, next: Path?, start: Int, end: Int) -> Bool {
  if path is none {
    is_shut(valve, start, end)
  } else {
    is_open(valve, start, end) and (valve[end] > 0) == (next is not none)
  }
}
