// The whole song as two long strips, one for the piston and one for the air valve. The cams are
// cut from these.
import ./follower { Height, Profile }
import ./machine { steps_per_turn }
import ./score { Score, Stroke }

// The valve is shut at a height of 0, and wide open at this one.
pub const valve_open: Height = 45

pub type Tape { pub readonly piston: Profile, pub readonly valve: Profile }
  claim @piston.heights.size == @valve.heights.size
  claim @piston.follower == @valve.follower

pub fn Tape.steps(self) -> Size { @piston.steps() }

// The stretch of the tape that one track plays, including the heights at both ends.
pub data Span { start: Size, end: Size }

// A cam is a wheel, so the part that the song doesn't use has to lead back to where it began.
pub fn Tape.fits_one_turn(self, span: Span) -> Bool {
  require span.start <= span.end < @piston.heights.size

  spare_steps = steps_per_turn - (span.end - span.start)
  heights = @piston.heights
  spare_steps >= max(1, @piston.follower.steps_needed(heights[span.end], heights[span.start]))
}

pub fn unroll(arranged: Score) -> Tape {
  claim result.piston.follower == arranged.follower

  piston = piston_profile(arranged)
  valve = valve_profile(arranged)
  if piston.steps() != valve.steps() { panic("both profiles follow the same cues") }
  Tape { piston, valve }
}

fn piston_profile(arranged: Score) -> Profile {
  claim result.follower == arranged.follower

  cues = arranged.cues
  first_sound = cues.first_where(cue => cue.stroke is not none)?.stroke
  var piston = Profile(arranged.follower, first_sound?.from else 0)
  for at, cue in cues {
    next = cues.get(at + 1)?.stroke
    if cue.stroke is some(stroke) {
      add_stroke(
        edit piston,
        stroke,
        cue.end - cue.start - stroke.slur_steps(next, piston.follower),
      )
    }

    // A pause or a slur takes the piston to where the next sound starts.
    piston.ramp_to(next?.from else piston.last(), cue.end - piston.steps())
  }

  piston
}

fn add_stroke(edit piston: Profile, stroke: Stroke, steps: Size) {
  for leg in 1..=stroke.legs {
    leg_steps = steps * leg / stroke.legs - steps * (leg - 1) / stroke.legs
    piston.ramp_to(stroke.height_after(leg), leg_steps)
  }
}

// Sounds that touch are sung in one breath of air, without shutting the valve.
fn valve_profile(arranged: Score) -> Profile {
  claim result.follower == arranged.follower

  var valve = Profile(arranged.follower, 0)
  for at, cue in arranged.cues {
    if cue.stroke is none {
      valve.ramp_to(0, cue.end - cue.start)
    } else if arranged.cues.get(at + 1)?.stroke is none {
      add_chirp(edit valve, cue.end - valve.steps())
    }
  }

  valve
}

// Opens the valve and shuts it again. A very short chirp leaves no time to open it all the way.
fn add_chirp(edit valve: Profile, steps: Size) {
  lever = valve.follower
  var peak = valve_open
  while lever.steps_needed(0, peak) + lever.steps_needed(peak, 0) > steps { peak -= 1 }

  opening = lever.steps_needed(0, peak)
  shutting = lever.steps_needed(peak, 0)
  valve.ramp_to(peak, opening)
  valve.ramp_to(peak, steps - opening - shutting)
  valve.ramp_to(0, shutting)
}
