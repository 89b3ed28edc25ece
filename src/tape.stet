// The whole song as two long strips, one for the piston and one for the air valve. The cams are
// cut from these.
import ./faithful { Path, leg_end, makes_leg, next_change, rests_in_changes }
import ./song { Song }
import ./follower { Follower, Height, Profile, leap_steps }
import ./machine { steps_per_turn }
import ./score { Park, Score, Sweep, path_at, path_of_sweep }

// The valve is shut at a height of 0, and wide open at this one.
pub const valve_open: Height = 45

pub type Tape { pub readonly piston: Profile, pub readonly valve: Profile }
  claim @piston.heights.size == @valve.heights.size
  claim @piston.follower == @valve.follower

pub fn Tape.steps(self) -> Size { @piston.steps() }

// The part of the tape that one track plays, including the heights at both ends.
pub data Span { start: Size, end: Size }

// A cam is a wheel, so the part that the song doesn't use has to lead back to where it began.
pub fn Tape.fits_one_turn(self, span: Span) -> Bool {
  require span.start <= span.end < @piston.heights.size
  spec spare = 360 - (span.end - span.start)
  spec rise = Int(@piston.heights[span.start]) - @piston.heights[span.end]
  claim result
    == (spare > 0 and -@piston.follower.fall * spare <= rise <= @piston.follower.climb * spare)

  spare_steps = steps_per_turn - (span.end - span.start)
  heights = @piston.heights
  spare_steps >= max(1, @piston.follower.steps_needed(heights[span.end], heights[span.start]))
}

pub fn unroll(arranged: Score) -> Tape {
  claim result.piston.follower == arranged.follower and result.steps() == arranged.steps_to_cut()
  claim every at in 0..arranged.cues.size {
    piston_plays_cue(result.piston.heights, arranged, at)
      and valve_plays_cue(result.valve.heights, arranged, at)
  }

  claim if arranged.park is some(park) {
    rests_in_changes(result.piston.heights, park.height, park.shift)
      and rests_in_changes(result.valve.heights, 0, park.shift)
  }

  Tape { piston: piston_profile(arranged), valve: valve_profile(arranged) }
}

pub spec fn piston_plays_cue(piston: [Height], arranged: Score, at: Int) -> Bool {
  cues = arranged.cues
  path = path_at(cues, at) else return true
  faithful.piston_plays(
    piston,
    arranged.follower,
    path,
    path_at(cues, at + 1),
    cues[at].start,
    cues[at].end,
  )
}

pub spec fn valve_plays_cue(valve: [Height], arranged: Score, at: Int) -> Bool {
  cues = arranged.cues
  0 <= at < cues.size
    and faithful.valve_plays(
      valve,
      path_at(cues, at),
      path_at(cues, at + 1),
      cues[at].start,
      cues[at].end,
    )
}

// A tape that plays each of a song's cues plays the song.
pub proof fn plays_the_song(strips: Tape, arranged: Score, written: Song) {
  require score.is_score_of(arranged, written), strips.steps() >= arranged.steps()
  require every at in 0..arranged.cues.size {
    piston_plays_cue(strips.piston.heights, arranged, at)
      and valve_plays_cue(strips.valve.heights, arranged, at)
  }

  piston = strips.piston.heights[..arranged.steps() + 1]
  valve = strips.valve.heights[..arranged.steps() + 1]
  claim faithful.plays_song(piston, valve, written, arranged.timing)

  gestures = faithful.gestures_in(written.phrases)
  prove every at in 0..gestures.size {
    faithful.plays_gesture(piston, valve, gestures, arranged.timing, at, written.machine)
  } by {
    cue = score.cue_count(gestures[..at + 1]) - 1
    cue_is_within_song(strips, arranged, cue)
  }
}

// What's cut after the song's end plays no part in any cue.
proof fn cue_is_within_song(strips: Tape, arranged: Score, at: Int) {
  require 0 <= at < arranged.cues.size, strips.steps() >= arranged.steps()
  require piston_plays_cue(strips.piston.heights, arranged, at)
  require valve_plays_cue(strips.valve.heights, arranged, at)
  claim piston_plays_cue(strips.piston.heights[..arranged.steps() + 1], arranged, at)
  claim valve_plays_cue(strips.valve.heights[..arranged.steps() + 1], arranged, at)

  (cues, last) = (arranged.cues, arranged.steps())

  // Without this step, the search for a proof doesn't always find one.
  if path_at(cues, at) is some(path) {
    (next, start, end) = (path_at(cues, at + 1), cues[at].start, cues[at].end)
    prove end <= last
    sound_is_within(strips.piston.heights, last, arranged.follower, path, next, start, end)
  }
}

proof fn sound_is_within(
  piston: [Height],
  last: Int,
  lever: Follower,
  path: Path,
  next: Path?,
  start: Int,
  end: Int,
) {
  require end <= last < piston.size, faithful.piston_plays(piston, lever, path, next, start, end)
  claim faithful.piston_plays(piston[..last + 1], lever, path, next, start, end)
}

fn piston_profile(arranged: Score) -> Profile {
  claim result.follower == arranged.follower and result.steps() == arranged.steps_to_cut()
  claim every at in 0..arranged.cues.size { piston_plays_cue(result.heights, arranged, at) }
  claim is_parked(result.heights, arranged.park)

  cues = arranged.cues
  var piston = Profile(arranged.follower, arranged.start_height)
  for at, cue in cues {
    spec reached = if at == cues.size and path_at(cues, at - 1) is none { at - 1 } else { at }

    invariant piston.steps() == if reached <= 0 { 0 } else { cues[reached - 1].end }
    invariant if path_at(cues, at) is some(path) { piston.last() == path.from }
    invariant if path_at(cues, reached) is none {
      piston.last()
        == if path_at(cues, reached - 1) is some(path) {
          path.height_after(path.legs)
        } else {
          score.first_height(cues)
        }
    }

    invariant is_parked(piston.heights, arranged.park) and piston.follower == arranged.follower

    spec before = piston.heights
    prove score.has_time(cues, at, arranged.follower)
    prove if arranged.park is some(park) {
      score.is_clear(cues, at - 1, park, arranged.follower)
        and score.is_clear(cues, at, park, arranged.follower)
        and score.is_clear(cues, at + 1, park, arranged.follower)
    }

    next = cues.get(at + 1)?.sweep
    if cue.sweep is some(sweep) {
      add_sound(edit piston, sweep, next, cue.end - cue.start)
    } else if next is some(awaited) {
      add_silence(edit piston, awaited.from, cue.end, arranged.park)
    }

    proof cues_are_kept(before, piston.heights, arranged, at)
  }

  spec sung = piston.heights
  prove if arranged.park is some(park) {
    score.is_clear(cues, cues.size - 1, park, arranged.follower)
      and score.is_clear(cues, cues.size - 2, park, arranged.follower)
  }

  last_height = arranged.park?.height else piston.last()
  add_silence(edit piston, last_height, arranged.steps_to_cut(), arranged.park)
  proof cues_are_kept(sung, piston.heights, arranged, cues.size)
  piston
}

// Takes the piston evenly to a height, by way of park if there are fixed changes before the end.
fn add_silence(edit piston: Profile, to: Height, end: Size, park: Park?) {
  proved require has_time_for_silence(piston, to, end, park)
  claim piston.follower == old piston.follower and piston.steps() == end and piston.last() == to
  claim (old piston.heights).is_prefix_of(piston.heights)
  claim if is_parked(old piston.heights, park) { is_parked(piston.heights, park) }

  (first_turn, last_turn) = (piston.steps() / steps_per_turn, end / steps_per_turn)
  if park is some(parked) and first_turn < last_turn {
    piston.ramp_to(parked.height, (first_turn + 1) * steps_per_turn - parked.shift - piston.steps())
    piston.ramp_to(parked.height, last_turn * steps_per_turn - piston.steps())
  }

  piston.ramp_to(to, end - piston.steps())
}

spec fn is_parked(piston: [Height], park: Park?) -> Bool {
  if park is some(parked) { rests_in_changes(piston, parked.height, parked.shift) }
}

spec fn has_time_for_silence(piston: Profile, to: Height, end: Size, park: Park?) -> Bool {
  (lever, start, from) = (piston.follower, piston.steps(), piston.last())
  parked = park else return end - start >= leap_steps(lever, from, to)
  if start / 360 < end / 360 {
    next_change(start, parked.shift) - start >= leap_steps(lever, from, parked.height)
      and end % 360 >= leap_steps(lever, parked.height, to)
      and end < next_change(end, parked.shift)
  } else {
    end - start >= leap_steps(lever, from, to) and end < next_change(end, parked.shift)
  }
}

// Adds each leg of a sound, and then the slur to the next one if they touch.
fn add_sound(edit piston: Profile, sweep: Sweep, next: Sweep?, steps: Size) {
  spec path = Path { from: sweep.from, to: sweep.to, legs: sweep.legs }
  proved require piston.last() == sweep.from
  proved require steps >= score.least_steps(none, path, path_of_sweep(next), piston.follower)
  claim piston.follower == old piston.follower and piston.steps() == (old piston).steps() + steps
  claim (old piston.heights).is_prefix_of(piston.heights)
  claim piston.last() == (next?.from else sweep.height_after(sweep.legs))
  claim faithful.piston_plays(
    piston.heights,
    piston.follower,
    path,
    path_of_sweep(next),
    (old piston).steps(),
    piston.steps(),
  )

  slur_steps = sweep.slur_steps(next, piston.follower)
  add_sweep(edit piston, sweep, steps - slur_steps)
  piston.ramp_to(next?.from else piston.last(), slur_steps)
}

fn add_sweep(edit piston: Profile, sweep: Sweep, steps: Size) {
  spec path = Path { from: sweep.from, to: sweep.to, legs: sweep.legs }
  proved require piston.last() == sweep.from
  proved require steps >= path.legs * score.leg_steps(path, piston.follower)
  claim piston.follower == old piston.follower and piston.steps() == (old piston).steps() + steps
  claim (old piston.heights).is_prefix_of(piston.heights)
  claim piston.last() == sweep.height_after(sweep.legs)
  claim every leg in 1..=path.legs {
    makes_leg(piston.heights, path, (old piston).steps(), piston.steps(), leg)
  }

  spec start = piston.steps()
  for done in 0..sweep.legs {
    invariant piston.steps() == start + leg_end(steps, done, path.legs)
    invariant every leg in 1..=done { makes_leg(piston.heights, path, start, start + steps, leg) }

    proof legs_share_evenly(steps, done, path.legs, score.leg_steps(path, piston.follower))
    leg_steps = steps * (done + 1) / sweep.legs - steps * done / sweep.legs
    piston.ramp_to(sweep.height_after(done + 1), leg_steps)
  }
}

proof fn legs_share_evenly(steps: Int, leg: Int, legs: Int, least: Int) {
  require 0 <= leg < legs, 0 <= least, legs * least <= steps
  claim leg_end(steps, leg + 1, legs) - leg_end(steps, leg, legs) >= least
}

proof fn cues_are_kept(before: [Height], after: [Height], arranged: Score, count: Size) {
  require before.is_prefix_of(after),
    every at in 0..count { piston_plays_cue(before, arranged, at) }
  claim every at in 0..count { piston_plays_cue(after, arranged, at) } by {
    cues = arranged.cues
    if path_at(cues, at) is some(path) {
      next = path_at(cues, at + 1)
      sound_is_kept(before, after, arranged.follower, path, next, cues[at].start, cues[at].end)
    }
  }
}

proof fn sound_is_kept(
  before: [Height],
  after: [Height],
  lever: Follower,
  path: Path,
  next: Path?,
  start: Int,
  end: Int,
) {
  require before.is_prefix_of(after), faithful.piston_plays(before, lever, path, next, start, end)
  claim faithful.piston_plays(after, lever, path, next, start, end)
}

// Sounds that touch are sung in one breath of air, without shutting the valve.
fn valve_profile(arranged: Score) -> Profile {
  claim result.follower == arranged.follower and result.steps() == arranged.steps_to_cut()
  claim every at in 0..arranged.cues.size { valve_plays_cue(result.heights, arranged, at) }
  claim if arranged.park is some(park) { rests_in_changes(result.heights, 0, park.shift) }

  cues = arranged.cues
  var valve = Profile(arranged.follower, 0)
  spec var added = 0
  for at, cue in cues {
    invariant valve.follower == arranged.follower and valve.last() == 0
    invariant 0 <= added <= at and valve.steps() == if added == 0 { 0 } else { cues[added - 1].end }
    invariant every done in 0..added { valve_plays_cue(valve.heights, arranged, done) }
    invariant every waiting in added..at {
      valve.steps() <= cues[waiting].start
        and cues[waiting].end <= cues[at - 1].end
        and cues[waiting].sweep is not none
    }

    invariant if arranged.park is some(park) {
      rests_in_changes(valve.heights, 0, park.shift)
        and (added == at or cues[at - 1].end <= next_change(valve.steps(), park.shift))
    }

    invariant added == at or path_at(cues, at) is not none

    prove if arranged.park is some(park) { score.is_clear(cues, at, park, arranged.follower) }
    if cue.sweep is none {
      valve.ramp_to(0, cue.end - cue.start)
      spec added = at + 1
    } else if cues.get(at + 1)?.sweep is none {
      add_chirp(edit valve, cue.end - valve.steps())
      spec added = at + 1
    }
  }

  valve.ramp_to(0, arranged.steps_to_cut() - arranged.steps())
  valve
}

// Opens the valve and shuts it again. A very short chirp leaves no time to open it all the way.
fn add_chirp(edit valve: Profile, steps: Size) {
  proved require valve.last() == 0 and steps >= 2
  claim valve.follower == old valve.follower and valve.steps() == (old valve).steps() + steps
  claim (old valve.heights).is_prefix_of(valve.heights) and valve.last() == 0
  claim faithful.is_open(valve.heights, (old valve).steps(), valve.steps())

  lever = valve.follower
  var peak = valve_open
  while lever.steps_needed(0, peak) + lever.steps_needed(peak, 0) > steps {
    invariant peak >= 1

    peak -= 1
  }

  opening = lever.steps_needed(0, peak)
  shutting = lever.steps_needed(peak, 0)
  valve.ramp_to(peak, opening)
  valve.ramp_to(peak, steps - opening - shutting)
  valve.ramp_to(0, shutting)
}
