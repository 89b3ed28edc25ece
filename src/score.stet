// Gives each gesture its place among the cam's steps, and checks that the followers can make it.
//
// timeline.stet lays the song out as entries, with every pause at its shortest, and faults.stet
// refuses it if any can't be played. With fixed changes, parking.stet then stretches pauses to make
// room. Last, `assemble` turns the entries into cues, which are what the tape is made from.
part timeline, faults, parking, proofs/stretching, proofs/earliest

import ./faithful {
  Path, Timing, gestures_in, gestures_on, is_timing_of, leaves_room, most_gain, path_of, repeated,
  steps_taken,
}
import ./follower { Follower, Height, leap_steps }
import ./machine { Machine, ShiftSteps, StepMs, steps_per_turn }
import ./misfit { Impossible, Misfit, Reason }
import ./pitch { Hertz }
import ./schedule { Slot }
import ./song { Count, Gesture, Line, Phrase, Song, Sound }

// Where a phrase starts and ends, in steps from the start of the song.
pub data Place { name: Text, line_number: Int, start: Size, end: Size }

pub fn Place.misfit(self, take reason: Reason) -> Misfit {
  Misfit { phrase: @name, line_number: @line_number, reason }
}

// A pause that has gained some steps, and where it now starts and ends.
pub data Stretch { line_number: Int, start: Size, end: Size, gain: Size }

// The piston goes back and forth between two heights, in legs that are equal to within a step. A
// slide has one leg.
pub data Sweep { from: Height, to: Height, legs: Count }

// A sound that the followers can make, or with no sweep, all the silence between two sounds. It's
// what's left of an Entry once that has been checked and given its final steps.
pub data Cue { sweep: Sweep?, start: Size, end: Size }

pub type Score {
  pub readonly follower: Follower,
  pub readonly start_height: Height,
  pub readonly cues: List<Cue>,
  pub readonly places: List<Place>,
  pub readonly stretches: List<Stretch>,
  pub readonly park: Park?,                // It's none if the changes are free.
  pub readonly timing: ProofOnly<Timing>,  // When each gesture is played.
}
  // The cues follow each other with no gap.
  claim every at, cue in @cues {
    cue.start == if at == 0 { 0 } else { @cues[at - 1].end }
  }

  // No two pauses touch.
  claim every at, cue in @cues {
    cue.sweep is not none or at == 0 or @cues[at - 1].sweep is not none
  }

  // Each is long enough for the piston's moves and the valve's.
  claim every at in 0..@cues.size { has_time(@cues, at, @follower) }

  // The piston starts at the first pitch.
  claim @start_height == first_height(@cues)

  // The piston parks where it starts, and every sound leaves it time to.
  claim if @park is some(park) {
    park.height == first_height(@cues)
      and every at in 0..@cues.size { is_clear(@cues, at, park, @follower) }
  }

pub fn Score.steps(self) -> Size { @cues.last()?.end else 0 }

// With fixed changes, the piston has to park after the song has ended.
pub fn Score.steps_to_cut(self) -> Size {
  if @park is none { @steps() } else { @steps().round_up(steps_per_turn) }
}

pub fn Sweep.height_after(self, legs: Int) -> Height {
  if legs % 2 == 0 { @from } else { @to }
}

// Sounds that touch are slurred. The first gives up this many steps, so that the second can start
// on time and on pitch.
pub fn Sweep.slur_steps(self, next: Sweep?, lever: Follower) -> Size {
  claim result == steps_between(path_of_sweep(self), path_of_sweep(next), lever)

  if next is some(touching) { lever.steps_needed(@height_after(@legs), touching.from) } else { 0 }
}

pub fn arrange(written: Song) -> Score {
  claim if succeeds { is_score_of(result, written) }
  claim if succeeds { (result.park is none) == (written.machine.changes is :free) }
  claim if succeeds and result.park is some(park) {
    park.shift == written.machine.shift_steps
      and park.height == faithful.park_height(gestures_in(written.phrases))
      and faithful.is_earliest(result.timing, gestures_in(written.phrases), written.machine)
      and result.steps() <= 360 * written.machine.tracks
  }

  timeline = lay_out(written)
  refuse_if_unplayable(written, timeline)
  match written.machine.changes {
    :free => assemble(written, timeline, written_times(timeline), none)
    :fixed => arrange_around_changes(written, timeline)
  }
}

// Returns the step at which each entry starts, and then the one at which the song ends, if nothing
// stretches.
fn written_times(timeline: Timeline) -> List<Size> {
  proved require timeline.box.changes is :free and is_all_playable(timeline)
  claim result.size == timeline.entries.size + 1 and result[0] == 0
  claim every at, entry in timeline.entries { result[at + 1] == entry.end.step }
  claim entries_fit(timeline.entries, result, none, timeline.box.follower) by {
    written_times_fit(timeline, result)
  }

  entries = timeline.entries
  List.filled_by(entries.size + 1, at => if at == 0 { 0 } else { entries[at - 1].end.step })
}

// Makes the score of a timeline whose entries have been given their times.
fn assemble(written: Song, timeline: Timeline, times: [Size], park: Park?) -> Score {
  proved require is_playable_timeline_of(timeline, written)
  proved require entries_fit(timeline.entries, times, park, timeline.box.follower)
  proved require if park is some(parked) { is_park_of(parked, timeline) }
  claim is_score_of(result, written) and result.park == park
  claim result.timing == timing_of(timeline, times)

  entries = timeline.entries
  cues = List.filled_by(entries.size, at => entries[at].cue(times[at], times[at + 1]))
  places = List.filled_by(written.phrases.size, at => Place {
    name: written.phrases[at].name,
    line_number: written.phrases[at].line_number,
    start: timeline.passages[at].start.stretched(entries, times),
    end: timeline.passages[at].end.stretched(entries, times),
  })

  spec timing = timing_of(timeline, times)
  proof entries_are_in_order(timeline)
  proof parks_at_first_pitch(timeline)
  proof times_every_gesture(timeline, times)
  proof cues_suit_gestures(timeline, times, park, cues)

  // The claims are proved without this step, but only by a much longer search.
  prove every at, place in places { is_place_of(place, written, timing, at) } by {
    prove is_passage_of(timeline.passages[at], timeline.marks, written, at)
  }

  Score {
    follower: timeline.box.follower,
    start_height: timeline.start_height(),
    cues,
    places,
    stretches: timeline.ranged_pauses.filter_map(pause => pause.stretch(entries, times)),
    park,
    timing: proof_only(timing),
  }
}

fn Entry.cue(self, start: Size, end: Size) -> Cue {
  match @demand {
    :silence => Cue { sweep: none, start, end }
    :sweep(sweep) => Cue { sweep, start, end }
    :out_of_range(_) => panic("its song was refused")
  }
}

// The rest is for claims.

// Each of the song's gestures has its cue, and each phrase its place.
pub spec fn is_score_of(arranged: Score, written: Song) -> Bool {
  (gestures, timing) = (gestures_in(written.phrases), arranged.timing)
  arranged.follower == written.machine.follower
    and is_timing_of(timing, gestures, written.machine)
    and (arranged.cues.last()?.end else 0) == timing.step(gestures.size)
    and arranged.cues.size == cue_count(gestures)
    and (every at in 0..gestures.size { has_cue(arranged.cues, gestures, timing, at) })
    and arranged.places.size == written.phrases.size
    and every at, place in arranged.places { is_place_of(place, written, timing, at) }
}

// Pauses that touch share a cue.
pub spec fn cue_count(gestures: [Gesture]) -> Int {
  claim result >= 0

  last = gestures.last() else return 0
  before = gestures[..gestures.size - 1]
  cue_count(before) + if last.sound is :pause and before.last()?.sound == :pause { 0 } else { 1 }
}

// A sound fills its cue's steps, and a pause lies within them.
pub spec fn has_cue(cues: [Cue], gestures: [Gesture], timing: Timing, at: Int) -> Bool {
  if at < 0 or at >= gestures.size { return false }
  cue = cues.get(cue_count(gestures[..at + 1]) - 1) else return false
  (start, end) = (timing.step(at), timing.step(at + 1))
  path_of_sweep(cue.sweep) == path_of(gestures[at].sound)
    and if gestures[at].sound is :pause {
      cue.start <= start and end <= cue.end
    } else {
      cue.start == start and end == cue.end
    }
}

pub spec fn is_place_of(place: Place, written: Song, timing: Timing, at: Int) -> Bool {
  phrases = written.phrases
  0 <= at < phrases.size
    and place.name == phrases[at].name
    and place.line_number == phrases[at].line_number
    and place.start == timing.step(gestures_in(phrases[..at]).size)
    and place.end == timing.step(gestures_in(phrases[..at + 1]).size)
}

pub spec fn path_of_sweep(sweep: Sweep?) -> Path? {
  sung = try sweep
  Path { from: sung.from, to: sung.to, legs: sung.legs }
}

// It's none for a pause, and beyond either end of the song.
pub spec fn path_at(cues: [Cue], at: Int) -> Path? {
  if 0 <= at < cues.size { path_of_sweep(cues[at].sweep) } else { none }
}

pub spec fn steps_between(before: Path?, after: Path?, lever: Follower) -> Int {
  if before is some(first) and after is some(second) {
    leap_steps(lever, first.height_after(first.legs), second.from)
  } else {
    0
  }
}

// The steps that the slower of a sound's legs needs.
pub spec fn leg_steps(path: Path, lever: Follower) -> Int {
  back = if path.legs > 1 { leap_steps(lever, path.to, path.from) } else { 0 }
  max(1, max(leap_steps(lever, path.from, path.to), back))
}

pub spec fn least_steps(before: Path?, path: Path?, after: Path?, lever: Follower) -> Int {
  sung = path else return max(1, steps_between(before, after, lever))
  slur = steps_between(path, after, lever)
  max(2, max(sung.legs * leg_steps(sung, lever) + slur, 2 * slur))
}

pub spec fn has_time(cues: [Cue], at: Int, lever: Follower) -> Bool {
  0 <= at < cues.size
    and cues[at].end - cues[at].start
      >= least_steps(path_at(cues, at - 1), path_at(cues, at), path_at(cues, at + 1), lever)
}
