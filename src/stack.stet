// The stack of cams, as it would be cut. Step s of the song is at s % 360 degrees on its track.
import ./faithful { rests_in_changes }
import ./follower { Follower, Height, Profile, rides }
import ./machine { Changes, ShiftSteps, steps_per_turn }
import ./tape { Span, Tape }

// A height for each degree.
pub type Cam = List<Height> where it.size == steps_per_turn

pub data Track { span: Span, piston: Cam, valve: Cam }

// The follower can ride the whole way round, including from 359 degrees back to 0.
spec fn rides_round(lever: Follower, cam: [Height]) -> Bool {
  every angle in 0..360 { rides(lever, cam[angle], cam[(angle + 1) % 360]) }
}

// For a whole shift, both valve cams are shut and the two piston cams are at the same height.
// That height may be changing.
spec fn is_quiet_change(from: Track, to: Track, shift: Int) -> Bool {
  to.span.start + shift == from.span.end and every step in to.span.start..=from.span.end {
    from.valve[step % 360] == 0
      and to.valve[step % 360] == 0
      and from.piston[step % 360] == to.piston[step % 360]
  }
}

spec fn carries(cam: [Height], strip: Profile, span: Span) -> Bool {
  span.end < strip.heights.size
    and every step in span.start..=span.end { cam[step % 360] == strip.heights[step] }
}

pub type Stack {
  pub readonly follower: Follower,
  pub readonly shift: ShiftSteps,
  pub readonly changes: Changes,
  pub readonly tracks: List<Track>,
}
  claim @tracks.size > 0 and @tracks[0].span.start == 0
  claim every track in @tracks {
    rides_round(@follower, track.piston) and rides_round(@follower, track.valve)
  }
  claim if @changes is :free { has_free_changes(@tracks, @shift) }
  claim if @changes is :fixed { has_fixed_changes(@tracks, @shift) }

// Each change is quiet, a track is played for less than a turn, and one change ends before the next
// begins.
spec fn has_free_changes(tracks: [Track], shift: Int) -> Bool {
  (every i in 1..tracks.size { is_quiet_change(tracks[i - 1], tracks[i], shift) })
    and (every track in tracks { 0 < track.span.end - track.span.start < 360 })
    and every i in 2..tracks.size { tracks[i - 2].span.end <= tracks[i].span.start }
}

// Each track plays a turn from 0 degrees, and only the last may stop short. From the start of the
// change round to 0, every valve cam is shut, and every piston cam is flat and at the same height.
spec fn has_fixed_changes(tracks: [Track], shift: Int) -> Bool {
  every i, track in tracks {
    track.span.start == 360 * i
      and track.span.start < track.span.end <= 360 * (i + 1)
      and (track.span.end == 360 * (i + 1) or i == tracks.size - 1)
      and every angle in 0..360 {
        if angle == 0 or angle >= 360 - shift {
          track.valve[angle] == 0 and track.piston[angle] == tracks[0].piston[0]
        }
      }
  }
}

// The tracks cover the tape, each fits on a wheel, and they overlap by a shift with the valve shut.
pub fn is_valid_split(strips: Tape, spans: [Span], shift: ShiftSteps) -> Bool {
  spans.size > 0
    and spans[0].start == 0
    and spans[spans.size - 1].end == strips.steps()
    and spans.all(span => span.start < span.end <= strips.steps() and strips.fits_one_turn(span))
    and every i in 1..spans.size {
      spans[i].start + shift == spans[i - 1].end
        and spans[i - 1].end < spans[i].end
        and (i == 1 or spans[i - 2].end <= spans[i].start)
        and every step in spans[i].start..=spans[i - 1].end { strips.valve.heights[step] == 0 }
    }
}

// Cuts a track from each span of a tape.
pub fn cut_for_free_changes(strips: Tape, spans: [Span], shift: ShiftSteps) -> Stack {
  proved require is_valid_split(strips, spans, shift)
  require is_valid_split(strips, spans, shift)
  claim result.follower == strips.piston.follower and result.shift == shift
  claim result.changes is :free
  claim result.tracks.size == spans.size

  // The tracks run to the tape's end, and each has its part of the tape exactly.
  claim result.steps() == strips.steps()
  claim result.piston_heights() == strips.piston.heights
    and result.valve_heights() == strips.valve.heights
  claim every track in result.tracks {
    carries(track.piston, strips.piston, track.span)
      and carries(track.valve, strips.valve, track.span)
  }

  tracks = spans.map(span => Track {
    span,
    piston: cam_for_free_changes(strips.piston, span),
    valve: cam_for_free_changes(strips.valve, span),
  })

  cams = Stack { follower: strips.piston.follower, shift, changes: :free, tracks }
  proof gives_back(cams, strips)
  cams
}

// Cuts a track from each turn of a tape, for a song that ends somewhere in the last.
pub fn cut_for_fixed_changes(strips: Tape, steps: Size, shift: ShiftSteps) -> Stack {
  proved require strips.steps() == steps.round_up(360)
  proved require rests_in_changes(strips.piston.heights, strips.piston.heights[0], shift)
  proved require rests_in_changes(strips.valve.heights, 0, shift)
  require steps > 0  // An empty song is refused when it's read.
  claim result.follower == strips.piston.follower and result.shift == shift
  claim result.changes is :fixed and result.tracks.size == steps.ceil_div(360)
  claim result.steps() == steps and result.tracks[0].piston[0] == strips.piston.heights[0]
  claim result.piston_heights() == strips.piston.heights[..steps + 1]
    and result.valve_heights() == strips.valve.heights[..steps + 1]

  tracks = List.filled_by(strips.steps() / steps_per_turn, turn => {
    (start, end) = (turn * steps_per_turn, (turn + 1) * steps_per_turn)
    Track {
      span: Span { start, end: min(end, steps) },
      piston: cam_for_fixed_changes(strips.piston, start),
      valve: cam_for_fixed_changes(strips.valve, start),
    }
  })

  cams = Stack { follower: strips.piston.follower, shift, changes: :fixed, tracks }
  proof gives_back(cams, strips)
  cams
}

// A turn of a strip closes a wheel by itself, if it ends at the height where it began.
fn cam_for_fixed_changes(strip: Profile, start: Size) -> Cam {
  require start + steps_per_turn < strip.heights.size
  claim every angle in 0..360 { result[angle] == strip.heights[start + angle] }
  claim if strip.heights[start + 360] == strip.heights[start] {
    rides_round(strip.follower, result)
  }

  copy strip.heights[start..start + steps_per_turn]
}

proof fn gives_back(cams: Stack, strips: Tape) {
  require cams.steps() <= strips.steps()
  require every track in cams.tracks {
    carries(track.piston, strips.piston, track.span)
      and carries(track.valve, strips.valve, track.span)
  }

  claim cams.piston_heights() == strips.piston.heights[..cams.steps() + 1]
    and cams.valve_heights() == strips.valve.heights[..cams.steps() + 1]

  prove every step in 0..=cams.steps() {
    cams.piston_heights()[step] == strips.piston.heights[step]
      and cams.valve_heights()[step] == strips.valve.heights[step]
  } by {
    track = cams.track_at(step)
    prove track.span.start <= step <= track.span.end
  }
}

// Wraps a part of a strip round a wheel, and closes the wheel with an even ramp.
fn cam_for_free_changes(strip: Profile, span: Span) -> Cam {
  require span.start <= span.end < strip.heights.size
  require steps_per_turn - (span.end - span.start)
    >= max(1, strip.follower.steps_needed(strip.heights[span.end], strip.heights[span.start]))
  claim rides_round(strip.follower, result)
  claim carries(result, strip, span)

  var edge = strip.part(span.start, span.end)
  edge.ramp_to(strip.heights[span.start], steps_per_turn - (span.end - span.start))
  List.filled_by(
    steps_per_turn,
    angle => edge.heights[(angle - span.start).floor_mod(steps_per_turn)],
  )
}

pub fn Stack.steps(self) -> Size { @tracks[@tracks.size - 1].span.end }

// The heights that the followers meet as the stack turns, one for each step of the song.
pub spec fn Stack.piston_heights(self) -> [Height] {
  range_list(0, @steps() + 1).map(step => @track_at(step).piston[step.floor_mod(360)])
}

pub spec fn Stack.valve_heights(self) -> [Height] {
  range_list(0, @steps() + 1).map(step => @track_at(step).valve[step.floor_mod(360)])
}

spec fn Stack.track_at(self, step: Int) -> Track {
  @tracks[@tracks.find_where(track => step <= track.span.end) else 0]
}

// What's under the followers at one step. They count as on a track until they've wholly left it.
pub data Reading { track: Size, piston: Height, valve: Height }

pub fn Stack.read(self, step: Size) -> Reading {
  require step <= @steps()
  claim result.track < @tracks.size
  claim @tracks[result.track].span.start <= step <= @tracks[result.track].span.end
  claim result.track == 0 or @tracks[result.track - 1].span.end < step
  claim result.piston == @piston_heights()[step] and result.valve == @valve_heights()[step]

  track =
    @tracks.find_where(candidate => step <= candidate.span.end) else panic("the last one does")
  angle = step % steps_per_turn
  Reading { track, piston: @tracks[track].piston[angle], valve: @tracks[track].valve[angle] }
}
