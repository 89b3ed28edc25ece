// Turns the stack, a millisecond at a time. It knows only the cams, and not the written song. The
// governor holds the speed steady, so the spring's weakening shows only in the bellows.
import ./bellows { Bellows }
import ./faithful { is_shut }
import ./fraction { Fraction }
import ./follower { Height }
import ./machine { Machine, StepMs, steps_per_turn, unwound_torque }
import ./stack { Stack }
import ./tape { Span, valve_open }

// A light wire joins the valve's lever to the beak, which lags by about this long.
const beak_lag_ms = 8

// A height, with fraction.bits binary places.
pub type FineHeight = Int where 0 <= it <= 255 * fraction.one

pub data Frame {
  ms: Size,
  track: Size,
  piston: FineHeight,
  valve: Fraction,
  beak: Fraction,
  torque: Fraction,
  fullness: Fraction,
  pressure: Fraction,
  breath: Fraction?,
  is_out_of_air: Bool,
}

// Calls `visit` for each millisecond of the song, and once more for its end.
pub fn play<E>(cams: Stack, box: Machine, visit: fn(Frame) fails E) {
  claim before show(frame, _) { is_on_cams(frame, cams, box.step_ms) }
  claim before show(frame, _) { is_on_its_track(frame, cams, box.step_ms) }
  claim before show(frame, _) { is_full_if_rested(frame, cams.valve_heights(), box) }

  wound_ms = box.tracks * steps_per_turn * box.step_ms
  var air = Bellows(box.bellows_ml), beak: Fraction = 0, next = cams.read(0)
  spec valves = cams.valve_heights()

  for step in 0..=cams.steps() {
    invariant next.piston == cams.piston_heights()[step]
      and next.valve == cams.valve_heights()[step]
    invariant next.track < cams.tracks.size
      and cams.tracks[next.track].span.start <= step <= cams.tracks[next.track].span.end
    invariant air.has_rested(box.bellows_ml, rest_ms(valves, step * box.step_ms, box.step_ms))

    here = next
    is_end = step == cams.steps()
    if not is_end { next = cams.read(step + 1) }

    for within_step in 0..if is_end { 1 } else { box.step_ms } {
      invariant air.has_rested(
        box.bellows_ml,
        rest_ms(valves, step * box.step_ms + within_step, box.step_ms),
      )

      ms = step * box.step_ms + within_step

      // A track's last step is the last moment that the followers are on it.
      track = if within_step == 0 { here.track } else { next.track }
      piston = height_between(here.piston, next.piston, within_step, box.step_ms)
      valve = height_between(here.valve, next.valve, within_step, box.step_ms) / valve_open
      proof is_within_step(step, within_step, box.step_ms)
      proof is_within_span(cams.tracks[track].span, step, within_step, box.step_ms)
      torque = fraction.between(fraction.one, unwound_torque, fraction.ratio(ms, wound_ms))

      air.pump(torque, valve)
      has_air = air.blow(valve)
      beak += (valve - beak) / beak_lag_ms

      show(
        Frame {
          ms,
          track,
          piston,
          valve,
          beak,
          torque,
          fullness: air.fullness(),
          pressure: air.pressure(),
          breath: air.breath(),
          is_out_of_air: not has_air,
        },
        visit,
      )
    }
  }
}

fn height_between(from: Height, to: Height, since_ms: Size, step_ms: StepMs) -> FineHeight {
  require since_ms < step_ms
  claim (result - exact_height(from, to, since_ms, step_ms)).abs() <= 256 by { cases step_ms }

  fraction.between(
    Int(from) * fraction.one,
    Int(to) * fraction.one,
    fraction.ratio(since_ms, step_ms),
  )
}

// Every frame goes through here, since a claim can't name the calls of `visit` itself.
fn show<E>(frame: Frame, visit: fn(Frame) fails E) { visit(frame) }

// Both followers are within 1/200 of a unit of their cam's edge at the frame's time.
spec fn is_on_cams(frame: Frame, cams: Stack, step_ms: StepMs) -> Bool {
  is_on_edge(frame.piston, cams.piston_heights(), frame.ms, step_ms)
    and is_on_edge(frame.valve * valve_open, cams.valve_heights(), frame.ms, step_ms)
}

// The frame's time is within the part of the song that its track carries.
spec fn is_on_its_track(frame: Frame, cams: Stack, step_ms: StepMs) -> Bool {
  track = cams.tracks.get(frame.track) else return false
  track.span.start * step_ms <= frame.ms <= track.span.end * step_ms
}

// Whatever was sung before it, and however tired the spring, a rest fills the bellows within 100 ms
// for each of their milliliters, and 700 ms more.
spec fn is_full_if_rested(frame: Frame, valve: [Height], box: Machine) -> Bool {
  if rest_ms(valve, frame.ms + 1, box.step_ms) >= 100 * box.bellows_ml + 700 {
    frame.fullness == fraction.one
  }
}

// How long the valve has been shut, once so many milliseconds have been played.
spec fn rest_ms(valve: [Height], played_ms: Int, step_ms: StepMs) -> Int {
  claim result >= 0

  ms = played_ms - 1
  if ms < 0 or not is_shut(valve, ms / step_ms, ms.ceil_div(step_ms)) { return 0 }
  rest_ms(valve, ms, step_ms) + 1
}

spec fn is_on_edge(position: Int, heights: [Height], ms: Size, step_ms: StepMs) -> Bool {
  step = ms / step_ms
  if step >= heights.size { return false }
  next = heights[min(step + 1, heights.size - 1)]
  (position - exact_height(heights[step], next, ms % step_ms, step_ms)).abs() <= 65536 / 200
}

// A cam's edge is straight from one step to the next.
spec fn exact_height(from: Int, to: Int, since_ms: Int, step_ms: StepMs) -> Int {
  opaque
  65536 * from + (65536 * (to - from) * since_ms).floor_div(step_ms)
}

proof fn is_within_step(step: Int, since_ms: Int, step_ms: StepMs) {
  require 0 <= step, 0 <= since_ms < step_ms
  claim (step * step_ms + since_ms) / step_ms == step
    and (step * step_ms + since_ms) % step_ms == since_ms
    and (step * step_ms + since_ms).ceil_div(step_ms) == if since_ms == 0 { step } else { step + 1 }
}

proof fn is_within_span(span: Span, step: Int, since_ms: Int, step_ms: StepMs) {
  require 0 <= since_ms < step_ms, span.start <= step <= span.end, since_ms == 0 or step < span.end
  claim span.start * step_ms <= step * step_ms + since_ms <= span.end * step_ms
}
