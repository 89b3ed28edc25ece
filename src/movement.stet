// Turns the stack, a millisecond at a time. It knows only the cams, and not the written song. The
// governor holds the speed steady, so the spring's weakening shows only in the bellows.
import ./bellows { Bellows }
import ./fixed { Fraction }
import ./machine { Machine, steps_per_turn }
import ./stack { Stack }
import ./tape { valve_open }

// The spring has one turn of the stack in it for each track, and ends with this much of its torque.
const unwound_torque = fixed.percent(70)

// A light wire joins the valve's lever to the beak, which lags by about this long.
const beak_lag_ms = 8

pub data Frame {
  ms: Size,
  track: Size,
  piston: Size,  // a height, with fixed.bits binary places
  valve: Fraction,
  beak: Fraction,
  torque: Fraction,
  fullness: Fraction,
  pressure: Fraction,
  breath: Fraction?,
  is_out_of_air: Bool,
}

// Calls `visit` for each millisecond of the song, and once more for its end.
pub fn play<E>(cams: Stack, box: Machine, visit: fn(Frame) fails E) {
  wound_ms = box.tracks * steps_per_turn * box.step_ms
  var air = Bellows(box.bellows_ml), beak: Fraction = 0, next = cams.read(0)

  for step in 0..=cams.steps() {
    here = next
    is_end = step == cams.steps()
    if not is_end { next = cams.read(step + 1) }

    for within_step in 0..if is_end { 1 } else { box.step_ms } {
      ms = step * box.step_ms + within_step
      part = fixed.ratio(within_step, box.step_ms)
      piston = fixed.between(Int(here.piston) * fixed.one, Int(next.piston) * fixed.one, part)
      valve =
        fixed.between(Int(here.valve) * fixed.one, Int(next.valve) * fixed.one, part) / valve_open
      torque = fixed.between(fixed.one, unwound_torque, fixed.ratio(ms, wound_ms))

      air.pump(torque)
      has_air = air.blow(valve)
      beak += (valve - beak) / beak_lag_ms

      visit(Frame {
        ms,
        track: here.track,
        piston,
        valve,
        beak,
        torque,
        fullness: air.fullness(),
        pressure: air.pressure(),
        breath: air.breath(),
        is_out_of_air: not has_air,
      })
    }
  }
}
