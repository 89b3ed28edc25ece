import ./machine { StepMs, TrackCount }
import ./plain
import ./samples { Part, SmallBellows }
import ./stages { bird_of, frames_of, tape_of }

test "the piston and the valve move evenly between two steps" {
  built = bird_of("step 4\nphrase a\nslide C7 D7 24")
  frames = frames_of(built)[..5]
  expect frames.map(frame => frame.piston * 100 / fraction.one)
    == [17000, 17075, 17150, 17225, 17300]
  expect frames.map(frame => fraction.rounded(4500, frame.valve)) == [0, 375, 750, 1125, 1500]
}

// The height of a cam's edge at any angle, which may be between two degrees.
fn height_at(cam: [u8], degrees: F64) -> F64 {
  whole = degrees.floor().to_int() else panic("it's finite")
  part = degrees - F64(whole)
  F64(cam[whole % 360]) * (1.0 - part) + F64(cam[(whole + 1) % 360]) * part
}

test "at every millisecond, the followers are on the cams" (parts: List<Part>, step_ms: StepMs) {
  built = bird_of(samples.singable_text_of(parts, step_ms))
  frames = frames_of(built)
  expect frames.size == built.cams.steps() * step_ms + 1

  for ms, frame in frames {
    degrees = F64(ms) / F64(step_ms)
    track = built.cams.tracks.first_where(one => degrees <= F64(one.span.end))
      else panic("the last track ends with the song")
    expect frame.ms == ms
    expect (F64(frame.piston) / 65536.0 - height_at(track.piston, degrees)).abs() < 0.001
    expect (F64(frame.valve) / 65536.0 * 45.0 - height_at(track.valve, degrees)).abs() < 0.002
  }
}

// The cams are cut for large bellows, so the small ones that play them may run out.
test "at every millisecond, the air and the breaths are a plain version's" (
  parts: List<Part>,
  step_ms: StepMs,
  bellows_ml: SmallBellows,
) {
  text = samples.singable_text_of(parts, step_ms)
  built = bird_of(text)
  box = Machine { ..built.machine, bellows_ml }
  var played = List<plain.Air>()
  play(built.cams, box, frame => played.push(plain.Air {
    fullness: frame.fullness,
    is_breathing: frame.breath is not none,
    is_short: frame.is_out_of_air,
  }))

  for ms, air in plain.air_supply(tape_of(text).valve.heights, box) { expect played[ms] == air }
}

test "at any speed, the spring loses 30% of its torque over one turn for each track" (
  tracks: TrackCount,
) {
  step_ms = each(1..21)
  built = bird_of("step {step_ms}\ntracks {tracks}\nphrase a\npause {359 * step_ms}")
  for frame in frames_of(built) {
    turns = F64(frame.ms) / F64(360 * step_ms)
    expect (F64(frame.torque) - 65536.0 * (1.0 - 0.3 * turns / F64(tracks))).abs() < 2.0
  }
}
