// These listen to the WAV file itself, and compare what they hear with the written song.
import ./bird
import ./machine { StepMs }
import ./samples { Part }
import ./song

fn recorded(built: Bird) -> List<i16> {
  var wav = List<u8>()
  write_wav(built, bytes => wav.extend(bytes))
  wav[44..].chunks(2).map(pair => i16.wrap(Int(pair[0]) + 256 * Int(pair[1])))
}

// Times the upward crossings of zero in the 4 ms around a moment.
fn hertz_at(sound: [i16], ms: Int) -> F64 {
  var crossings = List<F64>()
  for i in (ms - 2) * 48..(ms + 2) * 48 {
    (before, after) = (F64(sound[i]), F64(sound[i + 1]))
    if before < 0.0 and after >= 0.0 { crossings.push(F64(i) + before / (before - after)) }
  }

  48_000.0 * F64(crossings.size - 1) / (crossings[crossings.size - 1] - crossings[0])
}

// The pipe's length changes evenly, and its pitch is inversely proportional to that.
fn hertz_between(from: Int, to: Int, part: F64) -> F64 {
  1.0 / ((1.0 - part) / F64(from) + part / F64(to))
}

// Rounding a pitch and then a ramp to whole heights can cost 1.8% at the top of the range.
fn is_close(heard: F64, written: F64) -> Bool { (heard / written - 1.0).abs() < 0.02 }

test "a slide is heard at its pitch all the way along" {
  (from, to) = each((1047, 4186), (4186, 1047), (2093, 3136))
  sound = recorded(bird.build(song.parse("phrase a\nslide {from} {to} 1000")))
  for ms in 20..990 {
    expect is_close(hertz_at(sound, ms), hertz_between(from, to, F64(ms) / 1000.0))
  }
}

test "with a governor, a slide has the same pitches at the same degrees" {
  step_ms = each(2, 8)
  built = bird.build(song.parse("phrase a\nslide 2093 3136 1000"))
  sound = recorded(built.with_governor(step_ms))
  for degree in 10..195 {
    expect is_close(
      hertz_at(sound, degree * step_ms),
      hertz_between(2093, 3136, F64(degree) / 200.0),
    )
  }
}

test "a quick trill is heard at its pitch between the cam's steps, and on a later track" {
  text = "step 20\nphrase a\nnote C6 50, pause 7950, trill 2093 2637 960 6"
  sound = recorded(bird.build(song.parse(text)))
  for ms in 40..920 {
    part = F64(80 - (ms % 160 - 80).abs()) / 80.0
    expect is_close(hertz_at(sound, 8000 + ms), hertz_between(2093, 2637, part))
  }
}

test "the file holds all that the whistle plays, in order" (parts: List<Part>, step_ms: StepMs) {
  built = bird.build(song.parse(samples.singable_text_of(parts.first_items(3), step_ms)))
  var pipe = Whistle(), played = List<i16>()
  built.play((_, frame) => played.extend(pipe.blow(frame)))
  for _ in 0..40 { played.extend(pipe.ring_out()) }
  expect recorded(built) == played
}

test "the header is that of 16-bit mono PCM at 48 kHz" {
  expect header(3) == concat([
    "RIFF",
    [u8(42), 0, 0, 0],
    "WAVEfmt ",
    [u8(16), 0, 0, 0, 1, 0, 1, 0],
    [u8(0x80), 0xbb, 0, 0, 0, 0x77, 1, 0, 2, 0, 16, 0],
    "data",
    [u8(6), 0, 0, 0],
  ])
}
