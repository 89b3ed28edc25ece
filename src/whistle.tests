import ./stages { bird_of, frames_of }

fn sound_of(text: Str) -> List<i16> {
  var pipe = Whistle(), sound = List<i16>()
  bird_of(text).play((_, frame) => sound.extend(pipe.blow(frame)))
  for _ in 0..ring_out_ms { sound.extend(pipe.ring_out()) }
  sound
}

fn during(sound: [i16], from_ms: Int, to_ms: Int) -> [i16] {
  sound[from_ms * samples_per_ms..to_ms * samples_per_ms]
}

fn peak(sound: [i16]) -> Int { sound.map(sample => Int(sample).abs()).max() else 0 }

fn cycles(sound: [i16]) -> Int {
  var count = 0
  for i in 1..sound.size { count += Int(sound[i - 1] < 0 and sound[i] >= 0) }
  count
}

test "a note sounds within 1% of its written pitch" {
  hertz = each(1047, 1500, 2093, 3000, 4150, 4186)
  heard = 2 * cycles(during(sound_of("phrase a\nnote {hertz} 600"), 50, 550))
  expect (heard - hertz).abs() * 100 < hertz
}

test "a pause holds only a quiet breath, and then nothing" {
  sound = sound_of("phrase a\npause 50, note C7 300, pause 1000")
  expect peak(during(sound, 0, 50)) == 0
  expect peak(during(sound, 60, 70)) > 10_000
  expect 200 < peak(during(sound, 380, 700)) < 2000
  expect peak(during(sound, 1000, 1350)) == 0
}

test "a song that ends on a note dies away without a click" {
  sound = sound_of("phrase a\nnote C7 {each(20, 400)}")
  expect peak(sound.last_items(samples_per_ms)) == 0
}

fn frame_with(height: u8, valve: Fraction, pressure: Fraction, breath: Fraction?) -> Frame {
  Frame {
    ms: 0,
    track: 0,
    piston: Int(height) * fraction.one,
    valve,
    beak: 0,
    torque: fraction.one,
    fullness: fraction.one,
    pressure,
    breath,
    is_out_of_air: false,
  }
}

// A plain version, in floating point and with no table, for a frame that's held steady.
test "the tone matches a plain version" (height: u8, valve: Fraction, pressure: Fraction) {
  frame = frame_with(height, valve, pressure, none)
  var pipe = Whistle()
  for _ in 0..50 { _ = pipe.blow(frame) }
  start = F64(pipe.phase) / F64(1 << 32)

  jet = F64(valve) / 65536.0 * (F64(pressure) / 65536.0).sqrt()
  hertz = 1046.5 * 340.0 / (340.0 - F64(height)) * (0.99 + 0.01 * jet)
  for i, sample in pipe.blow(frame) {
    angle = tau * (start + hertz * F64(i + 1) / 48_000.0)
    tone = 22_000.0 * (angle.sin() + (3.0 * angle).sin() / 16.0)
    hiss = 0.03 * F64(noise[50 * samples_per_ms + i])

    // The table's steps are up to 40 apart.
    expect (F64(sample) - jet * (tone + hiss)).abs() < 60.0
  }
}

data PlainVoice { hertz: F64 = 0.0, tone: F64 = 0.0, hiss: F64 = 0.0 }

// The pitch follows the piston at once, and the loudness goes 30% of the way each millisecond.
fn PlainVoice.after(self, frame: Frame) -> PlainVoice {
  jet = F64(frame.valve) / 65536.0 * (F64(frame.pressure) / 65536.0).sqrt()
  breath = F64(frame.breath else 0) / 65536.0
  PlainVoice {
    hertz: 1046.5 * 340.0 / (340.0 - F64(frame.piston) / 65536.0) * (0.99 + 0.01 * jet),
    tone: 0.7 * @tone + 0.3 * jet,
    hiss: 0.7 * @hiss + 0.3 * (0.03 * jet + 0.06 * 4.0 * breath * (1.0 - breath)),
  }
}

// Each millisecond starts from the whistle's own phase, so that rounding doesn't build up.
fn expect_plain_sound(frames: [Frame]) {
  var pipe = Whistle(), from = PlainVoice {}
  for ms, frame in frames {
    to = from.after(frame)
    var turns = F64(pipe.phase) / F64(1 << 32)
    for i, sample in pipe.blow(frame) {
      part = F64(i) / 48.0
      turns += (from.hertz + (to.hertz - from.hertz) * part) / 48_000.0
      tone = 22_000.0 * ((tau * turns).sin() + (3.0 * tau * turns).sin() / 16.0)
      hiss = F64(noise[(ms * 48 + i) % noise.size])
      level = tone * (from.tone + (to.tone - from.tone) * part)
        + hiss * (from.hiss + (to.hiss - from.hiss) * part)

      // The table's steps are up to 40 apart, and each of the two ramps rounds by up to 20.
      expect (F64(sample) - level).abs() < 80.0
    }

    slip = turns - F64(pipe.phase) / F64(1 << 32)
    expect (slip - slip.round()).abs() < 0.001
    from = to
  }
}

test "the sound matches a plain version while everything changes" (
  moves: List<(u8, Fraction, Fraction, Fraction?)>,
) {
  expect_plain_sound(moves.map(((height, valve, pressure, breath)) => {
    frame_with(height, valve, pressure, breath)
  }))
}

test "the sound of slides, trills and breaths matches a plain version" {
  text = "phrase a\nslide C6 C8 1000, trill C8 G7 300 5, pause 200, slide G7 D6 90, note C7 300"
  expect_plain_sound(frames_of(bird_of(text)))
}

test "the loudest tone, hiss and breath together fit in a sample" {
  expect peak(wave) + fraction.times(peak(noise), hiss_level + breath_level) < 32_767
}
