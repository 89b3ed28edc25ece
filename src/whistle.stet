// Turns the movement's frames into sound. The pipe's pitch and loudness are worked out once a
// millisecond and ramped in between, which leaves two table lookups for each sample.
import math { tau }
import random
import ./fraction { Fraction }
import ./movement { FineHeight, Frame }
import ./pitch

pub const samples_per_ms = 48
pub type Samples = [i16; samples_per_ms]

// The share of the pipe's ringing that's left after a millisecond without air.
const ring = fraction.percent(70)

// It has died away to nothing after this long.
pub const ring_out_ms = 40

// A pipe sounds flat when it's blown softly. With no air it would be this share of its pitch.
const unblown_pitch = fraction.percent(99)

// How loud the jet's hiss and the feeder's breath are. With the tone they stay within 16 bits.
const hiss_level = fraction.percent(3)
const breath_level = fraction.percent(6)
const tone_peak = 22_000
const noise_peak = 30_000

const wave_bits = 12
const wave: [i16; 1 << wave_bits] = stopped_pipe_wave()

// It's a whole number of milliseconds long, so a frame never runs off its end.
const noise_ms = 1000
const noise: List<i16> = soft_noise()

// A stopped pipe has only odd harmonics.
fn stopped_pipe_wave() -> [i16; 1 << wave_bits] {
  var cycle = [i16(0); 1 << wave_bits]
  for i, edit sample in cycle {
    angle = tau * F64(i) / F64(1 << wave_bits)
    level = F64(tone_peak) * (angle.sin() + (3.0 * angle).sin() / 16.0)
    sample = i16(level.round().to_int() else panic("it's finite"))
  }

  cycle
}

fn soft_noise() -> List<i16> {
  var source = random.new(1), level = 0, samples = List<i16>()
  for _ in 0..noise_ms * samples_per_ms {
    level += (source.below(2 * noise_peak + 1) - noise_peak - level) / 4
    samples.push(i16(level))
  }

  samples
}

// A turn of the phase is 2^32, and `speed` is how far it goes in one sample.
type Speed = Int where 0 <= it < 1 << 31
data Voice { speed: Speed = 0, tone: Fraction = 0, noise: Fraction = 0 }

pub type Whistle { voice: Voice = Voice {}, phase: u32 = 0, elapsed_ms: Size = 0 }

pub fn Whistle.new() -> Whistle { Whistle {} }

// Returns the sound of the next millisecond.
pub fn Whistle.blow(edit self, frame: Frame) -> Samples {
  claim is_in_tune(@voice.speed, frame.piston)

  @move_toward(voice_of(frame))
}

// The pipe sounds 1046.5 Hz at its full 340 units, and higher in proportion as the piston shortens
// it. It's never sharp, and at most 1.1% flat.
spec fn is_in_tune(speed: Int, piston: Int) -> Bool {
  opaque
  played = speed * 48_000 * (340 * 65536 - piston)
  exact = (170 * 2093 * 65536) << 32
  989 * exact <= 1000 * played and played <= exact
}

// The same, once the movement has stopped.
pub fn Whistle.ring_out(edit self) -> Samples { @move_toward(Voice { speed: @voice.speed }) }

// The sound that the whistle would settle on if the movement stayed as it is.
fn voice_of(frame: Frame) -> Voice {
  jet = fraction.times(frame.valve, fraction.sqrt(frame.pressure))

  // A breath swells and fades.
  inhaling = if frame.breath is some(part) {
    4 * fraction.times(part, fraction.one - part)
  } else {
    0
  }

  Voice {
    speed: speed_at(frame.piston, jet),
    tone: jet,
    noise: fraction.times(jet, hiss_level) + fraction.times(inhaling, breath_level),
  }
}

fn speed_at(piston: FineHeight, jet: Fraction) -> Speed {
  claim is_in_tune(result, piston)

  length = pitch.full_length * fraction.one - piston
  hertz = pitch.hertz_times_length * fraction.one * fraction.one / length
  blown_hertz = fraction.times(hertz, fraction.between(unblown_pitch, fraction.one, jet))
  speed = (blown_hertz << (32 - fraction.bits)) / (1000 * samples_per_ms)
  prove is_in_tune(speed, piston) by {
    prove hertz >= 1046 * 65536
    prove 9895 * 65536 * hertz * length <= 10000 * 48_000 * speed * length
      and 48_000 * speed * length <= 65536 * hertz * length
  }

  speed
}

fn Whistle.move_toward(edit self, settled: Voice) -> Samples {
  claim @voice.speed == settled.speed

  from = @voice
  @voice = Voice {
    speed: settled.speed,
    tone: fraction.between(settled.tone, from.tone, ring),
    noise: fraction.between(settled.noise, from.noise, ring),
  }

  noise_start = @elapsed_ms % noise_ms * samples_per_ms
  @elapsed_ms += 1
  render(from, @voice, noise[noise_start..noise_start + samples_per_ms], edit @phase)
}

fn render(from: Voice, to: Voice, hiss: [i16], edit phase: u32) -> Samples {
  require hiss.size == samples_per_ms

  speed_step = (to.speed - from.speed) / samples_per_ms
  tone_step = (to.tone - from.tone) / samples_per_ms
  noise_step = (to.noise - from.noise) / samples_per_ms

  var samples = [i16(0); samples_per_ms]
  for i in 0..samples_per_ms {
    phase = phase +% u32.wrap(from.speed + speed_step * i)
    tone = Int(wave[phase >> (32 - wave_bits)]) * (from.tone + tone_step * i)
    air = Int(hiss[i]) * (from.noise + noise_step * i)
    samples[i] = i16((tone + air) >> fraction.bits)
  }

  samples
}
