// A slow, plain version of the box's rules, for tests to compare with. It says which songs have to
// be refused, and so which have to be accepted. It mustn't call the code that it checks.
import ./machine { Machine }
import ./misfit { Misfit }
import ./song { Song }

fn nearest_step(ms: Int, box: Machine) -> Int { (2 * ms + box.step_ms) / (2 * box.step_ms) }

// The steps at which each phrase starts and ends.
pub fn places(written: Song) -> List<(Int, Int)> {
  var found = List<(Int, Int)>(), ms = 0
  for phrase in written.phrases {
    start = nearest_step(ms, written.machine)
    ms += phrase.lines.sum(line => line.times * line.gestures.sum(gesture => gesture.ms))
    found.push((start, nearest_step(ms, written.machine)))
  }

  found
}

// Each millisecond at which the valve asks for more air than there is. Air is in nanoliters, and
// fractions are in 65536ths, rounded down.
fn gasps(valve: [u8], box: Machine) -> List<Int> {
  full = box.bellows_ml * 1_000_000
  var air = full, in_feeder = 0, breath_left_ms = 0, found = List<Int>()
  for ms in 0..(valve.size - 1) * box.step_ms {
    torque = 65536 + ((-19661 * (ms * 65536 / (box.tracks * 360 * box.step_ms))) >> 16)
    if breath_left_ms > 0 {
      breath_left_ms -= 1
    } else if in_feeder > 0 {
      drive = torque - 26214 * pressure(air, full) / 65536
      pushed = min(in_feeder, 48_000 * drive / 65536)
      air += pushed
      in_feeder -= pushed
      if in_feeder == 0 { breath_left_ms = 100 }
    } else if full - air >= 4_000_000 {
      in_feeder = 4_000_000
    }

    (step, part) = (ms / box.step_ms, ms % box.step_ms * 65536 / box.step_ms)
    opening = (Int(valve[step]) * (65536 - part) + Int(valve[step + 1]) * part) / 45
    wanted = 24_000 * opening / 65536 * (pressure(air, full) * 65536).isqrt() / 65536
    if wanted > air { found.push(ms) } else { air -= wanted }
  }

  found
}

// It falls from 100% to 60% as the reservoir empties.
fn pressure(air: Int, full: Int) -> Int { 39321 + 26215 * (air * 65536 / full) / 65536 }

// The phrases that run out of air, given the valve's height at each step.
pub fn short_of_air(written: Song, valve: [u8]) -> List<Misfit> {
  step_ms = written.machine.step_ms
  moments = gasps(valve, written.machine)
  var found = List<Misfit>()
  for index, (start, end) in places(written) {
    ms = moments.first_where(at => start * step_ms <= at < end * step_ms) else continue
    phrase = written.phrases[index]
    found.push(Misfit {
      phrase: phrase.name,
      line_number: phrase.line_number,
      reason: :out_of_air(ms),
    })
  }

  found
}
