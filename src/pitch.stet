// The whistle is a stopped pipe, so its pitch is inversely proportional to its length. The piston
// shortens it to a quarter as the cam rises, which gives two octaves, from C6 to C8.
import ./faithful
import ./follower { Height }

pub type Hertz = Int where it >= 1

// Lengths are measured in the piston's travel for one unit of a cam's height.
pub const full_length = 340
pub const hertz_times_length = 355_810

pub const lowest = 1047
pub const highest = 4186

// Returns the height that comes closest to a pitch, or none if the whistle can't play it.
pub fn height_of(pitch: Hertz) -> Height? {
  claim (result is not none) == (lowest <= pitch <= highest)
  claim if result is some(height) { height == faithful.height_for(pitch) }

  if pitch < lowest or pitch > highest { return none }
  u8(full_length - (hertz_times_length + pitch / 2) / pitch)
}

// Reads a number of hertz, or a note such as C7, F#7 or Bb6.
pub fn parse(word: Str) -> Hertz? {
  if word.to_u64() is some(number) { return Hertz.of(try Int.of(number)) }

  (letter, sharps, digit) = match word.bytes {
    [name, octave] => (name, 0, octave)
    [name, '#', octave] => (name, 1, octave)
    [name, 'b', octave] => (name, -1, octave)
    else => return none
  }

  if not letter.is_letter() { return none }
  semitones_above_c = sharps + (try "C D EF G A B".bytes.find(letter))
  semitones_above_a4 = semitones_above_c - 9 + 12 * (Int(try digit.to_digit(10)) - 4)
  Hertz.of(try (440.0 * F64(2).pow(F64(semitones_above_a4) / 12.0)).round().to_int())
}
