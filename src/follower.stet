// A follower is the lever that rides on a cam's edge. This module says what it can ride over.

// A cam's height above its base circle, in hundredths of a millimeter.
pub type Height = u8

// A change of height in one step, which is one degree of the cam.
pub type Slope = Int where 1 <= it <= 255

pub data Follower {
  climb: Slope,  // On a steeper rise it would jam.
  fall: Slope,   // On a steeper drop it would leave the cam.
}

// Whether the follower stays on a cam that goes from one height to the other in a single step.
pub spec fn rides(follower: Follower, from: Int, to: Int) -> Bool {
  to - from <= follower.climb and from - to <= follower.fall
}

// Each step covers as much of the way as the follower can.
pub spec fn leap_steps(follower: Follower, from: Int, to: Int) -> Int {
  opaque

  claim result >= 0

  if to >= from {
    (to - from).ceil_div(follower.climb)
  } else {
    (from - to).ceil_div(follower.fall)
  }
}

// Returns the fewest steps in which the follower can get from one height to another.
pub fn Follower.steps_needed(self, from: Height, to: Height) -> Size {
  claim result == leap_steps(self, from, to) and result <= 255
  claim Int(to) - from <= @climb * result and Int(from) - to <= @fall * result
  claim result == 0
    or Int(to) - from > @climb * (result - 1)
    or Int(from) - to > @fall * (result - 1)

  if to >= from { Int(to - from).ceil_div(@climb) } else { Int(from - to).ceil_div(@fall) }
}

// Whether a height is less than one unit from the straight line between two others, after some of
// the steps from one to the other.
pub spec fn is_on_line(height: Int, from: Int, to: Int, done: Int, steps: Int) -> Bool {
  opaque
  -steps < (height - from) * steps - (to - from) * done < steps
}

// Between two steps, the heights go evenly from one height to another.
pub spec fn is_ramp(heights: [Height], start: Int, end: Int, from: Int, to: Int) -> Bool {
  0 <= start <= end < heights.size
    and heights[start] == from
    and heights[end] == to
    and every step in start + 1..end {
      is_on_line(heights[step], from, to, step - start, end - start)
    }
}

// Returns the height at one step of an even ramp.
fn ramp_height(from: Height, to: Height, steps: Size, step: Size) -> Height {
  require 0 < steps, step <= steps
  claim if step == 0 { result == from }
  claim if step == steps { result == to }
  claim is_on_line(result, from, to, step, steps)

  if to >= from {
    from + u8(Int(to - from) * step / steps)
  } else {
    from - u8(Int(from - to) * step / steps)
  }
}

proof fn ramp_is_ridden(follower: Follower, from: Height, to: Height, steps: Size, step: Size) {
  require step < steps, follower.steps_needed(from, to) <= steps
  claim rides(follower, ramp_height(from, to, steps, step), ramp_height(from, to, steps, step + 1))
}

// A cam's edge, laid out flat. It has a height at the start, and one more after each step.
pub type Profile { pub readonly follower: Follower, pub readonly heights: List<Height> }
  claim @heights.size > 0
  claim every i in 1..@heights.size { rides(@follower, @heights[i - 1], @heights[i]) }

pub fn Profile.new(follower: Follower, start: Height) -> Profile {
  Profile { follower, heights: [start] }
}

pub fn Profile.steps(self) -> Size { @heights.size - 1 }

pub fn Profile.last(self) -> Height { @heights[@heights.size - 1] }

// Adds an even ramp.
pub fn Profile.ramp_to(edit self, to: Height, steps: Size) {
  proved require steps >= @follower.steps_needed(@last(), to)
  require steps >= @follower.steps_needed(@last(), to)
  claim @heights.size == (old @heights).size + steps and @last() == to
  claim @heights[..(old @heights).size] == old @heights
  claim is_ramp(@heights, (old self).steps(), @steps(), (old self).last(), to)

  from = @last()
  spec start = @steps()
  for step in 0..steps {
    invariant every at in start + 1..@heights.size {
      is_on_line(@heights[at], from, to, at - start, steps)
    }

    invariant @heights[@heights.size - 1]
      == if step == 0 { from } else { ramp_height(from, to, steps, step) }

    proof ramp_is_ridden(@follower, from, to, steps, step)
    @heights.push(ramp_height(from, to, steps, step + 1))
  }
}

// Returns the profile between two steps, including the heights at both.
pub fn Profile.part(self, start: Size, end: Size) -> Profile {
  require start <= end < @heights.size

  Profile { follower: @follower, heights: copy @heights[start..end + 1] }
}
