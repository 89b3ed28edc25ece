// The box that a song is cut for.
import ./follower { Follower }
import ./fraction

// A cam has one height for each degree.
pub const steps_per_turn = 360

pub const max_tracks = 256
pub const max_step_ms = 20
pub const max_shift_steps = 45
pub const min_bellows_ml = 5
pub const max_bellows_ml = 1000

// The spring has one turn of the stack in it for each track, and ends with this much of its torque.
pub const unwound_torque = fraction.percent(70)

pub type TrackCount = Int where 1 <= it <= max_tracks
pub type StepMs = Int where 1 <= it <= max_step_ms
pub type ShiftSteps = Int where 1 <= it <= max_shift_steps
pub type BellowsMl = Int where min_bellows_ml <= it <= max_bellows_ml

// The followers may change tracks at any angle, or they do so at the end of every turn.
pub type Changes = free | fixed

pub data Machine {
  tracks: TrackCount = 8,        // Each track has a piston cam and a valve cam.
  step_ms: StepMs = 5,           // The stack takes this long to turn by one degree.
  shift_steps: ShiftSteps = 10,  // The followers take this long to cross to the next track.
  follower: Follower = Follower { climb: 15, fall: 40 },
  bellows_ml: BellowsMl = 16,
  changes: Changes = :free,
}
