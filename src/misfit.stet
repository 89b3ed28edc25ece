// The reasons that a phrase, though it's properly written, can't be played in its place.
import ./machine
import ./pitch

pub type Reason =
  | out_of_range(hertz: Int)
  | too_brief(gesture: Text, needed_ms: Int)
  | past_largest_box
  | no_pause(from_ms: Int, to_ms: Int, shift_ms: Int)
  | hemmed_in(from_ms: Int, to_ms: Int)
  | no_room(from_ms: Int, to_ms: Int, change_ms: Int)
  | out_of_tracks(needed: Int, available: Int)
  | out_of_air(at_ms: Int)

pub data Misfit { phrase: Text, line_number: Int, reason: Reason }

// A song is never refused without naming a phrase.
pub data Impossible { misfits: List<Misfit> } where misfits.size > 0

pub fn Reason.message(self) -> Text {
  match self {
    :out_of_range(hertz) =>
      "{hertz} Hz is outside the whistle's range of {pitch.lowest} to {pitch.highest} Hz (C6 to C8)"
    :too_brief(gesture, needed_ms) => "the followers need {needed_ms} ms for this {gesture}"
    :past_largest_box => "it would end after the last of even {machine.max_tracks} tracks"
    :no_pause(from_ms, to_ms, shift_ms) => "no track can hold all of {from_ms} to {to_ms} ms, which has no {shift_ms} ms pause to change in"
    :hemmed_in(from_ms, to_ms) => "{from_ms} to {to_ms} ms would fit a track alone, but not with the pauses and pitches on either side"
    :no_room(from_ms, to_ms, change_ms) =>
      "its chirp from {from_ms} to {to_ms} ms leaves no room for the track change at {change_ms} ms"
    :out_of_tracks(needed, available) =>
      "the song needs {needed} tracks, and the box has {available}"
    :out_of_air(at_ms) => "the bellows run out of air at {at_ms} ms"
  }
}

pub fn refuse_if_any(take misfits: List<Misfit>) {
  claim fails == (not (old misfits).is_empty())

  if not misfits.is_empty() { fail Impossible { misfits } }
}
