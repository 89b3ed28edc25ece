// Takes a song all the way to its cams.
import ./faithful { Timing, gestures_in }
import ./machine { Machine, StepMs }
import ./misfit { Misfit }
import ./movement { Frame }
import ./score { Place, Stretch }
import ./song { Song }
import ./split
import ./stack { Stack }
import ./tape

pub type Bird {
  pub readonly machine: Machine,  // Its step is the one that it's played at.
  pub readonly places: List<Place>,
  pub readonly stretches: List<Stretch>,
  pub readonly cams: Stack,
  pub readonly timing: ProofOnly<Timing>,  // When each gesture is played.
}

// Fails with every phrase that's impossible at the first stage that finds any.
pub fn build(written: Song) -> Bird {
  // The cams are cut for the box that the song describes.
  claim if succeeds {
    result.machine == written.machine
      and result.cams.follower == written.machine.follower
      and result.cams.shift == written.machine.shift_steps
      and result.cams.changes == written.machine.changes
      and result.cams.tracks.size <= written.machine.tracks
  }

  // With fixed changes, the piston parks at the first pitch, and nothing is later than it must be.
  claim if succeeds and written.machine.changes is :fixed {
    result.cams.tracks[0].piston[0] == faithful.park_height(gestures_in(written.phrases))
      and faithful.is_earliest(result.timing, gestures_in(written.phrases), written.machine)
  }

  // Turning them plays every gesture as it's written, and later only by what the pauses before it
  // may gain. Every phrase has its place.
  claim if succeeds {
    faithful.plays_song(
      result.cams.piston_heights(),
      result.cams.valve_heights(),
      written,
      result.timing,
    )
      and result.places.size == written.phrases.size
      and every at, place in result.places { score.is_place_of(place, written, result.timing, at) }
  }

  box = written.machine
  arranged = score.arrange(written)
  strips = tape.unroll(arranged)
  proof tape.plays_the_song(strips, arranged, written)
  cams = match box.changes {
    :free =>
      stack.cut_for_free_changes(strips, split.split(strips, arranged.places, box), box.shift_steps)
    :fixed => stack.cut_for_fixed_changes(strips, arranged.steps(), box.shift_steps)
  }

  built = Bird {
    machine: box,
    places: arranged.places,
    stretches: arranged.stretches,
    cams,
    timing: arranged.timing,
  }

  misfit.refuse_if_any(built.breathless_phrases())
  built
}

// Turns the same cams at another speed. The feeder keeps its own pace, so the air may now run out,
// whether they turn slower or faster.
pub fn Bird.with_governor(self, step_ms: StepMs) -> Bird {
  // Only the speed changes. The cams, and the steps of the phrases and the stretches, stay.
  claim if succeeds {
    identical(result, Bird { ..self, machine: Machine { ..@machine, step_ms } })
  }

  claim if step_ms == @machine.step_ms { succeeds and identical(result, self) }

  // It isn't left to sing on air that it doesn't have.
  claim if succeeds and step_ms != @machine.step_ms { result.breathless_phrases().is_empty() }

  if step_ms == @machine.step_ms { return self }
  governed = Bird { ..self, machine: Machine { ..@machine, step_ms } }
  misfit.refuse_if_any(governed.breathless_phrases())
  governed
}

// Plays the song, and passes each frame along with the position of the phrase that it's in. The
// song's last moment is in the last phrase that has any steps.
pub fn Bird.play<E>(self, visit: fn(Size, Frame) fails E) {
  last = @places.find_last_where(place => place.start < place.end) else panic("a song has steps")
  var phrase: Size = 0
  movement.play(@cams, @machine, frame => {
    while phrase < last and @places[phrase].end * @machine.step_ms <= frame.ms { phrase += 1 }

    visit(phrase, frame)
  })
}

fn Bird.breathless_phrases(self) -> List<Misfit> {
  var misfits = List<Misfit>(), last_reported: Size? = none
  @play((phrase, frame) => {
    if frame.is_out_of_air and last_reported != phrase {
      last_reported = phrase
      misfits.push(@places[phrase].misfit(:out_of_air(frame.ms)))
    }
  })

  misfits
}
