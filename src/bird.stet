// Takes a song all the way to its cams.
import ./machine { Machine }
import ./score { Place }
import ./song { Song }
import ./split
import ./stack { Stack }
import ./tape

pub type Bird {
  pub readonly machine: Machine,
  pub readonly places: List<Place>,
  pub readonly cams: Stack,
}

// Fails with every phrase that's impossible at the first stage that finds any.
pub fn build(written: Song) -> Bird {
  // The cams are cut for the box that the song describes.
  claim if succeeds {
    result.cams.follower == written.machine.follower
      and result.cams.shift == written.machine.shift_steps
      and result.cams.tracks.size <= written.machine.tracks
  }

  box = written.machine
  arranged = score.arrange(written)
  strips = tape.unroll(arranged.cues, box.follower)
  spans = split.split(strips, arranged.places, box)
  Bird { machine: box, places: arranged.places, cams: stack.cut(strips, spans, box.shift_steps) }
}
