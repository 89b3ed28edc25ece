// The commands whose output is plain text.
import ./bird { Bird }
import ./machine { steps_per_turn }
import ./stack { Cam }

const heights_per_row = 20

pub fn cams(built: Bird) -> Text {
  var text = "# Heights in hundredths of a millimeter, one for each degree.\n"
  for index, track in built.cams.tracks {
    (start, end) = (track.span.start, track.span.end)
    text.add("\n# Played from {start % steps_per_turn} degrees round to {end % steps_per_turn}.\n")
    add_cam(edit text, "track {index + 1} piston", track.piston)
    add_cam(edit text, "track {index + 1} valve", track.valve)
  }

  text
}

fn add_cam(edit text: Text, title: Str, cam: Cam) {
  text.add("{title}\n")
  for row in cam.chunks(heights_per_row) {
    for height in row { text.add("{height}".pad_start(4)) }
    text.add("\n")
  }
}
