// The commands whose output is plain text.
import io
import unicode
import ./bird { Bird }
import ./fraction { Fraction }
import ./machine { steps_per_turn }
import ./stack { Cam }

const heights_per_row = 20
const beak_open_degrees = 30

// What the bird does during one phrase.
type Tally {
  first_track: Size? = none,
  last_track: Size = 0,
  chirps: Size = 0,
  breaths: Size = 0,
  least_air: Fraction? = none,  // A phrase of pauses alone may round to no steps.
}

fn tally_phrases(built: Bird) -> List<Tally> {
  var tallies = List.filled(built.places.size, Tally {}), was_open = false
  built.play((phrase, frame) => {
    edit tally = tallies[phrase]
    is_open = frame.valve > 0
    if is_open {
      tally.first_track = tally.first_track else frame.track
      tally.last_track = frame.track
    }

    if is_open and not was_open { tally.chirps += 1 }
    if frame.breath == 0 { tally.breaths += 1 }
    tally.least_air = min(tally.least_air else frame.fullness, frame.fullness)
    was_open = is_open
  })

  tallies
}

// The tracks that the phrase's sounds are on.
fn Tally.tracks(self) -> Text {
  first = @first_track else return "-"
  if first == @last_track { "{first + 1}" } else { "{first + 1}-{@last_track + 1}" }
}

pub fn plan(built: Bird) -> Text {
  step_ms = built.machine.step_ms
  var phrases: List<List<Text>> = [
    ["phrase", "from ms", "to ms", "tracks", "chirps", "breaths", "least air"],
  ]
  for index, tally in tally_phrases(built) {
    place = built.places[index]
    phrases.push([
      place.name,
      "{place.start * step_ms}",
      "{place.end * step_ms}",
      tally.tracks(),
      "{tally.chirps}",
      "{tally.breaths}",
      if tally.least_air is some(air) { "{fraction.rounded(100, air)}%" } else { "-" },
    ])
  }

  var tracks: List<List<Text>> = [["track", "from ms", "to ms", "degrees used"]]
  for index, track in built.cams.tracks {
    (start, end) = (track.span.start, track.span.end)
    tracks.push(["{index + 1}", "{start * step_ms}", "{end * step_ms}", "{end - start}"])
  }

  used = "{built.cams.tracks.size} of {built.machine.tracks.with_noun("track", "tracks")}"
  summary = "The song takes {built.cams.steps() * step_ms} ms, and uses {used}.\n"
  var parts: List<Text> = [summary, table_of_numbers(phrases), table_of_numbers(tracks)]
  if not built.stretches.is_empty() { parts.push(table_of_stretches(built)) }
  parts.join("\n")
}

fn table_of_stretches(built: Bird) -> Text {
  step_ms = built.machine.step_ms
  var rows: List<List<Text>> = [["line", "from ms", "to ms", "added ms"]]
  for stretch in built.stretches {
    rows.push([
      "{stretch.line_number}",
      "{stretch.start * step_ms}",
      "{stretch.end * step_ms}",
      "{stretch.gain * step_ms}",
    ])
  }

  table_of_numbers(rows)
}

// The first column names each row.
fn table_of_numbers(rows: [List<Text>]) -> Text {
  alignments = List.filled_by(rows[0].size, i => if i == 0 { unicode.Align.left } else { :right })
  unicode.format_table(rows, alignments)
}

// Writes CSV, with a row for each step.
pub fn motion(built: Bird, add: fn([u8]) fails io.Error) {
  add("ms,track,piston,valve_percent,beak_degrees,breathing,air_percent,spring_percent\n")
  built.play((_, frame) => {
    if frame.ms % built.machine.step_ms != 0 { return }
    columns = [
      frame.ms,
      frame.track + 1,
      frame.piston / fraction.one,
      fraction.rounded(100, frame.valve),
      fraction.rounded(beak_open_degrees, frame.beak),
      Int(frame.breath is not none),
      fraction.rounded(100, frame.fullness),
      fraction.rounded(100, frame.torque),
    ]

    add(columns.map(number => "{number}").join(",") + "\n")
  })
}

pub fn cams(built: Bird) -> Text {
  var text = "# Heights in hundredths of a millimeter, one for each degree.\n"
  for index, track in built.cams.tracks {
    (start, end) = (track.span.start, track.span.end)
    last_angle = if end - start == steps_per_turn { steps_per_turn } else { end % steps_per_turn }
    text.add("\n# Played from {start % steps_per_turn} degrees round to {last_angle}.\n")
    add_cam(edit text, "track {index + 1} piston", track.piston)
    add_cam(edit text, "track {index + 1} valve", track.valve)
  }

  text
}

fn add_cam(edit text: Text, title: Str, cam: Cam) {
  text.add("{title}\n")
  for row in cam.chunks(heights_per_row) {
    for height in row { text.add("{height}".pad_start(4)) }
    text.add("\n")
  }
}
