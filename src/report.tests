// The brass is cut from what's printed, so these read it back.
import ./machine { StepMs }
import ./movement { Frame }
import ./plain
import ./samples { Part }
import ./song

test "the printed cams are the stack's, in order and under their own titles" (
  parts: List<Part>,
  step_ms: StepMs,
) {
  built = bird.build(song.parse(samples.singable_text_of(parts, step_ms)))
  sections = cams(built).split_text("\n\n").map(section => section.lines())[1..]
  expect sections.size == built.cams.tracks.size

  for index, track in built.cams.tracks {
    lines = sections[index]
    expect lines.size == 39
    expect lines[0]
      == "# Played from {track.span.start % 360} degrees round to {track.span.end % 360}."
    expect lines[1] == "track {index + 1} piston" and heights_in(lines[2..20]) == track.piston
    expect lines[20] == "track {index + 1} valve" and heights_in(lines[21..]) == track.valve
  }
}

fn heights_in(rows: [Str]) -> List<u8> {
  rows.flat_map(row => row.words().map(word => u8(word.to_int() else panic("it's a number"))))
}

// The words in each phrase's row of the plan.
fn phrase_rows(built: Bird) -> List<List<Text>> {
  tables = plan(built)
  rows = tables.lines()[3..3 + built.places.size]
  rows.map(row => row.words().map(word => "{word}"))
}

test "a phrase that starts as a change ends is on the new track alone" {
  built = bird.build(song.parse("phrase a\nnote C7 1000, pause 50\nphrase b\nnote C7 1000"))
  expect phrase_rows(built).map(row => row[3]) == ["1", "2"]
}

test "each phrase's row has its written time, the tracks that hold its sounds, and its chirps" (
  seed: Int,
) {
  written = song.parse(samples.crowded_text(seed))
  (built, all) = (bird.build(written), plain.timetable(written))
  (rows, step_ms) = (phrase_rows(built), written.machine.step_ms)

  for index, (start, end) in plain.places(written) {
    name = written.phrases[index].name
    var tracks = List<Int>(), chirps = 0
    for at, timed in all {
      if timed.phrase != name or timed.sound == :pause { continue }
      if at == 0 or all[at - 1].sound == :pause { chirps += 1 }
      for number, track in built.cams.tracks {
        if track.span.start < timed.end and timed.start < track.span.end {
          tracks.push_unique(number + 1)
        }
      }
    }

    shown = match tracks {
      [] => "-"
      [only] => "{only}"
      else => "{tracks[0]}-{tracks[tracks.size - 1]}"
    }

    expect rows[index][..5] == [name, "{start * step_ms}", "{end * step_ms}", shown, "{chirps}"]
  }
}

test "a phrase that's too brief for a step doesn't show full bellows" {
  text = "phrase a\nnote C7 1000, pause 100\nphrase b\npause 2\nphrase c\nnote C7 500"
  expect phrase_rows(bird.build(song.parse(text))).map(row => row[6]) == ["52%", "-", "47%"]
}

fn expect_breaths_and_air(written: song.Song, built: Bird) {
  (rows, step_ms) = (phrase_rows(built), built.machine.step_ms)
  var frames = List<Frame>()
  movement.play(built.cams, built.machine, frame => frames.push(frame))

  for index, (start, end) in plain.places(written) {
    // The last phrase that has any steps also has the moment at which the song ends.
    (from, to) = (start * step_ms, end * step_ms + Int(start < end == built.cams.steps()))
    breaths = frames[from..to].count(frame => {
      frame.breath is not none and frames[frame.ms - 1].breath is none
    })

    least = frames[from..to].map(frame => (F64(frame.fullness) / 655.36).round()).min()
    expect rows[index][5..] == ["{breaths}", if least is some(air) { "{air}%" } else { "-" }]
  }
}

test "each phrase's row has the breaths and the least air of its own time, at any speed" (
  seed: Int,
  governor_ms: StepMs,
) {
  written = song.parse(samples.crowded_text(seed))
  built = bird.build(written)
  expect_breaths_and_air(written, built)
  expect_breaths_and_air(written, built.with_governor(governor_ms))
}

// Phrases of no steps stand at each end and in the middle. The last pause takes each length in
// turn, so that a breath sometimes starts in the song's last moment.
test "every breath is counted once, in a phrase that has steps" (governor_ms: StepMs) {
  for steps in 1..=40 {
    lines = [
      "pause 1",
      "pause 20, note C7 220",
      "pause 1",
      "pause {steps * 20}",
      "pause 1",
      "pause 1",
    ]
    text = "step 20\n" + lines.map(line => "phrase a\n{line}\n").join("")
    built = bird.build(song.parse(text)).with_governor(governor_ms)
    var breaths = 0, was_breathing = false
    movement.play(built.cams, built.machine, frame => {
      if frame.breath is not none and not was_breathing { breaths += 1 }
      was_breathing = frame.breath is not none
    })

    rows = phrase_rows(built)
    expect rows.sum(row => row[5].to_int() else panic("it's a number")) == breaths
    stepless = rows.filter(row => row[1] == row[2])
    expect stepless.size == 4 and stepless.all(row => row[5..] == ["0", "-"])
  }
}
