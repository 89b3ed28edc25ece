import ./machine { StepMs }
import ./misfit { Impossible }
import ./pitch
import ./plain
import ./samples { Part, Pitch }
import ./song
import ./stages { tape_of }

test "a slide, a pause and a note, worked by hand" {
  strips = tape_of("phrase a\npause 5, slide C7 D7 30, pause 10, note C7 15")
  expect strips.piston.heights == [170, 170, 173, 176, 179, 182, 185, 189, 180, 170, 170, 170, 170]
  expect strips.valve.heights == [0, 0, 15, 30, 45, 45, 23, 0, 0, 0, 15, 30, 0]
}

test "a trill goes up and back for each shake" {
  expect tape_of("phrase a\ntrill C7 D7 40 2").piston.heights
    == [170, 179, 189, 180, 170, 179, 189, 180, 170]
}

test "notes that touch are slurred, and the second starts on time" {
  strips = tape_of("phrase a\nnote C7 20, note D7 15")
  expect strips.piston.heights == [170, 170, 170, 179, 189, 189, 189, 189]
  expect strips.valve.heights == [0, 15, 30, 45, 45, 45, 23, 0]
}

test "a song of silence keeps the valve shut" {
  expect tape_of("phrase a\npause 10").valve.heights == [0, 0, 0]
}

fn has_in_order(heights: [Height], pitches: [Int]) -> Bool {
  var at = 0
  for hertz in pitches {
    at += heights[at..].find(pitch.height_of(hertz) else return false) else return false
  }

  true
}

// This is worked out from the written times alone.
test "every part sounds when and as it's written, or has to be refused" (
  parts: List<Part>,
  step_ms: StepMs,
  lever: follower.Follower?,
) {
  settings = if lever is some(given) { "climb {given.climb}\nfall {given.fall}\n" } else { "" }
  text = "step {step_ms}\n{settings}{samples.text_of(parts)}"
  expected = plain.out_of_reach(song.parse(text))
  strips = tape_of(text) catch Impossible(impossible) {
    expect impossible.misfits == expected and not expected.is_empty()
    return
  }

  expect expected.is_empty()

  var now_ms = 0
  for index, part in parts {
    start = (2 * now_ms + step_ms) / (2 * step_ms)
    now_ms += part.ms()
    end = (2 * now_ms + step_ms) / (2 * step_ms)

    pitches: List<Int> = match part {
      :pause(_) => []
      :note(held, _) => [held]
      :slide(from, to, _) => [from, to]
      :trill(from, to, _, shakes) => List.filled_by(2 * shakes + 1, i => [from, to][i % 2])
    }

    if pitches.is_empty() {
      expect strips.valve.heights[start..end + 1].all(height => height == 0)
    } else {
      expect strips.valve.heights[start + 1..end].all(height => height > 0)
      expect strips.piston.heights[start] == pitch.height_of(pitches[0])
      expect has_in_order(strips.piston.heights[start..end + 1], pitches)
      if index + 1 < parts.size and parts[index + 1] is not :pause(_) {
        expect strips.valve.heights[end] > 0
      }
    }
  }

  expect strips.steps() == (2 * (now_ms + 20) + step_ms) / (2 * step_ms)
}

type ChirpSteps = Int where 2 <= it <= 120

test "a chirp opens the valve as far and as soon as it can, and shuts it as late" (
  steps: ChirpSteps,
) {
  (climb, fall) = (each(1, 2, 15, 255), each(1, 3, 40, 255))
  valve = tape_of("climb {climb}\nfall {fall}\nphrase a\nnote C7 {5 * steps}").valve.heights

  // The fastest that the follower could rise from the start, and fall to the end.
  limits = List.filled_by(steps + 1, step => min(45, min(climb * step, fall * (steps - step))))
  peak = limits.max() else panic("there are steps")
  for step, height in valve {
    expect height <= peak and (height == peak) == (limits[step] == peak)
  }
}

test "in a pause, the piston moves evenly to the next sound's pitch" (seed: Int) {
  text = samples.varied_text(seed)
  if not plain.out_of_reach(song.parse(text)).is_empty() { return }

  (piston, all) = (tape_of(text).piston.heights, plain.timetable(song.parse(text)))
  for at, timed in all {
    if timed.sound != :pause { continue }
    (from, to) = (Int(piston[timed.start]), Int(piston[timed.end]))
    if at == 0 or at == all.size - 1 { expect from == to }
    for step in 0..timed.end - timed.start {
      expect piston[timed.start + step] == from + (to - from) * step / (timed.end - timed.start)
    }
  }
}

type NoteSteps = Int where 2 <= it <= 40

// This looks only at the piston's cam, and doesn't rest on the plain version.
test "a note that's slurred holds its pitch for half its time, or its phrase is refused" (
  held: Pitch,
  next: Pitch,
  steps: NoteSteps,
) {
  text = "phrase a\nnote {held} {5 * steps}\nphrase b\nnote {next} 100"
  piston = tape_of(text).piston.heights catch Impossible(impossible) {
    expect impossible.misfits.map(found => found.phrase) == ["a"] and 5 * steps < 170
    return
  }

  expect piston[..steps.ceil_div(2) + 1].all(height => height == pitch.height_of(held))
}

test "the piston parks from the first change in a silence to the last" {
  piston =
    tape_of("changes fixed\nphrase a\nslide C7 C8 1725, pause 1925, note C6 50").piston.heights
  expect piston[345..351] == [255, 238, 221, 204, 187, 170]
  expect piston[350..721].all(height => height == 170)
  expect piston[720..731] == List.filled_by(11, i => u8(170 - 17 * i))
}

test "the piston parks after the last sound, wherever in the turn the song ends" {
  strips = tape_of("changes fixed\nphrase a\nslide C7 C6 900{each("", ", pause 5", ", pause 900")}")
  expect strips.piston.heights[180..] == List.filled_by(181, i => u8(min(i, 170)))
  expect strips.valve.heights[180..].all(height => height == 0)
}

test "in a silent song, the piston parks at 0" {
  expect tape_of("changes fixed\nphrase a\npause 1805").piston.heights == List.filled(721, u8(0))
}
