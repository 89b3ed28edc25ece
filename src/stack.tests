import ./misfit { Impossible }
import ./plain
import ./samples { Part }
import ./score
import ./song
import ./split
import ./stages { tape_of }

fn stack_of(text: Str) -> Stack {
  written = song.parse(text)
  strips = tape_of(text)
  spans = split.split(strips, score.arrange(written).places, written.machine)
  cut_for_free_changes(strips, spans, written.machine.shift_steps)
}

test "the unused part of a cam is an even ramp back to its start" {
  cam = stack_of("phrase a\nslide C6 C7 950").tracks[0].piston
  expect cam[190..] == List.filled_by(170, i => u8(170 - i))
}

test "the second track carries on from the angle where the first left off" {
  cams = stack_of("phrase a\nnote C7 1000, pause 50, note C7 1000")
  valve = cams.tracks[1].valve
  expect valve[209..214] == [0, 0, 15, 30, 45] and valve[48..52] == [45, 23, 0, 0]
  expect cams.read(210).track == 0 and cams.read(211).track == 1
}

test "the piston may be moving in a change, and the two piston cams move together" {
  cams = stack_of("phrase a\nnote C7 1000, pause 50, note C6 1000")
  expect cams.tracks.map(track => (track.span.start, track.span.end)) == [(0, 210), (200, 410)]
  for track in cams.tracks {
    expect track.piston[200..211] == List.filled_by(11, i => u8(170 - 17 * i))
  }
}

test "the check rejects a change in a sound, a gap, a track that's too long and a lost ending" {
  strips = tape_of("phrase a\nnote C7 1000, pause 50, note C7 1000")
  expect is_valid_split(strips, [Span { start: 0, end: 210 }, Span { start: 200, end: 410 }], 10)

  ends: List<(Int, Int)> =
    each([(0, 209), (199, 410)], [(0, 200), (210, 410)], [(0, 410)], [(0, 210), (200, 409)], [])

  expect not is_valid_split(strips, ends.map(((start, end)) => Span { start, end }), 10)
}

test "whatever the search proposes passes the check" (parts: List<Part>, shift: ShiftSteps) {
  text = "tracks 256\nstep 3\nshift {shift}\n{samples.text_of(parts.first_items(40))}"
  _ = stack_of(text) catch e {
    expect e is Impossible(_) and not plain.has_cams(text)
    return
  }

  expect plain.has_cams(text)
}
