import ./plain
import ./samples { Part, Pitch }
import ./score
import ./song { Song }
import ./stages { misfit_at, misfits_in, spans_of, tape_of }

test "one track holds just under a turn" {
  expect spans_of("phrase a\nnote C7 1795") == [(0, 359)]
  expect misfits_in(:split, "phrase a\nnote C7 1800") == [misfit_at(1, "a", :no_pause(0, 1800, 50))]
}

test "a track leaves room for the piston's way back" {
  // The climb from C6 back to C8 takes 17 steps.
  expect spans_of("phrase a\nslide C8 C6 1715") == [(0, 343)]
  expect misfits_in(:split, "phrase a\nslide C8 C6 1720")
    == [misfit_at(1, "a", :no_pause(0, 1720, 50))]
}

test "a change needs a pause as long as the shift" {
  expect spans_of("phrase a\nnote C7 1000, pause 50, note C7 1000") == [(0, 210), (200, 410)]
  expect misfits_in(:split, "phrase a\nnote C7 1000, pause 45\nphrase b\nnote C7 1000")
    == [misfit_at(1, "a", :no_pause(0, 2045, 50)), misfit_at(3, "b", :no_pause(0, 2045, 50))]
}

test "the change goes in the middle of the longest pause that will do" {
  expect spans_of("phrase a\nnote C7 700, pause 250, note C7 300, pause 60, note C7 700")
    == [(0, 170), (160, 402)]
}

test "an earlier change can work where the latest wouldn't" {
  // The last note needs a track that starts at the very end of the pause, which the first track
  // can't reach. A blank track bridges the gap, if the first leaves it time for a shift.
  expect spans_of("phrase a\nnote C7 1700, pause 120, note C7 1745")
    == [(0, 354), (344, 364), (354, 713)]
}

test "a long silence runs over blank tracks" {
  expect spans_of("phrase a\nnote C7 50, pause 5000, note C7 50").size == 3
}

test "each run of sounds that's too long is reported, and no other phrase" {
  long = "note C7 2000, pause 100"
  expect misfits_in(:split, "phrase a\n{long}\nphrase b\nnote C7 1500, pause 100\nphrase c\n{long}")
    == [misfit_at(1, "a", :no_pause(0, 2000, 50)), misfit_at(5, "c", :no_pause(3700, 5700, 50))]
}

test "the phrases that the box has no track for are reported" {
  call = "note C7 1500, pause 100"
  expect misfits_in(:split, "tracks 1\nphrase a\n{call}\nphrase b\n{call}\nphrase c\n{call}")
    == [misfit_at(4, "b", :out_of_tracks(3, 1)), misfit_at(6, "c", :out_of_tracks(3, 1))]
}

// Once a run has stopped the song, a later one may or may not fit, by how the first is mended.
// It's sure not to if it takes a whole turn.
fn expect_runs_named(written: Song, stopped_at: Int, found: [Misfit]) {
  var expected = List<Misfit>()
  for (start, end) in plain.unbroken_runs(written).filter(((_, end)) => end > stopped_at) {
    reason = plain.reason_for_run(written, start, end)
    if expected.is_empty() or end - start >= 360 or found.any(given => given.reason == reason) {
      for index, place in plain.places(written) {
        if place.0 < end and start < place.1 {
          expected.push(plain.misfit_of(written.phrases[index], reason))
        }
      }
    }
  }

  expect found == expected and not found.is_empty()
}

fn expect_plain_verdict(text: Str) {
  written = song.parse(text)
  if not plain.out_of_reach(written).is_empty() { return }  // It doesn't get as far as a split.

  (strips, tracks) = (tape_of(text), written.machine.tracks)
  reaches = plain.reaches(strips, written.machine.shift_steps)
  needed = reaches.find(strips.steps()) else {
    expect_runs_named(written, reaches[reaches.size - 1], misfits_in(:split, text))
    return
  }

  if needed <= tracks {
    expect spans_of(text).size == needed
  } else {
    left_over = written.phrases[plain.places(written).count(place => place.1 <= reaches[tracks])..]
    expect misfits_in(:split, text)
      == left_over.map(phrase => plain.misfit_of(phrase, :out_of_tracks(needed, tracks)))
  }
}

type SlowClimb = Int where 2 <= it <= 15

test "the search finds the fewest tracks, and refuses only what has no split" (
  parts: List<Part>,
  shift: ShiftSteps,
  climb: SlowClimb,
) {
  text =
    "tracks 256\nstep 2\nshift {shift}\nclimb {climb}\n{samples.text_of(parts.first_items(24))}"
  expect_plain_verdict(text)
}

test "varied songs in small boxes get the fewest tracks, or the plain refusal" (seed: Int) {
  expect_plain_verdict(samples.varied_text(seed))
}

type NearlyATurn = Int where 330 <= it <= 360

// This doesn't rest on the plain version. The box itself says whether a track holds the call alone.
test "no track is said to be too small for a call that it holds, nor large enough if it doesn't" (
  from: Pitch,
  to: Pitch,
  steps: NearlyATurn,
  shift: ShiftSteps,
) {
  (box, call) = ("step 1\nshift {shift}\n", "phrase call\nslide {from} {to} {steps}\n")
  fits_alone = misfits_in(:split, "{box}{call}").is_empty()
  before = "phrase before\nnote C6 100, pause {shift + 17}\n"
  text = "{box}{before}{call}phrase after\npause 99, note C8 100"
  for Misfit { phrase, reason, .. } in misfits_in(:split, text) {
    expect phrase == "call"
    expect if fits_alone { reason is :hemmed_in(_, _) } else { reason is :no_pause(_, _, _) }
  }
}

// The steps from a change to the nearer end of its pause. A whole turn is as good as any more.
fn margin_of(valve: [u8], change: Span) -> Int {
  before = valve[..change.start].reversed().find_where(height => height > 0) else change.start
  after = valve[change.end + 1..]
  min(360, min(before, after.find_where(height => height > 0) else after.size))
}

test "no change could go anywhere else and be further from the ends of its pause" (seed: Int) {
  text = samples.crowded_text(seed)
  (written, strips) = (song.parse(text), tape_of(text))
  (valve, shift) = (strips.valve.heights, written.machine.shift_steps)
  spans = split(strips, score.arrange(written).places, written.machine)

  for i in 1..spans.size {
    chosen = margin_of(valve, Span { start: spans[i].start, end: spans[i - 1].end })
    for start in spans[i - 1].start..spans[i].end - shift {
      var moved = copy spans
      moved[i - 1].end = start + shift
      moved[i].start = start
      if is_valid_split(strips, moved, shift) {
        expect margin_of(valve, Span { start, end: start + shift }) <= chosen
      }
    }
  }
}
