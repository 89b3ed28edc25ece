import ./misfit { Reason }
import ./samples { Part }
import ./score
import ./song

fn spans_of(text: Str) -> List<(Int, Int)> {
  written = song.parse(text)
  places = score.arrange(written).places
  split(samples.tape_of(text), places, written.machine).map(span => (span.start, span.end))
}

fn misfits_in(text: Str) -> List<(Text, Reason)> {
  _ = spans_of(text) catch Impossible(impossible) {
    return impossible.misfits.map(found => (found.phrase, found.reason))
  }

  []
}

test "one track holds just under a turn" {
  expect spans_of("phrase a\nnote C7 1795") == [(0, 359)]
  expect misfits_in("phrase a\nnote C7 1800") == [("a", :no_pause(0, 1800, 50))]
}

test "a track leaves room for the piston's way back" {
  // The climb from C6 back to C8 takes 17 steps.
  expect spans_of("phrase a\nslide C8 C6 1715") == [(0, 343)]
  expect misfits_in("phrase a\nslide C8 C6 1720") == [("a", :no_pause(0, 1720, 50))]
}

test "a change needs a pause as long as the shift" {
  expect spans_of("phrase a\nnote C7 1000, pause 50, note C7 1000") == [(0, 210), (200, 410)]
  expect misfits_in("phrase a\nnote C7 1000, pause 45\nphrase b\nnote C7 1000")
    == [("a", :no_pause(0, 2045, 50)), ("b", :no_pause(0, 2045, 50))]
}

test "the change goes in the middle of the longest pause that will do" {
  expect spans_of("phrase a\nnote C7 700, pause 250, note C7 300, pause 60, note C7 700")
    == [(0, 170), (160, 402)]
}

test "an earlier change can work where the latest wouldn't" {
  // The last note needs a track that starts at the very end of the pause, which the first track
  // can't reach. A blank track bridges the gap, if the first leaves it time for a shift.
  expect spans_of("phrase a\nnote C7 1700, pause 120, note C7 1745")
    == [(0, 354), (344, 364), (354, 713)]
}

test "a long silence runs over blank tracks" {
  expect spans_of("phrase a\nnote C7 50, pause 5000, note C7 50").size == 3
}

test "each stretch that's too long is reported, and no other phrase" {
  long = "note C7 2000, pause 100"
  expect misfits_in("phrase a\n{long}\nphrase b\nnote C7 1500, pause 100\nphrase c\n{long}")
    == [("a", :no_pause(0, 2000, 50)), ("c", :no_pause(3700, 5700, 50))]
}

test "the phrases that the box has no track for are reported" {
  call = "note C7 1500, pause 100"
  expect misfits_in("tracks 1\nphrase a\n{call}\nphrase b\n{call}\nphrase c\n{call}")
    == [("b", :out_of_tracks(3, 1)), ("c", :out_of_tracks(3, 1))]
}

// A plain version. It lists everywhere that the first track could lead, then the second, and so on.
fn fewest_tracks(strips: Tape, shift: Int) -> Int? {
  (piston, valve, lever) = (strips.piston.heights, strips.valve.heights, strips.piston.follower)
  var starts: List<Int> = [0], seen = Set<Int>(), tracks = 0
  while not starts.is_empty() {
    tracks += 1
    var next = List<Int>()
    for start in starts {
      arrived = if tracks == 1 { 0 } else { start + shift }
      for end in arrived + 1..min(start + 360, piston.size) {
        (rise, spare) = (Int(piston[start]) - piston[end], 360 - (end - start))
        if rise > lever.climb * spare or -rise > lever.fall * spare { continue }
        if end == piston.size - 1 { return tracks }
        leaving = end - shift
        if leaving < arrived or seen.has(leaving) { continue }
        if valve[leaving..end + 1].all(height => height == 0) {
          seen.add(leaving)
          next.push(leaving)
        }
      }
    }

    starts = next
  }

  none
}

type SlowClimb = Int where 2 <= it <= 15

test "it finds the fewest tracks, and refuses only what has no split" (
  parts: List<Part>,
  shift: ShiftSteps,
  climb: SlowClimb,
) {
  text =
    "tracks 256\nstep 2\nshift {shift}\nclimb {climb}\n{samples.text_of(parts.first_items(24))}"
  strips = samples.tape_of(text) catch _ { return }  // It's too steep to get as far as a split.
  if fewest_tracks(strips, shift) is some(fewest) {
    expect spans_of(text).size == fewest
  } else {
    expect misfits_in(text).first() is some((_, :no_pause(_, _, _)))
  }
}
