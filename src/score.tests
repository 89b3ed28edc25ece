import ./misfit { Impossible }
import ./plain
import ./samples
import ./stages { misfit_at, misfits_in, score_of }

test "pauses that touch are one silence, even across phrases" {
  score = score_of("phrase a\nnote C7 50, pause 20\nphrase b\npause 30, trill C7 D7 100 2")
  expect score.cues == [
    Cue { sweep: Sweep { from: 170, to: 170, legs: 1 }, start: 0, end: 10 },
    Cue { sweep: none, start: 10, end: 20 },
    Cue { sweep: Sweep { from: 170, to: 189, legs: 4 }, start: 20, end: 40 },
  ]
  expect score.places.map(place => (place.start, place.end)) == [(0, 14), (14, 40)]
}

test "rounding doesn't make a later phrase drift" {
  score = score_of("phrase a\n1000x note C7 12, pause 12\nphrase b\nnote C7 50")
  expect score.places[1].start * 5 == 24_000
}

test "a gesture that's too brief says how long it needs, and that's enough" {
  (gesture, kind, needed_ms) = each(
    ("slide C6 C8 MS", "slide", 85),
    ("slide C8 C6 MS", "slide", 35),
    ("note C7 MS", "note", 10),
    ("trill G7 C7 MS 3", "trill", 120),
    ("note C6 MS, note C7 10", "note", 120),
    ("trill C6 D6 MS 1, note C7 10", "trill", 120),
    ("slide C6 C8 MS, note C6 10", "slide", 120),
    ("note C6 10, pause MS, note C7 10", "pause", 60),
  )

  expect misfits_in(:arrange, "phrase a\n{gesture.replace("MS", "{needed_ms - 5}")}")
    == [misfit_at(2, "a", :too_brief(kind, needed_ms))]
  expect misfits_in(:arrange, "phrase a\n{gesture.replace("MS", "{needed_ms}")}") == []
}

test "a pause isn't rounded away" {
  expect misfits_in(:arrange, "phrase a\nnote C7 50, pause 2, note C7 50")
    == [misfit_at(2, "a", :too_brief("pause", 5))]
}

test "every impossible line is reported, once" {
  expect misfits_in(
    :arrange,
    "phrase a\n9x slide C7 D8 50\nnote C7 50\nphrase b\nnote C7 1\nnote B5 50",
  )
    == [
      misfit_at(2, "a", :out_of_range(4699)),
      misfit_at(5, "b", :too_brief("note", 10)),
      misfit_at(6, "b", :out_of_range(988)),
    ]
}

test "a song that no box could hold is refused before it's expanded" {
  huge = Int.max_value()
  line = each("{huge}x pause {huge}", "trill C7 D7 {huge} {huge}", "pause 460793")
  expect misfits_in(:arrange, "phrase a\npause 10\nphrase b\n{line}\nphrase c\npause 5")
    == [misfit_at(3, "b", :past_largest_box), misfit_at(5, "c", :past_largest_box)]
}

test "arrange accepts a song that ends in the largest box's last millisecond" {
  expect misfits_in(:arrange, "phrase a\npause 10\nphrase b\n2x pause {each(230395, 230396)}") == []
}

test "at any step, a phrase is past the largest box from half a step after its end" {
  (step_ms, changes) = (each(1..=20), each("free", "fixed"))
  text = "changes {changes}\ntracks 256\nstep {step_ms}\nphrase a\npause MS\nphrase b\npause 1"
  past_ms = 256 * 360 * step_ms + step_ms.ceil_div(2)
  expect misfits_in(:arrange, text.replace("MS", "{past_ms - 2}")) == []
  expect misfits_in(:arrange, text.replace("MS", "{past_ms - 1}"))
    == [misfit_at(6, "b", :past_largest_box)]
}

test "arrange refuses just the lines that a plain version does, and places the rest alike" (
  seed: Int,
) {
  written = song.parse(samples.varied_text(seed))
  expected = plain.out_of_reach(written)
  arranged = arrange(written) catch Impossible(impossible) {
    expect impossible.misfits == expected and not expected.is_empty()
    return
  }

  expect expected.is_empty()
  expect arranged.places.map(place => (place.start, place.end)) == plain.places(written)
}

test "a phrase that's too long for any box doesn't change the verdict on those before it" (
  seed: Int,
) {
  text = samples.overlong_text(seed)
  expect misfits_in(:arrange, text) == plain.out_of_reach(song.parse(text))
}

test "with ranges, the phrases before one too long for any box get the plain verdict" (seed: Int) {
  text = samples.with_ranges(samples.overlong_text(seed), seed)
  expect misfits_in(:arrange, text)
      .filter(found => found.reason is not :no_room(_, _, _) | :out_of_tracks(_, _))
    == plain.out_of_reach(song.parse(text))
}

// This doesn't rest on the plain version.
test "a phrase has the same faults whether the next is too long for any box or not" {
  ending = each("", ", pause 2", ", pause 40", ", note C6 90")
  opening = each("pause 1", "pause 45", "9x pause 5", "pause 5\nphrase c\npause 5", "note C8 50")
  text = "phrase a\nnote C6 200{ending}\nphrase b\n{opening}\nnote C8 50\n"
  overlong = misfits_in(:arrange, "{text}1000x pause 10000")
  expect overlong.filter(found => found.line_number == 2)
    == misfits_in(:arrange, text).filter(found => found.line_number == 2)
}

test "only the start of an endless phrase is looked at" {
  huge = Int.max_value()
  line = each("{huge}x pause 1", "pause {huge}, note C8 5", "pause 90, note C8 {huge}")
  expect misfits_in(:arrange, "climb 1\nphrase a\nnote C7 100, pause 400\nphrase b\n{line}")
    == [misfit_at(4, "b", :past_largest_box)]
}

test "a sound is slurred into an endless trill, unless a pause is between or it's out of range" {
  huge = Int.max_value()
  start = "phrase a\nnote C6 165\nphrase b\n"
  expect misfits_in(:arrange, "{start}trill C8 G7 {huge} {huge}")
    == [misfit_at(2, "a", :too_brief("note", 170)), misfit_at(3, "b", :past_largest_box)]
  expect misfits_in(:arrange, "{start}{each("pause 1, trill C8 G7", "trill C8 D8")} {huge} {huge}")
    == [misfit_at(3, "b", :past_largest_box)]
}

test "with fixed changes, a chirp may touch a change at either end, but not enter it" {
  expect misfits_in(:arrange, "changes fixed\nphrase a\n2x note C7 1750, pause 50") == []
  expect misfits_in(:arrange, "changes fixed\nphrase a\nnote C7 1755")
    == [misfit_at(2, "a", :no_room(0, 1755, 1750))]
  expect misfits_in(:arrange, "changes fixed\nphrase a\npause 1795\nphrase b\nnote C7 50")
    == [misfit_at(4, "b", :no_room(1795, 1845, 1750))]
}

test "a chirp leaves the piston time to get to park, and to come from it" {
  expect misfits_in(:arrange, "changes fixed\nphrase a\nslide C7 C6 1690, pause 140, note C8 50")
    == []
  expect misfits_in(:arrange, "changes fixed\nphrase a\nslide C7 C6 1695")
    == [misfit_at(2, "a", :no_room(0, 1695, 1750))]
  expect misfits_in(:arrange, "changes fixed\nphrase a\nnote C7 50, pause 3575, note C8 50")
    == [misfit_at(2, "a", :no_room(3625, 3675, 3550))]
}

test "only the phrase where the first chirp in the way starts is named" {
  calls = "phrase a\nnote C7 50, pause 50\nphrase b\nnote C7 900\nphrase c\nnote C7 900, note C7 50"
  expect misfits_in(:arrange, "changes fixed\n{calls}\nphrase d\npause 50, note C7 2000")
    == [misfit_at(4, "b", :no_room(100, 1950, 1750))]
}

test "each phrase that ends after the box's last turn is named" {
  turn = "changes fixed\ntracks 1\nphrase a\nnote C7 50, pause 1750"
  expect misfits_in(:arrange, turn) == []
  expect misfits_in(:arrange, "{turn}\nphrase b\npause 5\nphrase c\npause 1800")
    == [misfit_at(5, "b", :out_of_tracks(3, 1)), misfit_at(7, "c", :out_of_tracks(3, 1))]
}

// The milliseconds at which each phrase ends, with fixed changes.
fn ends_of(text: Str) -> List<Int> {
  score_of("changes fixed\n{text}").places.map(place => place.end * 5)
}

test "a pause gains whole steps, up to its second time or its range's width, and no more" {
  (least, most, start) = each((102, 800, 1100), (103, 798, 1105))
  text = "phrase a\nnote C7 1000, pause {least} to MOST\nphrase b\nnote C7 1000"
  expect ends_of(text.replace("MOST", "{most}")) == [1800, 2800]
  expect misfits_in(:arrange, "changes fixed\n{text.replace("MOST", "{most - 1}")}")
    == [misfit_at(4, "b", :no_room(start, start + 1000, 1750))]
}

test "a later pause that can reach its second time spares an earlier one" {
  text = "phrase a\nnote C7 500, pause 100 to 400\nphrase b\nnote C7 500, pause 101 to 700"
  expect ends_of("{text}\nphrase c\nnote C7 1000") == [600, 1800, 2800]
}

test "a sound keeps its rounding, so it may be a step longer than after a plain pause" {
  text = "phrase a\nnote C7 1000, pause TIME, note C7 1752"
  expect ends_of(text.replace("TIME", "800")) == [3550]
  expect misfits_in(:arrange, "changes fixed\n{text.replace("TIME", "201 to 800")}")
    == [misfit_at(2, "a", :no_room(1200, 2955, 1750))]
}

// This doesn't rest on the plain version. Only a pause of just 160 steps lets the last note fit.
test "a range that holds the one length that fits is never refused" (
  step_ms: StepMs,
  early_ms: u8,
  late_ms: u8,
  lead: u8,
) {
  lead_ms = 200 * step_ms - step_ms / 2 + Int(lead) % step_ms  // It rounds to 200 steps.
  range = "{max(1, 160 * step_ms - Int(early_ms))} to {160 * step_ms + Int(late_ms) % step_ms}"
  text = "step {step_ms}\nphrase a\nnote C7 {lead_ms}, pause {range}, note C7 {350 * step_ms}"
  expect score_of("changes fixed\n{text}").steps() == 710
}

test "where pauses touch, the later stretches first" {
  pauses = "phrase b\npause 100 to 900\nphrase c\npause 100\nphrase d\npause 100 to 300"
  expect ends_of("phrase a\nnote C7 1000\n{pauses}\nphrase e\nnote C7 1000")
    == [1000, 1400, 1500, 1800, 2800]
}

test "an early pause stretches for a much later chirp" {
  expect ends_of("phrase a\nnote C7 100, pause 100 to 2000\nphrase b\n4x note C7 350, pause 100")
    == [450, 2250]
}

test "a silence is judged at its longest, and stretches for a leap or for its one step" {
  expect ends_of("phrase a\nnote C6 50, pause 5 to 45, pause 5 to 40\nphrase b\nnote C8 50")
    == [135, 185]
  expect misfits_in(:arrange, "changes fixed\nphrase a\nnote C6 50, pause 5 to 84, note C8 50")
    == [misfit_at(3, "a", :too_brief("pause", 85))]
  expect ends_of("phrase a\npause 1 to 99\nphrase b\nnote C7 50\nphrase c\npause 1 to 99")
    == [5, 55, 60]
}

test "a silence that runs on into a phrase too long for any box is judged at its longest" {
  text = "changes fixed\nphrase a\nnote C6 50, pause 5\nphrase b\npause 5 to 80, note C8 900000"
  expect misfits_in(:arrange, text) == [misfit_at(4, "b", :past_largest_box)]
}

test "ranges of any width count for nothing toward the largest box" {
  expect ends_of("phrase a\nnote C7 1000\n9x pause 5 to {Int.max_value()}\nnote C7 1000") == [2800]
}

test "a refusal has the earlier chirps as early as they fit, and this one as soon as it can follow" {
  calls = "phrase a\n2x note C7 1000, pause 5 to 900\nphrase b\nnote C8 1745"
  expect misfits_in(:arrange, "changes fixed\n{calls}")
    == [misfit_at(4, "b", :no_room(2830, 4575, 3550))]
}

test "tracks are counted after stretching, even past the largest box" {
  expect misfits_in(
    :arrange,
    "changes fixed\ntracks 256\nphrase a\n300x note C7 900, pause 5 to 900",
  ) == [misfit_at(3, "a", :out_of_tracks(300, 256))]
}

test "a stretched song may fill the largest box to its last step" {
  text = "tracks 256\nphrase a\nnote C7 1000, pause 5 to 900, note C7 1000, pause 458002"
  expect ends_of(text) == [460_800]
}
