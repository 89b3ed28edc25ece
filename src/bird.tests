import ./fraction
import ./machine { StepMs }
import ./misfit { Impossible }
import ./plain
import ./plain_parking
import ./samples { Part, SmallBellows }
import ./stages { bird_of, frames_of, misfits_in, tape_of }

const nightingale: [u8] = embed "../songs/nightingale.song"
const fixed_nightingale: [u8] = embed "../songs/nightingale-fixed.song"

fn breathless_in(text: Str) -> List<Text> {
  misfits = misfits_in(:build, text)
  expect misfits.all(found => found.reason is :out_of_air(_))
  misfits.map(found => found.phrase)
}

test "the valve is open exactly while the notes last, across a change of tracks" {
  frames = frames_of(bird_of("phrase a\npause 100, note C7 1000, pause 200, note C7 900"))
  expect frames.size == 2201 and frames[0].track == 0 and frames[2200].track == 1
  for frame in frames {
    expect (frame.valve > 0) == (100 < frame.ms < 1100 or 1300 < frame.ms < 2200)
  }
}

test "the beak opens just after the valve, and shuts in a pause" {
  frames = frames_of(bird_of("phrase a\nnote C7 100, pause 100"))
  expect frames[15].valve == fraction.one and frames[15].beak < fraction.percent(70)
  expect frames[80].beak > fraction.percent(99) and frames[200].beak < fraction.percent(1)
}

test "a phrase that empties the bellows is reported, and larger ones can sing it" {
  text = "step 20\nphrase short\nnote C7 500, pause 500\nphrase long\nnote C7 6000"
  expect breathless_in(text) == ["long"]
  expect breathless_in("bellows 50\n{text}") == []
}

test "every phrase that runs out of air is reported once, and no other" {
  long = "note C7 1500, pause 100"
  expect breathless_in("bellows 5\nphrase a\n{long}\nphrase b\n{long}") == ["a", "b"]

  rest = "pause 600, note C7 50, pause 600"
  expect breathless_in("bellows 5\nphrase a\n{long}\nphrase b\n{rest}\nphrase c\n{long}")
    == ["a", "c"]
}

test "a song that fits the cams is refused just where a plain version runs out of air" (
  parts: List<Part>,
  step_ms: StepMs,
  size: SmallBellows,
) {
  text = samples.singable_text_of(parts, step_ms).replace("bellows 1000", "bellows {size}")
  expect misfits_in(:build, text)
    == plain.short_of_air(song.parse(text), tape_of(text).valve.heights)
}

// This doesn't rest on the plain version. An open valve lets out at most 24 ml a second.
test "a note that the reservoir alone can feed is never refused for air" {
  size = each(5, 8, 16, 40, 160)
  expect breathless_in("step 20\nbellows {size}\nphrase a\nnote C7 {size * 1000 / 24}") == []
}

test "a phrase that's easy on a fresh spring can be too much at the end" {
  call = "phrase call\nnote C7 1700"
  expect breathless_in("bellows 12\ntracks 4\n{call}") == []
  expect breathless_in("bellows 12\ntracks 4\nphrase wait\npause 5000\n{call}") == ["call"]
}

test "more tracks can leave a song with little air to spare short of it" {
  text = "bellows 7\nphrase a\nnote C7 400, pause 100, note C7 1500"
  expect breathless_in("tracks 8\n{text}") == []
  expect breathless_in("tracks 9\n{text}") == ["a"]
}

test "a trill with three steps to a shake goes up in one, and down in two" {
  frames = frames_of(bird_of("phrase a\ntrill C7 C#7 300 20"))
  for shake in 0..20 {
    expect [0, 5, 10, 15].map(ms => frames[15 * shake + ms].piston / fraction.one)
      == [170, 180, 175, 170]
  }
}

test "a song is accepted just if the plain version can play it" (seed: Int) {
  text = samples.varied_text(seed)
  expect misfits_in(:build, text).is_empty() == plain.can_play(text)
}

// Without this, the tests that use them could quietly stop trying one of the verdicts.
test "the varied songs meet with every verdict" {
  reasons =
    List.filled_by(300, seed => misfits_in(:build, samples.varied_text(seed)).first()?.reason)
  expect reasons.count(reason => reason is none) >= 50
  expect reasons.count(reason => reason is some(:out_of_range(_))) >= 10
  expect reasons.count(reason => reason is some(:too_brief(_, _))) >= 10
  expect reasons.count(reason => reason is some(:no_pause(_, _, _))) >= 10
  expect reasons.count(reason => reason is some(:out_of_tracks(_, _))) >= 10
  expect reasons.count(reason => reason is some(:out_of_air(_))) >= 10
}

test "a song that's accepted never lacks air, or changes tracks in a sound" (parts: List<Part>) {
  text = "bellows 8\n{samples.text_of(parts.first_items(20))}"
  frames = frames_of(bird_of(text)) catch e {
    expect e is Impossible(_) and not plain.can_play(text)
    return
  }

  expect plain.can_play(text)
  for ms, frame in frames {
    expect frame.ms == ms and not frame.is_out_of_air
    if ms > 0 and frame.track != frames[ms - 1].track {
      expect frames[ms - 51..ms].all(crossing => crossing.valve == 0)
    }
  }
}

test "with fixed changes, the verdict, the times and the cams are a plain version's" (seed: Int) {
  written = song.parse(samples.fixed_text(seed))
  expected = plain_parking.verdict(written)
  built = build(written) catch Impossible(impossible) {
    expect impossible.misfits == expected
    return
  }

  expect expected.is_empty()
  stretched = plain_parking.stretched(written)
  expect built.places.map(place => (place.start, place.end)) == plain.places(stretched)
  expect built.stretches == plain_parking.stretches_between(written, stretched)

  strips = plain_parking.unparked_tape(stretched)
  piston = plain_parking.parked_piston(stretched, strips.piston.heights)
  expect built.cams.steps() == strips.steps() and built.cams.tracks.size * 360 + 1 == piston.size
  for step, height in built.cams.tracks.flat_map(track => track.piston) {
    expect Int(height) == piston[step]
    expect built.cams.tracks[step / 360].valve[step % 360]
      == (strips.valve.heights.get(step) else 0)
  }
}

test "the songs for fixed changes meet with every verdict, and often stretch" {
  texts = List.filled_by(500, samples.fixed_text)
  reasons = texts.map(text => misfits_in(:build, text).first()?.reason)
  expect reasons.count(reason => reason is some(:too_brief(_, _))) >= 10
  expect reasons.count(reason => reason is some(:no_room(_, _, _))) >= 30
  expect reasons.count(reason => reason is some(:out_of_tracks(_, _))) >= 10
  expect reasons.count(reason => reason is some(:out_of_air(_))) >= 10

  sung = texts.filter(text => misfits_in(:build, text).is_empty())
  expect sung.count(text => bird_of(text).stretches.size >= 2) >= 30
}

fn song_in(file: [u8]) -> Song { song.parse(file.utf8() else panic("it's text")) }

fn sounds_and_times(written: Song) -> List<(song.Sound, Int)> {
  lines = plain_parking.written_out(written).phrases.flat_map(phrase => phrase.lines)
  lines.map(line => (line.gestures[0].sound, line.gestures[0].ms))
}

test "the nightingale for fixed changes is the same song, and fits by stretching three pauses" {
  written = song_in(fixed_nightingale)
  expect sounds_and_times(written) == sounds_and_times(song_in(nightingale))
  expect build(written).stretches.map(stretch => stretch.gain * 6) == [414, 270, 330]
}

fn misfits_with_governor(built: Bird, step_ms: StepMs) -> List<Misfit> {
  _ = built.with_governor(step_ms) catch Impossible(impossible) { return impossible.misfits }
  []
}

test "a song can run out of air at a slower speed, or at a faster one" {
  long = bird_of("phrase a\nnote C7 1500")
  expect misfits_with_governor(long, 4).is_empty()
  expect misfits_with_governor(long, 20) is [Misfit { reason: :out_of_air(_), .. }]

  tight = bird_of("step 8\ntracks 2\nbellows 5\nphrase a\nnote C7 824")
  expect misfits_with_governor(tight, 8).is_empty()
  expect misfits_with_governor(tight, 7) is [Misfit { reason: :out_of_air(638), .. }]
}

test "with a governor, a song is refused just where a plain version runs out of air" (seed: Int) {
  written =
    song.parse(if seed % 2 == 0 { samples.varied_text(seed) } else { samples.fixed_text(seed) })
  built = build(written) catch Impossible(_) { return }
  played = if written.machine.changes is :fixed {
    plain_parking.stretched(written)
  } else {
    written
  }

  valve = plain_parking.unparked_tape(played).valve.heights
  for step_ms in [1, 1 + seed.floor_mod(19), 20] {
    expect misfits_with_governor(built, step_ms) == plain.short_of_air_at(step_ms, played, valve)
  }
}

// What's under the followers at each degree.
fn degrees_of(built: Bird) -> List<(Size, Size, Int, Int)> {
  var degrees = List<(Size, Size, Int, Int)>()
  built.play((phrase, frame) => {
    expect not frame.is_out_of_air
    if frame.ms % built.machine.step_ms == 0 {
      degrees.push((phrase, frame.track, frame.piston, frame.valve))
    }
  })

  degrees
}

test "a governor moves nothing to another degree or track" (seed: Int, step_ms: StepMs) {
  built = bird_of(samples.crowded_text(seed))
  expect degrees_of(built.with_governor(step_ms)) == degrees_of(built)
}
