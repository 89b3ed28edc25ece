import ./fixed
import ./misfit { Impossible }
import ./samples { Part }

fn frames_of(text: Str) -> List<Frame> {
  var frames = List<Frame>()
  build(song.parse(text)).play((_, frame) => frames.push(frame))
  frames
}

fn breathless_in(text: Str) -> List<Text> {
  _ = frames_of(text) catch Impossible(impossible) {
    expect impossible.misfits.all(found => found.reason is :out_of_air(_))
    return impossible.misfits.map(found => found.phrase)
  }

  []
}

test "the valve is open exactly while the notes last, across a change of tracks" {
  frames = frames_of("phrase a\npause 100, note C7 1000, pause 200, note C7 900")
  expect frames.size == 2201 and frames[0].track == 0 and frames[2200].track == 1
  for frame in frames {
    expect (frame.valve > 0) == (100 < frame.ms < 1100 or 1300 < frame.ms < 2200)
  }
}

test "the beak opens just after the valve, and shuts in a pause" {
  frames = frames_of("phrase a\nnote C7 100, pause 100")
  expect frames[15].valve == fixed.one and frames[15].beak < fixed.percent(70)
  expect frames[80].beak > fixed.percent(99) and frames[200].beak < fixed.percent(1)
}

test "a phrase that empties the bellows is reported, and larger ones can sing it" {
  text = "step 20\nphrase short\nnote C7 500, pause 500\nphrase long\nnote C7 6000"
  expect breathless_in(text) == ["long"]
  expect breathless_in("bellows 50\n{text}") == []
}

test "a phrase that's easy on a fresh spring can be too much at the end" {
  call = "phrase call\nnote C7 1700"
  expect breathless_in("bellows 12\ntracks 4\n{call}") == []
  expect breathless_in("bellows 12\ntracks 4\nphrase wait\npause 5000\n{call}") == ["call"]
}

test "a song that's accepted never lacks air, or changes tracks in a sound" (parts: List<Part>) {
  frames = frames_of("bellows 8\n{samples.text_of(parts.first_items(20))}") catch e {
    expect e is Impossible(_)
    return
  }

  for ms, frame in frames {
    expect frame.ms == ms and not frame.is_out_of_air
    if ms > 0 and frame.track != frames[ms - 1].track {
      expect frames[ms - 55..ms - 4].all(crossing => crossing.valve == 0)
    }
  }
}
