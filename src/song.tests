import ./follower { Follower }

test "each gesture is read, with repeats and comments" {
  song = parse("""
    # A test.
    phrase first call  # It's short.
      note F#7 120
      3x slide C7 2500 40, pause 30

    phrase second
      trill A6 A7 400 8
    """)

  expect song.machine == Machine {}
  expect song.phrases.map(phrase => phrase.name) == ["first call", "second"]
  expect song.phrases[0].lines == [
    Line { number: 3, times: 1, gestures: [Gesture { sound: :slide(2960, 2960), ms: 120 }] },
    Line {
      number: 4,
      times: 3,
      gestures: [Gesture { sound: :slide(2093, 2500), ms: 40 }, Gesture { sound: :pause, ms: 30 }],
    },
  ]
  expect song.phrases[1].lines[0].gestures == [Gesture { sound: :trill(1760, 3520, 8), ms: 400 }]
}

test "each number in the settings is read into its own field of the box" {
  song = parse("tracks 3\nstep 4\nshift 5\nclimb 6\nfall 7\nbellows 8\nphrase a\npause 9")
  expect song.machine == Machine {
    tracks: 3,
    step_ms: 4,
    shift_steps: 5,
    follower: Follower { climb: 6, fall: 7 },
    bellows_ml: 8,
  }
}

test "any box can be written down, and is read back the same" (box: Machine) {
  text = """
    tracks {box.tracks}
    step {box.step_ms}
    shift {box.shift_steps}
    climb {box.follower.climb}
    fall {box.follower.fall}
    bellows {box.bellows_ml}
    changes {box.changes.name}
    phrase a
    pause 9
    """

  expect parse(text).machine == box
}

test "a byte-order mark and CR LF change nothing" {
  expect parse("\u{feff}phrase a\r\npause 9\r\n") == parse("phrase a\npause 9")
}

fn complaint(text: Str) -> Text {
  _ = parse(text) catch bad { return "{bad.number}: {bad.mistake.message()}" }
  "none"
}

test "each mistake names its line" {
  expect complaint("") == "1: the song has no phrases"
  expect complaint("\nphrase a\nphrase b\npause 5") == "2: this phrase is empty"
  expect complaint("pause 5") == `1: expected "phrase NAME" before this line`
  expect complaint("phrase") == `1: expected "phrase NAME"`
  expect complaint("phrase a\nhoot 5")
    == `2: expected note, slide, trill or pause, but found "hoot"`
  expect complaint("phrase a\nslide C7 5") == `2: expected "slide FROM TO MS"`
  expect complaint("phrase a\nnote H7 5")
    == `2: expected a pitch such as C7, F#7 or 2500, but found "H7"`
  expect complaint("phrase a\n{each("pause 0", "0x pause 5", "trill C7 D7 50 0")}")
    == `2: expected a whole number above 0, but found "0"`
  expect complaint("phrase a\n{each("pause 5,", "3x")}")
    == "2: a note, slide, trill or pause is missing"
  expect complaint(each("step 0", "step 21", "step", "step 1 2", "step x"))
    == "1: step takes one whole number, from 1 to 20"
  expect complaint("phrase a\ntrill C7 D7 8 400")
    == "2: a trill can't have more shakes than milliseconds"
  expect complaint("step 4\nstep 4") == "2: this setting was already given"
  expect complaint("phrase a\nstep 4") == "2: settings have to come before the first phrase"
}

test "each setting that's a number is refused just outside its own range" {
  (name, low, high) = each(
    ("tracks", 1, 256),
    ("step", 1, 20),
    ("shift", 1, 45),
    ("climb", 1, 255),
    ("fall", 1, 255),
    ("bellows", 5, 1000),
  )

  expect complaint("{name} {each(low - 1, high + 1)}")
    == "1: {name} takes one whole number, from {low} to {high}"
}

test "changes is a setting like the others, but takes a word" {
  expect complaint(each("changes", "changes often", "changes 1", "changes fixed free"))
    == "1: changes takes one word, free or fixed"
  expect complaint("changes free\nchanges fixed") == "2: this setting was already given"
  expect complaint("phrase a\nchanges fixed") == "2: settings have to come before the first phrase"
}

test "no text makes the reader panic" (text: Text) {
  _ = complaint(text)
  _ = complaint("phrase a\n{text}")
}

test "a pause may have a range, whose times may be equal" {
  song = parse("changes fixed\nphrase a\npause 300 to 900, pause 40 to 40")
  expect song.phrases[0].lines[0].gestures
    == [Gesture { sound: :pause, ms: 300, spare_ms: 600 }, Gesture { sound: :pause, ms: 40 }]
}

test "each mistake in a range names its line" {
  expect complaint("{each("", "changes free")}\nphrase a\npause 100 to {each(100, 200)}")
    == `3: a pause can have a range only with "changes fixed"`

  start = "changes fixed\nphrase a\n"
  expect complaint("{start}pause 100 to 99") == "3: a pause's second time can't be below its first"
  expect complaint("{start}pause {each("0 to 5", "5 to 0")}")
    == `3: expected a whole number above 0, but found "0"`
  expect complaint("{start}pause 5 to{each("", " 6 7")}") == `3: expected "pause MS to MS"`
  expect complaint("{start}note C7 5 to 9") == `3: expected "note PITCH MS"`
}

table LineEnd | text: Str {
  lf          | "\n"
  cr_lf       | "\r\n"
  cr          | "\r"
}

table SampleLine | text: Str {
  empty          | ""
  comment        | "# call"
  named          | "phrase b"
  sung           | "2x note C7 100, pause 50"
  annotated      | "note F#7 100 # high"
  mistaken       | "noot G7 50"
}

fn reading_of(text: Str) -> (Song?, BadLine?) {
  song = parse(text) catch bad { return (none, bad) }
  (song, none)
}

test "a song is read alike, to its line numbers, whichever line ends it's saved with" (
  lines: List<(SampleLine, LineEnd)>,
  last: SampleLine,
) {
  var mixed = "phrase a\n", with_lf = "phrase a\n"
  for (line, end) in lines {
    // With nothing between them, a CR and an LF are one line end.
    if not (line is :empty and end is :lf and mixed.ends_with("\r")) {
      with_lf.add("{line.text}\n")
    }

    mixed.add("{line.text}{end.text}")
  }

  expect reading_of(mixed + last.text) == reading_of(with_lf + last.text)
}

test "a line ends at LF and CR, and at no other control character or separator" {
  code = each(List.filled_by(0xa1, i => i) + [0x2028, 0x2029])
  between = Char.of(u32(code)) else panic("it's a character")
  lines = parse("phrase a\n# call{between}note C7 100\npause 5").phrases[0].lines
  expect lines.map(line => line.number) == if between is '\n' | '\r' { [3, 4] } else { [3] }
}
