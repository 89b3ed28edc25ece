// Generated songs, which several modules' tests share.
import random
import ./machine { StepMs }
import ./song

pub type Pitch = Int where 1047 <= it <= 4186
pub type SmallBellows = Int where 5 <= it <= 20
type Ms = Int where 0 <= it <= 400
type Shakes = Int where 1 <= it <= 4

pub type Part =
  | pause(Ms)
  | note(Pitch, Ms)
  | slide(Pitch, Pitch, Ms)
  | trill(Pitch, Pitch, Ms, Shakes)

// Generated numbers tend to be small, and most songs would be refused without this much added.
pub fn Part.ms(self) -> Int {
  match self {
    :pause(ms) | :note(_, ms) | :slide(_, _, ms) => 40 + ms
    :trill(_, _, ms, shakes) => 60 * shakes + ms
  }
}

fn Part.text(self, ms: Int) -> Text {
  match self {
    :pause(_) => "pause {ms}"
    :note(held, _) => "note {held} {ms}"
    :slide(from, to, _) => "slide {from} {to} {ms}"
    :trill(from, to, _, shakes) => "trill {from} {to} {ms} {shakes}"
  }
}

// Each part is a phrase, named by its position, and a final pause keeps the song from being empty.
pub fn text_of(parts: [Part]) -> Text {
  var text = ""
  for index, part in parts { text.add("phrase {index}\n{part.text(part.ms())}\n") }

  text + "phrase end\npause 20\n"
}

// A song that leaves no reason to refuse it, at any speed. Each part has time for the widest leap,
// every second one is followed by a pause to change tracks in, and the bellows outlast them all.
pub fn singable_text_of(parts: [Part], step_ms: StepMs) -> Text {
  var text = "tracks 16\nstep {step_ms}\nclimb 40\nbellows 1000\nphrase start\npause {step_ms}\n"
  for index, part in parts.first_items(12) {
    text.add("phrase {index}\n{part.text((part.ms() / 5 + 20) * step_ms)}\n")
    if index % 2 == 1 { text.add("pause {30 * step_ms}\n") }
  }

  text
}

// Another song that leaves no reason to refuse it. Its pauses have little or no room to spare for
// a change, a phrase may start anywhere, even in a chirp, and some phrases round to no steps.
pub fn crowded_text(seed: Int) -> Text {
  var dice = random.new(seed)
  (step_ms, shift) = (1 + dice.below(20), one_of(edit dice, [1, 10, 45]))
  var text = "step {step_ms}\nshift {shift}\nbellows 1000\n"
  for call in 0..=dice.below(6) {
    // With the change before it, a call always takes less than a turn.
    gestures = [
      "note C7 {(2 + dice.below(130)) * step_ms}",
      "note C7 {(2 + dice.below(100)) * step_ms}",
      "pause {(shift + one_of(edit dice, [0, 0, 1, 30])) * step_ms}",
    ]

    for at, gesture in gestures {
      if (call, at) == (0, 0) or dice.below(2) == 0 { text.add("phrase {call}.{at}\n") }
      text.add("{gesture}\n")
    }

    if dice.below(3) == 0 { text.add("phrase {call}.brief\npause 1\n") }
  }

  text
}

// Generated parts never repeat, share a phrase or come near their shortest length, and these songs
// do. Each has its own box and its own habits, so that every verdict comes up often.
pub fn varied_text(seed: Int) -> Text {
  var dice = random.new(seed)
  step_ms = 1 + dice.below(20)
  (climb, fall) = (one_of(edit dice, [2, 15, 40, 255]), one_of(edit dice, [3, 40, 90, 255]))
  var text = "step {step_ms}\nclimb {climb}\nfall {fall}\ntracks {1 + dice.below(6)}\n"
  text.add("shift {one_of(edit dice, [1, 4, 10, 45])}\nbellows {one_of(edit dice, [5, 16, 99])}\n")

  habits = Habits {
    step_ms,
    most_steps: one_of(edit dice, [6, 40, 120, 120, 300]),
    least_steps: one_of(edit dice, [0, 3, 20, 20]),
    lowest: one_of(edit dice, [1000, 1047, 2000, 2000, 4000]),
    pitches: one_of(edit dice, [1, 187, 187, 1000, 3140]),
  }

  for phrase in 0..=dice.below(4) {
    text.add("phrase {phrase}\n")
    for _ in 0..=dice.below(2) {
      gestures = List.filled_by(1 + dice.below(3), _ => habits.gesture(edit dice))
      text.add("{one_of(edit dice, [1, 1, 1, 2, 3])}x {gestures.join(", ")}\n")
    }
  }

  text
}

// A song that usually passes the end of the largest box, and does so among brief gestures.
pub fn overlong_text(seed: Int) -> Text {
  var dice = random.new(seed)
  step_ms = 1 + dice.below(20)
  lead_ms = 256 * 360 * step_ms - dice.below(30 * step_ms)
  var text =
    "step {step_ms}\nclimb {one_of(edit dice, [1, 15, 255])}\nphrase lead\npause {lead_ms}\n"
  for line in 0..12 {
    if dice.below(2) == 0 { text.add("phrase {line}\n") }
    most_steps = one_of(edit dice, [1, 1, 6, 20, 400])
    habits = Habits { step_ms, least_steps: 0, most_steps, lowest: 1000, pitches: 3200 }
    gestures = List.filled_by(1 + dice.below(2), _ => habits.gesture(edit dice))
    text.add("{one_of(edit dice, [1, 1, 3])}x {gestures.join(", ")}\n")
  }

  text
}

// The same song for a box with fixed changes. Some of its pauses get a range.
pub fn with_ranges(text: Str, seed: Int) -> Text {
  var dice = random.new(seed), ranged = "changes fixed\n"
  step_ms = song.parse(text).machine.step_ms
  for line in text.lines() {
    parts = line.split(',').map(part => {
      (_, some(digits)) = part.cut_text("pause ") else return "{part}"
      most_steps = one_of(edit dice, [0, 3, 30, 120, 400, 400])
      if most_steps == 0 { return "{part}" }
      "{part} to {(digits.to_int() else panic("it's a time")) + dice.below(most_steps * step_ms)}"
    })

    ranged.add("{parts.join(",")}\n")
  }

  ranged
}

// A song of calls that each fit a turn, so that much depends on how far its pauses may stretch.
fn calls_text(seed: Int) -> Text {
  var dice = random.new(seed)
  step_ms = 1 + dice.below(20)
  var text = "step {step_ms}\ntracks {1 + dice.below(6)}\nshift {one_of(edit dice, [1, 10, 45])}\n"
  text.add(
    "climb {one_of(edit dice, [5, 15])}\nbellows {one_of(edit dice, [5, 16, 99])}\nphrase 0\n"
  )
  for call in 1..=1 + dice.below(8) {
    (from, to) = (1500 + dice.below(1500), 1500 + dice.below(1500))
    sound = "slide {from} {to} {30 * step_ms + dice.below(170 * step_ms)}"
    pauses = List.filled_by(1 + dice.below(2), _ => "pause {1 + dice.below(30 * step_ms)}")
    text.add("{one_of(edit dice, [1, 1, 2])}x {sound}, {pauses[0]}\n")
    if pauses.size > 1 { text.add("phrase {call}\n{pauses[1]}\n") }
  }

  text
}

pub fn fixed_text(seed: Int) -> Text {
  with_ranges(if seed % 3 == 0 { varied_text(seed) } else { calls_text(seed) }, seed)
}

fn one_of(edit dice: random.Rng, choices: [Int]) -> Int { choices[dice.below(choices.size)] }

data Habits { step_ms: Int, least_steps: Int, most_steps: Int, lowest: Int, pitches: Int }

fn Habits.gesture(self, edit dice: random.Rng) -> Text {
  ms = 1 + @least_steps * @step_ms + dice.below(@most_steps * @step_ms)
  (from, to) = (@lowest + dice.below(@pitches), @lowest + dice.below(@pitches))
  match dice.below(5) {
    0 => "note {from} {ms}"
    1 => "slide {from} {to} {ms}"
    2 => "trill {from} {to} {ms} {min(ms, 1 + dice.below(3))}"
    else => "pause {ms}"
  }
}
