// Generated songs, which several modules' tests share.
import ./machine { StepMs }
import ./score
import ./song
import ./tape { Tape }

type Pitch = Int where 1047 <= it <= 4186
type Ms = Int where 0 <= it <= 400
type Shakes = Int where 1 <= it <= 4

pub type Part =
  | pause(Ms)
  | note(Pitch, Ms)
  | slide(Pitch, Pitch, Ms)
  | trill(Pitch, Pitch, Ms, Shakes)

// Generated numbers tend to be small, and most songs would be refused without this much added.
pub fn Part.ms(self) -> Int {
  match self {
    :pause(ms) | :note(_, ms) | :slide(_, _, ms) => 40 + ms
    :trill(_, _, ms, shakes) => 60 * shakes + ms
  }
}

fn Part.text(self, ms: Int) -> Text {
  match self {
    :pause(_) => "pause {ms}"
    :note(held, _) => "note {held} {ms}"
    :slide(from, to, _) => "slide {from} {to} {ms}"
    :trill(from, to, _, shakes) => "trill {from} {to} {ms} {shakes}"
  }
}

// Each part is a phrase, named by its position, and a final pause keeps the song from being empty.
pub fn text_of(parts: [Part]) -> Text {
  var text = ""
  for index, part in parts { text.add("phrase {index}\n{part.text(part.ms())}\n") }

  text + "phrase end\npause 20\n"
}

pub fn tape_of(text: Str) -> Tape {
  written = song.parse(text)
  tape.unroll(score.arrange(written).cues, written.machine.follower)
}

// A song that leaves no reason to refuse it, at any speed. Each part has time for the widest leap,
// every second one is followed by a pause to change tracks in, and the bellows outlast them all.
pub fn singable_text_of(parts: [Part], step_ms: StepMs) -> Text {
  var text = "tracks 16\nstep {step_ms}\nclimb 40\nbellows 1000\nphrase start\npause {step_ms}\n"
  for index, part in parts.first_items(12) {
    text.add("phrase {index}\n{part.text((part.ms() / 5 + 20) * step_ms)}\n")
    if index % 2 == 1 { text.add("pause {30 * step_ms}\n") }
  }

  text
}
