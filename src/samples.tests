// Generated songs, which several modules' tests share.
import ./score
import ./song
import ./tape { Tape }

type Pitch = Int where 1047 <= it <= 4186
type Ms = Int where 0 <= it <= 400
type Shakes = Int where 1 <= it <= 4

pub type Part =
  | pause(Ms)
  | note(Pitch, Ms)
  | slide(Pitch, Pitch, Ms)
  | trill(Pitch, Pitch, Ms, Shakes)

// Generated numbers tend to be small, and most songs would be refused without this much added.
pub fn Part.ms(self) -> Int {
  match self {
    :pause(ms) | :note(_, ms) | :slide(_, _, ms) => 40 + ms
    :trill(_, _, ms, shakes) => 60 * shakes + ms
  }
}

// Each part is a phrase, named by its position, and a final pause keeps the song from being empty.
pub fn text_of(parts: [Part]) -> Text {
  var text = ""
  for index, part in parts {
    text.add("phrase {index}\n")
    text.add(match part {
      :pause(_) => "pause {part.ms()}\n"
      :note(held, _) => "note {held} {part.ms()}\n"
      :slide(from, to, _) => "slide {from} {to} {part.ms()}\n"
      :trill(from, to, _, shakes) => "trill {from} {to} {part.ms()} {shakes}\n"
    })
  }

  text + "phrase end\npause 20\n"
}

pub fn tape_of(text: Str) -> Tape {
  written = song.parse(text)
  tape.unroll(score.arrange(written).cues, written.machine.follower)
}
