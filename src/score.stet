// Gives each gesture its place among the cam's steps, and checks that the followers can make it.
import ./follower { Follower, Height }
import ./machine { Machine }
import ./misfit { Misfit, Reason }
import ./pitch { Hertz }
import ./song { Song, Sound }

// Where a phrase starts and ends, in steps from the start of the song.
pub data Place { name: Text, line_number: Int, start: Size, end: Size }

pub fn Place.misfit(self, take reason: Reason) -> Misfit {
  Misfit { phrase: @name, line_number: @line_number, reason }
}

// The piston goes back and forth between two heights, in legs of equal length. A slide has one leg.
pub data Stroke { from: Height, to: Height, legs: Size }

// A sound, or all the silence between two sounds.
pub data Cue { stroke: Stroke?, start: Size, end: Size }

pub type Score {
  pub readonly follower: Follower,
  pub readonly cues: List<Cue>,
  pub readonly places: List<Place>,
}

pub fn Stroke.height_after(self, legs: Size) -> Height {
  if legs % 2 == 0 { @from } else { @to }
}

// Sounds that touch are slurred. The first gives up this many steps, so that the second can start
// on time and on pitch.
pub fn Stroke.slur_steps(self, next: Stroke?, lever: Follower) -> Size {
  if next is some(touching) { lever.steps_needed(@height_after(@legs), touching.from) } else { 0 }
}

// A gesture as it was written, once for each time that it's repeated.
data Entry { phrase: Size, line_number: Int, sound: Sound, start: Size, end: Size }

pub fn arrange(written: Song) -> Score {
  (entries, places) = place_gestures(written)
  strokes = entries.map(entry => stroke_of(entry.sound))

  var misfits = List<Misfit>()
  for at, entry in entries {
    if misfits.last()?.line_number == entry.line_number { continue }
    before = if at > 0 { strokes[at - 1] } else { none }
    after = if at + 1 < strokes.size { strokes[at + 1] } else { none }
    needed = steps_needed(before, strokes[at], after, written.machine.follower)
    if fault_in(entry, needed, written.machine) is some(reason) {
      phrase = places[entry.phrase].name
      misfits.push(Misfit { phrase, line_number: entry.line_number, reason })
    }
  }

  for phrase in written.phrases[places.size..] {
    misfits.push(Misfit {
      phrase: phrase.name,
      line_number: phrase.line_number,
      reason: :past_largest_box,
    })
  }

  misfit.refuse_if_any(misfits)
  cues =
    entries.map(entry => Cue { stroke: stroke_of(entry.sound), start: entry.start, end: entry.end })
  Score { follower: written.machine.follower, cues, places }
}

// Times are added up in milliseconds and only then rounded, so that errors never build up. It
// stops before the first phrase that no box is large enough to finish.
fn place_gestures(written: Song) -> (List<Entry>, List<Place>) {
  step_ms = written.machine.step_ms
  longest_ms = machine.max_tracks * machine.steps_per_turn * step_ms
  var entries = List<Entry>(), places = List<Place>(), now_ms = 0, now: Size = 0

  for index, phrase in written.phrases {
    if not phrase.ends_within(longest_ms - now_ms) { break }
    start = now
    for line in phrase.lines {
      for _ in 0..line.times {
        for gesture in line.gestures {
          now_ms += gesture.ms
          end = (now_ms + step_ms / 2) / step_ms
          if gesture.sound is :pause and entries.last()?.sound == :pause {
            entries[entries.size - 1].end = end
          } else {
            entries.push(Entry {
              phrase: index,
              line_number: line.number,
              sound: gesture.sound,
              start: now,
              end,
            })
          }

          now = end
        }
      }
    }

    places.push(Place { name: phrase.name, line_number: phrase.line_number, start, end: now })
  }

  (entries, places)
}

// Returns none for a pause, and for a sound that's out of range.
fn stroke_of(sound: Sound) -> Stroke? {
  (from, to, legs) = match sound {
    :pause => return none
    :slide(from, to) => (from, to, 1)
    :trill(from, to, shakes) => (from, to, 2 * shakes)
  }

  Stroke { from: try pitch.height_of(from), to: try pitch.height_of(to), legs }
}

fn steps_needed(before: Stroke?, stroke: Stroke?, after: Stroke?, lever: Follower) -> Int {
  sung = stroke else {
    // The piston has the whole of a pause to get to the next sound.
    return max(1, if before is some(previous) { previous.slur_steps(after, lever) } else { 0 })
  }

  there = lever.steps_needed(sung.from, sung.to)
  back = if sung.legs > 1 { lever.steps_needed(sung.to, sung.from) } else { 0 }
  travel = sung.legs * max(1, max(there, back)) + sung.slur_steps(after, lever)
  max(2, travel)  // The valve needs one step to open and another to shut.
}

fn fault_in(entry: Entry, steps_needed: Int, box: Machine) -> Reason? {
  if unplayable_pitch(entry.sound) is some(hertz) { return :out_of_range(hertz) }
  if entry.end - entry.start >= steps_needed { return none }
  :too_brief(entry.sound.kind(), steps_needed * box.step_ms)
}

fn unplayable_pitch(sound: Sound) -> Hertz? {
  match sound {
    :pause => none
    :slide(from, to) | :trill(from, to, _) =>
      [from, to].first_where(hertz => pitch.height_of(hertz) is none)
  }
}
