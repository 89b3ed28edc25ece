// Reads a written song. README.md describes the notation.
import ./faithful { gestures_on }
import ./machine {
  Changes, Machine, max_bellows_ml, max_shift_steps, max_step_ms, max_tracks, min_bellows_ml,
}
import ./pitch { Hertz }

pub type Count = Int where it >= 1
pub type Spare = Int where it >= 0

// A note is a slide that goes nowhere.
pub type Sound =
  | pause
  | slide(from: Hertz, to: Hertz)
  | trill(from: Hertz, to: Hertz, shakes: Count)

// A pause with a range has a second time that's `spare_ms` above its first.
pub data Gesture { sound: Sound, ms: Count, spare_ms: Spare = 0 }
pub data Line { number: Int, times: Count, gestures: List<Gesture> }
pub data Phrase { name: Text, line_number: Int, lines: List<Line> }
pub data Song { machine: Machine, phrases: List<Phrase> }

pub fn Sound.kind(self) -> Str {
  match self {
    :pause => "pause"
    :slide(from, to) => if from == to { "note" } else { "slide" }
    :trill(_, _, _) => "trill"
  }
}

// Takes each pause at its shortest. It counts down from the limit, since a phrase's own length may
// be too large for an Int.
pub fn Phrase.ends_within(self, limit_ms: Size) -> Bool {
  claim result == (gestures_on(@lines).sum(gesture => gesture.ms) <= limit_ms)

  var left = limit_ms
  for index, line in @lines {
    invariant left == limit_ms - gestures_on(@lines[..index]).sum(gesture => gesture.ms)

    proof faithful.repeats_multiply(line.gestures, line.times)
    spec before = left
    for at, gesture in line.gestures {
      invariant left == before - line.times * line.gestures[..at].sum(done => done.ms)

      if gesture.ms > left / line.times {
        prove gestures_on(@lines)
          == gestures_on(@lines[..index + 1]) + gestures_on(@lines[index + 1..])
        return false
      }

      left -= gesture.ms * line.times
    }
  }

  true
}

pub type Mistake =
  | unknown_word(Text)
  | wrong_form(Text)
  | bad_pitch(Text)
  | bad_count(Text)
  | bad_setting(name: Text, low: Int, high: Int)
  | bad_changes
  | too_many_shakes
  | backward_range
  | range_without_fixed_changes
  | late_setting
  | repeated_setting
  | missing_gesture
  | outside_phrase
  | empty_phrase
  | no_phrases

pub data BadLine { number: Int, mistake: Mistake }

pub fn Mistake.message(self) -> Text {
  match self {
    :unknown_word(word) => "expected note, slide, trill or pause, but found \"{word}\""
    :wrong_form(form) => "expected \"{form}\""
    :bad_pitch(word) => "expected a pitch such as C7, F#7 or 2500, but found \"{word}\""
    :bad_count(word) => "expected a whole number above 0, but found \"{word}\""
    :bad_setting(name, low, high) => "{name} takes one whole number, from {low} to {high}"
    :bad_changes => "changes takes one word, free or fixed"
    :too_many_shakes => "a trill can't have more shakes than milliseconds"
    :backward_range => "a pause's second time can't be below its first"
    :range_without_fixed_changes => "a pause can have a range only with \"changes fixed\""
    :late_setting => "settings have to come before the first phrase"
    :repeated_setting => "this setting was already given"
    :missing_gesture => "a note, slide, trill or pause is missing"
    :outside_phrase => "expected \"phrase NAME\" before this line"
    :empty_phrase => "this phrase is empty"
    :no_phrases => "the song has no phrases"
  }
}

type Setting = tracks | step | shift | climb | fall | bellows | changes

pub fn parse(text: Str) -> Song {
  var song = Song { machine: Machine {}, phrases: [] }, given = List<Setting>()

  // A lone CR ends a line too, which `lines` doesn't know.
  with_lf = text.trim_prefix("\u{feff}").replace("\r\n", "\n").replace("\r", "\n")
  for index, line in with_lf.lines() {
    number = index + 1
    song.add_line(number, without_comment(line), edit given) catch mistake {
      fail BadLine { number, mistake }
    }
  }

  if song.phrases.is_empty() { fail BadLine { number: 1, mistake: :no_phrases } }
  if song.phrases.first_where(phrase => phrase.lines.is_empty()) is some(empty) {
    fail BadLine { number: empty.line_number, mistake: :empty_phrase }
  }

  song
}

// A comment's # begins a word, unlike the one in F#7.
fn without_comment(line: Str) -> Str {
  for at, byte in line.bytes {
    if byte == '#' and (at == 0 or line[at - 1].is_space()) { return line[..at] }
  }

  line
}

fn Song.add_line(edit self, number: Int, line: Str, edit given: List<Setting>) {
  words = line.words().list()
  first = words.first() else return
  if Setting.from_name(first) is some(setting) {
    @add_setting(setting, words[1..], edit given)
  } else if first == "phrase" {
    if words.size == 1 { fail Mistake.wrong_form("phrase NAME") }
    @phrases.push(Phrase { name: words[1..].join(" "), line_number: number, lines: [] })
  } else {
    parsed = parse_gestures(number, line, first, @machine.changes)
    if @phrases.is_empty() { fail Mistake.outside_phrase }
    @phrases[@phrases.size - 1].lines.push(parsed)
  }
}

fn Song.add_setting(edit self, setting: Setting, words: [Str], edit given: List<Setting>) {
  if not @phrases.is_empty() { fail Mistake.late_setting }
  if given.has(setting) { fail Mistake.repeated_setting }
  given.push(setting)

  edit box = @machine
  match setting {
    :tracks => box.tracks = parse_number(setting, words, 1, max_tracks)
    :step => box.step_ms = parse_number(setting, words, 1, max_step_ms)
    :shift => box.shift_steps = parse_number(setting, words, 1, max_shift_steps)
    :climb => box.follower.climb = parse_number(setting, words, 1, 255)
    :fall => box.follower.fall = parse_number(setting, words, 1, 255)
    :bellows => box.bellows_ml = parse_number(setting, words, min_bellows_ml, max_bellows_ml)
    :changes => box.changes = parse_changes(words)
  }
}

fn parse_number(setting: Setting, words: [Str], low: Int, high: Int) -> Int {
  mistake = Mistake.bad_setting(setting.name, low, high)
  [word] = words else fail mistake
  value = word.to_int() else fail mistake
  if value < low or value > high { fail mistake }
  value
}

fn parse_changes(words: [Str]) -> Changes {
  [word] = words else fail Mistake.bad_changes
  Changes.from_name(word) else fail Mistake.bad_changes
}

// Reads a line such as "3x slide G7 C7 40, pause 30".
fn parse_gestures(number: Int, line: Str, first_word: Str, changes: Changes) -> Line {
  var times: Count = 1, rest = line
  if first_word[0].is_digit() and first_word.strip_suffix("x") is some(digits) {
    times = parse_count(digits)
    rest = line.trim_start().trim_prefix(first_word)
  }

  gestures = rest.split(',').map(part => parse_gesture(part.words().list(), changes))
  Line { number, times, gestures }
}

fn parse_gesture(words: [Str], changes: Changes) -> Gesture {
  (sound, ms) = match words {
    ["pause", ms] => (Sound.pause, ms)
    ["pause", least, "to", most] => return parse_range(least, most, changes)
    ["note", held, ms] => (Sound.slide(parse_pitch(held), parse_pitch(held)), ms)
    ["slide", from, to, ms] => (Sound.slide(parse_pitch(from), parse_pitch(to)), ms)
    ["trill", from, to, ms, shakes] =>
      (Sound.trill(parse_pitch(from), parse_pitch(to), parse_count(shakes)), ms)
    ["pause", _, "to", ..] => fail Mistake.wrong_form("pause MS to MS")
    ["pause", ..] => fail Mistake.wrong_form("pause MS")
    ["note", ..] => fail Mistake.wrong_form("note PITCH MS")
    ["slide", ..] => fail Mistake.wrong_form("slide FROM TO MS")
    ["trill", ..] => fail Mistake.wrong_form("trill FROM TO MS SHAKES")
    [word, ..] => fail Mistake.unknown_word(word)
    [] => fail Mistake.missing_gesture
  }

  length = parse_count(ms)
  if sound is :trill(_, _, shakes) and shakes > length { fail Mistake.too_many_shakes }
  Gesture { sound, ms: length }
}

fn parse_range(least: Str, most: Str, changes: Changes) -> Gesture {
  ms = parse_count(least)
  spare_ms = Spare.of(parse_count(most) - ms) else fail Mistake.backward_range
  if changes is :free { fail Mistake.range_without_fixed_changes }
  Gesture { sound: :pause, ms, spare_ms }
}

fn parse_pitch(word: Str) -> Hertz { pitch.parse(word) else fail Mistake.bad_pitch(word) }

fn parse_count(word: Str) -> Count {
  number = word.to_int() else fail Mistake.bad_count(word)
  Count.of(number) else fail Mistake.bad_count(word)
}
