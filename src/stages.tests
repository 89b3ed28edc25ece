// Takes a song's text through the program's stages, for several modules' tests.
import ./bird { Bird }
import ./misfit { Impossible, Misfit, Reason }
import ./movement { Frame }
import ./score { Score }
import ./song
import ./split
import ./tape { Tape }

pub fn score_of(text: Str) -> Score { score.arrange(song.parse(text)) }

pub fn tape_of(text: Str) -> Tape { tape.unroll(score_of(text)) }

// The steps at which each track starts and ends, with free changes.
pub fn spans_of(text: Str) -> List<(Int, Int)> {
  spans = split.split(tape_of(text), score_of(text).places, song.parse(text).machine)
  spans.map(span => (span.start, span.end))
}

pub fn bird_of(text: Str) -> Bird { bird.build(song.parse(text)) }

pub fn frames_of(built: Bird) -> List<Frame> {
  var frames = List<Frame>()
  built.play((_, frame) => frames.push(frame))
  frames
}

// The stages that may refuse a song. Each includes those before it.
pub type Stage = arrange | split | build

// What's refused by the end of a stage. It's empty if the song gets that far.
pub fn misfits_in(stage: Stage, text: Str) -> List<Misfit> {
  {
    match stage {
      :arrange => _ = score_of(text)
      :split => _ = spans_of(text)
      :build => _ = bird_of(text)
    }
  } catch Impossible(impossible) {
    return impossible.misfits
  }

  []
}

pub fn misfit_at(line_number: Int, take phrase: Text, take reason: Reason) -> Misfit {
  Misfit { phrase, line_number, reason }
}
