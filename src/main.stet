// songbird COMMAND SONG [--out FILE] [--governor MS]
import cli
import io
import system
import ./bird { Bird }
import ./machine { StepMs }
import ./misfit { Impossible }
import ./recording
import ./report
import ./song { BadLine }

// Turns a written song into the cams of a clockwork singing bird. SONG may be - for standard input.
data Options {
  out: cli.File?,     // write to this file, in place of standard output
  governor: StepMs?,  // in plan, motion and sing, turn the same cams a degree every MS
  command: Command,
} where governor is none or command is not :cams(_), "--governor is only for plan, motion and sing"

type Command =
  | plan(song: cli.FileOrDash)    // show where each phrase and each track falls
  | cams(song: cli.FileOrDash)    // list the heights of each cam
  | motion(song: cli.FileOrDash)  // list the movements of the beak, bellows and whistle, as CSV
  | sing(song: cli.FileOrDash)    // record the bird, as WAV

Options is cli.Cli {
  out as "-o --out FILE", governor as "--governor MS", command as "COMMAND"
}

const exit_impossible: u8 = 1
const exit_bad_input: u8 = 2
const exit_output_lost: u8 = 3

fn Command.song(self) -> cli.FileOrDash {
  match self {
    :plan(file) | :cams(file) | :motion(file) | :sing(file) => file
  }
}

type Refusal = not_utf8 | overwrites_song | unwritable(io.Error)

// Standard input may be redirected from a file. A terminal can be both read and written.
fn would_overwrite(out: Path, file: cli.FileOrDash) -> Bool {
  source = io.stat(file.path() else "/dev/stdin") else return false
  existing = io.stat(out) catch problem { fail Refusal.unwritable(problem) }
  existing is some(target) and target.kind is :file and target.is_same_file(source)
}

fn load(options: Options) -> Bird {
  file = options.command.song()
  if options.out is some(out) and would_overwrite(out.path(), file) { fail Refusal.overwrites_song }

  reader = io.reader_or_stdin(file.path())
  text = reader.read_all().into_text() else fail Refusal.not_utf8
  built = bird.build(song.parse(text))
  if options.governor is some(step_ms) { built.with_governor(step_ms) } else { built }
}

fn write(command: Command, built: Bird, add: fn([u8]) fails io.Error) {
  match command {
    :plan(_) => add(report.plan(built))
    :cams(_) => add(report.cams(built))
    :motion(_) => report.motion(built, add)
    :sing(_) => recording.write_wav(built, add)
  }
}

fn complain(exit_code: u8, message: Str) -> u8 {
  io.report(exit_code, "songbird: {system.unquoted_line(message)}")
}

fn report_lost_output(problem: io.Error) -> u8 {
  complain(exit_output_lost, "couldn't write the output: {problem}")
}

fn report_misfits(impossible: Impossible) -> u8 {
  for found in impossible.misfits {
    place = "line {found.line_number}: phrase \"{found.phrase}\""
    _ = complain(exit_impossible, "{place} is impossible to fit: {found.reason.message()}")
  }

  exit_impossible
}

fn main() -> u8 {
  options = cli.read<Options>("songbird") catch e { return cli.report(e) }
  if options.command is :sing(_) and options.out is none and Terminal.is_terminal(:output) {
    return complain(exit_bad_input, "sing writes a WAV file, so name one with --out, or use a pipe")
  }

  built = load(options) catch e {
    return match e {
      Impossible(impossible) => report_misfits(impossible)
      BadLine(bad) => complain(exit_bad_input, "line {bad.number}: {bad.mistake.message()}")
      Refusal(:not_utf8) => complain(exit_bad_input, "the song isn't UTF-8 text")
      Refusal(:overwrites_song) => complain(exit_bad_input, "--out would overwrite the song")
      Refusal(:unwritable(problem)) => report_lost_output(problem)
      io.Error(problem) => complain(exit_bad_input, "{problem}")
    }
  }

  io.save_or_print(options.out?.path(), add => write(options.command, built, add)) catch e {
    return report_lost_output(e)
  }

  0
}
