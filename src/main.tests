// Runs the real main on a simulated machine, for the tests in commands/, which has a file for each
// subject.
import server/scenarios { CommandResult, read_file_bytes, run_command }

pub const two_calls = """
  phrase hello
    slide C7 G7 400, pause 700
  phrase goodbye
    trill G7 E7 900 12
  """

// The machine has `two_calls` in a file called "song".
pub fn with_tool(scene: fn()) {
  scenarios.run(main, autostart: false, files: [("song", two_calls)], scene)
}

// What `plan` says of a song that's impossible to fit.
pub fn refusal_of(text: Str) -> Text {
  ran = run_command("plan -", input: text)
  expect ran.exit_code == 1 and ran.stdout == ""
  ran.stderr
}

pub fn bad_input(message: Str) -> CommandResult {
  CommandResult { exit_code: 2, stderr: "songbird: {message}\n" }
}

// What a command that succeeds writes to --out.
pub fn output_of(line: Str, text: Str) -> List<u8> {
  expect run_command("{line} -o out", input: text) == CommandResult {}
  read_file_bytes("out") else panic("it was written")
}
