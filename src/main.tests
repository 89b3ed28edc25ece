// Runs the real main on a simulated machine, for the tests in commands/, which has a file for each
// subject.
import server/scenarios { CommandResult, read_file, read_file_bytes, run_command, write_file }

pub const two_calls = """
  phrase hello
    slide C7 G7 400, pause 700
  phrase goodbye
    trill G7 E7 900 12
  """

// The machine has `two_calls` in a file called "song".
pub fn with_tool(scene: fn()) {
  scenarios.run(main, autostart: false, files: [("song", two_calls)], scene)
}

// What `plan` says of a song that's impossible to fit.
pub fn refusal_of(text: Str) -> Text {
  ran = run_command("plan -", input: text)
  expect ran.exit_code == 1 and ran.stdout == ""
  ran.stderr
}

pub fn bad_input(message: Str) -> CommandResult {
  CommandResult { exit_code: 2, stderr: "songbird: {message}\n" }
}

// What a command that succeeds writes to --out.
pub fn output_of(line: Str, text: Str) -> List<u8> {
  expect run_command("{line} -o out", input: text) == CommandResult {}
  read_file_bytes("out") else panic("it was written")
}

test "input that can't be used" with scenarios {
  with_tool(() => {
    write_file("binary", [u8(255)])
    expect run_command("cams binary") == bad_input("the song isn't UTF-8 text")
    expect run_command("cams missing") == bad_input(`"missing": no such file or folder`)
    expect run_command("cams -", input: "phrase a\npause")
      == bad_input(`line 2: expected "pause MS"`)
    expect run_command("cams song -o ./song") == bad_input("--out would overwrite the song")
    expect read_file("song") == two_calls
  })
}

test "output that can't be written" with scenarios {
  with_tool(() => {
    expect run_command("cams song -o missing/out").exit_code == 3
  })
}

test "an output that can't even be looked at isn't blamed on the song" with scenarios {
  with_tool(() => {
    scenarios.main_host().edit_disk(disk => { disk.denied = ["locked"] })
    expect run_command("cams song -o locked") == CommandResult {
      exit_code: 3,
      stderr: "songbird: couldn't write the output: \"locked\": access is denied\n",
    }
  })
}

test "whatever is wrong with --out, the exit code is 3" with scenarios {
  command = each("plan", "cams", "motion", "sing")
  source = each("song", "-")
  out = each("locked", "missing/out", "song/out", "folder", "x".repeat(300), "no_room")
  with_tool(() => {
    write_file("folder/other", "")
    scenarios.main_host().edit_disk(disk => {
      disk.denied = ["locked"]
      if out == "no_room" { disk.free_bytes = 0 }
    })

    ran = run_command("{command} {source} -o {out}", input: two_calls)
    expect ran.exit_code == 3 and ran.stderr.starts_with("songbird: couldn't write the output: ")
  })
}

test "--out is the old file or the whole new one, whatever stops the command" with scenarios {
  with_tool(() => {
    write_file("out", "earlier")
    scenarios.check_all_or_nothing("{each("cams", "sing")} song -o out")
  })
}

test "a lone CR ends a comment or a phrase's name" with scenarios {
  with_tool(() => {
    text = "phrase a\n# call\rnote C7 100\nphrase b\rnote E7 200\r\npause 100\r"
    expect run_command("plan -", input: text) == CommandResult {
      stdout: """
        The song takes 400 ms, and uses 1 of 8 tracks.

        phrase  from ms  to ms  tracks  chirps  breaths  least air
        a             0    100       1       1        0        86%
        b           100    400       1       0        1        75%

        track  from ms  to ms  degrees used
        1            0    400            80

        """,
    }
  })
}

test "each kind of line end counts once in a line's number" with scenarios {
  with_tool(() => {
    expect run_command("plan -", input: "phrase a\rnote C7 100\r\n\rnote E7 200\nnoot G7 50\r")
      == bad_input(`line 5: expected note, slide, trill or pause, but found "noot"`)
  })
}
