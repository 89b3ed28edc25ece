// Reading the song's file: its line ends, and what can't be read as a song.
import server/scenarios { CommandResult, run_command, write_file }
import ../main { bad_input, with_tool }

test "a song that can't be read exits with 2, and says why" with scenarios {
  with_tool(() => {
    write_file("binary", [u8(255)])
    expect run_command("cams binary") == bad_input("the song isn't UTF-8 text")
    expect run_command("cams missing") == bad_input(`"missing": no such file or folder`)
    expect run_command("cams -", input: "phrase a\npause")
      == bad_input(`line 2: expected "pause MS"`)
  })
}

test "a setting that's given twice is a mistake, even with the same word" with scenarios {
  with_tool(() => {
    text = "changes fixed\ntracks 4\nchanges fixed\nphrase a\nnote C7 100\n"
    expect run_command("plan -", input: text) == bad_input("line 3: this setting was already given")
  })
}

test "a lone CR ends a comment or a phrase's name" with scenarios {
  with_tool(() => {
    text = "phrase a\n# call\rnote C7 100\nphrase b\rnote E7 200\r\npause 100\r"
    expect run_command("plan -", input: text) == CommandResult {
      stdout: """
        The song takes 400 ms, and uses 1 of 8 tracks.

        phrase  from ms  to ms  tracks  chirps  breaths  least air
        a             0    100       1       1        0        86%
        b           100    400       1       0        1        75%

        track  from ms  to ms  degrees used
        1            0    400            80

        """,
    }
  })
}

test "each kind of line end counts once in a line's number" with scenarios {
  with_tool(() => {
    expect run_command("plan -", input: "phrase a\rnote C7 100\r\n\rnote E7 200\nnoot G7 50\r")
      == bad_input(`line 5: expected note, slide, trill or pause, but found "noot"`)
  })
}
