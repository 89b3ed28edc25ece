// Pauses with a range: how far they stretch, and how `plan` lists them. governor.tests plays one at
// another speed.
import server/scenarios { CommandResult, run_command }
import ../main { bad_input, refusal_of, with_tool }

fn last_row(tables: Str) -> Text {
  rows = tables.lines()
  rows[rows.size - 1].words().list().join(" ")
}

test "a range without fixed changes is a mistake" with scenarios {
  with_tool(() => {
    expect run_command("plan -", input: "phrase a\nnote C7 100, pause 100 to 200\n")
      == bad_input(`line 2: a pause can have a range only with "changes fixed"`)
  })
}

test "plan lists a pause that stretches until the piston can come from park" with scenarios {
  with_tool(() => {
    text = """
      changes fixed
      bellows 100
      phrase a
      note C7 1000, pause 200 to 900
      phrase b
      slide C8 C7 800, pause 100
      """
    expect run_command("plan -", input: text) == CommandResult {
      stdout: """
        The song takes 2730 ms, and uses 2 of 8 tracks.

        phrase  from ms  to ms  tracks  chirps  breaths  least air
        a             0   1830       1       1        6        91%
        b          1830   2730       2       1        3        92%

        track  from ms  to ms  degrees used
        1            0   1800           360
        2         1800   2730           186

        line  from ms  to ms  added ms
        4        1000   1830       630

        """,
    }
  })
}

test "plan lists each repeat that stretches, and no pause that doesn't" with scenarios {
  with_tool(() => {
    text = """
      changes fixed
      bellows 100
      phrase a
      note C7 500, pause 100 to 400
      phrase b
      2x note C7 400, pause 102 to 204
      phrase c
      note C7 600
      """
    expect run_command("plan -", input: text) == CommandResult {
      stdout: """
        The song takes 2400 ms, and uses 2 of 8 tracks.

        phrase  from ms  to ms  tracks  chirps  breaths  least air
        a             0    600       1       1        2        94%
        b           600   1800       1       2        5        93%
        c          1800   2400       2       1        2        92%

        track  from ms  to ms  degrees used
        1            0   1800           360
        2         1800   2400           120

        line  from ms  to ms  added ms
        6        1000   1195        95
        6        1595   1800       100

        """,
    }
  })
}

test "plan lists pauses that touch separately" with scenarios {
  with_tool(() => {
    text = """
      changes fixed
      bellows 100
      phrase a
      note C7 1500, pause 10 to 500
      phrase b
      pause 10 to 110, note C7 300
      phrase c
      pause 10 to 9000, slide C7 C6 1690
      """
    expect run_command("plan -", input: text) == CommandResult {
      stdout: """
        The song takes 5290 ms, and uses 3 of 8 tracks.

        phrase  from ms  to ms  tracks  chirps  breaths  least air
        a             0   1690       1       1        6        87%
        b          1690   2100       2       1        2        90%
        c          2100   5290       3       1        9        84%

        track  from ms  to ms  degrees used
        1            0   1800           360
        2         1800   3600           360
        3         3600   5290           338

        line  from ms  to ms  added ms
        4        1500   1690       180
        6        1690   1800       100
        8        2100   3600      1490

        """,
    }
  })
}

test "plan lists a pause that stretches for a leap" with scenarios {
  with_tool(() => {
    text = """
      changes fixed
      bellows 100
      phrase a
      note C7 1750, pause 50
      phrase b
      note C7 100, pause 1 to 100, note C8 100
      """
    expect run_command("plan -", input: text) == CommandResult {
      stdout: """
        The song takes 2030 ms, and uses 2 of 8 tracks.

        phrase  from ms  to ms  tracks  chirps  breaths  least air
        a             0   1800       1       1        7        86%
        b          1800   2030       2       2        1        86%

        track  from ms  to ms  degrees used
        1            0   1800           360
        2         1800   2030            46

        line  from ms  to ms  added ms
        6        1900   1930        30

        """,
    }
  })
}

test "plan has no third table if no pause gained time" with scenarios {
  with_tool(() => {
    text = "changes fixed\nphrase a\nnote C7 100, pause 1700 to 1900"
    expect run_command("plan -", input: text).stdout.ends_with("""

      track  from ms  to ms  degrees used
      1            0   1800           360

      """)
  })
}

test "plan gives the time that a pause gained in milliseconds, whatever the step" with scenarios {
  step_ms = each(1, 4, 6, 20)
  with_tool(() => {
    // The second note has to wait for the second turn, so its pause grows from 40 steps to 160.
    note = "note C7 {200 * step_ms}"
    gestures = "{note}, pause {40 * step_ms} to 9000, {note}"
    text = "changes fixed\nstep {step_ms}\nbellows 100\nphrase a\n{gestures}"
    expect last_row(run_command("plan -", input: text).stdout)
      == "5 {200 * step_ms} {360 * step_ms} {120 * step_ms}"
    expect last_row(run_command("plan - --governor 3", input: text).stdout) == "5 600 1080 360"
  })
}

test "a pause can last its second time, though its first was rounded down" with scenarios {
  with_tool(() => {
    text = "changes fixed\nphrase a\nnote C7 1000, pause 201 to 800, note C7 1000\n"
    expect run_command("plan -", input: text) == CommandResult {
      stdout: """
        The song takes 2800 ms, and uses 2 of 8 tracks.

        phrase  from ms  to ms  tracks  chirps  breaths  least air
        a             0   2800     1-2       2        9        49%

        track  from ms  to ms  degrees used
        1            0   1800           360
        2         1800   2800           200

        line  from ms  to ms  added ms
        3        1000   1800       600

        """,
    }
  })
}

test "a pause can last its second time for a leap, but that time isn't rounded up" with scenarios {
  with_tool(() => {
    text = "changes fixed\nphrase a\nnote C6 100, pause 21 to 85, note C8 100\n"
    expect run_command("plan -", input: text) == CommandResult {
      stdout: """
        The song takes 285 ms, and uses 1 of 8 tracks.

        phrase  from ms  to ms  tracks  chirps  breaths  least air
        a             0    285       1       2        1        87%

        track  from ms  to ms  degrees used
        1            0    285            57

        line  from ms  to ms  added ms
        3         100    185        65

        """,
    }

    expect refusal_of(text.replace("85", "84")) == """
      songbird: line 3: phrase "a" is impossible to fit: the followers need 85 ms for this pause

      """
  })
}

test "a song that stretches past the box's last turn is refused" with scenarios {
  with_tool(() => {
    text = "changes fixed\ntracks 2\nbellows 100\nphrase a\n2x note C7 1000, pause 100 to 900\nphrase b\nnote C7 1000\n"
    expect refusal_of(text) == """
      songbird: line 6: phrase "b" is impossible to fit: the song needs 3 tracks, and the box has 2

      """
  })
}
