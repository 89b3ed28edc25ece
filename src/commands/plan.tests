// What `plan` shows. ranges.tests has its table of the pauses that stretched.
import server/scenarios { CommandResult, run_command }
import ../main { with_tool }

test "plan shows the phrases and the tracks" with scenarios {
  with_tool(() => {
    expect run_command("plan song").stdout == """
      The song takes 2000 ms, and uses 2 of 8 tracks.

      phrase   from ms  to ms  tracks  chirps  breaths  least air
      hello          0   1100       1       1        3        69%
      goodbye     1100   2000       2       1        3        50%

      track  from ms  to ms  degrees used
      1            0    775           155
      2          725   2000           255

      """
  })
}

test "plan shows a phrase on two tracks, and one with no sound" with scenarios {
  with_tool(() => {
    text = "phrase long\n2x note C7 1000, pause 100\nphrase rest\npause 300"
    rows = run_command("plan -", input: text).stdout
      .lines()
      .map(row => row.words().list().first_items(5).join(" "))
    expect rows[3..5] == ["long 0 2200 1-2 2", "rest 2200 2500 - 0"]
  })
}

test "plan counts the breaths that follow short strokes" with scenarios {
  with_tool(() => {
    text = """
      phrase call
      note C7 100, pause 500
      phrase rest
      pause 100
      phrase scolding
      6x slide C8 F7 30, pause 40
      """
    expect run_command("plan -", input: text).stdout == """
      The song takes 1120 ms, and uses 1 of 8 tracks.

      phrase    from ms  to ms  tracks  chirps  breaths  least air
      call            0    600       1       1        1        87%
      rest          600    700       -       0        0       100%
      scolding      700   1120       1       6        3        95%

      track  from ms  to ms  degrees used
      1            0   1120           224

      """
  })
}

test "a last phrase that rounds to no steps doesn't take the breath before it" with scenarios {
  with_tool(() => {
    text = "phrase a\nnote C7 215, pause 100\nphrase b\npause 2\n"
    expect run_command("plan -", input: text) == CommandResult {
      stdout: """
        The song takes 315 ms, and uses 1 of 8 tracks.

        phrase  from ms  to ms  tracks  chirps  breaths  least air
        a             0    315       1       1        1        75%
        b           315    315       -       0        0          -

        track  from ms  to ms  degrees used
        1            0    315            63

        """,
    }
  })
}
