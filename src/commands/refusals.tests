// How a song that's impossible to fit is refused, and the songs that only just aren't.
import server/scenarios { CommandResult, read_file, run_command, write_file }
import ../main { refusal_of, with_tool }

test "an impossible song names its phrases, and leaves the output alone" with scenarios {
  with_tool(() => {
    write_file("out", "earlier")
    expect run_command("cams - -o out", input: "phrase up\nslide C6 C8 20\nphrase low\nnote A4 90")
      == CommandResult {
        exit_code: 1,
        stderr: """
          songbird: line 2: phrase "up" is impossible to fit: the followers need 85 ms for this slide
          songbird: line 4: phrase "low" is impossible to fit: 440 Hz is outside the whistle's range of 1047 to 4186 Hz (C6 to C8)

          """,
      }

    expect read_file("out") == "earlier"
  })
}

test "a refusal for air, tracks, a pause or length names all its phrases, and says why"
    with scenarios {
  with_tool(() => {
    calls = "phrase a\nnote C7 1500, pause 100\nphrase b\nnote C7 1500, pause 100"
    expect refusal_of("bellows 5\n{calls}") == """
      songbird: line 2: phrase "a" is impossible to fit: the bellows run out of air at 837 ms
      songbird: line 4: phrase "b" is impossible to fit: the bellows run out of air at 2194 ms

      """
    expect refusal_of("tracks 1\n{calls}") == """
      songbird: line 4: phrase "b" is impossible to fit: the song needs 2 tracks, and the box has 1

      """
    expect refusal_of("phrase a\npause 200, note C7 2000") == """
      songbird: line 1: phrase "a" is impossible to fit: no track can hold all of 200 to 2200 ms, which has no 50 ms pause to change in

      """
    expect refusal_of("phrase a\npause 500000") == """
      songbird: line 1: phrase "a" is impossible to fit: it would end after the last of even 256 tracks

      """
  })
}

test "a pitch that's out of range is blamed, and not the note that's slurred into it"
    with scenarios {
  with_tool(() => {
    text = "phrase a\nnote C7 100, pause 20\nphrase b\nnote C7 100\nslide C7 D8 200\n"
    expect refusal_of(text) == """
      songbird: line 5: phrase "b" is impossible to fit: 4699 Hz is outside the whistle's range of 1047 to 4186 Hz (C6 to C8)

      """
  })
}

test "a slur that would take more than half of a sound is refused" with scenarios {
  (line, needed) = each(
    ("note C6 90, note C8 100", "170 ms for this note"),
    ("note C6 165, note C8 100", "170 ms for this note"),
    ("slide F7 C8 65, note C6 100", "70 ms for this slide"),
  )

  with_tool(() => {
    expect refusal_of("phrase a\n{line}\n")
      == "songbird: line 2: phrase \"a\" is impossible to fit: the followers need {needed}\n"
  })
}

test "a slur may take exactly half of a sound" with scenarios {
  with_tool(() => {
    expect run_command("plan -", input: "phrase a\nnote C6 170, note C8 100\n") == CommandResult {
      stdout: """
        The song takes 270 ms, and uses 1 of 8 tracks.

        phrase  from ms  to ms  tracks  chirps  breaths  least air
        a             0    270       1       1        0        75%

        track  from ms  to ms  degrees used
        1            0    270            54

        """,
    }
  })
}

test "a song that rounds to the largest box's last step fills it" with scenarios {
  with_tool(() => {
    text = "changes fixed\ntracks 256\nphrase a\nnote C7 100, pause MS\n"
    turns = List.filled_by(256, turn => {
      "{turn + 1}".pad_end(5) + "{turn * 1800}".pad_start(9) + "{(turn + 1) * 1800}".pad_start(8)
    })

    expect run_command("plan -", input: text.replace("MS", each("460701", "460702")))
      == CommandResult {
        stdout: """
          The song takes 460800 ms, and uses 256 of 256 tracks.

          phrase  from ms   to ms  tracks  chirps  breaths  least air
          a             0  460800       1       1        1        87%

          track  from ms   to ms  degrees used
          {turns.map(turn => turn + "360".pad_start(14)).join("\n")}

          """,
      }

    expect refusal_of(text.replace("MS", "460703")) == """
      songbird: line 3: phrase "a" is impossible to fit: it would end after the last of even 256 tracks

      """
  })
}

test "a pause that runs on into a phrase too long for any box isn't blamed" with scenarios {
  with_tool(() => {
    expect refusal_of("phrase a\nnote C7 100, pause 2\nphrase b\n1000x pause 10000\n") == """
      songbird: line 3: phrase "b" is impossible to fit: it would end after the last of even 256 tracks

      """
  })
}

test "a slur into a phrase too long for any box still needs its time" with scenarios {
  with_tool(() => {
    expect refusal_of("phrase a\nnote C6 165\nphrase b\nnote C8 900000\n") == """
      songbird: line 2: phrase "a" is impossible to fit: the followers need 170 ms for this note
      songbird: line 3: phrase "b" is impossible to fit: it would end after the last of even 256 tracks

      """
  })
}

test "a run of sounds that would fit a track alone is told so" with scenarios {
  with_tool(() => {
    expect refusal_of("phrase a\nslide C8 C6 1680, pause 500, note C8 500\n") == """
      songbird: line 1: phrase "a" is impossible to fit: 0 to 1680 ms would fit a track alone, but not with the pauses and pitches on either side

      """
    expect refusal_of("phrase a\nnote C8 1650, pause 90\nphrase b\nnote C6 1680\n") == """
      songbird: line 3: phrase "b" is impossible to fit: 1740 to 3420 ms would fit a track alone, but not with the pauses and pitches on either side

      """
    expect refusal_of("phrase a\nslide C8 C6 1720, pause 500, note C8 500\n") == """
      songbird: line 1: phrase "a" is impossible to fit: no track can hold all of 0 to 1720 ms, which has no 50 ms pause to change in

      """
  })
}

test "a chirp that leaves the piston no time to park is refused" with scenarios {
  with_tool(() => {
    text =
      "changes fixed\nbellows 100\nphrase a\nnote C7 1400, pause 100\nphrase b\nslide C7 C6 195\n"
    expect refusal_of(text) == """
      songbird: line 5: phrase "b" is impossible to fit: its chirp from 1500 to 1695 ms leaves no room for the track change at 1750 ms

      """
  })
}

test "motion lists nothing of a song whose last phrase has no track" with scenarios {
  with_tool(() => {
    call = "note C7 1500, pause 100"
    text = "tracks 2\nphrase a\n{call}\nphrase b\n{call}\nphrase c\n{call}\n"
    expect run_command("motion -", input: text) == CommandResult {
      exit_code: 1,
      stderr: """
        songbird: line 6: phrase "c" is impossible to fit: the song needs 3 tracks, and the box has 2

        """,
    }
  })
}

test "a rest fills the bellows for the next note" with scenarios {
  with_tool(() => {
    text = "bellows 8\nphrase a\nnote C7 900, pause 800, note C7 1450\n"
    expect run_command("plan -", input: text) == CommandResult {
      stdout: """
        The song takes 3150 ms, and uses 2 of 8 tracks.

        phrase  from ms  to ms  tracks  chirps  breaths  least air
        a             0   3150     1-2       2       10         4%

        track  from ms  to ms  degrees used
        1            0   1405           281
        2         1355   3150           359

        """,
    }
  })
}

test "after a very long rest, the spring is too tired for a long note" with scenarios {
  with_tool(() => {
    expect refusal_of("bellows 8\nphrase a\nnote C7 900, pause 5000, note C7 1450\n") == """
      songbird: line 2: phrase "a" is impossible to fit: the bellows run out of air at 7065 ms

      """
  })
}
