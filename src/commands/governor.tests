// Playing the same cams at another speed, with --governor.
import server/scenarios { CommandResult, read_file, run_command, write_file }
import ../machine { StepMs }
import ../main { output_of, refusal_of, two_calls, with_tool }
import ../samples { Part }

test "the governor takes a whole number from 1 to 20, and cams doesn't take it" with scenarios {
  line = each(
    "plan - --governor 21",
    "motion - --governor 0",
    "sing - --governor -1",
    "plan - --governor 2.5",
    "plan - --governor 6ms",
    "plan - --governor=",
    "plan - --governor",
    "cams - --governor 6",
    "--governor 5 cams -",
  )

  with_tool(() => {
    ran = run_command(line, input: "phrase peep\nnote C7 100\n")
    expect ran.exit_code == 2 and ran.stdout == "" and ran.stderr.contains("governor")
  })
}

test "plan's times follow a slower governor" with scenarios {
  with_tool(() => {
    text = "phrase call\nslide C7 G7 200, pause 300\nphrase answer\ntrill G7 E7 400 8\n"
    expect run_command("plan - --governor 6", input: text) == CommandResult {
      stdout: """
        The song takes 1080 ms, and uses 1 of 8 tracks.

        phrase  from ms  to ms  tracks  chirps  breaths  least air
        call          0    600       1       1        2        75%
        answer      600   1080       1       1        1        66%

        track  from ms  to ms  degrees used
        1            0   1080           180

        """,
    }
  })
}

test "plan's times follow a faster governor, across a change of tracks" with scenarios {
  with_tool(() => {
    text = "tracks 2\nphrase one\nnote C7 1000, pause 50\nphrase two\nnote C7 1000\n"
    expect run_command("plan - --governor 1", input: text) == CommandResult {
      stdout: """
        The song takes 410 ms, and uses 2 of 2 tracks.

        phrase  from ms  to ms  tracks  chirps  breaths  least air
        one           0    210       1       1        0        75%
        two         210    410       2       1        1        68%

        track  from ms  to ms  degrees used
        1            0    210           210
        2          200    410           210

        """,
    }
  })
}

test "a governor keeps the steps that a pause gained, and plan shows their new time"
    with scenarios {
  with_tool(() => {
    text =
      "changes fixed\nphrase call\nnote C7 1000, pause 200 to 900\nphrase answer\nslide C8 C7 800\n"
    expect run_command("plan - --governor 4", input: text) == CommandResult {
      stdout: """
        The song takes 2104 ms, and uses 2 of 8 tracks.

        phrase  from ms  to ms  tracks  chirps  breaths  least air
        call          0   1464       1       1        5        59%
        answer     1464   2104       2       1        2        60%

        track  from ms  to ms  degrees used
        1            0   1440           360
        2         1440   2104           166

        line  from ms  to ms  added ms
        3         800   1464       504

        """,
    }
  })
}

test "with a governor, motion still has a row for each degree" with scenarios {
  with_tool(() => {
    text = "tracks 1\nphrase peep\nslide C7 E7 32, pause 11\n"
    expect run_command("motion - --governor 20", input: text) == CommandResult {
      stdout: """
        ms,track,piston,valve_percent,beak_degrees,breathing,air_percent,spring_percent
        0,1,170,0,0,0,100,100
        20,1,175,33,7,0,99,100
        40,1,181,67,17,0,98,100
        60,1,187,100,26,0,95,100
        80,1,193,100,30,0,92,100
        100,1,199,51,20,0,90,100
        120,1,205,0,5,0,90,99
        140,1,205,0,0,0,93,99
        160,1,205,0,0,0,97,99
        180,1,205,0,0,1,100,99

        """,
    }
  })
}

test "with a governor, the recording still runs 41 ms past the song" with scenarios {
  with_tool(() => {
    wav = output_of("sing - --governor 6", two_calls)
    expect wav.size == 44 + 2441 * 96 and wav.le32(40) == u32(wav.size - 44)
  })
}

// Both songs have the same steps, so they have the same cams.
test "a governor gives the answers of a song that's written for its speed" (
  parts: List<Part>,
  step_ms: StepMs,
  governor_ms: StepMs,
) with scenarios {
  with_tool(() => {
    written = samples.singable_text_of(parts.first_items(3), step_ms)
    rewritten = samples.singable_text_of(parts.first_items(3), governor_ms)
    for command in ["plan", "motion", "sing"] {
      expect output_of("{command} - --governor {governor_ms}", written)
        == output_of("{command} -", rewritten)
    }
  })
}

test "a governor at the song's own step changes nothing" with scenarios {
  command = each("plan", "motion", "sing")
  with_tool(() => {
    text = "step 7\n{two_calls}"
    expect output_of("{command} - --governor 7", text) == output_of("{command} -", text)
  })
}

test "a song that's refused without a governor is refused with one, in the same words"
    with scenarios {
  command = each("plan", "motion", "sing")
  text = each(
    "phrase leap\nslide C6 C8 40\n",
    "phrase a\npause 200, note C7 2000",
    "changes fixed\nphrase a\nnote C7 1755",
    "tracks 1\nphrase a\n2x note C7 1000, pause 100",
    "bellows 5\nphrase a\nnote C7 1500",  // At 2 ms to a degree, its air would last.
  )

  with_tool(() => {
    expect run_command("{command} - --governor {each(2, 20)}", input: text)
      == CommandResult { exit_code: 1, stderr: refusal_of(text) }
  })
}

test "a song that runs out of air at the governor's speed is refused, and writes nothing"
    with scenarios {
  with_tool(() => {
    write_file("out", "earlier")
    text = "phrase short\nnote C7 100, pause 100\nphrase long\nnote C7 1500"
    expect run_command("plan -", input: text).exit_code == 0
    expect run_command("{each("plan", "motion", "sing")} - --governor 20 -o out", input: text)
      == CommandResult {
        exit_code: 1,
        stderr: """
          songbird: line 3: phrase "long" is impossible to fit: the bellows run out of air at 6324 ms

          """,
      }

    expect read_file("out") == "earlier"
  })
}

test "sing prints no sound if the air runs out at the governor's speed" with scenarios {
  with_tool(() => {
    expect run_command("sing - --governor 18", input: "phrase long\nnote C7 1700\n")
      == CommandResult {
        exit_code: 1,
        stderr: """
          songbird: line 1: phrase "long" is impossible to fit: the bellows run out of air at 5726 ms

          """,
      }
  })
}
