// What `cams` lists, with free changes and with fixed ones.
import server/scenarios { CommandResult, read_file, run_command, write_file }
import ../main { two_calls, with_tool }

// It stops one step short of `to`.
fn ramp(from: Int, to: Int, steps: Int) -> List<Int> {
  List.filled_by(steps, step => from + (to - from) * step / steps)
}

// The valve's heights in a chirp that's long enough to open it all the way.
fn chirp(steps: Int) -> List<Int> { ramp(0, 45, 3) + ramp(45, 45, steps - 5) + ramp(45, 0, 2) }

fn cam_text(title: Str, heights: [Int]) -> Text {
  rows = heights.chunks(20).map(row => row.map(height => "{height}".pad_start(4)).join(""))
  "{title}\n{rows.join("\n")}\n"
}

test "cams lists 360 heights for each of a track's two cams" with scenarios {
  with_tool(() => {
    lines = copy run_command("cams song").stdout
    expect lines.lines().filter(line => line.starts_with("track")).join(", ")
      == "track 1 piston, track 1 valve, track 2 piston, track 2 valve"
    expect lines.lines().filter(line => line.starts_with(" ")).sum(row => row.words().count())
      == 1440
    expect lines.contains("track 1 valve\n   0  15  30  45  45")

    expect run_command("cams - -o out", input: two_calls) == CommandResult {}
    expect read_file("out") == lines
  })
}

test "with free changes, cams shows the second track from the angle where it takes over"
    with scenarios {
  with_tool(() => {
    write_file(
      "two.song",
      """
        phrase a
        trill C7 E7 600 4, slide G7 C7 400, pause 50
        phrase b
        slide C6 G7 900
        """,
    )

    shake = ramp(170, 205, 14) + ramp(205, 170, 15)
    first_phrase = shake + shake + shake + shake + ramp(170, 227, 4) + ramp(227, 170, 80)
    change = ramp(170, 0, 10)

    // These two start at 200 degrees.
    piston = change + ramp(0, 227, 180) + ramp(227, 170, 170)
    valve = ramp(0, 0, 10) + chirp(180) + ramp(0, 0, 170)

    expect run_command("cams two.song") == CommandResult {
      stdout: [
        "# Heights in hundredths of a millimeter, one for each degree.\n",
        "\n# Played from 0 degrees round to 210.\n",
        cam_text("track 1 piston", first_phrase + change + ramp(0, 170, 150)),
        cam_text("track 1 valve", chirp(200) + ramp(0, 0, 160)),
        "\n# Played from 200 degrees round to 30.\n",
        cam_text("track 2 piston", piston[160..] + piston[..160]),
        cam_text("track 2 valve", valve[160..] + valve[..160]),
      ].join(""),
    }
  })
}

test "with fixed changes, cams shows whole turns, and the piston parks on each" with scenarios {
  with_tool(() => {
    text =
      "changes fixed\nbellows 100\nphrase a\nslide C7 C8 1500, pause 400, note C6 200, pause 100\n"
    parked = ramp(170, 170, 10)
    expect run_command("cams -", input: text) == CommandResult {
      stdout: [
        "# Heights in hundredths of a millimeter, one for each degree.\n",
        "\n# Played from 0 degrees round to 360.\n",
        cam_text("track 1 piston", ramp(170, 255, 300) + ramp(255, 170, 50) + parked),
        cam_text("track 1 valve", chirp(300) + ramp(0, 0, 60)),
        "\n# Played from 0 degrees round to 80.\n",
        cam_text("track 2 piston", ramp(170, 0, 20) + ramp(0, 0, 40) + ramp(0, 170, 290) + parked),
        cam_text("track 2 valve", ramp(0, 0, 20) + chirp(40) + ramp(0, 0, 300)),
      ].join(""),
    }
  })
}

test "the piston waits at the first pitch through a first turn that's silent" with scenarios {
  with_tool(() => {
    text = """
      changes fixed
      shift 20
      phrase wait
      pause 100, pause 50 to 2000
      phrase call
      slide F#7 Bb6 700, pause 100, note 2500 850
      """

    call = ramp(220, 149, 140) + ramp(149, 198, 20) + ramp(198, 198, 170)
    expect run_command("cams -", input: text) == CommandResult {
      stdout: [
        "# Heights in hundredths of a millimeter, one for each degree.\n",
        "\n# Played from 0 degrees round to 360.\n",
        cam_text("track 1 piston", ramp(220, 220, 360)),
        cam_text("track 1 valve", ramp(0, 0, 360)),
        "\n# Played from 0 degrees round to 330.\n",
        cam_text("track 2 piston", call + ramp(198, 220, 10) + ramp(220, 220, 20)),
        cam_text("track 2 valve", chirp(140) + ramp(0, 0, 20) + chirp(170) + ramp(0, 0, 30)),
      ].join(""),
    }
  })
}
