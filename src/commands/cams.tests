// What `cams` lists, with free changes and with fixed ones.
import server/scenarios { CommandResult, read_file, run_command }
import ../main { two_calls, with_tool }

// It stops one step short of `to`.
fn ramp(from: Int, to: Int, steps: Int) -> List<Int> {
  List.filled_by(steps, step => from + (to - from) * step / steps)
}

fn cam_text(title: Str, heights: [Int]) -> Text {
  rows = heights.chunks(20).map(row => row.map(height => "{height}".pad_start(4)).join(""))
  "{title}\n{rows.join("\n")}\n"
}

test "cams lists 360 heights for each of a track's two cams" with scenarios {
  with_tool(() => {
    lines = copy run_command("cams song").stdout
    expect lines.lines().filter(line => line.starts_with("track")).join(", ")
      == "track 1 piston, track 1 valve, track 2 piston, track 2 valve"
    expect lines.lines().filter(line => line.starts_with(" ")).sum(row => row.words().count())
      == 1440
    expect lines.contains("track 1 valve\n   0  15  30  45  45")

    expect run_command("cams - -o out", input: two_calls) == CommandResult {}
    expect read_file("out") == lines
  })
}

test "with fixed changes, cams shows whole turns, and the piston parks on each" with scenarios {
  with_tool(() => {
    text =
      "changes fixed\nbellows 100\nphrase a\nslide C7 C8 1500, pause 400, note C6 200, pause 100\n"
    parked = ramp(170, 170, 10)
    expect run_command("cams -", input: text) == CommandResult {
      stdout: [
        "# Heights in hundredths of a millimeter, one for each degree.\n",
        "\n# Played from 0 degrees round to 360.\n",
        cam_text("track 1 piston", ramp(170, 255, 300) + ramp(255, 170, 50) + parked),
        cam_text(
          "track 1 valve",
          ramp(0, 45, 3) + ramp(45, 45, 295) + ramp(45, 0, 2) + ramp(0, 0, 60),
        ),
        "\n# Played from 0 degrees round to 80.\n",
        cam_text("track 2 piston", ramp(170, 0, 20) + ramp(0, 0, 40) + ramp(0, 170, 290) + parked),
        cam_text(
          "track 2 valve",
          ramp(0, 0, 20) + ramp(0, 45, 3) + ramp(45, 45, 35) + ramp(45, 0, 2) + ramp(0, 0, 300),
        ),
      ].join(""),
    }
  })
}
