// Writing to a file with --out.
import server/scenarios { CommandResult, read_file, run_command, write_file }
import ../main { bad_input, two_calls, with_tool }

test "--out may not be the song, which is left as it was" with scenarios {
  with_tool(() => {
    expect run_command("cams song -o ./song") == bad_input("--out would overwrite the song")
    expect read_file("song") == two_calls

    write_file("my.song", "phrase a\nnote C7 100\n")
    expect run_command("cams my.song --out ./my.song")
      == bad_input("--out would overwrite the song")
    expect read_file("my.song") == "phrase a\nnote C7 100\n"
  })
}

test "--out in a missing folder exits with 3" with scenarios {
  with_tool(() => {
    expect run_command("cams song -o missing/out").exit_code == 3
  })
}

test "an output that can't even be looked at isn't blamed on the song" with scenarios {
  with_tool(() => {
    scenarios.main_host().edit_disk(disk => { disk.denied = ["locked"] })
    expect run_command("cams song -o locked") == CommandResult {
      exit_code: 3,
      stderr: "songbird: couldn't write the output: \"locked\": access is denied\n",
    }
  })
}

test "whatever is wrong with --out, the exit code is 3" with scenarios {
  command = each("plan", "cams", "motion", "sing")
  source = each("song", "-")
  out = each("locked", "missing/out", "song/out", "folder", "x".repeat(300), "no_room")
  with_tool(() => {
    write_file("folder/other", "")
    scenarios.main_host().edit_disk(disk => {
      disk.denied = ["locked"]
      if out == "no_room" { disk.free_bytes = 0 }
    })

    ran = run_command("{command} {source} -o {out}", input: two_calls)
    expect ran.exit_code == 3 and ran.stderr.starts_with("songbird: couldn't write the output: ")
  })
}

test "--out is the old file or the whole new one, whatever stops the command" with scenarios {
  with_tool(() => {
    write_file("out", "earlier")
    scenarios.check_all_or_nothing("{each("cams", "sing")} song -o out")
  })
}
