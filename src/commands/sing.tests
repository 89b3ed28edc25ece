// What `sing` writes. ../recording.tests listens to the sound in it.
import server/scenarios { CommandResult, read_file_bytes, run_command }
import ../main { with_tool }

test "sing writes a WAV file whose header gives its size" with scenarios {
  with_tool(() => {
    expect run_command("sing song -o song.wav") == CommandResult {}
    wav = read_file_bytes("song.wav") else panic("it was written")
    expect wav.starts_with("RIFF") and wav.le32(4) == u32(wav.size - 8)
    expect wav.le32(24) == 48_000 and wav.le32(40) == u32(wav.size - 44)
    expect wav.size == 44 + 2041 * 96
  })
}
