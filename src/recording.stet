// Records the bird as a WAV file, with one channel of 16-bit samples.
import io
import ./bird { Bird }
import ./whistle { Samples, Whistle, ring_out_ms, samples_per_ms }

const sample_rate = 1000 * samples_per_ms
const bytes_per_sample = 2

pub fn write_wav(built: Bird, add: fn([u8]) fails io.Error) {
  frames = built.cams.steps() * built.machine.step_ms + 1
  add(header((frames + ring_out_ms) * samples_per_ms))

  var pipe = Whistle()
  built.play((_, frame) => add(little_endian(pipe.blow(frame))))
  for _ in 0..ring_out_ms { add(little_endian(pipe.ring_out())) }
}

// The longest song comes to 177 MB, well within the format's 32-bit sizes.
fn header(sample_count: Size) -> List<u8> {
  data_size = u32(sample_count * bytes_per_sample)
  var bytes = copy "RIFF".bytes
  bytes.put_le32(36 + data_size)
  bytes.extend("WAVEfmt ")
  bytes.put_le32(16)  // the size of the fields up to "data"
  bytes.put_le16(1)   // plain PCM
  bytes.put_le16(1)   // channels
  bytes.put_le32(sample_rate)
  bytes.put_le32(sample_rate * bytes_per_sample)
  bytes.put_le16(bytes_per_sample)
  bytes.put_le16(8 * bytes_per_sample)
  bytes.extend("data")
  bytes.put_le32(data_size)
  bytes
}

fn little_endian(samples: Samples) -> [u8; samples_per_ms * bytes_per_sample] {
  var bytes = [u8(0); samples_per_ms * bytes_per_sample]
  for i, sample in samples { bytes.store_le16(i * bytes_per_sample, u16.wrap(sample)) }
  bytes
}
