import system { FakeDisk }
import ./wav_files { FloatWav, extensible_fields, le, plain_fields, read_floats, section }

with Fs, Disk, FileInfo, FileControl = FakeDisk.new()

const stereo = Format { channel_count: 2, rate: 48000, sample_bytes: 2 }

fn started(format: Format) -> Writer {
  Fs.files["out"] = List.filled(1000, u8(7))
  var writer = Writer(io.open_to_write("out"), format)
  writer.start()
  writer
}

fn written(scale: F64 = 32768.0) -> FloatWav {
  read_floats(io.read("out"), scale) else panic("it isn't a WAV")
}

// More than is held back, so it's stored at once.
fn Writer.add_many(edit self) {
  @add(List.filled(2, List.filled(9000, some(i128(1)))), 1, false)
}

test "the file has the recording's rate and channels, and floats that can hold its samples" {
  (sample_bytes, bits) = each((2, 32), (3, 32), (4, 64))
  var writer = started(Format { channel_count: 3, rate: 44100, sample_bytes })
  writer.add([[2, 8], [none, 1], [-6, 0]], 2, false)
  writer.flush()
  expect written(F64(1 << (8 * sample_bytes - 1)))
    == FloatWav { channels: 3, rate: 44100, bits, samples: ["1", "nan", "-3", "4", "0.5", "0"] }
}

test "the header is plain for two channels, and extensible for more" {
  expect header(stereo, 0).contains(section("fmt ", plain_fields(2, 32, code: 3) + le(0, 2)))
  expect header(Format { channel_count: 4, rate: 48000, sample_bytes: 4, speakers: 0x33 }, 0)
    .contains(section("fmt ", extensible_fields(4, 64, code: 3, speakers: 0x33)))
}

test "past 4 GiB it's an RF64, with the sound in the same place" {
  most = ((4 << 30) - 94) / 8
  expect header(stereo, most).starts_with(concat(["RIFF", le(86 + 8 * most, 4), "WAVEJUNK"]))
  expect header(stereo, most)
    .ends_with(concat([section("fact", le(most, 4)), "data", le(8 * most, 4)]))

  count = each(most + 1, 1 << 40)
  sizes = section("ds64", concat([le(86 + 8 * count, 8), le(8 * count, 8), le(count, 8), le(0, 4)]))
  expect header(stereo, count) == concat([
    "RF64",
    le(-1, 4),
    "WAVE",
    sizes,
    header(stereo, 0)[48..74],
    section("fact", le(-1, 4)),
    "data",
    le(-1, 4),
  ])
}

test "a write that the disk takes in part is cut off" {
  var writer = started(stereo)
  writer.add_many()
  Fs.free_bytes = each(0, 1, 8, 5001)
  expect writer.add_many() fails io.Error { reason: :full, .. }
  expect written().samples.is_empty()

  writer.salvage()
  expect writer.counted == 9000 and written().samples.size == 18000 and written().spare_bytes == 0
}

test "all that a failed sync may have lost is cut off" {
  var writer = started(stereo)
  writer.add([[5], [6]], 1, false)
  writer.flush()
  writer.add_many()
  Fs.failing_syncs = 1
  expect writer.flush() fails io.Error { .. }

  writer.salvage()
  Disk.restart(0)
  expect writer.counted == 1 and written().samples == ["5", "6"] and written().spare_bytes == 0
}

test "wherever the power fails, the header counts only frames that are there" {
  var writer = started(stereo)
  Disk.power_loss_after = each(0..10)
  for _ in 0..2 {
    writer.add(List.filled(2, List.filled(700, some(i128(1)))), 1, false)
    writer.flush() catch _ { break }
  }

  Disk.restart(each(0..10))
  found = written()
  expect found.spare_bytes >= 0 and found.samples.size >= 2 * writer.counted
  expect found.samples.all(sample => sample == "1")
}
