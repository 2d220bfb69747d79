import system { FakeDisk }
import ./wav_files { extensible_fields, le, plain_fields, riff, section, wav }

with Fs, Disk, FileInfo, FileControl = FakeDisk.new()

fn reader_of(bytes: [u8]) -> io.Reader {
  Fs.files["in"] = copy bytes
  io.reader("in")
}

// Returns the header, and all that's left after it.
fn parsed(bytes: [u8]) -> (Header, List<u8>) {
  var input = reader_of(bytes)
  header = parse(edit input)
  (header, input.read_all())
}

fn refusal(bytes: [u8]) -> Text {
  _ = parsed(bytes) catch BadWav(e) { return e.message }
  panic("it was accepted")
}

fn with_fields(fields: [u8]) -> List<u8> { riff(section("fmt ", fields) + section("data", "abcd")) }

fn patched(take bytes: List<u8>, at: Int, patch: [u8]) -> List<u8> {
  concat([bytes[..at], patch, bytes[at + patch.size..]])
}

fn mono() -> List<u8> { section("fmt ", plain_fields(1, 16)) }

test "only what begins with RIFF or RF64 is a WAV" {
  text = each("", "R", "RIF", "RIFF", "RF64", "RF64 and more", "RIFX", "RI64", "riff", "1\n2\n")
  var input = reader_of(text)
  expect is_next(edit input) == (text.starts_with("RIFF") or text.starts_with("RF64"))
  expect input.read_all() == text.bytes
}

test "integers are taken, with a plain or an extensible header" {
  bits = each(16, 24, 32)
  channel_count = each(1, 2, 64)
  format = Format { channel_count, rate: 48000, sample_bytes: bits / 8 }
  expect parsed(with_fields(plain_fields(channel_count, bits)))
    == (Header { format, sound_bytes: 4, long_sizes: Map() }, copy "abcd".bytes)
  expect parsed(with_fields(plain_fields(channel_count, bits) + le(0, 2))).0.format == format
  expect parsed(with_fields(extensible_fields(channel_count, bits, speakers: 0x33))).0.format
    == Format { ..format, speakers: 0x33 }
}

test "other sections are skipped, with their padding" {
  other = section("note", "x".repeat(each(0, 1, 2, 70_001)))
  expect parsed(riff(concat([other, mono(), other, section("data", "ab")]))).1 == "ab".bytes
}

test "in RIFF, the largest data size means up to the end" {
  expect parsed(riff(concat([mono(), "data", le(-1, 4)]))).0.sound_bytes is none
}

fn rf64(sound_bytes: Int, entries: [u8], sections: [u8]) -> List<u8> {
  sizes = concat([le(1 << 40, 8), le(sound_bytes, 8), le(0, 8), le(entries.size / 12, 4), entries])
  concat(["RF64", le(-1, 4), "WAVE", section("ds64", sizes), sections, "data", le(-1, 4), "ab"])
}

test "an RF64's sizes are in its ds64 section" {
  size = each(2, 0xffff_ffff, 1 << 33)
  (header, rest) =
    parsed(rf64(size, concat(["note", le(3, 8)]), concat([mono(), "note", le(-1, 4), "xyz "])))
  expect header.sound_bytes == u64(size) and rest == "ab".bytes
}

// Whether only whole sections follow the two bytes of sound.
fn ends_cleanly(bytes: [u8]) -> Bool {
  var input = reader_of(bytes)
  header = parse(edit input)
  _ = next_bytes(edit input, 2)
  header.skip_last_sections(edit input)
}

test "the sections after the sound have to be whole, but for the last byte of padding" {
  whole =
    concat([wav(1, 16, [1]), section("LIST", "abc"), section("    ", ""), section("id3 ", "a")])
  expect List.filled_by(whole.size - 45, i => 46 + i).filter(size => ends_cleanly(whole[..size]))
    == [46, 57, 58, 66, 75, 76]
  expect not ends_cleanly(whole + le(0, 1))
}

test "the sections after the sound have names that are printable, and don't begin another WAV" {
  whole = wav(1, 16, [1]) + section("LIST", "")
  for at in 46..50 {
    for byte in 0..256 {
      expect ends_cleanly(patched(whole, at, le(byte, 1))) == (32 <= byte < 127)
    }
  }

  expect not ends_cleanly(patched(whole, 46, each("RIFF", "RF64")))
}

test "in an RF64, the sizes of the sections after the sound may be in ds64" {
  size = each(2, 3, 4, 1 << 40, -1)
  start = rf64(2, concat(["note", le(size, 8)]), mono())
  expect ends_cleanly(concat([start, "note", le(-1, 4), "xyz"])) == (size == 3)
}

test "any other sound is refused, with what was found" {
  (bytes, found) = each(
    (with_fields(plain_fields(1, 32, code: 3)), "float samples"),
    (with_fields(extensible_fields(1, 32, code: 3)), "float samples"),
    (with_fields(plain_fields(1, 8, code: 7)), "mu-law samples"),
    (with_fields(plain_fields(1, 16, code: 0x1234)), "format 0x1234 samples"),
    (with_fields(patched(extensible_fields(1, 16), 39, [0])), "unknown GUID"),
    (with_fields(plain_fields(1, 8)), "8-bit samples"),
    (with_fields(plain_fields(1, 20)), "20-bit samples"),
    (with_fields(plain_fields(1, 64)), "64-bit samples"),
    (with_fields(plain_fields(0, 16)), "has 0 channels"),
    (with_fields(plain_fields(65, 16)), "has 65 channels"),
    (patched(wav(1, 16, [1]), 8, "AVI "), "'AVI '"),
    (wav(1, 16, []), "data size of 0"),
    (rf64(0, [], mono()), "data size of 0"),
  )

  expect refusal(bytes).contains(found)
}

test "a broken header is refused" {
  (bytes, found) = each(
    (riff(section("data", "ab") + mono()), "no fmt section before the sound"),
    (riff(concat([mono(), mono(), section("data", "ab")])), "two fmt sections"),
    (with_fields(plain_fields(1, 16)[..14]), "fmt section is too small"),
    (with_fields(extensible_fields(1, 16)[..38]), "fmt section is too small"),
    (with_fields(patched(plain_fields(1, 16), 4, le(0, 4))), "rate is 0"),
    (with_fields(patched(plain_fields(2, 24), 12, le(8, 2))), "a frame has 8 bytes"),
    (with_fields(patched(extensible_fields(1, 16), 18, le(24, 2))), "24 valid bits"),
    (patched(wav(1, 16, [1]), 0, "RF64"), "begin with a ds64"),
    (patched(rf64(2, [], mono()), 44, le(1, 4)), "ds64 section is too small"),
    (rf64(2, concat(["note", le(-1, 8)]), concat(["note", le(-1, 4)])), "ends before the sound"),
  )

  expect refusal(bytes).contains("header is broken") and refusal(bytes).contains(found)
}

test "a header that's cut off anywhere is refused" {
  whole = rf64(2, [], section("note", "abc") + section("fmt ", extensible_fields(1, 16)))
  for size in 4..whole.size - 2 {
    expect refusal(whole[..size]) == "the WAV header is broken: it ends before the sound"
  }
}

test "no damage to a header makes it panic" (damage: List<(u8, u8)>) {
  var bytes = rf64(2, concat(["note", le(3, 8)]), section("fmt ", extensible_fields(1, 16)))
  for (at, byte) in damage.first_items(6) { bytes[at % bytes.size] = byte }
  _ = parsed(bytes) catch BadWav(_) { return }
}
