// Writes the output as a WAV of floats. Frames are *stored* in the file, then *synced* to the disk,
// and only then *counted* by the header. So whatever stops the run, the header counts none that
// isn't there.
import io
import system { Disk }
import ./floats
import ./frames { are_columns }
import ./wav_header { Format, extensible_code, guid_tail, no_size }

const store_bytes = 64 << 10

// Little enough to sync in the moment that Ctrl-C allows, and enough that syncing costs little.
const count_bytes = 16 << 20

const float_code: u16 = 3

fn frame_bytes(format: Format) -> Int {
  format.channel_count * floats.width_for(format.sample_bytes).bytes
}

// Some programs refuse more than two channels unless the header is extensible.
fn is_extensible(format: Format) -> Bool { format.channel_count > 2 }

fn header_bytes(format: Format) -> Int {
  if is_extensible(format) { 116 } else { 94 }
}

fn file_bytes(format: Format, frame_count: Size) -> Int {
  header_bytes(format) + frame_count * frame_bytes(format)
}

// The size of the sound, as a reader finds it in one of these headers.
spec fn stated_bytes(bytes: [u8]) -> Int? {
  if bytes.size < 36 { return none }
  little_endian(if bytes.starts_with("RF64") { bytes[28..36] } else { bytes[bytes.size - 4..] })
}

// The header for a recording's format. A RIFF has a JUNK section in place of an RF64's ds64, so
// that one can become the other without moving the sound.
fn header(format: Format, frame_count: Size) -> List<u8> {
  claim result.size == header_bytes(format)
  claim stated_bytes(result) == frame_count * frame_bytes(format)

  sound_bytes = frame_count * frame_bytes(format)
  riff_bytes = file_bytes(format, frame_count) - 8
  is_rf64 = file_bytes(format, frame_count) > 4 << 30

  var out = List<u8>()
  out.extend(if is_rf64 { "RF64" } else { "RIFF" })
  out.put_le32(if is_rf64 { no_size } else { u32(riff_bytes) })
  out.extend(if is_rf64 { "WAVEds64" } else { "WAVEJUNK" })
  out.put_le32(28)
  for size in [riff_bytes, sound_bytes, frame_count] {
    out.put_le64(if is_rf64 { u64(size) } else { 0 })
  }

  out.put_le32(0)  // No other section needs a long size.

  put_format(edit out, format)
  out.extend("fact")
  out.put_le32(4)
  out.put_le32(if is_rf64 { no_size } else { u32(frame_count) })
  out.extend("data")
  out.put_le32(if is_rf64 { no_size } else { u32(sound_bytes) })
  out
}

fn put_format(edit out: List<u8>, format: Format) {
  claim (old out).is_prefix_of(out)
    and out.size == old out.size + if is_extensible(format) { 48 } else { 26 }

  bits = u16(8 * floats.width_for(format.sample_bytes).bytes)
  extension_bytes: u16 = if is_extensible(format) { 22 } else { 0 }
  out.extend("fmt ")
  out.put_le32(18 + extension_bytes)
  out.put_le16(if is_extensible(format) { extensible_code } else { float_code })
  out.put_le16(u16(format.channel_count))
  out.put_le32(format.rate)
  out.put_le32(u32.of(Int(format.rate) * frame_bytes(format)) else no_size)
  out.put_le16(u16(frame_bytes(format)))
  out.put_le16(bits)
  out.put_le16(extension_bytes)
  if is_extensible(format) {
    out.put_le16(bits)
    out.put_le32(format.speakers)
    out.put_le16(float_code)
    out.extend(guid_tail)
  }
}

pub type Writer {
  pub readonly format: Format,
  file: io.File,
  unstored: List<u8> = [],  // the frames after the stored ones
  pub readonly added_count: Size = 0,
  stored_count: Size = 0,
  synced_count: Size = 0,
  pub readonly counted: Size = 0,
  has_failed_sync: Bool = false,  // if so, the frames that weren't synced may be lost
}
  claim @counted <= @synced_count <= @stored_count <= @added_count
  claim @unstored.size == (@added_count - @stored_count) * frame_bytes(@format)

pub fn Writer.new(take file: io.File, format: Format) -> Writer {
  claim result.format == format and result.added_count == 0

  Writer { format, file }
}

// Replaces what the file holds with a WAV that has no frames yet.
pub fn Writer.start(edit self) {
  proved require @added_count == 0

  // The old sound has to be gone for good before any of the new is written over it.
  @file.resize(0)
  @count_stored()
}

pub fn Writer.add(edit self, columns: [List<i128?>], normalizer: Int, rounds: Bool) {
  require normalizer != 0
  proved require columns.size == @format.channel_count and are_columns(columns)
  claim @added_count == old @added_count + columns[0].size
  claim if succeeds { @unstored.size < 65536 } else { @counted == old @counted }
  claim never uses files except [Writer.store, Writer.count_stored]

  encode(edit @unstored, columns, normalizer, rounds, @format)
  @added_count += columns[0].size
  if @unstored.size >= store_bytes { @store() }
  if (@stored_count - @counted) * frame_bytes(@format) >= count_bytes { @count_stored() }
}

// Nothing here is vectorized. It's `simd` to get a copy for newer processors, whose shifts and bit
// counts make a whole run about 6% faster.
simd fn encode(
  edit out: List<u8>,
  columns: [List<i128?>],
  normalizer: Int,
  rounds: Bool,
  format: Format,
) {
  require normalizer != 0
  proved require columns.size == format.channel_count and are_columns(columns)
  claim out.size == old out.size + columns[0].size * frame_bytes(format)

  spec float_bytes = floats.width_for(format.sample_bytes).bytes
  for index in 0..columns[0].size {
    spec frame_start = out.size
    for channel, totals in columns {
      invariant out.size == frame_start + channel * float_bytes

      bits = floats.bits(totals[index], normalizer, rounds, format.sample_bytes)
      match floats.width_for(format.sample_bytes) {
        :single => out.put_le32(u32(bits))
        :double => out.put_le64(bits)
      }
    }
  }
}

pub fn Writer.flush(edit self) {
  claim @counted == if succeeds { @added_count } else { old @counted }
  claim never uses files except [Writer.store, Writer.count_stored]

  @store()
  @count_stored()
}

// After an early stop, leaves just the frames that are known to be whole, and counts them.
pub fn Writer.salvage(edit self) {
  claim if succeeds { @counted >= old @counted } else { @counted == old @counted }

  // It cuts off no frame that a header may count, and the new header counts just those it leaves.
  claim before Disk.truncate_and_reopen(_, size) {
    size >= file_bytes(old @format, old @synced_count)
  }

  claim before Writer.count_synced(writer) {
    any Disk.truncate_and_reopen(_, size) returned :ok(_) {
      size == file_bytes(old @format, writer.synced_count)
    }
  }

  // Unlike `resize`, this works after a failed sync. It also syncs what it leaves.
  kept_count = if @has_failed_sync { @synced_count } else { @stored_count }
  match Disk.truncate_and_reopen(@file.handle, file_bytes(@format, kept_count)) {
    :ok(handle) => @file = io.File.of(handle, @file.name)
    :failed(reason) => fail @file.error(reason)
  }

  @synced_count = kept_count
  @count_synced()
}

fn Writer.store(edit self) {
  // Frames are only stored by a write that succeeds, of all their bytes, right after the others.
  claim before io.File.write_at(_, at, data) {
    at == file_bytes(old @format, old @stored_count)
      and at + data.size == file_bytes(old @format, old @added_count)
  }

  claim @stored_count == if succeeds { @added_count } else { old @stored_count }
  claim if succeeds { io.File.write_at returned _ }

  @file.write_at(file_bytes(@format, @stored_count), @unstored)
  @stored_count = @added_count
  @unstored.clear()
}

fn Writer.count_stored(edit self) {
  claim @synced_count == old @synced_count or io.File.sync returned _
  claim before io.File.write_at(_, _, _) { io.File.sync returned _ }

  @sync()
  @synced_count = @stored_count
  @count_synced()
}

fn Writer.count_synced(edit self) {
  claim before io.File.write_at(_, at, data) {
    at == 0
      and data.size == header_bytes(old @format)
      and stated_bytes(data) == old @synced_count * frame_bytes(old @format)
  }

  claim if succeeds { io.File.write_at returned _ }

  @file.write_at(0, header(@format, @synced_count))
  @sync()
  @counted = @synced_count
}

// A signal doesn't break it off, and it still works after one.
fn Writer.sync(edit self) {
  as_cleanup(() => @file.sync()) catch failure {
    @has_failed_sync = true
    fail failure
  }
}
