// The list of gaps that --gaps asks for, as CSV. It's reserved, opened and emptied in separate
// steps, so that a run can be refused between them.
import io
import ./destinations { Reserved, is_same_file }
import ./frames { ChannelCount, ChannelNumber }
import ./mixer { Gap }

type Place = stderr | stdout | file(Reserved)

pub type GapList {
  place: Place,
  file: io.File? = none,    // once it's open, unless the place is standard output
  has_ended: Bool = false,  // whether it may end with part of a row
}

// If a standard stream goes to this file, the rows have to join it. A second way into the file
// would empty it, and have a position of its own, so that each would overwrite the other.
pub fn GapList.reserve(path: Path, is_stdout_free: Bool) -> GapList {
  place: Place = if is_same_file(path, "/dev/stderr", :all_but_devices) {
    :stderr
  } else if is_stdout_free and is_same_file(path, "/dev/stdout", :all_but_devices) {
    :stdout
  } else {
    :file(Reserved(path, "--gaps"))
  }

  GapList { place }
}

// Whether there's a list, and it goes to standard output.
pub fn is_printed(list: GapList?) -> Bool { list is some(found) and found.place is :stdout }

pub fn GapList.open(edit self) {
  match edit @place {
    :stderr => @file = destinations.open_stderr()
    :stdout => {}
    :file(reserved) => @file = reserved.open()
  }
}

// Removes what a file holds. A stream keeps what it has.
pub fn GapList.empty(self) {
  if @file is some(file) and file.size() > 0 { file.resize(0) }
}

pub fn GapList.add_heading(edit self, channel_count: ChannelCount) {
  @add_row("first,last,reason{if channel_count > 1 { ",channel" } else { "" }}\n")
}

pub fn GapList.add(edit self, gap: Gap, reason: Str, channel: ChannelNumber?) {
  var row = "{gap.first},{gap.last},{reason}"
  if channel is some(number) { row.add(",{number}") }
  row.push('\n')
  @add_row(row)
}

// It still works after a signal, which has a last gap to list.
fn GapList.add_row(edit self, row: Str) {
  if not @has_ended { as_cleanup(() => @write(row)) }
}

// A write that fails may leave part of the row, which would run into the next and name the wrong
// samples. So that part is cut off, and if it can't be, the list ends there.
fn GapList.write(edit self, row: Str) {
  @has_ended = true
  if @place is :stdout {
    io.write_stdout(row)
  } else {
    file = @file else panic("the list is opened before it's written")
    size = file.size()
    file.write_at(size, row) catch cause {
      file.resize(size) catch _ { fail cause }
      @has_ended = false
      fail cause
    }
  }

  @has_ended = false
}
