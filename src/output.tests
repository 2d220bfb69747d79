import system { FakeDisk, FakeLog }

with Fs, Disk, FileInfo, FileControl = FakeDisk.new(), Log = FakeLog.new()

test "with several channels, a gap names its own, in the message and in a last column" {
  var list = GapList.reserve("gaps.csv", is_stdout_free: false)
  list.open()
  var output = Output.start(3, normalizer: 1, rounds: false, wav: none, gap_list: list)
  output.report(1, Gap { first: 2, last: 5 }, :skipped)
  expect Log.lines
    == ["overlap-add: gap in channel 2, samples 2 to 5: the worker skipped the chunk"]
  expect io.read_text("gaps.csv")
    == "first,last,reason,channel\n2,5,the worker skipped the chunk,2\n"
}
