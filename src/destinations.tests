import system { FakeDisk }

with Fs, Disk, FileInfo, FileControl = FakeDisk.new()

test "a file that's moved away after it was reserved is left alone" {
  io.save("out", "earlier")
  var reserved = Reserved("out", "--out")
  io.rename("out", "kept")
  file = reserved.open()
  file.add("new")
  expect io.read_text("out") == "new" and io.read_text("kept") == "earlier"
  expect Reserved("out", "--out") fails InUse { .. }
}

test "a disk with no locks can still be written to, but no other failure to lock is let through" {
  var reserved = Reserved("out", "--out")
  Disk.lock.answer_next(:failed(:unsupported))
  _ = reserved.open()
  Disk.lock.answer_next(:failed(:other))
  expect reserved.open() fails io.Error { .. }
}
