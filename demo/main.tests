import system { FakeDisk, FakeStdout }

test "the batch stays well under its limits, and leaves no file behind"
    with Fs, Disk, FileInfo, FileControl = FakeDisk.new() {
  var stdout = FakeStdout.new()
  io.make_folders("scratch")
  with Console = edit stdout { restore("scratch", scan_size: 100) }
  expect io.list_names("scratch") == []
  expect stdout.out.utf8_lossy().lines() == [
    "after scan 8: buffers 3, files 2, collections 3 young and 0 full",
    "after scan 16: buffers 4, files 2, collections 7 young and 1 full",
    "after scan 24: buffers 5, files 2, collections 11 young and 1 full",
    "panorama: no room for 800 more pixel bytes: 300 in use, and the limit is 1000",
    "without the album, it fits: buffers 0, files 0, collections 11 young and 3 full",
    "with a margin, the portrait's crop has 110 pixel bytes",
    "can't lower the limit on pixel bytes to 50: 110 in use",
    "on disk, it has 1 scratch file",
    "the limit is now 50",
    "at the end: buffers 0, files 1, collections 11 young and 3 full",
  ]
}
