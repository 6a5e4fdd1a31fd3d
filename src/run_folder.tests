import system { FakeDisk }

with Fs, Disk, FileInfo, FileControl = FakeDisk.new()

test "work is cut short within a second of a move, though the folder is put back" {
  (top, began) = (RunFolder.open("run"), Clock.monotonic())
  expect top.watch(() => {
    io.rename("run", "old")
    _ = tasks.sleep(1h)
    as_cleanup(() => io.rename("old", "run"))
    fail error.other("interrupted")
  }) fails Moved {}

  expect Clock.monotonic() - began < 1s
}
