import system { FakeDisk }

with Fs, Disk, FileInfo, FileControl = FakeDisk.new()

test "a journal that's cut short is refused by name" {
  top = RunFolder.open("run")
  io.save("run/journal.json", `{"attem`)
  expect Journal.load(top) fails error.Error(e)
    and "{e}" == "journal.json is damaged: must be JSON, but ends too soon"
}
