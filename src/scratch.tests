import file_details
import system { FakeDisk }

with Fs, Disk, FileInfo, FileControl = FakeDisk.new()

// Something that a model leaves, in one of the folders that are there by then.
type Kind = folder | file | link_to_folder | link_to_file | hard_link
type Mode = Int where 0 <= it <= 0o777
data Leftover { kind: Kind, parent: u8, mode: Mode }
type Leftovers = List<Leftover> where it.size <= 12

fn leave(leftovers: [Leftover], outer_modes: [Mode; 2]) {
  var folders: List<Path> = ["run/scratch", "run/scratch/1"]
  var modes: List<(Path, Mode)> = [(folders[0], outer_modes[0]), (folders[1], outer_modes[1])]
  io.make_folders(folders[1])
  for index, Leftover { kind, parent, mode } in leftovers {
    path: Path = "{folders[Int(parent) % folders.size]}/entry{index}"
    match kind {
      :folder => io.make_folders(path)
      :file => io.save(path, "")
      :link_to_folder => file_details.make_symlink("/here/grid", path)
      :link_to_file => file_details.make_symlink("/here/grid/cells", path)
      :hard_link => file_details.make_hard_link("grid/cells", path)
    }

    if kind is :folder { folders.push(path) }
    if kind is :folder | :file { modes.push((path, mode)) }
  }

  for (path, mode) in reverse modes { file_details.chmod(path, mode) }
}

fn make_grid() {
  io.make_folders("grid")
  io.save("grid/cells", "2500")
  file_details.chmod("grid/cells", 0o400)
  file_details.chmod("grid", 0o500)
}

fn is_grid_unchanged() -> Bool {
  file_details.metadata("grid", false)?.mode == 0o500
    and file_details.metadata("grid/cells", false)?.mode == 0o400
    and io.read_text("grid/cells") == "2500"
}

test "whatever a model leaves in scratch is cleared, and nothing that it links to changes" (
  leftovers: Leftovers,
  outer_modes: [Mode; 2],
) {
  top = RunFolder.open("run")
  make_grid()
  leave(leftovers, outer_modes)
  clear(top)
  expect io.list_names("run") == ["lock"] and is_grid_unchanged()
}

test "a scratch that's itself a link is just removed" {
  top = RunFolder.open("run")
  make_grid()
  file_details.make_symlink("/here/grid", "run/scratch")
  clear(top)
  expect io.list_names("run") == ["lock"] and is_grid_unchanged()
}
