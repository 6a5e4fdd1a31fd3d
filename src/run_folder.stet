// Keeps a run in the folder that it began in, and other runs out of it.
import error
import file_details
import file_trees
import io
import tasks

// The names at the top of a run's folder.
const lock_file = "lock"
pub const journal_file = "journal.json"
pub const results_file = "results.csv"
pub const troubles_file = "troubles.log"
pub const report_file = "report.txt"
pub const checkpoints_folder = "checkpoints"
pub const set_aside_folder = "set-aside"
pub const logs_folder = "logs"
pub const scratch_folder = "scratch"

// The folder that a run began in. It's held open, so that `files` can't come to mean another.
// Other modules call it `top`, since the names of their own files and folders are relative to it.
//
// Models only know it by its path, and another run can come in once its lock has gone. So `check`
// it after any long wait, before anything is written there or a model is asked to.
pub type RunFolder {
  pub readonly files: io.Folder,
  pub readonly real_path: Text,
  path: Path,
  lock_stat: io.Stat,
}

// The run's folder is no longer where it was.
pub data Moved {}

// Checkpoints may be days apart, and until a run stops, nobody can go on with its folder.
const watch_every = 500ms

// Makes the folder if need be.
pub fn RunFolder.open(path: Path) -> RunFolder {
  files = io.Folder.open_or_create(path)
  names =
    files.list_names().filter(name => name != lock_file and not file_trees.is_unfinished(name))
  if not names.is_empty() and not names.has(journal_file) {
    fail error.other("{path.display()} has other files in it, so choose a new or empty folder")
  }

  lock_stat = open_lock_file(path, files).stat()
  RunFolder { files, real_path: io.real_path(path), path, lock_stat }
}

// An open folder has one owner and can't be copied, so whatever keeps a RunFolder opens it again.
// That goes by the path, which by now may lead to another folder.
pub fn RunFolder.duplicate(self) -> RunFolder {
  @check()
  files = io.Folder.open_to_edit(@path)
  if not is_same(files.stat(), @files.stat()) { fail Moved {} }
  RunFolder { files, real_path: @real_path, path: @path, lock_stat: @lock_stat }
}

// Keeps other runs out, for as long as the result is open.
pub fn RunFolder.lock(self) -> io.File {
  file = open_lock_file(@path, @files)

  // The wait is for the models of a coupler that has just been killed.
  file.lock(2s) catch io.Error { reason: :busy, .. } {
    fail error.other("another run is using {@path.display()}")
  }

  file
}

fn open_lock_file(path: Path, files: io.Folder) -> io.File {
  files.open_to_write(follow_link(path, files, lock_file), mode: 0o600, durable: false)
}

pub fn RunFolder.check(self) {
  is_in_place = @is_in_place() catch io.Error { reason: :missing | :not_folder, .. } { false }
  if not is_in_place { fail Moved {} }
}

// Runs `work`, and cuts it short soon after the folder has gone. That then explains whatever else
// went wrong, or seemed to go right.
pub fn RunFolder.watch<T: Owned, E>(self, work: fn() -> T fails E) -> T {
  var has_gone = false
  outcome = tasks.cancel_when_with(edit has_gone, work, (edit noticed) => {
    while not noticed and tasks.sleep(watch_every) is :woke {
      @check() catch failure { noticed = failure is Moved(_) }
    }
  }) catch failure {
    if has_gone { fail Moved {} }
    @check()
    fail failure
  }

  @check()
  outcome
}

// The real path is what models are given, and it changes if a folder above is moved.
fn RunFolder.is_in_place(self) -> Bool {
  io.real_path(@path) == @real_path
    and is_same(io.stat(@path), @files.stat())
    and is_same(io.stat("{@path}/{lock_file}"), @lock_stat)
}

fn is_same(found: io.Stat?, own: io.Stat?) -> Bool {
  found is some(first) and own is some(second) and first.is_same_file(second)
}

// For what another program has to open.
pub fn RunFolder.path_of(self, name: Str) -> Path {
  @check()
  @path.inside(name) else fail io.error(@path, :invalid)
}

// Returns the name that `files` knows one of the folder's entries by.
pub fn RunFolder.find(self, name: Str) -> Text { follow_link(@path, @files, name) }

// An open folder follows no link, but the researcher may have made one that stays inside it.
fn follow_link(path: Path, files: io.Folder, name: Str) -> Text {
  if files.stat(name)?.kind is not some(:link) { return name }
  file_details.resolve_inside_text(path, name, :follow) catch e { fail files.error(name, e.reason) }
}
