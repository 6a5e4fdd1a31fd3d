// What a run keeps in its folder, apart from checkpoints and results.
import error
import file_details
import file_trees
import io
import json { Json }
import ./retries { Streak }

// Makes the folder if need be, and keeps other runs out of it.
pub fn lock(top: Path) -> io.Lock {
  io.make_folders(top)
  names = io.list_names(top).filter(name => name != "lock" and not file_trees.is_unfinished(name))
  if not names.is_empty() and not names.has("journal.json") {
    fail error.other("{top.display()} has other files in it, so choose a new or empty folder")
  }

  // The wait is for the models of a coupler that has just been killed.
  io.lock("{top}/lock", 2s) catch io.Error { reason: :busy, .. } {
    fail error.other("another run is using {top.display()}")
  }
}

// It's saved before each attempt, so that no two share a number even if the coupler is killed.
pub data Journal { attempts: Size, streak: Streak }

Journal is Json { is_saved = true }

pub fn Journal.load(top: Path) -> Journal {
  source = io.read("{top}/journal.json") catch io.Error { reason: :missing, .. } {
    return Journal { attempts: 0, streak: Streak.new() }
  }

  json.decode_saved<Journal>(source) catch e { fail error.other("journal.json is damaged: {e}") }
}

pub fn Journal.save(self, top: Path) {
  io.save("{top}/journal.json", json.pretty(json.encode(self)))
}

// Where an attempt has its pipes and drafts.
pub fn scratch(top: Path, attempt: Size) -> Path { "{top}/scratch/{attempt}" }

pub fn clear_scratch(top: Path) {
  files = io.Folder.open_to_edit(top)
  files.remove_tree("scratch", durable: false) catch io.Error { reason: :denied, .. } {
    allow_removal(files, "scratch")
    files.remove_tree("scratch", durable: false)
  }
}

// Gives the owner full rights to a folder and all those below it. It follows no link, and changes
// no file, since that may be a hard link to one of the researcher's.
fn allow_removal(files: io.Folder, tree: Str) {
  file_details.set_metadata(files, tree, mode: 0o700)
  _ = files.walk(tree, below => {
    file_details.set_metadata(files, "{tree}/{below}", mode: 0o700)
    true
  })
}

pub fn log_file(top: Path, attempt: Size, model: Str) -> Path { "{top}/logs/{attempt}-{model}.log" }

// The last few lines that a model printed.
pub fn log_tail(top: Path, attempt: Size, model: Str) -> List<Text> {
  log = io.open(log_file(top, attempt, model)) catch io.Error { reason: :missing, .. } { return [] }
  tail = log.reader(at: max(log.size() - 2000, 0)).read_all().utf8_lossy()
  tail.lines().filter(line => not line.is_blank()).last_items(5).map(line => Text(line))
}

// Keeps a record of every trouble, including those that a retry got past.
pub fn log_trouble(top: Path, line: Str) { io.append_lines("{top}/troubles.log", "{line}\n") }

pub fn report_file(top: Path) -> Path { "{top}/report.txt" }
