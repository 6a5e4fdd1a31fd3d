// What one run hands on to the next in its folder: the count of attempts, and the current troubles.
import error
import io
import json { Json }
import system
import ./retries { Streak }
import ./run_folder { RunFolder, journal_file }

// It's saved before each attempt, so that no two share a number even if the coupler is killed.
pub data Journal { attempts: Size, streak: Streak }

Journal is Json { is_saved = true }

pub fn Journal.load(top: RunFolder) -> Journal {
  source = top.files.read(top.find(journal_file)) catch io.Error { reason: :missing, .. } {
    return Journal { attempts: 0, streak: Streak.new() }
  }

  json.decode_saved<Journal>(source) catch e {
    fail error.other("{system.unquoted_line(journal_file)} is damaged: {e}")
  }
}

pub fn Journal.save(self, top: RunFolder) {
  top.check()
  top.files.save(top.find(journal_file), json.pretty(json.encode(self)))
}
