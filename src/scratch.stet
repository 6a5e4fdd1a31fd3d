// The part of a run's folder that holds nothing that counts, and is cleared between attempts.
import file_details
import io
import ./run_folder { RunFolder, scratch_folder }

// Where an attempt has its pipes and drafts.
pub fn folder_for(attempt: Size) -> Text { "{scratch_folder}/{attempt}" }

pub fn clear(top: RunFolder) {
  top.check()
  top.files.remove_tree(scratch_folder, durable: false) catch io.Error { reason: :denied, .. } {
    allow_removal(top.files, scratch_folder)
    top.files.remove_tree(scratch_folder, durable: false)
  }
}

// Gives the owner full rights to a folder and all those below it. It follows no link, and changes
// no file, since that may be a hard link to one of the researcher's.
fn allow_removal(files: io.Folder, tree: Str) {
  file_details.set_metadata(files, tree, mode: 0o700)
  _ = files.walk(tree, below => {
    file_details.set_metadata(files, "{tree}/{below}", mode: 0o700)
    true
  })
}
