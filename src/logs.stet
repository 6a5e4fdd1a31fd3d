// What the models printed, and the record of failed attempts.
import io
import ./run_folder { RunFolder, logs_folder, troubles_file }

// Makes a model's log for an attempt, and returns its name.
pub fn create(top: RunFolder, attempt: Size, model: Str) -> Text {
  log = model_file(top, attempt, model)
  top.files.make_folders(top.find(logs_folder), durable: false)
  _ = top.files.open_to_write(log, durable: false)
  log
}

fn model_file(top: RunFolder, attempt: Size, model: Str) -> Text {
  "{top.find(logs_folder)}/{attempt}-{model}.log"
}

// The last few lines that a model printed.
pub fn tail(top: RunFolder, attempt: Size, model: Str) -> List<Text> {
  log = top.files.open(model_file(top, attempt, model)) catch io.Error { reason: :missing, .. } {
    return []
  }

  ending = log.reader(at: max(log.size() - 2000, 0)).read_all().utf8_lossy()
  ending.lines().filter(line => not line.is_blank()).last_items(5).map(line => Text(line))
}

// Keeps a record of every trouble, including those that a retry got past.
pub fn add_trouble(top: RunFolder, line: Str) {
  top.files.append_lines(top.find(troubles_file), "{line}\n")
}
