// How much of a model's words a run quotes.
import io
import system { FakeDisk, FakeLog }
import ./coupler_helpers { run_season, top }
import ./helpers { FakeModels }
import ./journal { Journal }
import ./models { Models }
import ./retries { Streak }
import ./trouble { Cause, Task, Trouble }

with Fs, Disk, FileInfo, FileControl = FakeDisk.new(),
  Log = FakeLog.new(),
  Models = FakeModels.new()

// What should be quoted of a word, worked out a character at a time.
fn quotation(word: Str) -> Text {
  var kept = ""
  for letter in word.chars {
    if kept.size + letter.utf8_size() > 200 { return kept + "..." }
    kept.push_char(letter)
  }

  kept
}

// Runs a season that gives up, and returns each account of why.
fn accounts() -> List<Text> {
  :gave_up(report) = run_season() else panic("it finished")
  [report, io.read_text("run/report.txt"), io.read_text("run/troubles.log"), Log.lines.join("\n")]
}

test "a value or a name is quoted up to 200 bytes, in whole characters" {
  word = "x".repeat(each(195..=200)) + each("9", "é", "雨", "🌧").repeat(each(1, 2, 1000))
  (reply, expected) = each(
    ("ok storage={word}", "storage was {quotation(word)}, and must be"),
    ("ok {word}=1", "its reply had {quotation(word)}, which"),
  )
  Models.river_wakes_with[0] = reply
  for account in accounts() { expect account.contains(expected) }
}

test "a refusal is quoted up to 200 bytes too, with no mark" {
  kept = "0".repeat(199) + "7"
  Models.river_wakes_with[0] = "error {kept}{"0".repeat(100)}"
  for account in accounts() { expect account.contains("it said \"{kept}\"") }
}

test "wherever a reply has a huge word, every account of it is short" {
  shape = each("ok storage=#", "ok #=1", "ok #=#", "ok #", "ok #=1 #=2", "error #", "#")
  Models.river_wakes_with[0] = shape.replace("#", "9".repeat(10_000))
  for account in accounts() { expect account.size < 2000 }
}

test "a huge value that an earlier run saved in its journal is quoted in part too" {
  (word, task): (Text, Task) =
    ("9".repeat(10_000), each(:start, :restore, :step(1, Map(), Map()), :save))
  var journal = Journal { attempts: 1, streak: Streak.new() }
  cause = Cause.rejected(each(:impossible("storage", word, "less"), :undeclared(word)))
  journal.streak.add(Trouble { attempt: 1, model: "river", time: 0, task, cause })
  journal.save(top())
  Models.river_wakes_with[0] = "error no"
  report = accounts()[0]
  expect report.contains(" {quotation(word)}, ") and report.size < 2000
}
