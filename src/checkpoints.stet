// Checkpoints on disk. Each is built as a draft, and one rename makes it count.
//
// A checkpoint has the models' files, the coupler's World, and the rows of the results since the
// checkpoint before it. So rows count exactly when their checkpoint does, and results.csv is only a
// copy of them.
import codec
import io
import json { Json }
import sha256
import system
import ./quantities { Share }
import ./results
import ./run_folder { RunFolder, checkpoints_folder, results_file, set_aside_folder }
import ./scratch
import ./season { Season }
import ./signals
import ./times { Seconds }
import ./world { World }

// `layout` is the season's, and `from` is the time of the checkpoint before. `digests` and
// `folders` are its Contents, but early builds left `folders` out.
data Manifest {
  layout: List<Text>,
  from: Seconds,
  world: World,
  digests: Map<Text, Text>,
  folders: List<Text>? = none,
  checksum: Text,
}

Manifest is Json { is_saved = true }

fn Manifest.contents_checksum(self) -> Text {
  codec.hex(sha256.sha256(json.encode(Manifest { ..self, checksum: "" })))
}

fn Manifest.save(self, folder: io.Folder) {
  folder.save(manifest_file, json.pretty(json.encode(self)), durable: false)
}

fn Manifest.describes(self, contents: Contents) -> Bool {
  // No file has been added, removed or changed.
  claim if result {
    every name: Text { @digests.get(name) == contents.digests.get(name) }
  }

  @digests == contents.digests and (@folders is none or @folders == contents.folders)
}

// What a checkpoint depends on. The rest of a season can change from one run to the next.
fn layout_of(plan: Season) -> List<Text> {
  var facts: List<Text> = ["window {plan.window}"]
  for model in plan.models {
    outputs = model.outputs.map(output => " {output.name}:{output.kind.name}").sorted()
    facts.push("model {model.name}{outputs.join("")}")
  }

  facts
    + plan.exchanges
      .map(each => {
        share = if each.share is some(Share { weight }) { " share {weight}" } else { "" }
        "exchange {each.from}.{each.field} {each.to}{share}"
      })
      .sorted()
}

const manifest_file = "manifest.json"
const rows_file = "rows.csv"
const max_buffered_bytes = 1 << 16

// A checkpoint that doesn't count yet. `name` is relative to the run's folder.
pub type Draft { name: Text, folder: io.Folder, rows: io.File, buffered: Text = "" }

pub fn Draft.create(top: RunFolder, plan: Season, attempt: Size, time: Seconds) -> Draft {
  // The folder that's sealed is the one that's renamed.
  claim if succeeds {
    any io.Folder.subfolder(_, opened_as) returned opened {
      opened_as == result.name and opened.name == result.folder.name
    }
  }

  top.check()
  name = "{scratch.folder_for(attempt)}/{times.show(time)}"
  for model in plan.models {
    top.files.make_folders("{name}/models/{model.name}", durable: false)
  }

  folder = top.files.subfolder(name)
  rows = folder.create_new(rows_file, none)
  Draft { name, folder, rows }
}

pub fn Draft.models_folder(self) -> Text { "{@name}/models" }

pub fn Draft.record(edit self, rows: Str) {
  // The rows are either written or held, after those that were held before.
  claim before io.File.add(_, bytes) { bytes == old @buffered + rows and not io.File.add called }
  claim if succeeds {
    @buffered == if io.File.add called { "" } else { old @buffered + rows }
  }

  @buffered.add(rows)
  if @buffered.size >= max_buffered_bytes { @flush() }
}

fn Draft.flush(edit self) {
  @rows.add(@buffered)
  @buffered.clear()
}

// A model said that it had saved, but its files can't be a checkpoint.
pub data BadSave { model: Text, reason: Text }

// Makes the draft whole and durable.
fn Draft.seal(edit self, plan: Season, from: Seconds, world: World) {
  claim @name == old @name

  // The last rows are written before the files are hashed, and the manifest before they're synced.
  claim before read_contents(folder, _) {
    folder.name == old @folder.name
      and last io.File.add(_, rows) returned _
      and rows == old @buffered
  }

  claim before Manifest.save(manifest, folder) {
    folder.name == old @folder.name
      and identical(manifest.world, world)
      and manifest.from == from
      and last read_contents returned found
      and manifest.describes(found)
  }

  claim before io.Folder.sync_tree(folder, below) {
    folder.name == old @folder.name and below == "" and Manifest.save returned _
  }

  claim before Manifest.save(_, _) { not io.Folder.sync_tree called }
  claim if succeeds { io.Folder.sync_tree returned _ }

  @flush()
  Contents { digests, folders } = read_contents(@folder, plan)
  var manifest = Manifest { layout: layout_of(plan), from, world, digests, folders, checksum: "" }
  manifest.checksum = manifest.contents_checksum()
  manifest.save(@folder)
  @folder.sync_tree()
}

// The SHA-256 of the rows and of each file that a model saved, and the folders that the models
// made. Each is named by its path below the checkpoint.
data Contents { digests: Map<Text, Text>, folders: List<Text> }

// Sealing and restoring both use this, so a model is never given a file that wasn't checked.
fn read_contents(checkpoint: io.Folder, plan: Season) -> Contents {
  var contents = Contents { digests: Map(), folders: [] }
  contents.digests[rows_file] = digest(checkpoint.open(rows_file))

  // The walk follows no link, so a model whose own folder has become one has no files.
  entries = checkpoint.walk("", name => name == "models" or name.starts_with("models/"))
  for model in plan.models {
    var has_files = false
    for entry in entries {
      name = entry.name.strip_prefix("models/{model.name}/") else continue
      if entry.stat.kind is :folder {
        contents.folders.push(entry.name)
        continue
      }

      // What a link leads to could change after the checkpoint was made.
      if entry.stat.kind is not :file {
        fail BadSave { model: model.name, reason: "{name} isn't a plain file" }
      }

      contents.digests[entry.name] = digest(checkpoint.open(entry.name))
      has_files = true
    }

    if not has_files {
      fail BadSave { model: model.name, reason: "it wrote no files" }
    }
  }

  contents
}

// The checkpoints that count, which follow each other from the start of the season.
//
// The run goes on from the last in `chain`. `passed_over` has any after that, latest first. A model
// that rejects one may be at fault itself, so they stay on disk until there's one to replace them.
pub type Checkpoints {
  top: RunFolder,
  folder: Text,
  pub readonly plan: Season,
  chain: List<Seconds>,
  passed_over: List<PassedOver> = [],
}

data PassedOver { time: Seconds, reason: Text }

// The folder's checkpoints were made with other models, outputs, exchanges or windows.
pub data OtherSeason {}

// Finds what earlier runs committed, and brings results.csv in line with it.
pub fn Checkpoints.open(top: RunFolder, plan: Season) -> Checkpoints {
  claim if succeeds { identical(result.plan, plan) }

  folder = top.find(checkpoints_folder)
  top.files.make_folders(folder)
  found = top.files.list_names(folder).filter_map(name => time_of(name)).sorted()
  var checkpoints = Checkpoints { top: top.duplicate(), folder, plan, chain: [] }
  for time in found {
    manifest = checkpoints.read_manifest(time) else break
    if manifest.layout != layout_of(plan) { fail OtherSeason {} }
    if manifest.from != checkpoints.time() or not checkpoints.has_its_rows(manifest) { break }

    checkpoints.chain.push(time)
  }

  checkpoints.rewrite_results()
  for time in reverse found[checkpoints.chain.size..] {
    checkpoints.set_aside(time, "the results up to it are damaged or missing")
  }

  checkpoints
}

fn time_of(name: Str) -> Seconds? {
  time = try times.parse(name)
  if times.show(time) == name { time } else { none }
}

// `models_folder` is relative to the run's folder.
pub data Checkpoint { world: World, models_folder: Text }

fn models_folder(time: Seconds) -> Text { "{checkpoints_folder}/{times.show(time)}/models" }

// Returns the latest checkpoint whose files are as they were saved. Those after it are withdrawn,
// unless one that was only passed over still depends on their rows.
pub fn Checkpoints.latest_sound(edit self) -> Checkpoint? {
  claim identical(@plan, old @plan)
  claim if succeeds and result is some(checkpoint) { checkpoint.world.can_resume(@plan) }
  claim if succeeds and result is some(checkpoint) {
    last Checkpoints.is_unchanged(_, manifest) returned true
      and identical(manifest.world, checkpoint.world)
      and checkpoint.models_folder == models_folder(checkpoint.world.time)
  }

  // Once a checkpoint has been passed over, this withdraws nothing.
  claim before Checkpoints.set_aside(_, _, _) { (old @passed_over).is_empty() }
  claim before Checkpoints.rewrite_results(_) { (old @passed_over).is_empty() }
  claim if not (old @passed_over).is_empty() { not @passed_over.is_empty() }

  may_withdraw = @passed_over.is_empty()
  checkpoint = @go_back_to_sound()
  if may_withdraw { signals.defer(() => @withdraw_passed_over()) }
  checkpoint
}

fn Checkpoints.go_back_to_sound(edit self) -> Checkpoint? {
  while @chain.last() is some(time) {
    if @read_manifest(time) is some(manifest)
        and @is_unchanged(manifest)
        and manifest.world.can_resume(@plan) {
      return Checkpoint { world: manifest.world, models_folder: models_folder(time) }
    }

    @pass_over_latest("its files have changed since it was saved")
  }

  none
}

// Has the run go on from the checkpoint before.
pub fn Checkpoints.pass_over_latest(edit self, reason: Str) uses nothing {
  claim not @passed_over.is_empty()

  time = @chain.pop() else panic("there's a checkpoint to pass over")
  @passed_over.push(PassedOver { time, reason })
}

// Makes them and their rows stop counting.
fn Checkpoints.withdraw_passed_over(edit self) {
  if @passed_over.is_empty() { return }
  @rewrite_results()
  for PassedOver { time, reason } in @passed_over { @set_aside(time, reason) }
  @passed_over.clear()
}

// It may hold days of computing, so it's kept for the researcher to look at.
fn Checkpoints.set_aside(self, time: Seconds, reason: Str) {
  folder = @top.find(set_aside_folder)
  @top.files.make_folders(folder)
  var copy_number = 1
  while @top.files.exists("{folder}/{times.show(time)}.{copy_number}") { copy_number += 1 }
  @top.files.rename(@path(time), "{folder}/{times.show(time)}.{copy_number}")
  Log.line("set aside the checkpoint at {times.show(time)}: {system.unquoted_line(reason)}")
}

// Returns none if it's missing or damaged.
fn Checkpoints.read_manifest(self, time: Seconds) -> Manifest? {
  source = try unless_missing(() => @top.files.read("{@path(time)}/{manifest_file}"))
  manifest = json.decode_saved<Manifest>(source) catch _ { return none }
  if manifest.world.time == time and manifest.checksum == manifest.contents_checksum() {
    manifest
  } else {
    none
  }
}

fn Checkpoints.has_its_rows(self, manifest: Manifest) -> Bool {
  found = unless_missing(() => digest(@open_rows(manifest.world.time))) else return false
  manifest.digests.get(rows_file) == found
}

// Whether nothing has been changed, removed or added since it was sealed.
fn Checkpoints.is_unchanged(self, manifest: Manifest) -> Bool {
  claim if succeeds and result {
    last read_contents(checked, _) returned found
      and any io.Folder.subfolder(_, name) returned opened {
        name == @path(manifest.world.time) and checked.name == opened.name
      }
      and manifest.describes(found)
  }

  path = @path(manifest.world.time)
  folder = unless_missing(() => @top.files.subfolder(path)) else return false
  contents = unless_missing(() => read_contents(folder, @plan)) catch BadSave(_) { none }
  contents is some(found) and manifest.describes(found)
}

// Returns none if a file is gone, or has become something else. One that can't be read is an error.
fn unless_missing<T: Owned, E>(read: fn() -> T fails io.Error | E) -> T? {
  read() catch io.Error { reason: :missing | :not_file | :is_folder | :not_folder, .. } { none }
}

// The time of the checkpoint that the run goes on from, or 0 if there's none.
pub fn Checkpoints.time(self) -> Seconds { @chain.last() else 0 }

// How far the results go, which is where another run would start.
pub fn Checkpoints.end_of_results(self) -> Seconds { @passed_over.first()?.time else @time() }

pub fn Checkpoints.commit(edit self, take draft: Draft, world: World) {
  // The draft gets its name only once it's durable.
  claim never uses io.rename
  claim never uses io.Folder.rename except [Checkpoints.add, Checkpoints.set_aside]
  claim before Checkpoints.add(checkpoints, from, time) {
    time == world.time
      and checkpoints.path(time) == (old self).path(time)
      and from == (old draft).name
      and last Draft.seal(sealed, _, _, saved) returned _
      and sealed.name == from
      and identical(saved, world)
  }

  // No checkpoint or result makes way until its replacement is durable.
  claim before Checkpoints.set_aside(_, _, _) { Draft.seal returned _ }
  claim before Checkpoints.rewrite_results(_) { Draft.seal returned _ }

  // Nor can a signal come between making way and replacing.
  claim signals.defer.calls.size <= 1

  draft.seal(@plan, @time(), world)
  @top.check()
  signals.defer(() => {
    @withdraw_passed_over()
    @add(draft.name, world.time)
  })
}

fn Checkpoints.add(edit self, sealed: Str, time: Seconds) {
  claim before io.Folder.rename(_, from, to, _, _) {
    from == sealed and to == (old self).path(time)
  }

  // The results get its rows only once it has its name.
  claim before Checkpoints.append_results(_, added) {
    added == time and io.Folder.rename returned _
  }

  @top.files.rename(sealed, @path(time))
  @chain.push(time)
  @append_results(time)
}

fn Checkpoints.append_results(self, time: Seconds) {
  file = @top.files.open_to_write(@top.find(results_file), create: false)
  @open_rows(time).read_with(rows => file.add(rows))
  file.sync()
}

fn Checkpoints.rewrite_results(self) {
  @top.check()  // Finding out what's sound may have taken a long time.
  @top.files.save_with(@top.find(results_file), add => {
    add(results.csv_header)
    for time in @chain { @open_rows(time).read_with(rows => add(rows)) }
  })
}

fn Checkpoints.path(self, time: Seconds) -> Text { "{@folder}/{times.show(time)}" }

fn Checkpoints.open_rows(self, time: Seconds) -> io.File {
  @top.files.open("{@path(time)}/{rows_file}")
}

fn digest(file: io.File) -> Text {
  var hash = sha256.Sha256.new()
  file.read_with(bytes => hash.add(bytes))
  codec.hex(hash.digest())
}
