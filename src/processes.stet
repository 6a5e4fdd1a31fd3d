// The real models: child processes on named pipes.
import exec
import file_details
import io
import net
import system
import tasks
import unix
import ./logs
import ./models { Models }
import ./run_folder { RunFolder }
import ./scratch
import ./season { Model, Season }

// In a command, this word stands for the coupler's own program, which has the toy models.
const own_program = "\{monsoon}"

// Between SIGTERM and SIGKILL. It's short because an abandoned model has nothing worth saving.
const grace = 1s

// After SIGKILL, a model may still have to free its memory, or finish a write to a slow disk.
const time_to_die = 5m

// This keeps a model that writes without end from filling the coupler's memory.
const max_line_bytes = 1 << 20

// Each model holds a copy of `lock`. So if the coupler is killed, no other can use the folder until
// the last of these processes has gone.
pub type Processes { top: RunFolder, plan: Season, lock: net.Conn, running: List<Running> = [] }

type Running {
  name: Text,
  child: exec.Child,
  requests: net.Conn,
  replies: net.Conn,
  unread: List<u8> = [],
}

pub fn Processes.new(top: RunFolder, plan: Season, lock: io.File) -> Processes {
  :ok(copy_of_lock) = Exec.from_file(lock.handle, 0) else fail lock.error(:other)
  Processes { top: top.duplicate(), plan, lock: copy_of_lock }
}

pub Processes is Models {
  fn launch(edit self, attempt: Size) -> Models.launch {
    for model in copy @plan.models {
      started = @start(attempt, model) catch failure {
        return match failure {
          StartFailure(e) => :failed("can't start {model.name}: {e.reason}")
          io.Error(e) => :folder_failed(e)
          run_folder.Moved(_) => :moved
        }
      }

      @running.push(started)
    }

    :launched
  }

  fn send(edit self, model: Size, line: Str) -> Models.send { @running[model].send(line) }
  fn receive(edit self, model: Size) -> Models.receive { @running[model].receive() }

  // The end of its requests tells a model that the season is over, so an abandoned one doesn't get
  // that.
  fn dismiss(edit self, patience: Duration) -> Models.dismiss {
    for model in @running { Net.close(model.requests) }
    _ = wait_for_all(@running, patience)
    :dismissed
  }

  fn stop(edit self) -> Models.stop {
    running = replace(edit @running, [])

    // exec.stop would let go of a child a second after SIGKILL, whether or not it had ended.
    for model in running { _ = Exec.signal(model.child, :term, group: true) }
    _ = wait_for_all(running, grace)
    for model in running { _ = Exec.signal(model.child, :kill, group: true) }
    straggler = wait_for_all(running, time_to_die) else return :stopped
    :failed("{straggler} is still running after SIGKILL")
  }
}

// Returns the name of the first model that didn't end in time, with all that it started.
fn wait_for_all(running: [Running], limit: Duration) -> Text? {
  tasks.limit_waits(limit, () => {
    for model in running {
      if exec.wait_for_end(model.child) is :timed_out { return some(copy model.name) }
    }

    none
  })
}

data StartFailure { reason: Text }

fn Processes.start(self, attempt: Size, model: Model) -> Running {
  // Each attempt has pipes of its own, so nothing that an earlier one left unread can be in them.
  folder = scratch.folder_for(attempt)
  @top.files.make_folders(folder, durable: false)
  requests = open_new_pipe(@top.path_of("{folder}/{model.name}.requests"))
  replies = open_new_pipe(@top.path_of("{folder}/{model.name}.replies"))

  // exec.start could make the log, but would blame a failure on the program.
  log = logs.create(@top, attempt, model.name)

  full_folder = "{@top.real_path}/{folder}"
  options = exec.Start {
    output: :file(@top.path_of(log), :append),
    error: :same_as_output,
    group: :tree(0s),  // A process group, and any process that escapes from it.
    // A limit on address space would stop programs that reserve much more than they use.
    limits: [
      exec.ResourceLimit { resource: :heap, soft: model.memory.bytes, hard: model.memory.bytes },
    ],
    extra_fds: [@lock.id()],
    settings: [
      exec.any_env("MONSOON_REQUESTS", "{full_folder}/{model.name}.requests"),
      exec.any_env("MONSOON_REPLIES", "{full_folder}/{model.name}.replies"),
      exec.any_env("MONSOON_FOLDER", @top.real_path),
    ],
  }

  words = model.command.map(word => if word == own_program { own_path() } else { copy word })
  match exec.start(exec.any_program(words[0], words[1..]), options) {
    :started(child) => Running { name: model.name, child, requests, replies }
    :not_runnable => fail StartFailure { reason: "{words[0]} isn't a program" }
    :failed(cause) => fail StartFailure { reason: "{words[0]}: {cause}" }
  }
}

// With both ends open here, a model can open its own in any order and never wait. The pipe never
// ends either, so it's the process that's watched for a death.
fn open_new_pipe(path: Path) -> net.Conn {
  file_details.make_pipe(path, 0o600)
  match Exec.open_stream(path, :both) {
    :ok(pipe) => pipe
    :failed(reason) => fail io.error(path, reason)
  }
}

fn own_path() -> Text {
  :ok(path) = Process.program_path() else fail StartFailure { reason: "can't find my own program" }
  path
}

// A request to a dead model counts as sent, whether or not it fits in the pipe. The wait for its
// reply then finds whatever the model said last, and how it died.
fn Running.send(self, line: [u8]) -> Models.send {
  rest = if Net.write_some(@requests, line) is :sent(count) { line[count..] } else { line }
  if rest.is_empty() { return :sent }
  (written, end) =
    tasks.race(() => Net.write(@requests, rest), () => Exec.wait_without_reaping(@child))
  if end is :exited { return :sent }
  match written {
    :sent => :sent
    :timed_out | :canceled => :canceled
    :closed | :malformed => :malformed
  }
}

fn Running.receive(edit self) -> Models.receive {
  loop {
    if @unread.first_items(max_line_bytes + 1).find('\n') is some(end) {
      line = @unread[..end].utf8_lossy()
      @unread.remove_range(0, end + 1)
      return :line(line)
    }

    if @unread.size > max_line_bytes { return :too_long }
    (read, _) = tasks.race(
      () => Net.read(@replies, edit @unread, 4096),
      () => Exec.wait_without_reaping(@child),
    )
    if read is :ok(_) { continue }
    if read is :closed | :malformed { return :malformed }

    // A reply may have come just before the model died, or while the coupler was suspended.
    if Net.read_some(@replies, edit @unread, 4096) is :ok(count) and count > 0 { continue }
    return match exec.wait_for_end(@child) {
      :exited(code) => :exited(code)
      :killed(signal) => :killed(signal)
      :timed_out => :canceled
      :gone => panic("nobody asks a model that's known to be dead")
    }
  }
}
