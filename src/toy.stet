// A toy model's side of the protocol, and the ways that it can misbehave on request.
import io
import json { Json }
import ./physics { Part, State }
import ./protocol { Reply, Request, Tag, reply_line }
import ./times { Seconds }

pub type Fault =
  | nan           // report NaN
  | spike         // report a value that's far too large
  | leak          // lose half of the water that it holds, and report what's left
  | garble        // reply with nonsense
  | crash         // exit
  | hang          // never reply, and ignore SIGTERM
  | hog           // take memory until there's no more
  | late          // hang until told to stop, and then send a wrong but plausible reply
  | stale         // send such a reply from the attempt before, ahead of the right one
  | crash_saving  // exit halfway through the next save
  | hang_saving   // hang halfway through the next save
  | nan_saving    // report NaN for the next save
  | wrong_save    // write the wrong state in the next save, and report the right one

// The fault strikes in the step that covers `at`, if that step is longer than `above`.
pub data Mischief { fault: Fault, at: Seconds, above: Seconds = 0 }

// What the toy's process does about a request.
pub type Action = say(Text) | say_when_stopped(Text) | crash | hang | hog

pub type Toy {
  part: Part,
  folder: Path,
  saved: Saved,
  mischief: Mischief?,
  fault_for_next_save: Fault? = none,
}

data Saved is Json { time: Seconds, state: State }

const state_file = "state.json"

// `folder` is the run's.
pub fn Toy.new(part: Part, folder: Path, mischief: Mischief? = none) -> Toy {
  Toy { part, folder, saved: Saved { time: 0, state: State.new(part) }, mischief }
}

pub fn Toy.act(edit self, tag: Tag, request: Request) -> Action {
  reply = @answer(request)
  if request is :step(time, length, _) and @mischief is some(Mischief { fault, at, above }) {
    if time <= at < time + length and length > above { return @spoil_step(fault, tag, reply) }
  }

  if request is :save(_, folder) and @fault_for_next_save.take() is some(fault) {
    return @spoil_save(fault, tag, reply, folder) catch _ { :crash }
  }

  :say(reply_line(tag, reply))
}

fn Toy.spoil_step(edit self, fault: Fault, tag: Tag, reply: Reply) -> Action {
  // This is within the example's range for the first output of each toy.
  decoy = with_first_value(reply, "33")
  match fault {
    :nan => :say(reply_line(tag, with_first_value(reply, "NaN")))
    :spike => :say(reply_line(tag, with_first_value(reply, "900000000000000000")))
    :leak => {
      @saved.state.leak()
      :say(reply_line(tag, with_values(reply, @saved.state.levels_and_stores())))
    }
    :garble => :say("forrtl: severe (174)\n")
    :crash => :crash
    :hang => :hang
    :hog => :hog
    :late => :say_when_stopped(reply_line(tag, decoy))
    :stale => {
      earlier = Tag { ..tag, attempt: Size.of(tag.attempt - 1) else return :crash }
      :say(reply_line(earlier, decoy) + reply_line(tag, reply))
    }
    :crash_saving | :hang_saving | :nan_saving | :wrong_save => {
      @fault_for_next_save = fault
      :say(reply_line(tag, reply))
    }
  }
}

fn Toy.spoil_save(self, fault: Fault, tag: Tag, reply: Reply, folder: Str) -> Action {
  if fault is :nan_saving { return :say(reply_line(tag, with_first_value(reply, "NaN"))) }
  if fault is :wrong_save {
    @write(folder, json.encode(Saved { ..@saved, state: State.new(@part) }))
    return :say(reply_line(tag, reply))
  }

  whole = json.encode(@saved)
  @write(folder, whole.first_bytes(whole.size / 2))
  if fault is :hang_saving { :hang } else { :crash }
}

fn with_first_value(take reply: Reply, value: Str) -> Reply {
  if edit reply is :ok(values) { values[values.keys()[0]] = value }
  reply
}

fn with_values(take reply: Reply, changed: protocol.Values) -> Reply {
  if edit reply is :ok(values) {
    for name, value in changed { values[name] = value }
  }

  reply
}

fn Toy.answer(edit self, request: Request) -> Reply {
  :ok(@obey(request)) catch e {
    match e {
      physics.BadInput(bad) => :error(bad.reason)
      io.Error(error) => :error(error.unquoted())
      json.Error(error) => :error("my saved state is damaged: {error}")
    }
  }
}

fn Toy.obey(edit self, request: Request) -> protocol.Values {
  match request {
    :start => {}
    :restore(time, folder) => {
      @saved = json.decode<Saved>(io.read(@file_in(folder)))
      @check_clock(time)
    }
    :step(time, length, inputs) => {
      @check_clock(time)
      @saved.time = Seconds.of(time + length)
        else fail physics.BadInput { reason: "that's too late" }
      return @saved.state.step(time, length, inputs)
    }
    :save(time, folder) => {
      @check_clock(time)
      @write(folder, json.encode(@saved))
    }
  }

  @saved.state.levels_and_stores()
}

fn Toy.check_clock(self, time: Seconds) {
  if time != @saved.time {
    fail physics.BadInput { reason: "my clock says {@saved.time}, and yours says {time}" }
  }
}

fn Toy.write(self, folder: Str, contents: Str) {
  io.save(@file_in(folder), contents, durable: false)  // The coupler syncs it.
}

fn Toy.file_in(self, folder: Str) -> Path {
  @folder.inside("{folder}/{state_file}")
    else fail physics.BadInput { reason: "{folder} is outside the run's folder" }
}
