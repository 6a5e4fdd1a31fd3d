// A toy model's side of the protocol.
import io
import json { Json }
import ./physics { Part, State }
import ./protocol { Reply, Request }
import ./times { Seconds }

pub type Toy { folder: Path, saved: Saved }

data Saved is Json { time: Seconds, state: State }

const state_file = "state.json"

// `folder` is the run's.
pub fn Toy.new(part: Part, folder: Path) -> Toy {
  Toy { folder, saved: Saved { time: 0, state: State.new(part) } }
}

pub fn Toy.answer(edit self, request: Request) -> Reply {
  :ok(@obey(request)) catch e {
    match e {
      physics.BadInput(bad) => :error(bad.reason)
      io.Error(error) => :error(error.unquoted())
      json.Error(error) => :error("my saved state is damaged: {error}")
    }
  }
}

fn Toy.obey(edit self, request: Request) -> protocol.Values {
  match request {
    :start => {}
    :restore(time, folder) => {
      @saved = json.decode<Saved>(io.read(@file_in(folder)))
      @check_clock(time)
    }
    :step(time, length, inputs) => {
      @check_clock(time)
      @saved.time = Seconds.of(time + length)
        else fail physics.BadInput { reason: "that's too late" }
      return @saved.state.step(time, length, inputs)
    }
    :save(time, folder) => {
      @check_clock(time)
      io.save(@file_in(folder), json.encode(@saved), durable: false)  // The coupler syncs it.
    }
  }

  @saved.state.levels()
}

fn Toy.check_clock(self, time: Seconds) {
  if time != @saved.time {
    fail physics.BadInput { reason: "my clock says {@saved.time}, and yours says {time}" }
  }
}

fn Toy.file_in(self, folder: Str) -> Path {
  @folder.inside("{folder}/{state_file}")
    else fail physics.BadInput { reason: "{folder} is outside the run's folder" }
}
