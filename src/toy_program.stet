// Runs a toy model as a program of its own, on the pipes that the coupler names.
import error
import exec
import net
import settings
import sockets
import streams
import system
import tasks
import ./physics { Part }
import ./protocol
import ./toy { Mischief, Toy }

pub fn serve(part: Part, mischief: Mischief?) {
  requests = open(settings.path("MONSOON_REQUESTS"), :reads)
  replies = open(settings.path("MONSOON_REPLIES"), :writes)
  folder = settings.path("MONSOON_FOLDER") else fail not_coupled()
  var model = Toy.new(part, folder, mischief), lines = streams.LineReader.new(system.no_limit)
  while requests.next_line(edit lines) {
    (tag, request) = protocol.parse_request(lines.line().utf8_lossy())
      else fail error.other("that isn't a request")
    match model.act(tag, request) {
      :say(text) => replies.add(text)
      :say_when_stopped(text) => sockets.receive_signals([:term], signals => {
        _ = signals.next()
        replies.add(text)
      })
      :crash => fail error.other("crashing, as I was asked to")
      :hang => sockets.receive_signals([:term], _ => { _ = tasks.sleep(forever) })
      :hog => hog()
    }
  }
}

fn hog() {
  var blocks = List<List<u8>>()
  loop { blocks.push(List.filled(1 << 20, u8(1))) }
}

fn open(pipe: Path?, direction: exec.Direction) -> net.Conn {
  path = pipe else fail not_coupled()
  :ok(stream) =
    Exec.open_stream(path, direction) else fail error.other("can't open {path.display()}")
  stream
}

fn not_coupled() -> error.Error { error.other("a toy model is started by `monsoon run`") }
