// Runs a toy model as a program of its own, on the pipes that the coupler names.
import error
import exec
import net
import settings
import streams
import system
import ./physics { Part }
import ./protocol
import ./toy { Toy }

pub fn serve(part: Part) {
  requests = open(settings.path("MONSOON_REQUESTS"), :reads)
  replies = open(settings.path("MONSOON_REPLIES"), :writes)
  folder = settings.path("MONSOON_FOLDER") else fail not_coupled()
  var model = Toy.new(part, folder), lines = streams.LineReader.new(system.no_limit)
  while requests.next_line(edit lines) {
    (tag, request) = protocol.parse_request(lines.line().utf8_lossy())
      else fail error.other("that isn't a request")
    replies.add(protocol.reply_line(tag, model.answer(request)))
  }
}

fn open(pipe: Path?, direction: exec.Direction) -> net.Conn {
  path = pipe else fail not_coupled()
  :ok(stream) =
    Exec.open_stream(path, direction) else fail error.other("can't open {path.display()}")
  stream
}

fn not_coupled() -> error.Error { error.other("a toy model is started by `monsoon run`") }
