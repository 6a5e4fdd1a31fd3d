// The lines that go through the pipes. PROTOCOL.md describes them for the author of a model.
import ./times { Length, Seconds }

// Says which request a reply is for.
pub data Tag { attempt: Size, serial: Size }

pub Tag is Shown {
  fn text(self) -> Text { "{@attempt}.{@serial}" }
}

// Values by name, as they're written.
pub type Values = Map<Text, Text>

pub type Request =
  | start
  | restore(time: Seconds, folder: Text)
  | step(time: Seconds, length: Length, inputs: Values)
  | save(time: Seconds, folder: Text)

pub type Reply = ok(Values) | error(reason: Text)

pub fn request_line(tag: Tag, request: Request) -> Text {
  match request {
    :start => "{tag} start\n"
    :restore(time, folder) => "{tag} restore {time} {folder}\n"
    :step(time, length, inputs) => "{tag} step {time} {length}{values_text(inputs)}\n"
    :save(time, folder) => "{tag} save {time} {folder}\n"
  }
}

pub fn reply_line(tag: Tag, reply: Reply) -> Text {
  match reply {
    :ok(values) => "{tag} ok{values_text(values)}\n"
    :error(reason) => "{tag} error {reason}\n"
  }
}

// Each value has a space in front of it.
pub fn values_text(values: Values) -> Text {
  var text = ""
  for name, value in values { text.add(" {name}={value}") }
  text
}

pub fn parse_request(line: Str) -> (Tag, Request)? {
  words = line.words().list()
  request: Request = match words {
    [_, "start"] => :start
    [_, "restore", time, folder] => :restore(try parse_size(time), folder)
    [_, "save", time, folder] => :save(try parse_size(time), folder)
    [_, "step", time, length, ..] =>
      :step(try parse_size(time), try Length.of(try length.to_int()), try parse_values(words[4..]))
    else => return none
  }

  (try tag_of(line), request)
}

pub type Heard = reply(Reply) | stale | garbled

// Decides what a line from a model is, while the coupler waits for the reply to `awaited`.
pub fn hear(line: Str, awaited: Tag) -> Heard {
  // Only the answer to this very request counts, and another attempt's line does no harm.
  claim if result is :reply(_) { tag_of(line) == awaited }
  claim (result is :stale) == (tag_of(line) is some(tag) and tag.attempt != awaited.attempt)

  tag = tag_of(line) else return :garbled
  if tag.attempt != awaited.attempt { return :stale }
  if tag.serial != awaited.serial { return :garbled }
  :reply(parse_reply(line) else return :garbled)
}

fn parse_reply(line: Str) -> Reply? {
  words = line.words().list()
  match words {
    [_, "ok", ..] => :ok(try parse_values(words[2..]))
    [_, "error", ..] => :error(words[2..].join(" "))
    else => none
  }
}

fn tag_of(line: Str) -> Tag? {
  (attempt, serial) = (try line.words().first()).cut('.')
  Tag { attempt: try parse_size(attempt), serial: try parse_size(try serial) }
}

fn parse_size(digits: Str) -> Size? { Size.of(try digits.parse_digits(10)) }

fn parse_values(words: [Str]) -> Values? {
  var values = Values()
  for word in words {
    (name, value) = word.cut('=')
    if values.has(name) { return none }
    values[name] = try value
  }

  values
}
