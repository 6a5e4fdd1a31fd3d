// The times, sizes and numbers in a season's description, and how each is written.
import json
import settings
import time
import ./shares { Weight }
import ./times { Length }

// A stretch of simulated time.
pub data Span { seconds: Length }

pub Span is Shown, FromText {
  misfit = "must be a time of whole seconds, such as 25m, 3h or 1d"
  fn text(self) -> Text { times.show(@seconds) }
  fn read(text: Str) -> Span? { Span { seconds: try Length.of(try times.parse(text)) } }
}

// How long a model may take over one answer, in real time.
pub data Timeout { duration: Duration }

pub Timeout is Shown, FromText {
  misfit = "must be a time, such as 500ms or 10m"
  fn text(self) -> Text { "{@duration}" }

  fn read(text: Str) -> Timeout? {
    duration = try time.parse_duration(text)
    if duration > 0s { Timeout { duration } } else { none }
  }
}

pub data Memory { bytes: Int }

pub Memory is Shown, FromText {
  misfit = "must be a size, such as 256M or 8G"

  fn text(self) -> Text {
    if @bytes % (1 << 20) == 0 { "{@bytes >> 20}M" } else { "{@bytes}" }
  }

  fn read(text: Str) -> Memory? {
    bytes = try settings.SizeBase.binary.parse_size(text)
    if bytes > 0 { Memory { bytes } } else { none }
  }
}

// One end of a range. A large store needs it as it's written, since the nearest float can be
// hundreds of units away.
pub data Bound { written: json.Number, nearest: F64 }

pub Bound is StandIn {
  rejection = "must be a number"
  fn stand_in(self) -> json.RawJson { json.encode_raw(@written) }

  fn from_stand_in(take raw: json.RawJson) -> Bound? {
    written = try json.Number.of(raw.json())
    nearest = try written.float()
    Bound { written, nearest }
  }
}

pub Bound is Shown {
  fn text(self) -> Text {
    if @written.int() is some(whole) { "{whole}" } else { "{@nearest}" }
  }
}

// How far from zero a model's unexplained water may be.
pub data Tolerance { units: i128 }

pub Tolerance is StandIn {
  rejection = "must be a whole number"
  fn stand_in(self) -> json.RawJson { json.RawJson.read_json("{@units}") else never }

  fn from_stand_in(take raw: json.RawJson) -> Tolerance? {
    number = try json.Number.of(raw.json())
    units =
      json.try_decode<i128>(number.source) else try json.try_decode<Whole>(number.source)?.units
    Tolerance { units }
  }
}

// How much of an output's water a receiver gets, against the output's other receivers.
pub data Share { weight: Weight }

pub Share is StandIn {
  rejection = "must be a whole number from 1 to 1000000"
  fn stand_in(self) -> json.RawJson { json.encode_raw(@weight) }

  fn from_stand_in(take raw: json.RawJson) -> Share? {
    number = try json.Number.of(raw.json())
    whole = try json.try_decode<Whole>(number.source)
    Share { weight: try Weight.of(whole.units) }
  }
}

// This reads a whole number that's written like a range's, such as 1e6.
type Whole = Decimal(0)
