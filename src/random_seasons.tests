// Generated seasons, with any exchanges, steps and faults, checked against what the models saw.
//
// Each model's whole state is a diary of its steps, which it saves and restores. So its last diary
// is the season with no abandoned attempt in it, and it owes nothing to the coupler's own books.
import io
import json { Json }
import system { FakeDisk, FakeLog }
import ./coupler
import ./helpers { state_file }
import ./models { Models }
import ./protocol { Request, Tag, Values }
import ./random_helpers { ExchangeSketch, ModelSketch, OutputSketch, SeasonSketch }
import ./run_folder { RunFolder }
import ./season { Season }
import ./season_file
import ./shares { Weight }

with Fs, Disk, FileInfo, FileControl = FakeDisk.new(), Log = FakeLog.new()

const window = 12
const length = 5 * window
const retries = 2

type Step = Int where 1 <= it <= window
data Pace { step: Step, min_step: Step = 1 }
type Place = Int where 0 <= it <= 3
type Windows = Int where 1 <= it <= 3
data Link { from: Place, to: Place, is_water: Bool }
type Links = List<Link> where it.size <= 6

// An output of water that goes to each of the other models that has a share.
data Fork { from: Place, shares: [Weight?; 4] }
type Forks = List<Fork> where it.size <= 3

fn Fork.receivers(self) -> List<(Int, Weight)> {
  [2, 0, 3, 1].filter(place => place != @from).filter_map(place => (place, try @shares[place]))
}

// An attempt's mishap strikes the reply to one of its requests.
type Blunder = impossible | crash | refuse
data Mishap { request: u8, blunder: Blunder }
type Mishaps = List<Mishap> where it.size <= 6

// Model m0 is the first, and the link at position 0 carries the field f0. The first fork's is w0.
fn describe(paces: [Pace], links: [Link], checkpoint_every: Windows, forks: [Fork] = []) -> Season {
  var models = List<ModelSketch>(), exchanges = List<ExchangeSketch>()
  for place, Pace { step, min_step } in paces {
    name = "m{place}"
    var outputs = List<OutputSketch>()
    for index, link in links {
      if link.from != place { continue }
      kind = if link.is_water { "water" } else { "level" }
      outputs.push(OutputSketch { name: "f{index}", kind, max: 1_000_000_000 })
      exchanges.push(ExchangeSketch { from: name, field: "f{index}", to: "m{link.to}" })
    }

    for index, fork in forks {
      if fork.from != place { continue }
      outputs.push(OutputSketch { name: "w{index}", kind: "water", max: 1_000_000_000 })
      for (to, share) in fork.receivers() {
        exchanges.push(ExchangeSketch { from: name, field: "w{index}", to: "m{to}", share })
      }
    }

    models.push(ModelSketch { name, step: "{step}s", min_step: "{min_step}s", outputs })
  }

  sketch = SeasonSketch {
    length: "{length}s",
    window: "{window}s",
    checkpoint_every: "{checkpoint_every * window}s",
    retries,
    models,
    exchanges,
  }

  sketch.parse()
}

data Entry is Json { start: Int, end: Int, inputs: Values, outputs: Values }

type Diarists {
  links: List<Link>,
  forks: List<Fork>,
  mishaps: List<Mishap>,
  diaries: List<List<Entry>> = [],
  pipes: List<Deque<Text>> = List.filled(4, Deque<Text>()),
  attempt: Size = 0,
  requests: Size = 0,
  tags: Set<Tag> = Set(),
}

Diarists is Models {
  fn launch(edit self, attempt: Size) -> Models.launch {
    (@attempt, @requests, @diaries) = (attempt, 0, List.filled(4, List<Entry>()))
    :launched
  }

  fn send(edit self, model: Size, line: Str) -> Models.send {
    (tag, request) = protocol.parse_request(line) else panic("the coupler sent {line}")
    expect not @tags.has(tag)
    @tags.add(tag)
    values = @obey(model, request) catch e { panic("a model's disk failed") }
    mishap = @mishaps.get(@attempt - 1)
    blunder = if mishap is some(it) and it.request == @requests { it.blunder } else { none }
    @requests += 1
    match blunder {
      none => @pipes[model].push_back(protocol.reply_line(tag, :ok(values)))
      some(:impossible) => @pipes[model].push_back("{tag} ok f0=-1")
      some(:refuse) => @pipes[model].push_back("{tag} error no")
      some(:crash) => {}
    }

    :sent
  }

  fn receive(edit self, model: Size) -> Models.receive {
    if @pipes[model].pop_front() is some(line) { :line(line) } else { :exited(1) }
  }

  fn dismiss(edit self, _patience: Duration) -> Models.dismiss { :dismissed }
  fn stop(edit self) -> Models.stop { :stopped }
}

// Each output depends on the attempt, so that a value from an abandoned one would show.
fn Diarists.obey(edit self, model: Size, request: Request) -> Values {
  edit diary = @diaries[model]
  match request {
    :start => {}
    :save(_, folder) => io.save(state_file(folder), json.encode(diary))
    :restore(_, folder) => diary = json.decode<List<Entry>>(io.read(state_file(folder)))
    :step(start, seconds, inputs) => {
      expect start == (diary.last()?.end else 0)
      var outputs = Values()
      for index, link in @links {
        if link.from == model {
          outputs["f{index}"] = "{(@attempt * 131 + @requests * 37 + index) % 1000}"
        }
      }

      // Some forks carry only a drizzle.
      for index, fork in @forks {
        most = [1000, 2, 5][index]
        if fork.from == model {
          outputs["w{index}"] = "{(@attempt * 131 + @requests * 37) % most}"
        }
      }

      diary.push(Entry { start, end: start + seconds, inputs, outputs })
      return outputs
    }
  }

  var levels = Values()
  for index, link in @links {
    if link.from == model and not link.is_water {
      levels["f{index}"] = level_at(diary, "f{index}", length)
    }
  }

  levels
}

fn level_at(diary: [Entry], field: Str, time: Int) -> Text {
  entry = diary.last_where(each => each.end <= time) else return "7"
  entry.outputs[field]
}

fn amount(values: Values, field: Str) -> Int { values[field].to_int() else panic("not a number") }

// What had flowed by `time`, if each step's water flows evenly through it.
fn flowed_by(diary: [Entry], field: Str, time: Int) -> Int {
  diary.sum(entry => {
    part = (time - entry.start).clamp(0, entry.end - entry.start)
    amount(entry.outputs, field) * part / (entry.end - entry.start)
  })
}

fn check_link(link: Link, field: Str, diaries: [List<Entry>]) {
  delay = if link.to < link.from { window } else { 0 }
  var received = 0
  for entry in diaries[link.to] {
    if link.is_water {
      received += amount(entry.inputs, field)
      expect received == flowed_by(diaries[link.from], field, entry.end - delay)
    } else {
      opening = entry.start - entry.start % window
      expect entry.inputs[field] == level_at(diaries[link.from], field, opening)
    }
  }
}

// Each window's water is handed out in full, and each receiver stays within a unit of its share.
fn check_fork(fork: Fork, field: Str, diaries: [List<Entry>]) {
  whole = fork.receivers().sum(((_, share)) => share)
  for time in window..length by window {
    sent = flowed_by(diaries[fork.from], field, time)
    var handed_out = 0
    for (to, share) in fork.receivers() {
      arrival = if to < fork.from { time + window } else { time }
      steps = diaries[to].filter(entry => entry.end <= arrival)
      received = steps.sum(entry => amount(entry.inputs, field))
      expect (received * whole - sent * share).abs() < whole
      handed_out += received
    }

    expect handed_out == sent
  }
}

// The results that the diaries add up to.
fn rows_of(diaries: [List<Entry>]) -> Text {
  var rows = "start,end,model,direction,field,value\n"
  for opening in 0..length by window {
    for place, diary in diaries {
      for entry in diary.filter(each => opening <= each.start < opening + window) {
        prefix = "{entry.start},{entry.end},m{place}"
        for name, value in entry.inputs { rows.add("{prefix},in,{name},{value}\n") }
        for name, value in entry.outputs { rows.add("{prefix},out,{name},{value}\n") }
      }
    }
  }

  rows
}

fn check_season(
  paces: [Pace],
  links: [Link],
  checkpoint_every: Windows,
  mishaps: [Mishap],
  forks: [Fork] = [],
) {
  plan = describe(paces, links, checkpoint_every, forks)
  var models = Diarists { links, forks, mishaps }
  top = RunFolder.open("run")
  with Models = edit models {
    // A run gives up only once it has used its retries, so another will get further.
    var runs = 1
    while coupler.run(top, plan) is :gave_up(_) { runs += 1 }
    expect (runs - 1) * (retries + 1) <= mishaps.size
  }

  expect models.attempt <= mishaps.size + 1
  expect models.diaries.all(diary => diary.last()?.end == length)
  expect io.read_text("run/results.csv") == rows_of(models.diaries)
  for index, link in links { check_link(link, "f{index}", models.diaries) }
  for index, fork in forks { check_fork(fork, "w{index}", models.diaries) }
  for place, Pace { step, min_step } in paces {
    for entry in models.diaries[place] { expect min_step <= entry.end - entry.start <= step }
  }
}

test "in any season, the models get what was sent, and the results are what they saw" (
  steps: [Step; 4],
  links: Links,
  checkpoint_every: Windows,
  mishaps: Mishaps,
  forks: Forks,
) {
  paces = steps.map(step => Pace { step })
  sound_links = links.filter(link => link.from != link.to)
  sound_forks = forks.filter(fork => not fork.receivers().is_empty())
  check_season(paces, sound_links, checkpoint_every, mishaps, sound_forks)
}

test "water in both directions survives two failures, wherever they fall" {
  links = [(0, 1), (0, 1), (1, 0), (3, 1), (2, 3)].map(((from, to)) => Link {
    from,
    to,
    is_water: true,
  }) + [Link { from: 0, to: 2, is_water: false }, Link { from: 3, to: 2, is_water: false }]

  first = Mishap { request: u8(each(0..64)), blunder: :impossible }
  second = each(Mishap { request: 2, blunder: :refuse }, Mishap { request: 40, blunder: :crash })
  steps: [Step; 4] = [5, 7, 12, 4]
  check_season(steps.map(step => Pace { step }), links, 2, [first, second])
}

test "shared water follows its shares through two failures, wherever they fall" {
  forks = [
    Fork { from: 1, shares: [3, none, 1, 7] },
    Fork { from: 2, shares: [1, 1, none, 1] },
    Fork { from: 0, shares: [none, 1_000_000, none, 1] },
  ]
  first = Mishap { request: u8(each(0..64)), blunder: :impossible }
  steps: [Step; 4] = [5, 7, 1, 12]
  mishaps = [first, Mishap { request: 90, blunder: :crash }]
  check_season(steps.map(step => Pace { step }), [], 1, mishaps, forks)
}

test "every step is within its model's limits, or else the season is refused" {
  step: Step = each(1..=window)
  min_step: Step = each(1..=step)
  paces = [Pace { step: 5 }, Pace { step, min_step }, Pace { step: 7 }, Pace { step: window }]
  links = [Link { from: 0, to: 1, is_water: true }, Link { from: 1, to: 2, is_water: true }]
  counts = List.filled_by(window, index => index + 1)
  if counts.any(count => count * min_step <= window <= count * step) {
    crashes = List.filled(each(0..=retries), Mishap { request: 5, blunder: :crash })
    check_season(paces, links, 3, crashes)
  } else {
    expect describe(paces, links, 3) fails season_file.Invalid { .. }
  }
}
