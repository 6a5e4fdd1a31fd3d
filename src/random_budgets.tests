// Generated seasons whose models leak, checked against the models' own count of their leaks, and
// against a sum of the results.
import io
import json { Json }
import system { FakeDisk, FakeLog }
import ./coupler
import ./helpers { state_file }
import ./models { Models }
import ./protocol { Request, Values }
import ./random_helpers { ExchangeSketch, ModelSketch, OutputSketch, SeasonSketch }
import ./run_folder { RunFolder }
import ./season { Season }
import ./times { Seconds }

with Fs, Disk, FileInfo, FileControl = FakeDisk.new(), Log = FakeLog.new()

type Step = Int where 3 <= it <= 12
type Tolerance = Int where 0 <= it <= 3
data Lake { step: Step, tolerance: Tolerance }

// Each step that's taken, in any attempt, makes the next of these amounts from nowhere.
type Slip = Int where -2 <= it <= 2
type Slips = List<Slip> where it.size <= 60

// Each model sends water to the next, and the last to the first. It also tells it what's in `deep`.
fn describe(lakes: [Lake], retries: Size) -> Season {
  kinds = [
    ("deep", "store"),
    ("ice", "store"),
    ("melt", "gain"),
    ("mist", "loss"),
    ("flow", "water"),
  ]
  outputs = kinds.map(((name, kind)) => OutputSketch { name, kind, max: 9_000_000_000_000_000_000 })
  var models = List<ModelSketch>(), exchanges = List<ExchangeSketch>()
  for place, Lake { step, tolerance } in lakes {
    models.push(ModelSketch { name: "m{place}", step: "{step}s", tolerance, outputs })
    for field in ["flow", "deep"] {
      exchanges.push(ExchangeSketch { from: "m{place}", field, to: "m{(place + 1) % 3}" })
    }
  }

  SeasonSketch {
    length: "60s",
    window: "12s",
    checkpoint_every: "24s",
    retries,
    models,
    exchanges,
  }.parse()
}

// `slipped` is the total of its slips, and `clean_at` is when that was last 0.
data State is Json { opening: i128, deep: Int, ice: Int, slipped: Int = 0, clean_at: Seconds = 0 }

// `excesses` has the model and its state, for each step that went beyond a tolerance.
type Leakers {
  lakes: [Lake; 3],
  slips: List<Slip>,
  states: List<State> = [],
  replies: [Text; 3] = ["", "", ""],
  attempts: Size = 0,
  steps: Size = 0,
  excesses: List<(Size, State)> = [],
}

Leakers is Models {
  // The opening stores depend on the attempt, so that an abandoned one's would show.
  fn launch(edit self, attempt: Size) -> Models.launch {
    (deep, ice) = (6_000_000_000_000_000_000 + attempt, 5_000_000_000_000_000_001)
    @states = List.filled(3, State { opening: i128(deep) + ice, deep, ice })
    @attempts += 1
    :launched
  }

  fn send(edit self, model: Size, line: Str) -> Models.send {
    // Each excess ends its attempt at once, and nothing else does.
    expect @attempts == @excesses.size + 1
    (tag, request) = protocol.parse_request(line) else panic("the coupler sent {line}")
    values = @obey(model, request) catch _ { panic("a model's disk failed") }
    @replies[model] = protocol.reply_line(tag, :ok(values))
    :sent
  }

  fn receive(edit self, model: Size) -> Models.receive { :line(@replies[model]) }
  fn dismiss(edit self, _patience: Duration) -> Models.dismiss { :dismissed }
  fn stop(edit self) -> Models.stop { :stopped }
}

fn Leakers.obey(edit self, model: Size, request: Request) -> Values {
  edit state = @states[model]
  var values = Values()
  match request {
    :start => {}
    :save(_, folder) => io.save(state_file(folder), json.encode(state))
    :restore(_, folder) => state = json.decode<State>(io.read(state_file(folder)))
    :step(start, length, inputs) => {
      (melt, mist, flow) = (@steps % 7, @steps * 5 % 11, @steps * 37 % 100)
      values = Map.of_pairs([("melt", "{melt}"), ("mist", "{mist}"), ("flow", "{flow}")])
      slip = @slips.get(@steps) else 0
      @steps += 1
      state.deep += (inputs["flow"].to_int() else never) - flow + slip
      state.ice += melt - mist
      state.slipped += slip
      if state.slipped == 0 { state.clean_at = start + length }
      if state.slipped.abs() > @lakes[model].tolerance { @excesses.push((model, state)) }
    }
  }

  values["deep"] = "{state.deep}"
  values["ice"] = "{state.ice}"
  values
}

// The summary's line for a model, from a sum of the results. No step there is beyond its tolerance.
fn budget_line(model: Str, opening: i128, tolerance: Tolerance) -> Text {
  var latest = Map<Text, i128>(), totals = Map<Text, i128>(), unexplained: i128 = 0
  for row in io.read_text("run/results.csv").lines() {
    (_, some(rest)) = row.cut_text(",{model},") else continue
    (field, some(digits)) = rest.cut_last(',') else never
    latest[field] = i128.parse(digits)
    totals.get_or_insert(field, 0) += latest[field]
    if field == "out,flow" {  // That's a step's last row.
      came = opening + totals["in,flow"] + totals["out,melt"]
      unexplained =
        latest["out,deep"] + latest["out,ice"] + totals["out,flow"] + totals["out,mist"] - came
      expect unexplained.abs() <= tolerance
    }
  }

  figures = [
    "{opening} at the start",
    "{totals["in,flow"]} received",
    "{totals["out,melt"]} gained",
    "{totals["out,flow"]} sent",
    "{totals["out,mist"]} lost",
    "{latest["out,deep"] + latest["out,ice"]} at the end",
    "{unexplained} unexplained",
  ]
  "{model} budget: {figures.join(", ")}"
}

// With no retries, each excess ends a run, and the next run goes on.
fn check_season(lakes: [Lake; 3], slips: [Slip], has_retries: Bool) {
  plan = describe(lakes, if has_retries { slips.size } else { 0 })
  var models = Leakers { lakes, slips }
  top = RunFolder.open("run")
  while (with Models = edit models { coupler.run(top, plan) }) is :gave_up(report) {
    (_, state) = models.excesses.last() else panic("it gave up for no reason")
    expect not has_retries
    expect report.contains("Its budget last balanced at {times.show(state.clean_at)}.\n")
  }

  for index, (model, state) in models.excesses {
    line = io.read_text("run/troubles.log").lines()[index]
    expect line.starts_with("attempt {index + 1} failed: m{model}, in the step")
    expect line.ends_with("off by {state.slipped}, and its tolerance is {lakes[model].tolerance}")
  }

  :finished(summary) = (with Models = edit models { coupler.run(top, plan) }) else never
  for place, state in models.states {
    expect summary.lines()[4 + place]
      == budget_line("m{place}", state.opening, lakes[place].tolerance)
  }
}

test "just the steps beyond a tolerance fail, and the budgets are what the results add up to" (
  lakes: [Lake; 3],
  slips: Slips,
  has_retries: Bool,
) {
  check_season(lakes, slips, has_retries)
}

test "a slow leak is caught wherever it begins, however many checkpoints it spans" {
  // Each model takes every third step, so these are all one model's.
  slow = List.filled_by(12, index => Slip(if index % 3 == 0 { -1 } else { 0 }))
  slips = List.filled(each(0..6), Slip(0)) + slow
  check_season([Lake { step: 12, tolerance: each(0..=3) }; 3], slips, each(true, false))
}
