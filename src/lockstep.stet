// One attempt: the running models, and the clock that they share.
import ./budget { Budget, is_counted }
import ./division { Division }
import ./models
import ./protocol { Request, Tag, Values }
import ./readings { Levels, Reading, Rejection, Snapshot, Stores }
import ./results { Step }
import ./routing { Wiring }
import ./season { Exchange, Kind, Model, Season }
import ./times { Length, Seconds }
import ./trouble { Cause, Task, Trouble }
import ./world { World, is_drawn }

// After a failure its models disagree about the time, so drop it.
pub type Attempt {
  pub readonly plan: Season,
  pub readonly number: Size,
  pub readonly world: World,
  pub readonly requests_sent: Size = 0,
  wirings: List<Wiring>,
}
  claim @world.fits(@plan) and routing.are_for(@plan, @wirings)

// Sets the launched models to the start of the season.
pub fn Attempt.start(plan: Season, number: Size) -> Attempt {
  proved require plan.is_consistent()
  claim if succeeds {
    identical(result.plan, plan)
      and result.world.time == 0
      and result.world.is_between_windows(plan)
  }

  wirings = routing.wire_all(plan)
  var attempt = Attempt { plan, number, world: World.new(plan, wirings), wirings }
  tags = attempt.ask_all(:start, _ => :start)
  for index, model in plan.models {
    snapshot = attempt.await_snapshot(index, tags[index], :start)
    attempt.world.start_model(model, snapshot)
  }

  attempt
}

// Sets the launched models to the checkpoint that `world` and `folder` are from.
pub fn Attempt.restore(plan: Season, number: Size, world: World, folder: Str) -> Attempt {
  proved require world.fits(plan)
  claim if succeeds {
    identical(result.plan, plan) and identical(result.world, world)
  }

  // It succeeds only once every model has come back from its own folder with the world's values.
  claim if succeeds {
    every index, model in plan.models {
      has_confirmed(index, :restore(world.time, folder_of(folder, model)))
    }
  }

  var attempt = Attempt { plan, number, world, wirings: routing.wire_all(plan) }
  tags = attempt.ask_all(:restore, model => :restore(world.time, folder_of(folder, model)))
  for index in 0..plan.models.size { attempt.confirm(index, tags[index], :restore) }
  attempt
}

// Has each model save itself below `folder`.
pub fn Attempt.save(edit self, folder: Str) {
  claim identical(@plan, old @plan) and identical(@world, old @world)

  // It succeeds only once every model has said that it has saved there, with the world's values.
  claim if succeeds {
    every index, model in @plan.models {
      has_confirmed(index, :save(@world.time, folder_of(folder, model)))
    }
  }

  time = @world.time
  tags = @ask_all(:save, model => :save(time, folder_of(folder, model)))
  for index in 0..@plan.models.size { @confirm(index, tags[index], :save) }
}

fn folder_of(models_folder: Str, model: Model) -> Text { "{models_folder}/{model.name}" }

spec fn was_asked(index: Size, tag: Tag, request: Request) -> Bool {
  any models.send(asked, given, sent, _) returned _ {
    asked == index and given == tag and identical(sent, request)
  }
}

// The model was sent this request, and its reply to that was confirmed.
spec fn has_confirmed(index: Size, request: Request) -> Bool {
  any Attempt.confirm(_, confirmed, tag, _) returned _ {
    confirmed == index and was_asked(index, tag, request)
  }
}

// Takes each model in turn to the end of the window. `steps` has a length for each model, and
// `record` gets the rows for the results.
pub fn Attempt.run_window<E>(edit self, steps: [Length], record: fn(Str) fails E) {
  require steps.size == @plan.models.size

  proved require @world.is_between_windows(@plan)
  claim identical(@plan, old @plan)
  claim if succeeds {
    @world.time == old @world.time + @plan.window.seconds and @world.is_between_windows(@plan)
  }

  // Each step is one of those that `steps` divides its model's window into.
  claim before models.send(index, _, request, _) {
    request is :step(time, length, _)
      and steps.get(index) is some(full)
      and (old @plan).models.get(index) is some(model)
      and last Division.new(old @plan.window.seconds, model, full) returned divided
      and divided.has(time - old @world.time, length)
      and model.min_step.seconds <= length <= max(full, model.step.seconds)
  }

  // Each model's steps follow one another, and cover the window exactly.
  claim before Attempt.step(_, index, time, _, _) {
    (old @plan).models.get(index) is some(model) and time == old @world.time + stepped(model)
  }

  claim if succeeds {
    every model in @plan.models { stepped(model) == @plan.window.seconds }
  }

  claim if fails Trouble(trouble) {
    trouble.task is :step(_, _, _) and trouble.time >= old @world.time
  }

  // The books move by just what the window's steps reported and were given.
  claim if succeeds {
    every exchange in @plan.exchanges { @adds_up(old self, exchange) }
  }

  // So do the budgets, and each ends the window within its tolerance.
  claim if succeeds {
    every model in @plan.models {
      @budget_adds_up(old self, model) and is_within_tolerance(@world, model)
    }
  }

  // A model that's later in the list has been given all that was sent to it, and one that's earlier
  // has been given all that was sent before this window.
  claim if succeeds {
    every exchange in @plan.exchanges {
      @world.books(exchange).received
        == if routing.delay(@plan, exchange) == 0 {
          @world.books(exchange).sent
        } else {
          (old @world).books(exchange).sent
        }
    }
  }

  claim before models.send(_, tag, _, _) { (old self).is_next_tag(tag) }
  claim if succeeds { @has_counted(old self) }

  end = @world.time + @plan.window.seconds
  opening_values = Map.of(@plan.models, model => (Text(model.name), @world.values_of(model)))
  for index in 0..@plan.models.size {
    invariant identical(@plan, old @plan) and @world.time == old @world.time
    invariant @has_counted(old self)
    invariant every exchange in @plan.exchanges { @adds_up(old self, exchange) }
    invariant every exchange in @plan.exchanges { @is_on_time(old self, exchange, index, false) }
    invariant every at, model in @plan.models {
      stepped(model) == if at < index { @plan.window.seconds } else { 0 }
    }

    invariant every model in @plan.models { @budget_adds_up(old self, model) }
    invariant every at, model in @plan.models { at >= index or is_within_tolerance(@world, model) }

    division = Division.new(@plan.window.seconds, @plan.models[index], steps[index])
    var time = @world.time
    for position in 0..division.count {
      invariant identical(@plan, old @plan) and @world.time == old @world.time
      invariant time == @world.time + division.start(position)
      invariant if position < division.count { time < end } else { time == end }
      invariant every at, model in @plan.models {
        stepped(model)
          == (if at < index { end } else if at == index { time } else { @world.time }) - @world.time
      }

      invariant @has_counted(old self)
      invariant every exchange in @plan.exchanges { @adds_up(old self, exchange) }
      invariant every exchange in @plan.exchanges {
        @is_on_time(old self, exchange, index, time == end)
      }

      invariant every model in @plan.models { @budget_adds_up(old self, model) }
      invariant every at, model in @plan.models {
        if at < index or (at == index and position > 0) { is_within_tolerance(@world, model) }
      }

      length = division.length(position)
      record(@step(index, time, length, opening_values).rows())
      time += length
    }
  }

  @world.time = end
}

// The total length of the steps that a model has been given.
spec fn stepped(model: Model) -> Int {
  Attempt.step.calls.sum(call => call.result?.length_for(model.name) else 0)
}

// Since `opening`, the exchange's books have moved by the water of the steps that were taken.
spec fn Attempt.adds_up(self, opening: Attempt, exchange: Exchange) -> Bool {
  was = opening.world.books(exchange)
  now = @world.books(exchange)
  reported = Attempt.step.calls.sum(call => call.result?.water_out(exchange) else 0)
  given = Attempt.step.calls.sum(call => call.result?.water_in(exchange) else 0)
  if @plan.carries_water(exchange) {
    @world.has_shared(opening.world, @plan, exchange, reported)
      and now.received == was.received + given
  }
}

// Since `opening`, the model's budget has moved by the flows of the steps that it has taken.
spec fn Attempt.budget_adds_up(self, opening: Attempt, model: Model) -> Bool {
  if model.has_store() and opening.world.budgets.get(model.name) is some(was) {
    @world.budgets.get(model.name) is some(now)
      and now.opening == was.opening
      and now.received == was.received + total_received(opening.plan, model)
      and now.gained == was.gained + total_reported(model, :gain)
      and now.sent == was.sent + total_reported(model, :water)
      and now.lost == was.lost + total_reported(model, :loss)
  }
}

spec fn total_received(plan: Season, model: Model) -> Int {
  Attempt.step.calls.sum(call => call.result?.received_by(model.name, plan) else 0)
}

spec fn total_reported(model: Model, kind: Kind) -> Int {
  Attempt.step.calls.sum(call => call.result?.reported_by(model.name, kind) else 0)
}

// Where an exchange's water should be, in the window that began with `opening`. `turn` is the model
// that's stepping, and `has_ended` says that it has reached the end of the window.
spec fn Attempt.is_on_time(
  self,
  opening: Attempt,
  exchange: Exchange,
  turn: Int,
  has_ended: Bool,
) -> Bool {
  was = opening.world.books(exchange)
  now = @world.books(exchange)
  end = @world.time + @plan.window.seconds
  is_delivered = any at, model in @plan.models {
    model.name == exchange.to and (at < turn or (at == turn and has_ended))
  }

  if not @plan.carries_water(exchange) { return now == was and now.due == 0 }
  if routing.delay(@plan, exchange) == 0 {
    now.due <= if is_delivered { 0 } else { end }
  } else if is_delivered {
    now.received == was.sent and now.due <= end + @plan.window.seconds
  } else {
    now.sent == was.sent and now.due <= end
  }
}

fn Attempt.step(
  edit self,
  index: Size,
  time: Seconds,
  length: Length,
  opening_values: Map<Text, Values>,
) -> Step {
  spec own = (old @plan).models[index]

  // Nothing is passed on or recorded unless it's from the reply to this request, and has been
  // checked against this model's ranges for this step.
  claim before World.accept_outputs(_, _, _, _, outputs) {
    is_checked_reply(index, own, length, outputs)
  }

  claim if succeeds { is_checked_reply(index, own, length, result.outputs) }

  // Nor is anything passed on or recorded if it leaves the model beyond its tolerance.
  claim before World.accept_outputs(world, _, _, _, _) { is_within_tolerance(world, own) }
  claim if succeeds { is_within_tolerance(@world, own) }

  // Its budget counts just what's recorded of the step, and no other budget changes.
  claim if succeeds and own.has_store() {
    (old @world).budgets.get(own.name) is some(was)
      and @world.budgets.get(own.name) is some(now)
      and is_counted(was, now, result.received_by(own.name, @plan), result.outputs, time + length)
  }

  claim every other: Text {
    other == own.name or @world.budgets.get(other) == (old @world).budgets.get(other)
  }

  // The model is asked once, with the inputs that are recorded.
  claim models.send.calls.size <= 1
  claim before models.send(asked, _, request, _) {
    asked == index and request is :step(from, seconds, _) and from == time and seconds == length
  }

  claim if succeeds {
    any models.send(asked, _, request, _) returned _ {
      asked == index and identical(request, :step(time, length, result.inputs))
    }
  }

  claim if succeeds {
    result.start == time and result.length == length and result.model == own.name
  }

  claim if fails Trouble(trouble) {
    trouble.model == own.name and trouble.time == time and trouble.task is :step(_, _, _)
  }

  // Its inputs are what its channels let go, its outputs go into theirs, and no other water moves.
  claim identical(@plan, old @plan) and @world.time == old @world.time
  claim if succeeds {
    every exchange in @plan.exchanges { is_booked(@plan, exchange, result, old @world, @world) }
  }

  claim if succeeds {
    every exchange in @plan.exchanges {
      if @plan.carries_water(exchange) {
        @world.has_shared(old @world, @plan, exchange, result.water_out(exchange))
          and @world.books(exchange).received
            == (old @world).books(exchange).received + result.water_in(exchange)
      }
    }
  }

  claim before models.send(_, tag, _, _) { (old self).is_next_tag(tag) }
  claim if succeeds { @has_counted(old self) }

  tag = @next_tag()
  wired = @wirings[index]
  model = wired.model
  (inputs, received) = @world.draw_inputs(wired, time + length, opening_values)
  task = Task.step(length, inputs, @world.values_of(model))
  outputs = @blaming(model, time, task, () => {
    models.send(index, tag, :step(time, length, inputs), model.timeout)
    readings.check(model.outputs, models.await_reply(index, tag, model.timeout), length)
  })

  if model.has_store() {
    @world.budgets[model.name].add_step(received, outputs, time + length)
    @blaming(model, time, task, () => check_budget(model, @world.budgets[model.name]))
  }

  @world.accept_outputs(wired, time, length, outputs)
  Step { model: model.name, start: time, length, inputs, outputs }
}

spec fn is_within_tolerance(world: World, model: Model) -> Bool {
  if model.has_store() {
    world.budgets.get(model.name) is some(budget)
      and budget.is_within(model.tolerance?.units else 0)
  }
}

fn check_budget(model: Model, budget: Budget) {
  claim succeeds == budget.is_within(model.tolerance?.units else 0)

  tolerance = model.tolerance?.units else 0
  if budget.unexplained().abs() > tolerance {
    fail Cause.unbalanced(budget.unexplained(), tolerance, budget.balanced_at)
  }
}

// What one step does to one exchange.
spec fn is_booked(
  plan: Season,
  exchange: Exchange,
  step: Step,
  before: World,
  after: World,
) -> Bool {
  end = step.start + step.length
  if plan.carries_water(exchange) and exchange.to == step.model {
    is_drawn(before.books(exchange), after.books(exchange), end, step.inputs.get(exchange.field))
  } else if plan.carries_water(exchange) and exchange.from == step.model {
    after.is_filled(before, plan, exchange, step.water_out(exchange), end)
  } else {
    after.books(exchange) == before.books(exchange)
  }
}

// `outputs` are the checked values from this model's reply to the latest request.
spec fn is_checked_reply(index: Size, model: Model, length: Length, outputs: [Reading]) -> Bool {
  last models.send(index, tag, _, _) returned _
    and last models.await_reply(index, tag, _) returned reply
    and readings.are_checked(model.outputs, reply, length, outputs)
}

// Sends every model its request before any reply is awaited, so that they work at the same time.
fn Attempt.ask_all(edit self, task: Task, request: fn(Model) -> Request) -> List<Tag> {
  claim identical(@plan, old @plan) and identical(@world, old @world)
  claim if succeeds {
    result.size == @plan.models.size
      and every index, model in @plan.models { was_asked(index, result[index], request(model)) }
  }

  claim before models.send(_, tag, _, _) { (old self).is_next_tag(tag) }
  claim if succeeds { @has_counted(old self) }

  var tags = List<Tag>()
  for index in 0..@plan.models.size {
    invariant @has_counted(old self) and tags.size == index

    // Each tag so far is the one that its model was asked with.
    invariant every at in 0..index { was_asked(at, tags[at], request(@plan.models[at])) }

    tags.push(@next_tag())
    model = @plan.models[index]
    @blaming(
      model,
      @world.time,
      task,
      () => models.send(index, tags[index], request(model), model.timeout),
    )
  }

  tags
}

// Waits for a model to show that it has the state that the coupler knows it by.
fn Attempt.confirm(self, index: Size, tag: Tag, task: Task) {
  // Its reply has each of its levels and stores, in range and equal to the world's.
  spec own = @plan.models[index]
  claim if succeeds {
    last models.await_reply(index, tag, _) returned reply
      and readings.gives_levels(own.outputs, reply, @world.levels.get(own.name) else Levels())
      and readings.gives_stores(own.outputs, reply, @world.stores.get(own.name) else Stores())
  }

  model = @plan.models[index]
  Snapshot { levels, stores } = @await_snapshot(index, tag, task)
  @blaming(model, @world.time, task, () => {
    check_unchanged(model, levels, @world.levels, (name, was, now) => :changed(name, was, now))
    check_unchanged(
      model,
      stores,
      @world.stores,
      (name, was, now) => :store_changed(name, was, now),
    )
  })
}

// Fails with the `change` of the first value that isn't what `known` has for this model.
fn check_unchanged<T: Equal + Copy>(
  model: Model,
  reported: Map<Text, T>,
  known: Map<Text, Map<Text, T>>,
  change: fn(Str, T, T) -> Cause,
) {
  claim if succeeds {
    every name, now in reported { known.get(model.name) is some(own) and own.get(name) == now }
  }

  for name, now in reported {
    was = known[model.name][name]
    if now != was { fail change(name, was, now) }
  }
}

fn Attempt.await_snapshot(self, index: Size, tag: Tag, task: Task) -> Snapshot {
  claim if succeeds {
    last models.await_reply(index, tag, _) returned reply
      and readings.gives_levels(@plan.models[index].outputs, reply, result.levels)
      and readings.gives_stores(@plan.models[index].outputs, reply, result.stores)
  }

  model = @plan.models[index]
  @blaming(model, @world.time, task, () => {
    readings.check_snapshot(model.outputs, models.await_reply(index, tag, model.timeout))
  })
}

// The tag comes next, after the requests that have been sent since the Attempt was `self`.
pub spec fn Attempt.is_next_tag(self, tag: Tag) -> Bool {
  tag.attempt == @number and tag.serial == @requests_sent + models.send.calls.size + 1
}

// It has counted each request that has been sent since it was `opening`.
pub spec fn Attempt.has_counted(self, opening: Attempt) -> Bool {
  @number == opening.number and @requests_sent == opening.requests_sent + models.send.calls.size
}

fn Attempt.next_tag(edit self) -> Tag {
  @requests_sent += 1
  Tag { attempt: @number, serial: @requests_sent }
}

// Runs `work`, and turns what the model does wrong in it into Trouble.
fn Attempt.blaming<T: Owned, E>(
  self,
  model: Model,
  time: Seconds,
  task: Task,
  work: fn() -> T fails Cause | Rejection | E,
) -> T {
  work() catch failure {
    cause: Cause = match failure {
      Cause(given) => given
      Rejection(rejection) => :rejected(rejection)
      else => fail failure
    }

    fail @trouble(model, time, task, cause)
  }
}

fn Attempt.trouble(self, model: Model, time: Seconds, task: Task, cause: Cause) -> Trouble {
  Trouble { attempt: @number, model: model.name, time, task, cause }
}
