// How a model's window is divided into steps.
import ./season { Model }
import ./times { Length }

// There are `count` steps. The first `long_count` are `long`, and the rest are `short`.
pub data Division { count: Size, long_count: Size, long: Length, short: Length }

// `step` is the retry policy's for this model.
pub fn Division.new(window: Length, model: Model, step: Length) -> Division {
  proved require model.can_divide(window)
  spec min_step = model.min_step.seconds

  // The steps cover the window exactly, and are within the model's limits.
  claim result.long_count < result.count and result.start(result.count) == window
  claim min_step <= result.short <= result.long <= max(step, model.step.seconds)

  // They're `step` long until the last, unless that would be too short. Then they're even.
  claim result.count == min(window.ceil_div(step), window / min_step)
  claim if (window - 1) % step + 1 >= min_step {
    result.long == step and result.long_count == result.count - 1
  } else {
    result.long <= result.short + 1
  }

  needed = window.ceil_div(step)
  last = window - (needed - 1) * step
  if last >= model.min_step.seconds {
    return Division { count: needed, long_count: needed - 1, long: step, short: last }
  }

  count = min(needed, window / model.min_step.seconds)
  Division {
    count,
    long_count: window % count,
    long: window.ceil_div(count),
    short: window / count,
  }
}

pub fn Division.length(self, position: Size) -> Length {
  claim result == @start(position + 1) - @start(position)

  // Only the last step reaches the end of the window.
  claim if position + 1 < @count { @start(position) + result < @start(@count) }

  if position < @long_count { @long } else { @short }
}

// How far into the window a step starts.
pub spec fn Division.start(self, position: Int) -> Int {
  min(position, @long_count) * @long + max(position - @long_count, 0) * @short
}

pub spec fn Division.has(self, start: Int, length: Int) -> Bool {
  any position in 0..@count { start == @start(position) and length == @length(position) }
}
