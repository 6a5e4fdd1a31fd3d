// The water of a model that has a store, counted from the start of the season.
import ./readings { Reading, Stores }
import ./times { Seconds }

// - `opening` is what its stores held at the start, and `held` is what they hold now.
// - `balanced_at` is the end of its latest step that left nothing unexplained, or else 0.
pub data Budget {
  opening: i128,
  received: i128,
  gained: i128,
  sent: i128,
  lost: i128,
  held: i128,
  balanced_at: Seconds,
}

pub fn Budget.new(stores: Stores) -> Budget {
  var opening: i128 = 0
  for _, amount in stores { opening += amount }
  Budget { opening, received: 0, gained: 0, sent: 0, lost: 0, held: opening, balanced_at: 0 }
}

// A leak is negative.
pub fn Budget.unexplained(self) -> i128 {
  @held - @opening - (@received + @gained) + (@sent + @lost)
}

// Counts a step in which the model was given `received` and reported `outputs`.
pub fn Budget.add_step(edit self, received: i128, outputs: [Reading], end: Seconds) {
  @received += received
  @held = 0
  for output in outputs {
    match output.value {
      :water(amount) => @sent += amount
      :gain(amount) => @gained += amount
      :loss(amount) => @lost += amount
      :store(amount) => @held += amount
      :level(_) => {}
    }
  }

  if @unexplained() == 0 { @balanced_at = end }
}
