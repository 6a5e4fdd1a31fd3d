// The water of a model that has a store, counted from the start of the season.
import ./readings { Reading, Stores, total }
import ./times { Seconds }

// - `opening` is what its stores held at the start, and `held` is what they hold now.
// - `balanced_at` is the end of its latest step that left nothing unexplained, or else 0.
pub data Budget {
  opening: i128,
  received: i128,
  gained: i128,
  sent: i128,
  lost: i128,
  held: i128,
  balanced_at: Seconds,
}

pub fn Budget.new(stores: Stores) -> Budget {
  claim result.opening == stores.values().sum() and result.held == result.opening
  claim result.received == 0 and result.gained == 0 and result.sent == 0 and result.lost == 0
  claim result.balanced_at == 0

  var opening: i128 = 0
  for _, amount in stores { opening += amount }
  Budget { opening, received: 0, gained: 0, sent: 0, lost: 0, held: opening, balanced_at: 0 }
}

// A leak is negative.
pub fn Budget.unexplained(self) -> i128 {
  @held - @opening - (@received + @gained) + (@sent + @lost)
}

// What came in and what went out or is still held differ by no more than `tolerance`.
pub spec fn Budget.is_within(self, tolerance: Int) -> Bool {
  came_in = @opening + @received + @gained
  came_in - tolerance <= @sent + @lost + @held <= came_in + tolerance
}

// `after` has counted one more step than `before`.
pub spec fn is_counted(
  before: Budget,
  after: Budget,
  received: Int,
  outputs: [Reading],
  end: Int,
) -> Bool {
  after.opening == before.opening
    and after.received == before.received + received
    and after.gained == before.gained + total(outputs, :gain)
    and after.sent == before.sent + total(outputs, :water)
    and after.lost == before.lost + total(outputs, :loss)
    and after.held == total(outputs, :store)
    and after.balanced_at == if after.is_within(0) { end } else { before.balanced_at }
}

// Counts a step in which the model was given `received` and reported `outputs`.
pub fn Budget.add_step(edit self, received: i128, outputs: [Reading], end: Seconds) {
  claim is_counted(old self, self, received, outputs, end)

  @received += received
  @held = 0
  for output in outputs {
    match output.value {
      :water(amount) => @sent += amount
      :gain(amount) => @gained += amount
      :loss(amount) => @lost += amount
      :store(amount) => @held += amount
      :level(_) => {}
    }
  }

  if @unexplained() == 0 { @balanced_at = end }
}
