// Carries water from one model to another whose steps are different.
//
// Amounts are whole numbers, so nothing is lost to rounding. What a sender makes in one step is
// taken to flow evenly through that step.
import json { Json }
import ./times { Seconds }

pub type Amount = Int where it >= 0

// The water from one of the sender's steps.
data Parcel { start: Seconds, end: Seconds, amount: Amount, left: Amount }
  where start < end, left <= amount

// Returns what the receiver has yet to get, at a time before the parcel's end.
fn Parcel.left_at(self, time: Seconds) -> Amount {
  require time < @end
  claim result <= @left and if time <= @start { result == @left }

  if time <= @start { return @left }

  // Rounding the whole part so far, and not each share, keeps the errors from adding up.
  flowed = @amount.mul_div(time - @start, @end - @start, :floor) else never
  min(@left, @amount - flowed)
}

pub type Channel {
  pub readonly sent: i128 = 0,
  pub readonly received: i128 = 0,
  parcels: Deque<Parcel> = Deque(),
}
  // No water is lost or made on the way.
  claim @sent == @received + @parcels.map(parcel => parcel.left).sum()

pub Channel is Json

pub fn Channel.new() -> Channel { Channel {} }

pub fn Channel.in_transit(self) -> i128 {
  claim result >= 0 and result == @parcels.map(parcel => parcel.left).sum()

  @sent - @received
}

// The time by which all that's waiting will have flowed, or 0 if nothing is waiting.
pub spec fn Channel.due(self) -> Int {
  claim result >= 0 and @parcels.all(parcel => parcel.end <= result)
  claim result == 0 or @parcels.any(parcel => parcel.end == result)
  claim if result == 0 { @received == @sent }

  @parcels.map(parcel => parcel.end).max() else 0
}

pub fn Channel.is_due_by(self, time: Int) -> Bool {
  claim if time >= 0 { result == (@due() <= time) }

  @parcels.all(parcel => parcel.end <= time)
}

// Adds water that flows from `start` to `end`. Call it in order of time.
pub fn Channel.send(edit self, start: Seconds, end: Seconds, amount: Amount) {
  require start < end
  claim @sent == old @sent + amount and @received == old @received
  claim @due() == max((old self).due(), end)

  @parcels.push_back(Parcel { start, end, amount, left: amount })
  @sent += amount
}

// Returns the water that has flowed by `time` and hasn't been received yet.
pub fn Channel.receive(edit self, time: Seconds) -> i128 {
  claim result >= 0 and @received == old @received + result and @sent == old @sent

  // Nothing is held back once the receiver has caught up, and nothing arrives before it has flowed.
  claim if (old @parcels).all(parcel => parcel.end <= time) { @received == @sent }
  claim if (old @parcels).all(parcel => parcel.start >= time) { result == 0 }
  claim @due() <= (old self).due() and if (old self).due() <= time { @due() == 0 }

  var total: i128 = 0
  while @parcels.first() is some(parcel) and parcel.end <= time {
    invariant total >= 0 and @sent == @received + total + @parcels.map(each => each.left).sum()
    invariant if (old @parcels).all(each => each.end <= time) {
      @parcels.all(each => each.end <= time)
    }

    invariant if (old @parcels).all(each => each.start >= time) {
      total == 0 and @parcels.all(each => each.start >= time)
    }

    total += parcel.left
    @parcels.pop_front()
  }

  if @parcels.pop_front() is some(parcel) {
    left = parcel.left_at(time)
    total += parcel.left - left
    @parcels.push_front(Parcel { ..parcel, left })
  }

  @received += total
  total
}
