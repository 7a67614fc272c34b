// How much old material may be requested. It's earned from the part of the link that isn't
// reserved.
import ./link { Rate }

// Unused capacity is saved for only this long, so that a quiet spell isn't followed by a flood.
const burst_ms = 100

pub type Milliseconds = Int where 0 <= it <= 1 << 50

// In thousandths of a byte, so that a rate times some milliseconds needs no rounding.
type Credit = Int where 0 <= it <= link.max_rate * burst_ms + link.max_packet_size * 1000

pub type Allowance {
  pub readonly credit: Credit = 0,
  pub readonly reserve: Rate = 0,  // the reserve while that credit was earned
  pub readonly earned_until: Milliseconds = 0,
}

pub fn Allowance.new() -> Allowance { Allowance {} }

// The most that can be spent at `now` without touching the reserve. What was saved up between takes
// is no use during one, and there's nothing at all if the reserve takes the whole link.
pub spec fn Allowance.limit(self, now: Milliseconds, capacity: Rate, reserve: Rate) -> Int {
  if capacity <= reserve or reserve != @reserve { return 0 }
  earned = (capacity - reserve) * (now - @earned_until)
  min(@credit + earned, (capacity - reserve) * 100 + 1280 * 1000)
}

pub fn Allowance.earn(edit self, now: Milliseconds, capacity: Rate, reserve: Rate) {
  require now >= @earned_until
  claim @credit == (old self).limit(now, capacity, reserve)
  claim @earned_until == now and @reserve == reserve

  spare = capacity - reserve
  if spare > 0 and reserve == @reserve {
    // With room for one whole packet, even a sliver of capacity gets a piece through in the end.
    ceiling = spare * burst_ms + link.max_packet_size * 1000
    @credit = Int(min(@credit + i128(spare) * (now - @earned_until), ceiling))
  } else {
    @credit = 0
  }

  @reserve = reserve
  @earned_until = now
}

// Pays for as many of `count` packets of `size` bytes as it can, and returns how many that is.
pub fn Allowance.spend(edit self, count: Size, size: link.PacketSize) -> Size {
  claim result <= count and @credit == old @credit - result * size * 1000
  claim result == count or @credit < size * 1000

  paid = min(count, @credit / (size * 1000))
  @credit -= paid * size * 1000
  paid
}
