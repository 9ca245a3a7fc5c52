// The bandwidth that is reserved on one direction of one link.
//
// Detours are sized for one failure at a time. So those that one failure would start add up, and
// the others share: the spare capacity is what the worst failure would need.

import ./topology { Bandwidth, Failure }

pub type Budget {
  pub readonly capacity: Bandwidth,
  pub readonly working: Int,   // For the traffic that crosses now, including detours in use.
  pub readonly spare: Int,     // For the detours that the next cut could bring into use.
  standby: Map<Failure, Int>,  // What each failure would add.
}

pub fn Budget.new(capacity: Bandwidth) -> Budget {
  Budget { capacity, working: 0, spare: 0, standby: Map() }
}

// The bandwidth that detours would bring here after that failure.
pub fn Budget.standby_for(self, cut: Failure) -> Int { @standby.get(cut) else 0 }

// Whether this much more working traffic would fit, after any one failure.
pub fn Budget.has_room(self, amount: Int) -> Bool { @working + @spare + amount <= @capacity }

// Whether this much more traffic would fit after that failure.
pub fn Budget.has_room_if_cut(self, cut: Failure, amount: Int) -> Bool {
  // Most links have room under any cut, which saves the lookup.
  @has_room(amount) or @working + @standby_for(cut) + amount <= @capacity
}

// Adds working traffic, or takes it away if the change is negative. It doesn't refuse any, since a
// second cut can put more on a link than anyone planned for.
internal fn Budget.change_working(edit self, change: Int) {
  require @working + change >= 0

  @working += change
}

// Adds to what a failure would bring here, or takes from it if the change is negative.
internal fn Budget.change_standby(edit self, cut: Failure, change: Int) {
  require @standby_for(cut) + change >= 0

  before = @standby_for(cut)
  after = before + change
  if after == 0 { _ = @standby.swap_remove(cut) } else { @standby[cut] = after }

  if after >= @spare { @spare = after } else if before == @spare { @spare = largest(@standby) }
}

fn largest(amounts: Map<Failure, Int>) -> Int {
  var most = 0
  for _, amount in amounts { most = max(most, amount) }
  most
}
