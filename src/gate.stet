// What's needed of a path to send on it. Every packet touches one of these, so it's kept apart from
// the rest of the path, and to 16 bytes.

import ./express { Transit }
import ./topology { Router }

const count_bits = 10
const max_count: u32 = (1 << count_bits) - 1
const never_sent = -1us

pub type Gate {
  sent_at: Duration = never_sent,
  pub readonly destination: Router,

  // The transit time, above the number of express packets that the hops' counts don't have yet.
  packed: u32 = 0,
}

pub fn Gate.new(destination: Router) -> Gate { Gate { destination } }

// The microseconds that an express packet takes, or 0 if none can be sent.
pub fn Gate.transit(self) -> Transit { @packed >> count_bits }

pub fn Gate.set_transit(edit self, transit: Transit) {
  @packed = (transit << count_bits) | (@packed & max_count)
}

pub fn Gate.last_sent(self) -> Duration? {
  if @sent_at == never_sent { none } else { @sent_at }
}

pub fn Gate.note_sent(edit self, now: Duration) { @sent_at = now }

pub fn Gate.uncounted(self) -> Int { @packed & max_count }

pub fn Gate.is_full(self) -> Bool { @uncounted() == max_count }

pub fn Gate.count_one(edit self) {
  require not @is_full()

  @packed += 1
}

pub fn Gate.take_count(edit self) -> Int {
  count = @uncounted()
  @packed &= ~max_count
  count
}
