// The broken paths whose sources have found no route, and when they next try again.

import ./paths { PathId }

// Room that comes free meanwhile is covered by the same tries.
const retry_delay = 5ms

pub type Waitlist {
  turns: Map<PathId, Int> = Map(),  // The path that has waited longest has the lowest.
  joined: Int = 0,
  pub readonly due: Duration? = none,
}

pub fn Waitlist.new() -> Waitlist { Waitlist {} }

pub fn Waitlist.paths(self) -> List<PathId> { @turns.keys() }

// A path that is waiting already keeps its turn.
pub fn Waitlist.join(edit self, id: PathId) {
  if @turns.has(id) { return }

  @turns[id] = @joined
  @joined += 1
}

pub fn Waitlist.leave(edit self, id: PathId) { @turns.swap_remove(id) }

// Call this whenever a booking is given back.
pub fn Waitlist.note_freed(edit self, now: Duration) {
  if not @turns.is_empty() { @due = @due else (now + retry_delay) }
}

// The paths whose sources try now, in order.
pub fn Waitlist.start_tries(edit self) -> List<PathId> {
  @due = none
  @paths().sorted_by(id => @turns[id])
}
