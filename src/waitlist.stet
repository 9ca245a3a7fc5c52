// The broken paths whose sources have found no route, and when they next try again.
//
// A try that fails finds a wall, which every route would have to cross, and notes what the path
// lacks on each hop of that. Until one of those lacks is met, another try would fail too. So paths
// that stay broken cost nothing while room comes free elsewhere.

import ./ducts { Failure }
import ./paths { PathId }
import ./topology { Hop }

// Room that comes free meanwhile is covered by the same tries.
const retry_delay = 5ms

// Something that a hop can have too little of.
pub type Supply =
  | being_up  // This is 1 or 0.
  | room      // After any one failure.
  | room_after(Failure)

// A path can't use a hop while that has less than this.
pub data Lack { hop: Hop, supply: Supply, amount: Int }

// A broken path on the list. The one that has waited longest has the lowest turn.
type Waiter { turn: Int, lacks: List<Lack> = [] }

// The paths that lack one supply on one hop. None needs less than `least`.
type Queue { least: Int, amounts: Map<PathId, Int> = Map() }

pub type Waitlist {
  waiters: Map<PathId, Waiter> = Map(),
  joined: Int = 0,
  pub readonly due: Duration? = none,

  // Each waiter is either in the queues for its lacks, or else among the untried.
  queues: Map<Hop, Map<Supply, Queue>> = Map(),
  untried: Set<PathId> = Set(),

  eased: Set<Hop> = Set(),  // No lack is met on any other hop.
}

pub fn Waitlist.new() -> Waitlist { Waitlist {} }

pub fn Waitlist.is_empty(self) -> Bool { @waiters.is_empty() }

pub fn Waitlist.paths(self) -> List<PathId> { @waiters.keys() }

// A path that is waiting already keeps its turn.
pub fn Waitlist.join(edit self, id: PathId) {
  if @waiters.has(id) { return }

  @waiters[id] = Waiter { turn: @joined }
  @untried.add(id)
  @joined += 1
}

pub fn Waitlist.leave(edit self, id: PathId) {
  if not @waiters.has(id) { return }

  @forget_lacks(id)
  @untried.swap_remove(id)
  @waiters.swap_remove(id)
}

// The path has to be waiting, and none of these lacks may be met now.
pub fn Waitlist.set_lacks(edit self, id: PathId, take lacks: List<Lack>) {
  @forget_lacks(id)
  @untried.swap_remove(id)
  for lack in lacks {
    edit queue = @queues
      .get_or_insert(lack.hop, Map())
      .get_or_insert(lack.supply, Queue { least: lack.amount })
    queue.least = min(queue.least, lack.amount)
    queue.amounts[id] = lack.amount
  }

  @waiters[id].lacks = lacks
}

// Call this when a path's bandwidth changes or its own bookings grow, since its lacks allow for
// those. It needn't be waiting.
pub fn Waitlist.forget_lacks(edit self, id: PathId) {
  edit waiter = @waiters.get(id) else return
  for lack in waiter.lacks.take() {
    edit queues = @queues[lack.hop]
    queues[lack.supply].amounts.swap_remove(id)
    if queues[lack.supply].amounts.is_empty() { queues.swap_remove(lack.supply) }
    if queues.is_empty() { @queues.swap_remove(lack.hop) }
  }

  @untried.add(id)
}

// Call this whenever a hop may have more of some supply.
pub fn Waitlist.note_eased(edit self, hop: Hop) {
  if @queues.has(hop) { @eased.add(hop) }
}

// Has the sources try again soon.
pub fn Waitlist.prompt(edit self, now: Duration) {
  if not @is_empty() { @due = @due else (now + retry_delay) }
}

// The tries that are due at one instant.
pub type Round { chances: List<Chance>, done: Size = 0 }  // The chances are in order of turn.

// A reason to try a path: one of its lacks was met as the round began, or none is known.
type Chance { path: PathId, turn: Int, lack: Lack? }

// `amount_of` says how much of a supply a hop has now.
pub fn Waitlist.start_round(edit self, amount_of: fn(Hop, Supply) -> Int) -> Round {
  @due = none

  var chances = @untried.map(path => Chance { path, turn: @waiters[path].turn, lack: none })
  for hop in @eased {
    edit queues = @queues.get(hop) else continue
    for supply, edit queue in queues {
      available = amount_of(hop, supply)
      if available < queue.least { continue }

      queue.least = Int.max_value()
      for path, amount in queue.amounts {
        queue.least = min(queue.least, amount)
        if amount <= available {
          chances.push(Chance {
            path,
            turn: @waiters[path].turn,
            lack: Lack { hop, supply, amount },
          })
        }
      }
    }
  }

  @eased.clear()
  chances.sort_by_int(chance => chance.turn)
  Round { chances }
}

// The next path that could find a route, which the caller has to try. Each comes at most once, and
// one is passed over if those before it have taken all the room that it was waiting for.
pub fn Round.next_path(edit self, amount_of: fn(Hop, Supply) -> Int) -> PathId? {
  while @chances.get(@done) is some(chance) {
    @done += 1
    if chance.lack is some(lack) and amount_of(lack.hop, lack.supply) < lack.amount { continue }

    // One try covers the path's other chances.
    while @chances.get(@done)?.path == chance.path { @done += 1 }
    return chance.path
  }

  none
}
