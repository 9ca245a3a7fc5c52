// The bandwidth that is reserved on one direction of one link.
//
// Detours are sized for one cut at a time, of a link or of a duct. So those that one cut would
// start add up, and the others share: the spare capacity is what the worst single cut would need.
//
// What one cut would bring to one hop is kept in a cell. All the hops' cells are in one
// list, `standby`, so that those of a detour lie side by side.

pub type Cell = u32

// This cell always holds 0, and every budget counts it among its own.
pub const idle_cell: Cell = 0

pub type Budget {
  pub readonly capacity: ProofOnly<Int>,
  pub readonly room: Int,    // What the traffic that crosses now leaves, counting detours in use.
  pub readonly spare: Int,   // For the detours that the next cut could bring into use.
  pub readonly worst: Cell,  // The cell that needs all of the spare capacity.
  runner_up: Int,            // No other cell holds more, so most changes needn't look at them.
}

pub fn Budget.new(capacity: Int) -> Budget {
  claim result.capacity == capacity and result.room == capacity
  claim result.is_exact([0], [idle_cell])

  Budget {
    capacity: proof_only(capacity),
    room: capacity,
    spare: 0,
    worst: idle_cell,
    runner_up: 0,
  }
}

// The spare capacity is enough for any one cut, and no more than the worst needs.
pub spec fn Budget.is_exact(self, standby: [Int], cells: [Cell]) -> Bool {
  cells.has(@worst) and 0 <= @runner_up <= @spare and every cell in cells {
    cell < standby.size
      and if cell == @worst { standby[cell] == @spare } else { standby[cell] <= @runner_up }
  }
}

// How much more working traffic would fit, after any one failure.
pub fn Budget.headroom(self) -> Int { @room - @spare }

// Traffic is within the headroom exactly when it would fit under every single cut.
pub proof fn headroom_is_right(budget: Budget, standby: [Int], cells: [Cell], amount: Int) {
  require budget.is_exact(standby, cells)
  claim (amount <= budget.headroom())
    == every cell in cells { standby[cell] + amount <= budget.room }
}

// Whether this much more traffic would fit beside what one cut would bring.
pub fn Budget.has_room_beside(self, standby: Int, amount: Int) -> Bool { standby + amount <= @room }

// Adds working traffic, or takes it away if the change is negative. It doesn't refuse any, since a
// second cut can put more on a link than anyone planned for.
internal fn Budget.change_working(edit self, change: Int) {
  claim self == Budget { ..old self, room: old @room - change }

  @room -= change
}

// Adds to one of this budget's cells, or takes from it if the change is negative. Returns false if
// another cell may now be the worst, and then the caller has to `recount`.
internal inline fn Budget.change_standby(
  edit self,
  edit standby: [Int],
  cell: Cell,
  change: Int,
) -> Bool {
  require cell < standby.size, standby[cell] + change >= 0
  claim @capacity == old @capacity and @room == old @room
  claim standby[cell] == (old standby)[cell] + change
  claim every other in 0..standby.size { other == cell or standby[other] == (old standby)[other] }
  claim every cells: List<Cell> {
    if result and cells.has(cell) and (old self).is_exact(old standby, cells) {
      @is_exact(standby, cells)
    }
  }

  after = standby[cell] + change
  standby[cell] = after

  is_worst = cell == @worst
  spare = if is_worst { after } else { @spare }
  runner_up = max(@runner_up, if is_worst { 0 } else { after })
  (@spare, @runner_up) = (spare, runner_up)
  runner_up <= spare
}

internal fn Budget.recount(edit self, standby: [Int], cells: [Cell]) {
  claim @capacity == old @capacity and @room == old @room
  claim if cells.has(idle_cell) and standby.first() == 0 { @is_exact(standby, cells) }

  var worst = idle_cell, most = 0, runner_up = 0
  for cell in cells {
    invariant (worst == idle_cell and most == 0)
      or (cells.has(worst) and worst < standby.size and standby[worst] == most)

    amount = standby[cell]
    runner_up = max(runner_up, min(most, amount))
    worst = if amount > most { cell } else { worst }
    most = max(most, amount)
  }

  (@worst, @spare, @runner_up) = (worst, most, runner_up)
}
