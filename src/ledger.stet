// The bandwidth that is reserved across the whole backbone.

import ./budget { Budget, Cell, idle_cell }
import ./topology { Hop, Link, Topology }

// A hop of a detour, with the cell that it has for the link that the detour guards.
pub data Step { hop: Hop, cell: Cell }

// A link that is down has this much booked on it, so that nothing fits, and a search has only one
// thing to ask.
const blockage = 1 << 61

pub type Ledger {
  budgets: List<Budget>,     // By hop.
  headroom: List<Int>,       // Each budget's, copied to where a search reads less memory.
  cells: List<List<Cell>>,   // By hop, each beginning with the idle cell.
  standby: List<Int> = [0],  // By cell.
  purposes: List<Purpose> = [Purpose { guarded: Link(0), users: 1 }],
  free_cells: List<Cell> = [],
  steps_guarding: List<List<Step>>,  // By link.

  // One link's cells, by hop, since a search for a detour asks about that link again and again.
  focus: Link = Link(0),
  cells_in_focus: List<Cell>,
}

type Purpose { guarded: Link, users: u32 }

pub fn Ledger.new(topology: Topology) -> Ledger {
  hop_count = 2 * topology.link_count()
  budgets = List.filled_by(hop_count, hop => Budget.new(topology.capacity(Hop(u32(hop)).link())))
  var ledger = Ledger {
    headroom: budgets.map(budget => budget.headroom()),
    budgets,
    cells: List.filled(hop_count, [idle_cell].list()),
    steps_guarding: List.filled(topology.link_count(), List<Step>()),
    cells_in_focus: List.filled(hop_count, idle_cell),
  }

  for number in 0..topology.link_count() {
    link = Link(u32(number))
    if not topology.is_up(link) { ledger.follow_link_state(link, false) }
  }

  ledger
}

// Call this once each time that a link goes down or comes back.
pub fn Ledger.follow_link_state(edit self, link: Link, is_up: Bool) {
  for hop in link.hops() {
    @change_working(hop, if is_up { -blockage } else { blockage })
  }
}

pub fn Ledger.working(self, topology: Topology, hop: Hop) -> Int {
  booked = topology.capacity(hop.link()) - @budgets[Int(hop)].room
  if topology.is_up(hop.link()) { booked } else { booked - blockage }
}

pub fn Ledger.spare(self, hop: Hop) -> Int { @budgets[Int(hop)].spare }

pub fn Ledger.cell_count(self) -> Size { @standby.size }

// Whether the hop is up, and this much more working traffic would fit whichever link is cut.
pub fn Ledger.has_room(self, hop: Hop, amount: Int) -> Bool { amount <= @headroom[Int(hop)] }

pub fn Ledger.focus_on(edit self, link: Link) {
  if link == @focus { return }

  for step in @steps_guarding[Int(@focus)] { @cells_in_focus[Int(step.hop)] = idle_cell }
  for step in @steps_guarding[Int(link)] { @cells_in_focus[Int(step.hop)] = step.cell }
  @focus = link
}

// Whether the hop is up, and this much more traffic would fit while the link in focus is cut.
pub fn Ledger.has_room_if_cut(self, hop: Hop, amount: Int) -> Bool {
  @has_room_at(Step { hop, cell: @cells_in_focus[Int(hop)] }, amount)
}

// The same, for a caller that has the cell.
pub fn Ledger.has_room_at(self, step: Step, amount: Int) -> Bool {
  @budgets[Int(step.hop)].has_room_beside(@standby[step.cell], amount)
}

pub inline fn Ledger.change_working(edit self, hop: Hop, change: Int) {
  edit budget = @budgets[Int(hop)]
  budget.change_working(change)
  @headroom[Int(hop)] = budget.headroom()
}

pub inline fn Ledger.change_standby(edit self, step: Step, change: Int) {
  edit budget = @budgets[Int(step.hop)]
  if not budget.change_standby(edit @standby, step.cell, change) {
    budget.recount(@standby, @cells[Int(step.hop)])
  }

  @headroom[Int(step.hop)] = budget.headroom()
}

// The links that have a cell on this hop, which include all those whose detours cross it.
pub fn Ledger.guarded_links(self, hop: Hop) -> List<Link> {
  @cells[Int(hop)][1..].map(cell => @purposes[cell].guarded)
}

// Visits each link that some cut would overload, or whose own cut would overload a hop that it has
// a cell on. A link that is down counts as overloaded.
pub fn Ledger.each_strained_link(self, visit: fn(Link)) {
  for hop, budget in @budgets {
    if @headroom[hop] >= 0 { continue }

    visit(Hop(u32(hop)).link())
    for cell in @cells[hop][1..] {
      if not budget.has_room_beside(@standby[cell], 0) { visit(@purposes[cell].guarded) }
    }
  }
}

// Finds or makes a hop's cell for a link. It lasts until each such step has been closed.
pub fn Ledger.open_step(edit self, hop: Hop, guarded: Link) -> Step {
  @focus_on(guarded)
  if @cells_in_focus[Int(hop)] == idle_cell { @add_cell(hop) }

  cell = @cells_in_focus[Int(hop)]
  @purposes[cell].users += 1
  Step { hop, cell }
}

fn Ledger.add_cell(edit self, hop: Hop) {
  purpose = Purpose { guarded: @focus, users: 0 }
  cell = @free_cells.pop() else u32(@standby.size)
  @standby.grow_to(Int(cell) + 1, 0)
  @purposes.grow_to(Int(cell) + 1, purpose)

  @purposes[cell] = purpose
  @cells[Int(hop)].push(cell)
  @steps_guarding[Int(@focus)].push(Step { hop, cell })
  @cells_in_focus[Int(hop)] = cell
}

pub fn Ledger.close_step(edit self, step: Step) {
  edit purpose = @purposes[step.cell]
  purpose.users -= 1
  if purpose.users > 0 { return }

  if purpose.guarded == @focus { @cells_in_focus[Int(step.hop)] = idle_cell }
  @steps_guarding[Int(purpose.guarded)].retain(other => other != step)
  @free_cells.push(step.cell)
  @cells[Int(step.hop)].retain(cell => cell != step.cell)
  @budgets[Int(step.hop)].recount(@standby, @cells[Int(step.hop)])
}
