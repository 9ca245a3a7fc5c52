// The bandwidth that is reserved across the whole backbone.

part proofs/ledger

import ./budget { Budget, Cell, idle_cell }
import ./ducts { Failure, are_rising }
import ./topology { Hop, Link, Topology }

// A hop of a detour, with the cell that it has for one failure that would start the detour.
pub data Step { hop: Hop, cell: Cell }

// A link that is down has this much booked on it, so that nothing fits, and a search has only one
// thing to ask.
const blockage = 1 << 61

pub type Ledger {
  budgets: List<Budget>,     // By hop.
  headroom: List<Int>,       // Each budget's, copied to where a search reads less memory.
  cells: List<List<Cell>>,   // By hop, each beginning with the idle cell.
  standby: List<Int> = [0],  // By cell.
  purposes: List<Purpose> = [Purpose { hop: Hop(0), guarded: :link(Link(0)), users: 0 }],
  free_cells: List<Cell> = [],
  steps_guarding: List<List<Step>>,  // By the failure's number.

  // One failure's cells, by hop, since a search for a detour asks about it again and again.
  focus: Failure = :link(Link(0)),
  cells_in_focus: List<Cell>,

  // The cell that each hop has for each failure, if it has one. The lists above are indexes of
  // this.
  directory: ProofOnly<SpecMap<(Hop, Failure), Cell>> = proof_only(SpecMap()),
}
  claim @headroom.size == @budgets.size and @cells.size == @budgets.size
  claim @cells_in_focus.size == @budgets.size and @purposes.size == @standby.size

  // Each hop's spare capacity is exactly what its worst cell needs, and its headroom is current.
  claim every hop, budget in @budgets { budget.is_exact(@standby, @cells[hop]) }
  claim every hop, budget in @budgets { @headroom[hop] == budget.room - budget.spare }

  // A cell that nobody uses holds nothing, and nobody uses the idle one.
  claim @standby.size > 0 and @purposes[0].users == 0
  claim every cell, amount in @standby {
    amount >= 0 and (amount == 0 or @purposes[cell].users > 0)
  }
  claim every cell in @free_cells { 0 < cell < @purposes.size and @purposes[cell].users == 0 }
  claim every j in 0..@free_cells.size {
    every i in 0..j { @free_cells[i] != @free_cells[j] }
  }

  // The directory has just the cells that are in use.
  claim every hop: Hop {
    every cut: Failure {
      if @directory.get((hop, cut)) is some(cell) {
        cell < @purposes.size
          and @purposes[cell].serves(hop, cut)
          and Int(hop) < @cells.size
          and @cells[Int(hop)].has(cell)
          and cut.number() < @steps_guarding.size
          and @steps_guarding[cut.number()].has(Step { hop, cell })
      }
    }
  }
  claim every cell, purpose in @purposes {
    purpose.users == 0
      or @directory.get((purpose.hop, purpose.guarded)) is some(listed) and listed == cell
  }

  // The indexes have nothing else.
  claim every cells in @cells { cells.first() == idle_cell }
  claim every hop, cells in @cells {
    every cell in cells {
      cell == idle_cell
        or (cell < @purposes.size and @purposes[cell].users > 0 and Int(@purposes[cell].hop) == hop)
    }
  }
  claim every number, steps in @steps_guarding {
    every step in steps {
      step.cell < @purposes.size
        and @purposes[step.cell].users > 0
        and @purposes[step.cell].hop == step.hop
        and @purposes[step.cell].guarded.number() == number
    }
  }
  claim every hop: Hop {
    Int(hop) >= @cells_in_focus.size
      or @cells_in_focus[Int(hop)] == (@directory.get((hop, @focus)) else idle_cell)
  }

  claim every method {
    every hop: Hop { @capacity(hop) == (old self).capacity(hop) }
  }

type Purpose { hop: Hop, guarded: Failure, users: u32 }

pub fn Ledger.new(topology: Topology) -> Ledger {
  claim every hop: Hop {
    result.capacity(hop) == topology.capacity_of(hop)
      and every cut: Failure { result.load(hop, cut) == blockage_on(topology, hop) }
  }

  claim every step: Step { result.openings(step) == 0 }

  hop_count = 2 * topology.link_count()
  budgets = List.filled_by(hop_count, hop => Budget.new(topology.capacity(Hop(u32(hop)).link())))
  var ledger = Ledger {
    headroom: budgets.map(budget => budget.headroom()),
    budgets,
    cells: List.filled(hop_count, [idle_cell].list()),
    steps_guarding: List.filled(
      2 * max(topology.link_count(), topology.duct_count()),
      List<Step>(),
    ),
    cells_in_focus: List.filled(hop_count, idle_cell),
  }

  for number in 0..topology.link_count() {
    invariant every hop: Hop {
      ledger.traffic(hop)
        == if Int(hop.link()) < number and not topology.is_up(hop.link()) { blockage } else { 0 }
    }

    link = Link(u32(number))
    if not topology.is_up(link) { ledger.follow_link_state(link, false) }
  }

  ledger
}

// Call this once each time that a link goes down or comes back.
pub fn Ledger.follow_link_state(edit self, link: Link, is_up: Bool) {
  spec change = if is_up { -blockage } else { blockage }
  claim every hop: Hop {
    @traffic(hop) == (old self).traffic(hop) + if hop.link() == link { change } else { 0 }
  }

  claim @has_standby_of(old self) and @has_steps_of(old self)

  for hop in link.hops() {
    @change_working(hop, if is_up { -blockage } else { blockage })
  }
}

// The same for each of these links.
pub fn Ledger.follow_link_states(edit self, links: [Link], is_up: Bool) {
  spec change = if is_up { -blockage } else { blockage }
  proved require are_rising(links)
  claim every hop: Hop {
    @traffic(hop) == (old self).traffic(hop) + if links.has(hop.link()) { change } else { 0 }
  }

  claim @has_standby_of(old self) and @has_steps_of(old self)

  for link in links { @follow_link_state(link, is_up) }
}

pub fn Ledger.working(self, topology: Topology, hop: Hop) -> Int {
  claim if @capacity(hop) == topology.capacity_of(hop) {
    result == @traffic(hop) - blockage_on(topology, hop)
  }

  booked = topology.capacity(hop.link()) - @budgets[Int(hop)].room
  if topology.is_up(hop.link()) { booked } else { booked - blockage }
}

pub fn Ledger.spare(self, hop: Hop) -> Int {
  // It's enough for any one cut, and no more than the worst needs.
  claim every cut: Failure { @standby_for(hop, cut) <= result }
  claim any cut: Failure { @standby_for(hop, cut) == result }

  @budgets[Int(hop)].spare
}

pub fn Ledger.cell_count(self) -> Size { @standby.size }

// Whether the hop is up, and this much more working traffic would fit after any one failure.
pub fn Ledger.has_room(self, hop: Hop, amount: Int) -> Bool {
  claim result == every cut: Failure { @fits(hop, cut, amount) }

  amount <= @headroom[Int(hop)]
}

pub fn Ledger.focus_on(edit self, cut: Failure) {
  claim identical(self, Ledger { ..old self, focus: cut, cells_in_focus: @cells_in_focus })

  if cut == @focus { return }

  for at, step in @steps_guarding[@focus.number()] {
    invariant every hop: Hop {
      Int(hop) >= @cells_in_focus.size
        or @cells_in_focus[Int(hop)] == idle_cell
        or @steps_guarding[@focus.number()][at..].has(Step { hop, cell: @cells_in_focus[Int(hop)] })
    }

    @cells_in_focus[Int(step.hop)] = idle_cell
  }

  for step in @steps_guarding[cut.number()] {
    invariant every hop: Hop {
      Int(hop) >= @cells_in_focus.size
        or @cells_in_focus[Int(hop)] == idle_cell
        or @directory.get((hop, cut)) == @cells_in_focus[Int(hop)]
    }

    @cells_in_focus[Int(step.hop)] = step.cell
  }

  @focus = cut
}

// Whether the hop is up, and this much more traffic would fit after the failure in focus.
pub fn Ledger.has_room_if_cut(self, hop: Hop, amount: Int) -> Bool {
  claim result == @fits(hop, @focus, amount)

  @has_room_at(@step_in_focus(hop), amount)
}

// The same, for a caller that has the cell.
pub fn Ledger.has_room_at(self, step: Step, amount: Int) -> Bool {
  claim every cut: Failure {
    if @guards(step, cut) { result == @fits(step.hop, cut, amount) }
  }

  @budgets[Int(step.hop)].has_room_beside(@standby[step.cell], amount)
}

// How much more working traffic would fit after any one failure. A link that is down keeps its
// bookings for its repair, so it has the room that those leave.
pub fn Ledger.room_to_grow(self, topology: Topology, hop: Hop) -> Int {
  claim every cut: Failure { result <= @slack(topology, hop, cut) }
  claim any cut: Failure { result == @slack(topology, hop, cut) }

  without_blockage(@headroom[Int(hop)], topology, hop)
}

// The same after just the failure that a step is for.
pub fn Ledger.room_to_grow_at(self, topology: Topology, step: Step) -> Int {
  claim every cut: Failure {
    if @guards(step, cut) { result == @slack(topology, step.hop, cut) }
  }

  without_blockage(@budgets[Int(step.hop)].room - @standby[step.cell], topology, step.hop)
}

fn without_blockage(room: Int, topology: Topology, hop: Hop) -> Int {
  if topology.is_up(hop.link()) { room } else { room + blockage }
}

pub inline fn Ledger.change_working(edit self, hop: Hop, change: Int) {
  claim every each: Hop {
    @traffic(each) == (old self).traffic(each) + if each == hop { change } else { 0 }
  }

  claim @has_standby_of(old self) and @has_steps_of(old self)

  edit budget = @budgets[Int(hop)]
  budget.change_working(change)
  @headroom[Int(hop)] = budget.headroom()
}

pub inline fn Ledger.change_all_working(edit self, hops: [Hop], change: Int) {
  claim @has_steps_of(old self)
  claim every hop: Hop {
    every cut: Failure {
      @load(hop, cut) == (old self).load(hop, cut) + change * hops.count_of(hop)
    }
  }

  for each in hops { @change_working(each, change) }
}

pub inline fn Ledger.change_standby(edit self, step: Step, change: Int) {
  proved require @has_open(step)
  claim every hop: Hop {
    every cut: Failure {
      @standby_for(hop, cut)
        == (old self).standby_for(hop, cut) + if @step_for(hop, cut) == step { change } else { 0 }
    }
  }

  claim @has_traffic_of(old self) and @has_steps_of(old self)

  edit budget = @budgets[Int(step.hop)]
  if not budget.change_standby(edit @standby, step.cell, change) {
    budget.recount(@standby, @cells[Int(step.hop)])
  }

  @headroom[Int(step.hop)] = budget.headroom()
}

// The same for each of these steps.
pub inline fn Ledger.change_all_standby(edit self, steps: [Step], change: Int) {
  proved require every step in steps { @has_open(step) }
  claim @has_steps_of(old self)
  claim every hop: Hop {
    every cut: Failure {
      @load(hop, cut) == (old self).load(hop, cut) + change * steps.count_of(@step_for(hop, cut))
    }
  }

  for at, step in steps {
    invariant every hop: Hop {
      every cut: Failure {
        @load(hop, cut)
          == (old self).load(hop, cut) + change * steps[..at].count_of(@step_for(hop, cut))
      }
    }

    @change_standby(step, change)
  }
}

pub fn Ledger.failure_of(self, step: Step) -> Failure { @purposes[step.cell].guarded }

// A failure that would bring as much to a hop as any other.
pub fn Ledger.worst_failure(self, hop: Hop) -> Failure {
  @purposes[@budgets[Int(hop)].worst].guarded
}

// The step that holds what a failure would bring to a hop. It's on the idle cell if none is open.
pub fn Ledger.find_step(self, hop: Hop, cut: Failure) -> Step {
  cell = @cells[Int(hop)][1..].first_where(each => @purposes[each].guarded == cut) else idle_cell
  Step { hop, cell }
}

// Like `find_step`, for the failure in focus.
pub fn Ledger.step_in_focus(self, hop: Hop) -> Step {
  Step { hop, cell: @cells_in_focus[Int(hop)] }
}

// A step that is open, or its hop's idle one if it has been closed. None may be opened in between.
pub fn Ledger.open_or_idle(self, step: Step) -> Step {
  if @purposes[step.cell].users > 0 { step } else { Step { hop: step.hop, cell: idle_cell } }
}

// The steps that have a cell for this failure. It would bring nothing to any other hop.
pub fn Ledger.steps_under(self, cut: Failure) -> [Step] { @steps_guarding[cut.number()] }

// The links that have a cell on this hop, which include all those whose detours cross it.
pub fn Ledger.guarded_links(self, hop: Hop) -> List<Link> {
  claim every cell: Cell {
    every link: Link {
      if @guards(Step { hop, cell }, :link(link)) { result.has(link) }
    }
  }

  @cells[Int(hop)][1..].filter_map(cell => {
    if @purposes[cell].guarded is :link(link) { some(link) } else { none }
  })
}

// The cuts of the links that some failure would overload, and the failures that would overload a
// hop that they have a cell on. A link that is down counts as overloaded, but its cells are left
// out, since the detours that cross it are known to be cut.
pub fn Ledger.strains(self, topology: Topology) -> List<Failure> {
  claim every hop: Hop { @lists_strain_on(topology, hop, result) }

  var cuts = List<Failure>()
  for number, headroom in @headroom {
    invariant every hop: Hop { Int(hop) >= number or @lists_strain_on(topology, hop, cuts) }

    if headroom >= 0 { continue }

    hop = Hop(u32(number))
    cuts.push(:link(hop.link()))
    if not topology.is_up(hop.link()) { continue }

    strained = @cells[number][1..].filter(cell => not @has_room_at(Step { hop, cell }, 0))
    cuts.extend(strained.map(cell => @purposes[cell].guarded))
  }

  cuts
}

// Finds or makes a hop's cell for a failure. It lasts until each such step has been closed.
pub fn Ledger.open_step(edit self, hop: Hop, guarded: Failure) -> Step {
  claim result.hop == hop and @guards(result, guarded) and @keeps_steps_of(old self)
  claim every step: Step {
    @openings(step) == (old self).openings(step) + Int(step == result)
  }

  claim @has_traffic_of(old self) and @has_standby_of(old self)

  @focus_on(guarded)
  cell = @cells_in_focus[Int(hop)]
  if cell == idle_cell { return @add_cell(hop) }

  @purposes[cell].users += 1
  Step { hop, cell }
}

fn Ledger.add_cell(edit self, hop: Hop) -> Step {
  proved require not @directory.has((hop, @focus))

  purpose = Purpose { hop, guarded: @focus, users: 1 }
  cell = @free_cells.pop() else u32(@standby.size)
  @standby.grow_to(Int(cell) + 1, 0)
  @purposes.grow_to(Int(cell) + 1, purpose)

  @purposes[cell] = purpose
  @cells[Int(hop)].push(cell)
  @steps_guarding[@focus.number()].push(Step { hop, cell })
  @cells_in_focus[Int(hop)] = cell
  @directory = proof_only(@directory.with_entry((hop, @focus), cell))
  Step { hop, cell }
}

pub fn Ledger.close_step(edit self, step: Step) {
  proved require @has_open(step)
  claim @keeps_steps_of(old self)
  claim every each: Step {
    @openings(each) == (old self).openings(each) - Int(each == step)
  }

  claim @has_traffic_of(old self) and @has_standby_of(old self)

  edit purpose = @purposes[step.cell]
  purpose.users -= 1
  if purpose.users > 0 { return }
  if @standby[step.cell] != 0 { panic("a detour is canceled before its last step is closed") }

  @directory = proof_only(@directory.without((step.hop, purpose.guarded)))
  if purpose.guarded == @focus { @cells_in_focus[Int(step.hop)] = idle_cell }
  @steps_guarding[purpose.guarded.number()].retain(other => other != step)
  @free_cells.push(step.cell)
  @cells[Int(step.hop)].retain(cell => cell != step.cell)
  @budgets[Int(step.hop)].recount(@standby, @cells[Int(step.hop)])
  @headroom[Int(step.hop)] = @budgets[Int(step.hop)].headroom()
}
