// The terms that the claims about the ledger use.

part of ledger

pub spec fn blockage_on(topology: Topology, hop: Hop) -> Int {
  if topology.is_down(hop.link()) { blockage } else { 0 }
}

spec fn Purpose.serves(self, hop: Hop, cut: Failure) -> Bool {
  @users > 0 and @hop == hop and @guarded == cut
}

pub spec fn Ledger.capacity(self, hop: Hop) -> Int { @budgets.get(Int(hop))?.capacity else 0 }

// The working traffic that is booked on a hop, with the blockage if it's down.
pub spec fn Ledger.traffic(self, hop: Hop) -> Int {
  budget = @budgets.get(Int(hop)) else return 0
  budget.capacity - budget.room
}

// What detours would bring to a hop after a failure.
pub spec fn Ledger.standby_for(self, hop: Hop, cut: Failure) -> Int {
  @standby.get(@directory.get((hop, cut)) else idle_cell) else 0
}

// All that a hop would carry after a failure.
pub spec fn Ledger.load(self, hop: Hop, cut: Failure) -> Int {
  @traffic(hop) + @standby_for(hop, cut)
}

// Whether this much more traffic would be within a hop's capacity after a failure.
pub spec fn Ledger.fits(self, hop: Hop, cut: Failure, amount: Int) -> Bool {
  @load(hop, cut) + amount <= @capacity(hop)
}

// The capacity that the bookings would leave on a hop after a failure, even if its link is down.
pub spec fn Ledger.slack(self, topology: Topology, hop: Hop, cut: Failure) -> Int {
  @capacity(hop) - @load(hop, cut) + blockage_on(topology, hop)
}

// Which steps are open, and for what. Booking doesn't change this.
pub spec type Layout { directory: SpecMap<(Hop, Failure), Cell>, purposes: List<Purpose> }

pub spec fn Ledger.layout(self) -> Layout { Layout { directory: @directory, purposes: @purposes } }

// Whether a step is open, and was opened for this failure.
pub spec fn Layout.guards(self, step: Step, cut: Failure) -> Bool {
  @directory.get((step.hop, cut)) == step.cell
}

// The step that holds what a cut would bring to a hop. It's on the idle cell if none is open.
pub spec fn Layout.step_for(self, hop: Hop, cut: Failure) -> Step {
  Step { hop, cell: @directory.get((hop, cut)) else idle_cell }
}

// How many more times a step has been opened than closed.
pub spec fn Layout.openings(self, step: Step) -> Int {
  purpose = @purposes.get(step.cell) else return 0
  if purpose.hop == step.hop { purpose.users } else { 0 }
}

pub spec fn Ledger.guards(self, step: Step, cut: Failure) -> Bool { @layout().guards(step, cut) }

pub spec fn Ledger.openings(self, step: Step) -> Int { @layout().openings(step) }

pub spec fn Layout.has_open(self, steps: [Step]) -> Bool {
  every step in steps { @openings(step) > 0 }
}

// Each step that is still open guards against the failure that it did.
pub spec fn Ledger.keeps_steps_of(self, before: Ledger) -> Bool {
  every step: Step {
    every cut: Failure {
      if before.guards(step, cut) and @openings(step) > 0 { @guards(step, cut) }
    }
  }
}

pub spec fn Ledger.has_traffic_of(self, other: Ledger) -> Bool {
  every hop: Hop { @traffic(hop) == other.traffic(hop) }
}

pub spec fn Ledger.has_standby_of(self, other: Ledger) -> Bool {
  every hop: Hop {
    every cut: Failure { @standby_for(hop, cut) == other.standby_for(hop, cut) }
  }
}

// Whether the two differ at most in what's booked.
pub spec fn Ledger.has_steps_of(self, other: Ledger) -> Bool {
  identical(@layout(), other.layout()) and every hop: Hop { @capacity(hop) == other.capacity(hop) }
}

pub spec fn Ledger.has_loads_of(self, other: Ledger) -> Bool {
  every hop: Hop {
    @capacity(hop) == other.capacity(hop)
      and every cut: Failure { @load(hop, cut) == other.load(hop, cut) }
  }
}

pub spec fn Ledger.always_fits(self, hop: Hop, amount: Int) -> Bool {
  every cut: Failure { @fits(hop, cut, amount) }
}

pub spec fn Ledger.blocks_down_hops(self, topology: Topology) -> Bool {
  every hop: Hop {
    every cut: Failure {
      if @fits(hop, cut, 0) { not topology.is_down(hop.link()) }
    }
  }
}

// Whatever was within its hop's capacity under some cut still is.
pub spec fn Ledger.overloads_no_more_than(self, before: Ledger) -> Bool {
  every hop: Hop {
    every cut: Failure {
      if before.fits(hop, cut, 0) { @fits(hop, cut, 0) }
    }
  }
}

pub spec fn Ledger.has_open(self, step: Step) -> Bool { @openings(step) > 0 }

pub spec fn Ledger.step_for(self, hop: Hop, cut: Failure) -> Step { @layout().step_for(hop, cut) }

pub spec fn Ledger.lists_strain_on(self, topology: Topology, hop: Hop, cuts: [Failure]) -> Bool {
  every cut: Failure {
    @fits(hop, cut, 0)
      or (cuts.has(:link(hop.link()))
        and (cuts.has(cut)
          or topology.is_down(hop.link())
          or not @guards(@step_for(hop, cut), cut)))
  }
}
