// The terms that the claims about legs use.

part of legs

// Whether a leg has been made, and not swept away since.
pub spec fn Legs.has(self, id: LegId) -> Bool {
  id < @items.size and is_chained(@chains, @items[id], id)
}

pub spec fn Legs.stage(self, id: LegId) -> Stage {
  @stages.get(id) else Stage { hop: Hop(0), detour: [] }
}

pub spec fn Legs.stages_of(self, plan: [LegId]) -> [Stage] { plan.map(id => @stage(id)) }

pub spec fn Legs.load_of(self, plan: [LegId], hop: Hop, cut: Failure) -> Int {
  load_of(@stages_of(plan), @topology, hop, cut)
}

pub spec fn Legs.detour_steps(self, id: LegId) -> [Step] {
  claim result.map(step => step.hop) == @stage(id).detour

  if id < @items.size { @opened[id][..@items[id].detour_size] } else { [] }
}

pub spec fn Legs.standby_steps(self, id: LegId) -> [Step] {
  if id < @items.size { @opened[id] } else { [] }
}

pub spec fn Legs.duct_steps(self, id: LegId) -> [Step] {
  if id < @items.size { @opened[id][@items[id].detour_size..] } else { [] }
}

// A leg's detour has the ledger's steps for its link's own cut.
pub proof fn detour_is_open(legs: Legs, ledger: Ledger, id: LegId) {
  require legs.is_wired_to(ledger)

  spec steps = legs.detour_steps(id)
  spec stage = legs.stage(id)
  spec own_cut = Failure.link(stage.hop.link())
  claim every step in steps { ledger.guards(step, own_cut) and ledger.has_open(step) }
  claim every hop: Hop {
    every cut: Failure {
      steps.count_of(ledger.step_for(hop, cut))
        == if cut == own_cut { stage.detour.count_of(hop) } else { 0 }
    }
  } by {
    steps_are_as_many(
      steps,
      stage.detour.map(each => Contingency { hop: each, cut: own_cut }),
      ledger,
      hop,
      cut,
    )
    one_has_all(own_cut, stage.detour, hop, cut)
  }

  claim every hop: Hop {
    every cut: Failure {
      steps.has(ledger.step_for(hop, cut)) == (cut == own_cut and stage.detour.has(hop))
    }
  }

  contingencies_are_complete(legs.topology.ducts, stage.hop.link(), stage.detour)
  prove every at, step in steps {
    step.hop == stage.detour[at] and ledger.guards(step, own_cut)
  }
}

// Its standby has the detour's steps for each failure that would start it, and no others.
pub proof fn standby_is_open(legs: Legs, ledger: Ledger, id: LegId) {
  require legs.is_wired_to(ledger)

  spec steps = legs.standby_steps(id)
  spec stage = legs.stage(id)
  spec wanted = stage.contingencies(legs.topology.ducts)
  claim every step in steps { ledger.has_open(step) }
  claim every hop: Hop {
    every cut: Failure {
      steps.count_of(ledger.step_for(hop, cut)) == stage.diverted(legs.topology, hop, cut)
    }
  } by {
    steps_are_as_many(steps, wanted, ledger, hop, cut)
  }

  claim every hop in stage.detour {
    every cut: Failure {
      step = ledger.step_for(hop, cut)
      if stage.is_hit_by(legs.topology, cut) { steps.has(step) and ledger.guards(step, cut) }
    }
  }

  claim every at, step in steps {
    stage.detour.has(step.hop) and any cut: Failure {
      ledger.guards(step, cut) and stage.is_hit_by(legs.topology, cut)
    }
  } by {
    prove wanted.count_of(Contingency { hop: step.hop, cut: wanted[at].cut }) > 0
  }

  contingencies_are_complete(legs.topology.ducts, stage.hop.link(), stage.detour)
  prove are_steps_for(steps, wanted, ledger.layout())
}

pub proof fn duct_steps_are_open(legs: Legs, ledger: Ledger, id: LegId) {
  require legs.is_wired_to(ledger)

  spec steps = legs.duct_steps(id)
  claim every step in steps { ledger.has_open(step) }
  claim every hop: Hop {
    every cut: Failure {
      steps.count_of(ledger.step_for(hop, cut))
        == if cut is :duct(_) { legs.stage(id).diverted(legs.topology, hop, cut) } else { 0 }
    }
  }

  detour_is_open(legs, ledger, id)
  standby_is_open(legs, ledger, id)
}

proof fn steps_are_as_many(
  steps: [Step],
  wanted: [Contingency],
  ledger: Ledger,
  hop: Hop,
  cut: Failure,
) {
  require are_steps_for(steps, wanted, ledger.layout())
  claim steps.count_of(ledger.step_for(hop, cut)) == wanted.count_of(Contingency { hop, cut })

  if steps.size > 0 {
    last = steps.size - 1
    steps_are_as_many(steps[..last], wanted[..last], ledger, hop, cut)
  }
}

pub spec fn Legs.is_plan(self, plan: [LegId]) -> Bool {
  every j, id in plan {
    @has(id) and every i in 0..j { @stage(plan[i]).hop.link() != @stage(id).hop.link() }
  }
}

pub spec fn Legs.holder(self, id: LegId, ticket: u32) -> Seat? { @users.get(id)?.holder(ticket) }

pub spec fn Legs.has_users(self, id: LegId) -> Bool {
  id < @users.size and not @users[id].is_empty()
}

pub spec fn Legs.are_in_use(self, ids: [LegId]) -> Bool {
  every id in ids {
    any ticket: u32 { @holder(id, ticket) is not none }
  }
}

// Every ticket is still held, for a leg that hasn't changed.
pub spec fn Legs.keeps_seats_of(self, before: Legs) -> Bool {
  every id: LegId {
    every ticket: u32 {
      if before.holder(id, ticket) is some(seat) {
        @holder(id, ticket) == seat and @stage(id) == before.stage(id)
      }
    }
  }
}

// The same for the tickets of all the paths but one.
pub spec fn Legs.keeps_others_seats(self, before: Legs, slot: Slot) -> Bool {
  every id: LegId {
    every ticket: u32 {
      if before.holder(id, ticket) is some(seat) and seat.slot != slot {
        @holder(id, ticket) == seat and @stage(id) == before.stage(id)
      }
    }
  }
}

// Every ticket is still held, the legs in use are as sure as they were, and no other is newly sure.
pub spec fn Legs.keeps_used_of(self, before: Legs) -> Bool {
  @keeps_seats_of(before)
    and (every id: LegId {
      if @has_users(id) { before.has_users(id) and @stage(id) == before.stage(id) }
    })
    and (every id: LegId {
      if @is_sure_of(id) { before.is_sure_of(id) and @stage(id) == before.stage(id) }
    })
    and every id: LegId {
      every ticket: u32 {
        if before.is_sure_of(id) and before.holder(id, ticket) is not none { @is_sure_of(id) }
      }
    }
}

// The same, and no leg has been swept away.
pub spec fn Legs.keeps_all_of(self, before: Legs) -> Bool {
  @keeps_used_of(before) and every id: LegId {
    if before.has(id) { @has(id) and @stage(id) == before.stage(id) }
  }
}

pub spec fn Legs.differs_only_in_users(self, before: Legs) -> Bool {
  identical(self, Legs { ..before, users: @users })
}

pub spec fn Legs.differs_only_in_flags(self, before: Legs) -> Bool {
  identical(self, Legs { ..before, items: @items, topology: @topology })
}

// Only its flags have changed, and it's still sure of all that it was.
pub spec fn Legs.has_only_grown_sure(self, before: Legs) -> Bool {
  @differs_only_in_flags(before) and identical(@topology, before.topology) and every id: LegId {
    if before.is_sure_of(id) { @is_sure_of(id) }
  }
}

pub spec fn Legs.is_sure_of(self, id: LegId) -> Bool { id < @items.size and @items[id].is_sure }

// Its hop is within its capacity under every cut, and so is its detour when that's needed.
pub spec fn is_within_capacity(stage: Stage, topology: Topology, ledger: Ledger) -> Bool {
  ledger.always_fits(stage.hop, 0) and every hop in stage.detour {
    every cut: Failure {
      if stage.is_hit_by(topology, cut) { ledger.fits(hop, cut, 0) }
    }
  }
}

pub spec fn is_safe(stage: Stage, topology: Topology, ledger: Ledger) -> Bool {
  stage.has_whole_detour(topology) and is_within_capacity(stage, topology, ledger)
}

pub spec fn are_all_safe(route: [Stage], topology: Topology, ledger: Ledger) -> Bool {
  every stage in route { is_safe(stage, topology, ledger) }
}

pub spec fn Legs.is_sure_of_all(self, plan: [LegId]) -> Bool {
  every id in plan { @is_sure_of(id) }
}

// A leg is remembered as protected only while it is.
pub spec fn Legs.are_rightly_sure(self, ledger: Ledger) -> Bool {
  opaque
  every id: LegId {
    if @is_sure_of(id) { is_within_capacity(@stage(id), @topology, ledger) }
  }
}

pub proof fn legs_stay_sure(before: Legs, old_ledger: Ledger, legs: Legs, ledger: Ledger) {
  require before.are_rightly_sure(old_ledger), ledger.overloads_no_more_than(old_ledger)
  require legs.keeps_used_of(before) or legs.differs_only_in_users(before)
  require identical(legs.topology, before.topology)
  claim legs.are_rightly_sure(ledger)
}

pub spec fn Legs.matches(self, topology: Topology, ledger: Ledger) -> Bool {
  identical(@topology, topology) and @is_wired_to(ledger)
}

// The ledger's open steps are just the legs', and each leg's standby was opened for the failures
// that would start its detour.
pub spec fn Legs.is_wired_to(self, ledger: Ledger) -> Bool {
  is_wired(@stages, @opened, @topology.ducts, ledger.layout())
}

spec fn is_wired(stages: [Stage], opened: [List<Step>], ducts: Ducts, layout: Layout) -> Bool {
  opaque
  has_cells(stages, opened, ducts, layout)
    and every step: Step { layout.openings(step) == openings(opened, step) }
}

spec fn has_cells(stages: [Stage], opened: [List<Step>], ducts: Ducts, layout: Layout) -> Bool {
  stages.size == opened.size and every id, steps in opened {
    are_steps_for(steps, stages[id].contingencies(ducts), layout)
  }
}

// Whether there is just one step for each of these, in order.
spec fn are_steps_for(steps: [Step], wanted: [Contingency], layout: Layout) -> Bool {
  steps.size == wanted.size and every at, each in wanted {
    steps[at].hop == each.hop and layout.guards(steps[at], each.cut)
  }
}

// The ledger counts every step that a leg has, so it's still open after others are closed.
proof fn steps_are_counted(opened: [List<Step>]) {
  claim every steps in opened {
    every step in steps { openings(opened, step) > 0 }
  }
}

spec fn openings(opened: [List<Step>], step: Step) -> Int {
  opened.sum(steps => steps.count_of(step))
}

spec fn StoredLeg.spells(self, stage: Stage, opened: [Step], steps: [Step]) -> Bool {
  @hop == stage.hop
    and @detour_size == stage.detour.size
    and @detour_size <= @standby_size
    and @standby_size == opened.size
    and @end_of_steps() <= steps.size
    and (every at, step in opened { steps[@first_step + at] == step })
    and every at, hop in stage.detour { opened[at].hop == hop }
}

spec fn is_chain(items: [StoredLeg], first: LegId, chain: [LegId]) -> Bool {
  first == (chain.first() else no_leg) and every j, id in chain {
    id < items.size
      and items[id].next == (chain.get(j + 1) else no_leg)
      and every i in 0..j { chain[i] != id }
  }
}

spec fn is_chained(chains: [List<LegId>], leg: StoredLeg, id: Int) -> Bool {
  chains.get(Int(leg.hop)) is some(chain) and any each in chain { each == id }
}
