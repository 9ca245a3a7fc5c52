// What a path needs of the ledger while it has several plans.
//
// Each packet takes only one of them, so on each hop and under each cut, the path needs the most
// that any of them does, and not their sum. That makes a detour free on a hop where another plan
// has more working traffic.

import ./ledger { Layout, Ledger, Step }
import ./legs { LegId, Legs, detour_is_open }
import ./stage { load_of, load_splits }
import ./tally { StepSet, Tally }
import ./topology { Hop, Link, Topology }

// Each item of `working` and `standby` stands for the path's bandwidth once.
pub type Need {
  working: Tally,
  standby: StepSet = StepSet.new(),

  // The same for the plan that is being included. These are kept only for their memory.
  crossings: Tally,
  steps: List<Step> = [],
}

pub fn Need.new(topology: Topology) -> Need {
  empty = Tally.new(2 * topology.link_count())
  Need { working: empty, crossings: empty }
}

// How many times it needs the path's bandwidth on a hop, if one more link is cut.
pub spec fn Need.load(self, layout: Layout, hop: Hop, cut: Link) -> Int {
  @working.hops.count_of(hop) + Int(@standby.steps.has(layout.step_for(hop, cut)))
}

pub spec fn Need.is_open_in(self, layout: Layout) -> Bool { layout.has_open(@standby.steps) }

// Forgets what it had, and covers just this plan.
pub fn Need.start(edit self, ledger: ProofOnly<Ledger>, legs: Legs, plan: [LegId]) {
  proved require legs.is_wired_to(ledger) and legs.is_plan(plan)
  claim @is_open_in(ledger.layout())
  claim every hop: Hop {
    every cut: Link {
      @load(ledger.layout(), hop, cut) == legs.load_of(plan, hop, cut)
    }
  }

  list_loads(legs, ledger, plan, edit @working, edit @steps)
  @standby.clear()
  _ = @standby.add_all(proof_only(ledger.layout()), @steps)
}

// Books this much for all of it, or cancels that if the amount is negative.
pub fn Need.book(self, edit ledger: Ledger, amount: Int) {
  proved require @is_open_in(ledger.layout())
  claim ledger.has_steps_of(old ledger)
  claim every hop: Hop {
    every cut: Link {
      ledger.load(hop, cut)
        == (old ledger).load(hop, cut) + amount * @load(ledger.layout(), hop, cut)
    }
  }

  ledger.change_all_standby(@standby.steps, amount)
  ledger.change_all_working(@working.hops, amount)
}

// Grows to cover one more plan, and books this much for what that adds.
pub fn Need.include(edit self, edit ledger: Ledger, legs: Legs, plan: [LegId], amount: Int) {
  spec layout = (old ledger).layout()
  proved require legs.is_wired_to(ledger) and legs.is_plan(plan) and @is_open_in(layout)
  claim ledger.has_steps_of(old ledger) and @is_open_in(layout)
  claim every hop: Hop {
    every cut: Link {
      @load(layout, hop, cut)
        == max((old self).load(layout, hop, cut), legs.load_of(plan, hop, cut))
    }
  }

  claim every hop: Hop {
    every cut: Link {
      ledger.load(hop, cut)
        == (old ledger).load(hop, cut)
          + amount * (@load(layout, hop, cut) - (old self).load(layout, hop, cut))
    }
  }

  list_loads(legs, proof_only(ledger), plan, edit @crossings, edit @steps)
  freed = @standby.remove_where(step => @crossings.count(step.hop) > @working.count(step.hop))
  @steps.retain(step => @crossings.count(step.hop) >= @working.count(step.hop))
  old_steps = @standby.add_all(proof_only(layout), @steps)
  old_hops = @working.hops.size
  @working.grow_to(@crossings)
  prove every hop: Hop {
    every cut: Link {
      step = layout.step_for(hop, cut)
      @load(layout, hop, cut) - (old self).load(layout, hop, cut)
        == @working.hops[old_hops..].count_of(hop)
          + @standby.steps[old_steps..].count_of(step)
          - freed.count_of(step)
    }
  }

  if amount == 0 { return }
  ledger.change_all_working(@working.hops[old_hops..], amount)
  ledger.change_all_standby(@standby.steps[old_steps..], amount)
  ledger.change_all_standby(freed, -amount)
}

// Lists the hops that a plan's traffic takes now, and the steps that it has on standby. A hop is
// listed twice if a detour in use takes traffic over it again.
fn list_loads(
  legs: Legs,
  ledger: ProofOnly<Ledger>,
  plan: [LegId],
  edit working: Tally,
  edit standby: List<Step>,
) {
  proved require legs.is_wired_to(ledger) and legs.is_plan(plan)
  claim every step in standby { ledger.has_open(step) }
  claim every hop: Hop {
    every cut: Link {
      legs.load_of(plan, hop, cut)
        == working.hops.count_of(hop) + Int(standby.has(ledger.step_for(hop, cut)))
    }
  } by {
    load_splits(legs.stages_of(plan), legs.topology, hop, cut)
  }

  spec route = legs.stages_of(plan)
  working.clear()
  standby.clear()
  for at, id in plan {
    invariant every hop: Hop {
      working.hops.count_of(hop) == route[..at].sum(stage => stage.working(legs.topology, hop))
    }

    invariant every hop: Hop {
      every cut: Link {
        standby.has(ledger.step_for(hop, cut))
          == any k in 0..at { route[k].stands_by(legs.topology, hop, cut) }
      }
    }

    proof detour_is_open(legs, ledger, id)
    working.push(legs.at(id).hop)
    if legs.at(id).is_cut {
      working.push_all(legs.detour(id))
    } else {
      standby.extend(legs.detour(id))
    }
  }
}
