// What a path needs of the ledger while it has several plans, and whether that has room to grow.
//
// Each packet takes only one of them, so on each hop and under each cut, the path needs the most
// that any of them does, and not their sum. That makes a detour free on a hop where another plan
// has more working traffic.

import ./ducts { Failure }
import ./ledger { Layout, Ledger, Step }
import ./legs { LegId, Legs, standby_is_open }
import ./stage { load_of, load_splits }
import ./tally { StepTally, Tally }
import ./topology { Bandwidth, Hop, Link, Topology }

// These count in units of the path's bandwidth.
pub type Need {
  working: Tally,
  peaks: StepTally = StepTally.new(),  // What a step's hop would carry in all under its cut.
}

pub fn Need.new(topology: Topology) -> Need {
  Need { working: Tally.new(2 * topology.link_count()) }
}

// How many times it needs the path's bandwidth on a hop, after one more failure.
pub spec fn Need.load(self, layout: Layout, hop: Hop, cut: Failure) -> Int {
  @load_at(layout.step_for(hop, cut))
}

spec fn Need.load_at(self, step: Step) -> Int {
  max(@working.hops.count_of(step.hop), @peaks.count_of(step))
}

pub spec fn Need.is_open_in(self, layout: Layout) -> Bool { layout.has_open(@peaks.steps) }

inline fn Need.peak(self, layout: ProofOnly<Layout>, step: Step) -> u32 {
  proved require @is_open_in(layout) and layout.openings(step) > 0
  claim result == @load_at(step)

  max(@working.count(step.hop), @peaks.count(layout, step))
}

// Forgets what it had, and covers just this plan. A hop has working traffic twice if a detour in
// use takes traffic over it again.
pub fn Need.start(edit self, ledger: ProofOnly<Ledger>, legs: Legs, plan: [LegId]) {
  spec layout = ledger.layout()
  proved require legs.is_wired_to(ledger) and legs.is_plan(plan)
  claim @is_open_in(layout)
  claim every hop: Hop {
    every cut: Failure { @load(layout, hop, cut) == legs.load_of(plan, hop, cut) }
  } by {
    load_splits(legs.stages_of(plan), legs.topology, hop, cut)
  }

  spec route = legs.stages_of(plan)
  @working.clear()
  @peaks.clear()
  for at, id in plan {
    invariant every hop: Hop {
      @working.hops.count_of(hop) == route[..at].sum(stage => stage.working(legs.topology, hop))
    }

    @working.push(legs.at(id).hop)
    if legs.at(id).is_cut { @working.push_all(legs.detour(id)) }
  }

  for at, id in plan {
    invariant @is_open_in(layout)
    invariant every hop: Hop {
      every cut: Failure {
        @load(layout, hop, cut)
          == route.sum(stage => stage.working(legs.topology, hop))
            + route[..at].sum(stage => stage.standby(legs.topology, hop, cut))
      }
    }

    proof standby_is_open(legs, ledger, id)
    if not legs.at(id).is_cut { @add_standby(proof_only(layout), legs.standby(id)) }
  }
}

inline fn Need.add_standby(edit self, layout: ProofOnly<Layout>, steps: [Step]) {
  proved require @is_open_in(layout) and layout.has_open(steps)
  claim @is_open_in(layout)
  claim every step: Step {
    @load_at(step) == (old self).load_at(step) + steps.count_of(step)
  }

  for step in steps { @peaks.set(layout, step, @peak(layout, step) + 1) }
}

// Books this much for all of it, or cancels that if the amount is negative.
pub fn Need.book(self, edit ledger: Ledger, amount: Int) {
  spec layout = (old ledger).layout()
  proved require @is_open_in(layout)
  claim ledger.has_steps_of(old ledger)
  claim every hop: Hop {
    every cut: Failure {
      ledger.load(hop, cut) == (old ledger).load(hop, cut) + amount * @load(layout, hop, cut)
    }
  }

  for at, step in @peaks.steps {
    invariant ledger.has_steps_of(old ledger)
    invariant every hop: Hop {
      every cut: Failure {
        extra = @load(layout, hop, cut) - @working.hops.count_of(hop)
        ledger.load(hop, cut) - (old ledger).load(hop, cut)
          == if @peaks.steps[..at].has(layout.step_for(hop, cut)) { amount * extra } else { 0 }
      }
    }

    standby = @peak(proof_only(layout), step) - @working.count(step.hop)
    ledger.change_standby(step, amount * standby)
  }

  ledger.change_all_working(@working.hops, amount)
}

// The links that some failure would overfill, if this much more were booked for all of it. One duct
// can start any number of detours over a hop, so the products may not fit in an Int.
pub fn Need.links_without_room(
  self,
  ledger: Ledger,
  topology: Topology,
  rise: Bandwidth,
) -> Set<Link> {
  proved require @is_open_in(ledger.layout())
  claim every hop: Hop {
    every cut: Failure {
      if @outgrows(ledger, topology, rise, hop, cut) { result.has(hop.link()) }
    }
  }

  claim every link in result { @outgrows_link(ledger, topology, rise, link) }

  var full = Set<Link>()
  for at, hop in @working.hops {
    invariant every link in full { @outgrows_link(ledger, topology, rise, link) }
    invariant every each in @working.hops[..at] {
      full.has(each.link()) or every cut: Failure {
        rise * @working.hops.count_of(each) <= ledger.slack(topology, each, cut)
      }
    }

    if i128(rise) * @working.count(hop) > ledger.room_to_grow(topology, hop) {
      full.add(hop.link())
    }
  }

  spec first = full
  for at, step in @peaks.steps {
    invariant every link in full { @outgrows_link(ledger, topology, rise, link) }
    invariant every link in first { full.has(link) }
    invariant every each in @peaks.steps[..at] {
      full.has(each.hop.link()) or every cut: Failure {
        if ledger.guards(each, cut) {
          rise * @load_at(each) <= ledger.slack(topology, each.hop, cut)
        }
      }
    }

    times = @peak(proof_only(ledger.layout()), step)
    if i128(rise) * times > ledger.room_to_grow_at(topology, step) { full.add(step.hop.link()) }
  }

  full
}

spec fn Need.outgrows(
  self,
  ledger: Ledger,
  topology: Topology,
  rise: Int,
  hop: Hop,
  cut: Failure,
) -> Bool {
  times = @load(ledger.layout(), hop, cut)
  times > 0 and rise * times > ledger.slack(topology, hop, cut)
}

spec fn Need.outgrows_link(
  self,
  ledger: Ledger,
  topology: Topology,
  rise: Int,
  link: Link,
) -> Bool {
  any hop: Hop {
    hop.link() == link and any cut: Failure { @outgrows(ledger, topology, rise, hop, cut) }
  }
}

// Grows to cover another need, and books this much for what that adds.
pub fn Need.include(edit self, edit ledger: Ledger, other: Need, amount: Int) {
  spec layout = (old ledger).layout()
  proved require @is_open_in(layout) and other.is_open_in(layout)
  claim @is_open_in(layout) and @has_booked_growth(old self, ledger, old ledger, amount)
  claim every step: Step {
    @load_at(step) == max((old self).load_at(step), other.load_at(step))
  }

  @include_working(edit ledger, other.working, amount)
  spec between = self
  for at, step in other.peaks.steps {
    invariant @is_open_in(layout) and @has_booked_growth(old self, ledger, old ledger, amount)
    invariant every each: Step {
      done = if other.peaks.steps[..at].has(each) { other.peaks.count_of(each) } else { 0 }
      @load_at(each) == max(between.load_at(each), done)
    }

    (mine, theirs) = (@peak(proof_only(layout), step), other.peaks.count(proof_only(layout), step))
    if theirs <= mine { continue }

    @peaks.set(proof_only(layout), step, theirs)
    if amount != 0 { ledger.change_standby(step, amount * (theirs - mine)) }
  }
}

// Where the working traffic grows, that much less has to stand by.
inline fn Need.include_working(edit self, edit ledger: Ledger, working: Tally, amount: Int) {
  spec layout = (old ledger).layout()
  proved require @is_open_in(layout)
  claim @is_open_in(layout) and @has_booked_growth(old self, ledger, old ledger, amount)
  claim every step: Step {
    @load_at(step) == max((old self).load_at(step), working.hops.count_of(step.hop))
  }

  if amount != 0 { @cancel_standby_below(edit ledger, working, amount) }
  old_hops = @working.hops.size
  @working.grow_to(working)
  if amount != 0 { ledger.change_all_working(@working.hops[old_hops..], amount) }
}

inline fn Need.cancel_standby_below(self, edit ledger: Ledger, working: Tally, amount: Int) {
  spec layout = (old ledger).layout()
  proved require @is_open_in(layout)
  claim ledger.has_steps_of(old ledger)
  claim every hop: Hop {
    every cut: Failure {
      ledger.load(hop, cut)
        == (old ledger).load(hop, cut) - amount * @standby_below(working, layout.step_for(hop, cut))
    }
  }

  for at, step in @peaks.steps {
    invariant every hop: Hop {
      every cut: Failure {
        each = layout.step_for(hop, cut)
        (old ledger).load(hop, cut) - ledger.load(hop, cut)
          == if @peaks.steps[..at].has(each) { amount * @standby_below(working, each) } else { 0 }
      }
    }

    (mine, theirs) = (@working.count(step.hop), working.count(step.hop))
    if theirs > mine {
      ledger.change_standby(step, -amount * (min(@peak(proof_only(layout), step), theirs) - mine))
    }
  }
}

// How much of what stands by at a step would be within this other working traffic.
spec fn Need.standby_below(self, working: Tally, step: Step) -> Int {
  max(min(@load_at(step), working.hops.count_of(step.hop)) - @working.hops.count_of(step.hop), 0)
}

// Whether the ledger has changed by this much for each unit that the need has grown.
pub spec fn Need.has_booked_growth(
  self,
  before: Need,
  ledger: Ledger,
  old_ledger: Ledger,
  amount: Int,
) -> Bool {
  layout = old_ledger.layout()
  ledger.has_steps_of(old_ledger) and every hop: Hop {
    every cut: Failure {
      ledger.load(hop, cut)
        == old_ledger.load(hop, cut)
          + amount * (@load(layout, hop, cut) - before.load(layout, hop, cut))
    }
  }
}
