// What a path asks of the ledger.
//
// A plan needs its bandwidth as working traffic on its route, and on the detours that are in use. A
// cut link keeps its own reservation, because the traffic comes back when it's repaired. Its other
// detours are on standby.
//
// A path may have several plans while it moves, and then `need` works out what they need together.

import ./ducts { Failure }
import ./label_path { LabelPath, largest_load }
import ./ledger { Ledger, Step }
import ./legs { LegId, Legs, detour_is_open, standby_is_open }
import ./need { Need }
import ./stage { Stage, detour_crosses_once, is_simple_route, load_of }
import ./tally { StepTally }
import ./topology { Bandwidth, Hop, Link, Topology }

// This is only scratch space.
pub type Bookkeeper {
  need: Need,
  next: Need,  // That of the plan that is being included.
  steps: StepTally = StepTally.new(),
}

pub fn Bookkeeper.new(topology: Topology) -> Bookkeeper {
  Bookkeeper { need: Need.new(topology), next: Need.new(topology) }
}

// Books this much for a plan, or cancels it if the amount is negative.
pub fn change_plan(edit ledger: Ledger, legs: Legs, plan: [LegId], amount: Int) {
  proved require legs.is_wired_to(ledger) and legs.is_plan(plan)
  claim ledger.has_steps_of(old ledger)
  claim every hop: Hop {
    every cut: Failure {
      ledger.load(hop, cut) == (old ledger).load(hop, cut) + amount * legs.load_of(plan, hop, cut)
    }
  }

  for id in plan { legs.prefetch_detour(id) }
  for at, id in plan {
    invariant every hop: Hop {
      every cut: Failure {
        ledger.load(hop, cut)
          == (old ledger).load(hop, cut)
            + amount * legs.stages_of(plan)[..at].sum(stage => stage.load(legs.topology, hop, cut))
      }
    }

    change_leg(edit ledger, legs, id, amount)
  }
}

inline fn change_leg(edit ledger: Ledger, legs: Legs, id: LegId, amount: Int) {
  proved require legs.is_wired_to(ledger) and legs.has(id)
  claim ledger.has_steps_of(old ledger)
  claim every hop: Hop {
    every cut: Failure {
      ledger.load(hop, cut)
        == (old ledger).load(hop, cut) + amount * legs.stage(id).load(legs.topology, hop, cut)
    }
  }

  proof standby_is_open(legs, ledger, id)
  ledger.change_working(legs.at(id).hop, amount)
  if legs.at(id).is_cut {
    ledger.change_all_working(legs.detour_hops(id), amount)
  } else {
    ledger.change_all_standby(legs.standby(id), amount)
  }
}

// The same for all of a path's plans. That covers each of them under every cut.
pub fn Bookkeeper.change_path(
  edit self,
  edit ledger: Ledger,
  legs: Legs,
  path: LabelPath,
  amount: Int,
) {
  proved require legs.is_wired_to(ledger) and path.is_spelled_by(legs)
  claim ledger.has_steps_of(old ledger)
  claim every hop: Hop {
    every cut: Failure {
      ledger.load(hop, cut)
        == (old ledger).load(hop, cut) + amount * path.load(legs.topology, hop, cut)
    }
  }

  if not path.is_moving() {
    change_plan(edit ledger, legs, path.active.plan(), amount)
    return
  }

  @survey(edit ledger, legs, path)
  @need.book(edit ledger, amount)
}

pub inline fn Bookkeeper.book(edit self, edit ledger: Ledger, legs: Legs, path: LabelPath) {
  proved require legs.is_wired_to(ledger) and path.is_spelled_by(legs)
  claim ledger.has_steps_of(old ledger)
  claim every hop: Hop {
    every cut: Failure {
      ledger.load(hop, cut) == (old ledger).load(hop, cut) + path.demand(legs.topology, hop, cut)
    }
  }

  @change_path(edit ledger, legs, path, path.request.bandwidth)
}

// A path's links mustn't go down or come back between its booking and this.
pub inline fn Bookkeeper.cancel(edit self, edit ledger: Ledger, legs: Legs, path: LabelPath) {
  proved require legs.is_wired_to(ledger) and path.is_spelled_by(legs)
  claim ledger.has_steps_of(old ledger)
  claim every hop: Hop {
    every cut: Failure {
      ledger.load(hop, cut) == (old ledger).load(hop, cut) - path.demand(legs.topology, hop, cut)
    }
  }

  @change_path(edit ledger, legs, path, -path.request.bandwidth)
}

// Lets `look` see the ledger with only the other paths in it. It may plan, but mustn't book.
pub inline fn Bookkeeper.without<T>(
  edit self,
  edit ledger: Ledger,
  edit legs: Legs,
  path: LabelPath,
  look: fn(edit Ledger, edit Legs) -> T,
) -> T {
  proved require legs.is_wired_to(ledger) and path.is_spelled_by(legs)

  @cancel(edit ledger, legs, path)
  answer = look(edit ledger, edit legs)
  @book(edit ledger, legs, path)
  answer
}

// Like `change_path`, for what one more plan needs beyond those that the path has.
pub fn Bookkeeper.change_extra(
  edit self,
  edit ledger: Ledger,
  legs: Legs,
  path: LabelPath,
  extra: [LegId],
  amount: Int,
) {
  proved require legs.is_wired_to(ledger) and path.is_spelled_by(legs) and legs.is_plan(extra)
  claim ledger.has_steps_of(old ledger)
  claim every hop: Hop {
    every cut: Failure {
      excess = path.excess(legs.stages_of(extra), legs.topology, hop, cut)
      ledger.load(hop, cut) == (old ledger).load(hop, cut) + amount * excess
    }
  }

  if not path.is_moving() and is_same_traffic(legs, path.active.plan(), extra) {
    @change_extra_detours(edit ledger, legs, path.active.plan(), extra, amount)
    return
  }

  @survey(edit ledger, legs, path)
  @next.start(proof_only(ledger), legs, extra)
  @need.include(edit ledger, @next, amount)
}

// The links that lack the room for a path that is booked to have this much more. It books nothing.
pub fn Bookkeeper.links_without_room(
  edit self,
  edit ledger: Ledger,
  topology: Topology,
  legs: Legs,
  path: LabelPath,
  rise: Bandwidth,
) -> Set<Link> {
  proved require legs.matches(topology, ledger) and path.is_spelled_by(legs)
  claim ledger.has_loads_of(old ledger) and ledger.has_steps_of(old ledger)
  claim every link: Link {
    result.has(link) == path.outgrows(link, rise, topology, old ledger)
  }

  @survey(edit ledger, legs, path)
  @need.links_without_room(ledger, topology, rise)
}

// Works out what a path needs, and books nothing.
fn Bookkeeper.survey(edit self, edit ledger: Ledger, legs: Legs, path: LabelPath) {
  proved require legs.is_wired_to(ledger) and path.is_spelled_by(legs)
  claim ledger.has_loads_of(old ledger)
    and ledger.has_steps_of(old ledger)
    and @need.is_open_in(ledger.layout())
  claim every hop: Hop {
    every cut: Failure {
      @need.load(ledger.layout(), hop, cut) == path.load(legs.topology, hop, cut)
    }
  }

  @need.start(proof_only(ledger), legs, path.active.plan())
  for at in 1..path.tunnel_count() {
    invariant every hop: Hop {
      every cut: Failure {
        @need.load(ledger.layout(), hop, cut)
          == largest_load(path.tunnels()[..at], legs.topology, hop, cut)
      }
    }

    @next.start(proof_only(ledger), legs, path.tunnel(at).plan())
    @need.include(edit ledger, @next, 0)
  }
}

// Whether two plans differ only in detours that aren't in use, and that no duct's cut would start.
fn is_same_traffic(legs: Legs, a: [LegId], b: [LegId]) -> Bool {
  claim if result and legs.is_plan(a) {
    has_same_traffic(legs.stages_of(a), legs.stages_of(b), legs.topology)
  }

  if a.size != b.size { return false }

  for at, id in a {
    leg = legs.at(id)
    if id != b[at] and (leg.hop != legs.at(b[at]).hop or leg.is_cut or leg.lies_in_duct) {
      return false
    }
  }

  true
}

fn Bookkeeper.change_extra_detours(
  edit self,
  edit ledger: Ledger,
  legs: Legs,
  booked: [LegId],
  extra: [LegId],
  amount: Int,
) {
  spec before = legs.stages_of(booked)
  spec after = legs.stages_of(extra)
  proved require legs.is_wired_to(ledger) and legs.is_plan(booked) and legs.is_plan(extra)
  proved require has_same_traffic(before, after, legs.topology)
  claim ledger.has_steps_of(old ledger)
  claim every hop: Hop {
    every cut: Failure {
      ledger.load(hop, cut)
        == (old ledger).load(hop, cut) + amount * excess(before, after, legs.topology, hop, cut)
    }
  }

  for at, id in extra {
    invariant ledger.has_steps_of(old ledger)
    invariant every hop: Hop {
      every cut: Failure {
        ledger.load(hop, cut)
          == (old ledger).load(hop, cut)
            + amount * excess(before[..at], after[..at], legs.topology, hop, cut)
      }
    }

    proof excess_adds_up(before, after, legs.topology, at)
    if id != booked[at] {
      @change_extra_detour(edit ledger, legs, booked[at], id, amount)
    }
  }
}

// Books the steps of one leg's detour that another leg over the same hop doesn't have.
inline fn Bookkeeper.change_extra_detour(
  edit self,
  edit ledger: Ledger,
  legs: Legs,
  booked: LegId,
  extra: LegId,
  amount: Int,
) {
  spec before = legs.stage(booked)
  spec after = legs.stage(extra)
  proved require legs.is_wired_to(ledger) and before.hop == after.hop
  claim ledger.has_steps_of(old ledger)
  claim every hop: Hop {
    every cut: Failure {
      ledger.load(hop, cut)
        == (old ledger).load(hop, cut) + if adds_to(after, before, hop, cut) { amount } else { 0 }
    }
  }

  proof {
    detour_is_open(legs, ledger, booked)
    detour_is_open(legs, ledger, extra)
  }

  spec layout = ledger.layout()
  @steps.clear()
  for at, step in legs.detour(booked) {
    invariant every each: Step {
      @steps.count_of(each) == Int(legs.detour(booked)[..at].has(each))
    }

    @steps.set(proof_only(layout), step, 1)
  }

  for at, step in legs.detour(extra) {
    invariant ledger.has_steps_of(old ledger)
    invariant every hop: Hop {
      every cut: Failure {
        each = layout.step_for(hop, cut)
        times = if legs.detour(booked).has(each) {
          0
        } else {
          legs.detour(extra)[..at].count_of(each)
        }

        ledger.load(hop, cut) == (old ledger).load(hop, cut) + amount * times
      }
    }

    if @steps.count(proof_only(layout), step) == 0 { ledger.change_standby(step, amount) }
  }

  prove every hop: Hop { after.detour.count_of(hop) == Int(after.detour.has(hop)) }
}

spec fn has_same_traffic(a: [Stage], b: [Stage], topology: Topology) -> Bool {
  a.size == b.size and every at, stage in a {
    stage == b[at]
      or (stage.hop == b[at].hop
        and not stage.is_cut(topology)
        and not topology.ducts.hold(stage.hop.link()))
  }
}

spec fn excess(before: [Stage], after: [Stage], topology: Topology, hop: Hop, cut: Failure) -> Int {
  max(load_of(after, topology, hop, cut) - load_of(before, topology, hop, cut), 0)
}

// Whether a cut would take one leg's traffic over a hop, and not the other's.
spec fn adds_to(stage: Stage, other: Stage, hop: Hop, cut: Failure) -> Bool {
  cut == :link(stage.hop.link()) and stage.detour.has(hop) and not other.detour.has(hop)
}

// Under any one cut, two such routes differ in the load of one leg at most.
proof fn excess_adds_up(a: [Stage], b: [Stage], topology: Topology, at: Int) {
  require has_same_traffic(a, b, topology), is_simple_route(a), is_simple_route(b), 0 <= at < a.size
  claim every hop: Hop {
    every cut: Failure {
      excess(a[..at + 1], b[..at + 1], topology, hop, cut)
        == excess(a[..at], b[..at], topology, hop, cut) + Int(adds_to(b[at], a[at], hop, cut))
    }
  } by {
    detour_crosses_once(a[at], hop)
  }
}
