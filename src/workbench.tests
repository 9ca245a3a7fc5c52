// The parts of a backbone that hold and find plans, for tests of each of them.

import ./bookings
import ./ledger { Ledger }
import ./legs { LegId, Legs }
import ./planner { Planner, Request }
import ./shapes
import ./topology { Bandwidth, Hop, Link, Router, Topology }

pub data Workbench { topology: Topology, ledger: Ledger, legs: Legs, planner: Planner }

pub fn Workbench.new(take topology: Topology) -> Workbench {
  Workbench {
    ledger: Ledger.new(topology),
    legs: Legs.new(topology),
    planner: Planner.new(topology),
    topology,
  }
}

// The hops that visit these routers in order.
pub fn Workbench.hops(self, routers: [u32]) -> List<Hop> {
  if routers.is_empty() { [] } else { shapes.hops(@topology, routers) }
}

pub fn Workbench.leg(edit self, ends: [u32], detour: [u32]) -> LegId {
  (hop, steps) = (@hops(ends)[0], @hops(detour))
  @legs.put(@topology, edit @ledger, hop, steps, [])
}

pub fn Workbench.plan(edit self, from: u32, to: u32, bandwidth: Bandwidth) -> List<LegId> {
  request = Request { source: Router(from), destination: Router(to), bandwidth }
  @planner.plan(@topology, edit @ledger, edit @legs, request, []) else []
}

pub fn Workbench.plan_along(edit self, routers: [u32], bandwidth: Bandwidth) -> List<LegId> {
  route = @hops(routers)
  @planner.add_detours(@topology, edit @ledger, edit @legs, route, bandwidth)
}

// Each leg's hop and detour.
pub fn Workbench.spell(self, plan: [LegId]) -> List<(Hop, List<Hop>)> {
  plan.map(id => (@legs.at(id).hop, @legs.detour_hops(id)))
}

pub fn Workbench.book(edit self, plan: [LegId], amount: Int) {
  bookings.change_plan(edit @ledger, @legs, plan, amount)
}

pub fn Workbench.set_up(edit self, link: Link, is_up: Bool) {
  @topology.set_cut(:link(link), not is_up)
  @ledger.follow_link_state(link, is_up)
  @legs.follow_link_states(@topology, @ledger, [link])
}
