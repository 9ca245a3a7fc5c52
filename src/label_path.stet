// What the backbone remembers about one path.

import idmap
import ./fabric { Tunnel }
import ./forwarding { Label }
import ./ledger { Demand, Ledger }
import ./plan { Plan }
import ./planner { Request }
import ./topology { Topology }

// Names a path in the Backbone that reserved it. A released path's id is never used again.
pub type PathId = distinct u64

internal fn PathId.key(self) -> idmap.Id<LabelPath> { idmap.Id.from_number(u64(self)) }

pub type Protection =
  | required     // Refuse a route unless every link has a detour.
  | best_effort  // Accept it, with the detours that there are.

pub type Status =
  | protected    // It would survive any one cut, at its full bandwidth.
  | unprotected  // Its route is whole, but some cut would break it or overload one of its links.
  | on_detour    // A link of its route is down, and its packets are going around.
  | broken       // A link of its route is down, with no way around, so its packets are lost.

pub data LabelPath {
  request: Request,
  protection: Protection,
  active: Tunnel,
  entrance: Label,                  // What the source puts on each new packet.
  booked: Demand = Demand.empty(),  // What the ledger holds for it.
  last_sent: Duration? = none,
  is_released: Bool = false,  // If so, it's kept only for the packets that are still in it.
}

// The last moment at which a packet may be in one of its tunnels, or none if none was ever sent.
pub fn LabelPath.busy_until(self, topology: Topology) -> Duration? {
  sent = try @last_sent
  sent + @active.plan.longest_transit(topology)
}

pub fn LabelPath.demand(self, topology: Topology) -> Demand { Demand.of(@active.plan, topology) }

pub fn LabelPath.status(self, topology: Topology, ledger: Ledger) -> Status {
  if @active.plan.is_broken(topology) { return :broken }
  if @active.plan.is_cut(topology) { return :on_detour }
  if is_protected(@active.plan, topology, ledger) { :protected } else { :unprotected }
}

fn is_protected(plan: Plan, topology: Topology, ledger: Ledger) -> Bool {
  not plan.is_cut(topology) and plan.unguarded_link(topology) is none and ledger.covers(plan)
}
