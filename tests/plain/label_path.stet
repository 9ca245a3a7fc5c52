// What the backbone remembers about one path.

import idmap
import ./fabric { Tunnel }
import ./forwarding { Label }
import ./ledger { Demand, Ledger }
import ./plan { Plan }
import ./planner { Request }
import ./topology { Topology }

// Names a path in the Backbone that reserved it. A released path's id is never used again.
pub type PathId = distinct u64

internal fn PathId.key(self) -> idmap.Id<LabelPath> { idmap.Id.from_number(u64(self)) }

pub type Protection =
  | required     // Refuse a route unless every link has a detour.
  | best_effort  // Accept it, with the detours that there are.

pub type Status =
  | protected    // It would survive any one cut, at its full bandwidth.
  | unprotected  // Its route is whole, but some cut could lose its packets or overload its links.
  | on_detour    // A link of its route is down, and its packets are going around.
  | broken       // A link of its route is down, with no way around, so its packets are lost.

pub data LabelPath {
  request: Request,
  protection: Protection,
  active: Tunnel,
  entrance: Label,  // What the source puts on each new packet, to send it into the active tunnel.
  replacement: Tunnel? = none,  // This is being installed, and has no packets.
  draining: List<Draining> = [],
  // Those that may still have packets, though their links are repaired.
  emptying_detours: Size = 0,
  moves_begun: Int = 0,
  booked: Demand = Demand.empty(),  // What the ledger holds for it.
  last_sent: Duration? = none,
  is_released: Bool = false,  // If so, it's kept only for the packets that are still in it.
}

// A tunnel that the path has moved off, but that may still have packets in it.
pub data Draining { tunnel: Tunnel, empty_at: Duration }

// The plan that the path will be on once it has finished moving.
pub fn LabelPath.newest_plan(self) -> read Plan {
  if @replacement is some(tunnel) { tunnel.plan } else { @active.plan }
}

pub fn LabelPath.each_tunnel(self, visit: fn(Tunnel)) {
  visit(@active)
  if @replacement is some(tunnel) { visit(tunnel) }
  for each in @draining { visit(each.tunnel) }
}

pub fn LabelPath.any_plan(self, matches: fn(Plan) -> Bool) -> Bool {
  var is_found = false
  @each_tunnel(tunnel => { is_found = is_found or matches(tunnel.plan) })
  is_found
}

// The last moment at which a packet may be in one of its tunnels, or none if that has passed.
pub fn LabelPath.busy_until(self, topology: Topology, now: Duration) -> Duration? {
  sent = try @last_sent
  var last = sent
  @each_tunnel(tunnel => {
    last = max(last, sent + tunnel.plan.longest_transit(topology))
  })

  if last >= now { last } else { none }
}

pub fn LabelPath.demand(self, topology: Topology) -> Demand {
  var demand = Demand.of(@active.plan, topology)
  if @replacement is some(tunnel) { demand = demand.either(Demand.of(tunnel.plan, topology)) }
  for each in @draining {
    demand = demand.either(Demand.of(each.tunnel.plan, topology))
  }

  demand
}

pub fn LabelPath.status(self, topology: Topology, ledger: Ledger) -> Status {
  if @active.plan.is_broken(topology) { return :broken }
  if @active.plan.is_cut(topology) { return :on_detour }

  // A detour has no detours of its own.
  if @emptying_detours > 0 { return :unprotected }

  // The promise covers the packets that are still on an old route, and those about to take a new
  // one.
  if @any_plan(plan => not is_protected(plan, topology, ledger)) {
    :unprotected
  } else {
    :protected
  }
}

fn is_protected(plan: Plan, topology: Topology, ledger: Ledger) -> Bool {
  plan.is_intact(topology) and ledger.covers(plan, topology)
}
