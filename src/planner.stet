// Finds routes and detours that have room. It books nothing.

import ./ledger { Ledger }
import ./plan { Leg, Plan }
import ./search { Search }
import ./topology { Bandwidth, Hop, Link, Router, Topology }

pub data Request { source: Router, destination: Router, bandwidth: Bandwidth }

// The search's memory is kept, so that looking for a detour costs only as much as it visits.
pub type Planner { search: Search }

pub fn Planner.new(topology: Topology) -> Planner { Planner { search: Search.new(topology) } }

// Returns the quickest plan found that has a detour around every link, or failing that the
// quickest of all. `held` has hops that the path has reserved already, and so may always use.
pub fn Planner.plan(
  edit self,
  topology: Topology,
  ledger: Ledger,
  request: Request,
  held: [Hop],
) -> Plan? {
  Request { source, destination, bandwidth } = request
  @search.aim_at(destination)

  var quickest: Plan? = none, unguarded = Set<Hop>()
  loop {
    route = @quickest_route(topology, source, destination, hop => {
      can_carry(ledger, hop, bandwidth, held) and not unguarded.has(hop)
    }) else return quickest

    plan = @add_detours(topology, ledger, route, bandwidth)
    if plan.legs.all(leg => leg.has_detour()) { return plan }

    // Each pass rules out at least one more hop, so the loop ends.
    for leg in plan.legs {
      if not leg.has_detour() { unguarded.add(leg.hop) }
    }

    if quickest is none { quickest = plan }
  }
}

// Whether a path's route may use this hop, if its link is up.
pub fn can_carry(ledger: Ledger, hop: Hop, bandwidth: Bandwidth, held: [Hop]) -> Bool {
  ledger.budget(hop).has_room(bandwidth) or held.has(hop)
}

// Gives each hop of a route the quickest detour that has room, if there is one. The detours guard
// different links, so they don't compete with each other.
pub fn Planner.add_detours(
  edit self,
  topology: Topology,
  ledger: Ledger,
  route: [Hop],
  bandwidth: Bandwidth,
) -> Plan {
  var legs = List<Leg>()
  for hop in route {
    detour = @quickest_route(topology, topology.source(hop), topology.target(hop), step => {
      step.link() != hop.link() and has_room_for_detour(ledger, step, hop, route, bandwidth)
    })

    legs.push(Leg { hop, detour: detour else [] })
  }

  Plan { legs }
}

fn has_room_for_detour(
  ledger: Ledger,
  step: Hop,
  guarded: Hop,
  route: [Hop],
  bandwidth: Bandwidth,
) -> Bool {
  budget = ledger.budget(step)

  // If the route has this hop too, the traffic will cross it twice.
  budget.has_room_if_cut(guarded.link(), 2 * bandwidth)
    or (budget.has_room_if_cut(guarded.link(), bandwidth) and not route.has(step))
}

// How long a message takes from the nearer end of a link to each router, or none if it can't get
// there.
pub fn Planner.delays_from(
  edit self,
  topology: Topology,
  link: Link,
  routers: [Router],
) -> List<Duration?> {
  ends = link.hops().map(hop => topology.source(hop))
  @search.delays(ends, routers, hop => topology.is_up(hop.link()))
}

fn Planner.quickest_route(
  edit self,
  topology: Topology,
  from: Router,
  to: Router,
  is_usable: fn(Hop) -> Bool,
) -> List<Hop>? {
  var hops = List<Hop>()
  is_found = @search.find(from, to, edit hops, hop => topology.is_up(hop.link()) & is_usable(hop))
  if is_found { hops } else { none }
}
