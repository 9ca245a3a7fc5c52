// Finds routes and detours that have room. It books nothing.

import graph
import ./ledger { Ledger }
import ./plan { PlannedLeg, Plan }
import ./topology { Bandwidth, Hop, Link, Router, Topology }

pub data Request { source: Router, destination: Router, bandwidth: Bandwidth }

// The search's memory is kept, so that looking for a detour costs only as much as it visits.
pub type Planner { search: graph.Search }

pub fn Planner.new(topology: Topology) -> Planner {
  Planner { search: graph.Search.new(topology.router_count()) }
}

// Returns the quickest plan found that has a detour around every link, or failing that the
// quickest of all. `held` has hops that the path has reserved already, and so may always use.
pub fn Planner.plan(
  edit self,
  topology: Topology,
  ledger: Ledger,
  request: Request,
  held: [Hop],
) -> Plan? {
  Request { source, destination, bandwidth } = request
  var quickest: Plan? = none, unguarded = Set<Hop>()
  loop {
    route = @quickest_route(topology, source, destination, hop => {
      can_carry(ledger, hop, bandwidth, held) and not unguarded.has(hop)
    }) else return quickest

    plan = @add_detours(topology, ledger, route, bandwidth)
    if plan.legs.all(leg => leg.has_detour()) { return plan }

    // Each pass rules out at least one more hop, so the loop ends.
    for leg in plan.legs {
      if not leg.has_detour() { unguarded.add(leg.hop) }
    }

    if quickest is none { quickest = plan }
  }
}

// Whether a path's route may use this hop, if its link is up.
pub fn can_carry(ledger: Ledger, hop: Hop, bandwidth: Bandwidth, held: [Hop]) -> Bool {
  ledger.budget(hop).has_room(bandwidth) or held.has(hop)
}

// Gives each hop of a route in turn the quickest detour that has room beside those already chosen,
// if there is one. The legs in `kept` are chosen from the start.
pub fn Planner.add_detours(
  edit self,
  topology: Topology,
  ledger: Ledger,
  route: [Hop],
  bandwidth: Bandwidth,
  kept: [PlannedLeg] = [],
) -> Plan {
  var legs =
    route.map(hop => kept.first_where(leg => leg.hop == hop) else PlannedLeg { hop, detour: [] })
  for at, hop in route {
    if legs[at].has_detour() { continue }

    failures = topology.failures_of(hop.link())
    detour = @quickest_route(topology, topology.source(hop), topology.target(hop), step => {
      failures.all(cut => {
        // The route and its other detours may take the traffic over this hop too.
        times = 1
          + Int(route.has(step))
          + legs.count(leg => leg.detour.has(step) and topology.takes_out(cut, leg.hop.link()))
        not topology.takes_out(cut, step.link())
          and ledger.budget(step).has_room_if_cut(cut, bandwidth * times)
      })
    })

    legs[at] = PlannedLeg { hop, detour: detour else [] }
  }

  Plan { legs }
}

// How long a message takes from the nearer end of a link to each router, or none if it can't get
// there.
pub fn Planner.delays_from(
  edit self,
  topology: Topology,
  link: Link,
  routers: [Router],
) -> List<Duration?> {
  @explore(topology, link.hops().map(hop => topology.source(hop)), none, _ => true)
  routers.map(router => @search.paths.cost(Int(router)).map(micros => micros * 1us))
}

fn Planner.quickest_route(
  edit self,
  topology: Topology,
  from: Router,
  to: Router,
  is_usable: fn(Hop) -> Bool,
) -> List<Hop>? {
  @explore(topology, [from], to, is_usable)
  path = try @search.paths.path(Int(to))
  path.edges.map(edge => Hop(edge))
}

// Searches outward over links that are up, until it has reached the goal or all that it can.
fn Planner.explore(
  edit self,
  topology: Topology,
  starts: [Router],
  goal: Router?,
  is_usable: fn(Hop) -> Bool,
) {
  // allow(slow-guard): there are at most two starts.
  @search.start(starts.map(router => graph.Step { to: Int(router), cost: 0 }))
  while @search.next() is some((at, _)) {
    router = Router(u32(at))
    if router == goal { return }

    for hop in topology.hops_from(router) {
      if topology.is_up(hop.link()) and is_usable(hop) {
        cost = u32(topology.delay(hop).micros())
        _ = @search.relax(graph.Step { to: Int(topology.target(hop)), cost, edge: u32(hop) })
      }
    }
  }
}
