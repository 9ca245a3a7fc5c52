// What a Backbone can say about its paths, links and routers.

part of backbone

import ./forwarding { LabelStack }

// One link of a path's route. `detour` is empty if it has none.
pub data Leg { from: Router, to: Router, link: Link, detour: List<Link> }

// A router that a packet passes through, and the labels that it leaves with, from the top down.
// `link` is what it leaves by, or none if it's delivered there.
pub data Visit { router: Router, labels: List<u32>, link: Link? }

// The reservations on one direction of a link. `working` includes the detours that are in use, and
// `spare` is the most that one more cut would add.
pub data Usage { capacity: Bandwidth, working: Int, spare: Int }

pub fn Backbone.status(self, id: PathId) -> Status fails Refusal {
  @path(id).status(@topology, @ledger)
}

pub fn Backbone.bandwidth(self, id: PathId) -> Bandwidth fails Refusal {
  @path(id).request.bandwidth
}

// The route that new packets are sent on, with its detours.
pub fn Backbone.route(self, id: PathId) -> List<Leg> fails Refusal {
  @path(id).active.plan.legs.map(leg => Leg {
    from: @topology.source(leg.hop),
    to: @topology.target(leg.hop),
    link: leg.hop.link(),
    detour: leg.detour.map(hop => hop.link()),
  })
}

// Follows the label tables as they are now, to the destination or to a link that is down.
pub fn Backbone.traceroute(self, id: PathId) -> List<Visit> fails Refusal {
  path = @path(id)
  var router = path.request.source, stack = LabelStack.of(path.entrance), visits = List<Visit>()
  loop {
    next = @fabric.next_hop(router, edit stack)
    visits.push(Visit { router, labels: stack.list(), link: next.map(hop => hop.link()) })
    hop = next else return visits
    if not @topology.is_up(hop.link()) { return visits }
    router = @topology.target(hop)
  }
}

// What is reserved on a link, in the direction that leaves this router.
pub fn Backbone.usage(self, from: Router, link: Link) -> Usage fails Refusal | TopologyError {
  budget = @ledger.budget(@hop_from(from, link))
  Usage { capacity: budget.capacity, working: budget.working, spare: budget.spare }
}

// How many packets have crossed a link from this router.
pub fn Backbone.packets_carried(self, from: Router, link: Link) -> Int
    fails Refusal | TopologyError {
  @traffic.carried_by(@hop_from(from, link))
}

pub fn Backbone.labels_in_use(self, router: Router) -> Int fails TopologyError {
  @topology.check_router(router)
  @fabric.labels_in_use(router)
}

fn Backbone.hop_from(self, router: Router, link: Link) -> Hop {
  @topology.check_link(link)
  @topology.hop_from(router, link) else fail Refusal.link_not_at(link, router)
}
