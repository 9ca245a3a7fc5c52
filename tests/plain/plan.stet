// A route through the backbone, with the detours around its links.

import ./topology { Hop, Link, Router, Topology }

// One hop of a route. Its detour joins the same two routers, and is empty if none was found.
pub data PlannedLeg { hop: Hop, detour: List<Hop> }
  where detour.all(step => step.link() != hop.link())

pub data Plan { legs: List<PlannedLeg> } where legs.size > 0

pub fn PlannedLeg.has_detour(self) -> Bool { not @detour.is_empty() }

pub fn PlannedLeg.is_cut(self, topology: Topology) -> Bool { not topology.is_up(@hop.link()) }

pub fn PlannedLeg.has_whole_detour(self, topology: Topology) -> Bool {
  @has_detour() and @detour.all(hop => topology.is_up(hop.link()))
}

pub fn Plan.route(self) -> List<Hop> { @legs.map(leg => leg.hop) }

// The source is at 0, and the destination at `legs.size`.
pub fn Plan.router_at(self, topology: Topology, at: Size) -> Router {
  if at == 0 { topology.source(@legs[0].hop) } else { topology.target(@legs[at - 1].hop) }
}

pub fn Plan.routers(self, topology: Topology) -> List<Router> {
  List.filled_by(@legs.size + 1, at => @router_at(topology, at))
}

// The longest that a packet can take from end to end, whichever links are cut on its way.
pub fn Plan.longest_transit(self, topology: Topology) -> Duration {
  var total = 0s
  for leg in @legs {
    total += max(topology.delay(leg.hop), topology.delay_along(leg.detour))
  }

  total
}

pub fn Plan.crosses(self, link: Link) -> Bool { @legs.any(leg => leg.hop.link() == link) }

// Whether the route or any of its detours crosses this link.
pub fn Plan.relies_on(self, link: Link) -> Bool {
  @crosses(link) or @legs.any(leg => leg.detour.any(hop => hop.link() == link))
}

// Whether a link of the route itself is down.
pub fn Plan.is_cut(self, topology: Topology) -> Bool { @legs.any(leg => leg.is_cut(topology)) }

// Whether packets can't get through, even by the detours.
pub fn Plan.is_broken(self, topology: Topology) -> Bool {
  @legs.any(leg => leg.is_cut(topology) and not leg.has_whole_detour(topology))
}

// The first link of the route whose detour is missing or cut.
pub fn Plan.unguarded_link(self, topology: Topology) -> Link? {
  leg = try @legs.first_where(each => not each.has_whole_detour(topology))
  leg.hop.link()
}

pub fn Plan.guarded_count(self, topology: Topology) -> Int {
  @legs.count(leg => leg.has_whole_detour(topology))
}

// Whether every link of the route is up, and has a detour that is up too.
pub fn Plan.is_intact(self, topology: Topology) -> Bool {
  not @is_cut(topology) and @unguarded_link(topology) is none
}
