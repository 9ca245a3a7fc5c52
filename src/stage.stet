// A leg as the claims see it, without the ids, cells and flags that make it quick.

import ./ducts { Contingency, Duct, Ducts, Failure }
import ./topology { Hop, Link, Router, Topology }

// The detour is empty if there is none.
pub spec data Stage { hop: Hop, detour: List<Hop> }

// The detour never uses the link that it protects, and takes no hop twice.
pub spec fn Stage.is_simple(self) -> Bool {
  every j, hop in @detour {
    hop.link() != @hop.link() and every i in 0..j { @detour[i] != hop }
  }
}

// No duct holds both its link and a link of its detour.
pub spec fn Stage.avoids_its_ducts(self, topology: Topology) -> Bool {
  every hop in @detour {
    every duct: Duct {
      not (topology.ducts.covers(:duct(duct), @hop.link())
        and topology.ducts.covers(:duct(duct), hop.link()))
    }
  }
}

// Whether its detour, if it has one, leads from one end of its hop to the other.
pub spec fn Stage.joins_up(self, topology: Topology) -> Bool {
  @detour.size == 0 or topology.is_way(@detour, topology.source_of(@hop), topology.target_of(@hop))
}

pub spec fn Stage.is_cut(self, topology: Topology) -> Bool { topology.is_down(@hop.link()) }

pub spec fn Stage.is_hit_by(self, topology: Topology, cut: Failure) -> Bool {
  topology.ducts.covers(cut, @hop.link())
}

pub spec fn Stage.relies_on(self, link: Link) -> Bool {
  @hop.link() == link or any hop in @detour { hop.link() == link }
}

pub spec fn Stage.contingencies(self, ducts: Ducts) -> [Contingency] {
  ducts.contingencies(@hop.link(), @detour)
}

pub spec fn Stage.has_whole_detour(self, topology: Topology) -> Bool {
  @detour.size > 0 and every hop in @detour { not topology.is_down(hop.link()) }
}

// A route is its stages, in order. A simple one takes no link twice.
pub spec fn is_simple_route(route: [Stage]) -> Bool {
  every j, stage in route {
    stage.is_simple() and every i in 0..j { route[i].hop.link() != stage.hop.link() }
  }
}

// How many times a leg needs its path's bandwidth on a hop, after one more failure. A cut link
// keeps its own reservation, because the traffic comes back when it's repaired.
pub spec fn Stage.load(self, topology: Topology, hop: Hop, cut: Failure) -> Int {
  is_on_detour = @is_cut(topology) or @is_hit_by(topology, cut)
  Int(@hop == hop) + if is_on_detour { @detour.count_of(hop) } else { 0 }
}

pub spec fn load_of(route: [Stage], topology: Topology, hop: Hop, cut: Failure) -> Int {
  claim result >= 0

  route.sum(stage => stage.load(topology, hop, cut))
}

// The part of the load that is there already, and the part that the cut would add.
pub spec fn Stage.working(self, topology: Topology, hop: Hop) -> Int {
  Int(@hop == hop) + if @is_cut(topology) { @detour.count_of(hop) } else { 0 }
}

pub spec fn Stage.standby(self, topology: Topology, hop: Hop, cut: Failure) -> Int {
  if @is_cut(topology) { 0 } else { @diverted(topology, hop, cut) }
}

// How many times a failure would send a leg's traffic over a hop, by its detour.
pub spec fn Stage.diverted(self, topology: Topology, hop: Hop, cut: Failure) -> Int {
  if @is_hit_by(topology, cut) { @detour.count_of(hop) } else { 0 }
}

pub spec fn diverted_by(route: [Stage], topology: Topology, hop: Hop, cut: Failure) -> Int {
  claim result >= 0

  route.sum(stage => stage.diverted(topology, hop, cut))
}

pub proof fn detour_crosses_once(stage: Stage, hop: Hop) {
  require stage.is_simple()
  claim stage.detour.count_of(hop) == Int(stage.detour.has(hop))
}

pub proof fn load_splits(route: [Stage], topology: Topology, hop: Hop, cut: Failure) {
  claim load_of(route, topology, hop, cut)
    == route.sum(stage => stage.working(topology, hop))
      + route.sum(stage => stage.standby(topology, hop, cut))

  if route.last() is some(last) { load_splits(route[..route.size - 1], topology, hop, cut) }
}

pub spec fn hops_of(route: [Stage]) -> [Hop] { route.map(stage => stage.hop) }

pub spec fn takes(route: [Stage], hop: Hop) -> Bool {
  any stage in route { stage.hop == hop }
}

// Whether all of a route's own links are up.
pub spec fn is_whole(route: [Stage], topology: Topology) -> Bool {
  every stage in route { not stage.is_cut(topology) }
}

// Whether some link of a route is down, with no way around.
pub spec fn is_broken(route: [Stage], topology: Topology) -> Bool {
  any stage in route {
    stage.is_cut(topology) and not stage.has_whole_detour(topology)
  }
}

pub spec fn is_guarded(route: [Stage], topology: Topology) -> Bool {
  every stage in route { stage.has_whole_detour(topology) }
}

// Whether a route has the same hops as another, and a whole detour wherever the other has one.
pub spec fn is_as_guarded(route: [Stage], other: [Stage], topology: Topology) -> Bool {
  route.size == other.size and every at, stage in route {
    stage.hop == other[at].hop
      and (stage.has_whole_detour(topology) or not other[at].has_whole_detour(topology))
  }
}

pub proof fn load_of_whole_route(route: [Stage], topology: Topology, hop: Hop, cut: Failure) {
  require is_simple_route(route), is_whole(route, topology)
  claim load_of(route, topology, hop, cut)
    == Int(takes(route, hop)) + diverted_by(route, topology, hop, cut)

  if route.last() is some(last) {
    load_of_whole_route(route[..route.size - 1], topology, hop, cut)
  }
}

pub spec fn meets_no_duct(route: [Stage], topology: Topology) -> Bool {
  every stage in route { not topology.ducts.hold(stage.hop.link()) }
}

// Without ducts, a failure starts one of a route's detours at most.
pub proof fn one_detour_at_most(route: [Stage], topology: Topology, hop: Hop, cut: Failure) {
  require is_simple_route(route), meets_no_duct(route, topology)
  claim diverted_by(route, topology, hop, cut)
    == Int(any stage in route { cut == :link(stage.hop.link()) and stage.detour.has(hop) })

  if route.last() is some(last) {
    one_detour_at_most(route[..route.size - 1], topology, hop, cut)
  }
}

pub proof fn nothing_is_diverted(route: [Stage], topology: Topology, hop: Hop, cut: Failure) {
  require every stage in route { stage.detour.size == 0 or not stage.is_hit_by(topology, cut) }
  claim diverted_by(route, topology, hop, cut) == 0
}

// Whether a route is another with some of its detours left out.
pub spec fn is_part_of(route: [Stage], other: [Stage]) -> Bool {
  route.size == other.size
    and every at, stage in route { stage.detour.size == 0 or stage == other[at] }
}

pub proof fn less_is_diverted(
  route: [Stage],
  other: [Stage],
  topology: Topology,
  hop: Hop,
  cut: Failure,
) {
  require is_part_of(route, other)
  claim diverted_by(route, topology, hop, cut) <= diverted_by(other, topology, hop, cut)

  if route.size > 0 {
    less_is_diverted(route[..route.size - 1], other[..route.size - 1], topology, hop, cut)
  }
}

pub proof fn hops_are_loaded(route: [Stage], topology: Topology) {
  claim every stage in route {
    every cut: Failure { load_of(route, topology, stage.hop, cut) >= 1 }
  }
}

// The source is at 0, and the destination at `route.size`.
pub spec fn router_at(route: [Stage], topology: Topology, at: Int) -> Router {
  if route.get(at) is some(stage) { return topology.source_of(stage.hop) }
  if route.last() is some(stage) { topology.target_of(stage.hop) } else { Router(0) }
}
