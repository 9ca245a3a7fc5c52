// A leg as the claims see it, without the ids, cells and flags that make it quick.

import ./topology { Hop, Topology }

// The detour is empty if there is none.
pub spec data Stage { hop: Hop, detour: List<Hop> }

// The detour never uses the link that it protects, and takes no hop twice.
pub spec fn Stage.is_simple(self) -> Bool {
  every j, hop in @detour {
    hop.link() != @hop.link() and every i in 0..j { @detour[i] != hop }
  }
}

pub spec fn Stage.is_cut(self, topology: Topology) -> Bool { topology.is_down(@hop.link()) }

pub spec fn Stage.has_whole_detour(self, topology: Topology) -> Bool {
  @detour.size > 0 and every hop in @detour { not topology.is_down(hop.link()) }
}

// A route is its stages, in order. No cut brings two of a simple route's detours into use.
pub spec fn is_simple_route(route: [Stage]) -> Bool {
  every j, stage in route {
    stage.is_simple() and every i in 0..j { route[i].hop.link() != stage.hop.link() }
  }
}
