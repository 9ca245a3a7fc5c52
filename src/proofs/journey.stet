// Why the label tables take a packet through an installed tunnel.

part of fabric

// How far a packet has come: this many legs, and then this many hops of the next leg's detour.
pub spec data Progress { legs: Int, steps: Int }

// Whether a packet at this router, with these labels, has come that far through a tunnel.
pub spec fn Fabric.is_at(
  self,
  tunnel: Tunnel,
  progress: Progress,
  router: Router,
  labels: [u32],
) -> Bool {
  Progress { legs, steps } = progress
  if steps == 0 {
    return 0 <= legs <= tunnel.route.size
      and router == router_at(tunnel.route, @topology, legs)
      and labels == [tunnel.label_at(legs)]
  }

  tunnel.route.get(legs) is some(stage)
    and 0 < steps < stage.detour.size
    and router == @topology.source_of(stage.detour[steps])
    and @labels_of(stage.detour) is some(pushed)
    and pushed.get(steps - 1) is some(top)
    and labels == [top, tunnel.label_at(legs + 1)]
}

// The hops that a packet takes for the leg that it has come to. Once it's on a detour, it stays
// there even if the link is repaired.
pub spec fn Progress.way(self, route: [Stage], topology: Topology) -> [Hop] {
  stage = route.get(@legs) else return []
  goes_around = @steps > 0 or (stage.is_cut(topology) and stage.detour.size > 0)
  if goes_around { stage.detour } else { [stage.hop] }
}

pub spec fn Progress.next(self, route: [Stage], topology: Topology) -> Progress {
  if @steps + 1 < @way(route, topology).size {
    Progress { legs: @legs, steps: @steps + 1 }
  } else {
    Progress { legs: @legs + 1, steps: 0 }
  }
}

// What a router's `forward` does with a packet's labels.
pub spec fn Fabric.forwards(
  self,
  router: Router,
  before: [u32],
  verdict: Verdict,
  after: [u32],
) -> Bool {
  @tables.get(Int(router)) is some(table) and table.obeys(before, verdict, after)
}

// No router drops a packet that is in an installed tunnel. Each sends it one hop further, until the
// destination delivers it with no labels.
pub proof fn packet_moves_on(
  fabric: Fabric,
  legs: Legs,
  tunnel: Tunnel,
  destination: Router,
  progress: Progress,
  router: Router,
  before: [u32],
  verdict: Verdict,
  after: [u32],
) {
  spec topology = legs.topology
  spec route = tunnel.route

  require fabric.matches(topology, legs),
    tunnel.is_spelled_by(legs),
    fabric.has_installed(tunnel, topology)
  require topology.is_way(hops_of(route), router_at(route, topology, 0), destination)
  require fabric.is_at(tunnel, progress, router, before),
    fabric.forwards(router, before, verdict, after)

  claim match verdict {
    :drop => false
    :deliver => progress.legs == route.size and router == destination and after.size == 0
    :send(hop) => progress.way(route, topology).get(progress.steps) == hop
      and fabric.is_at(tunnel, progress.next(route, topology), topology.target_of(hop), after)
  }

  if route.get(progress.legs) is some(stage) {
    prove legs.stage(tunnel.legs()[progress.legs]) == stage and stage.joins_up(topology)
    prove router_at(route, topology, progress.legs + 1) == topology.target_of(stage.hop)
  }

  prove fabric.is_right_at(tunnel, topology, progress.legs)
  cases progress.steps == 0
}
