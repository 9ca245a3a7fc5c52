// What the planner promises of a plan, and why such a plan overloads nothing.

part of planner

pub spec fn is_fit(
  legs: Legs,
  plan: [LegId],
  held: [Stage],
  ledger: Ledger,
  request: Request,
) -> Bool {
  (route, bandwidth) = (legs.stages_of(plan), request.bandwidth)
  legs.is_plan(plan)
    and request.is_met_by(route, legs.topology)
    and hops_fit(route, held, legs.topology, ledger, bandwidth)
    and detours_fit(route, ledger, bandwidth)
}

// Each detour has room under its own cut, and twice over on a hop that the route takes too.
pub spec fn detours_fit(route: [Stage], ledger: Ledger, bandwidth: Int) -> Bool {
  every stage in route {
    every hop in stage.detour {
      ledger.fits(
        hop,
        :link(stage.hop.link()),
        if takes(route, hop) { 2 * bandwidth } else { bandwidth },
      )
    }
  }
}

// Each hop has room under every cut, or else it's up and the path is on it already.
pub spec fn hops_fit(
  route: [Stage],
  held: [Stage],
  topology: Topology,
  ledger: Ledger,
  bandwidth: Int,
) -> Bool {
  every stage in route {
    ledger.always_fits(stage.hop, bandwidth)
      or (takes(held, stage.hop) and not stage.is_cut(topology))
  }
}

// Apart from the one crossing of its own hops, a route with such detours fits under every cut.
pub proof fn route_fits(route: [Stage], topology: Topology, ledger: Ledger, bandwidth: Int) {
  require is_simple_route(route), is_whole(route, topology), detours_fit(route, ledger, bandwidth)
  claim every hop: Hop {
    every cut: Failure {
      load = load_of(route, topology, hop, cut)
      load == Int(takes(route, hop)) or ledger.fits(hop, cut, bandwidth * load)
    }
  } by {
    load_of_whole_route(route, topology, hop, cut)
  }
}

proof fn stays_fit(
  old_legs: Legs,
  old_ledger: Ledger,
  legs: Legs,
  ledger: Ledger,
  plan: [LegId],
  held: [Stage],
  request: Request,
) {
  require is_fit(old_legs, plan, held, old_ledger, request),
    identical(legs.topology, old_legs.topology)
  require legs.keeps_all_of(old_legs), ledger.has_loads_of(old_ledger)
  claim is_fit(legs, plan, held, ledger, request)

  prove legs.stages_of(plan) == old_legs.stages_of(plan)
}

// A leg's detour has room under its own cut, as `need` counts it.
spec fn detour_fits(stage: Stage, is_on_route: [Bool], ledger: Ledger, bandwidth: Int) -> Bool {
  every hop in stage.detour {
    ledger.fits(
      hop,
      :link(stage.hop.link()),
      if is_on_route.get(Int(hop)) == true { 2 * bandwidth } else { bandwidth },
    )
  }
}

// The same, if another leg's detour were canceled first.
pub spec fn detour_fits_for(stage: Stage, replaced: Stage, ledger: Ledger, bandwidth: Int) -> Bool {
  stage.hop == replaced.hop and every hop in stage.detour {
    replaced.detour.has(hop) or ledger.fits(hop, :link(stage.hop.link()), bandwidth)
  }
}
