// What the planner promises of a plan, and why such a plan overloads nothing.

part of planner

pub spec fn is_fit(
  legs: Legs,
  plan: [LegId],
  held: [Stage],
  ledger: Ledger,
  request: Request,
) -> Bool {
  (route, bandwidth) = (legs.stages_of(plan), request.bandwidth)
  legs.is_plan(plan)
    and request.is_met_by(route, legs.topology)
    and hops_fit(route, held, legs.topology, ledger, bandwidth)
    and detours_fit(route, [], legs.topology, ledger, bandwidth)
}

// Wherever a failure would divert more of a route's traffic than the kept detours alone do, there's
// room for all of it, and for the route's own crossing too.
pub spec fn detours_fit(
  route: [Stage],
  kept: [Stage],
  topology: Topology,
  ledger: Ledger,
  bandwidth: Int,
) -> Bool {
  every hop: Hop {
    every cut: Failure {
      times = diverted_by(route, topology, hop, cut)
      times <= diverted_by(kept, topology, hop, cut)
        or ledger.fits(hop, cut, bandwidth * (Int(takes(route, hop)) + times))
    }
  }
}

// Whether each of these legs is in use, and is over the hop in its place.
pub spec fn can_keep(legs: Legs, route: [Hop], kept: [LegId?]) -> Bool {
  kept.size <= route.size and every at, each in kept {
    if each is some(id) {
      legs.stage(id).hop == route[at] and any ticket: u32 { legs.holder(id, ticket) is not none }
    }
  }
}

// A route with just the detours that are kept.
pub spec fn kept_stages(legs: Legs, route: [Hop], kept: [LegId?]) -> [Stage] {
  range_list(0, route.size).map(at => {
    if kept.get(at) is some(some(id)) {
      legs.stage(id)
    } else {
      Stage { hop: route.get(at) else Hop(0), detour: [] }
    }
  })
}

proof fn none_is_kept(
  legs: Legs,
  hops: [Hop],
  route: [Stage],
  topology: Topology,
  ledger: Ledger,
  bandwidth: Int,
) {
  require detours_fit(route, kept_stages(legs, hops, []), topology, ledger, bandwidth)
  claim detours_fit(route, [], topology, ledger, bandwidth)

  prove every hop: Hop {
    every cut: Failure {
      diverted_by(kept_stages(legs, hops, []), topology, hop, cut) == 0
    }
  }
}

// Whether the ledger has gained just what the cuts of ducts would divert of this route.
spec fn has_booked_ducts(
  ledger: Ledger,
  before: Ledger,
  route: [Stage],
  topology: Topology,
  bandwidth: Int,
) -> Bool {
  every hop: Hop {
    ledger.capacity(hop) == before.capacity(hop) and every cut: Failure {
      ledger.load(hop, cut) - before.load(hop, cut)
        == if cut is :duct(_) { bandwidth * diverted_by(route, topology, hop, cut) } else { 0 }
    }
  }
}

// A detour that has room beside those that were chosen can join them.
proof fn one_more_detour(
  chosen: [Stage],
  at: Int,
  stage: Stage,
  kept: [Stage],
  is_on_route: [Bool],
  topology: Topology,
  others: Ledger,
  before: Ledger,
  after: Ledger,
  bandwidth: Bandwidth,
) {
  require 0 <= at < chosen.size, chosen[at].hop == stage.hop, chosen[at].detour.size == 0
  require stage.is_simple(), detour_fits(stage, is_on_route, topology, before, bandwidth)
  require every k, each in chosen {
    is_on_route.get(Int(each.hop)) == true and (k == at or each.hop.link() != stage.hop.link())
  }

  require detours_fit(chosen, kept, topology, others, bandwidth)
  require has_booked_ducts(before, others, chosen, topology, bandwidth)
  require after.has_steps_of(before) and every hop: Hop {
    every cut: Failure {
      after.load(hop, cut) - before.load(hop, cut)
        == if cut is :duct(_) { bandwidth * stage.diverted(topology, hop, cut) } else { 0 }
    }
  }

  spec route = chosen.with_item_at(at, stage)
  claim has_booked_ducts(after, others, route, topology, bandwidth)
  claim detours_fit(route, kept, topology, others, bandwidth)

  prove every hop: Hop {
    every cut: Failure {
      diverted_by(route, topology, hop, cut)
        == diverted_by(chosen, topology, hop, cut) + stage.diverted(topology, hop, cut)
    }
  }

  prove every hop: Hop { takes(route, hop) == takes(chosen, hop) }
  prove every hop: Hop {
    every cut: Failure {
      times = diverted_by(route, topology, hop, cut)
      stage.diverted(topology, hop, cut) == 0
        or others.fits(hop, cut, bandwidth * (Int(takes(route, hop)) + times))
    }
  } by {
    detour_crosses_once(stage, hop)

    // The link's own cut starts no other detour.
    if cut == :link(stage.hop.link()) { nothing_is_diverted(chosen, topology, hop, cut) }
  }
}

proof fn fit_is_kept(
  route: [Stage],
  kept: [Stage],
  topology: Topology,
  before: Ledger,
  ledger: Ledger,
  bandwidth: Int,
) {
  require detours_fit(route, kept, topology, before, bandwidth), ledger.has_loads_of(before)
  claim detours_fit(route, kept, topology, ledger, bandwidth)
}

// Each hop has room under every cut, or else it's up and the path is on it already.
pub spec fn hops_fit(
  route: [Stage],
  held: [Stage],
  topology: Topology,
  ledger: Ledger,
  bandwidth: Int,
) -> Bool {
  every stage in route {
    ledger.always_fits(stage.hop, bandwidth)
      or (takes(held, stage.hop) and not stage.is_cut(topology))
  }
}

proof fn stays_fit(
  old_legs: Legs,
  old_ledger: Ledger,
  legs: Legs,
  ledger: Ledger,
  plan: [LegId],
  held: [Stage],
  request: Request,
) {
  require is_fit(old_legs, plan, held, old_ledger, request),
    identical(legs.topology, old_legs.topology)
  require legs.keeps_all_of(old_legs), ledger.has_loads_of(old_ledger)
  claim is_fit(legs, plan, held, ledger, request)

  prove legs.stages_of(plan) == old_legs.stages_of(plan)
}

// A leg's detour has room after each failure that would start it, as `need` counts it.
spec fn detour_fits(
  stage: Stage,
  is_on_route: [Bool],
  topology: Topology,
  ledger: Ledger,
  bandwidth: Int,
) -> Bool {
  every hop in stage.detour {
    amount = if is_on_route.get(Int(hop)) == true { 2 * bandwidth } else { bandwidth }
    every cut: Failure {
      if stage.is_hit_by(topology, cut) { ledger.fits(hop, cut, amount) }
    }
  }
}

// It has room under its link's own cut, if another leg's detour were canceled first.
pub spec fn detour_fits_for(stage: Stage, replaced: Stage, ledger: Ledger, bandwidth: Int) -> Bool {
  stage.hop == replaced.hop and every hop in stage.detour {
    replaced.detour.has(hop) or ledger.fits(hop, :link(stage.hop.link()), bandwidth)
  }
}
