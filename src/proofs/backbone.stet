// Why each call keeps the backbone's claims. Above all, why nothing that is booked for one path
// takes another's room away.

part of backbone

proof fn path_is_sound(net: Backbone, id: PathId) {
  claim if net.paths.in_slot(id.slot()) is some(path) {
    path.is_seated(net.legs, id.slot())
      and path.is_spelled_by(net.legs)
      and path.is_installed(net.fabric, net.topology, id.slot())
  }
}

// A change to some of one path's tunnels leaves its other tunnels, and every other path, as sound
// as they were.
proof fn rest_stays_sound(
  before: Backbone,
  paths: Paths,
  legs: Legs,
  fabric: Fabric,
  id: PathId,
  changed: [Tunnel],
) {
  spec slot = id.slot()

  require paths.differs_only_at(slot, before.paths)
  require legs.differs_only_in_users(before.legs), legs.keeps_others_seats(before.legs, slot)
  require fabric.changes_only(changed, slot, before.fabric), fabric.has_detours_of(legs)
  require paths.in_slot(slot) is some(path)
    and path.is_seated(legs, slot)
    and path.has_distinct_tunnels()
    and path.leads_to_its_destination(legs.topology)
    and every tunnel in path.tunnels() {
      now = if changed.has(tunnel) { fabric } else { before.fabric }
      now.holds(tunnel, slot)
        and (now.has_installed(tunnel, legs.topology) or not path.carrying().has(tunnel))
    }

  claim paths.are_seated(legs) and paths.are_installed(fabric, legs.topology)
  claim paths.are_rightly_sure(legs, except: slot)
  claim if paths.has_lost_only_tunnels(slot, before.paths) {
    paths.are_rightly_sure(legs, except: none)
  }

  if paths.in_slot(slot) is some(path) {
    rest_stays_installed(path, slot, before.fabric, fabric, legs, changed, slot, legs.topology)
  }

  others_stay_seated(before.paths, before.legs, paths, legs, slot)
  others_stay_installed(before.paths, before.fabric, paths, fabric, legs, changed, slot)
  others_stay_sure(before.paths, before.legs, paths, legs, slot)
}

// Whether a path could need its bandwidth this many times on a hop under a cut: it does already, or
// there is room for that beside the other paths.
spec fn could_need(
  path: LabelPath,
  times: Int,
  topology: Topology,
  ledger: Ledger,
  hop: Hop,
  cut: Failure,
) -> Bool {
  times <= path.load(topology, hop, cut)
    or ledger.fits(hop, cut, path.request.bandwidth * times - path.demand(topology, hop, cut))
}

spec fn could_cross(path: LabelPath, hop: Hop, topology: Topology, ledger: Ledger) -> Bool {
  every cut: Failure { could_need(path, 1, topology, ledger, hop, cut) }
}

spec fn could_take(path: LabelPath, route: [Stage], topology: Topology, ledger: Ledger) -> Bool {
  opaque
  every hop: Hop {
    every cut: Failure {
      could_need(path, load_of(route, topology, hop, cut), topology, ledger, hop, cut)
    }
  }
}

spec fn Backbone.could_cross(self, id: PathId, hop: Hop) -> Bool {
  @paths.in_slot(id.slot()) is some(path) and could_cross(path, hop, @topology, @ledger)
}

// Whether these are legs of a path's newest plan, each in its place.
spec fn Backbone.are_own_legs(self, id: PathId, kept: [LegId?]) -> Bool {
  @paths.in_slot(id.slot()) is some(path)
    and kept.size == path.newest().route.size
    and every at, each in kept { each is none or each == path.newest().leg_at(at) }
}

// Whether a path could move to this plan, which has its newest route and loses no way around.
spec fn Backbone.could_renew(self, id: PathId, plan: [LegId]) -> Bool {
  @could_move(id, plan)
    and @paths.in_slot(id.slot()) is some(path)
    and is_as_guarded(@legs.stages_of(plan), path.newest().route, @topology)
}

spec fn Backbone.could_move(self, id: PathId, plan: [LegId]) -> Bool {
  @legs.is_plan(plan)
    and @paths.in_slot(id.slot()) is some(path)
    and could_take(path, @legs.stages_of(plan), @topology, @ledger)
    and path.request.is_met_by(@legs.stages_of(plan), @topology)
}

// Whether `others` is the ledger with this path canceled.
spec fn is_without(others: Ledger, path: LabelPath, topology: Topology, ledger: Ledger) -> Bool {
  every hop: Hop {
    others.capacity(hop) == ledger.capacity(hop) and every cut: Failure {
      others.load(hop, cut) == ledger.load(hop, cut) - path.demand(topology, hop, cut)
    }
  }
}

// Whether a path has given up some of its booking, and nothing else in the ledger has changed.
spec fn Backbone.has_shrunk(self, id: PathId, before: Backbone) -> Bool {
  before.paths.in_slot(id.slot()) is some(was)
    and @paths.in_slot(id.slot()) is some(path)
    and path.request == was.request
    and identical(@topology, before.topology)
    and every hop: Hop {
      @ledger.capacity(hop) == before.ledger.capacity(hop) and every cut: Failure {
        path.demand(@topology, hop, cut) <= was.demand(@topology, hop, cut)
          and @ledger.load(hop, cut) - path.demand(@topology, hop, cut)
            == before.ledger.load(hop, cut) - was.demand(@topology, hop, cut)
      }
    }
}

proof fn new_route_fits(route: [Stage], topology: Topology, ledger: Ledger, bandwidth: Bandwidth) {
  require is_simple_route(route), ledger.blocks_down_hops(topology)
  require hops_fit(route, [], topology, ledger, bandwidth)
  require detours_fit(route, [], topology, ledger, bandwidth)
  claim every hop: Hop {
    every cut: Failure {
      load = load_of(route, topology, hop, cut)
      load == 0 or ledger.fits(hop, cut, bandwidth * load)
    }
  } by {
    load_of_whole_route(route, topology, hop, cut)
  }
}

proof fn own_hops_can_be_crossed(path: LabelPath, topology: Topology, ledger: Ledger) {
  claim every tunnel in path.tunnels() {
    every stage in tunnel.route { could_cross(path, stage.hop, topology, ledger) }
  } by {
    hops_are_loaded(tunnel.route, topology)
  }
}

// The kept detours have to be none at all, or else some of those that the path has on this route.
proof fn guarded_route_can_be_taken(
  path: LabelPath,
  route: [Stage],
  kept: [Stage],
  topology: Topology,
  ledger: Ledger,
  others: Ledger,
) {
  spec current = path.newest().route

  require is_without(others, path, topology, ledger),
    is_simple_route(route),
    is_whole(route, topology)
  require every stage in route { could_cross(path, stage.hop, topology, ledger) }
  require detours_fit(route, kept, topology, others, path.request.bandwidth)
  require (every stage in kept { stage.detour.size == 0 })
    or (is_part_of(kept, current) and hops_of(route) == hops_of(current))

  claim could_take(path, route, topology, ledger)

  prove every hop: Hop {
    every cut: Failure {
      could_need(path, load_of(route, topology, hop, cut), topology, ledger, hop, cut)
    }
  } by {
    load_of_whole_route(route, topology, hop, cut)
    if every stage in kept { stage.detour.size == 0 } {
      nothing_is_diverted(kept, topology, hop, cut)
    } else {
      prove every at, stage in current { stage.hop == route[at].hop }
      prove takes(route, hop) == takes(current, hop)
      less_is_diverted(kept, current, topology, hop, cut)
      load_of_whole_route(current, topology, hop, cut)
    }
  }
}

proof fn found_route_can_be_taken(
  path: LabelPath,
  route: [Stage],
  topology: Topology,
  ledger: Ledger,
  others: Ledger,
) {
  require is_without(others, path, topology, ledger),
    is_simple_route(route),
    others.blocks_down_hops(topology)
  require hops_fit(route, path.active.route, topology, others, path.request.bandwidth)
  require detours_fit(route, [], topology, others, path.request.bandwidth)
  claim could_take(path, route, topology, ledger)

  own_hops_can_be_crossed(path, topology, ledger)

  guarded_route_can_be_taken(path, route, [], topology, ledger, others)
}

proof fn renewed_route_can_be_taken(
  path: LabelPath,
  route: [Stage],
  topology: Topology,
  ledger: Ledger,
) {
  spec current = path.active.route

  require path.transition is none,
    is_simple_route(route),
    is_whole(current, topology),
    meets_no_duct(current, topology),
    route.size == current.size
  require every at, stage in route {
    detour_fits_for(stage, current[at], ledger, path.request.bandwidth)
  }

  claim could_take(path, route, topology, ledger) and hops_of(route) == hops_of(current)

  prove every hop: Hop {
    every cut: Failure {
      could_need(path, load_of(route, topology, hop, cut), topology, ledger, hop, cut)
    }
  } by {
    load_of_whole_route(route, topology, hop, cut)
    load_of_whole_route(current, topology, hop, cut)
    one_detour_at_most(route, topology, hop, cut)
    one_detour_at_most(current, topology, hop, cut)
  }
}

proof fn larger_need(bandwidth: Bandwidth, load: Int, times: Int) {
  claim bandwidth * load + bandwidth * max(times - load, 0)
    == max(bandwidth * load, bandwidth * times)
  claim if times <= load { bandwidth * times <= bandwidth * load }
}

// A path that could take a route can book it, even if it has given some tunnels up meanwhile.
proof fn move_overloads_nothing(
  before: Backbone,
  shrunk: Backbone,
  id: PathId,
  plan: [LegId],
  ledger: Ledger,
) {
  spec route = before.legs.stages_of(plan)

  require before.could_move(id, plan), shrunk.has_shrunk(id, before)
  require shrunk.paths.in_slot(id.slot()) is some(path) and every hop: Hop {
    ledger.capacity(hop) == shrunk.ledger.capacity(hop) and every cut: Failure {
      ledger.load(hop, cut)
        == shrunk.ledger.load(hop, cut)
          + path.request.bandwidth * path.excess(route, shrunk.topology, hop, cut)
    }
  }

  claim ledger.overloads_no_more_than(before.ledger)

  if before.paths.in_slot(id.slot()) is some(was)
      and shrunk.paths.in_slot(id.slot()) is some(path) {
    prove every hop: Hop {
      every cut: Failure {
        if before.ledger.fits(hop, cut, 0) { ledger.fits(hop, cut, 0) }
      }
    } by {
      (topology, bandwidth) = (before.topology, path.request.bandwidth)
      times = load_of(route, topology, hop, cut)
      prove could_need(was, times, topology, before.ledger, hop, cut)
      prove path.demand(topology, hop, cut) + bandwidth * path.excess(route, topology, hop, cut)
        == max(path.demand(topology, hop, cut), bandwidth * times)

      larger_need(bandwidth, was.load(topology, hop, cut), times)
    }
  }
}

// The ledger knows just where a path would lack room.
proof fn outgrowing_is_lacking_room(net: Backbone, path: LabelPath, rise: Int) {
  spec bandwidth = path.request.bandwidth + rise

  claim every link: Link {
    path.outgrows(link, rise, net.topology, net.ledger) == net.lacks_room(link, path, bandwidth)
  }

  prove every hop: Hop {
    every cut: Failure {
      times = path.load(net.topology, hop, cut)
      others = net.paths.demand(net.topology, hop, cut) - path.demand(net.topology, hop, cut)
      (rise * times > net.ledger.slack(net.topology, hop, cut))
        == (others + bandwidth * times > net.topology.capacity_of(hop))
    }
  }
}

// A change that is a fall, or that has room on every link, can be booked.
proof fn change_overloads_nothing(before: Backbone, path: LabelPath, change: Int, ledger: Ledger) {
  spec bandwidth = path.request.bandwidth + change

  require change <= 0 or every link: Link { not before.lacks_room(link, path, bandwidth) }
  require every hop: Hop {
    ledger.capacity(hop) == before.ledger.capacity(hop) and every cut: Failure {
      ledger.load(hop, cut)
        == before.ledger.load(hop, cut) + change * path.load(before.topology, hop, cut)
    }
  }

  claim ledger.overloads_no_more_than(before.ledger)

  prove every hop: Hop {
    every cut: Failure {
      if before.ledger.fits(hop, cut, 0) { ledger.fits(hop, cut, 0) }
    }
  } by {
    prove change <= 0 or not before.lacks_room(hop.link(), path, bandwidth)
  }
}

proof fn sure_path_is_protected(net: Backbone, id: PathId) {
  claim if net.paths.is_sure_at(id.slot()) and net.paths.in_slot(id.slot()) is some(path) {
    path.true_status(net.topology, net.ledger) == :protected
  }

  down_hops_are_full(net.paths, net.topology, net.ledger, [])
  if net.paths.is_sure_at(id.slot()) and net.paths.in_slot(id.slot()) is some(path) {
    prove path.is_vouched_for(net.legs)
    prove every tunnel in path.tunnels() { are_all_safe(tunnel.route, net.topology, net.ledger) }
    prove every stage in path.active.route { net.ledger.fits(stage.hop, :link(Link(0)), 0) }
  }
}

// Planning makes and drops legs, but changes nothing that the paths rely on.
proof fn planning_is_harmless(before: Backbone, legs: Legs, ledger: Ledger) {
  require legs.keeps_used_of(before.legs), ledger.has_loads_of(before.ledger)
  require identical(legs.topology, before.topology)
  claim before.paths.are_seated(legs) and before.paths.are_booked(before.topology, ledger, [])
  claim legs.are_rightly_sure(ledger) and before.paths.are_rightly_sure(legs, none)
  claim before.fabric.has_detours_of(legs)

  legs_stay_sure(before.legs, before.ledger, legs, ledger)
  others_stay_sure(before.paths, before.legs, before.paths, legs, 0)
}

proof fn safe_means_surviving(net: Backbone, path: LabelPath) {
  require path.is_spelled_by(net.legs)
  claim (path.true_status(net.topology, net.ledger) is :protected)
    == (path.emptying_detours == 0 and every cut: Failure { net.would_survive(path, cut) })

  prove every hop: Hop {
    every cut: Failure { net.could_carry(hop, cut) == net.ledger.fits(hop, cut, 0) }
  }

  prove every tunnel in path.tunnels() {
    every at, stage in tunnel.route { stage.is_simple() and stage.avoids_its_ducts(net.topology) }
  } by {
    prove net.legs.stage(tunnel.legs()[at]) == stage
  }

  if every cut: Failure { net.would_survive(path, cut) } {
    prove every tunnel in path.tunnels() {
      every stage in tunnel.route { is_safe(stage, net.topology, net.ledger) }
    } by {
      prove net.would_survive(path, :link(stage.hop.link()))
    }
  }
}
