// The terms that the claims about one path use.

part of label_path

// The active one, the replacement, and then those that are draining.
pub spec fn LabelPath.tunnels(self) -> [Tunnel] {
  transition = @transition else return [@active]
  draining = transition.draining.map(each => each.tunnel)
  if transition.replacement is some(next) {
    [@active, next.tunnel] + draining
  } else {
    [@active] + draining
  }
}

// How many times it needs its bandwidth on a hop, after one more failure.
pub spec fn LabelPath.load(self, topology: Topology, hop: Hop, cut: Failure) -> Int {
  largest_load(@tunnels(), topology, hop, cut)
}

pub spec fn LabelPath.demand(self, topology: Topology, hop: Hop, cut: Failure) -> Int {
  @request.bandwidth * @load(topology, hop, cut)
}

// Whether some failure would leave a link without the room for it to have this much more.
pub spec fn LabelPath.outgrows(
  self,
  link: Link,
  rise: Int,
  topology: Topology,
  ledger: Ledger,
) -> Bool {
  any hop: Hop {
    hop.link() == link and any cut: Failure {
      times = @load(topology, hop, cut)
      times > 0 and rise * times > ledger.slack(topology, hop, cut)
    }
  }
}

pub spec fn LabelPath.crosses(self, links: [Link]) -> Bool {
  any tunnel in @tunnels() {
    any stage in tunnel.route { links.has(stage.hop.link()) }
  }
}

// Each packet takes just one of a path's tunnels, so this isn't their sum.
pub spec fn largest_load(tunnels: [Tunnel], topology: Topology, hop: Hop, cut: Failure) -> Int {
  claim result >= 0
  claim every tunnel in tunnels { load_of(tunnel.route, topology, hop, cut) <= result }
  claim result == 0 or any tunnel in tunnels { load_of(tunnel.route, topology, hop, cut) == result }

  last = tunnels.last() else return 0
  max(
    largest_load(tunnels[..tunnels.size - 1], topology, hop, cut),
    load_of(last.route, topology, hop, cut),
  )
}

// Whether it has just these tunnels, in any order.
pub spec fn LabelPath.has_tunnels(self, tunnels: [Tunnel]) -> Bool {
  (every tunnel in @tunnels() { tunnels.has(tunnel) })
    and every tunnel in tunnels { @tunnels().has(tunnel) }
}

pub proof fn order_is_ignored(path: LabelPath, tunnels: [Tunnel], topology: Topology) {
  require path.has_tunnels(tunnels)
  claim every hop: Hop {
    every cut: Failure {
      path.load(topology, hop, cut) == largest_load(tunnels, topology, hop, cut)
    }
  }
}

// How much more than the path a route needs, if it needs more.
pub spec fn LabelPath.excess(
  self,
  route: [Stage],
  topology: Topology,
  hop: Hop,
  cut: Failure,
) -> Int {
  max(load_of(route, topology, hop, cut) - @load(topology, hop, cut), 0)
}

pub proof fn one_more_tunnel(
  smaller: LabelPath,
  tunnel: Tunnel,
  larger: LabelPath,
  topology: Topology,
) {
  require larger.request == smaller.request, larger.has_tunnels(smaller.tunnels() + [tunnel])
  claim every hop: Hop {
    every cut: Failure {
      larger.demand(topology, hop, cut)
        == smaller.demand(topology, hop, cut)
          + smaller.request.bandwidth * smaller.excess(tunnel.route, topology, hop, cut)
    }
  } by {
    order_is_ignored(larger, smaller.tunnels() + [tunnel], topology)
  }
}

pub spec fn LabelPath.is_spelled_by(self, legs: Legs) -> Bool {
  every tunnel in @tunnels() { tunnel.is_spelled_by(legs) }
}

pub spec fn LabelPath.is_seated(self, legs: Legs, slot: Slot) -> Bool {
  every tunnel in @tunnels() { tunnel.is_seated(legs, slot) }
}

pub spec fn LabelPath.newest(self) -> Tunnel {
  claim @tunnels().has(result)

  if @transition is some(transition) and transition.replacement is some(next) {
    next.tunnel
  } else {
    @active
  }
}

// What `status` returns, without anything that is remembered.
pub spec fn LabelPath.true_status(self, topology: Topology, ledger: Ledger) -> Status {
  if is_broken(@active.route, topology) { return :broken }
  if not is_whole(@active.route, topology) { return :on_detour }

  is_safe = every tunnel in @tunnels() { are_all_safe(tunnel.route, topology, ledger) }
  if is_safe and @emptying_detours == 0 { :protected } else { :unprotected }
}

pub spec fn LabelPath.is_vouched_for(self, legs: Legs) -> Bool {
  @emptying_detours == 0 and every tunnel in @tunnels() { legs.is_sure_of_all(tunnel.legs()) }
}

// The tunnels that may have packets, which are all but the replacement.
pub spec fn LabelPath.carrying(self) -> [Tunnel] {
  claim every tunnel in result { @tunnels().has(tunnel) }

  transition = @transition else return [@active]
  [@active] + transition.draining.map(each => each.tunnel)
}

pub spec fn LabelPath.has_distinct_tunnels(self) -> Bool {
  every j, tunnel in @tunnels() {
    every i in 0..j { @tunnels()[i] != tunnel }
  }
}

pub spec fn LabelPath.leads_to_its_destination(self, topology: Topology) -> Bool {
  every tunnel in @tunnels() { @request.is_met_by(tunnel.route, topology) }
}

// Each of its tunnels leads to its destination and has labels of its own, and each that may have
// packets is fully installed.
pub spec fn LabelPath.is_installed(self, fabric: Fabric, topology: Topology, slot: Slot) -> Bool {
  @has_distinct_tunnels()
    and @leads_to_its_destination(topology)
    and (every tunnel in @tunnels() { fabric.holds(tunnel, slot) })
    and every tunnel in @carrying() { fabric.has_installed(tunnel, topology) }
}

// A change to some tunnels' labels does nothing to any other tunnel.
pub proof fn rest_stays_installed(
  path: LabelPath,
  slot: Slot,
  before: Fabric,
  after: Fabric,
  legs: Legs,
  changed: [Tunnel],
  changed_slot: Slot,
  topology: Topology,
) {
  require after.changes_only(changed, changed_slot, before),
    after.has_detours_of(legs),
    path.is_seated(legs, slot)
  claim every tunnel in path.tunnels() {
    if before.holds(tunnel, slot) and (slot != changed_slot or not changed.has(tunnel)) {
      after.holds(tunnel, slot)
        and (after.has_installed(tunnel, topology) or not before.has_installed(tunnel, topology))
    }
  } by {
    tunnel_is_left_alone(before, after, legs, changed, changed_slot, tunnel, slot, topology)
  }
}
