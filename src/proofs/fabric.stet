// The terms that the claims about tunnels and label tables use.

part of fabric

// The leg at a place in its plan, and the ticket for that leg.
pub spec fn Tunnel.leg_at(self, at: Int) -> LegId? {
  if 0 <= at < @route.size { @words[at] } else { none }
}

pub spec fn Tunnel.legs(self) -> [LegId] { @words[..@route.size] }

// Its plan still stands for the route that it was made of.
pub spec fn Tunnel.is_spelled_by(self, legs: Legs) -> Bool {
  legs.is_plan(@legs()) and legs.are_in_use(@legs()) and legs.stages_of(@legs()) == @route
}

pub spec fn Tunnel.ticket_at(self, at: Int) -> u32 { @words.get(@route.size + at) else 0 }

// Its legs are still those that it was made of, and each lists its path as a user.
pub spec fn Tunnel.is_seated(self, legs: Legs, slot: Slot) -> Bool {
  every at, stage in @route {
    legs.stage(@words[at]) == stage
      and legs.holder(@words[at], @ticket_at(at)) is some(seat)
      and seat.slot == slot
      and seat.at == at
  }
}

pub proof fn plan_spells_route(tunnel: Tunnel, legs: Legs, slot: Slot) {
  require tunnel.is_seated(legs, slot)

  about tunnel.is_seated(legs, slot)
  claim tunnel.is_spelled_by(legs)
}

// The ticket that one of these tunnels has for a leg in a place, or none if none takes it there.
pub spec fn is_ticket_among(tunnels: [Tunnel], at: Int, id: LegId, ticket: u32?) -> Bool {
  if ticket is none {
    return every tunnel in tunnels { tunnel.leg_at(at) != id }
  }

  any tunnel in tunnels { tunnel.leg_at(at) == id and ticket == tunnel.ticket_at(at) }
}

// One label of one router.
pub spec data Spot { router: Router, label: u32 }

// What a label was handed out for, and its place there.
pub spec type Owner = tunnel(Slot, Tunnel, Int) | bypass(List<Hop>, Int)

spec fn is_taken(tables: [LabelTable], spot: Spot) -> Bool {
  tables.get(Int(spot.router)) is some(table) and table.is_in_use(spot.label)
}

spec fn action_on(tables: [LabelTable], spot: Spot) -> Action {
  if tables.get(Int(spot.router)) is some(table) { table.action(spot.label) } else { :unassigned }
}

// Every label that was taken still is, and does the same.
spec fn keeps_labels(tables: [LabelTable], before: [LabelTable]) -> Bool {
  every spot: Spot {
    if is_taken(before, spot) {
      is_taken(tables, spot) and action_on(tables, spot) == action_on(before, spot)
    }
  }
}

// Whether these labels have all been taken since, and no two are the same.
spec fn are_new(spots: [Spot], tables: [LabelTable], before: [LabelTable]) -> Bool {
  every j, spot in spots {
    spot.label != 0
      and is_taken(tables, spot)
      and not is_taken(before, spot)
      and every i in 0..j { spots[i] != spot }
  }
}

pub spec fn Tunnel.label_at(self, at: Int) -> u32 { @words.get(2 * @route.size + at) else 0 }

spec fn Tunnel.spot(self, topology: Topology, at: Int) -> Spot {
  Spot { router: router_at(@route, topology, at), label: @label_at(at) }
}

// A detour has a label at the start of each hop but its first.
spec fn detour_spot(detour: [Hop], labels: [Label], topology: Topology, at: Int) -> Spot {
  require 0 <= at < labels.size, labels.size < detour.size

  Spot { router: topology.source_of(detour[at + 1]), label: labels[at] }
}

spec fn detour_step(detour: [Hop], labels: [Label], at: Int) -> Action {
  require 0 <= at < labels.size, labels.size < detour.size

  if labels.get(at + 1) is some(next) {
    :swap(detour[at + 1], next)
  } else {
    :leave_detour(detour[at + 1])
  }
}

// The labels that these hops have as a detour, if it's installed.
spec fn Fabric.labels_of(self, detour: [Hop]) -> List<Label>? { @bypasses.get(detour)?.labels }

// Every leg that a tunnel takes has its detour installed.
pub spec fn Fabric.has_detours_of(self, legs: Legs) -> Bool {
  opaque
  every id: LegId {
    detour = legs.stage(id).detour
    if legs.has_users(id) and detour.size > 0 {
      @bypasses.get(detour) is some(bypass) and bypass.legs.has(id)
    }
  }
}

pub spec fn Fabric.matches(self, topology: Topology, legs: Legs) -> Bool {
  topology.has_wires_of(@topology) and identical(legs.topology, topology) and @has_detours_of(legs)
}

// Each of a tunnel's labels is its own.
pub spec fn Fabric.holds(self, tunnel: Tunnel, slot: Slot) -> Bool {
  every at in 0..=tunnel.route.size {
    tunnel.label_at(at) != 0
      and @owners.get(tunnel.spot(@topology, at)) == Owner.tunnel(slot, tunnel, at)
  }
}

// Each router sends the tunnel's packets on with the next router's label, by the detour if the link
// is down and has one, and the last delivers them.
pub spec fn Fabric.has_installed(self, tunnel: Tunnel, topology: Topology) -> Bool {
  every at in 0..=tunnel.route.size { @is_right_at(tunnel, topology, at) }
}

spec fn Fabric.is_right_at(self, tunnel: Tunnel, topology: Topology, at: Int) -> Bool {
  @suits(action_on(@tables, tunnel.spot(@topology, at)), tunnel, topology, at)
}

spec fn Fabric.suits(self, action: Action, tunnel: Tunnel, topology: Topology, at: Int) -> Bool {
  stage = tunnel.route.get(at) else return action is :deliver
  goes_around = stage.is_cut(topology) and stage.detour.size > 0
  match action {
    :swap(hop, next) => next == tunnel.label_at(at + 1)
      and if goes_around { stage.detour == [hop] } else { hop == stage.hop }
    :enter_detour(hop, next, label) => next == tunnel.label_at(at + 1)
      and goes_around
      and hop == stage.detour[0]
      and @labels_of(stage.detour) is some(labels)
      and labels.first() == label
    else => false
  }
}

// Every tunnel but these keeps its labels and their actions, and no detour gets other labels.
pub spec fn Fabric.changes_only(self, changed: [Tunnel], slot: Slot, before: Fabric) -> Bool {
  identical(@topology, before.topology) and @keeps_detour_labels_of(before) and every spot: Spot {
    if before.owners.get(spot) is some(:tunnel(owner, tunnel, _))
        and (owner != slot or not changed.has(tunnel)) {
      @owners.get(spot) == before.owners.get(spot)
        and action_on(@tables, spot) == action_on(before.tables, spot)
    }
  }
}

spec fn Fabric.keeps_detour_labels_of(self, before: Fabric) -> Bool {
  every detour, bypass in @bypasses {
    if before.labels_of(detour) is some(labels) { labels == bypass.labels }
  }
}

spec fn Fabric.keeps_detours_of(self, before: Fabric) -> Bool {
  every detour, bypass in before.bypasses { @labels_of(detour) == bypass.labels }
}

pub spec fn Fabric.differs_only_in_actions(self, before: Fabric) -> Bool {
  identical(self, Fabric { ..before, tables: @tables })
}

pub proof fn tunnel_is_left_alone(
  before: Fabric,
  after: Fabric,
  legs: Legs,
  changed: [Tunnel],
  changed_slot: Slot,
  tunnel: Tunnel,
  slot: Slot,
  topology: Topology,
) {
  require after.changes_only(changed, changed_slot, before), after.has_detours_of(legs)
  require before.holds(tunnel, slot),
    tunnel.is_seated(legs, slot),
    slot != changed_slot or not changed.has(tunnel)
  claim after.holds(tunnel, slot)
  claim if before.has_installed(tunnel, topology) { after.has_installed(tunnel, topology) }
}

pub proof fn detours_stay_installed(fabric: Fabric, before: Legs, after: Legs) {
  require fabric.has_detours_of(before),
    after.keeps_used_of(before) or after.differs_only_in_flags(before)
  claim fabric.has_detours_of(after)
}

// The owners, with a new tunnel's first few labels among them.
spec fn with_tunnel(
  owners: SpecMap<Spot, Owner>,
  tunnel: Tunnel,
  slot: Slot,
  topology: Topology,
  count: Int,
) -> SpecMap<Spot, Owner> {
  claim every spot: Spot {
    result.get(spot) == owners.get(spot) or any at in 0..count { tunnel.spot(topology, at) == spot }
  }

  claim every at in 0..count {
    result.get(tunnel.spot(topology, at)) == Owner.tunnel(slot, tunnel, at)
      or any later in at + 1..count { tunnel.spot(topology, later) == tunnel.spot(topology, at) }
  }

  if count <= 0 { return owners }
  with_tunnel(owners, tunnel, slot, topology, count - 1)
    .with_entry(tunnel.spot(topology, count - 1), :tunnel(slot, tunnel, count - 1))
}

proof fn new_labels_are_distinct(
  tunnel: Tunnel,
  topology: Topology,
  tables: [LabelTable],
  before: [LabelTable],
) {
  spec spots = range_list(0, tunnel.route.size + 1).map(at => tunnel.spot(topology, at))

  require are_new(spots, tables, before)

  claim every j in 0..=tunnel.route.size {
    spot = tunnel.spot(topology, j)
    spot.label != 0
      and is_taken(tables, spot)
      and not is_taken(before, spot)
      and every i in 0..j { tunnel.spot(topology, i) != spot }
  }
}
