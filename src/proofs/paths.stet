// What has to be true of all the paths together.

part of paths

pub spec fn Paths.in_slot(self, slot: Slot) -> LabelPath? { try @items.get(slot) }

pub spec fn Paths.is_sure_at(self, slot: Slot) -> Bool { @is_sure.get(slot) == true }

pub spec fn Paths.differs_only_at(self, slot: Slot, before: Paths) -> Bool {
  every other: Slot {
    other == slot
      or (identical(@in_slot(other), before.in_slot(other))
        and @is_sure_at(other) == before.is_sure_at(other))
  }
}

pub spec fn Paths.differs_only_in_flags(self, before: Paths) -> Bool {
  identical(self, Paths { ..before, is_sure: @is_sure })
}

// Whether both have this slot, and the same path in every other.
pub spec fn Paths.has_changed_only(self, slot: Slot, before: Paths) -> Bool {
  slot < before.items.size and identical(@items, before.items.with_item_at(slot, @in_slot(slot)))
}

// The same, and every id, rank and flag is as it was.
pub spec fn Paths.differs_only_in_path(self, slot: Slot, before: Paths) -> Bool {
  @has_changed_only(slot, before) and identical(self, Paths { ..before, items: @items })
}

pub spec fn Paths.are_seated(self, legs: Legs) -> Bool {
  opaque
  every slot: Slot {
    if @in_slot(slot) is some(path) { path.is_seated(legs, slot) }
  }
}

pub proof fn path_is_seated(paths: Paths, legs: Legs, slot: Slot) {
  require paths.are_seated(legs)
  claim if paths.in_slot(slot) is some(path) {
    path.is_seated(legs, slot) and path.is_spelled_by(legs)
  }
}

pub proof fn all_stay_seated(paths: Paths, before: Legs, after: Legs) {
  require paths.are_seated(before), after.keeps_seats_of(before)
  claim paths.are_seated(after)
}

pub proof fn others_stay_seated(
  before: Paths,
  old_legs: Legs,
  after: Paths,
  legs: Legs,
  slot: Slot,
) {
  require before.are_seated(old_legs),
    after.differs_only_at(slot, before),
    legs.keeps_others_seats(old_legs, slot)
  require if after.in_slot(slot) is some(path) { path.is_seated(legs, slot) }
  claim after.are_seated(legs)
}

pub spec fn Paths.are_installed(self, fabric: Fabric, topology: Topology) -> Bool {
  opaque
  every slot: Slot {
    if @in_slot(slot) is some(path) { path.is_installed(fabric, topology, slot) }
  }
}

proof fn others_are_left_alone(
  paths: Paths,
  before: Fabric,
  after: Fabric,
  legs: Legs,
  changed: [Tunnel],
  changed_slot: Slot,
  topology: Topology,
) {
  require after.changes_only(changed, changed_slot, before),
    after.has_detours_of(legs),
    paths.are_seated(legs)
  claim every slot: Slot {
    if slot != changed_slot
        and paths.in_slot(slot) is some(path)
        and path.is_installed(before, topology, slot) {
      path.is_installed(after, topology, slot)
    }
  } by {
    if paths.in_slot(slot) is some(path) {
      rest_stays_installed(path, slot, before, after, legs, changed, changed_slot, topology)
    }
  }
}

pub proof fn others_stay_installed(
  before: Paths,
  old_fabric: Fabric,
  after: Paths,
  fabric: Fabric,
  legs: Legs,
  changed: [Tunnel],
  slot: Slot,
) {
  require before.are_installed(old_fabric, legs.topology),
    after.differs_only_at(slot, before),
    after.are_seated(legs)
  require fabric.changes_only(changed, slot, old_fabric), fabric.has_detours_of(legs)
  require if after.in_slot(slot) is some(path) { path.is_installed(fabric, legs.topology, slot) }
  claim after.are_installed(fabric, legs.topology)

  others_are_left_alone(after, old_fabric, fabric, legs, changed, slot, legs.topology)
}

// A path is remembered as protected only while all its legs are.
pub spec fn Paths.are_rightly_sure(self, legs: Legs, except: Slot?) -> Bool {
  opaque
  every slot: Slot {
    if except != slot and @is_sure_at(slot) and @in_slot(slot) is some(path) {
      path.is_vouched_for(legs)
    }
  }
}

pub proof fn others_stay_sure(before: Paths, old_legs: Legs, after: Paths, legs: Legs, slot: Slot) {
  require before.are_rightly_sure(old_legs, none),
    before.are_seated(old_legs),
    after.differs_only_at(slot, before)
  require legs.keeps_used_of(old_legs) or legs.differs_only_in_users(old_legs)
  claim after.are_rightly_sure(legs, slot)
  claim if not after.is_sure_at(slot)
      or after.in_slot(slot) is none
      or after.has_lost_only_tunnels(slot, before) {
    after.are_rightly_sure(legs, none)
  }

  prove every each: Slot {
    if before.in_slot(each) is some(path) and path.is_vouched_for(old_legs) {
      path.is_vouched_for(legs)
    }
  } by {
    path_is_seated(before, old_legs, each)
  }
}

pub spec fn Paths.has_lost_only_tunnels(self, slot: Slot, before: Paths) -> Bool {
  @is_sure_at(slot) == before.is_sure_at(slot)
    and before.in_slot(slot) is some(was)
    and @in_slot(slot) is some(path)
    and path.emptying_detours == was.emptying_detours
    and every tunnel in path.tunnels() { was.tunnels().has(tunnel) }
}

// Paths are rightly sure again once all those on doubtful legs have been doubted.
pub proof fn doubting_is_enough(before: Paths, old_legs: Legs, after: Paths, legs: Legs) {
  require before.are_rightly_sure(old_legs, none),
    after.differs_only_in_flags(before),
    after.are_seated(legs)
  require every slot: Slot {
    if after.is_sure_at(slot) { before.is_sure_at(slot) }
  }

  require every id: LegId {
    every ticket: u32 {
      if legs.holder(id, ticket) is some(seat) and after.is_sure_at(seat.slot) {
        legs.is_sure_of(id)
      }
    }
  }

  claim after.are_rightly_sure(legs, none)

  prove every slot: Slot {
    if after.is_sure_at(slot) and after.in_slot(slot) is some(path) { path.is_vouched_for(legs) }
  } by {
    path_is_seated(after, legs, slot)
  }
}

// The bandwidth that all the paths together need on a hop, after one more failure.
pub spec fn Paths.demand(self, topology: Topology, hop: Hop, cut: Failure) -> Int {
  total_demand(@items, topology, hop, cut)
}

// The same for just these paths.
pub spec fn Paths.demand_of(
  self,
  ids: [PathId],
  topology: Topology,
  hop: Hop,
  cut: Failure,
) -> Int {
  demand_among(@items, ids, topology, hop, cut)
}

// The ledger has just what the paths need, apart from those that are canceled for the moment.
pub spec fn Paths.are_booked(self, topology: Topology, ledger: Ledger, canceled: [PathId]) -> Bool {
  opaque
  every hop: Hop {
    ledger.capacity(hop) == topology.capacity_of(hop) and every cut: Failure {
      ledger.load(hop, cut)
        == blockage_on(topology, hop)
          + @demand(topology, hop, cut)
          - @demand_of(canceled, topology, hop, cut)
    }
  }
}

pub proof fn down_hops_are_full(
  paths: Paths,
  topology: Topology,
  ledger: Ledger,
  canceled: [PathId],
) {
  require paths.are_booked(topology, ledger, canceled), canceled.size <= 1
  claim ledger.blocks_down_hops(topology)

  prove every hop: Hop {
    every cut: Failure {
      paths.demand_of(canceled, topology, hop, cut) <= paths.demand(topology, hop, cut)
    }
  }
}

// The ledger stays right if it changes by just as much as one path's need does.
pub proof fn others_stay_booked(
  before: Paths,
  old_ledger: Ledger,
  after: Paths,
  ledger: Ledger,
  topology: Topology,
  slot: Slot,
) {
  require before.are_booked(topology, old_ledger, []), after.has_changed_only(slot, before)
  require every hop: Hop {
    ledger.capacity(hop) == old_ledger.capacity(hop) and every cut: Failure {
      ledger.load(hop, cut) - old_ledger.load(hop, cut)
        == demand_in(after.in_slot(slot), topology, hop, cut)
          - demand_in(before.in_slot(slot), topology, hop, cut)
    }
  }

  claim after.are_booked(topology, ledger, [])
}

spec fn demand_in(item: LabelPath?, topology: Topology, hop: Hop, cut: Failure) -> Int {
  claim result >= 0

  if item is some(path) { path.demand(topology, hop, cut) } else { 0 }
}

spec fn total_demand(items: [LabelPath?], topology: Topology, hop: Hop, cut: Failure) -> Int {
  claim result >= 0

  items.sum(item => demand_in(item, topology, hop, cut))
}

spec fn demand_among(
  items: [LabelPath?],
  ids: [PathId],
  topology: Topology,
  hop: Hop,
  cut: Failure,
) -> Int {
  ids.sum(id => demand_in(item_in(items, id.slot()), topology, hop, cut))
}

spec fn item_in(items: [LabelPath?], slot: Slot) -> LabelPath? { try items.get(slot) }

pub spec fn are_distinct(ids: [PathId]) -> Bool {
  every j, id in ids {
    every i in 0..j { ids[i].slot() != id.slot() }
  }
}

// A link's state changes nothing for the paths that don't cross it.
pub proof fn others_need_the_same(
  paths: Paths,
  crossing: [PathId],
  links: [Link],
  before: Topology,
  after: Topology,
) {
  require are_distinct(crossing), paths.lists_those_crossing(crossing, links)
  require after.differs_only_in(links, before)

  claim every hop: Hop {
    every cut: Failure {
      paths.demand(before, hop, cut) - paths.demand_of(crossing, before, hop, cut)
        == paths.demand(after, hop, cut) - paths.demand_of(crossing, after, hop, cut)
    }
  } by {
    prove every slot, item in paths.items {
      (any id in crossing { id.slot() == slot })
        or demand_in(item, before, hop, cut) == demand_in(item, after, hop, cut)
    } by {
      if item is some(path) and not path.crosses(links) {
        same_load(path.tunnels(), links, before, after, hop, cut)
      }
    }

    rest_is_the_same(paths.items, crossing, before, after, hop, cut)
  }
}

pub spec fn Paths.lists_those_crossing(self, ids: [PathId], links: [Link]) -> Bool {
  every slot, item in @items {
    if item is some(path) and path.crosses(links) {
      any id in ids { id.slot() == slot }
    }
  }
}

proof fn same_load(
  tunnels: [Tunnel],
  links: [Link],
  before: Topology,
  after: Topology,
  hop: Hop,
  cut: Failure,
) {
  require every tunnel in tunnels {
    every stage in tunnel.route { not links.has(stage.hop.link()) }
  }

  require after.differs_only_in(links, before)

  claim largest_load(tunnels, before, hop, cut) == largest_load(tunnels, after, hop, cut)
}

proof fn rest_is_the_same(
  items: [LabelPath?],
  ids: [PathId],
  before: Topology,
  after: Topology,
  hop: Hop,
  cut: Failure,
) {
  require are_distinct(ids)
  require every slot, item in items {
    (any id in ids { id.slot() == slot })
      or demand_in(item, before, hop, cut) == demand_in(item, after, hop, cut)
  }

  decreases ids.size
  claim total_demand(items, before, hop, cut) - demand_among(items, ids, before, hop, cut)
    == total_demand(items, after, hop, cut) - demand_among(items, ids, after, hop, cut)

  if ids.last() is some(last) {
    others = if last.slot() < items.size { items.with_item_at(last.slot(), none) } else { items }
    rest = ids[..ids.size - 1]
    rest_is_the_same(others, rest, before, after, hop, cut)
    prove demand_among(others, rest, before, hop, cut)
      == demand_among(items, rest, before, hop, cut)
    prove demand_among(others, rest, after, hop, cut) == demand_among(items, rest, after, hop, cut)
  }
}
