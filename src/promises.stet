// What a backbone promises, in terms of its paths' routes and its links' capacities alone.

part of backbone

// Whether a path would keep its full bandwidth after one more failure. That covers the route
// that it's on, the one that it's moving to, and those that may still have its packets.
spec fn Backbone.would_survive(self, path: LabelPath, cut: Failure) -> Bool {
  every tunnel in path.tunnels() {
    every leg in tunnel.route {
      @could_carry(leg.hop, cut)
        and (not leg.is_hit_by(@topology, cut) or @could_go_around(leg, cut))
    }
  }
}

spec fn Backbone.could_go_around(self, leg: Stage, cut: Failure) -> Bool {
  leg.detour.size > 0 and every hop in leg.detour {
    not @topology.ducts.covers(cut, hop.link()) and @could_carry(hop, cut)
  }
}

// Whether a hop is up now, and has the capacity for all that every path would send over it.
spec fn Backbone.could_carry(self, hop: Hop, cut: Failure) -> Bool {
  not @topology.is_down(hop.link())
    and @paths.demand(@topology, hop, cut) <= @topology.capacity_of(hop)
}

// Whether a failure has begun, if it hadn't already. That moves no path by itself, and breaks none
// that was protected.
spec fn Backbone.has_suffered(self, cut: Failure, before: Backbone) -> Bool {
  @has_set(cut, true, before) and every slot: Slot {
    if before.paths.in_slot(slot) is some(path) and before.would_survive(path, cut) {
      identical(@paths.in_slot(slot), some(path))
        and every tunnel in path.tunnels() { not is_broken(tunnel.route, @topology) }
    }
  }
}

// Whether just this failure has begun or ended, and only its links have changed. If it was in that
// state already, nothing has.
spec fn Backbone.has_set(self, cut: Failure, is_cut: Bool, before: Backbone) -> Bool {
  @topology.has_set(cut, is_cut, before.topology)
    and (before.topology.is_cut(cut) != is_cut or identical(self, before))
    and every link: Link {
      @topology.ducts.covers(cut, link) or @topology.is_down(link) == before.topology.is_down(link)
    }
}

// Whether a path that required protection, and was on a whole route or moving to one, is now moving
// to one that has a way around every link.
spec fn Backbone.keeps_required_detours(self, id: PathId, before: Backbone) -> Bool {
  before.paths.in_slot(id.slot()) is some(was)
    and @paths.in_slot(id.slot()) is some(path)
    and (was.protection is :best_effort
      or not (is_whole(was.active.route, @topology) or is_whole(was.newest().route, @topology))
      or is_guarded(path.newest().route, @topology))
}

// Whether some failure would put more on a link than it can carry, in a direction that a path would
// then take, if that path had this bandwidth. It makes no difference whether the link is up.
spec fn Backbone.lacks_room(self, link: Link, path: LabelPath, bandwidth: Int) -> Bool {
  any hop: Hop {
    hop.link() == link and any cut: Failure {
      times = path.load(@topology, hop, cut)
      others = @paths.demand(@topology, hop, cut) - path.demand(@topology, hop, cut)
      times > 0 and others + bandwidth * times > @topology.capacity_of(hop)
    }
  }
}

// Whether a link lacks the room, and no link of the path's route that comes before it does.
spec fn Backbone.is_first_to_lack_room(self, link: Link, path: LabelPath, bandwidth: Int) -> Bool {
  @lacks_room(link, path, bandwidth) and every at, stage in path.active.route {
    if @lacks_room(stage.hop.link(), path, bandwidth) {
      any earlier in path.active.route[..at + 1] { earlier.hop.link() == link }
    }
  }
}

// Whether a path has this bandwidth, and only that, the bookings and what broken paths are waiting
// for have changed. So every path has the routes and labels that it had, and no packet, timer or
// event has been touched.
spec fn Backbone.has_resized(self, id: PathId, bandwidth: Bandwidth, before: Backbone) -> Bool {
  before.paths.in_slot(id.slot()) is some(was)
    and identical(
      @paths.in_slot(id.slot()),
      some(LabelPath { ..was, request: Request { ..was.request, bandwidth } }),
    )
    and @paths.differs_only_in_path(id.slot(), before.paths)
    and identical(self, Backbone {
      ..before,
      paths: @paths,
      ledger: @ledger,
      bookkeeper: @bookkeeper,
      waitlist: @waitlist,
    })
}

// Whether two backbones have the same paths, bookings, labels, packets and timers. Only what the
// planner keeps to save time may differ.
spec fn Backbone.is_unchanged_from(self, before: Backbone) -> Bool {
  @ledger.has_loads_of(before.ledger) and identical(self, Backbone {
    ..before,
    planner: @planner,
    bookkeeper: @bookkeeper,
    legs: @legs,
    ledger: @ledger,
  })
}
