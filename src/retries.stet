// What a broken path's source does after it has found no route. It tries again whenever room has
// come free, and says nothing unless it finds one.

part of backbone

import ./waitlist { Lack, Supply }

fn Backbone.is_broken(self, id: PathId) -> Bool { @legs.is_broken(@paths.at(id).active.plan()) }

// Call this whenever some of what is booked for these legs is given back.
fn free_room(edit waitlist: Waitlist, legs: Legs, ids: [LegId], now: Duration) {
  if waitlist.is_empty() { return }

  legs.each_hop_booked(ids, hop => waitlist.note_eased(hop))
  waitlist.prompt(now)
}

// A link that comes back is news, which has to reach each source. But the traffic leaves its
// detours at once, and that frees room.
fn Backbone.note_repair(edit self, links: [Link]) {
  for id in @waitlist.paths() {
    if not @is_broken(id) { @waitlist.leave(id) }
  }

  for hop in links.flat_map(link => link.hops().list()) { @waitlist.note_eased(hop) }

  left = @legs.over_links(links).filter(id => @legs.is_used(id) and @legs.at(id).has_detour())
  if not left.is_empty() { free_room(edit @waitlist, @legs, left, @clock) }
}

fn Backbone.retry_broken_paths(edit self) {
  var tried: PathId? = none
  for chance in @waitlist.start_tries((hop, supply) => amount_of(@ledger, @topology, hop, supply)) {
    if chance.path == tried { continue }

    // An earlier path may have taken the room.
    if chance.lack is some(lack)
        and amount_of(@ledger, @topology, lack.hop, lack.supply) < lack.amount {
      continue
    }

    tried = chance.path
    @retry(chance.path)
  }
}

fn amount_of(ledger: Ledger, topology: Topology, hop: Hop, supply: Supply) -> Int {
  match supply {
    :being_up => Int(topology.is_up(hop.link()))
    :room => ledger.room_to_grow(topology, hop)
    :room_after(cut) => ledger.room_to_grow_at(topology, ledger.find_step(hop, cut))
  }
}

fn Backbone.retry(edit self, id: PathId) {
  if @find_lacks(id) is some(lacks) {
    @waitlist.set_lacks(id, lacks)
  } else {
    plan = @best_plan(id, may_stay: true) else panic("where there's no wall, there's a route")
    @begin_move(id, plan)
  }
}

// What keeps `best_plan` from finding a path any route, or none if it would find one.
fn Backbone.find_lacks(edit self, id: PathId) -> List<Lack>? {
  claim @is_unchanged_from(old self)

  proof path_is_sound(self, id)
  path = @paths.at(id)
  lacks = @bookkeeper.without(edit @ledger, edit @legs, path, (edit ledger, edit legs) => {
    wall = try @planner.wall_against(@topology, ledger, legs, path.request, path.active.plan())
    some(list_lacks(@topology, ledger, legs, path, wall))
  })

  proof planning_is_harmless(old self, @legs, @ledger)
  lacks
}

// What a path lacks on each hop of its wall. The ledger has only the other paths, but the amounts
// are for when it has this one too.
fn list_lacks(
  topology: Topology,
  others: Ledger,
  legs: Legs,
  path: LabelPath,
  wall: [Hop],
) -> List<Lack> {
  bandwidth = path.request.bandwidth
  own = path.booked_hops(legs)
  wall.map(hop => {
    if not topology.is_up(hop.link()) { return Lack { hop, supply: :being_up, amount: 1 } }
    if not own.has(u32(hop)) { return Lack { hop, supply: :room, amount: bandwidth } }

    // What the path's own detours have booked there depends on the failure.
    cut = others.worst_failure(hop)
    amount = (1 - path.crossings(legs, topology, hop, cut)) * bandwidth
    Lack { hop, supply: :room_after(cut), amount }
  })
}
