// What a broken path's source does after it has found no route. It tries again whenever room has
// come free, and says nothing unless it finds one.
//
// Only this part of the backbone uses the waitlist. The others tell it what has happened.

part of backbone

import ./waitlist { Lack, Supply }

// Call this when a path's source has found no route. A path that is on a detour doesn't wait.
fn Backbone.wait_if_broken(edit self, id: PathId) {
  if @is_broken(id) { @waitlist.join(id) }
}

// Call this when a path begins a move, or is released.
fn Backbone.stop_waiting(edit self, id: PathId) { @waitlist.leave(id) }

fn Backbone.is_broken(self, id: PathId) -> Bool { @legs.is_broken(@paths.at(id).active.plan()) }

// Call this whenever some of what is booked for these legs is given back.
fn Backbone.note_legs_freed(edit self, ids: [LegId]) {
  free_room(edit @waitlist, @legs, ids, @clock)
}

// The same for all of a path's legs.
fn Backbone.note_path_freed(edit self, id: PathId) {
  @paths.at(id).each_tunnel(tunnel => free_room(edit @waitlist, @legs, tunnel.plan(), @clock))
}

fn free_room(edit waitlist: Waitlist, legs: Legs, ids: [LegId], now: Duration) {
  if waitlist.is_empty() { return }

  legs.each_hop_booked(ids, hop => waitlist.note_eased(hop))
  waitlist.prompt(now)
}

// What a waiting path lacks depends on its bandwidth, so that has to be found again.
fn Backbone.note_resize(edit self, id: PathId, change: Int) {
  @waitlist.forget_lacks(id)
  if change < 0 { @note_path_freed(id) }
}

// A cut puts the paths that cross it on their detours, where they then have more booked. What a
// waiting path lacks allows for its own bookings, so it would now ask too much, and miss a route.
fn Backbone.note_cut(edit self, crossing: [PathId]) {
  for id in crossing { @waitlist.forget_lacks(id) }
}

// A link that comes back is news, which has to reach each source. But the traffic leaves its
// detours at once, and that frees room.
fn Backbone.note_repair(edit self, links: [Link]) {
  for id in @waitlist.paths() {
    if not @is_broken(id) { @waitlist.leave(id) }
  }

  for hop in links.flat_map(link => link.hops().list()) { @waitlist.note_eased(hop) }

  left = @legs.over_links(links).filter(id => @legs.is_used(id) and @legs.at(id).has_detour())
  if not left.is_empty() { @note_legs_freed(left) }
}

// When `retry_broken_paths` has to be called, or none if no room has come free.
fn Backbone.retries_due(self) -> Duration? { @waitlist.due }

fn Backbone.retry_broken_paths(edit self) {
  var round = @waitlist.start_round((hop, supply) => amount_of(@ledger, @topology, hop, supply))
  while round.next_path((hop, supply) => amount_of(@ledger, @topology, hop, supply)) is some(id) {
    @retry(id)
  }
}

fn amount_of(ledger: Ledger, topology: Topology, hop: Hop, supply: Supply) -> Int {
  match supply {
    :being_up => Int(topology.is_up(hop.link()))
    :room => ledger.room_to_grow(topology, hop)
    :room_after(cut) => ledger.room_to_grow_at(topology, ledger.find_step(hop, cut))
  }
}

fn Backbone.retry(edit self, id: PathId) {
  if @find_lacks(id) is some(lacks) {
    @waitlist.set_lacks(id, lacks)
  } else {
    plan = @best_plan(id, may_stay: true) else panic("where there's no wall, there's a route")
    @begin_move(id, plan)
  }
}

// What keeps `best_plan` from finding a path any route, or none if it would find one.
fn Backbone.find_lacks(edit self, id: PathId) -> List<Lack>? {
  claim @is_unchanged_from(old self)

  path = @paths.at(id)
  lacks = @bookkeeper.without(edit @ledger, edit @legs, path, (edit ledger, edit legs) => {
    wall = try @planner.wall_against(@topology, ledger, legs, path.request, path.active.plan())
    some(list_lacks(@topology, ledger, legs, path, wall))
  })

  proof planning_is_harmless(old self, @legs, @ledger)
  lacks
}

// What a path lacks on each hop of its wall. The ledger has only the other paths, but the amounts
// are for when it has this one too.
fn list_lacks(
  topology: Topology,
  others: Ledger,
  legs: Legs,
  path: LabelPath,
  wall: [Hop],
) -> List<Lack> {
  bandwidth = path.request.bandwidth
  own = path.booked_hops(legs)
  wall.map(hop => {
    if not topology.is_up(hop.link()) { return Lack { hop, supply: :being_up, amount: 1 } }
    if not own.has(u32(hop)) { return Lack { hop, supply: :room, amount: bandwidth } }

    // It has to cross the hop once, less what its own detours have booked there, which depends on
    // the failure.
    cut = others.worst_failure(hop)
    amount = (1 - path.crossings(legs, topology, hop, cut)) * bandwidth
    Lack { hop, supply: :room_after(cut), amount }
  })
}
