// Moving a path while it carries packets: make the new tunnel, switch to it, and only then, once
// the old one is empty, take that down.

part of backbone

// Starts to move a path to the route and detours that `reserve` would choose now. Its packets keep
// to the old route until the event `:moved`. This takes the place of any move that isn't finished.
//
// If that wouldn't protect the path, it may also keep links of its own that others are crowding. If
// it's stuck on a cut route, it may do without detours.
pub fn Backbone.reroute(edit self, id: PathId) fails Refusal {
  claim if fails { @is_unchanged_from(old self) } else { @keeps_required_detours(id, old self) }

  protection = @path(id).protection_for_move(@legs)
  proof path_is_sound(self, id)
  plan = @plan_afresh(id) else fail Refusal.no_route
  @check_protection(plan, protection)
  @begin_move(id, plan)
}

// Like `reroute`, but to these links, in order from the source to the destination.
pub fn Backbone.move_to(edit self, id: PathId, links: [Link]) fails Refusal | TopologyError {
  claim if fails { @is_unchanged_from(old self) } else { @keeps_required_detours(id, old self) }
  claim if succeeds and @paths.in_slot(id.slot()) is some(path) {
    hops_of(path.newest().route).map(hop => hop.link()) == links
  }

  (request, protection) = (@path(id).request, @path(id).protection_for_move(@legs))
  proof path_is_sound(self, id)
  route = @route_over(links, request)
  if @first_full_hop(id, route) is some(hop) { fail Refusal.link_full(hop.link()) }

  plan = @plan_along(id, route)
  @check_protection(plan, protection)
  @begin_move(id, plan)
}

fn Backbone.route_over(self, links: [Link], request: Request) -> List<Hop> {
  claim if succeeds {
    @topology.is_way(result, request.source, request.destination)
      and result.map(hop => hop.link()) == links
  }

  claim if succeeds {
    every hop in result { not @topology.is_down(hop.link()) }
  }

  var router = request.source, visited = Set.of([router]), route = List<Hop>()
  for link in links {
    invariant if route.size == 0 {
      router == request.source
    } else {
      @topology.is_way(route, request.source, router)
    }

    hop = @hop_from(router, link)
    if not @topology.is_up(link) { fail Refusal.link_down(link) }

    // With a loop, the route could take one link twice, which isn't budgeted for.
    router = @topology.target(hop)
    if visited.has(router) { fail Refusal.route_loops(router) }
    visited.add(router)
    route.push(hop)
  }

  if router != request.destination { fail Refusal.route_ends_elsewhere(router) }
  route
}

fn Backbone.plan_afresh(edit self, id: PathId) -> List<LegId>? {
  claim if result is some(plan) { @could_move(id, plan) }
  claim @is_unchanged_from(old self)

  if @best_plan(id, may_stay: false) is some(plan) and @legs.is_intact(plan) { return plan }
  @best_plan(id, may_stay: true)
}

// A new plan is chosen with only the other paths in the ledger. A path books the most that any one
// of its tunnels needs, so a plan that fits there also fits beside the tunnels that it has. With
// `may_stay`, it can use the hops that it's on even if they have no room.
fn Backbone.best_plan(edit self, id: PathId, may_stay: Bool) -> List<LegId>? {
  claim if result is some(plan) { @could_move(id, plan) }
  claim @is_unchanged_from(old self)

  proof path_is_sound(self, id)
  path = @paths.at(id)
  held: [LegId] = if may_stay { path.active.plan() } else { [] }
  spec var others = @ledger
  plan = @bookkeeper.without(edit @ledger, edit @legs, path, (edit ledger, edit legs) => {
    proof down_hops_are_full(@paths, @topology, ledger, [id])
    found = @planner.plan(@topology, edit ledger, edit legs, path.request, held)
    spec others = ledger
    proof {
      all_stay_seated(@paths, old @legs, legs)
      path_is_seated(@paths, legs, id.slot())
    }

    found
  })

  proof planning_is_harmless(old self, @legs, @ledger)
  proof if plan is some(found) {
    found_route_can_be_taken(path, @legs.stages_of(found), @topology, @ledger, others)
  }

  plan
}

fn Backbone.plan_along(edit self, id: PathId, route: [Hop], kept: [LegId?] = []) -> List<LegId> {
  proved require every hop in route { not @topology.is_down(hop.link()) and @could_cross(id, hop) }
  proved require @paths.in_slot(id.slot()) is some(path)
    and @topology.is_way(route, path.request.source, path.request.destination)
  proved require kept.size == 0
    or (@are_own_legs(id, kept)
      and @paths.in_slot(id.slot()) is some(path)
      and route == hops_of(path.newest().route))
  claim @could_move(id, result) and hops_of(@legs.stages_of(result)) == route
  claim @is_unchanged_from(old self)

  proof path_is_sound(self, id)
  path = @paths.at(id)
  spec base = kept_stages(@legs, route, kept)
  prove (every stage in base { stage.detour.size == 0 }) or is_part_of(base, path.newest().route)
  spec var others = @ledger
  plan = @bookkeeper.without(edit @ledger, edit @legs, path, (edit ledger, edit legs) => {
    bandwidth = path.request.bandwidth
    found = @planner.add_detours(@topology, edit ledger, edit legs, route, bandwidth, kept)
    spec others = ledger
    proof {
      all_stay_seated(@paths, old @legs, legs)
      path_is_seated(@paths, legs, id.slot())
    }

    found
  })

  proof planning_is_harmless(old self, @legs, @ledger)
  proof guarded_route_can_be_taken(path, @legs.stages_of(plan), base, @topology, @ledger, others)
  plan
}

// A path may always use the hops that it's on.
fn Backbone.first_full_hop(edit self, id: PathId, route: [Hop]) -> Hop? {
  claim @is_unchanged_from(old self)
  claim if result is none {
    every hop in route { @could_cross(id, hop) }
  }

  proof path_is_sound(self, id)
  path = @paths.at(id)
  full = @bookkeeper.without(edit @ledger, edit @legs, path, (edit ledger, edit legs) => {
    @planner.first_unusable(ledger, legs, route, path.request.bandwidth, path.active.plan())
  })

  proof planning_is_harmless(old self, @legs, @ledger)
  proof own_hops_can_be_crossed(path, @topology, @ledger)
  full
}

// The request travels the new route to its end, and the reply returns from router to router.
fn Backbone.begin_move(edit self, id: PathId, plan: [LegId]) {
  proved require @could_move(id, plan)
  claim @paths.in_slot(id.slot()) is some(path)
    and path.newest().route == (old @legs).stages_of(plan)

  @stop_waiting(id)
  @drop_replacement(id)

  waits = plan.map(leg => @legs.at(leg).delay)
  reaches_destination = @clock + waits.sum(wait => Int(wait)) * 1us
  timer = @timers.set(reaches_destination, id, :install, waits)

  spec before = self
  proof path_is_sound(self, id)
  edit path = @paths.at(id)
  @bookkeeper.change_extra(edit @ledger, @legs, path, plan, path.request.bandwidth)
  prove @legs.stages_of(plan) == (old @legs).stages_of(plan)
  proof move_overloads_nothing(old self, before, id, plan, @ledger)
  tunnel =
    @fabric.prepare(@topology, edit @legs, plan, id.slot(), (at, leg) => path.ticket_for(at, leg))
  spec (smaller, added) = (path, tunnel)
  path.set_replacement(Replacement { tunnel, timer })
  proof {
    one_more_tunnel(smaller, added, path, @topology)
    others_stay_booked(before.paths, before.ledger, @paths, @ledger, @topology, id.slot())
    rest_stays_sound(before, @paths, @legs, @fabric, id, [added])
    legs_stay_sure(old @legs, old @ledger, @legs, @ledger)
  }

  @paths.review(id, edit @legs, @ledger)
}

fn Backbone.drop_replacement(edit self, id: PathId) {
  claim @legs.differs_only_in_users(old @legs) and @has_shrunk(id, old self)
  claim @paths.in_slot(id.slot()) is some(path) and path.replacement() is none

  replacement = @paths.at(id).replacement() else return
  if replacement.timer is some(timer) { @timers.cancel(timer) }
  @take_down(id, :replacement)
}

// Takes a tunnel from its path, and frees its bandwidth and labels.
fn Backbone.take_down(edit self, id: PathId, which: Unused) {
  claim @legs.differs_only_in_users(old @legs) and @has_shrunk(id, old self)
  claim @paths.in_slot(id.slot()) is some(path)
    and (which is not :replacement or path.replacement() is none)

  proof path_is_sound(self, id)
  edit path = @paths.at(id)
  spec before = path
  tunnel = path.take_tunnel(which)
  proof one_more_tunnel(path, tunnel, before, @topology)
  @bookkeeper.change_extra(edit @ledger, @legs, path, tunnel.plan(), -path.request.bandwidth)
  @fabric.remove(
    @topology,
    edit @legs,
    tunnel,
    proof_only(id.slot()),
    proof_only(path.tunnels()),
    (at, leg) => path.ticket_for(at, leg),
  )
  proof others_stay_booked(old @paths, old @ledger, @paths, @ledger, @topology, id.slot())
  proof legs_stay_sure(old @legs, old @ledger, @legs, @ledger)
  proof rest_stays_sound(old self, @paths, @legs, @fabric, id, [tunnel])
  @note_legs_freed(tunnel.plan())
}

// The reply to a move's request has reached the source, or else the next router after a link of the
// new route was cut. `waits` has the hops that it still has to cross.
fn Backbone.continue_move(edit self, id: PathId, take waits: List<u32>) {
  edit replacement = @paths.at(id).replacement() else panic("a dropped move's timer is canceled")
  replacement.timer = none

  if @legs.is_cut(replacement.tunnel.plan()) {
    @abandon_move(id)
    @recover(id)
  } else if waits.pop() is some(wait) {
    replacement.timer = @timers.set(@clock + wait * 1us, id, :install, waits)
  } else {
    @switch_over(id)
  }
}

fn Backbone.abandon_move(edit self, id: PathId) {
  @drop_replacement(id)
  @report(id, :move_abandoned)
}

// Nothing can read a tunnel's actions until its source has the reply, so they're all written now,
// when the probe will find them in the cache.
fn Backbone.switch_over(edit self, id: PathId) {
  @count_packets(id)

  spec before = self
  proof path_is_sound(self, id)
  edit path = @paths.at(id)
  spec was = path
  replacement = path.replacement() else panic("only a move in progress switches over")
  @fabric.install(@topology, @legs, replacement.tunnel, proof_only(id.slot()))

  empty_at = @clock + @legs.longest_transit(path.active.plan())
  path.switch_over(empty_at, @traffic.sent)
  proof {
    order_is_ignored(path, was.tunnels(), @topology)
    others_stay_booked(before.paths, @ledger, @paths, @ledger, @topology, id.slot())
    rest_stays_sound(before, @paths, @legs, @fabric, id, [was.newest()])
  }

  @probe(id)
  @timers.set(empty_at, id, :retire)
  @report(id, :moved)
}

// Takes down an old tunnel whose last packet has had time to arrive.
fn Backbone.retire(edit self, id: PathId) {
  // A path that's forgotten takes its tunnels with it.
  if not @paths.has(id) { return }

  @take_down(id, :drained(@clock))
  @paths.review(id, edit @legs, @ledger)
  @seek_missing_detours(id)
}
