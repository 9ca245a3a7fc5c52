// Moving a path while it carries packets: make the new tunnel, switch to it, and only then, once
// the old one is empty, take that down.

part of backbone

// Starts to move a path to the route and detours that `reserve` would choose now. Its packets keep
// to the old route until the event `:moved`. This takes the place of any move that isn't finished.
pub fn Backbone.reroute(edit self, id: PathId) fails Refusal {
  protection = @protection_for_move(id)
  if @best_plan(id, may_stay: false) is some(fresh) and fresh.is_intact(@topology) {
    @begin_move(id, fresh)
    return
  }

  plan = @best_plan(id, may_stay: true) else fail Refusal.no_route
  check_protection(plan, protection, @topology)
  @begin_move(id, plan)
}

// Like `reroute`, but to these links, in order from the source to the destination.
pub fn Backbone.move_to(edit self, id: PathId, links: [Link]) fails Refusal | TopologyError {
  (request, protection) = (@path(id).request, @protection_for_move(id))
  route = @route_over(links, request)
  if @first_full_hop(id, route) is some(hop) { fail Refusal.link_full(hop.link()) }

  plan = @plan_along(id, route)
  check_protection(plan, protection, @topology)
  @begin_move(id, plan)
}

// A path that has no whole route, and isn't about to get one, has no protection to lose.
fn Backbone.protection_for_move(self, id: PathId) -> Protection {
  path = @path(id)
  is_stranded = path.active.plan.is_cut(@topology) and path.newest_plan().is_cut(@topology)
  if is_stranded { :best_effort } else { path.protection }
}

fn Backbone.route_over(self, links: [Link], request: Request) -> List<Hop> {
  var router = request.source, visited = Set.of([router]), route = List<Hop>()
  for link in links {
    hop = @hop_from(router, link)
    if not @topology.is_up(link) { fail Refusal.link_down(link) }

    // With a loop, the route could take one link twice, which isn't budgeted for.
    router = @topology.target(hop)
    if visited.has(router) { fail Refusal.route_loops(router) }
    visited.add(router)
    route.push(hop)
  }

  if router != request.destination { fail Refusal.route_ends_elsewhere(router) }
  route
}

fn Backbone.best_plan(edit self, id: PathId, may_stay: Bool) -> Plan? {
  @replan(id, (edit planner, topology, ledger, path) => {
    held = if may_stay { path.active.plan.route() } else { List<Hop>() }
    planner.plan(topology, ledger, path.request, held)
  })
}

fn Backbone.plan_along(edit self, id: PathId, route: [Hop], kept: [plans.PlannedLeg] = []) -> Plan {
  @replan(id, (edit planner, topology, ledger, path) => {
    planner.add_detours(topology, ledger, route, path.request.bandwidth, kept)
  })
}

fn Backbone.first_full_hop(edit self, id: PathId, route: [Hop]) -> Hop? {
  @replan(id, (edit _, _, ledger, path) => {
    held = path.active.plan.route()
    route
      .find_where(hop => not can_carry(ledger, hop, path.request.bandwidth, held))
      .map(at => route[at])
  })
}

// Runs `choose` on a ledger that has only the other paths in it. A path books the most that any one
// of its tunnels needs, so a plan that fits there also fits beside the tunnels that it has.
fn Backbone.replan<T: Owned>(
  edit self,
  id: PathId,
  choose: fn(edit Planner, Topology, Ledger, LabelPath) -> T,
) -> T {
  path = @paths.at(id.key())
  @ledger.cancel(path.booked, path.request.bandwidth)
  choice = choose(edit @planner, @topology, @ledger, path)
  @ledger.book(path.booked, path.request.bandwidth)
  choice
}

// The request travels the new route to its end, and the routers are installed as the reply returns.
fn Backbone.begin_move(edit self, id: PathId, take plan: Plan) {
  @given_up.retain(other => other != id)
  @drop_replacement(id)
  reaches_destination = @now() + @topology.delay_along(plan.route())

  edit path = @paths.at(id.key())
  path.replacement = @fabric.prepare(@topology, plan)
  path.moves_begun += 1
  @timers.set(reaches_destination, id, :install(path.moves_begun))
  @rebook(id)
}

// The caller has to rebook the path.
fn Backbone.drop_replacement(edit self, id: PathId) {
  tunnel = @paths.at(id.key()).replacement.take() else return
  @fabric.remove(@topology, tunnel)
  @room_came_free()
}

// The reply to a move's request has reached the next router.
fn Backbone.continue_move(edit self, id: PathId, move_number: Int) {
  now = @now()

  // The path may have been released or moved again since, or this move given up.
  edit path = @paths.get(id.key()) else return
  if path.is_released or path.moves_begun != move_number { return }
  edit tunnel = path.replacement else return

  if tunnel.plan.is_cut(@topology) {
    @abandon_move(id)
    @recover(id)
    return
  }

  @fabric.install_next_router(@topology, edit tunnel)
  if tunnel.routers_waiting == 0 {
    @switch_over(id)
  } else {
    upstream = tunnel.plan.legs[tunnel.routers_waiting - 1].hop
    @timers.set(now + @topology.delay(upstream), id, :install(move_number))
  }
}

fn Backbone.abandon_move(edit self, id: PathId) {
  @drop_replacement(id)
  @rebook(id)
  @report(id, :move_abandoned)
}

fn Backbone.switch_over(edit self, id: PathId) {
  now = @now()
  edit path = @paths.at(id.key())
  tunnel = path.replacement.take() else panic("only a move in progress switches over")
  path.entrance = @fabric.entrance(@topology, tunnel)

  previous = replace(edit path.active, tunnel)
  empty_at = now + previous.plan.longest_transit(@topology)
  path.draining.push(Draining { tunnel: previous, empty_at })
  @timers.set(empty_at, id, :retire)
  @report(id, :moved)
}

// Takes down an old tunnel whose last packet has had time to arrive.
fn Backbone.retire(edit self, id: PathId) {
  now = @now()

  // A path that's forgotten takes its tunnels with it.
  edit path = @paths.get(id.key()) else return
  at = path.draining.find_where(each => each.empty_at <= now) else panic("each has its own timer")
  @fabric.remove(@topology, path.draining.remove(at).tunnel)
  @rebook(id)
  @room_came_free()
  @seek_missing_detours(id)
}
