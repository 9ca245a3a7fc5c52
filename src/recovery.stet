// What a path's source does once it hears of a cut or a repair. The detours hold the traffic until
// then.

part of backbone

// Sends the news about a link to the sources of these paths. It spreads from both of the link's
// ends over the links that are up, so a source that is cut off from both never hears.
fn Backbone.spread_news(edit self, link: Link, slots: [Slot], task: Task) {
  ids = @paths.ranked(slots)
  sources = ids.map(id => @paths.at(id).request.source)
  for at, delay in @planner.delays_from(@topology, link, sources) {
    if delay is some(wait) { @timers.set(@now() + wait, ids[at], task) }
  }
}

fn Backbone.hear_of_cut(edit self, id: PathId, link: Link) {
  if not @has(id) { return }

  @report(id, :heard_of_cut(link))
  @recover(id)
}

// Moves a path off a route that is cut, or else gives it the detours that it lacks.
fn Backbone.recover(edit self, id: PathId) {
  if not @has(id) { return }

  if @paths.at(id).replacement() is some(next) and @legs.is_cut(next.tunnel.plan()) {
    @abandon_move(id)
  }

  proof path_is_sound(self, id)
  if not @legs.is_cut(@paths.at(id).newest_plan()) {
    @restore_detours(id)
    return
  }

  // Any whole route will do, even if protection was required: the path has none where it is.
  if @best_plan(id) is some(plan) { @begin_move(id, plan) } else { @report(id, :no_new_route) }
}

// A route that was chosen just after a cut may lack detours that there's room for now.
fn Backbone.retry_missing_detours(edit self, id: PathId) {
  if not @has(id) { return }

  proof path_is_sound(self, id)
  plan = @paths.at(id).newest_plan()
  if @legs.lacks_a_detour(plan) and not @legs.is_cut(plan) { @restore_detours(id) }
}

// Packets may enter a detour at any moment, so new ones come by a move along the same route. Each
// such move has to guard more links, so a path can't go on moving forever.
fn Backbone.restore_detours(edit self, id: PathId) {
  proved require @paths.in_slot(id.slot()) is some(path)
    and is_whole(path.newest().route, @topology)

  // The path keeps its route, and no link of that loses its way around.
  claim (old @paths).in_slot(id.slot()) is some(was)
    and @paths.in_slot(id.slot()) is some(path)
    and is_as_guarded(path.newest().route, was.newest().route, @topology)

  path = @paths.at(id)
  current = path.newest_plan()
  proof {
    path_is_sound(self, id)
    own_hops_can_be_crossed(path, @topology, @ledger)
  }

  link = @legs.unguarded_link(current) else return
  guarded = @legs.guarded_count(current)

  plan = if path.is_moving() {
    route = @legs.route(current)
    @plan_along(id, route)
  } else {
    @renew_detours(id)
  }

  if @legs.guarded_count(plan) > guarded {
    @begin_move(id, plan)
  } else {
    @report(id, :left_unguarded(link))
  }
}

// Like `plan_along` its own route, but quicker, for a path that has just one tunnel.
fn Backbone.renew_detours(edit self, id: PathId) -> List<LegId> {
  proved require @paths.in_slot(id.slot()) is some(path)
    and not path.is_moving()
    and is_whole(path.active.route, @topology)
  claim @could_move(id, result)

  proof path_is_sound(self, id)
  path = @paths.at(id)
  plan = @planner.renew_detours(
    @topology,
    edit @ledger,
    edit @legs,
    path.active.plan(),
    path.request.bandwidth,
  )
  proof {
    planning_is_harmless(old self, @legs, @ledger)
    renewed_route_can_be_taken(path, @legs.stages_of(plan), @topology, @ledger)
  }

  plan
}
