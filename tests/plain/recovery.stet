// What a path's source does once it hears of a cut or a repair. The detours hold the traffic until
// then.

part of backbone

// Sends the news about a link to the sources of these paths. It spreads from both of the link's
// ends over the links that are up, so a source that is cut off from both never hears.
fn Backbone.spread_news(edit self, link: Link, ids: [PathId], task: Task) {
  sources = ids.map(id => @paths.at(id.key()).request.source)
  for at, delay in @planner.delays_from(@topology, link, sources) {
    if delay is some(wait) { @timers.set(@now() + wait, ids[at], task) }
  }
}

fn Backbone.hear_of_cut(edit self, id: PathId, link: Link) {
  if not @has(id) { return }

  @report(id, :heard_of_cut(link))
  @recover(id)
}

// Moves a path off a route that is cut, or else gives it the detours that it lacks.
fn Backbone.recover(edit self, id: PathId) {
  if not @has(id) { return }

  if @paths.at(id.key()).replacement is some(tunnel) and tunnel.plan.is_cut(@topology) {
    @abandon_move(id)
  }

  if not @paths.at(id.key()).newest_plan().is_cut(@topology) {
    @restore_detours(id)
    return
  }

  // Any whole route will do, even if protection was required: the path has none where it is.
  if @best_plan(id, may_stay: true) is some(plan) {
    @begin_move(id, plan)
  } else {
    @report(id, :no_new_route)
    if @paths.at(id.key()).active.plan.is_broken(@topology) { @given_up.push_unique(id) }
  }
}

fn Backbone.room_came_free(edit self) {
  if not @given_up.is_empty() and @retry_at is none { @retry_at = @now() + 5ms }
}

fn Backbone.retry_broken_paths(edit self) {
  @retry_at = none
  for id in copy @given_up {
    if @best_plan(id, may_stay: true) is some(plan) { @begin_move(id, plan) }
  }
}

// A route that was chosen just after a cut may lack detours that there's room for now.
fn Backbone.seek_missing_detours(edit self, id: PathId) {
  if not @has(id) { return }

  plan = @paths.at(id.key()).newest_plan()
  if not plan.is_cut(@topology) and plan.legs.any(leg => not leg.has_detour()) {
    @restore_detours(id)
  }
}

// Packets may enter a detour at any moment, so new ones come by a move along the same route. Each
// such move has to guard more links, so a path can't go on moving forever.
fn Backbone.restore_detours(edit self, id: PathId) {
  current = copy @paths.at(id.key()).newest_plan()
  link = current.unguarded_link(@topology) else return

  // A link that would lose its way around keeps it, and the rest are chosen again beside that.
  guarded = current.legs.filter(leg => leg.has_whole_detour(@topology))
  var plan = @plan_along(id, current.route()), kept = List<plans.PlannedLeg>()
  loop {
    lost = guarded.filter(leg => plan.legs.any(now => now.hop == leg.hop and not now.has_detour()))
    if lost.is_empty() { break }

    kept.extend(lost)
    plan = @plan_along(id, current.route(), kept)
  }

  if plan.guarded_count(@topology) == guarded.size {
    plan = @plan_along(id, current.route(), guarded)
  }

  if plan.guarded_count(@topology) > current.guarded_count(@topology) {
    @begin_move(id, plan)
  } else {
    @report(id, :left_unguarded(link))
  }
}
