// What a path's source does once it hears of a cut or a repair. The detours hold the traffic until
// then.

part of backbone

// Sends the news about a link to the sources of these paths. It spreads from both of the link's
// ends over the links that are up, so a source that is cut off from both never hears.
fn Backbone.spread_news(edit self, link: Link, slots: [Slot], task: Task) {
  ids = @paths.ranked(slots)
  sources = ids.map(id => @paths.at(id).request.source)
  for at, delay in @planner.delays_from(@topology, link, sources) {
    if delay is some(wait) { @timers.set(@now() + wait, ids[at], task) }
  }
}

fn Backbone.hear_of_cut(edit self, id: PathId, link: Link) {
  if not @has(id) { return }

  @report(id, :heard_of_cut(link))
  @recover(id)
}

// Moves a path off a route that is cut, or else gives it the detours that it lacks.
fn Backbone.recover(edit self, id: PathId) {
  if not @has(id) { return }

  if @paths.at(id).replacement() is some(next) and @legs.is_cut(next.tunnel.plan()) {
    @abandon_move(id)
  }

  proof path_is_sound(self, id)
  if not @legs.is_cut(@paths.at(id).newest_plan()) {
    @restore_detours(id)
    return
  }

  // Any whole route will do, even if protection was required: the path has none where it is.
  if @best_plan(id, may_stay: true) is some(plan) {
    @begin_move(id, plan)
  } else {
    @report(id, :no_new_route)
    @wait_if_broken(id)
  }
}
