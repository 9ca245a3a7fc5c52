// What a path's source does once it hears of a cut or a repair. The detours hold the traffic until
// then.

part of backbone

// Sends the news about a link to the sources of these paths. It spreads from both of the link's
// ends over the links that are up, so a source that is cut off from both never hears.
fn Backbone.spread_news(edit self, link: Link, slots: [Slot], task: Task) {
  ids = @paths.ranked(slots)
  sources = ids.map(id => @paths.at(id).request.source)
  for at, delay in @planner.delays_from(@topology, link, sources) {
    if delay is some(wait) { @timers.set(@now() + wait, ids[at], task) }
  }
}

fn Backbone.hear_of_cut(edit self, id: PathId, link: Link) {
  if not @has(id) { return }

  @report(id, :heard_of_cut(link))
  @recover(id)
}

// Moves a path off a route that is cut, or else gives it the detours that it lacks.
fn Backbone.recover(edit self, id: PathId) {
  if not @has(id) { return }

  if @paths.at(id).replacement() is some(next) and @legs.is_cut(next.tunnel.plan()) {
    @abandon_move(id)
  }

  proof path_is_sound(self, id)
  if not @legs.is_cut(@paths.at(id).newest_plan()) {
    @restore_detours(id)
    return
  }

  // Any whole route will do, even if protection was required: the path has none where it is.
  if @best_plan(id, may_stay: true) is some(plan) {
    @begin_move(id, plan)
  } else {
    @report(id, :no_new_route)
    @wait_if_broken(id)
  }
}

// A route that was chosen just after a cut may lack detours that there's room for now.
fn Backbone.seek_missing_detours(edit self, id: PathId) {
  if not @has(id) { return }

  proof path_is_sound(self, id)
  plan = @paths.at(id).newest_plan()
  if @legs.lacks_a_detour(plan) and not @legs.is_cut(plan) { @restore_detours(id) }
}

// Packets may enter a detour at any moment, so new ones come by a move along the same route. Each
// such move has to guard more links, so a path can't go on moving forever.
fn Backbone.restore_detours(edit self, id: PathId) {
  proved require @paths.in_slot(id.slot()) is some(path)
    and is_whole(path.newest().route, @topology)

  // The path keeps its route, and no link of that loses its way around.
  claim (old @paths).in_slot(id.slot()) is some(was)
    and @paths.in_slot(id.slot()) is some(path)
    and is_as_guarded(path.newest().route, was.newest().route, @topology)

  link = @legs.unguarded_link(@paths.at(id).newest_plan()) else return
  if @is_past_guarding(@paths.at(id)) {
    @report(id, :left_unguarded(link))
    return
  }

  guarded = @legs.guarded_count(@paths.at(id).newest_plan())
  var plan = @find_detours(id)

  // A quicker detour around one link of a duct may have taken the only room for another's.
  if @legs.guarded_count(plan) <= guarded and @legs.meets_a_duct(plan) {
    kept = @legs.guarded_legs(@paths.at(id).newest_plan())
    plan = @find_detours_beside(id, kept)
  }

  if @legs.guarded_count(plan) > guarded {
    @begin_move(id, plan)
  } else {
    @report(id, :left_unguarded(link))
  }
}

// Whether all that stopped earlier searches around a path's unguarded links would stop them again.
// After a duct's cut or repair, most attempts end here, without touching the ledger.
fn Backbone.is_past_guarding(self, path: LabelPath) -> Bool {
  own = path.booked_hops(@legs)
  path.newest_plan().all(id => {
    @legs.at(id).has_whole_detour
      or @legs.find_over(@legs.at(id).hop, known => {
        not @legs.at(known).has_detour()
          and @legs.blockers(known).all(step => @blocks(path, own, step))
      }) is not none
  })
}

// Whether a step would have no room for a detour of a path's newest route, even if nothing else of
// that path's were booked. On the idle cell, `booked` may be too high, which errs toward room.
fn Backbone.blocks(self, path: LabelPath, own: BitSet, step: Step) -> Bool {
  if not own.has(u32(step.hop)) { return not @ledger.has_room_at(step, path.request.bandwidth) }

  booked = path.crossings(@legs, @topology, step.hop, @ledger.failure_of(step))
  needed = 1 + path.newest_plan().count(id => @legs.at(id).hop == step.hop)
  not @ledger.has_room_at(step, (needed - booked) * path.request.bandwidth)
}

// The path's newest route, with the detours that have room now. A link that would get none keeps
// the one that it has, since a detour that others are crowding is better than none.
fn Backbone.find_detours(edit self, id: PathId) -> List<LegId> {
  proved require @paths.in_slot(id.slot()) is some(path)
    and is_whole(path.newest().route, @topology)
  claim @could_renew(id, result) and @is_unchanged_from(old self)

  path = @paths.at(id)
  proof path_is_sound(self, id)

  if path.is_moving() or @legs.meets_a_duct(path.active.plan()) {
    return @find_detours_beside(id, List<LegId?>.filled(path.newest_plan().size, none))
  }

  // With just one tunnel and no ducts, there's a quicker way to the same answer.
  plan = @planner.renew_detours(
    @topology,
    edit @ledger,
    edit @legs,
    path.active.plan(),
    path.request.bandwidth,
  )
  proof {
    planning_is_harmless(old self, @legs, @ledger)
    renewed_route_can_be_taken(path, @legs.stages_of(plan), @topology, @ledger)
  }

  plan
}

// The same, with these legs kept from the start. A new detour could overfill a hop together with a
// kept one, so whenever more have to be kept, the rest are chosen again.
fn Backbone.find_detours_beside(edit self, id: PathId, take kept: List<LegId?>) -> List<LegId> {
  proved require @paths.in_slot(id.slot()) is some(path)
    and is_whole(path.newest().route, @topology)
    and @are_own_legs(id, kept)
  claim @could_renew(id, result) and @is_unchanged_from(old self)

  proof path_is_sound(self, id)
  current = copy @paths.at(id).newest_plan()
  route = @legs.route(current)
  loop {
    invariant @is_unchanged_from(old self) and @are_own_legs(id, kept)

    proof own_hops_can_be_crossed(@paths.at(id), @topology, @ledger)
    plan = @plan_along(id, route, kept)
    proof path_is_sound(self, id)
    var is_done = true
    for at, leg in current {
      invariant @are_own_legs(id, kept)
      invariant not is_done or every k in 0..at { not @legs.loses_detour(current[k], plan[k]) }

      if @legs.loses_detour(leg, plan[at]) { (kept[at], is_done) = (leg, false) }
    }

    if is_done { return plan }
  }
}
