// How a source gives a whole route the detours that it lacks. This is the rule, and all that only
// saves time is in guarding_shortcuts.stet.

part of backbone

// A route that was chosen just after a cut may lack detours that there's room for now.
fn Backbone.seek_missing_detours(edit self, id: PathId) {
  if not @has(id) { return }

  proof path_is_sound(self, id)
  plan = @paths.at(id).newest_plan()
  if @legs.lacks_a_detour(plan) and not @legs.is_cut(plan) { @restore_detours(id) }
}

// Packets may enter a detour at any moment, so new ones come by a move along the same route. Each
// such move has to guard more links, so a path can't go on moving forever.
fn Backbone.restore_detours(edit self, id: PathId) {
  proved require @paths.in_slot(id.slot()) is some(path)
    and is_whole(path.newest().route, @topology)

  // The path keeps its route, and no link of that loses its way around.
  claim (old @paths).in_slot(id.slot()) is some(was)
    and @paths.in_slot(id.slot()) is some(path)
    and is_as_guarded(path.newest().route, was.newest().route, @topology)

  link = @legs.unguarded_link(@paths.at(id).newest_plan()) else return
  if @find_detours_quickly(id) is some(plan) and @guards_more(id, plan) {
    @begin_move(id, plan)
  } else {
    @report(id, :left_unguarded(link))
  }
}

// Whether more links have a whole detour in this plan than in the path's newest.
fn Backbone.guards_more(self, id: PathId, plan: [LegId]) -> Bool {
  @legs.guarded_count(plan) > @legs.guarded_count(@paths.at(id).newest_plan())
}

// The path's newest route, with the detours that its source would choose now. It first chooses them
// all afresh. If that gains nothing, it keeps those that are up, since a quicker detour around one
// link of a duct may have taken the only room for another's.
fn Backbone.find_detours(edit self, id: PathId) -> List<LegId> {
  proved require @paths.in_slot(id.slot()) is some(path)
    and is_whole(path.newest().route, @topology)
  claim @could_renew(id, result) and @is_unchanged_from(old self)

  plan = @find_detours_afresh(id)
  if @guards_more(id, plan) { return plan }

  kept = @legs.guarded_legs(@paths.at(id).newest_plan())
  @find_detours_beside(id, kept)
}

fn Backbone.find_detours_afresh(edit self, id: PathId) -> List<LegId> {
  proved require @paths.in_slot(id.slot()) is some(path)
    and is_whole(path.newest().route, @topology)
  claim @could_renew(id, result) and @is_unchanged_from(old self)

  @find_detours_beside(id, List<LegId?>.filled(@paths.at(id).newest_plan().size, none))
}

// Keeps these legs of the path's newest route, and gives the other links the detours that have room
// now. A link that would get none keeps the one that it has, since a detour that others are
// crowding is better than none. A new detour could overfill a hop together with a kept one, so
// whenever more have to be kept, the rest are chosen again.
fn Backbone.find_detours_beside(edit self, id: PathId, take kept: List<LegId?>) -> List<LegId> {
  proved require @paths.in_slot(id.slot()) is some(path)
    and is_whole(path.newest().route, @topology)
    and @are_own_legs(id, kept)
  claim @could_renew(id, result) and @is_unchanged_from(old self)

  proof path_is_sound(self, id)
  current = copy @paths.at(id).newest_plan()
  route = @legs.route(current)
  loop {
    invariant @is_unchanged_from(old self) and @are_own_legs(id, kept)

    proof own_hops_can_be_crossed(@paths.at(id), @topology, @ledger)
    plan = @plan_along(id, route, kept)
    proof path_is_sound(self, id)
    var is_done = true
    for at, leg in current {
      invariant @are_own_legs(id, kept)
      invariant not is_done or every k in 0..at { not @legs.loses_detour(current[k], plan[k]) }

      if @legs.loses_detour(leg, plan[at]) { (kept[at], is_done) = (leg, false) }
    }

    if is_done { return plan }
  }
}
