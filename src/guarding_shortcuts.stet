// Quicker ways to the answer of `find_detours`. Nothing here changes what a source does.

part of backbone

// What `find_detours` would return, if that guards more links than the path's newest plan does.
// Otherwise it's some plan that doesn't, or none.
fn Backbone.find_detours_quickly(edit self, id: PathId) -> List<LegId>? {
  proved require @paths.in_slot(id.slot()) is some(path)
    and is_whole(path.newest().route, @topology)
  claim if result is some(plan) { @could_renew(id, plan) }
  claim @is_unchanged_from(old self)

  proof path_is_sound(self, id)
  if @is_past_guarding(@paths.at(id)) { return none }
  if @legs.meets_a_duct(@paths.at(id).newest_plan()) { return @find_detours(id) }

  // Only a duct's cut starts two of a route's detours, so here none can take another's room, and
  // choosing again would gain nothing.
  if @paths.at(id).is_moving() { @find_detours_afresh(id) } else { @renew_detours(id) }
}

// Like `find_detours_afresh`, for a path with one tunnel and no ducts. The path stays booked, and a
// detour that is still the best isn't looked at again.
fn Backbone.renew_detours(edit self, id: PathId) -> List<LegId> {
  proved require @paths.in_slot(id.slot()) is some(path)
    and path.transition is none
    and is_whole(path.active.route, @topology)
    and meets_no_duct(path.active.route, @topology)
  claim @could_renew(id, result) and @is_unchanged_from(old self)

  proof path_is_sound(self, id)
  path = @paths.at(id)
  (current, bandwidth) = (path.active.plan(), path.request.bandwidth)
  plan = @planner.renew_detours(@topology, edit @ledger, edit @legs, current, bandwidth)
  proof {
    planning_is_harmless(old self, @legs, @ledger)
    renewed_route_can_be_taken(path, @legs.stages_of(plan), @topology, @ledger)
  }

  plan
}

// Whether all that stopped earlier searches around a path's unguarded links would stop them again.
// After a duct's cut or repair, most attempts end here, without touching the ledger.
fn Backbone.is_past_guarding(self, path: LabelPath) -> Bool {
  own = path.booked_hops(@legs)
  path.newest_plan().all(id => {
    @legs.at(id).has_whole_detour
      or @legs.find_over(@legs.at(id).hop, known => {
        not @legs.at(known).has_detour()
          and @legs.blockers(known).all(step => @blocks(path, own, step))
      }) is not none
  })
}

// Whether a step would have no room for a detour of a path's newest route, even if nothing else of
// that path's were booked. `own` has the hops where something is.
fn Backbone.blocks(self, path: LabelPath, own: BitSet, step: Step) -> Bool {
  if not own.has(u32(step.hop)) { return not @ledger.has_room_at(step, path.request.bandwidth) }

  // The traffic would cross the hop once on the detour, and again if that's on its route.
  needed = 1 + path.newest_plan().count(id => @legs.at(id).hop == step.hop)

  // A real search cancels the path first. Here the ledger still has the crossings that it has
  // booked, so only the difference has to fit, which may be negative. On the idle cell, `booked`
  // may be too high, which errs toward room, and only costs a search.
  booked = path.crossings(@legs, @topology, step.hop, @ledger.failure_of(step))
  not @ledger.has_room_at(step, (needed - booked) * path.request.bandwidth)
}
