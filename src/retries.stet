// What a broken path's source does after it has found no route. It tries again whenever room has
// come free, and says nothing unless it finds one.

part of backbone

fn Backbone.is_broken(self, id: PathId) -> Bool { @legs.is_broken(@paths.at(id).active.plan()) }

// A link that comes back is news, which has to reach each source. But the traffic leaves its
// detours at once, and that frees room.
fn Backbone.retry_after_repair(edit self, links: [Link]) {
  for id in @waitlist.paths() {
    if not @is_broken(id) { @waitlist.leave(id) }
  }

  if @legs.over_links(links).any(id => @legs.is_used(id) and @legs.at(id).has_detour()) {
    @waitlist.note_freed(@clock)
  }
}

fn Backbone.retry_broken_paths(edit self) {
  for id in @waitlist.start_tries() {
    if @best_plan(id, may_stay: true) is some(plan) { @begin_move(id, plan) }
  }
}
