// Cutting and repairing links.

part of backbone

// Cuts a link in both directions, and loses the packets that are on it. The routers at its ends
// turn to their detours at once, and each source looks for a new route when the news reaches it.
// Cutting a link that is down does nothing.
pub fn Backbone.cut(edit self, link: Link) fails TopologyError {
  @topology.check_link(link)
  if not @topology.is_up(link) { return }

  @traffic.lose_packets_on(link, edit @events)
  @set_link_state(link, false)

  affected =
    @paths_where(path => path.any_plan(plan => plan.any(id => @legs.at(id).relies_on(link))))
  @spread_news(link, affected, :hear_of_cut(link))
}

// Brings a link back. Paths that are still on its detours return to it at once.
pub fn Backbone.repair(edit self, link: Link) fails TopologyError {
  @topology.check_link(link)
  if @topology.is_up(link) { return }

  for id in @set_link_state(link, true) { @let_detour_empty(id) }

  waiting = @paths_where(path => not @legs.is_intact(path.newest_plan()))
  @spread_news(link, waiting, :hear_of_repair)
}

// Returns the paths that cross the link.
fn Backbone.set_link_state(edit self, link: Link, is_up: Bool) -> ignorable List<PathId> {
  crossing = @paths_where(path => path.any_plan(plan => @legs.find_link(plan, link) is not none))
  for id in crossing { @cancel(id) }

  @topology.set_up(link, is_up)
  @ledger.follow_link_state(link, is_up)
  @legs.follow_link_state(@topology)
  for id in crossing {
    @paths.at(id.key())
      .each_tunnel(tunnel => @fabric.follow_link_state(@topology, @legs, tunnel, link))
    @book(id)
  }

  crossing
}

// Notes that a path which has just left a detour may still have packets on it.
fn Backbone.let_detour_empty(edit self, id: PathId) {
  time = @paths.at(id.key()).busy_until(@legs, @now()) else return
  @paths.at(id.key()).emptying_detours += 1
  @timers.set(time, id, :clear_detour)
}

fn Backbone.clear_detour(edit self, id: PathId) {
  if edit @paths.get(id.key()) is some(path) { path.emptying_detours -= 1 }
}

fn Backbone.paths_where(self, matches: fn(LabelPath) -> Bool) -> List<PathId> {
  var ids = List<PathId>()
  for position, path in @paths.values {
    if matches(path) { ids.push(PathId(@paths.id_at(position).number())) }
  }

  ids
}
