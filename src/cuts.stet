// Cutting and repairing links.

part of backbone

// Cuts a link in both directions, and loses the packets that are on it. The routers at its ends
// turn to their detours at once, and each source looks for a new route when the news reaches it.
// Cutting a link that is down does nothing.
pub fn Backbone.cut(edit self, link: Link) fails TopologyError {
  @topology.check_link(link)
  if not @topology.is_up(link) { return }

  @traffic.lose_packets_on(link, edit @events)
  @set_link_state(link, false)

  affected = @paths_where(path => path.any_plan(plan => plan.relies_on(link)))
  @spread_news(link, affected, :hear_of_cut(link))
}

// Brings a link back. Paths that are still on its detours return to it at once.
pub fn Backbone.repair(edit self, link: Link) fails TopologyError {
  @topology.check_link(link)
  if @topology.is_up(link) { return }

  @set_link_state(link, true)

  waiting = @paths_where(path => not path.newest_plan().is_intact(@topology))
  @spread_news(link, waiting, :hear_of_repair)
}

fn Backbone.set_link_state(edit self, link: Link, is_up: Bool) {
  @topology.set_up(link, is_up)
  for id in @paths_where(path => path.any_plan(plan => plan.crosses(link))) {
    @paths.at(id.key()).each_tunnel(tunnel => @fabric.follow_link_state(@topology, tunnel, link))
    @rebook(id)
  }
}

fn Backbone.paths_where(self, matches: fn(LabelPath) -> Bool) -> List<PathId> {
  var ids = List<PathId>()
  for position, path in @paths.values {
    if matches(path) { ids.push(PathId(@paths.id_at(position).number())) }
  }

  ids
}
