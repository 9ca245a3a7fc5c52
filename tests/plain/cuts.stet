// Cutting and repairing links and ducts.

part of backbone

pub fn Backbone.cut(edit self, link: Link) fails TopologyError {
  @topology.check_link(link)
  @start_failure(:link(link))
}

pub fn Backbone.cut_duct(edit self, duct: Duct) fails TopologyError {
  @topology.check_duct(duct)
  @start_failure(:duct(duct))
}

pub fn Backbone.repair(edit self, link: Link) fails TopologyError {
  @topology.check_link(link)
  @end_failure(:link(link))
}

pub fn Backbone.repair_duct(edit self, duct: Duct) fails TopologyError {
  @topology.check_duct(duct)
  @end_failure(:duct(duct))
}

// Loses the packets on the links that go down. The routers at their ends turn to their detours at
// once, and each source looks for a new route when the news reaches it.
fn Backbone.start_failure(edit self, cut: Failure) {
  links = @topology.set_cut(cut, true)
  @traffic.lose_packets_on(links, edit @events)
  @follow_link_states(links)

  for link in links {
    affected = @paths_where(path => path.any_plan(plan => plan.relies_on(link)))
    @spread_news(link, affected, :hear_of_cut(link))
  }
}

// Paths that are still on the detours of the links that come back return to them at once.
fn Backbone.end_failure(edit self, cut: Failure) {
  links = @topology.set_cut(cut, false)
  for id in @follow_link_states(links) { @let_detour_empty(id) }

  @given_up.retain(id => @paths.at(id.key()).active.plan.is_broken(@topology))
  leaving = @paths_where(path => path.any_plan(plan => {
    plan.legs.any(leg => links.has(leg.hop.link()) and leg.has_detour())
  }))

  if not leaving.is_empty() { @room_came_free() }

  exposed = @paths_where(path => not path.newest_plan().is_intact(@topology))
  for link in links { @spread_news(link, exposed, :hear_of_repair) }
}

// Returns the paths that cross the links.
fn Backbone.follow_link_states(edit self, links: [Link]) -> ignorable List<PathId> {
  crossing = @paths_where(path => path.any_plan(plan => links.any(link => plan.crosses(link))))
  for id in crossing {
    for link in links {
      @paths.at(id.key()).each_tunnel(tunnel => @fabric.follow_link_state(@topology, tunnel, link))
    }

    @rebook(id)
  }

  crossing
}

// Notes that a path which has just left a detour may still have packets on it.
fn Backbone.let_detour_empty(edit self, id: PathId) {
  time = @paths.at(id.key()).busy_until(@topology, @now()) else return
  @paths.at(id.key()).emptying_detours += 1
  @timers.set(time, id, :clear_detour)
}

fn Backbone.clear_detour(edit self, id: PathId) {
  if edit @paths.get(id.key()) is some(path) { path.emptying_detours -= 1 }
}

fn Backbone.paths_where(self, matches: fn(LabelPath) -> Bool) -> List<PathId> {
  var ids = List<PathId>()
  for position, path in @paths.values {
    if matches(path) { ids.push(PathId(@paths.id_at(position).number())) }
  }

  ids
}
