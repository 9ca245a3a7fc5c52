// Cutting and repairing links.

part of backbone

// Cuts a link in both directions, and loses the packets that are on it. The routers at its ends
// turn to their detours at once, and each source looks for a new route when the news reaches it.
// Cutting a link that is down does nothing.
pub fn Backbone.cut(edit self, link: Link) fails TopologyError {
  // A cut moves no path by itself, and breaks none that was protected.
  claim every slot: Slot {
    if (old @paths).in_slot(slot) is some(path) and (old self).would_survive(path, link) {
      identical(@paths.in_slot(slot), some(path))
        and every tunnel in path.tunnels() { not is_broken(tunnel.route, @topology) }
    }
  }

  claim if succeeds {
    @topology.is_down(link) and @topology.differs_only_in(link, old @topology)
  }

  @topology.check_link(link)
  if not @topology.is_up(link) { return }

  @set_link_state(link, false)
  @traffic.lose_packets_on(link, edit @events)

  affected = @legs.slots_on(@legs.in_doubt().filter(id => @legs.relies_on(id, link)))
  @spread_news(link, affected, :hear_of_cut(link))
}

// Brings a link back. Paths that are still on its detours return to it at once.
pub fn Backbone.repair(edit self, link: Link) fails TopologyError {
  claim if succeeds {
    not @topology.is_down(link) and @topology.differs_only_in(link, old @topology)
  }

  @topology.check_link(link)
  if @topology.is_up(link) { return }

  for id in @set_link_state(link, true) { @let_detour_empty(id) }

  var waiting = List<Slot>()
  doubtful = @paths.in_doubt()
  @paths.prefetch(doubtful)
  for slot in doubtful {
    id = @paths.id_in(slot)
    @paths.review(id, edit @legs, @ledger)
    if not (@paths.is_sure_of(id) or @legs.is_intact(@paths.at(id).newest_plan())) {
      waiting.push(slot)
    }
  }

  @spread_news(link, waiting, :hear_of_repair)
}

// Returns the paths that cross the link.
fn Backbone.set_link_state(edit self, link: Link, is_up: Bool) -> ignorable List<PathId> {
  proved require @topology.is_down(link) == is_up
  claim @topology.differs_only_in(link, old @topology) and @paths.differs_only_in_flags(old @paths)
  claim @topology.is_down(link) != is_up

  @dispatch()
  loading = @paths_loading(link.hops())
  @recall_packets(loading)

  crossing = @paths_crossing(link)
  for at, id in crossing {
    invariant @legs.is_wired_to(@ledger) and @paths.are_booked(@topology, @ledger, crossing[..at])

    proof path_is_seated(@paths, @legs, id.slot())
    @bookkeeper.cancel(edit @ledger, @legs, @paths.at(id))
  }

  @topology.set_up(link, is_up)
  proof others_need_the_same(@paths, crossing, link, old @topology, @topology)
  @ledger.follow_link_state(link, is_up)
  @legs.follow_link_state(@topology, @ledger, link)
  proof {
    all_stay_seated(@paths, old @legs, @legs)
    detours_stay_installed(@fabric, old @legs, @legs)
  }

  @paths.follow_link_state(
    crossing,
    edit @fabric,
    @topology,
    @legs,
    link,
    proof_only(old @topology),
  )
  for at, id in crossing {
    invariant @legs.is_wired_to(@ledger) and @paths.are_booked(@topology, @ledger, crossing[at..])

    path = @paths.at(id)
    if path.replacement()?.timer is some(timer) { @timers.interrupt(timer) }
    proof path_is_seated(@paths, @legs, id.slot())
    @bookkeeper.book(edit @ledger, @legs, @paths.at(id))
  }

  // Nothing is ever booked that would take a path's protection away, so only this can.
  @legs.review_all(@ledger)
  doubtful = @legs.slots_on(@legs.in_doubt())
  @paths.doubt(doubtful)
  proof doubting_is_enough(old @paths, old @legs, @paths, @legs)

  for id in loading { @probe(id) }
  crossing
}

fn Backbone.paths_crossing(self, link: Link) -> List<PathId> {
  claim are_distinct(result) and @paths.lists_those_crossing(result, link)

  slots = @legs.slots_on(@legs.over_link(link))
  prove every slot: Slot {
    if @paths.in_slot(slot) is some(path) and path.crosses(link) { slots.has(slot) }
  } by {
    path_is_seated(@paths, @legs, slot)
  }

  @paths.ranked(slots)
}

// Notes that a path which has just left a detour may still have packets on it.
fn Backbone.let_detour_empty(edit self, id: PathId) {
  time = @busy_until(id) else return
  @paths.at(id).emptying_detours += 1
  @paths.doubt([id.slot()])
  @timers.set(time, id, :clear_detour)
}

fn Backbone.clear_detour(edit self, id: PathId) {
  if not @paths.has(id) { return }

  @paths.at(id).emptying_detours -= 1
  @paths.review(id, edit @legs, @ledger)
}
