// Cutting and repairing links and ducts.

part of backbone

// Cuts a link in both directions, and loses the packets that are on it. The routers at its ends
// turn to their detours at once, and each source looks for a new route when the news reaches it.
// Cutting a link that is cut already does nothing.
pub fn Backbone.cut(edit self, link: Link) fails TopologyError {
  claim fails == (Int(link) >= @topology.link_count())
  claim if fails { identical(self, old self) } else { @has_suffered(:link(link), old self) }
  claim if succeeds {
    @topology.is_down(link) and @topology.differs_only_in([link], old @topology)
  }

  @topology.check_link(link)
  @start_failure(:link(link))
}

// Like `cut`, for all of a duct's links at the same instant.
pub fn Backbone.cut_duct(edit self, duct: Duct) fails TopologyError {
  claim fails == (Int(duct) >= @topology.duct_count())
  claim if fails { identical(self, old self) } else { @has_suffered(:duct(duct), old self) }

  @topology.check_duct(duct)
  @start_failure(:duct(duct))
}

// Ends a link's own cut. That brings it back unless one of its ducts is cut, and then paths that
// are still on its detours return to it at once.
pub fn Backbone.repair(edit self, link: Link) fails TopologyError {
  claim fails == (Int(link) >= @topology.link_count())
  claim if fails { identical(self, old self) } else { @has_set(:link(link), false, old self) }

  @topology.check_link(link)
  @end_failure(:link(link))
}

// Ends a duct's cut. Those of its links that nothing else keeps down come back at the same instant.
pub fn Backbone.repair_duct(edit self, duct: Duct) fails TopologyError {
  claim fails == (Int(duct) >= @topology.duct_count())
  claim if fails { identical(self, old self) } else { @has_set(:duct(duct), false, old self) }

  @topology.check_duct(duct)
  @end_failure(:duct(duct))
}

fn Backbone.start_failure(edit self, cut: Failure) {
  claim @has_suffered(cut, old self)

  if @topology.is_cut(cut) { return }

  links = @topology.links_changed_by(cut)
  crossing = @set_cut(cut, links, true)
  @note_cut(crossing)
  @traffic.lose_packets_on(links, edit @events)

  doubtful = @legs.in_doubt()
  for link in links {
    affected = @legs.slots_on(doubtful.filter(id => @legs.relies_on(id, link)))
    @spread_news(link, affected, :hear_of_cut(link))
  }
}

fn Backbone.end_failure(edit self, cut: Failure) {
  claim @has_set(cut, false, old self)

  if not @topology.is_cut(cut) { return }

  links = @topology.links_changed_by(cut)
  for id in @set_cut(cut, links, false) { @let_detour_empty(id) }
  @note_repair(links)

  // The news matters to the paths whose newest route is cut, or lacks a whole detour.
  var exposed = List<Slot>()
  doubtful = @paths.in_doubt()
  @paths.prefetch(doubtful)
  for slot in doubtful {
    id = @paths.id_in(slot)
    @paths.review(id, edit @legs, @ledger)
    if not (@paths.is_sure_of(id) or @legs.is_intact(@paths.at(id).newest_plan())) {
      exposed.push(slot)
    }
  }

  for link in links { @spread_news(link, exposed, :hear_of_repair) }
}

// Starts or ends a failure, which changes just these links. Returns the paths that cross them.
fn Backbone.set_cut(edit self, cut: Failure, links: [Link], is_cut: Bool) -> List<PathId> {
  proved require @topology.is_cut(cut) != is_cut and are_rising(links)
  proved require every link: Link { links.has(link) == @topology.changes_with(cut, link) }
  claim @topology.has_set(cut, is_cut, old @topology) and @paths.differs_only_in_flags(old @paths)
  claim @topology.differs_only_in(links, old @topology)

  @dispatch()
  loading = @paths_loading(links.flat_map(link => link.hops().list()))
  @recall_packets(loading)

  crossing = @paths_crossing(links)
  for at, id in crossing {
    invariant @legs.is_wired_to(@ledger) and @paths.are_booked(@topology, @ledger, crossing[..at])

    proof path_is_seated(@paths, @legs, id.slot())
    @bookkeeper.cancel(edit @ledger, @legs, @paths.at(id))
  }

  @topology.set_cut(cut, is_cut)
  proof others_need_the_same(@paths, crossing, links, old @topology, @topology)
  prove every link in links {
    (old @topology).is_down(link) != is_cut and @topology.is_down(link) == is_cut
  }

  @ledger.follow_link_states(links, not is_cut)
  @legs.follow_link_states(@topology, @ledger, links)
  proof {
    all_stay_seated(@paths, old @legs, @legs)
    detours_stay_installed(@fabric, old @legs, @legs)
  }

  @paths.follow_link_states(
    crossing,
    edit @fabric,
    @topology,
    @legs,
    links,
    proof_only(old @topology),
  )
  for at, id in crossing {
    invariant @legs.is_wired_to(@ledger) and @paths.are_booked(@topology, @ledger, crossing[at..])

    path = @paths.at(id)
    if path.replacement()?.timer is some(timer) { @timers.interrupt(timer) }
    proof path_is_seated(@paths, @legs, id.slot())
    @bookkeeper.book(edit @ledger, @legs, @paths.at(id))
  }

  // Nothing is ever booked that would take a path's protection away, so only this can.
  @legs.review_all(@topology, @ledger)
  doubtful = @legs.slots_on(@legs.in_doubt())
  @paths.doubt(doubtful)
  proof doubting_is_enough(old @paths, old @legs, @paths, @legs)

  for id in loading { @probe(id) }
  crossing
}

fn Backbone.paths_crossing(self, links: [Link]) -> List<PathId> {
  claim are_distinct(result) and @paths.lists_those_crossing(result, links)

  slots = @legs.slots_on(@legs.over_links(links))
  prove every slot: Slot {
    if @paths.in_slot(slot) is some(path) and path.crosses(links) { slots.has(slot) }
  } by {
    path_is_seated(@paths, @legs, slot)
  }

  @paths.ranked(slots)
}

// Notes that a path which has just left a detour may still have packets on it.
fn Backbone.let_detour_empty(edit self, id: PathId) {
  time = @busy_until(id) else return
  @paths.at(id).emptying_detours += 1
  @paths.doubt([id.slot()])
  @timers.set(time, id, :clear_detour)
}

fn Backbone.clear_detour(edit self, id: PathId) {
  if not @paths.has(id) { return }

  @paths.at(id).emptying_detours -= 1
  @paths.review(id, edit @legs, @ledger)
}
