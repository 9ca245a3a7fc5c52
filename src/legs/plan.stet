// Questions about a plan, which is the legs of a route, in order from its source.

part of legs

pub fn Legs.route(self, plan: [LegId]) -> List<Hop> {
  claim result == hops_of(@stages_of(plan))

  plan.map(id => @items[id].hop)
}

// The source is at 0, and the destination at `plan.size`.
pub fn Legs.router_at(self, topology: Topology, plan: [LegId], at: Size) -> Router {
  claim if identical(@topology, topology) and at <= plan.size {
    result == router_at(@stages_of(plan), topology, at)
  }

  if at < plan.size { @items[plan[at]].source } else { topology.target(@items[plan[at - 1]].hop) }
}

// The longest that a packet can take from end to end, whichever links are cut on its way.
pub fn Legs.longest_transit(self, plan: [LegId]) -> Duration {
  var total = 0s
  for id in plan { total += @transits[id] }
  total
}

// Whether a link of the route itself is down.
pub fn Legs.is_cut(self, plan: [LegId]) -> Bool {
  claim if @is_plan(plan) { result == not is_whole(@stages_of(plan), @topology) }

  plan.any(id => @items[id].is_cut)
}

// Whether packets can't get through, even by the detours.
pub fn Legs.is_broken(self, plan: [LegId]) -> Bool {
  claim if @is_plan(plan) { result == is_broken(@stages_of(plan), @topology) }

  plan.any(id => @items[id].is_cut and not @items[id].has_whole_detour)
}

pub fn Legs.meets_a_duct(self, plan: [LegId]) -> Bool {
  claim result or meets_no_duct(@stages_of(plan), @topology)

  plan.any(id => @items[id].lies_in_duct)
}

pub fn Legs.lacks_a_detour(self, plan: [LegId]) -> Bool {
  plan.any(id => not @items[id].has_detour())
}

pub fn Legs.hops_without_detours(self, plan: [LegId]) -> List<Hop> {
  plan.filter_map(id => if @items[id].has_detour() { none } else { some(@items[id].hop) })
}

// The first link of the route whose detour is missing or cut.
pub fn Legs.unguarded_link(self, plan: [LegId]) -> Link? {
  id = try plan.first_where(each => not @items[each].has_whole_detour)
  @items[id].hop.link()
}

pub fn Legs.guarded_count(self, plan: [LegId]) -> Int {
  plan.count(id => @items[id].has_whole_detour)
}

// How many times a plan needs its bandwidth on a hop, after one more failure.
pub fn Legs.crossings(self, topology: Topology, plan: [LegId], hop: Hop, cut: Failure) -> Int {
  plan.sum(id => {
    leg = @items[id]
    is_on_detour = leg.is_cut or topology.ducts.takes_out(cut, leg.hop.link())
    Int(leg.hop == hop) + Int(is_on_detour and @detour(id).any(step => step.hop == hop))
  })
}

// Whether a hop would lose its way around, if it had another leg in place of this one.
pub fn Legs.loses_detour(self, id: LegId, other: LegId) -> Bool {
  @items[id].has_whole_detour and not @items[other].has_whole_detour
}

// The legs that have a whole detour, each in its place.
pub fn Legs.guarded_legs(self, plan: [LegId]) -> List<LegId?> {
  plan.map(id => if @items[id].has_whole_detour { some(id) } else { none })
}

// Whether every link of the route is up, and has a detour that is up too.
pub fn Legs.is_intact(self, plan: [LegId]) -> Bool {
  plan.all(id => not @items[id].is_cut and @items[id].has_whole_detour)
}

pub fn Legs.are_protected(self, ledger: Ledger, plan: [LegId]) -> Bool {
  proved require @is_wired_to(ledger) and @are_rightly_sure(ledger)
  claim result == are_all_safe(@stages_of(plan), @topology, ledger)

  plan.all(id => @is_protected(ledger, id))
}

// Like `are_protected`, but remembers the answers. Every path has to be in the ledger.
pub inline fn Legs.review_plan(edit self, ledger: Ledger, plan: [LegId]) -> Bool {
  proved require @is_wired_to(ledger) and @are_rightly_sure(ledger)
  claim @has_only_grown_sure(old self) and @are_rightly_sure(ledger)
  claim if result { @is_sure_of_all(plan) }

  for id in plan {
    if not @review(ledger, id) { return false }
  }

  true
}

// Visits the hops that a packet would take now, if the plan isn't broken.
pub fn Legs.each_hop_taken(self, plan: [LegId], visit: fn(Hop)) {
  for id in plan {
    leg = @items[id]
    if leg.is_cut {
      for step in @detour(id) { visit(step.hop) }
    } else {
      visit(leg.hop)
    }
  }
}

// For each time that a packet would now cross a hop, how long it would then have left to go.
pub fn Legs.times_after(self, topology: Topology, plan: [LegId], hop: Hop) -> List<Duration> {
  var micros = 0, reached = List<Int>()
  @each_hop_taken(plan, taken => {
    micros += topology.delay(taken).micros()
    if taken == hop { reached.push(micros) }
  })

  reached.map(at => (micros - at) * 1us)
}

// Visits the hops of these legs, and of all their detours.
pub fn Legs.each_hop_booked(self, ids: [LegId], visit: fn(Hop)) {
  for id in ids {
    visit(@items[id].hop)
    for step in @detour(id) { visit(step.hop) }
  }
}
