// The legs that routes are made of. A leg is one hop with one detour around it, and is kept once,
// however many paths take it. This file stores and finds them, and its parts do the rest.

part legs/link_states, legs/plan, legs/protection, legs/seating, legs/sweeping, proofs/legs

import ./ducts { Contingency, Ducts, Failure, contingencies_are_complete, one_has_all }
import ./ledger { Layout, Ledger, Step }
import ./paths { Slot }
import ./stage { Stage, is_broken, hops_of, is_whole, load_of, meets_no_duct, router_at }
import ./topology { Hop, Link, Router, Topology }
import ./users { Seat, Users }

pub type LegId = u32

// A leg as it's kept here. Callers get a `Leg`, which spells out its links. This is kept small,
// since planning and booking read so many.
pub type StoredLeg {
  pub readonly hop: Hop,
  pub readonly source: Router,
  pub readonly delay: u32,  // The hop's, in microseconds.
  pub readonly lies_in_duct: Bool,
  pub readonly is_cut: Bool = false,
  pub readonly has_whole_detour: Bool = false,
  is_sure: Bool = false,  // Whether it's known to be protected.

  // Where its standby is in `steps`. That is its detour under its link's own cut, and then again
  // under the cut of each of the link's ducts. Its blockers come next.
  first_step: u32 = 0,
  detour_size: u32 = 0,
  standby_size: u32 = 0,
  blocker_count: u32 = 0,

  next: LegId = no_leg,  // The next leg over the same hop.
}

const no_leg: LegId = u32.max_value()

pub fn StoredLeg.has_detour(self) -> Bool { @detour_size > 0 }

fn StoredLeg.end_of_detour(self) -> Int { Int(@first_step) + @detour_size }

fn StoredLeg.first_blocker(self) -> Int { Int(@first_step) + @standby_size }

fn StoredLeg.end_of_steps(self) -> Int { @first_blocker() + @blocker_count }

pub type Legs {
  // By leg.
  items: List<StoredLeg> = [],
  users: List<Users> = [],
  transits: List<Duration> = [],  // The longest that a packet can take, by the hop or the detour.

  first_over: List<LegId>,  // By hop. The quickest detour is first, and a missing one is last.
  free: List<LegId> = [],

  // Unused legs are kept for the planner, until this is as long as `sweep_at`.
  steps: List<Step> = [],
  sweep_at: Int,

  pub readonly topology: ProofOnly<Topology>,  // As it was when a link last went down or came back.
  stages: ProofOnly<List<Stage>> = proof_only([]),  // By leg.
  opened: ProofOnly<List<List<Step>>> = proof_only([]),  // By leg, its standby.
  chains: ProofOnly<List<List<LegId>>>,  // By hop, the legs that `first_over` leads to.
}
  claim @users.size == @items.size and @stages.size == @items.size and @items.size <= no_leg
  claim @opened.size == @items.size and @chains.size == @first_over.size

  // Each detour joins the ends of its hop, and never uses the link that it protects, or one that
  // shares a duct with it.
  claim every id, leg in @items { leg.spells(@stages[id], @opened[id], @steps) }
  claim every stage in @stages { stage.is_simple() and stage.joins_up(@topology) }
  claim every stage in @stages { stage.avoids_its_ducts(@topology) }

  claim every leg in @items { leg.source == @topology.source_of(leg.hop) }

  // It stands by for each failure that would take its link out.
  claim every id, leg in @items {
    leg.standby_size == @stages[id].contingencies(@topology.ducts).size
      and leg.lies_in_duct == @topology.ducts.hold(leg.hop.link())
  }

  // Each leg knows which of its links are down.
  claim every id, leg in @items {
    if is_chained(@chains, leg, id) {
      leg.is_cut == @stages[id].is_cut(@topology)
    } else {
      not leg.has_detour() and @users[id].is_empty()
    }
  }
  claim every id, leg in @items {
    leg.has_whole_detour == @stages[id].has_whole_detour(@topology)
  }

  claim every leg in @items { leg.has_whole_detour or not leg.is_sure }

  // Each leg is in its hop's chain, or else it's free.
  claim every hop, chain in @chains { is_chain(@items, @first_over[hop], chain) }
  claim every hop, chain in @chains {
    every id in chain { id < @items.size and Int(@items[id].hop) == hop }
  }
  claim every id in @free {
    id < @items.size and @opened[id].size == 0 and not is_chained(@chains, @items[id], id)
  }
  claim every j in 0..@free.size {
    every i in 0..j { @free[i] != @free[j] }
  }

// The steps that are kept for each hop of the backbone, even if none is in use.
const steps_per_hop = 32

pub fn Legs.new(topology: Topology) -> Legs {
  hop_count = 2 * topology.link_count()
  Legs {
    first_over: List.filled(hop_count, no_leg),
    sweep_at: steps_per_hop * hop_count,
    topology: proof_only(topology),
    chains: proof_only(range_list(0, hop_count).map(_ => List<LegId>())),
  }
}

pub fn Legs.at(self, id: LegId) -> read StoredLeg { @items[id] }

// This joins the same two routers as the leg's hop, and is empty if none was found.
pub inline fn Legs.detour(self, id: LegId) -> [Step] {
  claim every step in result { step.hop.link() != @stage(id).hop.link() }
  claim result == @detour_steps(id)

  @steps[@items[id].first_step..@items[id].end_of_detour()]
}

// The detour's steps under every failure that would start it.
pub inline fn Legs.standby(self, id: LegId) -> [Step] {
  claim id < @items.size and result == @standby_steps(id)

  @steps[@items[id].first_step..@items[id].first_blocker()]
}

// The part of its standby that is for the cuts of ducts.
pub inline fn Legs.duct_standby(self, id: LegId) -> [Step] {
  claim result == @duct_steps(id)

  @steps[@items[id].end_of_detour()..@items[id].first_blocker()]
}

// While none of these has room, there's no better detour than this leg's. A leg may have thousands,
// so they hold no cells open. One that has no cell is on the idle one, and may seem to have more
// room than it does, which only costs a search.
pub inline fn Legs.blockers(self, id: LegId) -> [Step] {
  @steps[@items[id].first_blocker()..@items[id].end_of_steps()]
}

pub fn Legs.detour_hops(self, id: LegId) -> List<Hop> {
  claim result == @stage(id).detour

  @detour(id).map(step => step.hop)
}

pub fn Legs.prefetch_detour(self, id: LegId) { @steps.prefetch(@items[id].first_step) }

// Starts to fetch the quickest known detour around a hop.
pub fn Legs.prefetch_over(self, hop: Hop) {
  if @items.get(@first_over[Int(hop)]) is some(leg) {
    @steps.prefetch(leg.first_step)
    @items.prefetch(leg.next)
  }
}

// The first leg over a hop that matches.
pub inline fn Legs.find_over(self, hop: Hop, matches: fn(LegId) -> Bool) -> LegId? {
  var id = @first_over[Int(hop)]
  while id != no_leg {
    invariant id == no_leg or @chains[Int(hop)].has(id)

    if matches(id) { return id }
    id = @items[id].next
  }

  none
}

pub fn Legs.over(self, hop: Hop) -> List<LegId> {
  claim @chains.get(Int(hop)) == result

  var ids = List<LegId>(), id = @first_over[Int(hop)]
  while id != no_leg {
    invariant id == (@chains[Int(hop)].get(ids.size) else no_leg)

    ids.push(id)
    id = @items[id].next
  }

  ids
}

// The legs over a link, in either direction.
pub fn Legs.over_link(self, link: Link) -> List<LegId> {
  claim every id: LegId {
    if @has(id) and @stage(id).hop.link() == link { result.has(id) }
  }

  [there, back] = link.hops()
  @over(there) + @over(back)
}

pub fn Legs.over_links(self, links: [Link]) -> List<LegId> {
  claim every id: LegId {
    if @has(id) and links.has(@stage(id).hop.link()) { result.has(id) }
  }

  var ids = List<LegId>()
  for link in links { ids.extend(@over_link(link)) }

  ids
}

// Chains these legs in order, and returns the first.
fn link_up(edit items: [StoredLeg], ids: [LegId]) -> LegId {
  proved require every j, id in ids {
    every i in 0..j { ids[i] != id }
  }

  claim is_chain(items, result, ids)
  claim every id, leg in items { leg == StoredLeg { ..(old items)[id], next: leg.next } }
  claim every id in 0..items.size {
    items[id] == (old items)[id] or any each in ids { each == id }
  }

  var next = no_leg
  for at, id in reverse ids {
    invariant next == (ids.get(at) else no_leg)
    invariant every j in at..ids.size {
      ids[j] < items.size and items[ids[j]].next == (ids.get(j + 1) else no_leg)
    }

    items[id].next = replace(edit next, id)
  }

  next
}

// Returns the leg that has this hop and detour, and gives it these blockers.
pub fn Legs.put(
  edit self,
  topology: Topology,
  edit ledger: Ledger,
  hop: Hop,
  detour: [Hop],
  blockers: [Step],
) -> LegId {
  proved require @matches(topology, ledger) and Stage { hop, detour }.joins_up(topology)
  claim @matches(topology, ledger) and @keeps_all_of(old self)
  claim @has(result) and @stage(result) == Stage { hop, detour }
  claim ledger.has_loads_of(old ledger)

  if not is_simple(hop, detour) { panic("a detour never uses its own link, or any hop twice") }
  if detour.any(step => topology.ducts.are_shared_by(step.link(), hop.link())) {
    panic("a detour never shares a duct with its own link")
  }

  known = @find_over(hop, id => @detour(id).size == detour.size and @detour_hops(id) == detour)
  id = known else @add(topology, hop, detour)

  prove @is_wired_to(ledger)
  @set_steps(topology, edit ledger, id, detour, blockers)
  id
}

// Only a leg that was just added can be given a new detour.
fn Legs.set_steps(
  edit self,
  topology: Topology,
  edit ledger: Ledger,
  id: LegId,
  detour: [Hop],
  blockers: [Step],
) {
  spec stage = Stage { hop: (old self).stage(id).hop, detour }
  proved require @matches(topology, ledger)
    and @has(id)
    and stage.is_simple()
    and stage.joins_up(topology)
    and stage.avoids_its_ducts(topology)
  proved require @stage(id) == stage or not @is_sure_of(id)
  claim @matches(topology, ledger) and ledger.has_loads_of(old ledger)
  claim @stages == (old @stages).with_item_at(id, stage)
    and @chains == old @chains
    and identical(@users, old @users)
  claim every each: LegId { @is_sure_of(each) == (old self).is_sure_of(each) }

  first_step = u32(@steps.size)
  standby = topology.ducts.list_contingencies(@items[id].hop.link(), detour)
  open_steps(edit @steps, edit ledger, standby)
  spec opened = @steps[first_step..]
  @steps.extend(blockers)
  proof contingencies_are_complete(topology.ducts, stage.hop.link(), detour)
  prove are_steps_for(opened, standby, ledger.layout())
  prove has_cells(@stages, @opened, @topology.ducts, ledger.layout()) by {
    steps_are_counted(@opened)
  }

  @close_steps(edit ledger, id)

  edit leg = @items[id]
  (leg.first_step, leg.detour_size) = (first_step, u32(detour.size))
  (leg.standby_size, leg.blocker_count) = (u32(standby.size), u32(blockers.size))
  @stages = proof_only(@stages.with_item_at(id, stage))
  @opened = proof_only(@opened.with_item_at(id, opened))
  prove leg.spells(stage, opened, @steps)
  prove @steps[first_step..first_step + detour.size].map(step => step.hop) == detour
  leg.note_link_states(topology, @steps)
  prove every step: Step { ledger.openings(step) == openings(@opened, step) }
  prove has_cells(@stages, @opened, @topology.ducts, ledger.layout()) by {
    steps_are_counted(@opened)
  }
}

// Opens a step for each of these, and adds those to `steps`.
fn open_steps(edit steps: List<Step>, edit ledger: Ledger, wanted: [Contingency]) {
  spec first = old steps.size
  claim (old steps).is_prefix_of(steps) and steps.size == first + wanted.size
  claim every at, step in steps[first..] {
    step.hop == wanted[at].hop and ledger.guards(step, wanted[at].cut)
  }

  claim ledger.keeps_steps_of(old ledger) and ledger.has_loads_of(old ledger)
  claim every step: Step {
    ledger.openings(step) == (old ledger).openings(step) + steps[first..].count_of(step)
  }

  for done, next in wanted {
    invariant (old steps).is_prefix_of(steps) and steps.size == first + done

    invariant every step: Step {
      ledger.openings(step) == (old ledger).openings(step) + steps[first..].count_of(step)
    }

    steps.push(ledger.open_step(next.hop, next.cut))
  }
}

fn is_simple(hop: Hop, detour: [Hop]) -> Bool {
  claim result == Stage { hop, detour }.is_simple()

  var seen = Set<Hop>()
  for at, step in detour {
    invariant every each: Hop { seen.has(each) == detour[..at].has(each) }

    if step.link() == hop.link() or seen.has(step) { return false }
    seen.add(step)
  }

  true
}

// The caller gives it its steps.
fn Legs.add(edit self, topology: Topology, hop: Hop, detour: [Hop]) -> LegId {
  require @items.size < no_leg
  proved require identical(@topology, topology)
  claim identical(@topology, topology) and @keeps_all_of(old self)
  claim @opened == old @opened or @opened == old @opened + [List<Step>()]
  claim @opened.get(result) == List<Step>()
  claim every id in 0..old @stages.size { id == result or @stages[id] == (old @stages)[id] }
  claim not (old self).has(result) and @has(result) and @stage(result) == Stage { hop, detour: [] }

  (source, delay) = (topology.source(hop), u32(topology.delay(hop).micros()))
  lies_in_duct = not topology.ducts.ducts_of(hop.link()).is_empty()
  leg = StoredLeg { hop, source, delay, lies_in_duct, is_cut: not topology.is_up(hop.link()) }
  transit = max(topology.delay(hop), topology.delay_along(detour))
  rank = (detour.is_empty(), transit)
  var ids = @over(hop)
  place = ids.partition_point(other => (not @items[other].has_detour(), @transits[other]) <= rank)

  id = @free.pop() else u32(@items.size)
  if id == @items.size {
    @items.push(leg)
    @users.push(Users.new())
    @transits.push(transit)
    @stages = proof_only(@stages + [Stage { hop, detour: [] }])
    @opened = proof_only(@opened + [List<Step>()])
  } else {
    (@items[id], @transits[id]) = (leg, transit)
    @stages = proof_only(@stages.with_item_at(id, Stage { hop, detour: [] }))
  }

  ids.insert(place, id)
  @first_over[Int(hop)] = link_up(edit @items, ids)
  @chains = proof_only(@chains.with_item_at(Int(hop), ids))
  id
}

fn Legs.close_steps(self, edit ledger: Ledger, id: LegId) {
  proved require every step: Step {
    ledger.openings(step) >= (@opened.get(id) else []).count_of(step)
  }

  claim id < @opened.size and ledger.keeps_steps_of(old ledger) and ledger.has_loads_of(old ledger)
  claim every step: Step {
    ledger.openings(step) == (old ledger).openings(step) - @opened[id].count_of(step)
  }

  for at, step in @standby(id) {
    invariant every each: Step {
      ledger.openings(each) == (old ledger).openings(each) - @opened[id][..at].count_of(each)
    }

    ledger.close_step(step)
  }
}
