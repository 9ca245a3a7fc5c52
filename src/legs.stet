// The legs that routes are made of. A leg is one hop with one detour around it, and is kept once,
// however many paths take it.

part plan

import ./ledger { Ledger, Step }
import ./paths { Slot }
import ./topology { Hop, Link, Router, Topology }

pub type LegId = u32

pub type Leg {
  pub readonly hop: Hop,
  pub readonly source: Router,
  pub readonly is_cut: Bool,
  pub readonly has_whole_detour: Bool,

  // This joins the same two routers as the hop, and is empty if none was found.
  pub readonly detour: List<Step>,

  // While none of these has room, there's no better detour.
  pub readonly blockers: List<Step>,

  // The longest that a packet can take, by the hop or by the detour.
  pub readonly longest_transit: Duration,
} where detour.all(step => step.hop.link() != hop.link())

pub fn Leg.has_detour(self) -> Bool { not @detour.is_empty() }

pub fn Leg.detour_hops(self) -> List<Hop> { @detour.map(step => step.hop) }

// Whether the hop or the detour crosses this link.
pub fn Leg.relies_on(self, link: Link) -> Bool {
  @hop.link() == link or @detour.any(step => step.hop.link() == link)
}

// Whether a leg that is already booked would have its full bandwidth after any one more cut. That
// can stop being so while a link is down, since its detours are then using spare capacity.
pub fn Leg.is_protected(self, ledger: Ledger) -> Bool {
  @has_detour() and ledger.has_room(@hop, 0) and @detour.all(step => ledger.has_room_at(step, 0))
}

fn Leg.follow_link_state(edit self, topology: Topology) {
  @is_cut = not topology.is_up(@hop.link())
  @has_whole_detour = @has_detour() and @detour.all(step => topology.is_up(step.hop.link()))
}

// The path of each tunnel that takes a leg. A tunnel's ticket is its position here.
type Users { slots: List<Slot> = [], free_tickets: List<u32> = [] }

const nobody = u32.max_value()

pub type Legs {
  items: List<Leg> = [],
  users: List<Users> = [],
  is_sure: List<Bool> = [],   // Whether the leg is known to be protected.
  by_hop: List<List<LegId>>,  // The quickest detour is first, and a missing one is last.
  free: List<LegId> = [],

  // Unused legs are kept for the planner, until all the detours have this many steps.
  step_count: Int = 0,
  sweep_at: Int,
}

// The steps that are kept for each hop of the backbone, even if none is in use.
const steps_per_hop = 32

pub fn Legs.new(topology: Topology) -> Legs {
  hop_count = 2 * topology.link_count()
  Legs { by_hop: List.filled(hop_count, List<LegId>()), sweep_at: steps_per_hop * hop_count }
}

pub fn Legs.at(self, id: LegId) -> read Leg { @items[id] }

pub fn Legs.over(self, hop: Hop) -> [LegId] { @by_hop[Int(hop)] }

// Returns the leg that has this hop and detour, and gives it these blockers.
pub fn Legs.put(
  edit self,
  topology: Topology,
  edit ledger: Ledger,
  hop: Hop,
  detour: [Hop],
  blockers: [Hop],
) -> LegId {
  id = @find(hop, detour) else @add(topology, edit ledger, hop, detour)
  steps = blockers.map(blocker => ledger.open_step(blocker, hop.link()))
  for step in replace(edit @items[id].blockers, steps) { ledger.close_step(step) }
  id
}

fn Legs.find(self, hop: Hop, detour: [Hop]) -> LegId? {
  @over(hop).first_where(id => {
    @items[id].detour.size == detour.size and @items[id].detour_hops() == detour
  })
}

fn Legs.add(edit self, topology: Topology, edit ledger: Ledger, hop: Hop, detour: [Hop]) -> LegId {
  // allow(slow-guard): each detour is checked once, as it's first planned.
  var leg = Leg {
    hop,
    source: topology.source(hop),
    is_cut: false,
    has_whole_detour: false,
    detour: detour.map(step => ledger.open_step(step, hop.link())),
    blockers: [],
    longest_transit: max(topology.delay(hop), topology.delay_along(detour)),
  }

  leg.follow_link_state(topology)

  place = @over(hop).partition_point(other => rank(@items[other]) <= rank(leg))
  id = @free.pop() else u32(@items.size)
  if id < @items.size { @items[id] = leg } else { @items.push(leg) }
  @users.grow_to(@items.size, Users {})
  @is_sure.grow_to(@items.size, false)
  @is_sure[id] = false
  @by_hop[Int(hop)].insert(place, id)
  @step_count += detour.size
  id
}

fn rank(leg: Leg) -> (Bool, Duration) { (not leg.has_detour(), leg.longest_transit) }

// Drops the legs that no tunnel uses, if they have piled up. Any plan that isn't a tunnel's is then
// no longer valid.
pub fn Legs.tidy(edit self, edit ledger: Ledger) {
  if @step_count > @sweep_at { @sweep(edit ledger) }
}

fn Legs.sweep(edit self, edit ledger: Ledger) {
  for edit ids in @by_hop {
    for id in ids.filter(each => @users[each].slots.is_empty()) {
      edit leg = @items[id]
      @step_count -= leg.detour.size
      for step in leg.detour + leg.blockers.take() { ledger.close_step(step) }
      leg.detour = []
      @free.push(id)
    }

    ids.retain(id => not @users[id].slots.is_empty())
  }

  @sweep_at = 2 * @step_count + steps_per_hop * @by_hop.size
}

pub fn Legs.is_used(self, id: LegId) -> Bool { not @users[id].slots.is_empty() }

// Returns the ticket to leave with.
pub fn Legs.join(edit self, id: LegId, slot: Slot) -> u32 {
  edit users = @users[id]
  if users.free_tickets.pop() is some(ticket) {
    users.slots[ticket] = slot
    return ticket
  }

  users.slots.push(slot)
  u32(users.slots.size - 1)
}

pub fn Legs.leave(edit self, id: LegId, ticket: u32) {
  edit users = @users[id]
  users.slots[ticket] = nobody
  users.free_tickets.push(ticket)
  if users.free_tickets.size == users.slots.size { users = Users {} }
}

pub fn Legs.each_user(self, id: LegId, visit: fn(Slot)) {
  for slot in @users[id].slots {
    if slot != nobody { visit(slot) }
  }
}

// The legs whose hop or detour may be this hop's. No other leg's is.
pub fn Legs.near(self, ledger: Ledger, hop: Hop) -> List<LegId> {
  var ids = copy @over(hop)
  for link in ledger.guarded_links(hop) {
    for guarded in link.hops() { ids.extend(@over(guarded)) }
  }

  ids
}

// Call this after a link is cut or repaired.
pub fn Legs.follow_link_state(edit self, topology: Topology, ledger: Ledger, link: Link) {
  for hop in link.hops() {
    for id in @near(ledger, hop) { @items[id].follow_link_state(topology) }
  }
}

pub fn Legs.is_protected(self, ledger: Ledger, id: LegId) -> Bool {
  @is_sure[id] or @items[id].is_protected(ledger)
}

// Like `is_protected`, but remembers the answer. Every path has to be in the ledger.
pub fn Legs.review(edit self, ledger: Ledger, id: LegId) -> ignorable Bool {
  @is_sure[id] = @is_protected(ledger, id)
  @is_sure[id]
}

// Call this once the bookings have followed a cut or a repair.
pub fn Legs.review_all(edit self, ledger: Ledger) {
  ledger.each_strained_link(link => {
    for hop in link.hops() {
      for id in @by_hop[Int(hop)] { @is_sure[id] = false }
    }
  })

  for id in @in_doubt() { @review(ledger, id) }
}

// The legs in use that aren't known to be protected.
pub fn Legs.in_doubt(self) -> List<LegId> {
  var ids = List<LegId>()
  for id, is_sure in @is_sure {
    if not is_sure and @is_used(u32(id)) { ids.push(u32(id)) }
  }

  ids
}
