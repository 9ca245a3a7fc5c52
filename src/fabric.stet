// The label tables of all the routers, and how a plan is written into them.

import ./forwarding { Action, Label, LabelStack, LabelTable }
import ./legs { LegId, Legs }
import ./paths { Slot }
import ./stage { Stage, is_simple_route }
import ./topology { Hop, Link, Router, Topology }
import ./users { Seat }

pub type Fabric { tables: List<LabelTable>, bypasses: Map<List<Hop>, Bypass> }

// An installed detour, with a label for each router between its ends. A path's own label rides
// underneath, so all the legs whose detours take the same hops share one Bypass.
type Bypass { labels: List<Label>, users: Size }

// A plan with a label at each router of its route. The plan, a ticket for each of its legs, and the
// labels share one block of memory.
pub type Tunnel { words: List<u32>, pub readonly route: ProofOnly<List<Stage>> }
  // It has at least one leg.
  claim @route.size > 0 and @words.size == 3 * @route.size + 1
  claim is_simple_route(@route)

// The leg at a place in its plan, and the ticket for that leg.
pub spec fn Tunnel.leg_at(self, at: Int) -> LegId? {
  if 0 <= at < @route.size { @words[at] } else { none }
}

pub spec fn Tunnel.legs(self) -> [LegId] { @words[..@route.size] }

// Its plan still stands for the route that it was made of.
pub spec fn Tunnel.is_spelled_by(self, legs: Legs) -> Bool {
  legs.is_plan(@legs()) and legs.are_in_use(@legs()) and legs.stages_of(@legs()) == @route
}

pub spec fn Tunnel.ticket_at(self, at: Int) -> u32 { @words.get(@route.size + at) else 0 }

// Its legs are still those that it was made of, and each lists its path as a user.
pub spec fn Tunnel.is_seated(self, legs: Legs, slot: Slot) -> Bool {
  every at, stage in @route {
    legs.stage(@words[at]) == stage
      and legs.holder(@words[at], @ticket_at(at)) is some(seat)
      and seat.slot == slot
      and seat.at == at
  }
}

fn Tunnel.leg_count(self) -> Size { @words.size / 3 }

pub fn Tunnel.plan(self) -> [LegId] {
  claim result == @legs()

  @words[..@leg_count()]
}

fn Tunnel.tickets(self) -> [u32] { @words[@leg_count()..2 * @leg_count()] }

fn Tunnel.labels(self) -> [u32] { @words[2 * @leg_count()..] }

pub proof fn plan_spells_route(tunnel: Tunnel, legs: Legs, slot: Slot) {
  require tunnel.is_seated(legs, slot)

  about tunnel.is_seated(legs, slot)
  claim tunnel.is_spelled_by(legs)
}

// A path's tunnels share a ticket if they have the same leg in the same place.
pub fn Tunnel.ticket_for(self, at: Size, id: LegId) -> u32? {
  claim result == if @leg_at(at) == id { some(@ticket_at(at)) } else { none }

  if @plan().get(at) == id { @tickets()[at] } else { none }
}

pub fn ticket_among(tunnels: [Tunnel], at: Size, id: LegId) -> u32? {
  claim is_ticket_among(tunnels, at, id, result)

  for tunnel in tunnels {
    if tunnel.ticket_for(at, id) is some(ticket) { return ticket }
  }

  none
}

// The ticket that one of these tunnels has for a leg in a place, or none if none takes it there.
pub spec fn is_ticket_among(tunnels: [Tunnel], at: Int, id: LegId, ticket: u32?) -> Bool {
  if ticket is none {
    return every tunnel in tunnels { tunnel.leg_at(at) != id }
  }

  any tunnel in tunnels { tunnel.leg_at(at) == id and ticket == tunnel.ticket_at(at) }
}

// The label that sends a packet into it, once it's installed.
pub fn Tunnel.entrance(self) -> Label { @labels()[0] }

pub fn Tunnel.prefetch(self) {
  for at in [0, @words.size / 2, @words.size - 1] { @words.prefetch(at) }
}

pub fn Fabric.new(topology: Topology) -> Fabric {
  Fabric { tables: List.filled(topology.router_count(), LabelTable.new()), bypasses: Map() }
}

// Forwards a packet that is in a tunnel, and returns none if this router delivers it.
pub fn Fabric.next_hop(self, router: Router, edit stack: LabelStack) -> Hop? {
  match @table_of(router).forward(edit stack) {
    :send(hop) => hop
    :deliver => none
    :drop => panic("a tunnel is fully installed for as long as packets may be in it")
  }
}

// Forwards a packet through the tables as they are now, and visits each hop that it's sent on, with
// its labels there. Returns the router that delivers it, or none if it meets a link that is down.
pub fn Fabric.follow(
  self,
  topology: Topology,
  source: Router,
  label: Label,
  visit: fn(Hop, LabelStack),
) -> Router? {
  var router = source, stack = LabelStack.of(label)
  while @next_hop(router, edit stack) is some(hop) {
    visit(hop, stack)
    if not topology.is_up(hop.link()) { return none }
    router = topology.target(hop)
  }

  router
}

// What `follow` visits.
pub type Trail = List<(Hop, LabelStack)>

pub fn Fabric.trail(self, topology: Topology, source: Router, label: Label) -> Trail {
  var trail: Trail = []
  _ = @follow(topology, source, label, (hop, stack) => trail.push((hop, stack)))
  trail
}

pub fn Fabric.labels_in_use(self, router: Router) -> Int { @table_of(router).labels_in_use() }

// Installs a plan's detours, and sets labels aside for its route. `shared_ticket` asks the path's
// other tunnels for theirs.
pub fn Fabric.prepare(
  edit self,
  topology: Topology,
  edit legs: Legs,
  plan: [LegId],
  owner: Slot,
  shared_ticket: fn(Size, LegId) -> u32?,
) -> Tunnel {
  require plan.size > 0
  proved require legs.is_plan(plan)
  proved require every at, id in plan {
    if shared_ticket(at, id) is some(ticket) { legs.holder(id, ticket) == Seat { slot: owner, at } }
  }

  claim result.route == (old legs).stages_of(plan) and result.is_seated(legs, owner)
  claim legs.keeps_seats_of(old legs) and legs.differs_only_in_users(old legs)

  var words = List<u32>()
  words.reserve_exact(3 * plan.size + 1)
  words.extend(plan)
  for at, id in plan {
    invariant legs.keeps_seats_of(old legs) and legs.differs_only_in_users(old legs)
    invariant words.size == plan.size + at and plan.is_prefix_of(words)
    invariant every k in 0..at {
      legs.holder(plan[k], words[plan.size + k]) == Seat { slot: owner, at: k }
    }

    words.push(shared_ticket(at, id)
      else @join_leg(topology, edit legs, id, Seat { slot: owner, at }))
  }

  for at in 0..=plan.size {
    words.push(@table_of(legs.router_at(topology, plan, at)).allocate())
  }

  Tunnel { words, route: proof_only(legs.stages_of(plan)) }
}

fn Fabric.join_leg(edit self, topology: Topology, edit legs: Legs, id: LegId, seat: Seat) -> u32 {
  proved require legs.has(id)
  claim legs.holder(id, result) == seat
  claim legs.keeps_seats_of(old legs) and legs.differs_only_in_users(old legs)

  if not legs.is_used(id) and legs.at(id).has_detour() {
    @join_bypass(topology, legs.detour_hops(id))
  }

  legs.join(id, seat)
}

// Gives every router of a tunnel its action.
pub fn Fabric.install(edit self, topology: Topology, legs: Legs, tunnel: Tunnel) {
  for at in 0..=tunnel.leg_count() { @write_action(topology, legs, tunnel, at) }
}

// Starts to fetch all of a tunnel's entries. Following its labels would wait for each in turn.
pub fn Fabric.prefetch(self, topology: Topology, legs: Legs, tunnel: Tunnel) {
  for at, label in tunnel.labels() {
    @table_of(legs.router_at(topology, tunnel.plan(), at)).prefetch(label)
  }
}

// Turns an installed tunnel into the detour around a link that was just cut, or back after its
// repair. Only the router before the link changes, so packets never have to ask whether a link is
// up.
pub fn Fabric.follow_link_state(
  edit self,
  topology: Topology,
  legs: Legs,
  tunnel: Tunnel,
  link: Link,
) {
  at = legs.find_link(tunnel.plan(), link) else return
  @write_action(topology, legs, tunnel, at)
}

// Frees a tunnel's labels. No packet may still be in it, since they'll be given to other paths.
// `shared_ticket` asks the owner's other tunnels for their tickets.
pub fn Fabric.remove(
  edit self,
  topology: Topology,
  edit legs: Legs,
  tunnel: Tunnel,
  owner: ProofOnly<Slot>,
  others: ProofOnly<List<Tunnel>>,
  shared_ticket: fn(Size, LegId) -> u32?,
) {
  proved require tunnel.is_seated(legs, owner)
  proved require every other in others { other.is_seated(legs, owner) }
  proved require every at, id in tunnel.legs() {
    is_ticket_among(others, at, id, shared_ticket(at, id))
  }

  claim legs.differs_only_in_users(old legs) and legs.keeps_others_seats(old legs, owner)
  claim every other in others { other.is_seated(legs, owner) }

  for at, label in tunnel.labels() {
    @table_of(legs.router_at(topology, tunnel.plan(), at)).release(label)
  }

  for at, id in tunnel.plan() {
    invariant legs.differs_only_in_users(old legs)
    invariant legs.keeps_others_seats(old legs, owner)
    invariant every other in others { other.is_seated(legs, owner) }
    invariant every k in at..tunnel.route.size {
      legs.holder(tunnel.legs()[k], tunnel.ticket_at(k)) == Seat { slot: owner, at: k }
    }

    if shared_ticket(at, id) is not none { continue }

    legs.leave(id, tunnel.tickets()[at])
    if not legs.is_used(id) and legs.at(id).has_detour() {
      @leave_bypass(topology, legs.detour_hops(id))
    }
  }
}

fn Fabric.table_of(self, router: Router) -> edit LabelTable { @tables[Int(router)] }

inline fn Fabric.write_action(edit self, topology: Topology, legs: Legs, tunnel: Tunnel, at: Size) {
  action = @action_at(legs, tunnel, at)
  @table_of(legs.router_at(topology, tunnel.plan(), at)).set(tunnel.labels()[at], action)
}

inline fn Fabric.action_at(self, legs: Legs, tunnel: Tunnel, at: Size) -> Action {
  id = tunnel.plan().get(at) else return :deliver
  leg = legs.at(id)
  next = tunnel.labels()[at + 1]
  if leg.is_cut and leg.has_detour() {
    @detour_action(legs.detour_hops(id), next)
  } else {
    :swap(leg.hop, next)
  }
}

fn Fabric.detour_action(self, detour: [Hop], next: Label) -> Action {
  first = detour[0]
  match @bypass(detour).labels.first() {
    some(label) => :enter_detour(first, next, label)
    none => :swap(first, next)  // On a parallel link, nobody would read a second label.
  }
}

fn Fabric.bypass(self, detour: [Hop]) -> edit Bypass {
  @bypasses.get(detour) else panic("a tunnel's detours are installed for as long as it is")
}

fn Fabric.join_bypass(edit self, topology: Topology, detour: [Hop]) {
  if edit @bypasses.get(detour) is some(bypass) {
    bypass.users += 1
    return
  }

  labels = detour[1..].map(hop => @table_of(topology.source(hop)).allocate())
  for at, hop in detour[1..] {
    action: Action = if labels.get(at + 1) is some(next) {
      :swap(hop, next)
    } else {
      :leave_detour(hop)
    }

    @table_of(topology.source(hop)).set(labels[at], action)
  }

  @bypasses[detour] = Bypass { labels, users: 1 }
}

fn Fabric.leave_bypass(edit self, topology: Topology, detour: [Hop]) {
  edit bypass = @bypass(detour)
  bypass.users -= 1
  if bypass.users > 0 { return }

  labels = replace(edit bypass.labels, [])
  _ = @bypasses.swap_remove(detour)
  for at, label in labels { @table_of(topology.target(detour[at])).release(label) }
}
