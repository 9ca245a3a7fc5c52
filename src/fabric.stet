// The label tables of all the routers, and how a plan is written into them.

part proofs/fabric, proofs/journey

import ./forwarding { Action, Label, LabelStack, LabelTable, Verdict }
import ./legs { LegId, Legs }
import ./paths { Slot }
import ./stage { Stage, hops_of, is_simple_route, router_at }
import ./topology { Hop, Link, Router, Topology }
import ./users { Seat }

pub type Fabric {
  tables: List<LabelTable>,
  bypasses: Map<List<Hop>, Bypass>,
  topology: ProofOnly<Topology>,  // Only for which routers the links join.
  owners: ProofOnly<SpecMap<Spot, Owner>> = proof_only(SpecMap()),
}
  // A label that a tunnel or a detour has is in use, so it can't be handed out again.
  claim every spot: Spot {
    if @owners.has(spot) { is_taken(@tables, spot) }
  }

  // Each detour has labels of its own, which take a packet along it.
  claim every detour, bypass in @bypasses {
    bypass.users == bypass.legs.size
      and bypass.labels.size == detour.size - 1
      and every at in 0..bypass.labels.size {
        spot = detour_spot(detour, bypass.labels, @topology, at)
        @owners.get(spot) == Owner.bypass(detour, at)
          and action_on(@tables, spot) == detour_step(detour, bypass.labels, at)
      }
  }

// An installed detour, with a label for each router between its ends. A path's own label rides
// underneath, so all the legs whose detours take the same hops share one Bypass.
type Bypass { labels: List<Label>, users: Size, legs: ProofOnly<List<LegId>> }

// A plan with a label at each router of its route. The plan, a ticket for each of its legs, and the
// labels share one block of memory.
pub type Tunnel { words: List<u32>, pub readonly route: ProofOnly<List<Stage>> }
  // It has at least one leg.
  claim @route.size > 0 and @words.size == 3 * @route.size + 1
  claim is_simple_route(@route)

fn Tunnel.leg_count(self) -> Size { @words.size / 3 }

pub fn Tunnel.plan(self) -> [LegId] {
  claim result == @legs()

  @words[..@leg_count()]
}

fn Tunnel.tickets(self) -> [u32] { @words[@leg_count()..2 * @leg_count()] }

fn Tunnel.labels(self) -> [u32] { @words[2 * @leg_count()..] }

// A path's tunnels share a ticket if they have the same leg in the same place.
pub fn Tunnel.ticket_for(self, at: Size, id: LegId) -> u32? {
  claim result == if @leg_at(at) == id { some(@ticket_at(at)) } else { none }

  if @plan().get(at) == id { @tickets()[at] } else { none }
}

fn ticket_among(tunnels: [Tunnel], at: Size, id: LegId) -> u32? {
  claim is_ticket_among(tunnels, at, id, result)

  for tunnel in tunnels {
    if tunnel.ticket_for(at, id) is some(ticket) { return ticket }
  }

  none
}

// The label that sends a packet into it, once it's installed.
pub fn Tunnel.entrance(self) -> Label {
  claim result == @label_at(0)

  @labels()[0]
}

pub fn Tunnel.prefetch(self) {
  for at in [0, @words.size / 2, @words.size - 1] { @words.prefetch(at) }
}

pub fn Fabric.new(topology: Topology) -> Fabric {
  tables = List.filled(topology.router_count(), LabelTable.new())
  Fabric { tables, bypasses: Map(), topology: proof_only(topology) }
}

// Forwards a packet that is in a tunnel, and returns none if this router delivers it.
pub fn Fabric.next_hop(self, router: Router, edit stack: LabelStack) -> Hop? {
  claim @forwards(
    router,
    (old stack).labels(),
    if result is some(hop) { :send(hop) } else { :deliver },
    stack.labels(),
  )

  match @table_of(router).forward(edit stack) {
    :send(hop) => hop
    :deliver => none
    :drop => panic("a tunnel is fully installed for as long as packets may be in it")
  }
}

// Forwards a packet through the tables as they are now, and visits each hop that it's sent on, with
// its labels there. Returns the router that delivers it, or none if it meets a link that is down.
pub fn Fabric.follow(
  self,
  topology: Topology,
  source: Router,
  label: Label,
  visit: fn(Hop, LabelStack),
) -> Router? {
  var router = source, stack = LabelStack.of(label)
  while @next_hop(router, edit stack) is some(hop) {
    visit(hop, stack)
    if not topology.is_up(hop.link()) { return none }
    router = topology.target(hop)
  }

  router
}

// What `follow` visits.
pub type Trail = List<(Hop, LabelStack)>

pub fn Fabric.trail(self, topology: Topology, source: Router, label: Label) -> Trail {
  var trail: Trail = []
  _ = @follow(topology, source, label, (hop, stack) => trail.push((hop, stack)))
  trail
}

pub fn Fabric.labels_in_use(self, router: Router) -> Int { @table_of(router).labels_in_use() }

// Installs a plan's detours, and sets labels aside for its route. `shared_ticket` asks the path's
// other tunnels for theirs.
pub fn Fabric.prepare(
  edit self,
  topology: Topology,
  edit legs: Legs,
  plan: [LegId],
  owner: Slot,
  shared_ticket: fn(Size, LegId) -> u32?,
) -> Tunnel {
  proved require plan.size > 0 and legs.is_plan(plan)
  proved require every at, id in plan {
    if shared_ticket(at, id) is some(ticket) { legs.holder(id, ticket) == Seat { slot: owner, at } }
  }

  claim result.route == (old legs).stages_of(plan) and result.is_seated(legs, owner)
  claim legs.keeps_seats_of(old legs) and legs.differs_only_in_users(old legs)
  proved require @matches(topology, legs)
  claim @matches(topology, legs) and @changes_only([], owner, old self)
  claim @holds(result, owner) and not (old self).holds(result, owner)

  var words = List<u32>()
  words.reserve_exact(3 * plan.size + 1)
  words.extend(plan)
  for at, id in plan {
    invariant legs.keeps_seats_of(old legs) and legs.differs_only_in_users(old legs)
    invariant @matches(topology, legs)
      and @changes_only([], owner, old self)
      and @keeps_detours_of(old self)
    invariant words.size == plan.size + at and plan.is_prefix_of(words)
    invariant every k in 0..at {
      legs.holder(plan[k], words[plan.size + k]) == Seat { slot: owner, at: k }
    }

    words.push(shared_ticket(at, id)
      else @join_leg(topology, edit legs, id, Seat { slot: owner, at }))
  }

  spec (route, before, start) = (legs.stages_of(plan), self, words)
  for at in 0..plan.size + 1 {
    invariant words.size == 2 * plan.size + at
      and start.is_prefix_of(words)
      and keeps_labels(@tables, before.tables)
    invariant are_new(
      range_list(0, at)
        .map(k => Spot { router: router_at(route, topology, k), label: words[2 * plan.size + k] }),
      @tables,
      before.tables,
    )

    words.push(@tables[Int(legs.router_at(topology, plan, at))].allocate())
  }

  tunnel = Tunnel { words, route: proof_only(route) }
  prove are_new(
    range_list(0, plan.size + 1).map(k => tunnel.spot(@topology, k)),
    @tables,
    before.tables,
  )
  proof new_labels_are_distinct(tunnel, @topology, @tables, before.tables)
  @owners = proof_only(with_tunnel(@owners, tunnel, owner, @topology, plan.size + 1))
  prove @holds(tunnel, owner)
  prove not before.owners.has(tunnel.spot(@topology, 0))
  tunnel
}

fn Fabric.join_leg(edit self, topology: Topology, edit legs: Legs, id: LegId, seat: Seat) -> u32 {
  proved require legs.has(id)
  claim legs.holder(id, result) == seat
  claim legs.keeps_seats_of(old legs) and legs.differs_only_in_users(old legs)
  proved require @matches(topology, legs)
  claim @matches(topology, legs)
    and @changes_only([], seat.slot, old self)
    and @keeps_detours_of(old self)

  if not legs.is_used(id) and legs.at(id).has_detour() {
    @join_bypass(topology, legs.detour_hops(id), proof_only(id))
  }

  legs.join(id, seat)
}

// Gives every router of a tunnel its action.
pub fn Fabric.install(
  edit self,
  topology: Topology,
  legs: Legs,
  tunnel: Tunnel,
  owner: ProofOnly<Slot>,
) {
  proved require @matches(topology, legs)
    and tunnel.is_seated(legs, owner)
    and @holds(tunnel, owner)
  claim @has_installed(tunnel, topology)
  claim @differs_only_in_actions(old self) and @changes_only([tunnel], owner, old self)

  for at in 0..tunnel.leg_count() + 1 { @write_action(topology, legs, tunnel, at, owner) }
}

// Starts to fetch all of a tunnel's entries. Following its labels would wait for each in turn.
pub fn Fabric.prefetch(self, topology: Topology, legs: Legs, tunnel: Tunnel) {
  for at, label in tunnel.labels() {
    @table_of(legs.router_at(topology, tunnel.plan(), at)).prefetch(label)
  }
}

// Turns an installed tunnel into the detours around links that just went down, or back once
// they're up. Only the router before each link changes, so packets never have to ask whether a link
// is up.
pub fn Fabric.follow_link_states(
  edit self,
  topology: Topology,
  legs: Legs,
  tunnel: Tunnel,
  links: [Link],
  owner: ProofOnly<Slot>,
) {
  proved require @matches(topology, legs)
    and tunnel.is_seated(legs, owner)
    and @holds(tunnel, owner)
  claim every before: Topology {
    if (old self).has_installed(tunnel, before) and topology.differs_only_in(links, before) {
      @has_installed(tunnel, topology)
    }
  }

  claim @differs_only_in_actions(old self) and @changes_only([tunnel], owner, old self)

  for at, id in tunnel.plan() {
    invariant every k in 0..=tunnel.route.size {
      if k < at and links.has(tunnel.route[k].hop.link()) {
        @is_right_at(tunnel, topology, k)
      } else {
        action_on(@tables, tunnel.spot(@topology, k))
          == action_on(old @tables, tunnel.spot(@topology, k))
      }
    }

    if links.has(legs.at(id).hop.link()) { @write_action(topology, legs, tunnel, at, owner) }
  }
}

// Frees a tunnel's labels. No packet may still be in it, since they'll be given to other paths.
// `shared_ticket` asks the owner's other tunnels for their tickets.
pub fn Fabric.remove(
  edit self,
  topology: Topology,
  edit legs: Legs,
  tunnel: Tunnel,
  owner: ProofOnly<Slot>,
  others: ProofOnly<List<Tunnel>>,
  shared_ticket: fn(Size, LegId) -> u32?,
) {
  proved require tunnel.is_seated(legs, owner)
  proved require every other in others { other.is_seated(legs, owner) }
  proved require every at, id in tunnel.legs() {
    is_ticket_among(others, at, id, shared_ticket(at, id))
  }

  claim legs.differs_only_in_users(old legs) and legs.keeps_others_seats(old legs, owner)
  claim every other in others { other.is_seated(legs, owner) }
  proved require @matches(topology, legs) and @holds(tunnel, owner)
  claim @matches(topology, legs) and @changes_only([tunnel], owner, old self)
  claim (old self).keeps_detours_of(self)

  @release_labels(topology, legs, tunnel, owner)
  for at, id in tunnel.plan() {
    invariant @matches(topology, legs)
      and @changes_only([tunnel], owner, old self)
      and (old self).keeps_detours_of(self)
    invariant every other in others { other.is_seated(legs, owner) }
    invariant every k in at..tunnel.route.size {
      legs.holder(tunnel.legs()[k], tunnel.ticket_at(k)) == Seat { slot: owner, at: k }
    }

    if shared_ticket(at, id) is none { @leave_leg(topology, edit legs, id, tunnel.tickets()[at]) }
  }
}

inline fn Fabric.release_labels(
  edit self,
  topology: Topology,
  legs: Legs,
  tunnel: Tunnel,
  owner: ProofOnly<Slot>,
) {
  proved require @matches(topology, legs)
    and tunnel.is_seated(legs, owner)
    and @holds(tunnel, owner)
  claim @matches(topology, legs)
    and @changes_only([tunnel], owner, old self)
    and identical(@bypasses, old @bypasses)

  for at, label in tunnel.labels() {
    invariant every k in at..=tunnel.route.size {
      @owners.get(tunnel.spot(@topology, k)) == Owner.tunnel(owner, tunnel, k)
    }

    @release(legs.router_at(topology, tunnel.plan(), at), label)
  }
}

inline fn Fabric.leave_leg(edit self, topology: Topology, edit legs: Legs, id: LegId, ticket: u32) {
  proved require @matches(topology, legs) and legs.holder(id, ticket) is not none
  claim @matches(topology, legs)
    and @changes_only([], 0, old self)
    and (old self).keeps_detours_of(self)
  claim legs.differs_only_in_users(old legs)
  claim every leg: LegId {
    every other: u32 {
      (leg, other) == (id, ticket) or legs.holder(leg, other) == (old legs).holder(leg, other)
    }
  }

  legs.leave(id, ticket)
  if not legs.is_used(id) and legs.at(id).has_detour() {
    @leave_bypass(topology, legs.detour_hops(id), proof_only(id))
  }
}

// Like `remove`, for all of a path's tunnels.
pub fn Fabric.remove_all(
  edit self,
  topology: Topology,
  edit legs: Legs,
  tunnels: [Tunnel],
  owner: ProofOnly<Slot>,
) {
  proved require @matches(topology, legs) and every j, tunnel in tunnels {
    tunnel.is_seated(legs, owner)
      and @holds(tunnel, owner)
      and every i in 0..j { tunnels[i] != tunnel }
  }

  claim legs.differs_only_in_users(old legs) and legs.keeps_others_seats(old legs, owner)
  claim @matches(topology, legs) and @changes_only(tunnels, owner, old self)

  for n, tunnel in tunnels {
    later = tunnels[n + 1..]
    @remove(
      topology,
      edit legs,
      tunnel,
      owner,
      proof_only(later),
      (at, leg) => ticket_among(later, at, leg),
    )
  }
}

fn Fabric.table_of(self, router: Router) -> read LabelTable { @tables[Int(router)] }

inline fn Fabric.release(edit self, router: Router, label: Label) {
  spec spot = Spot { router, label }
  proved require @owners.get(spot) is some(owner)
    and not (owner is :bypass(detour, _) and @bypasses.has(detour))
  claim identical(self, Fabric { ..old self, tables: @tables, owners: @owners })
  claim every other: Spot {
    other == spot
      or (@owners.get(other) == (old @owners).get(other)
        and action_on(@tables, other) == action_on(old @tables, other))
  }

  @tables[Int(router)].release(label)
  @owners = proof_only(@owners.without(spot))
}

inline fn Fabric.write_action(
  edit self,
  topology: Topology,
  legs: Legs,
  tunnel: Tunnel,
  at: Size,
  owner: ProofOnly<Slot>,
) {
  proved require @matches(topology, legs)
    and tunnel.is_seated(legs, owner)
    and @holds(tunnel, owner)
  proved require at <= tunnel.route.size
  claim @differs_only_in_actions(old self) and @is_right_at(tunnel, topology, at)
  claim every other: Spot {
    other == tunnel.spot(@topology, at)
      or action_on(@tables, other) == action_on(old @tables, other)
  }

  action = @action_at(legs, tunnel, at)
  @tables[Int(legs.router_at(topology, tunnel.plan(), at))].set(tunnel.labels()[at], action)
}

inline fn Fabric.action_at(self, legs: Legs, tunnel: Tunnel, at: Size) -> Action {
  claim if tunnel.is_spelled_by(legs) { @suits(result, tunnel, legs.topology, at) }

  id = tunnel.plan().get(at) else return :deliver
  leg = legs.at(id)
  next = tunnel.labels()[at + 1]
  if leg.is_cut and leg.has_detour() {
    @detour_action(legs.detour_hops(id), next)
  } else {
    :swap(leg.hop, next)
  }
}

fn Fabric.detour_action(self, detour: [Hop], next: Label) -> Action {
  first = detour[0]
  match @bypass(detour).labels.first() {
    some(label) => :enter_detour(first, next, label)
    none => :swap(first, next)  // On a parallel link, nobody would read a second label.
  }
}

fn Fabric.bypass(self, detour: [Hop]) -> read Bypass {
  @bypasses.get(detour) else panic("a tunnel's detours are installed for as long as it is")
}

fn Fabric.join_bypass(edit self, topology: Topology, detour: [Hop], leg: ProofOnly<LegId>) {
  proved require topology.has_wires_of(@topology)
  claim @changes_only([], 0, old self) and @keeps_detours_of(old self)
  claim @bypasses.get(detour) is some(bypass) and bypass.legs.has(leg)
  claim every hops, bypass in old @bypasses {
    @bypasses.get(hops) is some(now) and every id in bypass.legs { now.legs.has(id) }
  }

  if edit @bypasses.get(detour) is some(bypass) {
    bypass.users += 1
    bypass.legs = proof_only(bypass.legs + [leg])
    return
  }

  var labels = List<Label>()
  for at, hop in detour[1..] {
    invariant labels.size == at and keeps_labels(@tables, old @tables)
    invariant every spot: Spot {
      if (old @owners).has(spot) { @owners.get(spot) == (old @owners).get(spot) }
    }

    invariant every k in 0..at {
      spot = detour_spot(detour, labels, topology, k)
      @owners.get(spot) == Owner.bypass(detour, k) and not (old @owners).has(spot)
    }

    labels.push(@tables[Int(topology.source(hop))].allocate())
    @owners =
      proof_only(@owners.with_entry(detour_spot(detour, labels, topology, at), :bypass(detour, at)))
  }

  for at, hop in detour[1..] {
    invariant every spot: Spot {
      if (old @owners).has(spot) { action_on(@tables, spot) == action_on(old @tables, spot) }
    }

    invariant every k in 0..at {
      action_on(@tables, detour_spot(detour, labels, topology, k)) == detour_step(detour, labels, k)
    }

    action: Action = if labels.get(at + 1) is some(next) {
      :swap(hop, next)
    } else {
      :leave_detour(hop)
    }

    @tables[Int(topology.source(hop))].set(labels[at], action)
  }

  @bypasses[detour] = Bypass { labels, users: 1, legs: proof_only([leg]) }
}

fn Fabric.leave_bypass(edit self, topology: Topology, detour: [Hop], leg: ProofOnly<LegId>) {
  proved require topology.has_wires_of(@topology)
  proved require @bypasses.get(detour) is some(bypass) and bypass.legs.has(leg)
  claim @changes_only([], 0, old self) and (old self).keeps_detours_of(self)
  claim every hops, bypass in old @bypasses {
    every id in bypass.legs {
      id == leg or (@bypasses.get(hops) is some(now) and now.legs.has(id))
    }
  }

  edit bypass = @bypasses.get(detour) else panic("a leg in use has its detour installed")
  bypass.users -= 1
  bypass.legs = proof_only(bypass.legs.without(bypass.legs.find(leg) else 0))
  if bypass.users > 0 { return }

  labels = replace(edit bypass.labels, [])
  _ = @bypasses.swap_remove(detour)
  spec without = self
  for at, label in labels {
    invariant identical(@bypasses, without.bypasses) and @changes_only([], 0, without)
    invariant every k in at..labels.size {
      @owners.get(detour_spot(detour, labels, topology, k)) == Owner.bypass(detour, k)
    }

    @release(topology.source(detour[at + 1]), label)
  }
}
