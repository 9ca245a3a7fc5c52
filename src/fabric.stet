// The label tables of all the routers, and how a plan is written into them.

import ./forwarding { Action, Label, LabelStack, LabelTable }
import ./legs { LegId, Legs }
import ./paths { Slot }
import ./topology { Hop, Link, Router, Topology }

pub type Fabric { tables: List<LabelTable>, bypasses: Map<List<Hop>, Bypass> }

// An installed detour, with a label for each router between its ends. A path's own label rides
// underneath, so all the legs whose detours take the same hops share one Bypass.
type Bypass { labels: List<Label>, users: Size }

// A plan with a label at each router of its route. Routers are installed from the destination
// backward, so that an installed one never sends to one that isn't.
pub type Tunnel {
  words: List<u32>,  // The plan, each leg's ticket and the labels, in one block of memory.
  leg_count: u32,
  pub readonly routers_waiting: u32,  // How many, counting from the source, aren't installed yet.
}

pub fn Tunnel.plan(self) -> [LegId] { @words[..@leg_count] }

fn Tunnel.tickets(self) -> [u32] { @words[@leg_count..2 * @leg_count] }

fn Tunnel.labels(self) -> [u32] { @words[2 * @leg_count..] }

pub fn Fabric.new(topology: Topology) -> Fabric {
  Fabric { tables: List.filled(topology.router_count(), LabelTable.new()), bypasses: Map() }
}

// Forwards a packet that is in a tunnel, and returns none if this router delivers it.
pub fn Fabric.next_hop(self, router: Router, edit stack: LabelStack) -> Hop? {
  match @table_of(router).forward(edit stack) {
    :send(hop) => hop
    :deliver => none
    :drop => panic("a tunnel is fully installed for as long as packets may be in it")
  }
}

// Forwards a packet through the tables as they are now, and visits each hop that it's sent on, with
// its labels there. Returns the router that delivers it, or none if it meets a link that is down.
pub fn Fabric.follow(
  self,
  topology: Topology,
  source: Router,
  label: Label,
  visit: fn(Hop, LabelStack),
) -> Router? {
  var router = source, stack = LabelStack.of(label)
  while @next_hop(router, edit stack) is some(hop) {
    visit(hop, stack)
    if not topology.is_up(hop.link()) { return none }
    router = topology.target(hop)
  }

  router
}

// What `follow` visits.
pub type Trail = List<(Hop, LabelStack)>

pub fn Fabric.trail(self, topology: Topology, source: Router, label: Label) -> Trail {
  var trail: Trail = []
  _ = @follow(topology, source, label, (hop, stack) => trail.push((hop, stack)))
  trail
}

pub fn Fabric.labels_in_use(self, router: Router) -> Int { @table_of(router).labels_in_use() }

// Installs a plan's detours, and sets labels aside for its route.
pub fn Fabric.prepare(
  edit self,
  topology: Topology,
  edit legs: Legs,
  plan: [LegId],
  owner: Slot,
) -> Tunnel {
  var words = List<u32>()
  words.reserve_exact(3 * plan.size + 1)
  words.extend(plan)
  for id in plan {
    if not legs.is_used(id) and legs.at(id).has_detour() {
      @join_bypass(topology, legs.at(id).detour_hops())
    }

    words.push(legs.join(id, owner))
  }

  for at in 0..=plan.size {
    words.push(@table_of(legs.router_at(topology, plan, at)).allocate())
  }

  Tunnel { words, leg_count: u32(plan.size), routers_waiting: u32(plan.size + 1) }
}

pub fn Fabric.install_next_router(edit self, topology: Topology, legs: Legs, edit tunnel: Tunnel) {
  require tunnel.routers_waiting > 0

  tunnel.routers_waiting -= 1
  @write_action(topology, legs, tunnel, tunnel.routers_waiting)
}

// The label that sends a packet into a tunnel. This is the only way in, so no traffic can enter a
// tunnel until every router on it has its action.
pub fn Fabric.entrance(self, topology: Topology, legs: Legs, tunnel: Tunnel) -> Label {
  require @is_installed(topology, legs, tunnel)

  tunnel.labels()[0]
}

fn Fabric.is_installed(self, topology: Topology, legs: Legs, tunnel: Tunnel) -> Bool {
  for at, label in tunnel.labels() {
    router = legs.router_at(topology, tunnel.plan(), at)
    if @table_of(router).action(label) is :unassigned { return false }
  }

  true
}

// Turns a tunnel into the detour around a link that was just cut, or back after its repair. Only
// the router before the link changes, so packets never have to ask whether a link is up.
pub fn Fabric.follow_link_state(
  edit self,
  topology: Topology,
  legs: Legs,
  tunnel: Tunnel,
  link: Link,
) {
  at = legs.find_link(tunnel.plan(), link) else return
  if at >= tunnel.routers_waiting { @write_action(topology, legs, tunnel, at) }
}

// Frees a tunnel's labels. No packet may still be in it, since they'll be given to other paths.
pub fn Fabric.remove(edit self, topology: Topology, edit legs: Legs, tunnel: Tunnel) {
  for at, label in tunnel.labels() {
    @table_of(legs.router_at(topology, tunnel.plan(), at)).release(label)
  }

  for at, id in tunnel.plan() {
    legs.leave(id, tunnel.tickets()[at])
    if not legs.is_used(id) and legs.at(id).has_detour() {
      @leave_bypass(topology, legs.at(id).detour_hops())
    }
  }
}

fn Fabric.table_of(self, router: Router) -> edit LabelTable { @tables[Int(router)] }

fn Fabric.write_action(edit self, topology: Topology, legs: Legs, tunnel: Tunnel, at: Size) {
  action = @action_at(legs, tunnel, at)
  @table_of(legs.router_at(topology, tunnel.plan(), at)).set(tunnel.labels()[at], action)
}

fn Fabric.action_at(self, legs: Legs, tunnel: Tunnel, at: Size) -> Action {
  leg = legs.at(tunnel.plan().get(at) else return :deliver)
  next = tunnel.labels()[at + 1]
  if not (leg.is_cut and leg.has_detour()) { return :swap(leg.hop, next) }

  first = leg.detour[0].hop
  match @bypass(leg.detour_hops()).labels.first() {
    some(label) => :enter_detour(first, next, label)
    none => :swap(first, next)  // On a parallel link, nobody would read a second label.
  }
}

fn Fabric.bypass(self, detour: [Hop]) -> edit Bypass {
  @bypasses.get(detour) else panic("a tunnel's detours are installed for as long as it is")
}

fn Fabric.join_bypass(edit self, topology: Topology, detour: [Hop]) {
  if edit @bypasses.get(detour) is some(bypass) {
    bypass.users += 1
    return
  }

  labels = detour[1..].map(hop => @table_of(topology.source(hop)).allocate())
  for at, hop in detour[1..] {
    action: Action = if labels.get(at + 1) is some(next) {
      :swap(hop, next)
    } else {
      :leave_detour(hop)
    }

    @table_of(topology.source(hop)).set(labels[at], action)
  }

  @bypasses[detour] = Bypass { labels, users: 1 }
}

fn Fabric.leave_bypass(edit self, topology: Topology, detour: [Hop]) {
  edit bypass = @bypass(detour)
  bypass.users -= 1
  if bypass.users > 0 { return }

  labels = replace(edit bypass.labels, [])
  _ = @bypasses.swap_remove(detour)
  for at, label in labels { @table_of(topology.target(detour[at])).release(label) }
}
