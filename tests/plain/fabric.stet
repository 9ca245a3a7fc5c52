// The label tables of all the routers, and how a plan is written into them.

import ./forwarding { Action, Label, LabelStack, LabelTable }
import ./plan { Plan }
import ./topology { Hop, Link, Router, Topology }

pub type Fabric { tables: List<LabelTable>, bypasses: Map<List<Hop>, Bypass> }

// An installed detour, with a label for each router between its ends. A path's own label rides
// underneath, so all the paths whose detours take the same hops share one Bypass.
type Bypass { labels: List<Label>, users: Size }

// A plan with a label at each router of its route. Routers are installed from the destination
// backward, so that an installed one never sends to one that isn't.
pub type Tunnel {
  pub readonly plan: Plan,
  labels: List<Label>,
  pub readonly routers_waiting: Size,  // How many, counting from the source, aren't installed yet.
}

pub fn Fabric.new(topology: Topology) -> Fabric {
  Fabric { tables: List.filled(topology.router_count(), LabelTable.new()), bypasses: Map() }
}

// Forwards a packet that is in a tunnel, and returns none if this router delivers it.
pub fn Fabric.next_hop(self, router: Router, edit stack: LabelStack) -> Hop? {
  match @table_of(router).forward(edit stack) {
    :send(hop) => hop
    :deliver => none
    :drop => panic("a tunnel is fully installed for as long as packets may be in it")
  }
}

pub fn Fabric.labels_in_use(self, router: Router) -> Int { @table_of(router).labels_in_use() }

// Installs a plan's detours, and sets labels aside for its route.
pub fn Fabric.prepare(edit self, topology: Topology, take plan: Plan) -> Tunnel {
  for leg in plan.legs {
    if leg.has_detour() { @join_bypass(topology, leg.detour) }
  }

  labels = plan.routers(topology).map(router => @table_of(router).allocate())
  Tunnel { plan, routers_waiting: labels.size, labels }
}

pub fn Fabric.install_next_router(edit self, topology: Topology, edit tunnel: Tunnel) {
  require tunnel.routers_waiting > 0

  tunnel.routers_waiting -= 1
  @write_action(topology, tunnel, tunnel.routers_waiting)
}

// The label that sends a packet into a tunnel. This is the only way in, so no traffic can enter a
// tunnel until every router on it has its action.
pub fn Fabric.entrance(self, topology: Topology, tunnel: Tunnel) -> Label {
  require @is_installed(topology, tunnel)

  tunnel.labels[0]
}

fn Fabric.is_installed(self, topology: Topology, tunnel: Tunnel) -> Bool {
  for at, label in tunnel.labels {
    if @table_of(tunnel.plan.router_at(topology, at)).action(label) is :unassigned { return false }
  }

  true
}

// Turns a tunnel into the detour around a link that was just cut, or back after its repair. Only
// the router before the link changes, so packets never have to ask whether a link is up.
pub fn Fabric.follow_link_state(edit self, topology: Topology, tunnel: Tunnel, link: Link) {
  at = tunnel.plan.legs.find_where(leg => leg.hop.link() == link) else return
  if at >= tunnel.routers_waiting { @write_action(topology, tunnel, at) }
}

// Frees a tunnel's labels. No packet may still be in it, since they'll be given to other paths.
pub fn Fabric.remove(edit self, topology: Topology, tunnel: Tunnel) {
  for at, label in tunnel.labels {
    @table_of(tunnel.plan.router_at(topology, at)).release(label)
  }

  for leg in tunnel.plan.legs {
    if leg.has_detour() { @leave_bypass(topology, leg.detour) }
  }
}

fn Fabric.table_of(self, router: Router) -> edit LabelTable { @tables[Int(router)] }

fn Fabric.write_action(edit self, topology: Topology, tunnel: Tunnel, at: Size) {
  action = @action_at(topology, tunnel, at)
  @table_of(tunnel.plan.router_at(topology, at)).set(tunnel.labels[at], action)
}

fn Fabric.action_at(self, topology: Topology, tunnel: Tunnel, at: Size) -> Action {
  leg = tunnel.plan.legs.get(at) else return :deliver
  next = tunnel.labels[at + 1]
  if not (leg.is_cut(topology) and leg.has_detour()) { return :swap(leg.hop, next) }

  match @bypass(leg.detour).labels.first() {
    some(label) => :enter_detour(leg.detour[0], next, label)
    none => :swap(leg.detour[0], next)  // On a parallel link, nobody would read a second label.
  }
}

fn Fabric.bypass(self, detour: [Hop]) -> edit Bypass {
  @bypasses.get(detour) else panic("a tunnel's detours are installed for as long as it is")
}

fn Fabric.join_bypass(edit self, topology: Topology, detour: [Hop]) {
  if edit @bypasses.get(detour) is some(bypass) {
    bypass.users += 1
    return
  }

  labels = detour[1..].map(hop => @table_of(topology.source(hop)).allocate())
  for at, hop in detour[1..] {
    action: Action = if labels.get(at + 1) is some(next) {
      :swap(hop, next)
    } else {
      :leave_detour(hop)
    }

    @table_of(topology.source(hop)).set(labels[at], action)
  }

  @bypasses[detour] = Bypass { labels, users: 1 }
}

fn Fabric.leave_bypass(edit self, topology: Topology, detour: [Hop]) {
  edit bypass = @bypass(detour)
  bypass.users -= 1
  if bypass.users > 0 { return }

  labels = replace(edit bypass.labels, [])
  _ = @bypasses.swap_remove(detour)
  for at, label in labels { @table_of(topology.target(detour[at])).release(label) }
}
