// The backbone with all of the package's rules and none of its shortcuts. tests/same.tests checks
// the package against it, so it shares no code with src/. To change a rule, change it here too.

part cuts, moves, recovery, reports, resizing, running

import idmap { IdMap }
import ./event { Event, EventKind }
import ./fabric { Fabric }
import ./ledger { Ledger }
import ./label_path { Draining, LabelPath, PathId, Protection, Status }
import ./plan as plans { Plan }
import ./planner { Planner, Request, can_carry }
import ./timers { Task, Timer, Timers }
import ./topology { Bandwidth, Duct, Failure, Hop, Link, Router, Topology, TopologyError }
import ./traffic { Traffic }

// Why a request was refused. A refused request changes nothing.
pub type Refusal =
  | unknown_path
  | no_route
  | no_detour(Link)
  | link_not_at(Link, Router)
  | link_down(Link)
  | link_full(Link)
  | route_loops(Router)
  | route_ends_elsewhere(Router)

pub Refusal is Shown {
  fn text(self) -> Text {
    match self {
      :unknown_path => "there is no such path, or it has been released"
      :no_route => "no route has that much bandwidth free"
      :no_detour(link) => "no detour around link {link} has that much bandwidth free"
      :link_not_at(link, router) => "link {link} doesn't touch router {router}"
      :link_down(link) => "link {link} is down"
      :link_full(link) => "link {link} doesn't have that much bandwidth free"
      :route_loops(router) => "the route comes back to router {router}"
      :route_ends_elsewhere(router) => "the route ends at router {router}, not at the destination"
    }
  }
}

pub type Backbone {
  pub readonly topology: Topology,
  ledger: Ledger,
  fabric: Fabric,
  planner: Planner,
  traffic: Traffic,
  timers: Timers = Timers.new(),
  paths: IdMap<LabelPath> = IdMap.new(),
  given_up: List<PathId> = [],  // The broken paths whose sources found no route, earliest first.
  retry_at: Duration? = none,
  events: List<Event> = [],  // Those that the caller hasn't been given yet.
}

pub fn Backbone.new(take topology: Topology) -> Backbone {
  Backbone {
    ledger: Ledger.new(topology),
    fabric: Fabric.new(topology),
    planner: Planner.new(topology),
    traffic: Traffic.new(topology),
    topology,
  }
}

// Reserves a one-way path and its detours, which are ready at once. It takes the route with the
// least delay that has room, but tries slower ones if some link of that has no detour.
pub fn Backbone.reserve(
  edit self,
  source: Router,
  destination: Router,
  bandwidth: Bandwidth,
  protection: Protection = :required,
) -> PathId fails Refusal | TopologyError {
  @topology.check_ends(source, destination)
  request = Request { source, destination, bandwidth }
  plan = @planner.plan(@topology, @ledger, request, []) else fail Refusal.no_route
  check_protection(plan, protection, @topology)

  var tunnel = @fabric.prepare(@topology, plan)
  for _ in 0..tunnel.routers_waiting { @fabric.install_next_router(@topology, edit tunnel) }

  entrance = @fabric.entrance(@topology, tunnel)
  id = PathId(@paths.add(LabelPath { request, protection, active: tunnel, entrance }).number())
  @rebook(id)
  id
}

fn check_protection(plan: Plan, protection: Protection, topology: Topology) {
  if protection is :required and plan.unguarded_link(topology) is some(link) {
    fail Refusal.no_detour(link)
  }
}

// Gives a path up. Packets that are in it still arrive, so its bandwidth and labels are freed only
// once they have had time to.
pub fn Backbone.release(edit self, id: PathId) fails Refusal {
  @path(id).is_released = true
  @given_up.retain(other => other != id)
  if @paths.at(id.key()).busy_until(@topology, @now()) is some(time) {
    @timers.set(time, id, :forget)
  } else {
    @forget(id)
  }
}

fn Backbone.forget(edit self, id: PathId) {
  path = @paths.remove(id.key()) else panic("a path is forgotten only once")
  @ledger.cancel(path.booked, path.request.bandwidth)
  path.each_tunnel(tunnel => @fabric.remove(@topology, tunnel))
  @room_came_free()
}

// Whether a path has been reserved and not yet released.
pub fn Backbone.has(self, id: PathId) -> Bool {
  @paths.get(id.key()) is some(path) and not path.is_released
}

// Looks up an id that a caller gave.
fn Backbone.path(self, id: PathId) -> edit LabelPath fails Refusal {
  if not @has(id) { fail Refusal.unknown_path }
  @paths.at(id.key())
}

// Brings the ledger up to date with a path, after its tunnels or the state of their links changed.
fn Backbone.rebook(edit self, id: PathId) {
  edit path = @paths.at(id.key())
  @ledger.cancel(path.booked, path.request.bandwidth)
  path.booked = path.demand(@topology)
  @ledger.book(path.booked, path.request.bandwidth)
}
