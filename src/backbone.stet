// The simulated backbone, which ties the planner, the ledger and the label tables together.

part cuts, guarding, guarding_shortcuts, moves, promises, recovery, reports, resizing, retries
part running, sending, proofs/backbone

import bitset { BitSet }
import ./bookings { Bookkeeper }
import ./ducts { Duct, Failure, are_rising }
import ./event { Event, EventKind }
import ./fabric { Fabric, Progress, Tunnel, detours_stay_installed, packet_moves_on }
import ./gate { Gate }
import ./ledger { Ledger, Step }
import ./label_path {
  LabelPath, Protection, Replacement, Status, Unused, one_more_tunnel, order_is_ignored,
  rest_stays_installed,
}
import ./legs { LegId, Legs, are_all_safe, is_safe, legs_stay_sure }
import ./paths {
  PathId, Paths, Slot, all_stay_seated, are_distinct, doubting_is_enough, down_hops_are_full,
  others_need_the_same, others_stay_booked, others_stay_installed, others_stay_seated,
  others_stay_sure, path_is_seated,
}
import ./planner { Planner, Request, detour_fits_for, detours_fit, hops_fit, kept_stages }
import ./stage {
  Stage, hops_are_loaded, hops_of, is_as_guarded, is_broken, is_guarded, is_simple_route, is_whole,
  is_part_of, less_is_diverted, load_of, load_of_whole_route, meets_no_duct, nothing_is_diverted,
  one_detour_at_most, takes,
}
import ./timers { Task, Timer, Timers }
import ./topology { Bandwidth, Hop, Link, Router, Topology, TopologyError }
import ./traffic { Traffic }
import ./waitlist { Waitlist }

// Why a request was refused. A refused request changes nothing.
pub type Refusal =
  | unknown_path
  | no_route
  | no_detour(Link)
  | link_not_at(Link, Router)
  | link_down(Link)
  | link_full(Link)
  | route_loops(Router)
  | route_ends_elsewhere(Router)

pub Refusal is Shown {
  fn text(self) -> Text {
    match self {
      :unknown_path => "there is no such path, or it has been released"
      :no_route => "no route has that much bandwidth free"
      :no_detour(link) => "no detour around link {link} has that much bandwidth free"
      :link_not_at(link, router) => "link {link} doesn't touch router {router}"
      :link_down(link) => "link {link} is down"
      :link_full(link) => "link {link} doesn't have that much bandwidth free"
      :route_loops(router) => "the route comes back to router {router}"
      :route_ends_elsewhere(router) => "the route ends at router {router}, not at the destination"
    }
  }
}

pub type Backbone {
  pub readonly topology: Topology,
  ledger: Ledger,
  bookkeeper: Bookkeeper,
  legs: Legs,
  fabric: Fabric,
  planner: Planner,
  traffic: Traffic,
  timers: Timers = Timers.new(),
  paths: Paths = Paths.new(),
  waitlist: Waitlist = Waitlist.new(),
  gates: List<Gate> = [],     // By slot.
  unsent: List<PathId> = [],  // The paths of the packets that `dispatch` has yet to start.
  clock: Duration = 0s,
  last_event_count: Int = 0,
  events: List<Event> = [],  // Those that the caller hasn't been given yet.
}
  // Each leg has its cells in the ledger, and lists every path that takes it.
  claim @legs.matches(@topology, @ledger)
  claim @paths.are_seated(@legs)

  // On each hop and under each failure, the ledger has just what all the paths need.
  claim @paths.are_booked(@topology, @ledger, canceled: [])

  // A leg or a path is remembered as protected only while it is.
  claim @legs.are_rightly_sure(@ledger) and @paths.are_rightly_sure(@legs, except: none)

  // Each tunnel has labels of its own. The one that a path sends on, and any that it has moved off,
  // are fully installed, with their detours.
  claim @fabric.matches(@topology, @legs) and @paths.are_installed(@fabric, @topology)

  // Only a cut or a repair can take a hop over its capacity, under any one more failure.
  claim every method except [
    cut,
    cut_duct,
    repair,
    repair_duct,
    start_failure,
    end_failure,
    set_cut,
  ] { @ledger.overloads_no_more_than(old @ledger) }

pub fn Backbone.new(take topology: Topology) -> Backbone {
  Backbone {
    ledger: Ledger.new(topology),
    bookkeeper: Bookkeeper.new(topology),
    legs: Legs.new(topology),
    fabric: Fabric.new(topology),
    planner: Planner.new(topology),
    traffic: Traffic.new(topology),
    topology,
  }
}

// Reserves a one-way path and its detours, which are ready at once. It takes the route with the
// least delay that has room, but tries slower ones if some link of that has no detour.
pub fn Backbone.reserve(
  edit self,
  source: Router,
  destination: Router,
  bandwidth: Bandwidth,
  protection: Protection = :required,
) -> PathId fails Refusal | TopologyError {
  claim if fails { @is_unchanged_from(old self) }
  claim if succeeds {
    (old @paths).in_slot(result.slot()) is none
      and @paths.in_slot(result.slot()) is some(path)
      and path.request.source == source
      and path.request.destination == destination
      and path.request.bandwidth == bandwidth
      and path.protection == protection
  }

  // A path that requires protection has a way around every link.
  claim if succeeds and protection is :required and @paths.in_slot(result.slot()) is some(path) {
    is_guarded(path.active.route, @topology)
  }

  @topology.check_ends(source, destination)
  request = Request { source, destination, bandwidth }
  found = @planner.plan(@topology, edit @ledger, edit @legs, request, [])
  proof planning_is_harmless(old self, @legs, @ledger)
  plan = found else fail Refusal.no_route
  @check_protection(plan, protection)
  proof {
    new_route_fits(@legs.stages_of(plan), @topology, @ledger, bandwidth)
  }

  spec before = self
  tunnel = @fabric.prepare(@topology, edit @legs, plan, @paths.next_slot(), (_, _) => none)
  @fabric.install(@topology, @legs, tunnel, proof_only(@paths.next_slot()))

  id = @paths.add(LabelPath { request, protection, active: tunnel })
  @gates.grow_to(Int(id.slot()) + 1, Gate.new(destination))
  @gates[id.slot()] = Gate.new(destination)
  @bookkeeper.book(edit @ledger, @legs, @paths.at(id))
  proof legs_stay_sure(before.legs, before.ledger, @legs, @ledger)
  proof rest_stays_sound(before, @paths, @legs, @fabric, id, @paths.at(id).tunnels())
  @paths.review(id, edit @legs, @ledger)
  @probe(id)
  id
}

fn Backbone.check_protection(self, plan: [LegId], protection: Protection) {
  if protection is :required and @legs.unguarded_link(plan) is some(link) {
    fail Refusal.no_detour(link)
  }
}

// Gives a path up. Packets that are in it still arrive, so its bandwidth and labels are freed only
// once they have had time to. A broken path may then take the room, as the clock runs.
pub fn Backbone.release(edit self, id: PathId) fails Refusal {
  @check_path(id)
  @dispatch()
  @paths.release(id)
  @stop_waiting(id)
  if edit @paths.at(id).replacement() is some(replacement)
      and replacement.timer.take() is some(timer) {
    @timers.cancel(timer)
  }

  if @busy_until(id) is some(time) { @timers.set(time, id, :forget) } else { @forget(id) }
}

fn Backbone.forget(edit self, id: PathId) {
  @count_packets(id)
  @note_path_freed(id)
  proof path_is_sound(self, id)
  @bookkeeper.cancel(edit @ledger, @legs, @paths.at(id))

  tunnels = @paths.remove(id).list_tunnels()
  @fabric.remove_all(@topology, edit @legs, tunnels, proof_only(id.slot()))
  proof {
    others_stay_seated(old @paths, old @legs, @paths, @legs, id.slot())
    others_stay_installed(old @paths, old @fabric, @paths, @fabric, @legs, tunnels, id.slot())
  }
}

// Whether a path has been reserved and not yet released.
pub fn Backbone.has(self, id: PathId) -> Bool { @paths.is_reserved(id) }

// Looks up an id that a caller gave.
fn Backbone.path(self, id: PathId) -> read LabelPath fails Refusal {
  @check_path(id)
  @paths.at(id)
}

inline fn Backbone.check_path(self, id: PathId) {
  if not @paths.is_reserved(id) { fail Refusal.unknown_path }
}

// The last moment at which a packet may be in one of a path's tunnels, or none if that has passed.
fn Backbone.busy_until(self, id: PathId) -> Duration? {
  sent = try @gates[id.slot()].last_sent()
  last = sent + @paths.at(id).longest_transit(@legs)
  if last >= @now() { last } else { none }
}
