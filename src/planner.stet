// Finds routes and detours that have room. It books nothing.

part proofs/planner

import ./budget { Cell }
import ./ducts { Duct, Failure }
import ./ledger { Ledger, Step }
import ./legs { LegId, Legs, detour_is_open, duct_steps_are_open, standby_is_open }
import ./search { Search, find_wall }
import ./stage {
  Stage, detour_crosses_once, diverted_by, hops_of, is_as_guarded, nothing_is_diverted, takes,
}
import ./topology { Bandwidth, Hop, Link, Router, Topology }
import ./usable { Usable }

pub data Request { source: Router, destination: Router, bandwidth: Bandwidth }
  where source != destination

pub spec fn Request.is_met_by(self, route: [Stage], topology: Topology) -> Bool {
  topology.is_way(hops_of(route), @source, @destination)
}

// Why a link's ducts keep its detour off a hop.
type Obstacle = clear | same_duct | full_at(Cell)

// Once this many of a duct's hops have had no detour, it's worth asking whether the duct can be
// avoided at all. This affects only the speed.
const losses_to_suspect = 3

pub type Planner {
  search: Search,
  usable: Usable,
  is_on_route: List<Bool>,    // By hop. These are all false between calls.
  obstacles: List<Obstacle>,  // By hop. These are all clear between searches.

  // These are kept only for their memory.
  route: List<Hop> = [],
  detour: List<Hop> = [],
  blockers: List<Hop> = [],
}

pub fn Planner.new(topology: Topology) -> Planner {
  hop_count = 2 * topology.link_count()
  Planner {
    search: Search.new(topology),
    usable: Usable.new(topology),
    is_on_route: List.filled(hop_count, false),
    obstacles: List.filled(hop_count, Obstacle.clear),
  }
}

// Returns the quickest plan found that has a detour around every link, or failing that the
// quickest of all. `held` has the legs that the path has reserved already, whose hops it may always
// use.
pub fn Planner.plan(
  edit self,
  topology: Topology,
  edit ledger: Ledger,
  edit legs: Legs,
  request: Request,
  held: [LegId],
) -> List<LegId>? {
  proved require legs.matches(topology, ledger) and legs.are_in_use(held)
  claim legs.matches(topology, ledger) and legs.keeps_used_of(old legs)
  claim ledger.has_loads_of(old ledger)
  claim if result is some(plan) {
    is_fit(legs, plan, (old legs).stages_of(held), ledger, request)
  }

  legs.tidy(edit ledger)
  @search.aim_at(request.destination)
  @usable.start(ledger, legs, held, request.bandwidth)

  spec held_route = (old legs).stages_of(held)
  var route = @route.take(), best: List<LegId>? = none, losses = Map<Duct, Int>()
  while @find_route(topology, ledger, request, edit route) {
    invariant legs.keeps_used_of(old legs) and ledger.has_loads_of(old ledger)
    invariant @usable.waives_only(held_route, topology)

    // Later passes leave the first plan as fit as it was.
    invariant if best is some(plan) { is_fit(legs, plan, held_route, ledger, request) }

    spec (old_legs, old_ledger) = (legs, ledger)
    plan = @guard_route(topology, edit ledger, edit legs, route, request.bandwidth, [])
    proof none_is_kept(old_legs, route, legs.stages_of(plan), topology, ledger, request.bandwidth)
    prove is_fit(legs, plan, held_route, ledger, request)
    proof if best is some(earlier) {
      stays_fit(old_legs, old_ledger, legs, ledger, earlier, held_route, request)
    }

    if not legs.lacks_a_detour(plan) {
      best = plan
      break
    }

    // Each pass rules out at least one more hop, so the loop ends.
    unguarded = legs.hops_without_detours(plan)
    for hop in unguarded { @usable.rule_out(hop) }
    if best is none { best = plan }

    // Giving up early only saves time.
    suspects = count_losses(edit losses, topology, unguarded)
    if @depends_on_any(topology, edit ledger, request, suspects) { break }
  }

  @route = route
  best
}

// The wall that keeps `plan` from finding a request any route, or none if it would find one.
pub fn Planner.wall_against(
  edit self,
  topology: Topology,
  ledger: Ledger,
  legs: Legs,
  request: Request,
  held: [LegId],
) -> List<Hop>? {
  proved require legs.are_in_use(held)

  Request { source, destination, bandwidth } = request
  @usable.start(ledger, legs, held, bandwidth)
  find_wall(topology, source, destination, hop => @usable.allows(ledger, hop, bandwidth))
}

// The first hop of a route that `plan` couldn't take.
pub fn Planner.first_unusable(
  edit self,
  ledger: Ledger,
  legs: Legs,
  route: [Hop],
  bandwidth: Bandwidth,
  held: [LegId],
) -> Hop? {
  proved require legs.are_in_use(held)
  claim if result is none {
    every hop in route {
      ledger.always_fits(hop, bandwidth) or takes(legs.stages_of(held), hop)
    }
  }

  @usable.start(ledger, legs, held, bandwidth)
  route[try route.find_where(hop => not @usable.allows(ledger, hop, bandwidth))]
}

// Puts the quickest route over the usable hops in `route`, or returns false if there is none.
fn Planner.find_route(
  edit self,
  topology: Topology,
  ledger: Ledger,
  request: Request,
  edit route: List<Hop>,
) -> Bool {
  claim identical(@usable, old @usable)
  claim if result {
    topology.is_way(route, request.source, request.destination) and every hop in route {
      ledger.always_fits(hop, request.bandwidth) or @usable.waives_room_on(hop)
    }
  }

  // The two searches would give the same answer, but the first reads less memory.
  Request { source, destination, bandwidth } = request
  is_found = if @usable.goes_by_room_alone() {
    @search.find_or_recall_failure(source, destination, edit route, hop => {
      ledger.has_room(hop, bandwidth)
    })
  } else {
    @search.find_or_recall_failure(source, destination, edit route, hop => {
      @usable.allows(ledger, hop, bandwidth)
    })
  }

  if not is_found { return false }
  if not topology.leads(route, source, destination)
      or not route.all(hop => @usable.allows(ledger, hop, bandwidth)) {
    search_went_wrong()
  }

  true
}

// `losses` has how many of each duct's hops have had no detour. This adds some more, and returns
// the ducts that have just become suspects.
fn count_losses(edit losses: Map<Duct, Int>, topology: Topology, unguarded: [Hop]) -> List<Duct> {
  var suspects = List<Duct>()
  for hop in unguarded {
    for duct in topology.ducts.ducts_of(hop.link()) {
      losses.increment(duct)
      if losses[duct] == losses_to_suspect { suspects.push(duct) }
    }
  }

  suspects
}

// Whether the cut of one of these ducts would leave a request no way through. A route with all its
// detours would be such a way, so then it's in vain to try each of the duct's links in turn.
fn Planner.depends_on_any(
  edit self,
  topology: Topology,
  edit ledger: Ledger,
  request: Request,
  ducts: [Duct],
) -> Bool {
  claim ledger.has_loads_of(old ledger) and ledger.has_steps_of(old ledger)

  Request { source, destination, bandwidth } = request
  for duct in ducts {
    ledger.focus_on(:duct(duct))
    has_way = @search.has_way(source, destination, hop => {
      (ledger.has_room_if_cut(hop, bandwidth) | @usable.is_crowded(hop))
        & (not topology.ducts.takes_out(:duct(duct), hop.link()))
    })

    if not has_way { return true }
  }

  false
}

// Gives each hop of a route in turn the quickest detour that has room beside those before it, if
// there is one. Wherever `kept` has a leg, the hop gets that, and it counts as chosen from the
// start.
pub fn Planner.add_detours(
  edit self,
  topology: Topology,
  edit ledger: Ledger,
  edit legs: Legs,
  route: [Hop],
  bandwidth: Bandwidth,
  kept: [LegId?] = [],
) -> List<LegId> {
  spec base = kept_stages(old legs, route, kept)
  proved require legs.matches(topology, ledger) and can_keep(legs, route, kept)
  claim legs.matches(topology, ledger) and legs.keeps_used_of(old legs)
  claim ledger.has_loads_of(old ledger)
  claim legs.is_plan(result) and hops_of(legs.stages_of(result)) == route
  claim detours_fit(legs.stages_of(result), base, topology, ledger, bandwidth)

  legs.tidy(edit ledger)
  prove kept_stages(legs, route, kept) == base
  @guard_route(topology, edit ledger, edit legs, route, bandwidth, kept)
}

// What `add_detours` would return for a plan's route if that plan weren't in the ledger, but with
// the legs kept that would lose their detours. The route mustn't be cut or lie in a duct, and its
// path mustn't have anything else booked.
pub fn Planner.renew_detours(
  edit self,
  topology: Topology,
  edit ledger: Ledger,
  edit legs: Legs,
  plan: [LegId],
  bandwidth: Bandwidth,
) -> List<LegId> {
  proved require legs.matches(topology, ledger) and legs.is_plan(plan)
  proved require legs.are_in_use(plan)

  claim legs.matches(topology, ledger) and legs.keeps_used_of(old legs)
  claim ledger.has_loads_of(old ledger)
  claim legs.is_plan(result) and result.size == plan.size
  claim every at, id in result {
    detour_fits_for(legs.stage(id), (old legs).stage(plan[at]), ledger, bandwidth)
  }

  claim is_as_guarded(legs.stages_of(result), (old legs).stages_of(plan), topology)

  legs.tidy(edit ledger)
  for id in plan { legs.prefetch_detour(id) }

  var renewed = copy plan
  for at, id in plan {
    invariant legs.keeps_used_of(old legs)
      and ledger.has_loads_of(old ledger)
      and renewed.size == plan.size
    invariant every k, each in renewed {
      legs.has(each)
        and detour_fits_for(legs.stage(each), (old legs).stage(plan[k]), old ledger, bandwidth)
        and (legs.stage(each).has_whole_detour(topology)
          or not (old legs).stage(plan[k]).has_whole_detour(topology))
    }

    if not (legs.is_protected(ledger, id) and @is_blocked(ledger, legs.blockers(id), bandwidth)) {
      found = @guard_again(topology, edit ledger, edit legs, id, bandwidth)
      if not legs.loses_detour(id, found) { renewed[at] = found }
    }
  }

  renewed
}

// The route stays booked, so a detour that repeats one of its hops needs room only once more.
inline fn Planner.guard_again(
  edit self,
  topology: Topology,
  edit ledger: Ledger,
  edit legs: Legs,
  id: LegId,
  bandwidth: Bandwidth,
) -> LegId {
  proved require legs.matches(topology, ledger) and legs.has(id)
  claim legs.matches(topology, ledger) and legs.keeps_all_of(old legs)
  claim ledger.has_loads_of(old ledger)
  claim legs.has(result)
    and detour_fits_for(legs.stage(result), (old legs).stage(id), old ledger, bandwidth)

  spec stage = legs.stage(id)
  proof detour_is_open(legs, ledger, id)
  ledger.change_all_standby(legs.detour(id), -bandwidth)
  prove every hop: Hop {
    every cut: Failure {
      ledger.load(hop, cut)
        == (old ledger).load(hop, cut)
          - if cut == :link(stage.hop.link()) { bandwidth * stage.detour.count_of(hop) } else { 0 }
    }
  }

  hop = legs.at(id).hop
  renewed = @guard(topology, edit ledger, edit legs, hop, bandwidth)
  prove every step in legs.stage(renewed).detour { ledger.fits(step, :link(hop.link()), bandwidth) }
  proof detour_is_open(legs, ledger, id)
  ledger.change_all_standby(legs.detour(id), bandwidth)
  renewed
}

fn Planner.guard_route(
  edit self,
  topology: Topology,
  edit ledger: Ledger,
  edit legs: Legs,
  route: [Hop],
  bandwidth: Bandwidth,
  kept: [LegId?],
) -> List<LegId> {
  spec base = kept_stages(old legs, route, kept)
  proved require legs.matches(topology, ledger) and can_keep(legs, route, kept)
  claim legs.matches(topology, ledger) and legs.keeps_all_of(old legs)
  claim ledger.has_loads_of(old ledger)
  claim legs.is_plan(result) and hops_of(legs.stages_of(result)) == route
  claim detours_fit(legs.stages_of(result), base, topology, ledger, bandwidth)

  for at, hop in route {
    invariant every j in 0..at {
      @is_on_route.get(Int(route[j])) == true
        and every i in 0..j { route[i].link() != route[j].link() }
    }

    [there, back] = hop.link().hops()
    if @is_on_route[Int(there)] | @is_on_route[Int(back)] { panic("a route takes no link twice") }
    @is_on_route[Int(hop)] = true
    legs.prefetch_over(hop)
  }

  spec marks = @is_on_route
  book_kept(edit ledger, legs, proof_only(route), kept, bandwidth)
  var plan = List<LegId>()
  plan.reserve_exact(route.size)
  spec var chosen = base
  for at, hop in route {
    invariant legs.matches(topology, ledger) and legs.keeps_all_of(old legs) and plan.size == at
    invariant @is_on_route == marks and hops_of(chosen) == route
    invariant every k, each in plan { legs.has(each) and legs.stage(each) == chosen[k] }
    invariant every k in at..route.size { chosen[k] == base[k] }
    invariant has_booked_ducts(ledger, old ledger, chosen, topology, bandwidth)
    invariant detours_fit(chosen, base, topology, old ledger, bandwidth)

    if kept.get(at) is some(some(id)) {
      plan.push(id)
      continue
    }

    id = @guard(topology, edit ledger, edit legs, hop, bandwidth)
    spec before = ledger
    change_duct_standby(edit ledger, legs, id, bandwidth)
    proof one_more_detour(
      chosen,
      at,
      legs.stage(id),
      base,
      marks,
      topology,
      old ledger,
      before,
      ledger,
      bandwidth,
    )
    spec chosen = chosen.with_item_at(at, legs.stage(id))
    plan.push(id)
  }

  prove legs.stages_of(plan) == chosen
  cancel_chosen(edit ledger, legs, plan, bandwidth)
  proof fit_is_kept(chosen, base, topology, old ledger, ledger, bandwidth)
  for hop in route { @is_on_route[Int(hop)] = false }
  plan
}

// A route's detours are booked as they're chosen, so that the rest have to fit beside them. Only a
// duct's cut can start two of them, so that's all that they're booked for.
inline fn change_duct_standby(edit ledger: Ledger, legs: Legs, id: LegId, amount: Int) {
  proved require legs.is_wired_to(ledger)
  claim ledger.has_steps_of(old ledger)
  claim every hop: Hop {
    every cut: Failure {
      ledger.load(hop, cut) - (old ledger).load(hop, cut)
        == if cut is :duct(_) {
          amount * legs.stage(id).diverted(legs.topology, hop, cut)
        } else {
          0
        }
    }
  }

  proof duct_steps_are_open(legs, ledger, id)
  ledger.change_all_standby(legs.duct_standby(id), amount)
}

fn book_kept(
  edit ledger: Ledger,
  legs: Legs,
  route: ProofOnly<List<Hop>>,
  kept: [LegId?],
  bandwidth: Bandwidth,
) {
  spec base = kept_stages(legs, route, kept)
  proved require legs.is_wired_to(ledger) and kept.size <= route.size
  claim ledger.has_steps_of(old ledger)
  claim has_booked_ducts(ledger, old ledger, base, legs.topology, bandwidth)

  for at, each in kept {
    invariant has_booked_ducts(ledger, old ledger, base[..at], legs.topology, bandwidth)

    if each is some(id) { change_duct_standby(edit ledger, legs, id, bandwidth) }
  }

  prove every hop: Hop {
    every cut: Failure {
      diverted_by(base, legs.topology, hop, cut)
        == diverted_by(base[..kept.size], legs.topology, hop, cut)
    }
  }
}

fn cancel_chosen(edit ledger: Ledger, legs: Legs, plan: [LegId], bandwidth: Bandwidth) {
  spec route = legs.stages_of(plan)
  proved require legs.is_wired_to(ledger)
  claim ledger.has_steps_of(old ledger)
  claim has_booked_ducts(old ledger, ledger, route, legs.topology, bandwidth)

  for at, id in plan {
    invariant has_booked_ducts(old ledger, ledger, route[..at], legs.topology, bandwidth)

    change_duct_standby(edit ledger, legs, id, -bandwidth)
  }
}

// A search would find a known detour again if all its steps have room and none of its blockers has,
// since taking other hops away never changes a search's answer, even in a tie.
inline fn Planner.guard(
  edit self,
  topology: Topology,
  edit ledger: Ledger,
  edit legs: Legs,
  hop: Hop,
  bandwidth: Bandwidth,
) -> LegId {
  proved require legs.matches(topology, ledger)
  claim legs.matches(topology, ledger) and legs.keeps_all_of(old legs)
  claim ledger.has_loads_of(old ledger)
  claim legs.has(result) and legs.stage(result).hop == hop
  claim @is_on_route == old @is_on_route
    and detour_fits(legs.stage(result), @is_on_route, topology, ledger, bandwidth)

  known = legs.find_over(hop, id => {
    legs.standby(id).all(step => @has_room(ledger, step, bandwidth))
      and @is_blocked(ledger, legs.blockers(id), bandwidth)
  })

  proof if known is some(id) { standby_is_open(legs, ledger, id) }
  known else @search_for_detour(topology, edit ledger, edit legs, hop, bandwidth)
}

inline fn Planner.is_blocked(self, ledger: Ledger, blockers: [Step], bandwidth: Bandwidth) -> Bool {
  not blockers.any(step => @has_room(ledger, step, bandwidth))
}

inline fn Planner.has_room(self, ledger: Ledger, step: Step, bandwidth: Bandwidth) -> Bool {
  ledger.has_room_at(step, need(@is_on_route, step.hop, bandwidth))
}

// If the route has a detour's hop too, the traffic will cross it twice.
fn need(is_on_route: [Bool], hop: Hop, bandwidth: Bandwidth) -> Int {
  claim result == if is_on_route.get(Int(hop)) == true { 2 * bandwidth } else { bandwidth }

  bandwidth << Int(is_on_route[Int(hop)])
}

fn Planner.search_for_detour(
  edit self,
  topology: Topology,
  edit ledger: Ledger,
  edit legs: Legs,
  hop: Hop,
  bandwidth: Bandwidth,
) -> LegId {
  proved require legs.matches(topology, ledger)
  claim legs.matches(topology, ledger) and legs.keeps_all_of(old legs)
  claim ledger.has_loads_of(old ledger)
  claim legs.has(result) and legs.stage(result).hop == hop
  claim @is_on_route == old @is_on_route
    and detour_fits(legs.stage(result), @is_on_route, topology, ledger, bandwidth)

  blockers = @find_detour(topology, edit ledger, hop, bandwidth)
  if not (@detour.is_empty()
      or topology.leads(@detour, topology.source(hop), topology.target(hop))) {
    search_went_wrong()
  }

  id = legs.put(topology, edit ledger, hop, @detour, blockers)
  if not legs.standby(id).all(step => @has_room(ledger, step, bandwidth)) { search_went_wrong() }
  proof standby_is_open(legs, ledger, id)
  id
}

// Puts the quickest way around a hop in `detour`. Returns its blockers, each with the cell of a
// failure that would leave no room there.
fn Planner.find_detour(
  edit self,
  topology: Topology,
  edit ledger: Ledger,
  hop: Hop,
  bandwidth: Bandwidth,
) -> List<Step> {
  claim @is_on_route == old @is_on_route
  claim ledger.has_loads_of(old ledger) and ledger.has_steps_of(old ledger)

  found = @list_obstacles(topology, ledger, hop.link(), bandwidth)
  for (step, obstacle) in found { @obstacles[Int(step)] = obstacle }

  ledger.focus_on(:link(hop.link()))
  @search.find_around(topology, hop, edit @detour, edit @blockers, step => {
    ledger.has_room_if_cut(step, need(@is_on_route, step, bandwidth))
      & (@obstacles[Int(step)] is :clear)
  })

  var blockers = List<Step>()
  for step in @blockers {
    match @obstacles[Int(step)] {
      :clear => blockers.push(ledger.step_in_focus(step))
      :full_at(cell) => blockers.push(Step { hop: step, cell })
      :same_duct => {}  // No change in the bookings would let the detour take it.
    }
  }

  for (step, _) in found { @obstacles[Int(step)] = :clear }
  blockers
}

fn Planner.list_obstacles(
  self,
  topology: Topology,
  ledger: Ledger,
  link: Link,
  bandwidth: Bandwidth,
) -> List<(Hop, Obstacle)> {
  var found = List<(Hop, Obstacle)>()
  for duct in topology.ducts.ducts_of(link) {
    for step in ledger.steps_under(:duct(duct)) {
      if not @has_room(ledger, step, bandwidth) { found.push((step.hop, :full_at(step.cell))) }
    }

    for other in topology.ducts.links_in(duct) {
      for hop in other.hops() { found.push((hop, :same_duct)) }
    }
  }

  found
}

// The search isn't proved, so each of its answers is checked.
fn search_went_wrong() -> never {
  panic("a search leads to its goal, over only the hops that it may take")
}

// How long a message takes from the nearer end of a link to each router, or none if it can't get
// there.
pub fn Planner.delays_from(
  edit self,
  topology: Topology,
  link: Link,
  routers: [Router],
) -> List<Duration?> {
  ends = link.hops().map(hop => topology.source(hop))
  @search.delays(ends, routers, hop => topology.is_up(hop.link()))
}
